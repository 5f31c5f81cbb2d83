// Sorts byte strings by distributing them into buckets, first bytes first.
//
// The strings of a run each become one word, the words are sorted, and those that tie become a
// shorter run that's further along. A word says how far its string follows the run's first string,
// which is called the pivot, and has the few bytes after that. So a long shared beginning costs one
// step, even if only some of the strings have it. Each step uses up all but a fixed number of the
// bytes that it reads, so the time is linear in the number of strings plus their total size.

import ./codes { Buffer }
import ./places { Place, place_of }
import ./words { Scratch, Shift }

// A word's fields are these, from the top:
// - Its distance, which is how many bytes it shares with the pivot, up to `max_shared`. For a
//   string that's after the pivot it's counted down from `2 * max_shared`, so that it sorts as they
//   do.
// - Its window, which is the bytes after those, padded with zeros.
// - How many bytes were left for the window, counting at most one beyond it. That puts a string
//   before its own extensions, and says whether there's more to read.
// - The string's index.
const max_shared = 31
const distance_shift = 58
const left_bits = 3

// Strings are read in blocks, which may go this far past the last one's end.
const padding = max_shared + 8

const lookahead = 16

// The widths that depend on the size of the batch. A window has 1 to 6 bytes.
type Layout { index_bits: Shift, window_size: Int where 1 <= it <= 6 }

// The words in `start..end`. Their strings agree before `offset`, and differ from all other
// strings.
type Run { start: Size, end: Size, offset: Size }

// Returns the places of a buffer's strings, of which number i is between `bounds[i]` and
// `bounds[i + 1]`. Equal strings stay in the order that they were written in.
pub fn sort(edit buffer: Buffer, bounds: [Size]) -> List<Place> {
  require bounds.size > 0

  count = bounds.size - 1
  index_bits = words.index_bits(count)
  layout = Layout { index_bits, window_size: (distance_shift - left_bits - index_bits) / 8 }
  buffer.make_room(padding)

  var all = List.filled_by(count, index => u64(index))
  if count > 0 { sort_run(buffer.room, bounds, layout, edit all) }
  all
}

// Turns words that hold indexes into places.
simd fn sort_run(bytes: [u8], bounds: [Size], layout: Layout, edit all: [u64]) {
  index_mask = (u64(1) << layout.index_bits) - 1
  var runs: List<Run> = [Run { start: 0, end: all.size, offset: 0 }], scratch = Scratch()
  while runs.pop() is some(run) {
    edit members = all[run.start..run.end]
    if load(bytes, bounds, layout, edit members, run.offset) {
      words.sort(edit members, layout.index_bits, edit scratch)
    }

    var start = 0
    while start < members.size {
      word = members[start]
      var end = start + 1
      while end < members.size and (members[end] ^ word) <= index_mask { end += 1 }
      if end - start > 1 and layout.has_more(word) {
        offset = run.offset + layout.used_by(word)
        runs.push(Run { start: run.start + start, end: run.start + end, offset })
      } else {
        members[start] = place_of(word & index_mask, true)
        for edit tied in members[start + 1..end] { tied = place_of(tied & index_mask, false) }
      }

      start = end
    }
  }
}

inline fn Layout.has_more(self, word: u64) -> Bool {
  Int((word >> @index_bits) & ((1 << left_bits) - 1)) > @window_size
}

// Returns how many of its string's bytes a word accounts for.
inline fn Layout.used_by(self, word: u64) -> Int {
  distance = Int(word >> distance_shift)
  min(distance, 2 * max_shared - distance) + @window_size
}

// Fills in a run's words from its strings, and returns whether they're out of order.
inline fn load(bytes: [u8], bounds: [Size], layout: Layout, edit run: [u64], offset: Size) -> Bool {
  Layout { index_bits, window_size } = layout
  index_mask = (u64(1) << index_bits) - 1
  first = Int(run[0] & index_mask)
  pivot_start = bounds[first] + offset
  pivot_size = bounds[first + 1] - pivot_start
  pivot = bytes[pivot_start..pivot_start + padding]
  most = min(pivot_size, max_shared)

  var previous: u64 = 0, is_unsorted = false
  for at in 0..run.size {
    // A run's strings come from all over the batch, so this loop would mostly wait for memory.
    if at + 2 * lookahead < run.size {
      bounds.prefetch(Int(run[at + 2 * lookahead] & index_mask))
      near = bounds[Int(run[at + lookahead] & index_mask)] + offset
      bytes.prefetch(near)
      bytes.prefetch(near + max_shared)
    }

    index = run[at] & index_mask
    start = bounds[Int(index)] + offset
    size = bounds[Int(index) + 1] - start
    own = bytes[start..start + padding]
    shared = min(shared_bytes(own, pivot), min(size, most))
    left = size - shared

    is_after = (left > 0) & ((shared == pivot_size) | (own[shared] > pivot[shared]))
    distance = shared + Int(is_after) * 2 * (max_shared - shared)
    window = own.load_be64(shared) & ~(u64.max_value() >> (8 * min(left, window_size)))
    word = (u64(distance) <<% distance_shift)
      | (window >> (64 - distance_shift))
      | (u64(min(left, window_size + 1)) <<% index_bits)
      | index

    run[at] = word
    is_unsorted |= word < previous
    previous = word
  }

  is_unsorted
}

// Returns how many of their first 32 bytes two blocks share.
inline fn shared_bytes(a: [u8], b: [u8]) -> Int {
  require a.size >= 32, b.size >= 32

  var differing: u32 = 0
  for k in 0..32 {
    differing |= if a[k] != b[k] { u32(1) << k } else { 0 }
  }

  differing.trailing_zeros()
}
