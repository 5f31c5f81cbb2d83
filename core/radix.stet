// Sorts byte strings by distributing them into buckets, first bytes first.
//
// The strings of a run each become one word, the words are sorted, and those that tie become a
// shorter run that's further along. A word says how far its string follows the run's middle string,
// which is called the pivot, and has the few bytes after that. So a long shared beginning costs one
// step, even if only some of the strings have it. Each step uses up all but a fixed number of the
// bytes that it reads, so the time is linear in the number of strings plus their total size.

part window_laws

import parallel
import ./bit_laws { mask_of }
import ./codes { Buffer }
import ./places { Place, place_of }
import ./words { Scratch, Shift }

// A word's fields are these, from the top:
// - Its distance, which is how many bytes it shares with the pivot, up to `max_shared`. For a
//   string that's after the pivot it's counted down from `2 * max_shared`, so that it sorts as they
//   do.
// - Its window, which is the bytes after those, padded with zeros.
// - How many bytes were left for the window, counting at most one beyond it. That puts a string
//   before its own extensions, and says whether there's more to read.
// - The string's index.
const max_shared = 31
const distance_shift = 58
const left_bits = 3

// Strings are read in blocks, which may go this far past the last one's end.
const padding = max_shared + 8

const lookahead = 16

// A longer run than this is shared among the processor's cores, in pieces of about the next size.
const long_run = 1 << 15
const piece_size = 1 << 12

// The widths that depend on the size of the batch. A window has 1 to 6 bytes.
type Layout { index_bits: Shift, window_size: Int where 1 <= it <= 6 }
  claim @index_bits + left_bits + 8 * @window_size <= distance_shift

type Batch { bytes: [u8], bounds: [Size], layout: Layout }

// The words in `start..end`. Their strings agree before `offset`, and differ from all other
// strings.
type Run { start: Size, end: Size, offset: Size }

// Returns the places of a buffer's strings, of which number i is between `bounds[i]` and
// `bounds[i + 1]`. Equal strings stay in the order that they were written in.
pub fn sort(edit buffer: Buffer, bounds: [Size]) -> List<Place> {
  require bounds.size > 0

  count = bounds.size - 1
  index_bits = words.index_bits(count)
  layout = Layout { index_bits, window_size: (distance_shift - left_bits - index_bits) / 8 }
  buffer.make_room(padding)

  var all = List.filled_by(count, index => u64(index))
  batch = Batch { bytes: buffer.room, bounds, layout }
  if count > long_run {
    batch.sort_in_parallel(edit all)
  } else if count > 0 {
    batch.sort_runs(edit all, [Run { start: 0, end: count, offset: 0 }])
  }

  all
}

// Takes all of the long runs a step further at once, until there are none.
fn Batch.sort_in_parallel(self, edit all: [u64]) {
  var runs: List<Run> = [Run { start: 0, end: all.size, offset: 0 }]
  while not runs.is_empty() {
    // The runs are the even parts, and what lies between them is left alone.
    edges: List<Int> = runs.flat_map(run => [run.start, run.end])
    runs = parallel
      .map_parts(edit all, edges, (part, edit members) => {
        if part % 2 == 0 { @step_in_parallel(edit members, runs[part / 2]) } else { [] }
      })
      .flatten()
  }
}

// Sorts a long run's words, and finishes the short runs that it splits into. Returns the long ones.
fn Batch.step_in_parallel(self, edit members: [u64], run: Run) -> List<Run> {
  pivot = members[members.size / 2]
  members.parallel_chunks(piece_size, (_, edit piece) => {
    _ = @load_piece(edit piece, pivot, run.offset)
  })

  words.sort_in_parallel(edit members, @layout.index_bits)

  // Each piece is made of whole runs.
  index_mask = @layout.index_mask()
  var edges: List<Int> = [0], end = 0
  while end < members.size {
    last = members[min(end + piece_size, members.size) - 1] | index_mask
    end += members[end..].partition_point(word => word <= last)
    edges.push(end)
  }

  parallel
    .map_parts(edit members, edges, (part, edit piece) => {
      var runs = List<Run>(), long = List<Run>()
      @layout.split(edit piece, 0, run.offset, edit runs)
      if runs.last() is some(last) and last.end - last.start > long_run {
        start = run.start + edges[part]
        long.push(Run { start: start + last.start, end: start + last.end, offset: last.offset })
        runs.pop()
      }

      @sort_runs(edit piece, runs)
      long
    })
    .flatten()
}

// Turns the words of these runs into places.
simd fn Batch.sort_runs(self, edit all: [u64], take first_runs: List<Run>) {
  var runs = first_runs, scratch = Scratch()
  while runs.pop() is some(run) {
    edit members = all[run.start..run.end]
    if @load(edit members, members[members.size / 2], run.offset) {
      words.sort(edit members, @layout.index_bits, edit scratch)
    }

    @layout.split(edit members, run.start, run.offset, edit runs)
  }
}

simd fn Batch.load_piece(self, edit piece: [u64], pivot: u64, offset: Size) -> Bool {
  @load(edit piece, pivot, offset)
}

// Adds a run for each tie among sorted words whose strings go on, and turns the other words into
// places. The words begin at `first` in the runs' list.
inline fn Layout.split(self, edit sorted: [u64], first: Size, offset: Size, edit runs: List<Run>) {
  index_mask = @index_mask()
  var start = 0
  while start < sorted.size {
    word = sorted[start]
    var end = start + 1
    while end < sorted.size and (sorted[end] ^ word) <= index_mask { end += 1 }
    if end - start > 1 and @has_more(word) {
      runs.push(Run { start: first + start, end: first + end, offset: offset + @used_by(word) })
    } else {
      sorted[start] = place_of(word & index_mask, true)
      for edit tied in sorted[start + 1..end] { tied = place_of(tied & index_mask, false) }
    }

    start = end
  }
}

inline fn Layout.index_mask(self) -> u64 { (u64(1) << @index_bits) - 1 }

inline fn Layout.has_more(self, word: u64) -> Bool {
  Int((word >> @index_bits) & ((1 << left_bits) - 1)) > @window_size
}

// Returns how many of its string's bytes a word accounts for.
inline fn Layout.used_by(self, word: u64) -> Int {
  distance = Int(word >> distance_shift)
  min(distance, 2 * max_shared - distance) + @window_size
}

// Fills in a run's words from its strings, and returns whether they're out of order.
inline fn Batch.load(self, edit run: [u64], pivot_word: u64, offset: Size) -> Bool {
  claim every at in 0..run.size { @is_loaded(run[at], (old run)[at], pivot_word, offset) }
  claim result or every at in 1..run.size { run[at - 1] <= run[at] }

  Batch { bytes, bounds, layout } = self
  index_mask = layout.index_mask()
  first = Int(pivot_word & index_mask)
  pivot_start = bounds[first] + offset
  pivot_size = bounds[first + 1] - pivot_start
  pivot = bytes[pivot_start..pivot_start + padding]

  var previous: u64 = 0, is_unsorted = false
  for at in 0..run.size {
    invariant every p in 0..at { @is_loaded(run[p], (old run)[p], pivot_word, offset) }
    invariant every p in at..run.size { run[p] == (old run)[p] }
    invariant at == 0 or previous == run[at - 1]
    invariant is_unsorted or every p in 1..at { run[p - 1] <= run[p] }

    // A run's strings come from all over the batch, so this loop would mostly wait for memory.
    if at + 2 * lookahead < run.size {
      bounds.prefetch(Int(run[at + 2 * lookahead] & index_mask))
      near = bounds[Int(run[at + lookahead] & index_mask)] + offset
      bytes.prefetch(near)
      bytes.prefetch(near + max_shared)
    }

    index = run[at] & index_mask
    start = bounds[Int(index)] + offset
    size = bounds[Int(index) + 1] - start
    word = layout.word_for(
      index,
      bytes[start..start + padding],
      size,
      pivot,
      pivot_size,
      proof_only(@rest(Int(index), offset)),
      proof_only(@rest(first, offset)),
    )
    run[at] = word
    is_unsorted |= word < previous
    previous = word
  }

  is_unsorted
}

// Returns the word for a string of `size` bytes that begins a block. The pivot begins another.
inline fn Layout.word_for(
  self,
  index: u64,
  own: [u8],
  size: Int,
  pivot: [u8],
  pivot_size: Int,
  string: ProofOnly<List<u8>>,
  pivot_string: ProofOnly<List<u8>>,
) -> u64 {
  proved require index <= mask_of(@index_bits), own.size == pivot.size == padding
  claim @index_in(result) == index
  claim if begins(own, string, size) and begins(pivot, pivot_string, pivot_size) {
    @describes(result, string, pivot_string)
  }

  shared = min(shared_bytes(own, pivot), min(size, min(pivot_size, max_shared)))
  left = size - shared

  is_after = (left > 0) & ((shared == pivot_size) | (own[shared] > pivot[shared]))
  distance = shared + Int(is_after) * 2 * (max_shared - shared)
  window = own.load_be64(shared) & ~(u64.max_value() >> (8 * min(left, @window_size)))
  word = @joined(u64(distance), window, u64(min(left, @window_size + 1)), index)
  proof loaded_window(own, shared, min(left, @window_size))
  proof if begins(own, string, size) and begins(pivot, pivot_string, pivot_size) {
    prove shared_at(distance) == shared and is_distance(distance, string, pivot_string)
    prove is_window(window, @window_size, string[shared..])
    unfold @describes(word, string, pivot_string)
  }

  word
}

inline fn Layout.joined(self, distance: u64, window: u64, left: u64, index: u64) -> u64 {
  proved require distance < 64, left < 8, index <= mask_of(@index_bits)
  proved require window & (u64.max_value() >> (8 * @window_size)) == 0
  claim distance_in(result) == distance and @window_in(result) == window by bits
  claim @left_in(result) == left and @index_in(result) == index and @is_clean(result) by bits

  (distance <<% distance_shift) | (window >> (64 - distance_shift)) | (left <<% @index_bits) | index
}

// Returns how many of their first 32 bytes two blocks share.
inline fn shared_bytes(a: [u8], b: [u8]) -> Int {
  require a.size >= 32, b.size >= 32
  claim 0 <= result <= 32 and every k in 0..result { a[k] == b[k] }
  claim result == 32 or a[result] != b[result]

  var differing: u32 = 0
  proof zero_has_no_bits()
  for k in 0..32 {
    invariant every j in 0..32 { has_bit32(differing, j) == (j < k and a[j] != b[j]) }

    proof set_bit_if32(differing, k, a[k] != b[k])
    differing |= if a[k] != b[k] { u32(1) << k } else { 0 }
  }

  differing.trailing_zeros()
}
