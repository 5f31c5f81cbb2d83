// Sorts byte strings by distributing them into buckets, first bytes first.
//
// The strings of a run each become one word, the words are sorted, and those that tie become a
// shorter run that's further along. A word says how far its string follows the run's middle string,
// which is called the pivot, and has the few bytes after that. So a long shared beginning costs one
// step, even if only some of the strings have it. Each step uses up all but a fixed number of the
// bytes that it reads, so the time is linear in the number of strings plus their total size.

part run_laws, window_laws

import parallel
import ./bit_laws { mask_of }
import ./codes { Buffer }
import ./places { Place, index_of, is_first, place_of }
import ./string_order { are_bounds, are_sorted, group_start, is_placed, position, strings_of }
import ./word_laws { is_sort_of, ties_rise }
import ./words { Scratch, Shift }

// A word's fields are these, from the top:
// - Its distance, which is how many bytes it shares with the pivot, up to `max_shared`. For a
//   string that's after the pivot it's counted down from `2 * max_shared`, so that it sorts as they
//   do.
// - Its window, which is the bytes after those, padded with zeros.
// - How many bytes were left for the window, counting at most one beyond it. That puts a string
//   before its own extensions, and says whether there's more to read.
// - The string's index.
const max_shared = 31
const distance_shift = 58
const left_bits = 3

// Strings are read in blocks, which may go this far past the last one's end.
const padding = max_shared + 8

const lookahead = 16

// A longer run than this is shared among the processor's cores, in pieces of about the next size.
const long_run = 1 << 15
const piece_size = 1 << 12

// The widths that depend on the size of the batch. A window has 1 to 6 bytes.
type Layout { index_bits: Shift, window_size: Int where 1 <= it <= 6 }
  claim @index_bits + left_bits + 8 * @window_size <= distance_shift

type Batch { bytes: [u8], bounds: [Size], layout: Layout }

// The words in `start..end`. Their strings agree before `offset`, and differ from all other
// strings.
type Run { start: Size, end: Size, offset: Size }

// Returns the places of a buffer's strings, of which number i is between `bounds[i]` and
// `bounds[i + 1]`. Equal strings stay in the order that they were written in.
pub fn sort(edit buffer: Buffer, bounds: [Size]) -> List<Place> {
  require bounds.size > 0
  claim if are_bounds(bounds, old buffer.size) {
    are_sorted(result, strings_of(old buffer.written(), bounds))
  }

  claim buffer.written() == old buffer.written() and buffer.room.size >= old buffer.room.size

  count = bounds.size - 1
  index_bits = words.index_bits(count)
  layout = Layout { index_bits, window_size: (distance_shift - left_bits - index_bits) / 8 }
  buffer.make_room(padding)

  var all = List.filled_by(count, index => u64(index))
  batch = Batch { bytes: buffer.room, bounds, layout }
  spec is_ready = are_bounds(bounds, buffer.size)
  proof if is_ready { whole_batch_is_a_run(batch, all) }
  if count > long_run {
    batch.sort_in_parallel(edit all)
  } else if count > 0 {
    batch.sort_runs(edit all, proof_only(0), [Run { start: 0, end: count, offset: 0 }])
  }

  proof if is_ready {
    string_order.placed_is_sorted(batch.strings(), all)
    prove batch.strings() == strings_of(old buffer.written(), bounds)
  }

  all
}

// Takes all of the long runs a step further at once, until there are none.
fn Batch.sort_in_parallel(self, edit all: [u64]) {
  spec is_ready = (old all).size > 0 and @is_run(old all, 0, 0)
  claim if is_ready { @is_done(all, 0) }

  var runs: List<Run> = [Run { start: 0, end: all.size, offset: 0 }]
  while not runs.is_empty() {
    invariant if is_ready { @is_pending(all, 0, runs, 0) }

    runs = @step_each(edit all, runs)
  }
}

// Takes each of the long runs a step further, and returns the long runs that they split into.
fn Batch.step_each(self, edit all: [u64], runs: [Run]) -> List<Run> {
  require runs.size > 0
  spec given = old all
  spec is_ready = @is_pending(given, 0, runs, 0)
  claim if is_ready { @is_pending(all, 0, result, 0) }

  // The runs are the even parts, and what lies between them is left alone.
  edges = List.filled_by(2 * runs.size, at => if at % 2 == 0 {
    Int(runs[at / 2].start)
  } else {
    runs[at / 2].end
  })

  proof if is_ready { runs_are_even_parts(self, given, runs, edges) }

  // An invariant can't name the results so far, so the proof keeps its own list of them.
  spec var seen: List<List<Run>> = []
  found = parallel.map_parts(edit all, edges, (part, edit members) => {
    invariant every at in 0..all.size { edges[0] <= at < edges[part] or all[at] == given[at] }
    invariant seen.size == part and (not is_ready or @are_pending(all, 0, edges, seen))

    prove members == given[edges[part]..edges[part + 1]]
    long: List<Run> = if part % 2 == 0 {
      @step_in_parallel(edit members, runs[part / 2])
    } else {
      []
    }

    spec seen = seen + [long]
    long
  })

  proof if is_ready {
    prove found == seen
    join_parts(self, all, 0, edges, found, found.size)
  }

  found.flatten()
}

// Sorts a long run's words, and finishes the short runs that it splits into. Returns the long ones.
fn Batch.step_in_parallel(self, edit members: [u64], run: Run) -> List<Run> {
  spec given = old members
  spec is_ready = @is_run(given, run.start, run.offset)
  claim if is_ready { @is_pending(members, run.start, result, run.start) }

  pivot = members[members.size / 2]
  members.parallel_chunks(piece_size, (start, edit piece) => {
    invariant every at in 0..members.size {
      if at < start {
        @is_loaded(members[at], given[at], pivot, run.offset)
      } else {
        members[at] == given[at]
      }
    }

    _ = @load_piece(edit piece, pivot, run.offset)
  })

  spec loaded = members
  proof if is_ready {
    loaded_ties_rise(self, loaded, given, pivot, run.start, run.offset)
  }

  words.sort_in_parallel(edit members, @layout.index_bits)
  proof if is_ready {
    run_is_stepped(self, members, loaded, given, run.start, run.offset)
  }

  spec sorted = members
  edges = @piece_edges(members, run)
  found = parallel.map_parts(edit members, edges, (part, edit piece) => {
    invariant every at in edges[part]..members.size { members[at] == sorted[at] }

    @finish_piece(edit piece, run.start + edges[part], run.offset)
  })

  found.flatten()
}

// Cuts a run's sorted words into pieces, without parting any that tie.
inline fn Batch.piece_edges(self, sorted: [u64], run: Run) -> List<Int> {
  spec is_ready = @is_stepped(sorted, run.start, run.offset)
  claim result.size > 0 and result[0] == 0 and result[result.size - 1] == sorted.size
  claim are_edges(result, sorted.size)
  claim if is_ready { @are_stepped(sorted, result, run) }

  index_mask = @layout.index_mask()
  var edges: List<Int> = [0], end = 0
  while end < sorted.size {
    invariant edges.size > 0
      and edges[0] == 0
      and edges[edges.size - 1] == end
      and are_edges(edges, sorted.size)
    invariant if is_ready { @is_stepped(sorted[end..], run.start + end, run.offset) }

    last = sorted[min(end + piece_size, sorted.size) - 1]
    size = sorted[end..].partition_point(word => word <= last | index_mask)
    proof if is_ready {
      if 0 < size < sorted.size - end {
        key_changes(@layout, sorted[end..][size - 1], sorted[end..][size], last)
      }

      cut(self, sorted[end..], run.start + end, run.offset, size)
    }

    end += size
    edges.push(end)
  }

  edges
}

// Finishes a piece of a long run's sorted words, which begins at `base`. If its last run is long
// too, that's returned instead.
inline fn Batch.finish_piece(self, edit piece: [u64], base: Size, offset: Size) -> List<Run> {
  spec is_ready = @is_stepped(old piece, base, offset)
  claim if is_ready { @is_pending(piece, base, result, base) }

  var runs = List<Run>(), long = List<Run>(), end = piece.size
  @split(edit piece, proof_only(base), 0, offset, edit runs)
  if runs.last() is some(last) and last.end - last.start > long_run {
    long.push(Run { start: base + last.start, end: base + last.end, offset: last.offset })
    end = last.start
    runs.pop()
  }

  @sort_runs(edit piece[..end], proof_only(base), runs)
  long
}

// Turns the words of these runs into places. The words begin at `base` in their batch.
simd fn Batch.sort_runs(self, edit all: [u64], base: ProofOnly<Size>, take first_runs: List<Run>) {
  spec is_ready = @is_pending(old all, base, old first_runs, 0)
  claim if is_ready { @is_done(all, base) }

  var runs = first_runs, scratch = Scratch()
  while runs.pop() is some(run) {
    invariant if is_ready { @is_pending(all, base, runs, 0) }

    proof if is_ready { take_last(self, all, base, runs + [run]) }
    edit members = all[run.start..run.end]
    @step(edit members, proof_only(base + run.start), run.offset, edit scratch)
    @split(edit members, proof_only(base + run.start), run.start, run.offset, edit runs)
  }
}

// Loads a run's words, and sorts them.
inline fn Batch.step(
  self,
  edit members: [u64],
  base: ProofOnly<Int>,
  offset: Size,
  edit scratch: Scratch,
) {
  spec is_ready = @is_run(old members, base, offset)
  claim if is_ready { @is_stepped(members, base, offset) }

  pivot = members[members.size / 2]
  is_unsorted = @load(edit members, pivot, offset)
  spec loaded = members
  proof if is_ready {
    loaded_ties_rise(self, loaded, old members, pivot, base, offset)
  }

  if is_unsorted { words.sort(edit members, @layout.index_bits, edit scratch) }
  proof if is_ready {
    run_is_stepped(self, members, loaded, old members, base, offset)
  }
}

simd fn Batch.load_piece(self, edit piece: [u64], pivot: u64, offset: Size) -> Bool {
  claim @are_loaded(piece, old piece, pivot, offset)

  @load(edit piece, pivot, offset)
}

// Adds a run for each tie among sorted words whose strings go on, and turns the other words into
// places. The words begin at `base` in their batch, and at `first` in the runs' list.
inline fn Batch.split(
  self,
  edit sorted: [u64],
  base: ProofOnly<Int>,
  first: Size,
  offset: Size,
  edit runs: List<Run>,
) {
  spec given = old sorted
  spec kept = (old runs).size
  spec is_ready = @is_stepped(given, base, offset)
  claim kept <= runs.size and runs[..kept] == old runs
  claim if is_ready { @is_pending(sorted, base, runs[kept..], first) }

  index_mask = @layout.index_mask()
  var start = 0
  while start < sorted.size {
    invariant 0 <= start <= sorted.size and sorted[start..] == given[start..]
    invariant if is_ready { @is_stepped(given[start..], base + start, offset) }
    invariant if is_ready { @is_pending(sorted[..start], base, runs[kept..], first) }

    word = sorted[start]
    end = start + @layout.tie_count(sorted[start..])
    spec tied = given[start..][..end - start]
    spec before = sorted
    proof if is_ready { cut(self, given[start..], base + start, offset, end - start) }
    if end - start > 1 and @layout.has_more(word) {
      proof if is_ready { ties_are_a_run(self, tied, base + start, offset) }
      runs.push(Run {
        start: first + start,
        end: first + end,
        offset: offset + @layout.used_by(word),
      })
    } else {
      proof if is_ready { ties_are_a_group(self, tied, base + start, offset) }
      sorted[start] = place_of(word & index_mask, true)
      for at in start + 1..end {
        invariant every p in 0..sorted.size {
          sorted[p]
            == if start <= p < at {
              place_of(before[p] & index_mask, p == start)
            } else {
              before[p]
            }
        }

        sorted[at] = place_of(sorted[at] & index_mask, false)
      }

      prove if is_ready { @is_done(sorted[start..end], base + start) }
    }

    start = end
  }
}

// Returns how many words in a row have the first one's key.
inline fn Layout.tie_count(self, sorted: [u64]) -> Size {
  require sorted.size > 0
  claim 0 < result <= sorted.size and @all_tie(sorted[..result])
  claim result == sorted.size or @key_in(sorted[result]) != @key_in(sorted[0])

  (word, index_mask) = (sorted[0], @index_mask())
  prove every other in sorted {
    ((other ^ word) <= index_mask) == (@key_in(other) == @key_in(word))
  } by {
    bit_laws.agree_above(other, word, @index_bits)
  }

  var count: Size = 1
  while count < sorted.size and (sorted[count] ^ word) <= index_mask { count += 1 }
  count
}

inline fn Layout.index_mask(self) -> u64 { (u64(1) << @index_bits) - 1 }

inline fn Layout.has_more(self, word: u64) -> Bool {
  Int((word >> @index_bits) & ((1 << left_bits) - 1)) > @window_size
}

// Returns how many of its string's bytes a word accounts for.
inline fn Layout.used_by(self, word: u64) -> Int {
  distance = Int(word >> distance_shift)
  min(distance, 2 * max_shared - distance) + @window_size
}

// Fills in a run's words from its strings, and returns whether they're out of order.
inline fn Batch.load(self, edit run: [u64], pivot_word: u64, offset: Size) -> Bool {
  claim every at in 0..run.size { @is_loaded(run[at], (old run)[at], pivot_word, offset) }
  claim result or every at in 1..run.size { run[at - 1] <= run[at] }

  Batch { bytes, bounds, layout } = self
  index_mask = layout.index_mask()
  first = Int(pivot_word & index_mask)
  pivot_start = bounds[first] + offset
  pivot_size = bounds[first + 1] - pivot_start
  pivot = bytes[pivot_start..pivot_start + padding]

  var previous: u64 = 0, is_unsorted = false
  for at in 0..run.size {
    invariant every p in 0..at { @is_loaded(run[p], (old run)[p], pivot_word, offset) }
    invariant at == 0 or previous == run[at - 1]

    // A run's strings come from all over the batch, so this loop would mostly wait for memory.
    if at + 2 * lookahead < run.size {
      bounds.prefetch(Int(run[at + 2 * lookahead] & index_mask))
      near = bounds[Int(run[at + lookahead] & index_mask)] + offset
      bytes.prefetch(near)
      bytes.prefetch(near + max_shared)
    }

    index = run[at] & index_mask
    start = bounds[Int(index)] + offset
    size = bounds[Int(index) + 1] - start
    word = layout.word_for(
      index,
      bytes[start..start + padding],
      size,
      pivot,
      pivot_size,
      proof_only(@rest(Int(index), offset)),
      proof_only(@rest(first, offset)),
    )
    run[at] = word
    is_unsorted |= word < previous
    previous = word
  }

  is_unsorted
}

// Returns the word for a string of `size` bytes that begins a block. The pivot begins another.
// Only the claim reads the whole strings.
inline fn Layout.word_for(
  self,
  index: u64,
  own: [u8],
  size: Int,
  pivot: [u8],
  pivot_size: Int,
  string: ProofOnly<List<u8>>,
  pivot_string: ProofOnly<List<u8>>,
) -> u64 {
  require index <= @index_mask(), own.size == padding, pivot.size == padding
  claim @index_in(result) == index
  claim if begins(own, string, size) and begins(pivot, pivot_string, pivot_size) {
    @describes(result, string, pivot_string)
  }

  shared = min(shared_bytes(own, pivot), min(size, min(pivot_size, max_shared)))
  left = size - shared

  is_after = (left > 0) & ((shared == pivot_size) | (own[shared] > pivot[shared]))
  distance = shared + Int(is_after) * 2 * (max_shared - shared)
  window = own.load_be64(shared) & ~(u64.max_value() >> (8 * min(left, @window_size)))
  counted = u64(min(left, @window_size + 1))
  word = (u64(distance) <<% distance_shift)
    | (window >> (64 - distance_shift))
    | (counted <<% @index_bits)
    | index

  proof fields_read_back(self, word, u64(distance), window, counted, index)
  proof loaded_window(own, shared, min(left, @window_size))
  proof if begins(own, string, size) and begins(pivot, pivot_string, pivot_size) {
    prove shared_at(distance) == shared and is_distance(distance, string, pivot_string)
  }

  word
}

// Returns how many of their first 32 bytes two blocks share.
inline fn shared_bytes(a: [u8], b: [u8]) -> Int {
  require a.size >= 32, b.size >= 32
  claim 0 <= result <= 32 and every k in 0..result { a[k] == b[k] }
  claim result == 32 or a[result] != b[result]

  var differing: u32 = 0
  for k in 0..32 {
    invariant every j in 0..32 { has_bit32(differing, j) == (j < k and a[j] != b[j]) }

    differing |= if a[k] != b[k] { u32(1) << k } else { 0 }
  }

  differing.trailing_zeros()
}
