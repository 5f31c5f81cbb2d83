// Sorts 64-bit words by distributing them into buckets, highest bits first.
//
// A word has a key in its high bits and an index in its low ones. The indexes rise, so no two words
// are equal, and putting them in order is a stable sort by their keys.
//
// The time is linear in the number of words. There's no setup to pay for on each call, because a
// run never gets more buckets than it has words.

import parallel
import ./word_laws { all_differ, is_sort_of, rank_in, ties_rise }

// A run this short is sorted by comparing. That's a fixed cost for each word, so it's linear too.
const short_run = 64

// How many words are compared at once.
const lanes = 16

// More buckets than 2^11 would no longer stay in the processor's cache.
const max_digit_bits = 11

// A longer run than this is shared among the processor's cores, in chunks of this size.
pub const chunk_size = 1 << 15

pub type Shift = Int where 0 <= it < 64

// Returns how many bits the indexes of a batch take.
pub fn index_bits(count: Size) -> Shift { u64(max(count - 1, 0)).bit_width() }

// Memory that one sort leaves for the next. `counts` is a stack, with a table for each open run.
pub type Scratch { spare: List<u64> = [], counts: List<Int> = [] }

pub fn Scratch.new() -> Scratch { Scratch {} }

// Sorts words whose low `key_shift` bits are their rising indexes.
pub fn sort(edit words: [u64], key_shift: Shift, edit scratch: Scratch) {
  if words.size <= short_run { return sort_short(edit words) }
  scratch.spare.grow_to(words.size + lanes, 0)
  sort_long(edit words, key_shift, edit scratch.spare, edit scratch.counts)
}

// The same, on several cores if there are enough words.
// allow(may-not-terminate): each level uses up eleven of a word's 64 bits, or all of its key.
pub fn sort_in_parallel(edit words: [u64], key_shift: Shift) {
  if words.size <= 2 * chunk_size {
    var scratch = Scratch()
    return sort(edit words, key_shift, edit scratch)
  }

  first = words[0]
  var differing: u64 = 0
  for bits in parallel.map(words.chunks(chunk_size).list(), chunk => differing_from(first, chunk)) {
    differing |= bits
  }

  if differing >> key_shift == 0 { return }
  shift = max(differing.bit_width() - max_digit_bits, key_shift)
  bounds = distribute_in_parallel(edit words, shift, 1 << (differing.bit_width() - shift))
  parallel.parts(edit words, bounds, (_, edit bucket) => sort_in_parallel(edit bucket, key_shift))
}

// Each chunk is distributed by itself, and then each bucket collects its share of every chunk.
// Returns the bounds of the buckets.
fn distribute_in_parallel(edit words: [u64], shift: Shift, bucket_count: Size) -> List<Int> {
  chunk_count = words.size.ceil_div(chunk_size)
  var spare = List.filled(words.size, u64(0)), ends = List.filled(chunk_count * bucket_count, 0)
  parallel.each_index(chunk_count, chunk => {
    from = words.chunk_up_to(chunk, chunk_size)
    distribute_chunk(
      from,
      edit spare.chunk_up_to(chunk, chunk_size),
      shift,
      edit ends.chunk(chunk, bucket_count),
    )
  })

  var bounds = List.filled(bucket_count + 1, 0)
  for own_ends in ends.chunks(bucket_count) {
    for bucket, end in own_ends { bounds[bucket + 1] += end }
  }

  parallel.parts(edit words, bounds, (bucket, edit members) => {
    if members.is_empty() { return }
    var filled = 0
    for chunk in 0..chunk_count {
      own_ends = ends.chunk(chunk, bucket_count)
      start = if bucket == 0 { 0 } else { own_ends[bucket - 1] }
      share = spare[chunk * chunk_size..][start..own_ends[bucket]]
      members[filled..filled + share.size].copy_from(share)
      filled += share.size
    }
  })

  bounds
}

simd fn distribute_chunk(from: [u64], edit to: [u64], shift: Shift, edit ends: [Int]) {
  distribute(from, edit to, shift, edit ends)
}

simd fn sort_short(edit words: [u64]) {
  require words.size <= short_run
  claim if all_differ(old words) { is_sort_of(words, old words) }

  var padded = [u64(0); short_run + lanes]
  for at, word in words { padded[at] = word }
  prove padded[..words.size] == words
  place_by_rank(padded, edit words)
}

// Writes the first words of `from` in order, by counting the smaller words for each. That takes no
// branch that depends on them. It reads, and ignores, some words past those that it sorts.
inline fn place_by_rank(from: [u64], edit to: [u64]) {
  require to.size + lanes <= from.size
  spec given = from[..(old to).size]
  claim if all_differ(given) { is_sort_of(to, given) }

  proof word_laws.ranks_are_an_order(given)
  for start in 0..to.size by lanes {
    invariant every p in 0..min(start, to.size) { to[rank_in(given, from[p])] == from[p] }

    var row = [0; lanes], ranks = [0; lanes]
    for k in 0..lanes { row[k] = signed(from[start + k]) }
    for at in 0..to.size {
      invariant every k in 0..lanes { ranks[k] == rank_in(from[..at], from[start + k]) }

      other = signed(from[at])
      for k in 0..lanes { ranks[k] = ranks[k] +% Int(other < row[k]) }
    }

    found = ranks
    for k in 0..min(lanes, to.size - start) {
      invariant every p in 0..start + k { to[rank_in(given, from[p])] == from[p] }

      to[found[k]] = from[start + k]
    }
  }

  proof if all_differ(given) { word_laws.ranked_is_sorted(to, given) }
}

// Keeps the words' order. Most vector instructions can only compare signed numbers.
inline fn signed(word: u64) -> Int {
  claim result == word - (1 << 63)

  Int.wrap(word ^ (1 << 63))
}

// Distributes a run by the digit that begins at the highest bit where its keys differ, and then
// sorts each bucket.
// allow(may-not-terminate): each level uses up at least five of a word's 64 bits.
simd fn sort_long(edit words: [u64], key_shift: Shift, edit spare: [u64], edit counts: List<Int>) {
  require short_run < words.size <= spare.size - lanes

  differing = differing_from(words[0], words)
  if differing >> key_shift == 0 { return }

  width = min(u64(words.size).bit_width() - 1, max_digit_bits)
  shift = max(differing.bit_width() - width, key_shift)
  bucket_count = 1 << (differing.bit_width() - shift)
  table = counts.size
  counts.grow_by(bucket_count, 0)
  distribute(words, edit spare[..words.size], shift, edit counts[table..])

  // Neighbouring buckets are sorted together while they fit in the lanes. The words before `done`
  // are sorted, so a long bucket is free to use the start of `spare`.
  var done = 0, start = 0
  for bucket in table..table + bucket_count {
    end = counts[bucket]
    if end - done > lanes {
      place_by_rank(spare[done..], edit words[done..start])
      done = start
      if end - start > short_run {
        words[start..end].copy_from(spare[start..end])
        sort_long(edit words[start..end], key_shift, edit spare, edit counts)
        done = end
      }
    }

    start = end
  }

  place_by_rank(spare[done..], edit words[done..])
  counts.truncate(table)
}

// Returns the bits in which any of the words differs from `first`.
inline fn differing_from(first: u64, words: [u64]) -> u64 {
  var differing: u64 = 0
  for word in words { differing |= word ^ first }
  differing
}

// Copies words into buckets by their digit at `shift`. `ends` starts as a zero for each bucket, of
// which there are a power of two, and is left with where each bucket ends.
inline fn distribute(from: [u64], edit to: [u64], shift: Shift, edit ends: [Int]) {
  mask = u64(ends.size - 1)
  for word in from { ends[Int((word >> shift) & mask)] += 1 }

  var total = 0
  for edit count in ends { total += replace(edit count, total) }

  for word in from {
    edit next = ends[Int((word >> shift) & mask)]
    to[next] = word
    next += 1
  }
}
