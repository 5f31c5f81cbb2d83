// Sorts 64-bit words by distributing them into buckets, highest bits first.
//
// A word has a key in its high bits and an index in its low ones. The indexes rise, so no two words
// are equal, and putting them in order is a stable sort by their keys.
//
// The time is linear in the number of words. There's no setup to pay for on each call, because a
// run never gets more buckets than it has words.

import parallel
import ./word_laws { Digit, all_differ, differ_within, is_sort_of, is_split, rank_in, ties_rise }

// A run this short is sorted by comparing. That's a fixed cost for each word, so it's linear too.
const short_run = 64

// How many words are compared at once.
const lanes = 16

// More buckets than 2^11 would no longer stay in the processor's cache.
const max_digit_bits = 11

// A run of more than twice this size is shared among the processor's cores, in chunks of this size.
pub const chunk_size = 1 << 15

pub type Shift = Int where 0 <= it < 64

// Returns how many bits the indexes of a batch take.
pub fn index_bits(count: Size) -> Shift {
  claim count <= 1 << result and result <= 56

  u64(max(count - 1, 0)).bit_width()
}

// Memory that one sort leaves for the next. `counts` is a stack, with a table for each open run.
pub type Scratch { spare: List<u64> = [], counts: List<Int> = [] }

pub fn Scratch.new() -> Scratch { Scratch {} }

// Sorts words whose low `key_shift` bits are their rising indexes.
pub fn sort(edit words: [u64], key_shift: Shift, edit scratch: Scratch) {
  claim if ties_rise(old words, key_shift) { is_sort_of(words, old words) }

  if words.size <= short_run { return sort_short(edit words) }
  scratch.spare.grow_to(words.size + lanes, 0)
  sort_long(edit words, key_shift, edit scratch.spare, edit scratch.counts)
}

// The same, on several cores if there are enough words.
// allow(may-not-terminate): each level uses up eleven of a word's 64 bits, or all of its key.
pub fn sort_in_parallel(edit words: [u64], key_shift: Shift) {
  spec given = old words
  spec is_stable = ties_rise(given, key_shift)
  claim if is_stable { is_sort_of(words, given) }

  if words.size <= 2 * chunk_size {
    var scratch = Scratch()
    return sort(edit words, key_shift, edit scratch)
  }

  first = words[0]
  differing = differing_in_parallel(first, words)
  if differing >> key_shift == 0 {
    proof if is_stable {
      word_laws.equal_keys_are_sorted(words, first, differing, key_shift)
    }

    return
  }

  shift = max(differing.bit_width() - max_digit_bits, key_shift)
  bucket_count = 1 << (differing.bit_width() - shift)
  bounds = distribute_in_parallel(edit words, shift, bucket_count)

  spec digit = Digit { shift, count: bucket_count }
  spec parts = words
  proof word_laws.highest_digit_leads(digit, given, first, differing)
  proof if is_stable {
    word_laws.spread_is_partition(digit, parts, given, bounds[1..], key_shift)
  }

  // No word belongs on the other side of a bound, so each bucket can be sorted by itself.
  prove if is_stable {
    every number in 0..bounds.size { is_split(parts, bounds[number]) }
  }

  parallel.parts(edit words, bounds, (number, edit bucket) => {
    invariant every at in bounds[number]..words.size { words[at] == parts[at] }
    invariant if is_stable { is_sort_of(words[..bounds[number]], parts[..bounds[number]]) }

    sort_in_parallel(edit bucket, key_shift)
  })
}

inline fn differing_in_parallel(first: u64, words: [u64]) -> u64 {
  claim differ_within(words, first, result)

  masks = parallel.filled_by(words.size.ceil_div(chunk_size), chunk => {
    differing_from(first, words.chunk_up_to(chunk, chunk_size))
  })

  var differing: u64 = 0
  for chunk, bits in masks {
    invariant differ_within(words[..chunk_start(words, chunk)], first, differing)

    differing |= bits
  }

  differing
}

spec fn chunk_start(words: [u64], chunk: Int) -> Int { min(max(chunk, 0) * chunk_size, words.size) }

spec fn chunk_of(words: [u64], chunk: Int) -> [u64] {
  words[chunk_start(words, chunk)..chunk_start(words, chunk + 1)]
}

// Whether a chunk has been distributed into its part of `spare`, and its row of `ends` filled in.
spec fn is_distributed(digit: Digit, words: [u64], spare: [u64], ends: [Int], chunk: Int) -> Bool {
  0 <= chunk * digit.count
    and chunk * digit.count + digit.count <= ends.size
    and digit.spreads(chunk_of(spare, chunk), chunk_of(words, chunk))
    and every number in 0..digit.count {
      ends[chunk * digit.count + number] == digit.start(chunk_of(words, chunk), number + 1)
    }
}

// Each chunk is distributed by itself, and then each bucket collects its share of every chunk.
// Returns the bounds of the buckets.
fn distribute_in_parallel(edit words: [u64], shift: Shift, bucket_count: Size) -> List<Int> {
  require bucket_count > 0
  spec given = old words
  spec digit = Digit { shift, count: bucket_count }
  claim digit.spreads(words, given)
  claim result.size == bucket_count + 1
  claim every number in 0..result.size { result[number] == digit.start(given, number) }

  chunk_count = words.size.ceil_div(chunk_size)
  var spare = List.filled(words.size, u64(0)), ends = List.filled(chunk_count * bucket_count, 0)
  parallel.each_index(chunk_count, chunk => {
    invariant every earlier in 0..chunk { is_distributed(digit, given, spare, ends, earlier) }
    invariant every at in chunk * bucket_count..ends.size { ends[at] == 0 }

    from = words.chunk_up_to(chunk, chunk_size)
    distribute_chunk(
      from,
      edit spare.chunk_up_to(chunk, chunk_size),
      shift,
      edit ends.chunk(chunk, bucket_count),
    )
  })

  var bounds = List.filled(bucket_count + 1, 0)
  for chunk in 0..chunk_count {
    spec done = given[..chunk_start(given, chunk)]

    invariant every number in 0..bounds.size { bounds[number] == digit.start(done, number) }

    proof word_laws.buckets_join(
      digit,
      given,
      chunk_start(given, chunk),
      chunk_start(given, chunk + 1),
    )
    for bucket, end in ends.chunk(chunk, bucket_count) { bounds[bucket + 1] += end }
  }

  proof word_laws.buckets_tile(digit, given)
  parallel.parts(edit words, bounds, (bucket, edit members) => {
    invariant every number in 0..bucket {
      words[bounds[number]..bounds[number + 1]] == digit.bucket(given, number)
    }

    if members.is_empty() { return }
    var filled = 0
    for chunk in 0..chunk_count {
      invariant members[..filled] == digit.bucket(given[..chunk_start(given, chunk)], bucket)

      prove is_distributed(digit, given, spare, ends, chunk)
      own_ends = ends.chunk(chunk, bucket_count)
      start = if bucket == 0 { 0 } else { own_ends[bucket - 1] }
      share = spare[chunk * chunk_size..][start..own_ends[bucket]]
      prove share == digit.bucket(chunk_of(given, chunk), bucket)
      members[filled..filled + share.size].copy_from(share)
      filled += share.size
    }
  })

  bounds
}

simd fn distribute_chunk(from: [u64], edit to: [u64], shift: Shift, edit ends: [Int]) {
  require to.size == from.size, ends.size > 0
  claim if are_zero(old ends) { Digit { shift, count: ends.size }.fills(from, to, ends) }

  distribute(from, edit to, shift, edit ends)
}

simd fn sort_short(edit words: [u64]) {
  require words.size <= short_run
  claim if all_differ(old words) { is_sort_of(words, old words) }

  var padded = [u64(0); short_run + lanes]
  for at, word in words { padded[at] = word }
  place_by_rank(padded, edit words)
}

// Writes the first words of `from` in order, by counting the smaller words for each. That takes no
// branch that depends on them. It reads, and ignores, some words past those that it sorts.
inline fn place_by_rank(from: [u64], edit to: [u64]) {
  require to.size + lanes <= from.size
  spec given = from[..(old to).size]
  claim if all_differ(given) { is_sort_of(to, given) }

  for start in 0..to.size by lanes {
    var row = [0; lanes], ranks = [0; lanes]
    for k in 0..lanes { row[k] = signed(from[start + k]) }
    for at in 0..to.size {
      invariant every k in 0..lanes { ranks[k] == rank_in(from[..at], from[start + k]) }

      other = signed(from[at])
      for k in 0..lanes { ranks[k] = ranks[k] +% Int(other < row[k]) }
    }

    found = ranks
    for k in 0..min(lanes, to.size - start) {
      invariant every p in 0..start + k { to[rank_in(given, from[p])] == from[p] }

      to[found[k]] = from[start + k]
    }
  }

  proof if all_differ(given) { word_laws.ranked_is_sorted(to, given) }
}

// Keeps the words' order. Most vector instructions can only compare signed numbers.
inline fn signed(word: u64) -> Int {
  claim result == word - (1 << 63)

  Int.wrap(word ^ (1 << 63))
}

// Distributes a run by the digit that begins at the highest bit where its keys differ, and then
// sorts each bucket.
// allow(may-not-terminate): each level uses up at least five of a word's 64 bits.
simd fn sort_long(edit words: [u64], key_shift: Shift, edit spare: [u64], edit counts: List<Int>) {
  require short_run < words.size <= spare.size - lanes
  spec given = old words
  spec is_stable = ties_rise(given, key_shift)
  claim if is_stable { is_sort_of(words, given) }
  claim counts == old counts
  claim every at in words.size..spare.size { spare[at] == (old spare)[at] }

  differing = differing_from(words[0], words)
  if differing >> key_shift == 0 {
    proof if is_stable {
      word_laws.equal_keys_are_sorted(words, words[0], differing, key_shift)
    }

    return
  }

  width = min(u64(words.size).bit_width() - 1, max_digit_bits)
  shift = max(differing.bit_width() - width, key_shift)
  bucket_count = 1 << (differing.bit_width() - shift)
  table = counts.size
  counts.grow_by(bucket_count, 0)
  distribute(words, edit spare[..words.size], shift, edit counts[table..])

  spec digit = Digit { shift, count: bucket_count }
  spec parts = spare[..words.size]
  spec tables = counts
  proof word_laws.highest_digit_leads(digit, given, given[0], differing)
  proof if is_stable {
    word_laws.spread_is_partition(digit, parts, given, counts[table..], key_shift)
  }

  // Neighbouring buckets are sorted together while they fit in the lanes. The words before `done`
  // are sorted, so a long bucket is free to use the start of `spare`.
  var done = 0, start = 0
  for bucket in table..table + bucket_count {
    invariant counts == tables and 0 <= done <= start == digit.start(given, bucket - table)
    invariant every at in done..words.size { spare[at] == parts[at] }
    invariant if is_stable { is_split(parts, done) and is_split(parts, start) }
    invariant if is_stable { is_sort_of(words[..done], parts[..done]) }

    end = counts[bucket]
    if end - done > lanes {
      prove spare[done..][..start - done] == parts[done..start]
      place_by_rank(spare[done..], edit words[done..start])
      proof if is_stable { word_laws.sorted_further(words, parts, done, start) }
      done = start
      if end - start > short_run {
        words[start..end].copy_from(spare[start..end])
        sort_long(edit words[start..end], key_shift, edit spare, edit counts)
        proof if is_stable { word_laws.sorted_further(words, parts, start, end) }
        done = end
      }
    }

    start = end
  }

  prove spare[done..][..words.size - done] == parts[done..]
  place_by_rank(spare[done..], edit words[done..])
  proof if is_stable { word_laws.sorted_further(words, parts, done, words.size) }
  counts.truncate(table)
}

// Returns the bits in which any of the words differs from `first`.
inline fn differing_from(first: u64, words: [u64]) -> u64 {
  claim differ_within(words, first, result)

  var differing: u64 = 0
  for word in words { differing |= word ^ first }
  differing
}

// Copies words into buckets by their digit at `shift`. `ends` starts as a zero for each bucket, of
// which there are a power of two, and is left with where each bucket ends.
inline fn distribute(from: [u64], edit to: [u64], shift: Shift, edit ends: [Int]) {
  require to.size == from.size, ends.size > 0
  spec digit = Digit { shift, count: (old ends).size }
  spec is_fresh = are_zero(old ends)
  claim if is_fresh { digit.fills(from, to, ends) }

  proof word_laws.buckets_tile(digit, from)
  mask = u64(ends.size - 1)
  for at, word in from {
    invariant if is_fresh {
      every number in 0..ends.size { ends[number] == digit.bucket(from[..at], number).size }
    }

    ends[Int((word >> shift) & mask)] += 1
  }

  var total = 0
  for done, edit count in ends {
    invariant if is_fresh { total == digit.start(from, done) }
    invariant if is_fresh {
      every number in 0..ends.size {
        ends[number]
          == if number < done { digit.start(from, number) } else { digit.bucket(from, number).size }
      }
    }

    total += replace(edit count, total)
  }

  for at, word in from {
    invariant if is_fresh {
      every number in 0..ends.size {
        ends[number] == digit.start(from, number) + digit.bucket(from[..at], number).size
          and ends[number] <= digit.start(from, number + 1)
      }
    }

    invariant if is_fresh {
      every number in 0..ends.size {
        to[digit.start(from, number)..ends[number]] == digit.bucket(from[..at], number)
      }
    }

    prove digit.bucket(from[..at], digit.of(word)).size < digit.bucket(from, digit.of(word)).size
    edit next = ends[Int((word >> shift) & mask)]
    to[next] = word
    next += 1
  }
}

spec fn are_zero(counts: [Int]) -> Bool {
  every count in counts { count == 0 }
}
