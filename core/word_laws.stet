// What it means for words to be sorted or distributed, and the lemmas that words.stet needs.

// Whether `sorted` has all of the given words in rising order. It has as many, each is one of them,
// and none is repeated.
pub spec fn is_sort_of(sorted: [u64], given: [u64]) -> Bool {
  sorted.size == given.size and every late in 0..sorted.size {
    given.has(sorted[late]) and every early in 0..late { sorted[early] < sorted[late] }
  }
}

// Whether words with equal keys are in the order of their indexes, which are their low bits.
pub spec fn ties_rise(words: [u64], key_shift: Int) -> Bool {
  require 0 <= key_shift < 64

  every late in 0..words.size {
    every early in 0..late {
      words[early] >> key_shift != words[late] >> key_shift or words[early] < words[late]
    }
  }
}

pub spec fn all_differ(words: [u64]) -> Bool {
  every late in 0..words.size {
    every early in 0..late { words[early] != words[late] }
  }
}

pub spec fn rank_in(words: [u64], word: u64) -> Int { words.count(other => other < word) }

pub proof fn ranked_is_sorted(sorted: [u64], given: [u64]) {
  require sorted.size == given.size, all_differ(given)
  require every word in given {
    0 <= rank_in(given, word) < given.size and sorted[rank_in(given, word)] == word
  }

  claim is_sort_of(sorted, given)

  pigeonhole_in_range(given, word => rank_in(given, word), 0, given.size)
}

// The part of a word that picks one of `count` buckets.
pub data Digit { shift: Int where 0 <= it < 64, count: Size where it > 0 }

pub spec fn Digit.of(self, word: u64) -> Int {
  claim 0 <= result < @count

  Int((word >> @shift) & u64(@count - 1))
}

// The words that belong in a bucket, in the order that they were given.
pub spec fn Digit.bucket(self, words: [u64], number: Int) -> [u64] {
  words.filter(word => @of(word) == number)
}

// Where a bucket begins.
pub spec fn Digit.start(self, words: [u64], number: Int) -> Int {
  claim 0 <= result <= words.size

  words.count(word => @of(word) < number)
}

// Whether `spread` has each bucket of the given words in turn.
pub spec fn Digit.spreads(self, spread: [u64], given: [u64]) -> Bool {
  spread.size == given.size and every number in 0..@count {
    @start(given, number) <= @start(given, number + 1)
      and spread[@start(given, number)..@start(given, number + 1)] == @bucket(given, number)
  }
}

// The same, and `ends` has where each of the buckets ends.
pub spec fn Digit.fills(self, given: [u64], spread: [u64], ends: [Int]) -> Bool {
  @spreads(spread, given)
    and ends.size == @count
    and every number in 0..@count { ends[number] == @start(given, number + 1) }
}

// Whether a lower digit means a lower word, as it does if the words agree in all higher bits.
pub spec fn Digit.leads(self, words: [u64]) -> Bool {
  every a in words {
    every b in words { @of(a) >= @of(b) or a < b }
  }
}

// Whether all of the words before `at` are below all of the others.
pub spec fn is_split(words: [u64], at: Int) -> Bool {
  require 0 <= at <= words.size

  every early in 0..at {
    every late in at..words.size { words[early] < words[late] }
  }
}

// Whether `parts` has the given words, so that sorting each part between two edges sorts them all.
pub spec fn is_partition(parts: [u64], given: [u64], edges: [Int], key_shift: Int) -> Bool {
  require 0 <= key_shift < 64

  parts.size == given.size
    and (every word in parts { given.has(word) })
    and ties_rise(parts, key_shift)
    and (every edge in edges { 0 <= edge <= parts.size and is_split(parts, edge) })
}

proof fn next_start(digit: Digit, words: [u64], number: Int) {
  claim digit.start(words, number + 1)
    == digit.start(words, number) + digit.bucket(words, number).size

  if words.size > 0 { next_start(digit, words[..words.size - 1], number) }
}

// The buckets lie one after another, and fill a list as long as the words.
pub proof fn buckets_tile(digit: Digit, words: [u64]) {
  claim digit.start(words, 0) == 0 and digit.start(words, digit.count) == words.size
  claim every number in 0..digit.count {
    digit.start(words, number + 1) == digit.start(words, number) + digit.bucket(words, number).size
  } by {
    next_start(digit, words, number)
  }

  claim every high in 0..digit.count + 1 {
    every low in 0..high { digit.start(words, low + 1) <= digit.start(words, high) }
  }
}

proof fn bucket_keeps_ties(digit: Digit, words: [u64], number: Int, key_shift: Int) {
  require 0 <= key_shift < 64, ties_rise(words, key_shift)
  claim ties_rise(digit.bucket(words, number), key_shift)

  if words.size > 0 {
    bucket_keeps_ties(digit, words[..words.size - 1], number, key_shift)
  }
}

proof fn ties_share_a_digit(digit: Digit, a: u64, b: u64, key_shift: Int) {
  require 0 <= key_shift <= digit.shift
  claim if a >> key_shift == b >> key_shift { digit.of(a) == digit.of(b) }

  prove if a >> key_shift == b >> key_shift { a >> digit.shift == b >> digit.shift } by bits
}

// Each position in the first `count` buckets is in the bucket of its own word.
proof fn first_buckets(digit: Digit, spread: [u64], given: [u64], count: Int) {
  require 0 <= count <= digit.count, digit.spreads(spread, given)
  claim every at in 0..digit.start(given, count) {
    given.has(spread[at])
      and digit.start(given, digit.of(spread[at]))
        <= at
        < digit.start(given, digit.of(spread[at]) + 1)
  }

  if count > 0 { first_buckets(digit, spread, given, count - 1) }
}

pub proof fn spread_is_partition(
  digit: Digit,
  spread: [u64],
  given: [u64],
  edges: [Int],
  key_shift: Int,
) {
  require 0 <= key_shift <= digit.shift, ties_rise(given, key_shift)
  require digit.spreads(spread, given), digit.leads(given)
  require edges.size == digit.count,
    every number in 0..edges.size { edges[number] == digit.start(given, number + 1) }
  claim is_partition(spread, given, edges, key_shift)

  buckets_tile(digit, given)
  first_buckets(digit, spread, given, digit.count)
  prove every late in 0..spread.size {
    every early in 0..late {
      if spread[early] >> key_shift == spread[late] >> key_shift { spread[early] < spread[late] }
    }
  } by {
    ties_share_a_digit(digit, spread[early], spread[late], key_shift)
    number = digit.of(spread[late])
    bucket_keeps_ties(digit, given, number, key_shift)
    prove spread[late] == digit.bucket(given, number)[late - digit.start(given, number)]
  }

  prove every number in 0..edges.size {
    every early in 0..edges[number] {
      every late in edges[number]..spread.size { spread[early] < spread[late] }
    }
  }
}

// Whether no word differs from `first` outside the bits of `differing`.
pub spec fn differ_within(words: [u64], first: u64, differing: u64) -> Bool {
  every word in words { (word ^ first) & ~differing == 0 }
}

pub proof fn equal_keys_are_sorted(words: [u64], first: u64, differing: u64, key_shift: Int) {
  require 0 <= key_shift < 64, ties_rise(words, key_shift)
  require differ_within(words, first, differing), differing >> key_shift == 0
  claim is_sort_of(words, words)
}

pub proof fn highest_digit_leads(digit: Digit, words: [u64], first: u64, differing: u64) {
  require differ_within(words, first, differing)
  require 0 <= differing.bit_width() - digit.shift <= 16,
    digit.count == 1 << (differing.bit_width() - digit.shift)
  claim digit.leads(words)

  prove every a in words {
    every b in words { digit.of(a) >= digit.of(b) or a < b }
  } by {
    digit_decides(a, b, first, differing, digit.shift, differing.bit_width() - digit.shift)
  }
}

proof fn digit_decides(a: u64, b: u64, first: u64, differing: u64, shift: Int, width: Int) {
  require 0 <= shift < 64, 0 <= width <= 16, differing.bit_width() == shift + width
  require (a ^ first) & ~differing == 0, (b ^ first) & ~differing == 0
  claim (a >> shift) & u64((1 << width) - 1) >= (b >> shift) & u64((1 << width) - 1)
    or a < b by bits
}

// Sorting the next part of a partition extends what's sorted.
pub proof fn sorted_further(words: [u64], parts: [u64], done: Int, end: Int) {
  require 0 <= done <= end <= words.size == parts.size, is_split(parts, done)
  require is_sort_of(words[..done], parts[..done]), is_sort_of(words[done..end], parts[done..end])
  claim is_sort_of(words[..end], parts[..end])
}

// The buckets of two lists of words can be joined one by one.
pub proof fn buckets_join(digit: Digit, words: [u64], start: Int, end: Int) {
  require 0 <= start <= end <= words.size
  claim every number in 0..digit.count + 1 {
    digit.start(words[..end], number)
      == digit.start(words[..start], number) + digit.start(words[start..end], number)
  }

  claim every number in 0..digit.count {
    digit.bucket(words[..end], number)
      == digit.bucket(words[..start], number) + digit.bucket(words[start..end], number)
  }
}
