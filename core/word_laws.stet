// What it means for words to be sorted or distributed, and the lemmas that words.stet needs.

// Whether `sorted` has all of the given words in rising order. It has as many, each is one of them,
// and none is repeated.
pub spec fn is_sort_of(sorted: [u64], given: [u64]) -> Bool {
  sorted.size == given.size and every late in 0..sorted.size {
    given.has(sorted[late]) and every early in 0..late { sorted[early] < sorted[late] }
  }
}

// Whether words with equal keys are in the order of their indexes, which are their low bits.
pub spec fn ties_rise(words: [u64], key_shift: Int) -> Bool {
  require 0 <= key_shift < 64

  every late in 0..words.size {
    every early in 0..late {
      words[early] >> key_shift != words[late] >> key_shift or words[early] < words[late]
    }
  }
}

pub spec fn all_differ(words: [u64]) -> Bool {
  every late in 0..words.size {
    every early in 0..late { words[early] != words[late] }
  }
}

pub spec fn rank_in(words: [u64], word: u64) -> Int { words.count(other => other < word) }

pub proof fn ranks_rise(words: [u64], low: u64, high: u64) {
  require low <= high
  claim rank_in(words, low) + Int(low < high and words.has(low)) <= rank_in(words, high)

  if words.size > 0 { ranks_rise(words[..words.size - 1], low, high) }
}

pub proof fn ranks_are_an_order(words: [u64]) {
  claim every a in 0..words.size {
    0 <= rank_in(words, words[a]) < words.size and every b in 0..words.size {
      words[a] >= words[b] or rank_in(words, words[a]) < rank_in(words, words[b])
    }
  }

  prove every a in 0..words.size {
    every b in 0..words.size {
      if words[a] < words[b] { rank_in(words, words[a]) < rank_in(words, words[b]) }
    }
  } by {
    ranks_rise(words, words[a], words[b])
  }
}

pub proof fn ranked_is_sorted(sorted: [u64], given: [u64]) {
  require sorted.size == given.size, all_differ(given)
  require every word in given {
    0 <= rank_in(given, word) < given.size and sorted[rank_in(given, word)] == word
  }

  claim is_sort_of(sorted, given)

  ranks_are_an_order(given)
  pigeonhole_in_range(given, word => rank_in(given, word), 0, given.size)
  prove every at in 0..sorted.size { given.has(sorted[at]) and rank_in(given, sorted[at]) == at }
}
