// A set of a batch's indexes, with a bit for each. It keeps the values that have a mark, and says
// where each of them has gone.

pub spec fn is_marked(marks: [u64], index: Int) -> Bool {
  0 <= index < 64 * marks.size and has_bit(marks[index / 64], index % 64)
}

// How many of the indexes below this one are marked.
pub spec fn marks_below(marks: [u64], index: Int) -> Int {
  claim 0 <= result <= max(index, 0)

  if index <= 0 {
    0
  } else {
    marks_below(marks, index - 1) + Int(is_marked(marks, index - 1))
  }
}

// Whether `before` has how many marks there are before each word of them.
pub spec fn are_counts(before: [Int], marks: [u64]) -> Bool {
  before.size == marks.size
    and every block in 0..marks.size { before[block] == marks_below(marks, 64 * block) }
}

// Marks an index if `is_wanted`, without branching on that.
pub inline fn mark_if(edit marks: [u64], index: Size, is_wanted: Bool) {
  require index < 64 * marks.size
  claim every other in 0..64 * marks.size {
    is_marked(marks, other) == (is_marked(old marks, other) or is_wanted and other == index)
  }

  claim marks_below(marks, 64 * marks.size)
    == marks_below(old marks, 64 * marks.size) + Int(is_wanted and not is_marked(old marks, index))

  marks[index >> 6] |= u64(Int(is_wanted)) << (index & 63)
  proof if is_wanted { one_more(marks, old marks, index, 64 * marks.size) }
}

// Moves the marked values to the front, in the order that they're in. Returns how many there are
// before each word of marks.
pub inline fn gather<T: Any>(edit values: [T], marks: [u64]) -> List<Int> {
  claim are_counts(result, marks)
  claim every index in 0..values.size {
    if is_marked(marks, index) {
      identical(values[marks_below(marks, index)], (old values)[index])
    }
  }

  var next = 0, before = List<Int>()
  before.reserve_exact(marks.size)
  for block, bits in marks {
    invariant next == marks_below(marks, 64 * block) and before.size == block

    before.push(next)
    var rest = bits
    spec var from = 64 * block
    while rest != 0 {
      invariant 64 * block <= from <= 64 * block + 64 and next == marks_below(marks, from)
      invariant every k in 0..64 {
        has_bit(rest, k) == (64 * block + k >= from and has_bit(bits, k))
      }

      invariant is_gathered(values, old values, marks, from)

      index = 64 * block + rest.trailing_zeros()
      proof lowest_bit(rest)
      proof none_between(marks, from, index)

      values.swap(next, index)
      next += 1
      rest &= rest - 1
      spec from = index + 1
    }

    proof none_between(marks, from, 64 * block + 64)
  }

  before
}

// Returns where `gather` moved the value at a marked index. `before` is what it returned.
pub inline fn new_index(marks: [u64], before: [Int], index: Size) -> Int {
  claim if are_counts(before, marks) { result == marks_below(marks, index) }

  lower = marks[index >> 6] & ((u64(1) << (index & 63)) - 1)
  proof ones_below(marks, index / 64, index % 64)
  before[index >> 6] + lower.count_ones()
}

// Whether the marked values below `end` are at the front, and the rest from there on haven't moved.
spec fn is_gathered<T: Exact>(values: [T], given: [T], marks: [u64], end: Int) -> Bool {
  values.size == given.size and every index in 0..given.size {
    if index >= end {
      identical(values[index], given[index])
    } else {
      not is_marked(marks, index) or identical(values[marks_below(marks, index)], given[index])
    }
  }
}

proof fn later_has_more(marks: [u64], early: Int, late: Int) {
  require 0 <= early < late, is_marked(marks, early)

  about marks_below(marks, early), marks_below(marks, late)
  claim marks_below(marks, early) < marks_below(marks, late)

  if early + 1 < late { later_has_more(marks, early, late - 1) }
}

proof fn none_between(marks: [u64], start: Int, end: Int) {
  require 0 <= start <= end, every index in start..end { not is_marked(marks, index) }
  claim marks_below(marks, end) == marks_below(marks, start)

  if start < end { none_between(marks, start, end - 1) }
}

proof fn one_more(marks: [u64], earlier: [u64], index: Int, end: Int) {
  require 0 <= index, 0 <= end
  require every other in 0..end {
    is_marked(marks, other) == (is_marked(earlier, other) or other == index)
  }

  claim marks_below(marks, end)
    == marks_below(earlier, end) + Int(index < end and not is_marked(earlier, index))

  if end > 0 { one_more(marks, earlier, index, end - 1) }
}

proof fn lowest_bit(word: u64) {
  require word != 0
  claim word.trailing_zeros() < 64 and has_bit(word, word.trailing_zeros())
  claim every k in 0..64 { not has_bit(word, k) or k >= word.trailing_zeros() }
  claim every k in 0..64 {
    has_bit(word & (word - 1), k) == (has_bit(word, k) and k != word.trailing_zeros())
  }
}

proof fn ones_below(marks: [u64], block: Int, bit: Int) {
  require 0 <= block < marks.size, 0 <= bit < 64
  claim marks_below(marks, 64 * block + bit)
    == marks_below(marks, 64 * block) + (marks[block] & ((u64(1) << bit) - 1)).count_ones()

  if bit > 0 {
    ones_below(marks, block, bit - 1)
    next_bit(marks[block], bit - 1)
  }
}

proof fn next_bit(word: u64, bit: Int) {
  require 0 <= bit < 63
  claim (word & ((u64(1) << (bit + 1)) - 1)).count_ones()
    == (word & ((u64(1) << bit) - 1)).count_ones() + Int(has_bit(word, bit))
}
