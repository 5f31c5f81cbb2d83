// Why a bag's bytes depend only on which elements it has.

part of bags

// The strings in order, joined.
pub spec fn sorted_bytes(strings: [[u8]]) -> [u8] { joined(in_order(strings)) }

pub spec fn is_prefix_free(strings: [[u8]]) -> Bool {
  every a in strings {
    every b in strings { a == b or not a.is_prefix_of(b) }
  }
}

pub proof fn order_is_ignored(a: [[u8]], b: [[u8]]) {
  require is_permutation(a, b)
  claim sorted_bytes(a) == sorted_bytes(b)

  only_one_order(in_order(a), b)
}

spec fn joined(strings: [[u8]]) -> [u8] { strings.flat_map(string => string) }

spec fn never_falls(strings: [[u8]]) -> Bool {
  every at in 1..strings.size { not strings[at].less(strings[at - 1]) }
}

// An insertion sort.
spec fn in_order(strings: [[u8]]) -> [[u8]] {
  claim is_permutation(result, strings) and never_falls(result)

  last = strings.last() else return []
  inserted(in_order(strings[..strings.size - 1]), last)
}

spec fn inserted(sorted: [[u8]], string: [u8]) -> [[u8]] {
  claim is_permutation(result, sorted + [string])
  claim result.size == sorted.size + 1
  claim result[sorted.size] == string
    or sorted.size > 0 and result[sorted.size] == sorted[sorted.size - 1]
  claim if never_falls(sorted) { never_falls(result) }

  if sorted.last() is some(last) and string.less(last) {
    inserted(sorted[..sorted.size - 1], string) + [last]
  } else {
    sorted + [string]
  }
}

proof fn only_one_order(sorted: [[u8]], strings: [[u8]]) {
  require is_permutation(sorted, strings), never_falls(sorted)
  claim sorted == in_order(strings)

  permutation_sorted(sorted, in_order(strings), (a, b) => a.less(b))
}

// Whether a list has each of the numbers below its size.
spec fn is_shuffle(order: [Int]) -> Bool {
  every late in 0..order.size {
    0 <= order[late] < order.size and every early in 0..late { order[early] != order[late] }
  }
}

spec fn picked(strings: [[u8]], order: [Int]) -> [[u8]] {
  order.map(index => strings.get(index) else [])
}

// Whether taking the strings in this order sorts them.
spec fn sorts(order: [Int], strings: [[u8]]) -> Bool {
  order.size == strings.size
    and is_shuffle(order)
    and every at in 1..order.size { not strings[order[at]].less(strings[order[at - 1]]) }
}

// Whether the strings between the bounds have been sorted, and what's before them left alone.
spec fn is_rearranged(bytes: [u8], given: [u8], bounds: [Size]) -> Bool {
  require are_bounds(bounds, given.size)

  bytes.size == given.size
    and bytes[..bounds[bounds.size - 1]]
      == given[..bounds[0]] + sorted_bytes(strings_of(given, bounds))
}

proof fn shuffle_is_permutation(order: [Int]) {
  require is_shuffle(order)
  claim is_permutation(order, range_list(0, order.size))

  all = range_list(0, order.size)
  pigeonhole_in_range(order, index => index, 0, order.size)
  prove every index in order + all { order.count_of(index) == all.count_of(index) } by {
    prove 0 <= index < order.size and all[index] == index
  }
}

proof fn joined_size(strings: [[u8]]) {
  claim joined(strings).size == strings.sum(string => string.size)
}

proof fn size_between_bounds(bytes: [u8], bounds: [Size], count: Int) {
  require are_bounds(bounds, bytes.size), 0 <= count < bounds.size
  claim strings_of(bytes, bounds)[..count].sum(string => string.size) == bounds[count] - bounds[0]

  if count > 0 { size_between_bounds(bytes, bounds, count - 1) }
}

// An order that sorts the strings joins them into as many bytes as they had.
proof fn order_gives_sorted_bytes(bytes: [u8], bounds: [Size], order: [Int]) {
  spec strings = strings_of(bytes, bounds)

  require are_bounds(bounds, bytes.size), sorts(order, strings)

  claim joined(picked(strings, order)) == sorted_bytes(strings)
  claim sorted_bytes(strings).size == bounds[order.size] - bounds[0]

  shuffle_is_permutation(order)
  prove picked(strings, range_list(0, order.size)) == strings
  only_one_order(picked(strings, order), strings)
  joined_size(in_order(strings))
  size_between_bounds(bytes, bounds, order.size)
}

proof fn joined_further(strings: [[u8]], at: Int) {
  require 0 <= at < strings.size
  claim joined(strings[..at + 1]) == joined(strings[..at]) + strings[at]
  claim joined(strings[..at + 1]).size <= joined(strings).size
}

// Whether the bounds are of strings that can be sorted, with room to read past the last.
spec fn is_bag(bytes: [u8], bounds: [Size]) -> Bool {
  are_bounds(bounds, bytes.size - 16) and is_prefix_free(strings_of(bytes, bounds))
}

// What `swaps` compares for each string: the 16 bytes where it begins, and then the string itself.
spec fn sort_keys(bytes: [u8], bounds: [Size]) -> [[u8]] {
  require is_bag(bytes, bounds)
  claim result.size == bounds.size - 1

  range_list(0, bounds.size - 1)
    .map(at => bytes[bounds[at]..bounds[at] + 16] + bytes[bounds[at]..bounds[at + 1]])
}

// A number for each string, which is lower if `swaps` puts it earlier.
spec fn weight(bytes: [u8], bounds: [Size], index: Int) -> Int {
  opaque
  if is_bag(bytes, bounds) and 0 <= index < bounds.size - 1 {
    group_start(sort_keys(bytes, bounds), index)
  } else {
    0
  }
}

proof fn weight_follows_bytes(bytes: [u8], bounds: [Size], i: Int, j: Int) {
  spec a = bytes[bounds[i]..bounds[i] + 16]
  spec b = bytes[bounds[j]..bounds[j] + 16]

  require is_bag(bytes, bounds), 0 <= i < bounds.size - 1, 0 <= j < bounds.size - 1

  claim (weight(bytes, bounds, i) < weight(bytes, bounds, j))
    == if a == b {
      bytes[bounds[i]..bounds[i + 1]].less(bytes[bounds[j]..bounds[j + 1]])
    } else {
      a.less(b)
    }

  keys = sort_keys(bytes, bounds)
  string_order.positions_follow_strings(keys, i, j)
  prove keys[i][..16] == a and keys[i][16..] == bytes[bounds[i]..bounds[i + 1]]
  prove keys[j][..16] == b and keys[j][16..] == bytes[bounds[j]..bounds[j + 1]]
  if a == b { less_past(keys[i], keys[j], 16) } else { less_before(keys[i], keys[j], 16) }
}

// If two strings differ before either ends, what follows them can't reverse their order.
proof fn blocks_keep_order(x: [u8], y: [u8], a: [u8], b: [u8]) {
  require x.less(y), not x.is_prefix_of(y), a.size == b.size
  require every k in 0..min(x.size, a.size) { a[k] == x[k] }
  require every k in 0..min(y.size, b.size) { b[k] == y[k] }
  claim not b.less(a)

  if a.size > 0 and x[0] == y[0] { blocks_keep_order(x[1..], y[1..], a[1..], b[1..]) }
}

proof fn weight_follows_strings(bytes: [u8], bounds: [Size], i: Int, j: Int) {
  spec strings = strings_of(bytes, bounds)

  require is_bag(bytes, bounds), 0 <= i < strings.size, 0 <= j < strings.size

  claim if strings[i].less(strings[j]) { weight(bytes, bounds, i) < weight(bytes, bounds, j) }

  weight_follows_bytes(bytes, bounds, i, j)
  if strings[i].less(strings[j]) {
    blocks_keep_order(
      strings[i],
      strings[j],
      bytes[bounds[i]..bounds[i] + 16],
      bytes[bounds[j]..bounds[j] + 16],
    )
  }
}

spec fn indexes_in(order: Int, count: Int) -> [Int] {
  require 0 <= count <= small_bag
  claim result.size == count
    and every rank in 0..count { result[rank] == (order >> (4 * rank)) & 15 }

  range_list(0, count).map(rank => (order >> (4 * rank)) & 15)
}

// Whether an order has the first strings, by rising weight.
spec fn is_ranked(bytes: [u8], bounds: [Size], order: [Int]) -> Bool {
  is_shuffle(order) and every late in 0..order.size {
    every early in 0..late {
      weight(bytes, bounds, order[early]) <= weight(bytes, bounds, order[late])
    }
  }
}

proof fn ranked_sorts(bytes: [u8], bounds: [Size], order: [Int]) {
  spec strings = strings_of(bytes, bounds)

  require is_bag(bytes, bounds), order.size == strings.size, is_ranked(bytes, bounds, order)

  claim sorts(order, strings)

  prove every at in 1..order.size { not strings[order[at]].less(strings[order[at - 1]]) } by {
    weight_follows_strings(bytes, bounds, order[at], order[at - 1])
  }
}

proof fn four_are_ranked(order: Int, b: Int, c: Int, d: Int) {
  require 0 <= b < 4, 0 <= c < 4, 0 <= d < 4, b != c, b != d, c != d
  require order == ranked(1, b) | ranked(2, c) | ranked(3, d)
  claim every rank in 0..4 {
    (order >> (4 * rank)) & 15
      == if rank == b { 1 } else if rank == c { 2 } else if rank == d { 3 } else { 0 }
  } by bits
}

proof fn count_splits(weights: [Int], limit: Int) {
  require every late in 0..weights.size {
    every early in 0..late { weights[early] <= weights[late] }
  }

  claim every at in 0..weights.size {
    (at < weights.count(each => each <= limit)) == (weights[at] <= limit)
  }

  if weights.size > 0 { count_splits(weights[..weights.size - 1], limit) }
}

spec fn lighter_count(bytes: [u8], bounds: [Size], own: Int, end: Int) -> Int {
  range_list(0, end).count(early => weight(bytes, bounds, early) <= weight(bytes, bounds, own))
}

// The next string goes after all of those that are no heavier.
proof fn insertion_is_ranked(bytes: [u8], bounds: [Size], order: [Int], rank: Int) {
  require is_ranked(bytes, bounds, order),
    rank == lighter_count(bytes, bounds, order.size, order.size)
  claim 0 <= rank <= order.size
    and is_ranked(bytes, bounds, order[..rank] + [order.size] + order[rank..])

  limit = weight(bytes, bounds, order.size)
  shuffle_is_permutation(order)
  weights = order.map(index => weight(bytes, bounds, index))
  count_splits(weights, limit)
}
