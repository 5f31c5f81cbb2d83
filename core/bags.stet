// Puts a bag's elements in order where they were written. That moves all of its bytes, including
// those of the bags inside it, so it's only linear for bags that are nested to a fixed depth.

part bag_laws

import ./codes { Buffer }
import ./places { index_of }
import ./radix
import ./string_order { are_bounds, group_start, strings_of }

// A bag this small is sorted by comparing each pair of its elements.
const small_bag = 8

// Bytes are copied in blocks of this size, which may run past the end of what's wanted.
const block = 32

// Sorts the strings at the end of a buffer, which are between each of `bounds` and the next. None
// of them may be the start of a different one.
pub fn sort(edit buffer: Buffer, bounds: [Size]) {
  require bounds.size > 2
  spec given = old buffer.written()
  spec strings = strings_of(given, bounds)
  spec is_ready = are_bounds(bounds, given.size)
    and bounds[bounds.size - 1] == given.size
    and is_prefix_free(strings)
  claim if is_ready {
    buffer.written() == given[..bounds[0]] + sorted_bytes(strings)
  }

  claim buffer.size == old buffer.size

  buffer.make_room(buffer.size - bounds[0] + 3 * block)
  prove if is_ready {
    strings_of(buffer.room, bounds) == strings and is_bag(buffer.room, bounds)
  }

  edit bytes = buffer.room[..]
  match bounds.size - 1 {
    2 => rearrange_small(edit bytes, bounds, 2, order_of_two(bytes, bounds))
    3 => rearrange_small(edit bytes, bounds, 3, order_of_three(bytes, bounds))
    4 => rearrange_small(edit bytes, bounds, 4, order_of_four(bytes, bounds))
    count if count <= small_bag =>
      rearrange_small(edit bytes, bounds, count, order_of_few(bytes, bounds, count))
    else => {
      places = radix.sort(edit buffer, bounds)
      prove if is_ready { strings_of(buffer.room, bounds) == strings }
      prove if is_ready {
        sorts(range_list(0, places.size).map(at => index_of(places[at])), strings)
      }

      rearrange(edit buffer.room, bounds, places.size, at => index_of(places[at]))
    }
  }
}

// A small bag's order is a number with four bits for each rank, which hold the index that has it.
// A string's rank is the number of others that come before it. Counting those takes no branch.
inline fn ranked(index: Int, rank: Int) -> Int { index << (4 * rank) }

inline fn index_in(order: Int, rank: Int) -> Int { (order >> (4 * rank)) & 15 }

inline fn order_of_two(bytes: [u8], bounds: [Size]) -> Int {
  require bounds.size == 3
  claim if is_bag(bytes, bounds) { is_ranked(bytes, bounds, indexes_in(result, 2)) }

  ranked(1, 1 - swaps(bytes, bounds, 0, 1))
}

inline fn order_of_three(bytes: [u8], bounds: [Size]) -> Int {
  require bounds.size == 4
  claim if is_bag(bytes, bounds) { is_ranked(bytes, bounds, indexes_in(result, 3)) }

  (ab, ac, bc) =
    (swaps(bytes, bounds, 0, 1), swaps(bytes, bounds, 0, 2), swaps(bytes, bounds, 1, 2))
  ranked(1, 1 - ab + bc) | ranked(2, 2 - ac - bc)
}

inline fn order_of_four(bytes: [u8], bounds: [Size]) -> Int {
  require bounds.size == 5
  claim if is_bag(bytes, bounds) { is_ranked(bytes, bounds, indexes_in(result, 4)) }

  (ab, ac, ad) =
    (swaps(bytes, bounds, 0, 1), swaps(bytes, bounds, 0, 2), swaps(bytes, bounds, 0, 3))
  (bc, bd, cd) =
    (swaps(bytes, bounds, 1, 2), swaps(bytes, bounds, 1, 3), swaps(bytes, bounds, 2, 3))
  (b, c, d) = (1 - ab + bc + bd, 2 - ac - bc + cd, 3 - ad - bd - cd)
  order = ranked(1, b) | ranked(2, c) | ranked(3, d)
  proof if is_bag(bytes, bounds) { four_are_ranked(order, b, c, d) }
  order
}

// Inserts each string into the order of those before it.
inline fn order_of_few(bytes: [u8], bounds: [Size], count: Int) -> Int {
  require 1 <= count <= small_bag, bounds.size == count + 1
  spec is_ready = is_bag(bytes, bounds)
  claim if is_ready { is_ranked(bytes, bounds, indexes_in(result, count)) }

  var order = 0
  for own in 1..count {
    invariant 0 <= order < 1 << (4 * own)

    // The strings before this one are in order.
    invariant if is_ready { is_ranked(bytes, bounds, indexes_in(order, own)) }

    var rank = own
    for early in 0..own {
      invariant own - early <= rank <= own
      invariant if is_ready {
        rank == own - early + lighter_count(bytes, bounds, own, early)
      }

      rank -= swaps(bytes, bounds, early, own)
    }

    proof if is_ready {
      insertion_is_ranked(bytes, bounds, indexes_in(order, own), rank)
    }

    order = with_next(order, own, rank)
  }

  order
}

// Gives the next index a rank, and moves the later ones up.
inline fn with_next(order: Int, own: Int, rank: Int) -> Int {
  spec is_ready = 0 <= rank <= own < small_bag and 0 <= order < 1 << (4 * own)
  claim if is_ready {
    0 <= result < 1 << (4 * own + 4)
      and indexes_in(result, own + 1)
        == indexes_in(order, own)[..rank] + [own] + indexes_in(order, own)[rank..]
  }

  later = order >> (4 * rank)
  next = (order ^ (later << (4 * rank))) | ranked(own | (later << 4), rank)
  proof if is_ready {
    prove 0 <= next < 1 << (4 * own + 4) by bits
    prove every k in 0..8 {
      (next >> (4 * k)) & 15
        == if k < rank {
          (order >> (4 * k)) & 15
        } else if k == rank {
          own
        } else {
          (order >> (4 * k - 4)) & 15
        }
    } by bits
  }

  next
}

// Returns 1 if the later of two strings belongs before the earlier, and otherwise 0. What follows a
// short string is read with it, but that can only decide between equal strings.
inline fn swaps(bytes: [u8], bounds: [Size], early: Int, late: Int) -> Int {
  require 0 <= early < late < bounds.size - 1
  claim 0 <= result <= 1
  claim if is_bag(bytes, bounds) {
    result == Int(weight(bytes, bounds, late) < weight(bytes, bounds, early))
  }

  a = bytes[bounds[early]..bounds[early] + 16]
  b = bytes[bounds[late]..bounds[late] + 16]
  proof if is_bag(bytes, bounds) { weight_follows_bytes(bytes, bounds, late, early) }
  (a_high, a_low, b_high, b_low) = (a.load_be64(0), a.load_be64(8), b.load_be64(0), b.load_be64(8))
  prove (((a_high ^ b_high) | (a_low ^ b_low)) == 0)
    == (a_high == b_high and a_low == b_low) by bits
  if ((a_high ^ b_high) | (a_low ^ b_low)) == 0 {
    return Int(bytes[bounds[late]..bounds[late + 1]].less(bytes[bounds[early]..bounds[early + 1]]))
  }

  Int((b_high < a_high) | ((b_high == a_high) & (b_low < a_low)))
}

inline fn rearrange_small(edit bytes: [u8], bounds: [Size], count: Int, order: Int) {
  require 0 <= count <= small_bag, bounds.size == count + 1
  spec is_ready =
    is_bag(old bytes, bounds) and is_ranked(old bytes, bounds, indexes_in(order, count))
  claim if is_ready { is_rearranged(bytes, old bytes, bounds) }

  proof if is_ready { ranked_sorts(bytes, bounds, indexes_in(order, count)) }
  rearrange(edit bytes, bounds, count, at => index_in(order, at))
}

// Copies the strings to the room beyond them, and then back in the order that `index_at` gives.
inline fn rearrange(edit bytes: [u8], bounds: [Size], count: Int, index_at: fn(Int) -> Int) {
  spec given = old bytes
  spec strings = strings_of(given, bounds)
  spec order = range_list(0, count).map(at => index_at(at))
  spec is_ready = count >= 0 and are_bounds(bounds, given.size) and sorts(order, strings)
  claim if is_ready { is_rearranged(bytes, given, bounds) }

  proof if is_ready { order_gives_sorted_bytes(given, bounds, order) }
  var to = bounds[0]
  size = bounds[count] - to
  distance = size + block
  copy_blocks(edit bytes, to, to + distance, size)
  for at in 0..count {
    invariant if is_ready {
      bounds[0] <= to <= bounds[count]
        and bytes[..to] == given[..bounds[0]] + joined(picked(strings, order)[..at])
    }

    invariant if is_ready {
      bounds[count] + distance <= bytes.size
        and every p in bounds[0]..bounds[count] { bytes[p + distance] == given[p] }
    }

    index = index_at(at)
    own_size = bounds[index + 1] - bounds[index]
    proof if is_ready {
      joined_further(picked(strings, order), at)
      prove index == order[at]
        and picked(strings, order)[at] == given[bounds[index]..bounds[index + 1]]
      prove bytes[bounds[index] + distance..bounds[index + 1] + distance]
        == given[bounds[index]..bounds[index + 1]]
    }

    copy_blocks(edit bytes, bounds[index] + distance, to, own_size)
    to += own_size
  }
}

inline fn copy_blocks(edit bytes: [u8], from: Int, to: Int, size: Int) {
  spec is_apart = size >= 0 and (from + size + block <= to or to + size + block <= from)
  claim if is_apart {
    0 <= min(from, to)
      and max(from, to) + size <= bytes.size
      and bytes[to..to + size] == (old bytes)[from..from + size]
  }

  claim if is_apart {
    every p in 0..bytes.size { to <= p < to + size + block or bytes[p] == (old bytes)[p] }
  }

  bytes.copy32(from, to)
  if size > block {
    for offset in block..size by block {
      invariant max(from, to) + offset <= bytes.size
      invariant if is_apart {
        every p in 0..bytes.size {
          bytes[p] == (old bytes)[if to <= p < to + offset { p - to + from } else { p }]
        }
      }

      bytes.copy32(from + offset, to + offset)
    }
  }
}
