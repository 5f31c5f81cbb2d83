// Puts a bag's elements in order where they were written. That moves all of its bytes, including
// those of the bags inside it, so it's only linear for bags that are nested to a fixed depth.

import ./codes { Buffer }
import ./places { index_of }
import ./radix

// A bag this small is sorted by comparing each pair of its elements.
const small_bag = 8

// Bytes are copied in blocks of this size, which may run past the end of what's wanted.
const block = 32

// Sorts the strings at the end of a buffer, which are between each of `bounds` and the next. None
// of them may be the start of a different one.
pub fn sort(edit buffer: Buffer, bounds: [Size]) {
  require bounds.size > 2

  buffer.make_room(buffer.size - bounds[0] + 3 * block)

  // A string's rank is the number of others that come before it. Counting those takes no branch.
  edit bytes = buffer.room[..]
  match bounds.size - 1 {
    2 => {
      ab = swaps(bytes, bounds, 0, 1)
      rearrange(edit bytes, bounds, 2, at => at ^ ab)
    }
    3 => {
      (ab, ac, bc) =
        (swaps(bytes, bounds, 0, 1), swaps(bytes, bounds, 0, 2), swaps(bytes, bounds, 1, 2))
      order = ranked(1, 1 - ab + bc) | ranked(2, 2 - ac - bc)
      rearrange(edit bytes, bounds, 3, at => index_in(order, at))
    }
    4 => {
      (ab, ac, ad) =
        (swaps(bytes, bounds, 0, 1), swaps(bytes, bounds, 0, 2), swaps(bytes, bounds, 0, 3))
      (bc, bd, cd) =
        (swaps(bytes, bounds, 1, 2), swaps(bytes, bounds, 1, 3), swaps(bytes, bounds, 2, 3))
      order =
        ranked(1, 1 - ab + bc + bd) | ranked(2, 2 - ac - bc + cd) | ranked(3, 3 - ad - bd - cd)
      rearrange(edit bytes, bounds, 4, at => index_in(order, at))
    }
    count if count <= small_bag => {
      var order = 0
      for own in 1..count {
        var rank = own
        for early in 0..own { rank -= swaps(bytes, bounds, early, own) }
        later = order >> (4 * rank)
        order = (order ^ (later << (4 * rank))) | ranked(own | (later << 4), rank)
      }

      rearrange(edit bytes, bounds, count, at => index_in(order, at))
    }
    else => {
      places = radix.sort(edit buffer, bounds)
      rearrange(edit buffer.room, bounds, places.size, at => index_of(places[at]))
    }
  }
}

// A small bag's order is a number with four bits for each rank, which hold the index that has it.
inline fn ranked(index: Int, rank: Int) -> Int { index << (4 * rank) }

inline fn index_in(order: Int, rank: Int) -> Int { (order >> (4 * rank)) & 15 }

// Returns 1 if the later of two strings belongs before the earlier, and otherwise 0. What follows a
// short string is read with it, but that can only decide between equal strings.
inline fn swaps(bytes: [u8], bounds: [Size], early: Int, late: Int) -> Int {
  a = bytes[bounds[early]..bounds[early] + 16]
  b = bytes[bounds[late]..bounds[late] + 16]
  (a_high, a_low, b_high, b_low) = (a.load_be64(0), a.load_be64(8), b.load_be64(0), b.load_be64(8))
  if ((a_high ^ b_high) | (a_low ^ b_low)) == 0 {
    return Int(bytes[bounds[late]..bounds[late + 1]].less(bytes[bounds[early]..bounds[early + 1]]))
  }

  Int((b_high < a_high) | ((b_high == a_high) & (b_low < a_low)))
}

// Copies the strings to the room beyond them, and then back in the order that `index_at` gives.
inline fn rearrange(edit bytes: [u8], bounds: [Size], count: Int, index_at: fn(Int) -> Int) {
  var to = bounds[0]
  size = bounds[count] - to
  distance = size + block
  copy_blocks(edit bytes, to, to + distance, size)
  for at in 0..count {
    index = index_at(at)
    own_size = bounds[index + 1] - bounds[index]
    copy_blocks(edit bytes, bounds[index] + distance, to, own_size)
    to += own_size
  }
}

inline fn copy_blocks(edit bytes: [u8], from: Int, to: Int, size: Int) {
  bytes.copy32(from, to)
  if size > block {
    for offset in block..size by block { bytes.copy32(from + offset, to + offset) }
  }
}
