// Puts a bag's elements in order where they were written. That moves all of its bytes, including
// those of the bags inside it, so it's only linear for bags that are nested to a fixed depth.

import ./codes { Buffer }
import ./places { index_of }
import ./radix

// A bag this small is sorted by comparing each pair of its elements.
const small_bag = 8

// Bytes are copied in blocks of this size, which may run past the end of what's wanted.
const block = 32

// Sorts the strings at the end of a buffer, which are between each of `bounds` and the next. None
// of them may be the start of a different one.
pub fn sort(edit buffer: Buffer, bounds: [Size]) {
  require bounds.size > 2

  buffer.make_room(buffer.size - bounds[0] + 3 * block)

  // A literal count lets the loops be unrolled, and then they have no branches to guess.
  match bounds.size - 1 {
    2 => sort_small(edit buffer.room, bounds, 2)
    3 => sort_small(edit buffer.room, bounds, 3)
    4 => sort_small(edit buffer.room, bounds, 4)
    count if count <= small_bag => sort_small(edit buffer.room, bounds, count)
    else => {
      places = radix.sort(edit buffer, bounds)
      rearrange(edit buffer.room, bounds, places.size, at => index_of(places[at]))
    }
  }
}

inline fn sort_small(edit bytes: [u8], bounds: [Size], count: Int) {
  require 2 <= count <= small_bag, bounds.size == count + 1

  // What follows a short string is read with it. That can only decide between equal strings.
  var highs = [u64(0); small_bag], lows = [u64(0); small_bag], ranks = [0; small_bag]
  for at in 0..count {
    head = bytes[bounds[at]..bounds[at] + 16]
    highs[at] = head.load_be64(0)
    lows[at] = head.load_be64(8)
  }

  for late in 1..count {
    for early in 0..late {
      is_tied = highs[late] == highs[early]
      var is_less = (highs[late] < highs[early]) | (is_tied & (lows[late] < lows[early]))
      if is_tied & (lows[late] == lows[early]) {
        is_less =
          bytes[bounds[late]..bounds[late + 1]].less(bytes[bounds[early]..bounds[early + 1]])
      }

      ranks[early] = ranks[early] +% Int(is_less)
      ranks[late] = ranks[late] +% Int(not is_less)
    }
  }

  var order = [0; small_bag]
  for at in 0..count { order[ranks[at]] = at }
  rearrange(edit bytes, bounds, count, at => order[at])
}

// Copies the strings to the room beyond them, and then back in the order that `index_at` gives.
inline fn rearrange(edit bytes: [u8], bounds: [Size], count: Int, index_at: fn(Int) -> Int) {
  var to = bounds[0]
  size = bounds[count] - to
  distance = size + block
  copy_blocks(edit bytes, to, to + distance, size)
  for at in 0..count {
    index = index_at(at)
    own_size = bounds[index + 1] - bounds[index]
    copy_blocks(edit bytes, bounds[index] + distance, to, own_size)
    to += own_size
  }
}

inline fn copy_blocks(edit bytes: [u8], from: Int, to: Int, size: Int) {
  bytes.copy32(from, to)
  if size > block {
    for offset in block..size by block { bytes.copy32(from + offset, to + offset) }
  }
}
