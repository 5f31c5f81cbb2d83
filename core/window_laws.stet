// What a radix sort's word says about its string, and why words are in the order of their strings.

part of radix

spec fn Layout.index_in(self, word: u64) -> Int { Int(word & mask_of(@index_bits)) }

spec fn Layout.key_in(self, word: u64) -> u64 { word >> @index_bits }

spec fn distance_in(word: u64) -> Int { Int(word >> distance_shift) }

spec fn Layout.window_in(self, word: u64) -> u64 {
  (word <<% (64 - distance_shift)) & ~(u64.max_value() >> (8 * @window_size))
}

spec fn Layout.left_in(self, word: u64) -> Int { Int((word >> @index_bits) & 7) }

// Whether a word has no bits between its window and the field below.
spec fn Layout.is_clean(self, word: u64) -> Bool {
  (word & mask_of(distance_shift - 8 * @window_size)) >> (@index_bits + left_bits) == 0
}

spec fn shared_at(distance: Int) -> Int { min(distance, 2 * max_shared - distance) }

// Whether a string follows the pivot as far as a distance says, and then leaves it on that side.
spec fn is_distance(distance: Int, own: [u8], pivot: [u8]) -> Bool {
  shared = shared_at(distance)
  0 <= shared <= min(own.size, pivot.size)
    and own[..shared] == pivot[..shared]
    and (distance >= max_shared
      or shared == own.size
      or shared < pivot.size and own[shared] < pivot[shared])
    and (distance <= max_shared
      or shared < own.size and (shared == pivot.size or own[shared] > pivot[shared]))
}

// Whether a word has the first `size` bytes of a string from its top down, and then zeros.
spec fn is_window(window: u64, size: Int, own: [u8]) -> Bool {
  every k in 0..8 {
    byte_of(window, 7 - k) == if k < min(size, own.size) { own[k] } else { 0 }
  }
}

spec fn Layout.describes(self, word: u64, own: [u8], pivot: [u8]) -> Bool {
  opaque
  shared = shared_at(distance_in(word))
  @is_clean(word)
    and is_distance(distance_in(word), own, pivot)
    and is_window(@window_in(word), @window_size, own[shared..])
    and @left_in(word) == min(own.size - shared, @window_size + 1)
}

// Whether a string has this size, and is at the start of a block as far as the block goes.
spec fn begins(block: [u8], string: [u8], size: Int) -> Bool {
  string.size == size and every k in 0..min(size, block.size) { block[k] == string[k] }
}

// Whether the batch has a string with this index, of at least `size` bytes.
spec fn Batch.has(self, index: Int, size: Int) -> Bool {
  0 <= index < @bounds.size - 1
    and 0 <= size
    and @bounds[index] + size <= @bounds[index + 1] <= @bytes.size
}

// A string's bytes from `offset` on.
spec fn Batch.rest(self, index: Int, offset: Int) -> [u8] {
  if @has(index, offset) { @bytes[@bounds[index] + offset..@bounds[index + 1]] } else { [] }
}

// Whether a word has the index of the one that it replaced, and describes that string.
spec fn Batch.is_loaded(self, word: u64, given: u64, pivot_word: u64, offset: Int) -> Bool {
  (index, pivot) = (@layout.index_in(given), @layout.index_in(pivot_word))
  @layout.index_in(word) == index
    and (not @has(index, offset)
      or not @has(pivot, offset)
      or @layout.describes(word, @rest(index, offset), @rest(pivot, offset)))
}

proof fn distance_decides(near: Int, far: Int, x: [u8], y: [u8], pivot: [u8]) {
  require near < far, is_distance(near, x, pivot), is_distance(far, y, pivot)
  claim x.less(y)

  less_past(x, y, min(shared_at(near), shared_at(far)))
}

proof fn first_differing_byte(a: u64, b: u64, at: Int) {
  require a < b, at == (a ^ b).leading_zeros() / 8
  claim 0 <= at < 8 and byte_of(a, 7 - at) < byte_of(b, 7 - at) by bits
  claim every k in 0..8 { k >= at or byte_of(a, 7 - k) == byte_of(b, 7 - k) } by bits
}

proof fn window_decides(a: u64, b: u64, size: Int, x: [u8], y: [u8]) {
  require 1 <= size <= 6, is_window(a, size, x), is_window(b, size, y)
  claim if a < b or a == b and x.size < min(y.size, size + 1) { x.less(y) }
  claim if a == b {
    x[..min(size, min(x.size, y.size))] == y[..min(size, min(x.size, y.size))]
  }

  if a < b {
    at = (a ^ b).leading_zeros() / 8
    first_differing_byte(a, b, at)
    less_past(x, y, min(at, x.size))
  }
}

proof fn fields_read_back(
  layout: Layout,
  word: u64,
  distance: u64,
  window: u64,
  left: u64,
  index: u64,
) {
  spec high = (distance <<% distance_shift) | (window >> (64 - distance_shift))

  require distance < 64, left < 8, index <= mask_of(layout.index_bits)
  require window & (u64.max_value() >> (8 * layout.window_size)) == 0
  require word == high | (left <<% layout.index_bits) | index

  claim distance_in(word) == distance and layout.window_in(word) == window
  claim layout.left_in(word) == left and layout.index_in(word) == index and layout.is_clean(word)

  edge = distance_shift - 8 * layout.window_size
  low = (left <<% layout.index_bits) | index
  low_fields_read_back(left, index, layout.index_bits)
  prove low <= mask_of(edge) and word == high | low
  high_fields_read_back(distance, window, low, layout.window_size)
  low_bits_decide(word, low, edge, layout.index_bits)
}

proof fn low_fields_read_back(left: u64, index: u64, index_bits: Int) {
  spec low = (left <<% index_bits) | index

  require 0 <= index_bits <= 47, left < 8, index <= mask_of(index_bits)

  claim (low >> index_bits) & 7 == left and low & mask_of(index_bits) == index by bits
  claim low >> (index_bits + left_bits) == 0 and low <= mask_of(index_bits + left_bits) by bits
}

proof fn high_fields_read_back(distance: u64, window: u64, low: u64, size: Int) {
  spec word = (distance <<% distance_shift) | (window >> (64 - distance_shift)) | low

  require 1 <= size <= 6, distance < 64, window & (u64.max_value() >> (8 * size)) == 0
  require low <= mask_of(distance_shift - 8 * size)

  claim word >> distance_shift == distance
    and word & mask_of(distance_shift - 8 * size) == low by bits
  claim (word <<% (64 - distance_shift)) & ~(u64.max_value() >> (8 * size)) == window by bits
}

proof fn low_bits_decide(word: u64, low: u64, edge: Int, index_bits: Int) {
  require 0 <= index_bits, index_bits + left_bits <= edge < 64, word & mask_of(edge) == low
  claim (word >> index_bits) & 7 == (low >> index_bits) & 7 by bits
  claim word & mask_of(index_bits) == low & mask_of(index_bits) by bits
}

// Words compare by their distances, then by their windows, and then by what was left.
proof fn fields_decide(layout: Layout, a: u64, b: u64) {
  require a <= b, layout.is_clean(a), layout.is_clean(b)
  claim distance_in(a) <= distance_in(b)
  claim if distance_in(a) == distance_in(b) { layout.window_in(a) <= layout.window_in(b) } by bits
  claim if distance_in(a) == distance_in(b) and layout.window_in(a) == layout.window_in(b) {
    layout.left_in(a) <= layout.left_in(b)
  } by bits

  claim (layout.key_in(a) == layout.key_in(b))
    == (distance_in(a) == distance_in(b)
      and layout.window_in(a) == layout.window_in(b)
      and layout.left_in(a) == layout.left_in(b)) by bits
}

// Words that differ are in the order of their strings. If they tie, their strings are the same for
// as many bytes as the words account for, or altogether if there are no more.
proof fn words_follow_strings(layout: Layout, a: u64, b: u64, x: [u8], y: [u8], pivot: [u8]) {
  require a <= b, layout.describes(a, x, pivot), layout.describes(b, y, pivot)
  claim if layout.key_in(a) != layout.key_in(b) {
    x.less(y)
  } else if layout.has_more(a) {
    0 <= layout.used_by(a) <= min(x.size, y.size)
      and x[..layout.used_by(a)] == y[..layout.used_by(a)]
  } else {
    x == y
  }

  fields_decide(layout, a, b)
  if distance_in(a) < distance_in(b) {
    distance_decides(distance_in(a), distance_in(b), x, y, pivot)
  } else {
    shared = shared_at(distance_in(a))
    less_past(x, y, shared)
    window_decides(
      layout.window_in(a),
      layout.window_in(b),
      layout.window_size,
      x[shared..],
      y[shared..],
    )
  }
}

proof fn loaded_window(block: [u8], at: Int, count: Int) {
  require 0 <= at, at + 8 <= block.size, 0 <= count <= 6
  claim every k in 0..8 {
    byte_of(block.load_be64(at) & ~(u64.max_value() >> (8 * count)), 7 - k)
      == if k < count { block[at + k] } else { 0 }
  }
}
