// The byte codes of a key's leaves. Two codes of one kind compare as their values do, and neither
// is the start of the other, so codes can be joined with nothing between them.

import ./code_laws { code_below, digit_count, int_code, text_code }

pub type Width = Int where 0 <= it <= 8

// The first `size` bytes of `room` have been written. The rest is there so that a code can be
// written or read a word at a time, even where it ends inside that word.
pub data Buffer { room: List<u8> = [], size: Size = 0 } where size <= room.size

// The most room that's cleared ahead of need. A little at a time stays in the cache until it's
// used.
const max_step = 8192

const ones: u64 = 0x0101_0101_0101_0101

pub fn Buffer.written(self) -> [u8] { @room[..@size] }

// Sees that there's room for `count` more bytes.
pub inline fn Buffer.make_room(edit self, count: Size) {
  if @size + count > @room.size { @grow(count) }
}

fn Buffer.grow(edit self, count: Size) {
  @room.grow_to(@size + count + min(@size + 256, max_step), 0)
}

// Returns how many bytes it takes to write every number up to `largest`.
pub inline fn width_of(largest: u64) -> Width {
  claim result == digit_count(largest)

  (largest.bit_width() + 7) >> 3
}

pub inline fn Buffer.put_byte(edit self, byte: u8) {
  @make_room(1)
  at = @size
  @room[at] = byte
  @size = at + 1
}

pub fn Buffer.put_bytes(edit self, bytes: [u8]) {
  @make_room(bytes.size)
  @room[@size..@size + bytes.size].copy_from(bytes)
  @size += bytes.size
}

// Appends the low `width` bytes of a number, highest first.
inline fn Buffer.put_fixed(edit self, number: u64, width: Width) {
  claim @written() == old @written() + big_endian_bytes(number % pow256(width), width)

  @make_room(8)
  at = @size
  @room.store_be64(at, number <<% ((64 - 8 * width) & 63))
  @size = at + width
}

// Reverses the order of the codes from `start` on. That works because no code is the start of
// another.
pub fn Buffer.invert_from(edit self, start: Size) {
  for edit byte in @room[start..@size] { byte = ~byte }
}

// Appends a number in `0..bound`. Every number under one bound takes the same width.
pub inline fn Buffer.put_below(edit self, number: Int, bound: Int) {
  require 0 <= number < bound
  claim @written() == old @written() + code_below(number, bound)

  if 1 < bound <= 256 {
    @put_byte(u8(number))
  } else {
    @put_fixed(u64(number), width_of(u64(bound - 1)))
  }
}

// Appends any Int, in as few bytes as it needs. The first byte gives its sign and its width.
pub inline fn Buffer.put_int(edit self, number: Int) {
  claim @written() == old @written() + int_code(number)

  sign = number >> 63
  width = width_of(u64(number ^ sign))
  @put_byte(u8(0x80 + (width ^ sign)))
  @put_fixed(u64.wrap(number), width)
}

// Appends a text and a zero to end it. Adding 1 to each byte keeps zero free for that, and can't
// carry, because UTF-8 never uses 0xff.
pub inline fn Buffer.put_text(edit self, text: Str) {
  claim @written() == old @written() + text_code(text.bytes)

  size = text.size
  @make_room(size + 8)
  at = @size
  write_text_code(text, edit @room[at..at + size + 8])
  @size = at + size + 1
}

// The pieces overlap, so that few branches depend on the size.
inline fn write_text_code(text: Str, edit out: [u8]) {
  require out.size == text.size + 8
  claim every k in 0..text.size { out[k] == text.bytes[k] + 1 }
  claim out[text.size] == 0

  bytes = text.bytes
  size = bytes.size
  prove is_utf8(bytes) and every byte in bytes { byte < 0xff }
  if size < 8 {
    store_plus_one(edit out, 0, bytes.load_le64_padded())
  } else if size <= 16 {
    proof loaded_word_has_bytes(bytes, 0)
    proof loaded_word_has_bytes(bytes, size - 8)
    store_plus_one(edit out, 0, bytes.load_le64(0))
    store_plus_one(edit out, size - 8, bytes.load_le64(size - 8))
  } else {
    copy_plus_one(bytes, edit out[..size])
  }

  out[size] = 0
}

inline fn store_plus_one(edit out: [u8], at: Size, word: u64) {
  spec has_no_carry = every k in 0..8 { byte_of(word, k) < 0xff }
  require at + 8 <= out.size
  claim if has_no_carry {
    every k in at..at + 8 { out[k] == byte_of(word, k - at) + 1 }
  }

  claim every k in 0..at { out[k] == (old out)[k] }

  proof if has_no_carry {
    prove every k in 0..8 { byte_of(word +% ones, k) == byte_of(word, k) + 1 } by bits
  }

  out.store_le64(at, word +% ones)
}

fn copy_plus_one(from: [u8], edit to: [u8]) {
  require 16 <= from.size == to.size
  claim every k in 0..from.size { to[k] == from[k] +% 1 }

  for start in 0..from.size by 64 {
    for piece in 0..4 {
      invariant every k in 0..min(start + 16 * piece, from.size) { to[k] == from[k] +% 1 }

      at = min(start + 16 * piece, from.size - 16)
      var row = [u8(0); 16]
      for k in 0..16 { row[k] = from[at + k] +% 1 }
      for k in 0..16 { to[at + k] = row[k] }
    }
  }
}

// Appends the byte that comes before each element of a list or a bag, or the one after its last.
pub inline fn Buffer.put_marker(edit self, has_more: Bool, is_reversed: Bool) {
  @put_byte(u8(Int(has_more != is_reversed)))
}
