// The byte codes of a key's leaves. Two codes of one kind compare as their values do, and neither
// is the start of the other, so codes can be joined with nothing between them.

import ./code_laws { code_below, digit_count, int_code, text_code }

pub type Width = Int where 0 <= it <= 8

// Returns how many bytes it takes to write every number up to `largest`.
pub fn width_of(largest: u64) -> Width {
  claim result == digit_count(largest)

  largest.bit_width().ceil_div(8)
}

// Appends the low `width` bytes of a number, highest first. Writing a whole word and cutting it
// back is faster than a loop over the bytes.
fn put_fixed(edit out: List<u8>, number: u64, width: Width) {
  claim out == old out + big_endian_bytes(number % pow256(width), width)

  if width == 0 { return }
  end = out.size + width
  out.put_be64(number <<% (64 - 8 * width))
  out.truncate(end)
}

// Overwrites `out` with the same code that `put_fixed` gives for its width.
pub fn store_fixed(edit out: [u8], number: u64) {
  for at in 0..out.size { out[at] = u8.wrap(number >> (8 * (out.size - 1 - at))) }
}

// Reverses the order of codes. That works because no code is the start of another.
pub fn invert(edit out: [u8]) {
  for edit byte in out { byte = ~byte }
}

// Appends a number in `0..bound`. Every number under one bound takes the same width.
pub fn put_below(edit out: List<u8>, number: Int, bound: Int) {
  require 0 <= number < bound
  claim out == old out + code_below(number, bound)

  put_fixed(edit out, u64(number), width_of(u64(bound - 1)))
}

// Appends any Int, in as few bytes as it needs. The first byte gives its sign and its width.
pub fn put_int(edit out: List<u8>, number: Int) {
  claim out == old out + int_code(number)

  width = width_of(u64(if number < 0 { ~number } else { number }))
  out.push(u8(if number < 0 { 0x7f - width } else { 0x80 + width }))
  put_fixed(edit out, u64.wrap(number), width)
}

// Appends a text and a zero to end it. Adding 1 to each byte keeps zero free for that, and can't
// overflow, because UTF-8 never uses 0xff.
pub fn put_text(edit out: List<u8>, text: Str) {
  claim out == old out + text_code(text.bytes)

  start = out.size
  out.extend(text)
  for edit byte in out[start..] { byte += 1 }
  out.push(0)
}
