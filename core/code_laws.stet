// What the codes in codes.stet are, and proofs that they keep their values' order whatever bytes
// come after them. That also means that different values never get the same code.

pub spec fn digit_count(n: Int) -> Int {
  if n < 1 {
    0
  } else if n < 1 << 8 {
    1
  } else if n < 1 << 16 {
    2
  } else if n < 1 << 24 {
    3
  } else if n < 1 << 32 {
    4
  } else if n < 1 << 40 {
    5
  } else if n < 1 << 48 {
    6
  } else if n < 1 << 56 {
    7
  } else {
    8
  }
}

pub spec fn code_below(number: Int, bound: Int) -> [u8] {
  require 0 <= number

  big_endian_bytes(number, digit_count(bound - 1))
}

spec fn int_width(number: Int) -> Int {
  digit_count(if number < 0 { -1 - number } else { number })
}

spec fn int_header(number: Int) -> u8 {
  u8(if number < 0 { 0x7f - int_width(number) } else { 0x80 + int_width(number) })
}

spec fn int_digits(number: Int) -> [u8] {
  big_endian_bytes(number.floor_mod(pow256(int_width(number))), int_width(number))
}

pub spec fn int_code(number: Int) -> [u8] { [int_header(number)] + int_digits(number) }

pub spec fn text_code(bytes: [u8]) -> [u8] { bytes.map(byte => u8.wrap(byte + 1)) + [0] }

pub proof fn small_ints_keep_their_order(a: Int, b: Int, bound: Int, after_a: [u8], after_b: [u8]) {
  require 0 <= a < b < bound <= Int.max_value()
  claim (code_below(a, bound) + after_a).less(code_below(b, bound) + after_b)

  big_endian_order(code_below(a, bound), code_below(b, bound))
  less_before(
    code_below(a, bound) + after_a,
    code_below(b, bound) + after_b,
    digit_count(bound - 1),
  )
}

pub proof fn ints_keep_their_order(a: Int, b: Int, after_a: [u8], after_b: [u8]) {
  require Int.min_value() <= a < b <= Int.max_value()
  claim (int_code(a) + after_a).less(int_code(b) + after_b)

  // The first byte decides unless it's the same, and then the digits have one sign and one width.
  prove int_header(a) <= int_header(b)

  if int_header(a) == int_header(b) {
    width = int_width(a)
    prove a.floor_mod(pow256(width)) < b.floor_mod(pow256(width))
    big_endian_order(int_digits(a), int_digits(b))
  }
}

pub proof fn texts_keep_their_order(a: Str, b: Str, after_a: [u8], after_b: [u8]) {
  require a < b
  claim (text_code(a.bytes) + after_a).less(text_code(b.bytes) + after_b)

  prove is_utf8(a.bytes) and is_utf8(b.bytes)

  bytes_keep_their_order(a.bytes, b.bytes, after_a, after_b)
}

proof fn bytes_keep_their_order(a: [u8], b: [u8], after_a: [u8], after_b: [u8]) {
  require a.less(b), every byte in a { byte < 0xff }, every byte in b { byte < 0xff }
  claim (text_code(a) + after_a).less(text_code(b) + after_b)

  if a.size > 0 and a[0] == b[0] {
    bytes_keep_their_order(a[1..], b[1..], after_a, after_b)
    prove (text_code(a) + after_a)[1..] == text_code(a[1..]) + after_a
  }
}
