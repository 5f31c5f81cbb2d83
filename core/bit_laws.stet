// Facts about the fields of a word.

pub spec fn mask_of(width: Int) -> u64 {
  require 0 <= width < 64

  (u64(1) << width) - 1
}

// The bits from `shift` up, of which there may be none.
pub spec fn above(word: u64, shift: Int) -> u64 {
  require 0 <= shift <= 64

  if shift == 64 { 0 } else { word >> shift }
}

pub spec fn field_of(word: u64, shift: Int, width: Int) -> u64 {
  require 0 <= shift < 64, 0 <= width < 64

  (word >> shift) & mask_of(width)
}

// Setting a field's bits changes no others.
pub proof fn field_is_set(word: u64, value: u64, shift: Int, width: Int) {
  require 0 <= shift < 64, 0 <= width < 64, shift + width <= 64, value <= mask_of(width)
  claim field_of(word | value <<% shift, shift, width)
    == field_of(word, shift, width) | value by bits
}

pub proof fn higher_bits_stay(word: u64, value: u64, shift: Int, width: Int, high: Int) {
  require 0 <= shift < 64, 0 <= width < 64, shift + width <= high <= 64, value <= mask_of(width)
  claim above(word | value <<% shift, high) == above(word, high)

  if high < 64 {
    prove (value <<% shift) >> high == 0 by bits
    shift_spreads(word, value <<% shift, high)
  }
}

pub proof fn lower_field_stays(word: u64, value: u64, shift: Int, low: Int, width: Int) {
  require 0 <= low, 0 <= width, low + width <= shift < 64
  claim field_of(word | value <<% shift, low, width) == field_of(word, low, width)

  prove field_of(value <<% shift, low, width) == 0 by bits

  shift_spreads(word, value <<% shift, low)
  mask_spreads(word >> low, (value <<% shift) >> low, mask_of(width))
}

proof fn shift_spreads(a: u64, b: u64, shift: Int) {
  require 0 <= shift < 64
  claim (a | b) >> shift == (a >> shift) | (b >> shift) by bits
}

proof fn mask_spreads(a: u64, b: u64, mask: u64) {
  claim (a | b) & mask == (a & mask) | (b & mask) by bits
}

// Where two words agree above a field, it decides their order, or they agree in it too.
pub proof fn field_decides(a: u64, b: u64, shift: Int, width: Int) {
  require 0 <= shift < 64, 0 <= width < 64, shift + width <= 64
  require above(a, shift + width) == above(b, shift + width)
  claim (above(a, shift) == above(b, shift))
    == (field_of(a, shift, width) == field_of(b, shift, width)) by bits
  claim if field_of(a, shift, width) < field_of(b, shift, width) { a < b } by bits
}

pub proof fn agree_higher(a: u64, b: u64, low: Int, high: Int) {
  require 0 <= low <= high <= 64, above(a, low) == above(b, low)
  claim above(a, high) == above(b, high) by bits
}

pub proof fn agree_above(a: u64, b: u64, shift: Int) {
  require 0 <= shift < 64
  claim ((a ^ b) <= mask_of(shift)) == (a >> shift == b >> shift) by bits
}

pub proof fn flip_reverses(value: u64, width: Int) {
  require 0 <= width < 64, value <= mask_of(width)
  claim value ^ mask_of(width) == mask_of(width) - value by bits
}
