// The byte codes of a key's leaves. Two codes of one kind compare as their values do, and neither
// is the start of the other, so codes can be joined with nothing between them.

// Returns how many bytes it takes to write every number up to `largest`.
pub fn width_of(largest: u64) -> Size { largest.bit_width().ceil_div(8) }

// Appends the low `width` bytes of a number, highest first.
pub fn put_fixed(edit out: List<u8>, number: u64, width: Size) {
  for at in reverse 0..width { out.push(u8.wrap(number >> (8 * at))) }
}
