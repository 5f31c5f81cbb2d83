// Packs a key that's an int, or a tuple of ints, into one word along with its index. Sorting the
// words then sorts the batch, with no strings to write or to read again.
//
// A `small` field's range is known. The `int` fields share the bits that are left, and the words
// are packed again if a key falls outside their ranges. If the ranges outgrow a word, the packer
// gives up, and can return the keys that it has taken.

import ../discrim { Discriminator, Key }
import ./places { Place, place_of }
import ./words { Shift }

// This keeps a field's range within an Int.
const max_width = 62

// A number from `low` to `low + span` is stored at `shift`, as its distance from `low`. `flip` has
// all of the field's bits if its order is reversed. An open field's range may be changed.
type Field {
  low: Int = 0,
  span: u64 = 0,
  flip: u64 = 0,
  shift: Shift = 0,
  is_reversed: Bool,
  is_open: Bool,
}

pub type Packer { fields: List<Field>, is_tuple: Bool, index_bits: Shift, packed: List<u64> = [] }

// Returns a packer for a batch of this size, or none if its keys can't be packed.
pub fn Packer.of(discriminator: Discriminator, count: Size) -> Packer? {
  (root, is_reversed) = undirected(discriminator)
  var fields = List<Field>()
  if root is :tuple(parts) {
    fields.reserve_exact(parts.size)
    for part in parts { fields.push(try Field.of(part, is_reversed)) }
  } else {
    fields.push(try Field.of(root, is_reversed))
  }

  index_bits = words.index_bits(count)
  if not lay_out(edit fields, index_bits) { return none }
  var packer = Packer { fields, is_tuple: root is :tuple(_), index_bits }
  packer.packed.reserve_exact(count)
  packer
}

// Adds the batch's next key. Returns it instead if it doesn't fit its discriminator, or if the keys
// no longer fit in a word.
pub inline fn Packer.add(edit self, key: Key) -> Key? {
  if @pack(key) is some(word) {
    @packed.push(word)
    return none
  }

  // The compiler only keeps the caller's tuple on the stack if no call is given its items, even on
  // a path that's seldom taken. A plain copy would be such a call.
  @widen_and_add(if key is :tuple(items) { :tuple(items.map(item => rebuilt(item))) } else { key })
}

inline fn rebuilt(key: Key) -> Key {
  match key {
    :nothing => :nothing
    :int(number) => :int(number)
    :text(text) => :text(text)
    :tuple(items) => :tuple(items)
    :case(tag, payload) => :case(tag, payload)
    :list(items) => :list(items)
  }
}

fn Packer.widen_and_add(edit self, take key: Key) -> Key? {
  word = @widen_and_pack(key) else return key
  @packed.push(word)
  none
}

// Passes each key that was added to `visit`, in order.
pub fn Packer.each_key<E>(self, visit: fn(Key) fails E) fails E {
  for word in @packed {
    if @is_tuple {
      visit(:tuple(@fields.map(field => :int(field.number_in(word)))))
    } else {
      visit(:int(@fields[0].number_in(word)))
    }
  }
}

// Returns the places of the keys that were added.
pub fn Packer.sort(take self) -> List<Place> {
  var all = take @packed
  words.sort_in_parallel(edit all, @index_bits)

  index_mask = (u64(1) << @index_bits) - 1
  var previous = ~(all.first() else 0)
  for edit word in all {
    is_first = (word ^ previous) > index_mask
    previous = word
    word = place_of(word & index_mask, is_first)
  }

  all
}

inline fn Packer.pack(self, key: Key) -> u64? {
  var word = u64(@packed.size)
  if not @is_tuple { return word | try @fields[0].pack(key) }
  :tuple(items) = key else return none
  if items.size != @fields.size { return none }
  for at, item in items { word |= try @fields[at].pack(item) }
  word
}

// Fits each open field to the numbers that it has had, and this key's. Each is left with room for
// its range to grow by half, so this happens a fixed number of times at most.
fn Packer.widen_and_pack(edit self, key: Key) -> u64? {
  var fields = copy @fields
  for at, edit field in fields {
    if not field.is_open { continue }
    part = if @is_tuple and key is :tuple(items) { try items.get(at) } else { key }
    :int(number) = part else return none
    var low = number, high = number
    for word in @packed {
      low = min(low, field.number_in(word))
      high = max(high, field.number_in(word))
    }

    field.low = low
    field.span = u64(try high.checked_sub(low))
  }

  if not lay_out(edit fields, @index_bits) { return none }
  for index, edit word in @packed {
    var repacked = u64(index)
    for at, field in fields { repacked |= field.bits_of(@fields[at].number_in(word)) }
    word = repacked
  }

  @fields = fields
  @pack(key)
}

// Gives each field its place in a word, and widens the open ones on both sides to use all of the
// spare bits. Returns false if the fields don't fit.
fn lay_out(edit fields: [Field], index_bits: Shift) -> Bool {
  var spare = 64 - index_bits, open_count = 0
  for field in fields {
    if field.least_width() > max_width { return false }
    spare -= field.least_width()
    open_count += Int(field.is_open)
  }

  if spare < 0 { return false }
  share = spare / max(open_count, 1)
  var shift: Int = index_bits
  for edit field in reverse fields {
    width = if field.is_open {
      min(field.least_width() + share, max_width)
    } else {
      field.least_width()
    }

    mask = (u64(1) << width) - 1
    if field.is_open { field.widen(Int(mask)) }
    field.flip = if field.is_reversed { mask } else { 0 }
    field.shift = if width == 0 { 0 } else { shift }
    shift += width
  }

  true
}

// Returns what's inside any reversals, and whether their number is odd.
// allow(deep-input): it's as deep as the discriminator, which a plan reads in the same way.
fn undirected(discriminator: Discriminator) -> (read Discriminator, Bool) {
  :descending(inner) = discriminator else return (discriminator, false)
  (root, is_reversed) = undirected(inner)
  (root, not is_reversed)
}

fn Field.of(discriminator: Discriminator, is_tuple_reversed: Bool) -> Field? {
  (leaf, is_leaf_reversed) = undirected(discriminator)
  is_reversed = is_leaf_reversed != is_tuple_reversed
  match leaf {
    :small(bound) if bound > 0 => Field { span: u64(bound - 1), is_reversed, is_open: false }
    :int => Field { is_reversed, is_open: true }
    else => none
  }
}

// An open field needs one more bit, which is its room to grow.
fn Field.least_width(self) -> Int { @span.bit_width() + Int(@is_open) }

// Keeps the old range in the middle of the new one, as far as the ends of Int allow.
fn Field.widen(edit self, span: Int) {
  margin = (span - Int(@span)) / 2
  @low = min(@low.checked_sub(margin) else Int.min_value(), Int.max_value() - span)
  @span = u64(span)
}

// A number below `low` wraps to a large distance, so one test covers both ends of the range.
inline fn Field.pack(self, key: Key) -> u64? {
  if key is :int(number) and u64.wrap(number -% @low) <= @span { @bits_of(number) } else { none }
}

inline fn Field.bits_of(self, number: Int) -> u64 { (u64.wrap(number -% @low) ^ @flip) <<% @shift }

inline fn Field.number_in(self, word: u64) -> Int {
  mask = (u64(1) << @span.bit_width()) - 1
  @low + Int(((word >> @shift) ^ @flip) & mask)
}
