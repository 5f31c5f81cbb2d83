// Packs a key that's an int, or a tuple of ints, into one word along with its index. Sorting the
// words then sorts the batch, with no strings to write or to read again.
//
// A `small` field's range is known. The `int` fields share the bits that are left, and the words
// are packed again if a key falls outside their ranges. If the ranges outgrow a word, the packer
// gives up, and can return the keys that it has taken.

part packer_laws

import ../discrim { Discriminator, Key }
import ./bit_laws { above, field_of, mask_of }
import ./int_keys { are_sorted, fits, is_less }
import ./places { Place, index_of, is_first, place_of }
import ./word_laws { is_sort_of, ties_rise }
import ./words { Shift }

// This keeps a field's range within an Int.
const max_width = 62

// A number from `low` to `low + span` is stored at `shift`, as its distance from `low`. `flip` has
// all of the field's bits if its order is reversed. An open field's range may be changed.
type Field {
  low: Int = 0,
  span: u64 = 0,
  flip: u64 = 0,
  shift: Shift = 0,
  is_reversed: Bool,
  is_open: Bool,
}
  claim @low + @span <= Int.max_value()

// `shape` and `keys` are what the packer has been given. Only claims read them.
pub type Packer {
  fields: List<Field>,
  is_tuple: Bool,
  index_bits: Shift,
  pub readonly capacity: Size,
  packed: List<u64> = [],
  pub readonly shape: ProofOnly<Discriminator>,
  pub readonly keys: ProofOnly<List<Key>> = proof_only([]),
}
  claim are_for(@fields, @shape) and @is_tuple == (bare(@shape) is :tuple(_))
  claim is_laid_out(@fields, @index_bits)
    and @index_bits < 63
    and @keys.size <= @capacity <= 1 << @index_bits
  claim @packed.size == @keys.size and every index in 0..@keys.size {
    is_made_of_ints(@keys[index], @is_tuple, @fields.size)
      and is_packed(@fields, @index_bits, @packed[index], index, @keys[index], @fields.size)
  }

// What became of a key that a packer was given.
pub type Outcome =
  | packed
  // It doesn't fit its discriminator, or the keys no longer fit in a word.
  | handed_back(Key)

// Returns a packer for a batch of this size, or none if its keys can't be packed.
pub fn Packer.of(discriminator: Discriminator, count: Size) -> Packer? {
  claim if result is some(packer) {
    packer.shape == discriminator and packer.capacity == count and packer.keys.size == 0
  }

  (root, is_reversed) = undirected(discriminator)
  var fields = List<Field>()
  if root is :tuple(parts) {
    fields.reserve_exact(parts.size)
    for part in parts { fields.push(try Field.of(part, is_reversed)) }
  } else {
    fields.push(try Field.of(root, is_reversed))
  }

  index_bits = words.index_bits(count)
  if not lay_out(edit fields, index_bits) { return none }
  var packer = Packer {
    fields,
    is_tuple: root is :tuple(_),
    index_bits,
    shape: proof_only(discriminator),
    capacity: count,
  }

  packer.packed.reserve_exact(count)
  packer
}

// Adds the batch's next key, or else hands it back.
pub inline fn Packer.add(edit self, key: Key) -> Outcome {
  require @packed.size < @capacity
  claim @shape == old @shape and @capacity == old @capacity
  claim if result is :handed_back(refused) {
    refused == key and @keys == old @keys
  } else {
    fits(@shape, key) and @keys == old @keys + [key]
  }

  if @pack(key) is some(word) {
    @packed.push(word)
    @keys = proof_only(@keys + [key])
    return :packed
  }

  // The compiler only keeps the caller's tuple on the stack if no call is given its items, even on
  // a path that's seldom taken. A plain copy would be such a call.
  @widen_and_add(if key is :tuple(items) { :tuple(items.map(item => rebuilt(item))) } else { key })
}

inline fn rebuilt(key: Key) -> Key {
  claim result == key

  match key {
    :nothing => :nothing
    :int(number) => :int(number)
    :text(text) => :text(text)
    :tuple(items) => :tuple(items)
    :case(tag, payload) => :case(tag, payload)
    :list(items) => :list(items)
    :link(target) => :link(target)
  }
}

fn Packer.widen_and_add(edit self, take key: Key) -> Outcome {
  require @packed.size < @capacity
  claim @shape == old @shape and @capacity == old @capacity
  claim if result is :handed_back(refused) {
    refused == old key and @keys == old @keys
  } else {
    fits(@shape, old key) and @keys == old @keys + [old key]
  }

  if not @repack(key) { return :handed_back(key) }
  word = @pack(key) else return :handed_back(key)
  @packed.push(word)
  @keys = proof_only(@keys + [key])
  :packed
}

// Returns a key that was added.
pub inline fn Packer.key_at(self, index: Size) -> Key {
  require index < @packed.size
  claim result == @keys[index]

  word = @packed[index]
  prove every at in 0..@fields.size { @fields[at].holds(word, number_at(@keys[index], at)) }
  if @is_tuple {
    :tuple(@fields.map(field => :int(field.number_in(word))))
  } else {
    :int(@fields[0].number_in(word))
  }
}

// Returns the places of the keys that were added.
pub fn Packer.sort(take self) -> List<Place> {
  claim are_sorted(result, (old self).shape, (old self).keys)

  spec packer = self
  proof indexes_rise(packer)
  var all = take @packed
  words.sort_in_parallel(edit all, @index_bits)
  spec sorted = all
  to_places(edit all, @index_bits)
  proof places_follow_keys(packer, sorted, all)
  all
}

// Turns sorted words into places.
inline fn to_places(edit all: [u64], index_bits: Shift) {
  require index_bits < 63
  claim are_places_of(all, old all, index_bits)

  index_mask = (u64(1) << index_bits) - 1
  var previous = ~(all.first() else 0)
  for at, edit word in all {
    invariant at == all.size or previous == if at == 0 { ~all[0] } else { (old all)[at - 1] }
    invariant are_places_of(all[..at], (old all)[..at], index_bits)

    proof bit_laws.agree_above(word, previous, index_bits)
    is_first = (word ^ previous) > index_mask
    previous = word
    word = place_of(word & index_mask, is_first)
  }
}

inline fn Packer.pack(self, key: Key) -> u64? {
  require @packed.size < @capacity
  claim if result is some(word) {
    fits(@shape, key)
      and is_made_of_ints(key, @is_tuple, @fields.size)
      and is_packed(@fields, @index_bits, word, @keys.size, key, @fields.size)
  } by {
    if result is not none { covered_key_fits(@fields, @shape, key) }
  }

  var word = u64(@packed.size)
  proof index_is_packed(@fields, @index_bits, word, key)
  if not @is_tuple {
    bits = try @fields[0].pack(key)
    proof field_is_packed(@fields, @index_bits, word, @keys.size, key, 0)
    return word | bits
  }

  :tuple(items) = key else return none
  if items.size != @fields.size { return none }
  for at, item in items {
    // The fields are filled in one at a time, and none disturbs another.
    invariant is_packed(@fields, @index_bits, word, @keys.size, key, at)

    bits = try @fields[at].pack(item)
    proof field_is_packed(@fields, @index_bits, word, @keys.size, key, at)
    word |= bits
  }

  word
}

// Fits each open field to the numbers that it has had, and this key's. Each is left with room for
// its range to grow by half, so this happens a fixed number of times at most.
fn Packer.fitted_fields(self, key: Key) -> List<Field>? {
  claim if result is some(fields) { @can_use(fields) and is_laid_out(fields, @index_bits) }

  var fields = copy @fields
  for at, edit field in fields {
    invariant every p in at..fields.size { fields[p] == @fields[p] }

    if not field.is_open { continue }
    part = if @is_tuple and key is :tuple(items) { try items.get(at) } else { key }
    :int(number) = part else return none
    var low = number, high = number
    for index, word in @packed {
      invariant low <= high and every p in 0..index { low <= number_at(@keys[p], at) <= high }

      low = min(low, field.number_in(word))
      high = max(high, field.number_in(word))
    }

    field = Field { ..field, low, span: u64(try high.checked_sub(low)) }
  }

  if not lay_out(edit fields, @index_bits) { return none }
  fields
}

// Packs the same keys into fields that are fitted to them and one more. Returns false if there are
// no such fields.
fn Packer.repack(edit self, key: Key) -> Bool {
  claim @shape == old @shape and @capacity == old @capacity and @keys == old @keys

  fields = @fitted_fields(key) else return false
  for index, edit word in @packed {
    var repacked = u64(index)
    proof index_is_packed(fields, @index_bits, repacked, @keys[index])
    for at, field in fields {
      prove @fields[at].holds(word, number_at(@keys[index], at))
      proof field_is_packed(fields, @index_bits, repacked, index, @keys[index], at)
      repacked |= field.bits_of(@fields[at].number_in(word))
    }

    word = repacked
  }

  @fields = fields
  true
}

// Gives each field its place in a word, and widens the open ones on both sides to use all of the
// spare bits. Returns false if the fields don't fit.
fn lay_out(edit fields: [Field], index_bits: Shift) -> Bool {
  spec given = old fields
  claim if result {
    is_laid_out(fields, index_bits) and every at in 0..fields.size { fields[at].extends(given[at]) }
  }

  var spare = 64 - index_bits, open_count = 0
  for at, field in fields {
    invariant spare == 64 - index_bits - given[..at].sum(each => each.least_width())
    invariant open_count == given[..at].count(each => each.is_open)
    invariant every p in 0..at { given[p].least_width() <= max_width }

    if field.least_width() > max_width { return false }
    spare -= field.least_width()
    open_count += Int(field.is_open)
  }

  if spare < 0 { return false }
  share = spare / max(open_count, 1)
  var shift: Int = index_bits
  for at, edit field in reverse fields {
    invariant every p in 0..at { fields[p] == given[p] }
    invariant shift == edge(fields, index_bits, at)
    invariant shift
        + given[..at].sum(each => each.least_width())
        + share * given[..at].count(each => each.is_open)
      <= 64
    invariant every p in at..fields.size {
      fields[p].is_valid()
        and fields[p].extends(given[p])
        and (fields[p].width() == 0 or fields[p].shift == edge(fields, index_bits, p + 1))
    }

    width = if field.is_open {
      min(field.least_width() + share, max_width)
    } else {
      field.least_width()
    }

    mask = (u64(1) << width) - 1
    prove mask.bit_width() == width
    if field.is_open { field.widen(Int(mask)) }
    field.flip = if field.is_reversed { mask } else { 0 }
    field.shift = if width == 0 { 0 } else { shift }
    shift += width
  }

  true
}

// Returns what's inside any reversals, and whether their number is odd.
fn undirected(discriminator: Discriminator) -> (read Discriminator, Bool) {
  claim result.0 == bare(discriminator) and result.1 == is_flipped(discriminator)

  var root: read Discriminator = discriminator, is_reversed = false
  while root is :descending(inner) {
    invariant is_flipped(discriminator) == (is_flipped(root) != is_reversed)

    root = inner
    is_reversed = not is_reversed
  }

  (root, is_reversed)
}

fn Field.of(discriminator: Discriminator, is_tuple_reversed: Bool) -> Field? {
  claim if result is some(field) { field.is_for(discriminator, is_tuple_reversed) }

  (leaf, is_leaf_reversed) = undirected(discriminator)
  is_reversed = is_leaf_reversed != is_tuple_reversed
  match leaf {
    :small(bound) if bound > 0 => Field { span: u64(bound - 1), is_reversed, is_open: false }
    :int => Field { is_reversed, is_open: true }
    else => none
  }
}

// An open field needs one more bit, which is its room to grow.
fn Field.least_width(self) -> Int { @span.bit_width() + Int(@is_open) }

// Keeps the old range in the middle of the new one, as far as the ends of Int allow.
fn Field.widen(edit self, span: Int) {
  require @is_open, span > 2 * @span
  claim @extends(old self) and @span == span

  margin = (span - Int(@span)) / 2
  @low = min(@low.checked_sub(margin) else Int.min_value(), Int.max_value() - span)
  @span = u64(span)
}

// A number below `low` wraps to a large distance, so one test covers both ends of the range.
inline fn Field.pack(self, key: Key) -> u64? {
  claim if @is_valid() {
    if key is :int(number) and @covers(number) {
      result == @bits_of(number)
    } else {
      result is none
    }
  }

  if key is :int(number) and u64.wrap(number -% @low) <= @span { @bits_of(number) } else { none }
}

inline fn Field.bits_of(self, number: Int) -> u64 {
  claim if @is_valid() and @covers(number) {
    0 <= @code(number) <= mask_of(@width()) and result == u64(@code(number)) <<% @shift
  } by {
    bit_laws.flip_reverses(u64(number - @low), @width())
  }

  (u64.wrap(number -% @low) ^ @flip) <<% @shift
}

inline fn Field.number_in(self, word: u64) -> Int {
  claim if @is_valid() { @code(result) == field_of(word, @shift, @width()) }

  mask = (u64(1) << @span.bit_width()) - 1
  @low + Int(((word >> @shift) ^ @flip) & mask)
}
