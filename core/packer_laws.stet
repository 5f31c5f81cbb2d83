// What a packer's words hold, and why they're in the order of their keys.

part of packer

// What's inside a discriminator's reversals.
spec fn bare(shape: Discriminator) -> Discriminator {
  claim result is not :descending(_)

  if shape is :descending(inner) { bare(inner) } else { shape }
}

spec fn is_flipped(shape: Discriminator) -> Bool {
  shape is :descending(inner) and not is_flipped(inner)
}

spec fn leaf_shapes(shape: Discriminator) -> [Discriminator] {
  if bare(shape) is :tuple(parts) { parts } else { [bare(shape)] }
}

spec fn leaves(key: Key) -> [Key] {
  if key is :tuple(items) { items } else { [key] }
}

spec fn number_at(key: Key, at: Int) -> Int {
  if leaves(key).get(at) is some(:int(number)) { number } else { 0 }
}

// Whether a field has a leaf's direction, and its range if it has one.
spec fn Field.is_for(self, leaf: Discriminator, is_tuple_reversed: Bool) -> Bool {
  @is_reversed == (is_flipped(leaf) != is_tuple_reversed)
    and if @is_open {
      bare(leaf) is :int
    } else {
      bare(leaf) is :small(bound) and @low == 0 and @span == bound - 1
    }
}

spec fn are_for(fields: [Field], shape: Discriminator) -> Bool {
  fields.size == leaf_shapes(shape).size
    and every at in 0..fields.size { fields[at].is_for(leaf_shapes(shape)[at], is_flipped(shape)) }
}

spec fn Field.width(self) -> Int { @span.bit_width() }

spec fn Field.covers(self, number: Int) -> Bool { @low <= number <= @low + @span }

spec fn Field.is_valid(self) -> Bool {
  @width() <= max_width and @flip == if @is_reversed { mask_of(@width()) } else { 0 }
}

// What a field's bits are for a number.
spec fn Field.code(self, number: Int) -> Int {
  require @is_valid()

  if @is_reversed { mask_of(@width()) - (number - @low) } else { number - @low }
}

spec fn Field.bits_in(self, word: u64) -> u64 {
  require @is_valid()

  field_of(word, @shift, @width())
}

spec fn Field.holds(self, word: u64, number: Int) -> Bool {
  @is_valid() and @covers(number) and @bits_in(word) == @code(number)
}

// Whether a field is `earlier` with at least its range. If it's open, there's also room for that
// range to grow by half on each side, as far as the ends of Int allow.
spec fn Field.extends(self, earlier: Field) -> Bool {
  room = (Int(earlier.span) + 1) / 2
  @is_open == earlier.is_open
    and @is_reversed == earlier.is_reversed
    and if @is_open {
      @low <= max(earlier.low - room, Int.min_value())
        and @low + @span >= min(earlier.low + earlier.span + room, Int.max_value())
    } else {
      @low == earlier.low and @span == earlier.span
    }
}

// How many bits the fields from `at` on take, with the index.
spec fn edge(fields: [Field], index_bits: Int, at: Int) -> Int {
  require 0 <= at <= fields.size
  claim result >= index_bits

  index_bits + fields[at..].sum(field => field.width())
}

// Whether each field lies just above the next, and the last just above the index.
spec fn is_laid_out(fields: [Field], index_bits: Int) -> Bool {
  0 <= index_bits < 64 and edge(fields, index_bits, 0) <= 64 and every at in 0..fields.size {
    fields[at].is_valid()
      and (fields[at].width() == 0 or fields[at].shift == edge(fields, index_bits, at + 1))
  }
}

// Whether a word has an index and the first `done` numbers of a key, and no other bits.
spec fn is_packed(
  fields: [Field],
  index_bits: Int,
  word: u64,
  index: Int,
  key: Key,
  done: Int,
) -> Bool {
  is_laid_out(fields, index_bits)
    and word & mask_of(index_bits) == index
    and above(word, edge(fields, index_bits, 0)) == 0
    and every at in 0..fields.size {
      if at < done {
        fields[at].holds(word, number_at(key, at))
      } else {
        fields[at].bits_in(word) == 0
      }
    }
}

// Whether a key is an int, or a tuple of this many ints.
spec fn is_made_of_ints(key: Key, is_tuple: Bool, count: Int) -> Bool {
  (key is :tuple(_)) == is_tuple
    and leaves(key).size == count
    and every at in 0..count { leaves(key)[at] is :int(_) }
}

// Whether some other fields suit the packer's discriminator, and have room for all of its keys.
spec fn Packer.can_use(self, fields: [Field]) -> Bool {
  are_for(fields, @shape) and every at in 0..fields.size {
    every index in 0..@keys.size { fields[at].covers(number_at(@keys[index], at)) }
  }
}

// Whether each place has its word's index, and is first unless the word before has the same key.
spec fn are_places_of(places: [Place], sorted: [u64], index_bits: Shift) -> Bool {
  places.size == sorted.size and every at in 0..places.size {
    index_of(places[at]) == sorted[at] & mask_of(index_bits)
      and is_first(places[at])
        == (at == 0 or sorted[at - 1] >> index_bits != sorted[at] >> index_bits)
  }
}

proof fn edges_fall(fields: [Field], index_bits: Int) {
  claim edge(fields, index_bits, fields.size) == index_bits
  claim every at in 0..fields.size {
    edge(fields, index_bits, at) == edge(fields, index_bits, at + 1) + fields[at].width()
  }

  claim every late in 0..fields.size + 1 {
    every early in 0..late + 1 {
      edge(fields, index_bits, late) <= edge(fields, index_bits, early)
    }
  }
}

proof fn index_is_packed(fields: [Field], index_bits: Int, index: u64, key: Key) {
  require is_laid_out(fields, index_bits), index <= mask_of(index_bits)
  claim is_packed(fields, index_bits, index, index, key, 0)

  prove every at in 0..fields.size { fields[at].bits_in(index) == 0 }
}

proof fn field_is_packed(
  fields: [Field],
  index_bits: Int,
  word: u64,
  index: Int,
  key: Key,
  at: Int,
) {
  require 0 <= at < fields.size, is_packed(fields, index_bits, word, index, key, at)
  require fields[at].covers(number_at(key, at))
  claim is_packed(
    fields,
    index_bits,
    word | fields[at].bits_of(number_at(key, at)),
    index,
    key,
    at + 1,
  )

  field = fields[at]
  value = u64(field.code(number_at(key, at)))
  only_one_field_is_set(fields, index_bits, word, at, value)
}

proof fn only_one_field_is_set(fields: [Field], index_bits: Int, word: u64, at: Int, value: u64) {
  spec field = fields[at]
  spec next = word | value <<% field.shift
  spec top = edge(fields, index_bits, 0)

  require 0 <= at < fields.size, is_laid_out(fields, index_bits), value <= mask_of(field.width())
  require field.bits_in(word) == 0

  claim field.bits_in(next) == value
  claim every other in 0..fields.size {
    other == at or fields[other].bits_in(next) == fields[other].bits_in(word)
  }

  claim next & mask_of(index_bits) == word & mask_of(index_bits)
    and above(next, top) == above(word, top)

  edges_fall(fields, index_bits)
  if field.width() > 0 {
    bit_laws.field_is_set(word, value, field.shift, field.width())
    bit_laws.higher_bits_stay(word, value, field.shift, field.width(), top)
    bit_laws.lower_field_stays(word, value, field.shift, 0, index_bits)
    prove every other in 0..at { fields[other].bits_in(next) == fields[other].bits_in(word) } by {
      if fields[other].width() > 0 {
        bit_laws.higher_bits_stay(word, value, field.shift, field.width(), fields[other].shift)
      }
    }

    prove every other in at + 1..fields.size {
      fields[other].bits_in(next) == fields[other].bits_in(word)
    } by {
      if fields[other].width() > 0 {
        bit_laws.lower_field_stays(
          word,
          value,
          field.shift,
          fields[other].shift,
          fields[other].width(),
        )
      }
    }
  }
}

proof fn bare_is_enough(shape: Discriminator, a: Key, b: Key) {
  claim fits(shape, a) == fits(bare(shape), a)
  claim is_less(shape, a, b)
    == if is_flipped(shape) { is_less(bare(shape), b, a) } else { is_less(bare(shape), a, b) }

  if shape is :descending(inner) {
    bare_is_enough(inner, a, b)
    bare_is_enough(inner, b, a)
  }
}

proof fn covered_key_fits(fields: [Field], shape: Discriminator, key: Key) {
  require are_for(fields, shape), is_made_of_ints(key, bare(shape) is :tuple(_), fields.size)
  require every at in 0..fields.size { fields[at].covers(number_at(key, at)) }
  claim fits(shape, key)

  bare_is_enough(shape, key, key)
  prove every at in 0..fields.size { fits(leaf_shapes(shape)[at], leaves(key)[at]) } by {
    bare_is_enough(leaf_shapes(shape)[at], leaves(key)[at], key)
  }
}

// Two words that agree above field `at` compare as the rest of their keys do.
proof fn words_follow_keys(packer: Packer, i: Int, j: Int, at: Int) {
  spec fields = packer.fields
  spec (a, b) = (packer.packed[i], packer.packed[j])

  require 0 <= i < packer.packed.size, 0 <= j < packer.packed.size, 0 <= at <= fields.size
  require a <= b, 0 <= edge(fields, packer.index_bits, at) <= 64
  require above(a, edge(fields, packer.index_bits, at))
    == above(b, edge(fields, packer.index_bits, at))
  require leaves(packer.keys[i])[..at] == leaves(packer.keys[j])[..at]
  decreases fields.size - at

  claim if a >> packer.index_bits == b >> packer.index_bits {
    packer.keys[i] == packer.keys[j]
  } else {
    is_less(packer.shape, packer.keys[i], packer.keys[j])
  }

  (x, y) = (packer.keys[i], packer.keys[j])
  edges_fall(fields, packer.index_bits)
  if at < fields.size {
    field = fields[at]
    prove field.holds(a, number_at(x, at)) and field.holds(b, number_at(y, at))
    if field.width() > 0 {
      bit_laws.field_decides(a, b, field.shift, field.width())
      bit_laws.field_decides(b, a, field.shift, field.width())
    }

    if number_at(x, at) == number_at(y, at) {
      words_follow_keys(packer, i, j, at + 1)
    } else {
      prove field.width() > 0 and field.code(number_at(x, at)) < field.code(number_at(y, at))
      if a >> packer.index_bits == b >> packer.index_bits {
        bit_laws.agree_higher(a, b, packer.index_bits, field.shift)
      }

      bare_is_enough(packer.shape, x, y)
      bare_is_enough(leaf_shapes(packer.shape)[at], leaves(x)[at], leaves(y)[at])
      bare_is_enough(leaf_shapes(packer.shape)[at], leaves(y)[at], leaves(x)[at])
    }
  }
}

proof fn indexes_rise(packer: Packer) {
  claim ties_rise(packer.packed, packer.index_bits)

  prove every late in 0..packer.packed.size {
    every early in 0..late {
      if packer.packed[early] >> packer.index_bits == packer.packed[late] >> packer.index_bits {
        packer.packed[early] < packer.packed[late]
      }
    }
  } by {
    bit_laws.field_decides(packer.packed[early], packer.packed[late], 0, packer.index_bits)
  }
}

proof fn places_follow_keys(packer: Packer, sorted: [u64], places: [Place]) {
  require is_sort_of(sorted, packer.packed), are_places_of(places, sorted, packer.index_bits)
  claim are_sorted(places, packer.shape, packer.keys)

  indexes_rise(packer)
  prove every at in 0..places.size {
    0 <= index_of(places[at]) < places.size and packer.packed[index_of(places[at])] == sorted[at]
  }

  prove every at in 1..places.size {
    if is_first(places[at]) {
      is_less(
        packer.shape,
        packer.keys[index_of(places[at - 1])],
        packer.keys[index_of(places[at])],
      )
    } else {
      packer.keys[index_of(places[at - 1])] == packer.keys[index_of(places[at])]
        and index_of(places[at - 1]) < index_of(places[at])
    }
  } by {
    words_follow_keys(packer, index_of(places[at - 1]), index_of(places[at]), 0)
  }
}
