// The README's rules for ints and tuples of ints, as claims use them. Nothing here knows how such
// keys are packed.

import ../discrim { Discriminator, Key }
import ./places { Place, index_of, is_first, is_order }

pub spec fn fits(shape: Discriminator, key: Key) -> Bool {
  match shape {
    :descending(inner) => fits(inner, key)
    :small(bound) => key is :int(number) and 0 <= number < bound
    :int => key is :int(_)
    :tuple(fields) => key is :tuple(items)
      and items.size == fields.size
      and every at in 0..fields.size { fits(fields[at], items[at]) }
    else => false
  }
}

pub spec fn is_less(shape: Discriminator, a: Key, b: Key) -> Bool {
  match shape {
    :descending(inner) => is_less(inner, b, a)
    :small(_) | :int => a is :int(x) and b is :int(y) and x < y
    :tuple(fields) => a is :tuple(xs)
      and b is :tuple(ys)
      and xs.size == ys.size == fields.size
      and any at in 0..fields.size { xs[..at] == ys[..at] and is_less(fields[at], xs[at], ys[at]) }
    else => false
  }
}

// Whether the places are a stable sort of the keys, and mark just the first of each group.
pub spec fn are_sorted(places: [Place], shape: Discriminator, keys: [Key]) -> Bool {
  places.size == keys.size
    and is_order(places)
    and (places.size == 0 or is_first(places[0]))
    and every at in 1..places.size {
      if is_first(places[at]) {
        is_less(shape, keys[index_of(places[at - 1])], keys[index_of(places[at])])
      } else {
        keys[index_of(places[at - 1])] == keys[index_of(places[at])]
          and index_of(places[at - 1]) < index_of(places[at])
      }
    }
}
