// Makes discriminators that are mostly names and reversals. The samples only have an `again` where
// it's valid, and only as the element of a list or a bag. Here one can be anywhere, and so can a
// limit.

import discrim { Discriminator, Key }
import random { Rng }
import ./model

const all_names: List<Text> = ["", "a", "ab"]

// `names` are the definitions around the shape. Most references are to one of them.
pub fn random_shape(edit rng: Rng, depth: Int, names: [Text]) -> Discriminator {
  name = all_names[rng.below(all_names.size)]
  match rng.below(if depth == 0 { 6 } else { 16 }) {
    0 => :small(2)
    1 => :descending(random_shape(edit rng, depth, names))
    2..=5 if rng.below(10) == 0 => :again(name)
    2..=5 => if names.is_empty() { :small(2) } else { :again(names[rng.below(names.size)]) }
    6 | 7 => :descending(random_shape(edit rng, depth, names))
    8..=11 => :recursive(name, random_shape(edit rng, depth, names + [name]))
    12 => :list(random_shape(edit rng, depth - 1, names))
    13 => :bag(random_shape(edit rng, depth - 1, names))
    14 => :tuple(List.filled_by(2, _ => random_shape(edit rng, depth - 1, names)))
    else => :variant(List.filled_by(3, _ => random_shape(edit rng, depth - 1, names)))
  }
}

// Returns none if the key would be more than `depth` deep, as some shapes' keys all are.
fn random_key(edit rng: Rng, shape: Discriminator, depth: Int) -> Key? {
  if depth == 0 { return none }
  match model.unrolled(shape) {
    :small(bound) => :int(rng.below(bound))
    :descending(inner) | :limit(_, inner) => random_key(edit rng, inner, depth)
    :list(element) | :bag(element) => {
      :list(List.filled(rng.below(3), element)
        .filter_map(each => { random_key(edit rng, each, depth - 1) }))
    }
    :tuple(fields) => {
      items = fields.filter_map(field => random_key(edit rng, field, depth - 1))
      if items.size == fields.size { :tuple(items) } else { none }
    }
    :variant(cases) => {
      tag = rng.below(cases.size)
      :case(tag, try random_key(edit rng, cases[tag], depth - 1))
    }
    else => panic("no other shape is drawn")
  }
}

// Returns up to twelve keys. They fit, unless the shape has a limit that can't be applied.
pub fn random_keys(edit rng: Rng, shape: Discriminator) -> List<Key> {
  List.filled(12, shape).filter_map(each => random_key(edit rng, each, 6))
}

// Puts limits anywhere in a shape, even where they can't be applied.
pub fn with_any_limits(edit rng: Rng, shape: Discriminator) -> Discriminator {
  if rng.below(4) == 0 {
    return :limit([-1, 0, 1, 1, 1, 2][rng.below(6)], with_any_limits(edit rng, shape))
  }

  match shape {
    :tuple(fields) => :tuple(fields.map(field => with_any_limits(edit rng, field)))
    :variant(cases) => :variant(cases.map(payload => with_any_limits(edit rng, payload)))
    :list(element) => :list(with_any_limits(edit rng, element))
    :bag(element) => :bag(with_any_limits(edit rng, element))
    :descending(inner) => :descending(with_any_limits(edit rng, inner))
    :recursive(name, body) => :recursive(name, with_any_limits(edit rng, body))
    else => shape
  }
}
