// Makes random discriminators, and keys that fit them. The keys draw on few values, so that many
// are equal or nearly so, and those values lie where a code's size changes.

import discrim { Discriminator, Key }
import random { Rng }

const bounds: List<Int> = [1, 2, 3, 256, 257, 65_537, Int.max_value()]
const ints: List<Int> = [Int.min_value(), -257, -256, -2, -1, 0, 1, 255, 256, Int.max_value()]
const texts: List<Text> = ["", "\u{0}", "\u{1}", "a", "a\u{0}", "ab", "sevenths", "é", "\u{10ffff}"]

pub data Sample { shape: Discriminator, keys: List<Key> }

pub fn sample(seed: u32) -> Sample {
  var rng = random.new(seed)
  shape = random_shape(edit rng, 3)
  count = pick(edit rng, [0, 1, 2, 10, 40, 100])
  Sample { shape, keys: List.filled_by(count, _ => random_key(edit rng, shape)) }
}

pub fn positions(keys: [Key]) -> List<Int> { List.filled_by(keys.size, at => at) }

// Returns the key with the elements of each of its bags in a random order.
pub fn shuffled(edit rng: Rng, shape: Discriminator, key: Key) -> Key {
  match (shape, key) {
    (:tuple(fields), :tuple(items)) => {
      :tuple(List.filled_by(items.size, at => shuffled(edit rng, fields[at], items[at])))
    }
    (:variant(cases), :case(tag, payload)) => :case(tag, shuffled(edit rng, cases[tag], payload))
    (:list(element) | :bag(element), :list(items)) => {
      var elements = items.map(item => shuffled(edit rng, element, item))
      if shape is :bag(_) { rng.shuffle(edit elements) }
      :list(elements)
    }
    else => key
  }
}

fn pick<T: Copy + Owned>(edit rng: Rng, choices: [T]) -> T { choices[rng.below(choices.size)] }

fn random_shape(edit rng: Rng, depth: Int) -> Discriminator {
  if depth == 0 or rng.below(6) == 0 {
    small: Discriminator = :small(pick(edit rng, bounds))
    return pick(edit rng, [small, small, :int, :text])
  }

  match rng.below(5) {
    0 => :tuple(List.filled_by(rng.below(4), _ => random_shape(edit rng, depth - 1)))
    1 => :list(random_shape(edit rng, depth - 1))
    2 | 3 => :bag(random_shape(edit rng, depth - 1))
    else => :variant(List.filled_by(1 + rng.below(3), _ => random_shape(edit rng, depth - 1)))
  }
}

fn random_key(edit rng: Rng, shape: Discriminator) -> Key {
  match shape {
    :small(bound) => :int(pick(edit rng, [0, 1 % bound, bound / 2, bound - 1]))
    :int => :int(pick(edit rng, ints))
    :text => :text(pick(edit rng, texts))
    :tuple(fields) => :tuple(fields.map(field => random_key(edit rng, field)))
    :list(element) | :bag(element) =>
      :list(List.filled_by(rng.below(4), _ => random_key(edit rng, element)))
    :variant(cases) => {
      tag = rng.below(cases.size)
      :case(tag, random_key(edit rng, cases[tag]))
    }
  }
}
