// Makes random discriminators, and keys that fit them. The keys draw on few values, so that many
// are equal or nearly so, and those values lie where a code's size changes.

import discrim { Discriminator, Key }
import random { Rng }
import ./model { unrolled }

const bounds: List<Int> = [1, 2, 3, 256, 257, 65_537, Int.max_value()]
const ints: List<Int> = [Int.min_value(), -257, -256, -2, -1, 0, 1, 255, 256, Int.max_value()]
const texts: List<Text> = ["", "\u{0}", "\u{1}", "a", "a\u{0}", "ab", "sevenths", "é", "\u{10ffff}"]

pub data Sample { shape: Discriminator, keys: List<Key> }

pub fn sample(seed: u32) -> Sample {
  var rng = random.new(seed)
  shape = random_shape(edit rng, 3, [])
  count = pick(edit rng, [0, 1, 2, 10, 40, 100])
  Sample { shape, keys: List.filled_by(count, _ => random_key(edit rng, shape, 3)) }
}

pub fn positions(keys: [Key]) -> List<Int> { List.filled_by(keys.size, at => at) }

// Returns the key with the elements of each of its bags in a random order.
pub fn shuffled(edit rng: Rng, shape: Discriminator, key: Key) -> Key {
  outer = unrolled(shape)
  match (outer, key) {
    (:tuple(fields), :tuple(items)) => {
      :tuple(List.filled_by(items.size, at => shuffled(edit rng, fields[at], items[at])))
    }
    (:descending(inner), _) => shuffled(edit rng, inner, key)
    (:variant(cases), :case(tag, payload)) => :case(tag, shuffled(edit rng, cases[tag], payload))
    (:list(element) | :bag(element), :list(items)) => {
      var elements = items.map(item => shuffled(edit rng, element, item))
      if outer is :bag(_) { rng.shuffle(edit elements) }
      :list(elements)
    }
    else => key
  }
}

// These two put a shape and its keys inside parts that change nothing but their depth.
pub fn wrapped_shape(shape: Discriminator, depth: Int) -> Discriminator {
  var outer = shape
  for level in 0..depth {
    outer = if level % 2 == 0 { :bag(outer) } else { :tuple([outer]) }
  }

  outer
}

pub fn wrapped_key(key: Key, depth: Int) -> Key {
  var outer = key
  for level in 0..depth {
    outer = if level % 2 == 0 { :list([outer]) } else { :tuple([outer]) }
  }

  outer
}

fn pick<T: Copy + Owned>(edit rng: Rng, choices: [T]) -> T { choices[rng.below(choices.size)] }

// `names` are the definitions that are in scope. One is only used as the element of a list or a
// bag, which can be empty, so that every discriminator has finite keys.
fn random_shape(edit rng: Rng, depth: Int, names: [Text]) -> Discriminator {
  if rng.below(5) == 0 { return :descending(random_shape(edit rng, depth, names)) }
  if depth == 0 or rng.below(6) == 0 {
    small: Discriminator = :small(pick(edit rng, bounds))
    return pick(edit rng, [small, small, small, :int, :text, :ignored])
  }

  match rng.below(7) {
    0 => :tuple(List.filled_by(rng.below(4), _ => random_shape(edit rng, depth - 1, names)))
    1 => :list(random_element(edit rng, depth - 1, names))
    2 | 3 => :bag(random_element(edit rng, depth - 1, names))
    4 | 5 => {
      name: Text = pick(edit rng, ["a", "b"])
      :recursive(name, random_shape(edit rng, depth, names + [name]))
    }
    else =>
      :variant(List.filled_by(1 + rng.below(3), _ => random_shape(edit rng, depth - 1, names)))
  }
}

fn random_element(edit rng: Rng, depth: Int, names: [Text]) -> Discriminator {
  if rng.below(8) == 0 { return :descending(random_element(edit rng, depth, names)) }
  if not names.is_empty() and rng.below(2) == 0 { return :again(pick(edit rng, names)) }
  random_shape(edit rng, depth, names)
}

// `depth` is how many more lists and bags may have elements, one inside another.
fn random_key(edit rng: Rng, shape: Discriminator, depth: Int) -> Key {
  match unrolled(shape) {
    :ignored => pick(edit rng, [:nothing, :int(7), :text("a"), :list([:nothing])])
    :small(bound) => :int(pick(edit rng, [0, 1 % bound, bound / 2, bound - 1]))
    :int => :int(pick(edit rng, ints))
    :text => :text(pick(edit rng, texts))
    :link => :link(0)
    :tuple(fields) => :tuple(fields.map(field => random_key(edit rng, field, depth)))
    :list(element) | :bag(element) => {
      size = if depth == 0 { 0 } else { rng.below(4) }
      :list(List.filled_by(size, _ => random_key(edit rng, element, depth - 1)))
    }
    :variant(cases) => {
      tag = rng.below(cases.size)
      :case(tag, random_key(edit rng, cases[tag], depth))
    }
    :descending(inner) => random_key(edit rng, inner, depth)
    :recursive(_, _) | :again(_) => panic("unrolling leaves no name outermost")
  }
}
