// Makes random discriminators, and keys that fit them. The keys draw on few values, so that many
// are equal or nearly so, and those values lie where a code's size changes.

import discrim { Discriminator, Key }
import random { Rng }
import ./model { unrolled }

const bounds: List<Int> = [1, 2, 3, 256, 257, 65_537, Int.max_value()]
const ints: List<Int> = [Int.min_value(), -257, -256, -2, -1, 0, 1, 255, 256, Int.max_value()]
const texts: List<Text> = ["", "\u{0}", "\u{1}", "a", "a\u{0}", "ab", "sevenths", "é", "\u{10ffff}"]

pub data Sample { shape: Discriminator, keys: List<Key> }

pub fn sample(seed: u32) -> Sample {
  var rng = random.new(seed)
  shape = random_shape(edit rng, 3, [])
  count = pick(edit rng, [0, 1, 2, 10, 40, 100])
  Sample { shape, keys: List.filled_by(count, _ => random_key(edit rng, shape, 3)) }
}

// Makes keys with links and no cycle. They're made in tiers that link to those below, and then put
// in a random order. Each has a twin, whose bags are shuffled and whose links may point to the
// twins of its own targets.
pub fn linked_sample(seed: u32) -> Sample {
  var rng = random.new(seed)
  linked = with_links(edit rng, random_shape(edit rng, 1 + rng.below(3), []))
  shape: Discriminator = :variant([:small(2), linked])

  var keys = List.filled_by(4, _ => Key.case(0, :int(rng.below(2))))
  for _ in 0..3 {
    below = positions(keys)
    twins = below.map(at => [at, at ^ 1].list())
    for _ in 0..2 {
      // The keys of one form differ only in their links.
      form: Key = :case(1, random_key(edit rng, linked, 2))
      for _ in 0..=rng.below(2) {
        key = repointed(edit rng, form, [below])
        keys.push(key)
        keys.push(repointed(edit rng, shuffled(edit rng, shape, key), twins))
      }
    }
  }

  var order = positions(keys)
  rng.shuffle(edit order)
  moved = positions(keys).map(at => positions(keys).filter(place => order[place] == at))
  Sample { shape, keys: order.map(at => repointed(edit rng, keys[at], moved)) }
}

// Puts limits in random places where they can be applied. The same keys still fit.
pub fn with_limits(edit rng: Rng, shape: Discriminator, listed: [Text] = []) -> Discriminator {
  var limited: Discriminator = match shape {
    :tuple(fields) => :tuple(fields.map(field => with_limits(edit rng, field, listed)))
    :variant(cases) => :variant(cases.map(payload => with_limits(edit rng, payload, listed)))
    :list(element) => :list(with_limits(edit rng, element, listed))
    :bag(element) => :bag(with_limits(edit rng, element, listed))
    :descending(inner) => :descending(with_limits(edit rng, inner, listed))
    :recursive(name, body) => {
      var names = listed.filter(other => other != name)
      if has_elements(body, listed) { names.push(name) }
      :recursive(name, with_limits(edit rng, body, names))
    }
    else => shape
  }

  while has_elements(shape, listed) and rng.below(2) == 0 {
    limited = :limit(pick(edit rng, [0, 1, 1, 1, 2, 2, 2, 3, Int.max_value()]), limited)
  }

  limited
}

// `listed` are the names that stand for a list or a bag.
fn has_elements(shape: Discriminator, listed: [Text]) -> Bool {
  match shape {
    :list(_) | :bag(_) => true
    :descending(inner) | :recursive(_, inner) => has_elements(inner, listed)
    :again(name) => listed.has(name)
    else => false
  }
}

// Points each link to position i at one of `choices[i]` instead, if there's such a list.
pub fn repointed(edit rng: Rng, key: Key, choices: [List<Int>]) -> Key {
  match key {
    :link(target) if choices.get(target) is some(targets) => :link(pick(edit rng, targets))
    :tuple(items) => :tuple(items.map(item => repointed(edit rng, item, choices)))
    :case(tag, payload) => :case(tag, repointed(edit rng, payload, choices))
    :list(items) => :list(items.map(item => repointed(edit rng, item, choices)))
    else => key
  }
}

// Turns most of a shape's ints and texts into links.
fn with_links(edit rng: Rng, shape: Discriminator) -> Discriminator {
  match shape {
    :small(_) | :int | :text => if rng.below(4) == 0 { shape } else { :link }
    :ignored | :again(_) | :link => shape
    :tuple(fields) => :tuple(fields.map(field => with_links(edit rng, field)))
    :variant(cases) => :variant(cases.map(payload => with_links(edit rng, payload)))
    :list(element) => :list(with_links(edit rng, element))
    :bag(element) => :bag(with_links(edit rng, element))
    :descending(inner) => :descending(with_links(edit rng, inner))
    :limit(count, inner) => :limit(count, with_links(edit rng, inner))
    :recursive(name, body) => :recursive(name, with_links(edit rng, body))
  }
}

pub fn positions(keys: [Key]) -> List<Int> { List.filled_by(keys.size, at => at) }

// Returns the key with the elements of each of its bags in a random order.
pub fn shuffled(edit rng: Rng, shape: Discriminator, key: Key) -> Key {
  outer = unrolled(shape)
  match (outer, key) {
    (:tuple(fields), :tuple(items)) => {
      :tuple(List.filled_by(items.size, at => shuffled(edit rng, fields[at], items[at])))
    }
    (:descending(inner) | :limit(_, inner), _) => shuffled(edit rng, inner, key)
    (:variant(cases), :case(tag, payload)) => :case(tag, shuffled(edit rng, cases[tag], payload))
    (:list(element) | :bag(element), :list(items)) => {
      var elements = items.map(item => shuffled(edit rng, element, item))
      if outer is :bag(_) { rng.shuffle(edit elements) }
      :list(elements)
    }
    else => key
  }
}

// Returns a key with one of its parts replaced, often by something of nearly the same form.
pub fn damaged(edit rng: Rng, key: Key) -> Key {
  if rng.below(4) > 0 {
    match key {
      :tuple(items) if not items.is_empty() => return :tuple(one_damaged(edit rng, items))
      :list(items) if not items.is_empty() => return :list(one_damaged(edit rng, items))
      :case(tag, payload) => return :case(tag, damaged(edit rng, payload))
      else => {}
    }
  }

  near: List<Key> = match key {
    :int(number) => [:int(number +% 1), :int(number -% 1), :int(-1), :case(number, :nothing)]
    :tuple(items) => [
      :list(items),
      :tuple(items + [Key.int(0)]),
      :tuple(items.last_items(1).list()),
    ]
    :list(items) => [:tuple(items), :list(items + [Key.nothing])]
    :case(tag, payload) => [:case(tag + 1, payload), :case(-1, payload), payload]
    :link(target) => [:int(target), :link(-1)]
    :nothing | :text(_) => [:int(0), :list([])]
  }

  choices = near + [Key.nothing, Key.text("a"), Key.link(0)]
  choices[rng.below(choices.size)]
}

pub fn one_damaged(edit rng: Rng, items: [Key]) -> List<Key> {
  chosen = rng.below(items.size)
  List.filled_by(items.size, at => if at == chosen {
    damaged(edit rng, items[at])
  } else {
    items[at]
  })
}

// These two put a shape and its keys inside parts that change nothing but their depth.
pub fn wrapped_shape(shape: Discriminator, depth: Int) -> Discriminator {
  var outer = shape
  for level in 0..depth {
    outer = if level % 2 == 0 { :bag(outer) } else { :tuple([outer]) }
  }

  outer
}

pub fn wrapped_key(key: Key, depth: Int) -> Key {
  var outer = key
  for level in 0..depth {
    outer = if level % 2 == 0 { :list([outer]) } else { :tuple([outer]) }
  }

  outer
}

fn pick<T: Copy + Owned>(edit rng: Rng, choices: [T]) -> T { choices[rng.below(choices.size)] }

// `names` are the definitions that are in scope. One is only used as the element of a list or a
// bag, which can be empty, so that every discriminator has finite keys.
fn random_shape(edit rng: Rng, depth: Int, names: [Text]) -> Discriminator {
  if rng.below(5) == 0 { return :descending(random_shape(edit rng, depth, names)) }
  if depth == 0 or rng.below(6) == 0 {
    small: Discriminator = :small(pick(edit rng, bounds))
    return pick(edit rng, [small, small, small, :int, :text, :ignored])
  }

  match rng.below(7) {
    0 => :tuple(List.filled_by(rng.below(4), _ => random_shape(edit rng, depth - 1, names)))
    1 => :list(random_element(edit rng, depth - 1, names))
    2 | 3 => :bag(random_element(edit rng, depth - 1, names))
    4 | 5 => {
      name: Text = pick(edit rng, ["a", "b"])
      :recursive(name, random_shape(edit rng, depth, names + [name]))
    }
    else =>
      :variant(List.filled_by(1 + rng.below(3), _ => random_shape(edit rng, depth - 1, names)))
  }
}

fn random_element(edit rng: Rng, depth: Int, names: [Text]) -> Discriminator {
  if rng.below(8) == 0 { return :descending(random_element(edit rng, depth, names)) }
  if not names.is_empty() and rng.below(2) == 0 { return :again(pick(edit rng, names)) }
  random_shape(edit rng, depth, names)
}

// `depth` is how many more lists and bags may have elements, one inside another.
fn random_key(edit rng: Rng, shape: Discriminator, depth: Int) -> Key {
  match unrolled(shape) {
    :ignored =>
      pick(edit rng, [:nothing, :int(7), :text("a"), :list([:nothing]), :link(0), :link(-1)])
    :small(bound) => :int(pick(edit rng, [0, 1 % bound, bound / 2, bound - 1]))
    :int => :int(pick(edit rng, ints))
    :text => :text(pick(edit rng, texts))
    :link => :link(0)
    :tuple(fields) => :tuple(fields.map(field => random_key(edit rng, field, depth)))
    :list(element) | :bag(element) => {
      size = if depth == 0 { 0 } else { rng.below(4) }
      :list(List.filled_by(size, _ => random_key(edit rng, element, depth - 1)))
    }
    :variant(cases) => {
      tag = rng.below(cases.size)
      :case(tag, random_key(edit rng, cases[tag], depth))
    }
    :descending(inner) | :limit(_, inner) => random_key(edit rng, inner, depth)
    :recursive(_, _) | :again(_) => panic("unrolling leaves no name outermost")
  }
}
