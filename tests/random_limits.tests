// Adds limits to random discriminators, and sets the answers beside the model's, and beside those
// without the limits.

import discrim { Discriminator, Key, Mismatch }
import random { Rng }
import ./model
import ./refusals { Call }
import ./samples {
  Sample, damaged, linked_sample, positions, repointed, sample, shuffled, with_limits, wrapped_key,
  wrapped_shape,
}

// A sample, and its shape with at least one limit.
data Limited { plain: Discriminator, shape: Discriminator, keys: List<Key> }

fn limited(edit rng: Rng, sample_of: fn(u32) -> Sample) -> Limited {
  loop {
    Sample { shape: plain, keys } = sample_of(u32(rng.below(1 << 32)))
    shape = with_limits(edit rng, plain)
    if shape != plain { return Limited { plain, shape, keys } }
  }
}

// Replaces each key of a linked sample whose links would need an order.
fn mergeable(shape: Discriminator, keys: [Key]) -> List<Key> {
  keys.map(key => if model.needs_link_order(shape, key) { Key.case(0, :int(0)) } else { key })
}

test "limited keys group and compare as the model says, at any depth" (seed: u32) {
  var rng = random.new(seed)
  Limited { shape, keys: all, .. } = limited(edit rng, sample)
  keys = all.first_items(40)
  groups = model.group(shape, keys)
  for depth in [0, 30, 31, 32] {
    expect wrapped_shape(shape, depth).group(positions(keys), at => wrapped_key(keys[at], depth))
      == groups
  }

  for a in keys.first_items(6) {
    for b in keys.first_items(6) { expect shape.compare(a, b) == model.compare(shape, a, b) }
  }
}

test "limited keys merge as if written out in full, unless links need an order" (seed: u32) {
  var rng = random.new(seed)
  Limited { shape, keys: all, .. } = limited(edit rng, linked_sample)
  var refused: Int? = none
  _ = shape.class_numbers(all, key => key) catch Mismatch(e) { refused = e.position }
  expect refused == all.find_where(key => model.needs_link_order(shape, key))

  keys = mergeable(shape, all)
  classes = model.classes(shape, keys)
  for depth in [0, 31, 32] {
    expect wrapped_shape(shape, depth).classes(positions(keys), at => wrapped_key(keys[at], depth))
      == classes
  }
}

test "keys that are equal without a limit are never told apart with it" (seed: u32) {
  var rng = random.new(seed)
  Limited { plain, shape, keys } = limited(edit rng, sample)
  both = keys + keys.map(key => shuffled(edit rng, plain, key))
  ranks = shape.ranks(both, key => key)
  for group in plain.group(positions(both), at => both[at]) {
    expect group.all(at => ranks[at] == ranks[group[0]])
  }
}

test "a limit never splits a class of linked keys" (seed: u32) {
  var rng = random.new(seed)
  Limited { plain, shape, keys: all } = limited(edit rng, linked_sample)
  keys = mergeable(shape, all)
  numbers = shape.class_numbers(keys, key => key)
  for class in plain.classes(positions(keys), at => keys[at]) {
    expect class.all(at => numbers[at] == numbers[class[0]])
  }
}

// Whether a call refuses the keys with the limits if it does without them.
fn is_still_refused(
  call: Call,
  plain: Discriminator,
  shape: Discriminator,
  keys: [Key],
  depth: Int = 0,
) -> Bool {
  call.refusal(plain, keys, depth) is none or call.refusal(shape, keys, depth) is not none
}

test "a limit never lets through a batch that would be refused without it" (seed: u32) {
  var rng = random.new(seed)
  Limited { plain, shape, keys: fitting } = limited(edit rng, linked_sample)
  var keys = fitting
  at = rng.below(keys.size)
  keys[at] = if rng.below(2) == 0 {
    damaged(edit rng, keys[at])
  } else {
    repointed(edit rng, keys[at], positions(keys).map(target => [target, at].list()))
  }

  expect is_still_refused(:class_numbers, plain, shape, keys)
  for key in keys {
    expect is_still_refused(:compare, plain, shape, [key])
    for depth in [0, 32] { expect is_still_refused(:ranks, plain, shape, [key], depth) }
  }
}
