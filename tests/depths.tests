// Flat keys, shallow parts and deep parts are each written by their own code. These tests move the
// same keys from one to another, by wrapping them in parts that change nothing.

import discrim { Discriminator, Key, Mismatch }
import ./model
import ./refusals { Call }
import ./samples { Sample, linked_sample, positions, sample, wrapped_key, wrapped_shape }

test "keys group as the model says at any depth" (seed: u32) {
  Sample { shape, keys } = sample(seed)
  groups = model.group(shape, keys)
  for depth in [1, 30, 31, 32] {
    outer = wrapped_shape(shape, depth)
    expect outer.group(positions(keys), at => wrapped_key(keys[at], depth)) == groups
  }
}

test "linked keys merge as the model says at any depth" (seed: u32) {
  Sample { shape, keys } = linked_sample(seed)
  classes = model.classes(shape, keys)
  for depth in [30, 31, 32, 33] {
    outer = wrapped_shape(shape, depth)
    expect outer.classes(positions(keys), at => wrapped_key(keys[at], depth)) == classes
  }
}

test "a key is refused in the same words at any depth" (shape: Discriminator, key: Key) {
  for depth in [1, 31, 32] {
    expect Call.ranks.refusal(shape, [key], depth) == Call.ranks.refusal(shape, [key])
  }
}

test "the first part that doesn't fit is named, with its key's position" {
  depth = each(0, 31, 32)
  shape = wrapped_shape(:bag(:tuple([:small(3), :text])), depth)
  keys: List<Key> = [:list([]), :list([:tuple([:int(3), :int(4)]), :nothing, :text("")])]
  expect shape.ranks(keys, key => wrapped_key(key, depth)) fails Mismatch {
    position: 1,
    expected: "an int in 0..3",
    found: "the int 3",
  }
}

// The two inner bags differ only in their last element, and the ranks of those are the highest.
test "ranks in a deep layer get wider when there are many different elements" {
  count = each(253, 254, 255, 256)
  low: Key = :list(List.filled_by(count, at => :int(at)))
  high: Key = :list(List.filled_by(count, at => :int(if at == count - 1 { count } else { at })))
  inner: Discriminator = each(Discriminator.bag(:int), Discriminator.descending(:bag(:int)))
  keys: List<Key> = [:list([high, low]), :list([low, low]), :list([low, high]), :list([high, high])]
  groups = wrapped_shape(:bag(inner), 32).group(positions(keys), at => wrapped_key(keys[at], 32))
  expect groups == model.group(:bag(inner), keys)
}
