// Keys that nearly fit: each is a random key that fits, with a part or two replaced. Wholly random
// keys are nearly always refused at their outermost part.

import discrim { Discriminator, Key, Mismatch }
import random
import ./model
import ./refusals { Call, Refusal, cycle_at, misfit, sorting_calls }
import ./samples { Sample, damaged, linked_sample, one_damaged, sample }

// The model's refusal of the first key that doesn't fit. `merged` is as in `model.misfit`.
fn first_misfit(shape: Discriminator, keys: [Key], merged: Int? = none) -> Refusal? {
  for position, key in keys {
    if model.misfit(shape, key, merged) is some((expected, found)) {
      return misfit(position, expected, found)
    }
  }

  none
}

test "a batch is refused just if the model finds a misfit, and the first is named" (seed: u32) {
  Sample { shape, keys: fitting } = sample(seed)
  var rng = random.new(seed), keys = fitting.first_items(10).list()
  if keys.is_empty() { keys.push(:nothing) }
  for _ in 0..2 { keys = one_damaged(edit rng, keys) }

  expected = first_misfit(shape, keys)
  for depth in [0, 31, 32] {
    for call in sorting_calls { expect call.refusal(shape, keys, depth) == expected }
  }
}

test "a comparison is refused just if the model finds a misfit" (seed: u32) {
  Sample { shape, keys } = sample(seed)
  var rng = random.new(seed)
  for key in keys.first_items(10) {
    other = damaged(edit rng, key)
    if model.misfit(shape, other) is none {
      expect shape.compare(key, other) == model.compare(shape, key, other)
    } else {
      expect shape.compare(other, key) fails Mismatch { position: 0, .. }
      expect shape.compare(key, other) fails Mismatch { position: 1, .. }
    }
  }
}

test "a merge is refused just if the model finds a misfit, and the first is named" (seed: u32) {
  Sample { shape, keys: fitting } = linked_sample(seed)
  var rng = random.new(seed), keys = fitting
  for _ in 0..2 {
    at = rng.below(keys.size)
    for _ in 0..=rng.below(3) { keys[at] = damaged(edit rng, keys[at]) }
  }

  // A part that was replaced by a link may fit, and close a cycle.
  expected = first_misfit(shape, keys, keys.size)
    else model.lowest_on_cycle(shape, keys).map(position => cycle_at(position))
  for depth in [0, 33] {
    expect Call.class_numbers.refusal(shape, keys, depth) == expected
  }
}
