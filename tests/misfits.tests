// Keys that nearly fit: each is a random key that fits, with a part or two replaced. Wholly random
// keys are nearly always refused at their outermost part.

import discrim { Cycle, Discriminator, Key, Mismatch }
import random
import ./model
import ./samples {
  Sample, damaged, linked_sample, one_damaged, positions, sample, wrapped_key, wrapped_shape,
}

// Runs all four calls, and returns the Mismatch of each that fails with one.
fn refusals(shape: Discriminator, keys: [Key]) -> List<Mismatch> {
  var found = List<Mismatch>()
  _ = shape.sort(positions(keys), at => keys[at]) catch Mismatch(e) { found.push(e) }
  _ = shape.group(positions(keys), at => keys[at]) catch Mismatch(e) { found.push(e) }
  _ = shape.deduplicate(positions(keys), at => keys[at]) catch Mismatch(e) { found.push(e) }
  _ = shape.ranks(positions(keys), at => keys[at]) catch Mismatch(e) { found.push(e) }
  found
}

test "a batch is refused just if the model finds a misfit, and the first is named" (seed: u32) {
  Sample { shape, keys: fitting } = sample(seed)
  var rng = random.new(seed), keys = fitting.first_items(10).list()
  if keys.is_empty() { keys.push(:nothing) }
  for _ in 0..2 { keys = one_damaged(edit rng, keys) }

  first = keys.find_where(key => model.misfit(shape, key) is not none)
  for depth in [0, 31, 32] {
    found = refusals(wrapped_shape(shape, depth), keys.map(key => wrapped_key(key, depth)))
    if first is some(position) {
      (expected, part) = model.misfit(shape, keys[position]) else panic("it was found")
      expect found == List.filled(4, Mismatch { position, expected, found: part })
    } else {
      expect found.is_empty()
    }
  }
}

test "a comparison is refused just if the model finds a misfit" (seed: u32) {
  Sample { shape, keys } = sample(seed)
  var rng = random.new(seed)
  for key in keys.first_items(10) {
    other = damaged(edit rng, key)
    if model.misfit(shape, other) is none {
      expect shape.compare(key, other) == model.compare(shape, key, other)
    } else {
      expect shape.compare(other, key) fails Mismatch { position: 0, .. }
      expect shape.compare(key, other) fails Mismatch { position: 1, .. }
    }
  }
}

test "a merge is refused just if the model finds a misfit, and the first is named" (seed: u32) {
  Sample { shape, keys: fitting } = linked_sample(seed)
  var rng = random.new(seed), keys = fitting
  for _ in 0..2 {
    at = rng.below(keys.size)
    for _ in 0..=rng.below(3) { keys[at] = damaged(edit rng, keys[at]) }
  }

  misfits = positions(keys).filter_map(position => {
    (expected, found) = try model.misfit(shape, keys[position], keys.size)
    some(Mismatch { position, expected, found })
  })

  // A part that was replaced by a link may fit, and close a cycle.
  on_cycle = if misfits.is_empty() { model.lowest_on_cycle(shape, keys) } else { none }
  for depth in [0, 33] {
    var refusal: Mismatch? = none, named: Int? = none
    _ = wrapped_shape(shape, depth).class_numbers(keys, key => wrapped_key(key, depth)) catch e {
      match e {
        Mismatch(mismatch) => refusal = mismatch
        Cycle(cycle) => named = cycle.position
        else => fail e
      }
    }

    expect refusal == misfits.first() and named == on_cycle
  }
}
