// Sets the package beside the model, on random discriminators and keys.

import ./model
import ./samples { Sample, positions, sample }

test "the comparison is the model's" (seed: u32) {
  Sample { shape, keys } = sample(seed)
  for a in keys.first_items(8) {
    for b in keys.first_items(8) { expect shape.compare(a, b) == model.compare(shape, a, b) }
  }
}

test "sorting is a stable sort by the comparison" (seed: u32) {
  Sample { shape, keys } = sample(seed)
  expect shape.sort(positions(keys), at => keys[at]) == model.sort(shape, keys)
}
