// Sets the package beside the model, on discriminators that may have a reference anywhere.

import random
import ./model
import ./refusals { Call, all_refuse }
import ./samples { positions }
import ./tangles

test "each name stands for what the model says, or the first bad one is refused" (seed: u32) {
  var rng = random.new(seed)
  for _ in 0..10 {
    shape = tangles.random_shape(edit rng, 3, [])
    if model.bad_reference(shape, [], []) is some(bad) {
      expect all_refuse(Call.all, shape, [], :bad_reference(bad))
      continue
    }

    keys = tangles.random_keys(edit rng, shape)
    expect shape.group(positions(keys), at => keys[at]) == model.group(shape, keys)
    for at in 1..keys.size {
      expect shape.compare(keys[0], keys[at]) == model.compare(shape, keys[0], keys[at])
    }
  }
}
