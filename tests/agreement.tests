// Sets the package beside the model, on random discriminators and keys.

import ./model
import ./samples { Sample, positions, sample }

test "the comparison is the model's" (seed: u32) {
  Sample { shape, keys } = sample(seed)
  for a in keys.first_items(8) {
    for b in keys.first_items(8) { expect shape.compare(a, b) == model.compare(shape, a, b) }
  }
}

test "sorting is a stable sort by the comparison" (seed: u32) {
  Sample { shape, keys } = sample(seed)
  expect shape.sort(positions(keys), at => keys[at]) == model.sort(shape, keys)
}

test "grouping gathers equal neighbours, and ranks number the groups" (seed: u32) {
  Sample { shape, keys } = sample(seed)
  groups = model.group(shape, keys)
  expect shape.group(positions(keys), at => keys[at]) == groups

  ranks = shape.ranks(keys, key => key)
  expect ranks.size == keys.size
  for rank, group in groups { expect group.all(at => ranks[at] == rank) }
}

test "deduplication keeps the first of each group" (seed: u32) {
  Sample { shape, keys } = sample(seed)
  firsts = model.group(shape, keys).map(group => group[0])
  expect shape.deduplicate(positions(keys), at => keys[at]) == firsts
}
