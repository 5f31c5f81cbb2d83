// Sets the package beside the model, on random discriminators and keys.

import discrim { Cycle, Discriminator, Key }
import random
import ./model
import ./samples { Sample, linked_sample, positions, repointed, sample }

test "the comparison is the model's" (seed: u32) {
  Sample { shape, keys } = sample(seed)
  for a in keys.first_items(8) {
    for b in keys.first_items(8) { expect shape.compare(a, b) == model.compare(shape, a, b) }
  }
}

test "sorting is a stable sort by the comparison" (seed: u32) {
  Sample { shape, keys } = sample(seed)
  expect shape.sort(positions(keys), at => keys[at]) == model.sort(shape, keys)
}

test "grouping gathers equal neighbours, and ranks number the groups" (seed: u32) {
  Sample { shape, keys } = sample(seed)
  groups = model.group(shape, keys)
  expect shape.group(positions(keys), at => keys[at]) == groups

  ranks = shape.ranks(keys, key => key)
  expect ranks.size == keys.size
  for rank, group in groups { expect group.all(at => ranks[at] == rank) }
}

test "deduplication keeps the first of each group" (seed: u32) {
  Sample { shape, keys } = sample(seed)
  firsts = model.group(shape, keys).map(group => group[0])
  expect shape.deduplicate(positions(keys), at => keys[at]) == firsts
}

// Whether all three merging calls find these classes of positions.
fn merges_into(shape: Discriminator, keys: [Key], classes: [List<Int>]) -> Bool {
  numbers = positions(keys)
    .filter_map(at => classes.find_where(class => class.has(at)))
    .map(number => Int(number))
  compacted = shape.compact(positions(keys), at => keys[at])
  shape.class_numbers(keys, key => key) == numbers
    and shape.classes(positions(keys), at => keys[at]) == classes
    and compacted.kept == classes.map(class => class[0])
    and compacted.numbers == numbers
}

test "values share a class just if their keys are equal once written out in full" (seed: u32) {
  Sample { shape, keys } = linked_sample(seed)
  classes = model.classes(shape, keys)
  expect merges_into(shape, keys, classes)
  expect merges_into(:descending(shape), keys, classes)
}

test "without links, the classes are the groups in order of first appearance" (seed: u32) {
  Sample { shape, keys } = sample(seed)
  expect merges_into(shape, keys, model.group(shape, keys).sorted_by(group => group[0]))
}

test "a cycle is refused just if the model finds one, and by the same position" (seed: u32) {
  Sample { shape, keys: acyclic } = linked_sample(seed)
  var rng = random.new(seed)
  anywhere = List.filled(acyclic.size, positions(acyclic))
  keys =
    acyclic.map(key => if rng.below(3) == 0 { repointed(edit rng, key, anywhere) } else { key })

  var named: Int? = none
  _ = shape.class_numbers(keys, key => key) catch Cycle(e) { named = e.position }
  expect named == model.lowest_on_cycle(shape, keys)
}
