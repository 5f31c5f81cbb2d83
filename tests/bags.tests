import discrim { Discriminator, Key, Mismatch }
import random
import ../test/support/keys { ints }
import ./samples { Sample, sample, shuffled }

const bag_of_ints: Discriminator = :bag(:int)

type Trit = Int where 0 <= it <= 2

test "a bag's order is ignored, and its repeats count" {
  groups =
    bag_of_ints.group([[2, 1], [1, 2, 2], [], [1, 2], [1, 1, 2], [2, 1, 2]], row => ints(row))
  expect groups == [[[]], [[1, 1, 2]], [[2, 1], [1, 2]], [[1, 2, 2], [2, 1, 2]]]
  expect bag_of_ints.compare(ints([9, 1]), ints([2, 3])) == :less
}

test "shuffling bags never changes where a key lands" (seed: u32) {
  Sample { shape, keys } = sample(seed)
  var rng = random.new(seed)
  others = keys.map(key => shuffled(edit rng, shape, key))
  ranks = shape.ranks(keys, key => key)
  expect shape.ranks(others, key => key) == ranks
  expect shape.ranks(keys + others, key => key) == ranks + ranks
  for at, key in keys { expect shape.compare(key, others[at]) == :equal }
}

test "bags of bags sort as sorted lists of sorted lists do" (tables: List<List<List<Trit>>>) {
  shape: Discriminator = :bag(:bag(:small(3)))
  sorted = shape.sort(tables, rows => :list(rows.map(row => :list(row.map(n => :int(n))))))
  expect sorted == tables.sorted_by(rows => rows.map(row => row.sorted()).sorted())
}

test "an element never moves to the bag beside it" {
  shape: Discriminator = :tuple([bag_of_ints, bag_of_ints])
  keys: List<Key> = [
    :tuple([ints([1, 2]), ints([])]),
    :tuple([ints([1]), ints([2])]),
    :tuple([ints([]), ints([1, 2])]),
    :tuple([ints([2]), ints([1])]),
  ]

  expect shape.ranks(keys, key => key) == [2, 1, 0, 3]
}

test "ranks get wider when there are many different elements" {
  count = each(255, 256, 257, 65_536)
  numbers = List.filled_by(count, at => count - 1 - at)
  expect bag_of_ints.ranks(numbers, n => ints([count - 1, n])) == numbers
}

test "an element that doesn't fit is blamed on its own key" {
  shape: Discriminator = :bag(:small(3))
  expect shape.ranks([[0, 1, 2], [1, 3]], row => ints(row)) fails Mismatch { position: 1, .. }
}

test "bags of every small size sort, wherever their elements first differ" {
  var rng = random.new(1)
  prefix = "p".repeat(each(0, 6, 14, 15, 30, 70))
  bags = List.filled_by(200, at => {
    List.filled_by(at % 12, _ => prefix + "a".repeat(rng.below(3)) + "b".repeat(rng.below(2)))
  })

  shape: Discriminator = :bag(:text)
  expect shape.sort(bags, bag => :list(bag.map(text => :text(text))))
    == bags.sorted_by(bag => bag.sorted())
}
