import discrim { BadReference, Discriminator, Key }
import ../test/support/keys { tree }

// Makes a tree from each node's parent. Node 0 is the root, and a parent comes before its children.
fn tree_of(parents: [Int]) -> Key {
  var children = List.filled(parents.size + 1, List<Key>())
  for at, parent in reverse parents {
    child = children[at + 1].take()
    children[parent].push(:list(child))
  }

  :list(children[0].take())
}

fn chain(length: Int) -> Key {
  var key: Key = :list([])
  for _ in 0..length { key = :list([:list([]), key]) }
  key
}

// The counts of rooted trees are sequence A000081 in the OEIS, so this doesn't rest on the model.
test "there are as many different trees of each size as mathematics says" {
  var all: List<List<Int>> = [[]]
  for count in [1, 1, 2, 4, 9, 20, 48, 115] {
    expect tree.deduplicate(all, parents => tree_of(parents)).size == count
    all = all.flat_map(parents => List.filled_by(parents.size + 1, parent => parents + [parent]))
  }
}

test "two discriminators can refer to each other" {
  statement: Discriminator =
    :recursive("statement", :variant([:again("expression"), :list(:again("statement"))]))
  expression: Discriminator = :recursive("expression", :variant([:int, statement]))
  one: Key = :case(0, :int(1))
  run_one: Key = :case(0, one)
  keys: List<Key> = [:case(1, :case(1, :list([run_one]))), :case(1, run_one), one]
  expect expression.ranks(keys, key => key) == [2, 1, 0]
}

test "a name stands for the nearest definition of it" {
  shape: Discriminator = :recursive("t", :list(:recursive("t", :bag(:again("t")))))
  leaf: Key = :list([])
  twig: Key = :list([leaf])
  keys: List<Key> = [:list([:list([:list([leaf, twig])])]), :list([:list([:list([twig, leaf])])])]
  expect shape.ranks(keys, key => key) == [0, 0]
}

test "a key can be deeper than the stack" {
  expect tree.ranks([100_001, 100_000, 100_001], length => chain(length)) == [1, 0, 1]
  expect tree.compare(chain(100_000), chain(100_001)) == :less
}

test "a reference that stands for nothing is refused, whatever the keys are" {
  outside: Discriminator = :tuple([tree, :again("tree")])
  expect outside.sort(List<Key>(), key => key) fails BadReference.unknown("tree")

  circle: Discriminator = :list(:recursive("a", :recursive("b", :again("a"))))
  expect circle.compare(:list([]), :list([])) fails BadReference.circular("a")
}
