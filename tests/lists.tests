import discrim { Discriminator, Key, Mismatch }
import ../test/support/keys { ints }

type Bit = Int where 0 <= it <= 1

test "lists of lists sort as the language sorts them" (tables: List<List<List<Bit>>>) {
  shape: Discriminator = :list(:list(:small(2)))
  sorted = shape.sort(tables, rows => :list(rows.map(row => :list(row.map(bit => :int(bit))))))
  expect sorted == tables.sorted()
}

test "a list comes before its own extensions, but length alone doesn't decide" {
  shape: Discriminator = :list(:int)
  expect shape.sort([[2], [1, 0], [], [1]], row => ints(row)) == [[], [1], [1, 0], [2]]
  expect shape.compare(ints([1]), ints([1, 0])) == :less
  expect shape.compare(ints([2]), ints([1, 0])) == :greater
}

test "elements that say nothing are still counted" {
  shape: Discriminator = :list(:tuple([]))
  expect shape.ranks([2, 0, 1, 2], n => :list(List.filled(n, Key.tuple([])))) == [2, 0, 1, 2]
}

test "a tuple isn't a list" {
  shape: Discriminator = :list(:int)
  expect shape.ranks([1], n => :tuple([:int(n)])) fails Mismatch { expected: "a list", .. }
}
