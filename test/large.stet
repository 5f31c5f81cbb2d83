// Runs batches of millions of units, in the forms that would make a weaker method take quadratic
// time, and so never finish. Each answer is checked against one that's known in another way.

import discrim { Discriminator, Key }
import random
import ./support/keys { ints, tree }
import ./support/verify { verify }

const million = 1_000_000

// A chain of bags with a leaf beside each, and `extra` leaves at the bottom.
fn deep_tree(is_leaf_first: Bool, extra: Size) -> Key {
  leaf: Key = :list([])
  var key: Key = :list(List.filled(extra, leaf))
  for _ in 0..million / 2 {
    key = if is_leaf_first { :list([leaf, key]) } else { :list([key, leaf]) }
  }

  key
}

fn main() {
  var rng = random.new(1)

  verify("a million tuples", () => {
    rows = List.filled_by(million, at => (rng.below(100), rng.below(20_000) - 10_000, at))
    shape: Discriminator = :tuple([:small(100), :descending(:int)])
    sorted = shape.sort(rows, row => :tuple([:int(row.0), :int(row.1)]))
    sorted == rows.sorted_by(row => (row.0, -row.1))
  })

  verify("a million tuples that outgrow a word at the last", () => {
    rows = List.filled_by(million, at => {
      (rng.below(100), if at == million - 1 { Int.max_value() } else { rng.below(at + 1) }, at)
    })

    shape: Discriminator = :tuple([:int, :int])
    sorted = shape.sort(rows, row => :tuple([:int(row.0), :int(row.1)]))
    sorted == rows.sorted_by(row => (row.0, row.1))
  })

  verify("a million texts", () => {
    paths = List.filled_by(million, _ => "/shop/orders/{rng.below(million)}")
    var expected = paths.sorted()
    expected.dedup()
    Discriminator.text.deduplicate(paths, path => :text(path)) == expected
  })

  verify("many small bags", () => {
    bags = List.filled_by(million / 4, _ => List.filled_by(rng.below(8), _ => rng.below(12)))
    groups = Discriminator.bag(:int).group(bags, bag => ints(bag))
    groups
      == bags.sorted_by(bag => bag.sorted()).chunks_by(bag => bag.sorted()).map(run => run.list())
  })

  verify("a million lists and bags under a limit", () => {
    rows = List.filled_by(million, _ => List.filled_by(rng.below(6), _ => rng.below(12)))
    Discriminator.limit(2, :list(:int)).sort(rows, row => ints(row))
        == rows.sorted_by(row => row.first_items(2).list())
      and Discriminator.limit(2, :bag(:int)).sort(rows, row => ints(row))
        == rows.sorted_by(row => row.sorted().first_items(2).list())
  })

  verify("the lesser half of a bag of a million", () => {
    rising = List.filled_by(million, at => at)
    bags = [rising.reversed(), rising[..million / 2 - 1].list(), rising[..million / 2].list()]
    Discriminator.limit(million / 2, :bag(:int)).ranks(bags, bag => ints(bag)) == [1, 0, 1]
  })

  verify("bags of a million elements", () => {
    rising = List.filled_by(million, at => at)
    var shuffled = copy rising
    rng.shuffle(edit shuffled)
    Discriminator.bag(:int).ranks([shuffled, rising[1..].list(), rising], bag => ints(bag))
      == [0, 1, 0]
  })

  verify("two long keys among many short ones", () => {
    lengths = [10 * million + 1, 10 * million] + List.filled(million / 10, 1)
    ranks = Discriminator.text.ranks(lengths, length => :text("a".repeat(length)))
    ranks == [2, 1] + List.filled(million / 10, 0)
  })

  verify("a variant with a million cases", () => {
    shape: Discriminator = :variant(List.filled(million, Discriminator.ignored))
    tags = List.filled_by(million, at => million - 1 - at)
    shape.ranks(tags, tag => :case(tag, :nothing)) == tags
  })

  verify("bags nested half a million deep", () => {
    tree.ranks(
      [(true, 1), (true, 0), (false, 1)],
      ((is_leaf_first, extra)) => deep_tree(is_leaf_first, extra),
    ) == [1, 0, 1]
  })

  verify("a bag of a million elements, a hundred deep", () => {
    rising = List.filled_by(million, at => at)
    var shuffled = copy rising
    rng.shuffle(edit shuffled)
    shape: Discriminator = :recursive("t", :variant([:bag(:int), :bag(:again("t"))]))
    shape.ranks([shuffled, rising[1..].list(), rising], bag => {
      var key: Key = :case(0, ints(bag))
      for _ in 0..100 { key = :case(1, :list([key, :case(0, :list([]))])) }
      key
    }) == [0, 1, 0]
  })

  verify("a comparison half a million deep", () => {
    tree.compare(deep_tree(true, 1), deep_tree(false, 1)) == :equal
  })

  verify("a discriminator a million deep", () => {
    var shape: Discriminator = :int
    for _ in 0..million { shape = :list(shape) }
    shape.ranks([1, 0], size => :list(List.filled(size, Key.list([])))) == [1, 0]
  })
}
