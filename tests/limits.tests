// The tests of limits. Examples come first, then examples with links, and then random limits.

import discrim { BadReference, Cycle, Discriminator, Key, Mismatch }
import random { Rng }
import ../test/support/keys { ints }
import ../test/support/terms { num }
import ./model
import ./refusals { Call, all_refuse, cycle_at, merging_calls, misfit }
import ./samples {
  Sample, damaged, linked_sample, positions, repointed, sample, shuffled, with_limits, wrapped_key,
  wrapped_shape,
}
import ./tangles

const pages: Discriminator = :list(:text)
const first_int: Discriminator = :limit(1, :list(:int))

fn visits() -> List<Key> {
  ["home cart pay", "home", "home cart", "about home cart", "home cart help", ""].map(
    visit => Key.list(visit.words().map(page => Key.text(page)))
  )
}

// Whether the keys have these ranks on both sides of the 32nd level, and compare as the ranks do.
fn has_ranks(shape: Discriminator, keys: [Key], ranks: [Int]) -> Bool {
  for a, left in keys {
    for b, right in keys {
      if (shape.compare(left, right) == :less) != (ranks[a] < ranks[b]) { return false }
      if (shape.compare(left, right) == :equal) != (ranks[a] == ranks[b]) { return false }
    }
  }

  [0, 31, 32].all(depth => {
    wrapped_shape(shape, depth).ranks(keys, key => wrapped_key(key, depth)) == ranks
  })
}

test "only the first elements count, and values come back whole" {
  shape: Discriminator = :limit(2, pages)
  keys = visits()
  expect has_ranks(shape, keys, [3, 2, 3, 1, 3, 0])
  expect shape.sort(keys, key => key) == [5, 3, 1, 0, 2, 4].map(at => keys[at])
  expect shape.group(positions(keys), at => keys[at]) == [[5], [3], [1], [0, 2, 4]]
  expect shape.deduplicate(keys, key => key) == [5, 3, 1, 0].map(at => keys[at])
  expect shape.class_numbers(keys, key => key) == [0, 1, 0, 2, 0, 3]
  expect shape.compare(keys[0], keys[4]) == :equal
}

test "a reversal may be on either side of a limit" {
  shape =
    each(Discriminator.descending(:limit(2, pages)), Discriminator.limit(2, :descending(pages)))
  keys = visits()
  expect has_ranks(shape, keys, [0, 1, 0, 2, 0, 3])
  expect shape.sort(positions(keys), at => keys[at]) == [0, 2, 4, 1, 3, 5]
}

test "a count of 0 makes all keys equal, and a shorter key counts whole" {
  expect has_ranks(:limit(0, pages), visits(), [0, 0, 0, 0, 0, 0])
  expect has_ranks(:limit(each(3, Int.max_value()), pages), visits(), [5, 2, 3, 1, 4, 0])
}

test "of two limits on the same elements, the smaller applies" {
  (outer, inner) = each((1, 2), (2, 1))
  expect has_ranks(:limit(outer, :limit(inner, pages)), visits(), [2, 2, 2, 1, 2, 0])
}

test "the field after a limited one still counts" {
  keys: List<Key> = [
    :tuple([ints([1, 9]), :int(2)]),
    :tuple([ints([1, 0]), :int(3)]),
    :tuple([ints([1]), :int(2)]),
    :tuple([ints([]), :int(7)]),
  ]

  expect has_ranks(:tuple([first_int, :int]), keys, [1, 2, 1, 0])
}

test "a name takes in just the limits that its definition holds" {
  leaf: Key = :list([])
  (one, two) = (Key.list([leaf]), Key.list([leaf, leaf]))
  keys: List<Key> = [:list([two]), :list([one, leaf]), :list([one]), :list([two, leaf])]
  expect has_ranks(:limit(1, :recursive("tree", :list(:again("tree")))), keys, [1, 0, 0, 1])
  expect has_ranks(:recursive("tree", :limit(1, :list(:again("tree")))), keys, [0, 0, 0, 0])
  expect has_ranks(:recursive("tree", :list(:limit(1, :again("tree")))), keys, [0, 1, 0, 1])
}

test "a name that's just a limit around itself is a bad reference" {
  shape: Discriminator = :recursive("tree", :limit(each(1, 0, -1), :again("tree")))
  expect shape.ranks(List<Key>(), key => key) fails BadReference.circular("tree")
  expect shape.class_numbers(List<Key>(), key => key) fails BadReference.circular("tree")
}

test "elements past the limit have to fit, and the first that doesn't is named" {
  depth = each(0, 31, 32)
  shape = wrapped_shape(first_int, depth)
  bad = each(
    Key.list([:int(1), :text("a")]),
    Key.list([:int(1), :text("a"), :nothing]),
    Key.list([:text("a"), :nothing]),
  )
  keys = [ints([1]), bad].map(key => wrapped_key(key, depth))
  expect shape.ranks(keys, key => key) fails Mismatch { position: 1, found: "a text", .. }
  expect shape.compare(keys[0], keys[1]) fails Mismatch { position: 1, .. }
  expect shape.ranks(List<Key>(), key => key).is_empty()
}

test "no key fits a limit that can't be applied" {
  cases: List<(Discriminator, Key)> = [
    (:limit(-1, :list(:int)), :list([])),
    (:limit(2, :limit(Int.min_value(), :list(:int))), :list([])),
    (:limit(2, :text), :text("tea")),
    (:limit(0, :int), :int(0)),
    (:limit(1, :small(2)), :int(0)),
    (:limit(1, :tuple([:int])), :tuple([:int(0)])),
    (:limit(1, :variant([pages])), :case(0, :list([]))),
    (:limit(1, :link), :link(0)),
    (:limit(1, :ignored), :list([])),
  ]

  depth = each(0, 31, 33)
  for (inner, part) in cases {
    (shape, key) = (wrapped_shape(inner, depth), wrapped_key(part, depth))
    expect shape.ranks([key], own => own) fails Mismatch {
      position: 0,
      expected: "no key (the limit can't be applied)",
      ..,
    }

    expect shape.class_numbers([key], own => own) fails Mismatch { position: 0, .. }
    expect shape.compare(key, key) fails Mismatch { position: 0, .. }
    expect shape.ranks(List<Key>(), own => own).is_empty()
  }
}

test "a bag's first elements are its least, whatever order they're given in" {
  keys = [
    ints([3, 1, 2]),
    ints([2, 9, 1]),
    ints([1, 9, 1]),
    ints([2, 1]),
    ints([1, 2, 3]),
    ints([1]),
  ]
  expect has_ranks(:limit(2, :bag(:int)), keys, [2, 2, 1, 2, 2, 0])
  expect has_ranks(:limit(2, :descending(:bag(:int))), keys, [0, 0, 1, 0, 0, 2])
  expect has_ranks(:limit(2, :bag(:descending(:int))), keys, [2, 0, 1, 3, 2, 4])
  expect has_ranks(:limit(0, :bag(:int)), keys, [0, 0, 0, 0, 0, 0])
}

test "reversing a limited bag's elements may change its classes, but reversing the bag doesn't" {
  keys = [ints([1, 2]), ints([1, 3]), ints([2, 1])]
  expect Discriminator.limit(1, :bag(:int)).class_numbers(keys, key => key) == [0, 0, 0]
  expect Discriminator.limit(1, :descending(:bag(:int))).class_numbers(keys, key => key)
    == [0, 0, 0]

  largest: Discriminator = :limit(1, :bag(:descending(:int)))
  expect largest.class_numbers(keys, key => key) == [0, 1, 0]
  expect has_ranks(largest, keys, [1, 0, 1])
}

// An int, or a list of operands of which only the first counts.
const by_first_operand: Discriminator = :variant([:int, :limit(1, :list(:link))])

fn operands(targets: [Int]) -> Key { :case(1, :list(targets.map(at => :link(at)))) }

test "links past a limit don't count, however long the chains that they start" {
  keys = [num(1), num(2), num(1), operands([0, 1]), operands([2, 0]), operands([1, 0])]
  expect by_first_operand.class_numbers(keys, key => key) == [0, 1, 0, 2, 2, 3]

  uneven = [num(1), operands([0, 2]), operands([0, 3]), operands([0]), operands([1]), operands([3])]
  expect by_first_operand.class_numbers(uneven, key => key) == [0, 1, 1, 1, 2, 2]

  no_operands: Discriminator = :variant([:int, :limit(0, :list(:link))])
  expect no_operands.class_numbers([operands([1]), operands([]), operands([0])], key => key)
    == [0, 0, 0]
}

test "links past a limit are still checked" {
  expect all_refuse(merging_calls, by_first_operand, [num(1), operands([0, 1])], cycle_at(1))

  outside = misfit(1, "a link in 0..2", "a link to 2")
  expect all_refuse(merging_calls, by_first_operand, [num(1), operands([0, 2])], outside)

  no_links: Discriminator = :limit(0, :list(:link))
  expect no_links.ranks([0], at => :list([:link(at)])) fails Mismatch { position: 0, .. }
  expect no_links.compare(:list([]), :list([:link(0)])) fails Mismatch { position: 1, .. }
}

test "a limit can't choose among a bag's links, since they have no order" {
  keys = [num(1), num(2), num(1), operands([0, 1]), operands([1, 2]), operands([0])]
  refusal = Mismatch {
    position: 3,
    expected: "a part that has an order (a limit keeps a bag's least elements)",
    found: "a link to 0",
  }

  expect all_refuse(merging_calls, :variant([:int, :limit(1, :bag(:link))]), keys, :misfit(refusal))
}

test "a bag of links may have a limit where there's nothing to choose" {
  keys = [num(1), num(2), num(1), operands([0, 1]), operands([1, 2]), operands([0])]
  whole: Discriminator = :variant([:int, :limit(2, :bag(:link))])
  expect whole.class_numbers(keys, key => key) == [0, 1, 0, 2, 2, 3]

  emptied: Discriminator = :variant([:int, :limit(0, :bag(:link))])
  expect emptied.class_numbers(keys, key => key) == [0, 1, 0, 2, 2, 2]

  first_bag: Discriminator = :limit(1, :list(:limit(1, :bag(:link))))
  (one, two) = (Key.list([:link(0)]), Key.list([:link(0), :link(1)]))
  rows: List<Key> = [:list([]), :list([one]), :list([one, two])]
  expect first_bag.class_numbers(rows, key => key) == [0, 1, 1]
}

test "a limit can't choose among elements with links, even if they differ before those" {
  (one, two) = (Key.tuple([:int(1), :link(0)]), Key.tuple([:int(2), :link(0)]))
  keys: List<Key> = [:list([]), :list([one, two]), :list([one])]
  pairs: Discriminator = :bag(:tuple([:int, :link]))
  expect Discriminator.limit(1, pairs).class_numbers(keys, key => key) fails Mismatch {
    position: 1,
    ..,
  }

  expect Discriminator.limit(2, pairs).class_numbers(keys, key => key) == [0, 1, 2]

  unlinked: Discriminator = :limit(1, :bag(:tuple([:int, :ignored])))
  expect unlinked.class_numbers(keys, key => key) == [0, 1, 1]
}

test "a limit can choose among elements whose links are cut, but a cycle through one is refused" {
  shape: Discriminator = :limit(1, :bag(:tuple([:int, :limit(0, :list(:link))])))
  target = each(0, 1)
  keys: List<Key> = [
    :list([]),
    :list([:tuple([:int(2), :list([:link(target)])]), :tuple([:int(1), :list([:link(2)])])]),
    :list([:tuple([:int(1), :list([])])]),
  ]

  if target == 0 {
    expect shape.class_numbers(keys, key => key) == [0, 1, 1]
  } else {
    expect shape.class_numbers(keys, key => key) fails Cycle { position: 1 }
  }
}

// A random sample, and its shape with at least one limit added.
data Limited { plain: Discriminator, shape: Discriminator, keys: List<Key> }

fn limited(edit rng: Rng, sample_of: fn(u32) -> Sample) -> Limited {
  loop {
    Sample { shape: plain, keys } = sample_of(u32(rng.below(1 << 32)))
    shape = with_limits(edit rng, plain)
    if shape != plain { return Limited { plain, shape, keys } }
  }
}

// Replaces each key of a linked sample whose links would need an order.
fn mergeable(shape: Discriminator, keys: [Key]) -> List<Key> {
  keys.map(key => if model.needs_link_order(shape, key) { Key.case(0, :int(0)) } else { key })
}

test "limited keys group and compare as the model says, at any depth" (seed: u32) {
  var rng = random.new(seed)
  Limited { shape, keys: all, .. } = limited(edit rng, sample)
  keys = all.first_items(40)
  groups = model.group(shape, keys)
  for depth in [0, 30, 31, 32] {
    expect wrapped_shape(shape, depth).group(positions(keys), at => wrapped_key(keys[at], depth))
      == groups
  }

  for a in keys.first_items(6) {
    for b in keys.first_items(6) { expect shape.compare(a, b) == model.compare(shape, a, b) }
  }
}

test "limited keys merge as if written out in full, unless links need an order" (seed: u32) {
  var rng = random.new(seed)
  Limited { shape, keys: all, .. } = limited(edit rng, linked_sample)
  var refused: Int? = none
  _ = shape.class_numbers(all, key => key) catch Mismatch(e) { refused = e.position }
  expect refused == all.find_where(key => model.needs_link_order(shape, key))

  keys = mergeable(shape, all)
  classes = model.classes(shape, keys)
  for depth in [0, 31, 32] {
    expect wrapped_shape(shape, depth).classes(positions(keys), at => wrapped_key(keys[at], depth))
      == classes
  }
}

test "keys that are equal without a limit are never told apart with it" (seed: u32) {
  var rng = random.new(seed)
  Limited { plain, shape, keys } = limited(edit rng, sample)
  both = keys + keys.map(key => shuffled(edit rng, plain, key))
  ranks = shape.ranks(both, key => key)
  for group in plain.group(positions(both), at => both[at]) {
    expect group.all(at => ranks[at] == ranks[group[0]])
  }
}

test "a limit never splits a class of linked keys" (seed: u32) {
  var rng = random.new(seed)
  Limited { plain, shape, keys: all } = limited(edit rng, linked_sample)
  keys = mergeable(shape, all)
  numbers = shape.class_numbers(keys, key => key)
  for class in plain.classes(positions(keys), at => keys[at]) {
    expect class.all(at => numbers[at] == numbers[class[0]])
  }
}

// Whether a call refuses the keys with the limits if it does without them.
fn is_still_refused(
  call: Call,
  plain: Discriminator,
  shape: Discriminator,
  keys: [Key],
  depth: Int = 0,
) -> Bool {
  call.refusal(plain, keys, depth) is none or call.refusal(shape, keys, depth) is not none
}

test "a limit never lets through a batch that would be refused without it" (seed: u32) {
  var rng = random.new(seed)
  Limited { plain, shape, keys: fitting } = limited(edit rng, linked_sample)
  var keys = fitting
  at = rng.below(keys.size)
  keys[at] = if rng.below(2) == 0 {
    damaged(edit rng, keys[at])
  } else {
    repointed(edit rng, keys[at], positions(keys).map(target => [target, at].list()))
  }

  expect is_still_refused(:class_numbers, plain, shape, keys)
  for key in keys {
    expect is_still_refused(:compare, plain, shape, [key])
    for depth in [0, 32] { expect is_still_refused(:ranks, plain, shape, [key], depth) }
  }
}

test "limits among names stand for what the model says, or are refused as it says" (seed: u32) {
  var rng = random.new(seed)
  for _ in 0..10 {
    shape = tangles.with_any_limits(edit rng, tangles.random_shape(edit rng, 3, []))
    if model.bad_reference(shape, [], []) is some(bad) {
      expect all_refuse(Call.all, shape, [], :bad_reference(bad))
      continue
    }

    var keys = List<Key>()
    for key in tangles.random_keys(edit rng, shape) {
      refusal = model.misfit(shape, key).map(((expected, found)) => misfit(0, expected, found))
      expect Call.ranks.refusal(shape, [key]) == refusal
      if refusal is none { keys.push(key) }
    }

    expect shape.group(positions(keys), at => keys[at]) == model.group(shape, keys)
  }
}
