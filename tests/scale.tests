// Random batches and bags of the sizes at which the package changes its method, up to those that
// are shared among cores. The model is too slow for them, so it ranks a small sample of keys, and
// the large ones are drawn from that.

import discrim { Discriminator, Key, Mismatch }
import random { Rng }
import ./model
import ./samples { Sample, positions, sample, shuffled }

// Keys of a random shape, each with the number of its group in the model.
data Pool { shape: Discriminator, keys: List<Key>, ranks: List<Int> }

fn random_pool(edit rng: Rng) -> Pool {
  loop {
    Sample { shape, keys } = sample(u32(rng.below(1 << 32)))
    groups = model.group(shape, keys)
    if groups.size < 3 { continue }

    var ranks = List.filled(keys.size, 0)
    for rank, group in groups {
      for at in group { ranks[at] = rank }
    }

    return Pool { shape, keys, ranks }
  }
}

// Draws numbers below a bound. Some batches have them spread evenly, and in others most are the
// same, so that long runs are left after the first step of a sort.
fn draws(edit rng: Rng, count: Size, bound: Int) -> List<Int> {
  common = rng.below(bound)
  percent = [0, 60, 99][rng.below(3)]
  List.filled_by(count, _ => if rng.below(100) < percent { common } else { rng.below(bound) })
}

// Expects each sorting call to order and group a batch's positions as it would their `ordinals`.
fn expect_ordered_as<K: Ordered + Equal>(
  shape: Discriminator,
  ordinals: [K],
  key_at: fn(Int) -> Key,
) {
  order = ordinals.sorted_indexes((a, b) => a < b)
  var groups = List<List<Int>>(), ranks = List.filled(order.size, 0)
  for place, at in order {
    if place == 0 or ordinals[order[place - 1]] != ordinals[at] { groups.push([]) }
    groups[groups.size - 1].push(at)
    ranks[at] = groups.size - 1
  }

  all = List.filled_by(order.size, at => at)
  expect shape.sort(all, at => key_at(at)) == order
  expect shape.group(all, at => key_at(at)) == groups
  expect shape.deduplicate(all, at => key_at(at)) == groups.map(group => group[0])
  expect shape.ranks(all, at => key_at(at)) == ranks
}

// Each key is one of a pool's and then an int, so that there may be few groups or many.
fn expect_batch_agrees(edit rng: Rng, count: Size) {
  pool = random_pool(edit rng)
  picks = draws(edit rng, count, pool.keys.size)
  numbers = draws(edit rng, count, 1 << rng.below(20))
  expect_ordered_as(
    :tuple([pool.shape, :int]),
    List.filled_by(count, at => (pool.ranks[picks[at]], numbers[at])),
    at => :tuple([pool.keys[picks[at]], :int(numbers[at])]),
  )
}

// The second field's range grows along the batch, and may outgrow the word.
fn expect_ints_agree(edit rng: Rng, count: Size) {
  bound = 1 + rng.below(1 << rng.below(16))
  smalls = draws(edit rng, count, bound)
  bits = rng.below(50)
  sign = [-1, 1][rng.below(2)]
  numbers = List.filled_by(count, at => sign * rng.below(1 << (bits * (at + 1) / count)))
  expect_ordered_as(
    :tuple([:descending(:small(bound)), :int]),
    List.filled_by(count, at => (-smalls[at], numbers[at])),
    at => :tuple([:int(smalls[at]), :int(numbers[at])]),
  )
}

// The first two bags have the same elements in different orders. The others differ from them by one
// element, which is changed or left out.
fn expect_bags_agree(edit rng: Rng, size: Size) {
  pool = random_pool(edit rng)
  first = draws(edit rng, size, pool.keys.size)
  var bags: List<List<Int>> = [first, first, first, first[1..].list()]
  bags[2][0] = rng.below(pool.keys.size)
  for edit bag in bags { rng.shuffle(edit bag) }

  ordinals = bags.map(bag => bag.map(pick => pool.ranks[pick]).sorted())
  var distinct = ordinals.sorted()
  distinct.dedup()
  ranks = Discriminator.bag(pool.shape).ranks(bags, bag => {
    elements = pool.keys.map(key => shuffled(edit rng, pool.shape, key))
    :list(bag.map(pick => elements[pick]))
  })

  expect ranks == ordinals.map(ordinal => distinct.count(other => other < ordinal))
}

test "batches on both sides of each change of method agree with the model" (seed: u32) {
  set_time_limit(120s)

  var rng = random.new(seed)
  count = [64, 256, 4096][rng.below(3)] + rng.below(3) - 1
  expect_batch_agrees(edit rng, count)
  expect_ints_agree(edit rng, count)
}

test "bags of up to hundreds of elements agree with the model" (seed: u32) {
  var rng = random.new(seed)
  expect_bags_agree(edit rng, 1 + rng.below(1 << rng.below(10)))
}

test "batches that are shared among cores agree with the model" (seed: u32) {
  set_time_limit(120s)

  var rng = random.new(seed)
  expect_batch_agrees(edit rng, [32_769, 65_537, 70_000][rng.below(3)])
}

test "batches of ints that are shared among cores sort by value" (seed: u32) {
  set_time_limit(120s)

  var rng = random.new(seed)
  expect_ints_agree(edit rng, 65_537 + rng.below(40_000))
}

test "bags that are shared among cores agree with the model" (seed: u32) {
  set_time_limit(120s)

  var rng = random.new(seed)
  expect_bags_agree(edit rng, [32_769, 65_537, 70_000][rng.below(3)])
}

test "a key that doesn't fit is refused at the end of a large batch" {
  set_time_limit(120s)

  shape: Discriminator = each(Discriminator.small(70_000), Discriminator.int)
  keys: List<Key> = List.filled_by(70_000, at => :int(at)) + [Key.nothing]
  expect shape.sort(positions(keys), at => keys[at]) fails Mismatch { position: 70_000, .. }
}
