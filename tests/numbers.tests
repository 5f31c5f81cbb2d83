// Keys that are ints, or tuples of ints, are packed into words for as long as their ranges allow.

import discrim { Discriminator, Key, Mismatch }
import random { Rng }
import ./model
import ./samples { positions }

// A field, and the numbers that its keys are drawn from: up to `bits` bits away from `start`.
data Column { shape: Discriminator, start: Int, bits: Int }

fn random_column(edit rng: Rng) -> Column {
  bits = rng.below(1 + rng.below(63))
  starts = [0, -1, 1 << 40, Int.min_value(), Int.max_value()]
  column = if rng.below(3) == 0 {
    Column { shape: :small(1 << bits), start: 0, bits }
  } else {
    Column { shape: :int, start: starts[rng.below(starts.size)], bits }
  }

  if rng.below(3) == 0 { Column { ..column, shape: :descending(column.shape) } } else { column }
}

// The range grows along the batch, so that it's outgrown at any point.
fn Column.draw(self, edit rng: Rng, at: Int, count: Int) -> Key {
  distance = rng.below(1 << (@bits * (at + 1) / count))
  :int(
    if @start == -1 or @start == Int.max_value() { @start - distance } else { @start + distance }
  )
}

test "tuples of ints group as the model says, as their ranges grow" (seed: u32) {
  var rng = random.new(seed)
  columns = List.filled_by(rng.below(5), _ => random_column(edit rng))
  count = 1 + rng.below(120)
  keys: List<Key> =
    List.filled_by(count, at => :tuple(columns.map(column => column.draw(edit rng, at, count))))
  var shape: Discriminator = :tuple(columns.map(column => column.shape))
  if rng.below(3) == 0 { shape = :descending(shape) }
  expect shape.group(positions(keys), at => keys[at]) == model.group(shape, keys)
}

test "single ints group as the model says, as their range grows" (seed: u32) {
  var rng = random.new(seed)
  column = random_column(edit rng)
  count = 1 + rng.below(120)
  keys = List.filled_by(count, at => column.draw(edit rng, at, count))
  expect column.shape.group(positions(keys), at => keys[at]) == model.group(column.shape, keys)
}

test "each value is presented once, even if the keys outgrow a word" {
  var seen = List<Int>()
  numbers: List<Int> = [3, 1 << 61, Int.min_value(), Int.max_value(), 2]
  ranks = Discriminator.int.ranks(numbers, n => {
    seen.push(n)
    :int(n)
  })

  expect ranks == [2, 3, 0, 4, 1]
  expect seen == numbers
}

test "a batch stops at a key that doesn't fit, whatever its other fields hold" {
  shape: Discriminator = :tuple([:int, :small(3)])
  large: Key = :int(each(1, 1 << 59, Int.max_value()))
  misfit: Key = each(
    Key.tuple([large, :int(3)]),
    Key.tuple([large, :int(-1)]),
    Key.tuple([:nothing, :int(0)]),
    Key.tuple([large]),
    Key.tuple([large, :int(0), :int(0)]),
    Key.list([large, :int(0)]),
    large,
  )

  var presented = 0
  expect shape.ranks([:tuple([:int(0), :int(0)]), misfit, misfit], key => {
    presented += 1
    key
  }) fails Mismatch { position: 1, .. }

  expect presented == 2
}
