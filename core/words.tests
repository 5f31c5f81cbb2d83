import random

fn expect_sorted(keys: [u64]) {
  shift = index_bits(keys.size)
  var words = List.filled_by(keys.size, at => (keys[at] <<% shift) | u64(at))
  expected = words.sorted()
  sort_in_parallel(edit words, shift)
  expect words == expected
}

test "any keys sort as they do by comparison" (keys: List<u64>) { expect_sorted(keys) }

test "runs of every short size are sorted" {
  var rng = random.new(1)
  for count in 0..150 {
    expect_sorted(List.filled_by(count, _ => u64.wrap(rng.below(1 << 62))))
  }
}

test "keys are sorted whichever of their bits differ" {
  var rng = random.new(1)
  mask = each(0, 1, 0xff, 1 << 50, 0x4_0100_0401_0101, Int.max_value())
  expect_sorted(List.filled_by(each(65, 5000), _ => u64(rng.below(Int.max_value()) & mask)))
}

test "buckets of very different sizes are sorted" {
  var rng = random.new(1)
  expect_sorted(List.filled_by(10_000, _ => u64(rng.below(1 << rng.below(50)))))
}

test "runs that are shared among cores are sorted, however their keys fall into buckets" {
  var rng = random.new(1)
  mask = each(0, 3, (1 << 44) - 1)
  keys = List.filled_by(2 * chunk_size + each(2, 1000), _ => u64(rng.below(1 << 44) & mask))
  expect_sorted(keys)

  // One outlier leaves all of the others in one bucket.
  expect_sorted([u64(1 << 46)] + keys.map(key => key >> 20))
}
