import random

fn sorted_by_buckets(texts: [List<u8>]) -> List<Place> {
  var buffer = Buffer {}, bounds: List<Size> = [0]
  for text in texts {
    buffer.put_bytes(text)
    bounds.push(buffer.size)
  }

  sort(edit buffer, bounds)
}

fn sorted_by_comparing(texts: [List<u8>]) -> List<Place> {
  order = texts.sorted_indexes((a, b) => a < b)
  List.filled_by(order.size, at => {
    place_of(u64(order[at]), at == 0 or texts[order[at - 1]] != texts[order[at]])
  })
}

test "any strings sort as they do by comparison" (texts: List<List<u8>>) {
  expect sorted_by_buckets(texts) == sorted_by_comparing(texts)
}

test "a string comes before itself with zeros added, wherever a window ends" {
  texts = List.filled_by(each(0, 1, 24, 25, 200), at => List.filled((at * 7) % 23, u8(0)))
  expect sorted_by_buckets(texts) == sorted_by_comparing(texts)
}

test "strings that differ in any one bit are told apart" {
  texts = List.filled_by(2 * 8 * 17, at => {
    var text = List.filled(17, u8(0))
    text[at % 17] = u8(1 << (at / 17 % 8))
    text
  })

  expect sorted_by_buckets(texts) == sorted_by_comparing(texts)
}

// Generated lists are too short to need buckets, so this one makes its own.
test "large batches with shared prefixes sort as they do by comparison" {
  var rng = random.new(1)
  count = each(25, 300, 5000)
  alphabet = each(2, 256)
  prefix = List.filled(each(0, 6, 15, 28, 70), u8(255))
  texts = List.filled_by(count, _ => {
    prefix + List.filled_by(rng.below(12), _ => u8(rng.below(alphabet)))
  })

  expect sorted_by_buckets(texts) == sorted_by_comparing(texts)
}

test "strings that leave a long one at any point, on either side, are told apart" {
  var rng = random.new(each(u64(1), 2, 3))
  texts = [List.filled(80, u8(1))] + List.filled_by(600, _ => {
    List.filled(rng.below(90), u8(1)) + List.filled_by(rng.below(3), _ => u8(rng.below(3)))
  })

  expect sorted_by_buckets(texts) == sorted_by_comparing(texts)
}

test "long runs are sorted, with short ones before, between and after them" {
  set_time_limit(120s)

  var rng = random.new(1)
  texts = List.filled_by(4 * long_run, _ => {
    noise = List.filled_by(rng.below(4), _ => u8(rng.below(256)))
    match rng.below(10) {
      0 => noise
      1..=3 => List.filled(10, u8(50))
      4..=6 => List.filled(45, u8(100)) + noise
      else => List.filled(12, u8(200)) + noise
    }
  })

  expect sorted_by_buckets(texts) == sorted_by_comparing(texts)
}
