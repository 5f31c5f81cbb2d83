import discrim { Discriminator, Key, Mismatch }

test "any ints sort by value" (numbers: List<Int>) {
  expect Discriminator.int.sort(numbers, n => :int(n)) == numbers.sorted()
}

test "ints on both sides of each power of two sort by value" {
  var numbers: List<Int> = [Int.max_value(), Int.min_value()]
  for bit in 0..63 {
    power = 1 << bit
    numbers.extend([power + 1, power, power - 1, 1 - power, -power, -1 - power])
  }

  expect Discriminator.int.sort(numbers, n => :int(n)) == numbers.sorted()
}

test "a text never runs into the field after it" (pairs: List<(Text, Text)>) {
  two_texts: Discriminator = :tuple([:text, :text])
  all = pairs + [("ab", "c"), ("a", "bc"), ("a\u{0}", ""), ("a", "\u{0}")]
  expect two_texts.sort(all, ((a, b)) => :tuple([:text(a), :text(b)])) == all.sorted()
}

test "an int isn't a text" {
  expect Discriminator.text.ranks([1], n => :int(n)) fails Mismatch { expected: "a text", .. }
  expect Discriminator.int.ranks(["1"], s => :text(s)) fails Mismatch { expected: "an int", .. }
}

test "an ignored field makes no difference, whatever it holds" (a: Key, b: Key) {
  shape: Discriminator = :tuple([:ignored, :int])
  keys: List<Key> = [:tuple([a, :int(1)]), :tuple([b, :int(0)]), :tuple([b, :int(1)])]
  expect shape.ranks(keys, key => key) == [1, 0, 1]
  expect shape.compare(keys[0], keys[2]) == :equal
}

test "an optional is a variant whose first case holds nothing" {
  shape: Discriminator = :variant([:ignored, :int])
  ages: List<Int?> = [3, none, -1, none]
  expect shape.ranks(ages, age => if age is some(n) {
    :case(1, :int(n))
  } else {
    :case(0, :nothing)
  }) == [2, 0, 1, 0]

  expect shape.ranks([1], tag => :case(tag, :nothing)) fails Mismatch { found: "nothing", .. }
}

test "texts of every size differ wherever their bytes do" {
  var texts = List<Text>()
  for size in 0..140 {
    for at in 0..size by 1 + size / 20 { texts.push("{"m".repeat(at)}é{"m".repeat(size - at)}") }
    texts.push("m".repeat(size))
  }

  expect Discriminator.text.sort(texts, text => :text(text)) == texts.sorted()
}
