import discrim { Discriminator, Key, Mismatch }

const digit: Discriminator = :small(10)
const digit_pair: Discriminator = :tuple([digit, digit])
const digit_or_pair: Discriminator = :variant([digit, digit_pair])

fn pair(a: Int, b: Int) -> Key { :tuple([:int(a), :int(b)]) }

test "small integers compare by value" {
  expect digit.compare(:int(0), :int(9)) == :less
  expect digit.compare(:int(4), :int(4)) == :equal
  expect digit.compare(:int(5), :int(4)) == :greater
}

test "the first field that differs decides between tuples" {
  expect digit_pair.compare(pair(1, 9), pair(2, 0)) == :less
  expect digit_pair.compare(pair(1, 9), pair(1, 8)) == :greater
  expect digit_pair.compare(pair(1, 9), pair(1, 9)) == :equal
}

test "variants compare by case, and then by payload" {
  expect digit_or_pair.compare(:case(0, :int(9)), :case(1, pair(0, 0))) == :less
  expect digit_or_pair.compare(:case(1, pair(0, 1)), :case(1, pair(0, 0))) == :greater
}

test "a key that doesn't fit is refused, even if an earlier field has decided" {
  expect digit_pair.compare(pair(1, 1), pair(2, 10)) fails Mismatch {
    position: 1,
    expected: "an int in 0..10",
    found: "the int 10",
  }

  expect digit.compare(:int(-1), :int(0)) fails Mismatch {
    position: 0,
    expected: "an int in 0..10",
    found: "the int -1",
  }

  expect digit_pair.compare(:tuple([:int(1)]), pair(1, 1)) fails Mismatch {
    position: 0,
    expected: "a tuple of 2",
    found: "a tuple of 1",
  }

  expect digit_or_pair.compare(:case(0, :int(1)), :case(2, :int(1))) fails Mismatch {
    position: 1,
    expected: "a case in 0..2",
    found: "case 2",
  }
}
