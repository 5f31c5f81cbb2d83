import discrim { BadReference, Discriminator, Key, Mismatch }

const digit: Discriminator = :small(10)

unique type Ticket { seat: Int }
type NoKey { value: Int }

test "values with equal keys keep their input order" {
  expect digit.sort([31, 20, 11, 40, 21], n => :int(n % 10)) == [20, 40, 31, 11, 21]
  expect digit.group([31, 20, 11, 40, 21], n => :int(n % 10)) == [[20, 40], [31, 11, 21]]
}

test "deduplication keeps the first value, and returns values in the order of their keys" {
  expect digit.deduplicate([31, 20, 11, 40, 21], n => :int(n % 10)) == [20, 31]
}

test "ranks have no gaps" {
  expect digit.ranks([9, 2, 9, 5], n => :int(n)) == [2, 0, 2, 1]
}

test "an empty batch has no groups" { expect digit.group(List<Int>(), n => :int(n)).is_empty() }

test "a variant may have more cases than a byte can count" {
  many: Discriminator = :variant(List.filled(300, digit))
  expect many.sort([299, 256, 1, 255, 0], n => :case(n, :int(0))) == [0, 1, 255, 256, 299]
}

test "values that can't be copied are moved" {
  tickets: List<Ticket> = [Ticket { seat: 2 }, Ticket { seat: 1 }]
  expect digit.sort(tickets, ticket => :int(ticket.seat)).map(ticket => ticket.seat) == [1, 2]
}

test "each value is presented once, in input order" {
  var seen = List<Int>()
  _ = digit.sort([3, 1, 2], n => {
    seen.push(n)
    :int(n)
  })

  expect seen == [3, 1, 2]
}

test "the first key that doesn't fit is named" {
  expect digit.sort([1, 2, 10, 11], n => :int(n)) fails Mismatch { position: 2, .. }
  expect digit.sort([-1], n => :int(n)) fails Mismatch { position: 0, .. }
}

test "a failure to present a key reaches the caller" {
  expect digit.sort([1, 2], n => if n == 2 {
    fail NoKey { value: n }
  } else {
    :int(n)
  }) fails NoKey { value: 2 }
}

test "values may be borrowed" {
  words = "to be or not to be".words().list()
  expect Discriminator.text.deduplicate(words, word => :text(word)) == ["be", "not", "or", "to"]
}

test "failures say what's wrong" {
  mismatch = Mismatch { position: 2, expected: "a text", found: "a list" }
  expect Discriminator.text.ranks([0], _ => :list([])) fails Mismatch { found: "a list", .. }
  expect "{mismatch}" == "key 2 doesn't fit its discriminator: expected a text, but found a list"
  expect "{BadReference.unknown("t")}"
    == "the discriminator refers to t outside any definition of it"
  expect "{BadReference.circular("t")}" == "the discriminator defines t as itself"
}

// Generated discriminators and keys seldom fit each other, and their bounds may be 0 or negative.
test "sorting and comparing refuse the same input" (shape: Discriminator, key: Key) {
  is_ranked = (shape.ranks([key], each => each) == [0]) catch _ { false }
  is_compared = (shape.compare(key, key) == :equal) catch _ { false }
  expect is_ranked == is_compared
}

test "a discriminator that no key fits still accepts an empty batch" {
  cases: List<(Discriminator, Key)> = [
    (:small(0), :int(0)),
    (:small(-1), :int(-1)),
    (:variant([]), :case(0, :nothing)),
  ]

  for (shape, key) in cases {
    expect shape.ranks(List<Key>(), own => own).is_empty()
    expect shape.class_numbers(List<Key>(), own => own).is_empty()
    expect shape.ranks([key], own => own) fails Mismatch { position: 0, .. }
    expect shape.class_numbers([key], own => own) fails Mismatch { position: 0, .. }
  }
}

test "a batch names a key's first misfit, and a comparison names the outermost" {
  shape: Discriminator = :tuple([:list(:int), :int])
  good: Key = :tuple([:list([]), :int(1)])
  bad: Key = :tuple([:list([:text("a")]), :nothing])
  expect shape.ranks([good, bad], key => key) fails Mismatch { position: 1, found: "a text", .. }
  expect shape.class_numbers([good, bad], key => key) fails Mismatch {
    position: 1,
    found: "a text",
    ..,
  }

  expect shape.compare(good, bad) fails Mismatch { position: 1, found: "nothing", .. }
  expect shape.compare(bad, :nothing) fails Mismatch { position: 0, .. }
}

test "a bad reference is refused before any key is presented" {
  shape: Discriminator = :tuple([:int, :again("t")])
  var seen = List<Int>()
  expect shape.ranks([1, 2], n => noted(edit seen, n)) fails BadReference.unknown("t")
  expect shape.class_numbers([1, 2], n => noted(edit seen, n)) fails BadReference.unknown("t")
  expect seen.is_empty()
}

fn noted(edit seen: List<Int>, number: Int) -> Key {
  seen.push(number)
  :tuple([:int(number), :nothing])
}
