import discrim { BadReference, Discriminator, Key }
import ../test/support/keys { ints }
import ./samples { Sample, positions, sample }

test "descending reverses the groups, and not the values in them" (seed: u32) {
  Sample { shape, keys } = sample(seed)
  groups = shape.group(positions(keys), at => keys[at])
  expect Discriminator.descending(shape).group(positions(keys), at => keys[at]) == groups.reversed()
}

test "one field can descend while another ascends" {
  shape: Discriminator = :tuple([:descending(:text), :int])
  sorted = shape.sort([("a", 1), ("ab", 2), ("", 0), ("ab", 1)], ((name, n)) => :tuple([
    :text(name),
    :int(n),
  ]))
  expect sorted == [("ab", 1), ("ab", 2), ("a", 1), ("", 0)]
}

test "a descending bag isn't a bag of descending elements" {
  keys = [ints([1, 9]), ints([2, 3]), ints([])]
  expect Discriminator.descending(:bag(:int)).ranks(keys, key => key) == [1, 0, 2]
  expect Discriminator.bag(:descending(:int)).ranks(keys, key => key) == [1, 2, 0]
}

test "a name that's defined as its own reverse is refused" {
  circle: Discriminator = :recursive("a", :descending(:again("a")))
  expect circle.compare(:nothing, :nothing) fails BadReference.circular("a")
}
