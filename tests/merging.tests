import discrim { Cycle, Discriminator, Key, Mismatch }
import ./refusals { all_refuse, cycle_at, merging_calls, misfit }
import ./samples { positions }
import ../test/support/terms { minus, nine_nodes, node, num, sum }

unique type Ticket { seat: Int }
type NoKey { position: Int }

test "equal nodes share a number, wherever their operands are" {
  expect node.class_numbers(nine_nodes(), key => key) == [0, 1, 2, 0, 2, 3, 3, 4, 5]
}

test "grouping and compacting follow the numbers" {
  keys = nine_nodes()
  expect node.classes(positions(keys), at => keys[at]) == [[0, 3], [1], [2, 4], [5, 6], [7], [8]]

  compacted = node.compact(positions(keys), at => keys[at])
  expect compacted.kept == [0, 1, 2, 5, 7, 8]
  expect compacted.numbers == [0, 1, 2, 0, 2, 3, 3, 4, 5]
}

test "values may be borrowed, or impossible to copy" {
  words = "to be or not to be".words().list()
  expect Discriminator.text.compact(words, word => :text(word)).kept == ["to", "be", "or", "not"]
  expect Discriminator.text.classes(words, word => :text(word))[1] == ["be", "be"]

  seats = [2, 1, 2]
  kept = Discriminator.int.compact(seats.map(seat => Ticket { seat }), own => :int(own.seat)).kept
  expect kept.map(ticket => ticket.seat) == [2, 1]
  classes = Discriminator.int.classes(seats.map(seat => Ticket { seat }), own => :int(own.seat))
  expect classes.map(class => class.size) == [2, 1]
}

test "links may point to later values" {
  keys = [minus(1, 2), sum([3, 4]), sum([4, 3]), num(7), sum([]), minus(2, 2)]
  expect node.class_numbers(keys, key => key) == [0, 1, 1, 2, 3, 0]
}

test "without links, the classes are the groups in order of arrival" {
  (tea, jam) = (Key.text("tea"), Key.text("jam"))
  keys: List<Key> = [:list([tea]), :list([tea, jam]), :list([]), :list([jam, tea]), :list([tea])]
  bag: Discriminator = :bag(:text)
  expect bag.class_numbers(keys, key => key) == [0, 1, 2, 1, 0]
  expect Discriminator.descending(bag).class_numbers(keys, key => key) == [0, 1, 2, 1, 0]
  expect bag.ranks(keys, key => key) == [2, 1, 0, 1, 2]
}

test "an empty batch has no classes" {
  expect node.class_numbers(List<Key>(), key => key).is_empty()
  expect node.classes(List<Key>(), key => key).is_empty()
  compacted = node.compact(List<Key>(), key => key)
  expect compacted.kept.is_empty() and compacted.numbers.is_empty()
}

fn to(target: Int) -> Key { :case(1, :link(target)) }

fn braces(take keys: List<Key>) -> Key { :case(2, :list(keys)) }

test "links may be reversed, and lie in nested bags" {
  shape: Discriminator = :recursive("t", :variant([:int, :descending(:link), :bag(:again("t"))]))
  keys = [
    num(4),
    to(0),
    num(4),
    braces([to(0), braces([to(1), num(4)])]),
    braces([braces([num(4), to(5)]), to(2)]),
    to(2),
  ]
  expect shape.class_numbers(keys, key => key) == [0, 1, 0, 2, 2, 1]
}

test "a cycle is refused by the lowest position that lies on one" {
  expect node.class_numbers([sum([0])], key => key) fails Cycle { position: 0 }
  expect "{Cycle { position: 0 }}" == "key 0 lies on a cycle of links"
  expect all_refuse(merging_calls, node, [sum([0])], cycle_at(0))
  expect all_refuse(merging_calls, node, [sum([3]), num(1), minus(1, 3), sum([2])], cycle_at(2))
  expect all_refuse(merging_calls, node, [sum([3]), sum([2, 0]), sum([1]), sum([3])], cycle_at(1))
}

test "a link outside the batch is a misfit, which stops the call and comes before a cycle" {
  outside = each(3, -1, Int.min_value(), Int.max_value())
  var seen = List<Int>()
  expect node.class_numbers([0, outside, -1], target => {
    seen.push(target)
    sum([target])
  }) fails Mismatch { position: 1, expected: "a link in 0..3", .. }

  expect seen == [0, outside]
}

test "an int doesn't fit a link, nor a link an int" {
  expect all_refuse(merging_calls, :link, [:int(0)], misfit(0, "a link in 0..1", "the int 0"))
  expect all_refuse(merging_calls, :int, [:link(0)], misfit(0, "an int", "a link to 0"))
}

test "the first part that doesn't fit is named" {
  expect all_refuse(
    merging_calls,
    node,
    [num(1), minus(5, 6)],
    misfit(1, "a link in 0..2", "a link to 5"),
  )
  expect all_refuse(
    merging_calls,
    node,
    [num(1), sum([0, 6, 5])],
    misfit(1, "a link in 0..2", "a link to 6"),
  )
}

test "an ignored link is never checked or followed" {
  shape: Discriminator = :tuple([:int, :ignored])
  expect shape.class_numbers([0, 99], at => :tuple([:int(5), :link(at)])) == [0, 0]
}

test "a bad reference comes first, even for an empty batch" {
  shape: Discriminator = :tuple([:link, :again("t")])
  expect all_refuse(merging_calls, shape, [], :bad_reference(:unknown("t")))
  expect all_refuse(merging_calls, shape, [:nothing], :bad_reference(:unknown("t")))
}

test "keys are presented once each, in input order, up to the first that fails" {
  keys = [sum([2]), sum([0]), num(1), sum([1])]
  var seen = List<Int>()
  _ = node.class_numbers([0, 1, 2, 3], at => {
    seen.push(at)
    keys[at]
  })

  expect node.class_numbers([0, 1, 2, 3], at => {
    seen.push(at)
    if at == 1 { fail NoKey { position: at } }
    sum([at])
  }) fails NoKey { position: 1 }

  expect seen == [0, 1, 2, 3, 0, 1]
}
