// Links have no order, so the calls that sort or compare refuse them.

import discrim { Discriminator, Key, Mismatch }
import ./samples { wrapped_key, wrapped_shape }
import ../test/support/terms { nine_nodes, node, num, sum, variable }

test "the calls that need an order refuse the first key with a link" {
  expect node.sort(nine_nodes(), key => key) fails Mismatch { position: 2, .. }
  expect node.group(nine_nodes(), key => key) fails Mismatch { position: 2, .. }
  expect node.deduplicate(nine_nodes(), key => key) fails Mismatch { position: 2, .. }
  expect node.ranks(nine_nodes(), key => key) fails Mismatch { position: 2, .. }
  expect node.compare(num(1), sum([0])) fails Mismatch { position: 1, .. }
}

test "the refusal says that links need a merging call, whatever was expected" {
  depth = each(0, 1, 32, 33)
  shape =
    wrapped_shape(each(Discriminator.link, Discriminator.int, Discriminator.text, node), depth)
  key = wrapped_key(:link(0), depth)
  var messages = List<Text>()
  _ = shape.ranks([key], own => own) catch Mismatch(e) { messages.push("{e}") }
  _ = shape.compare(key, key) catch Mismatch(e) { messages.push("{e}") }
  expect messages.count(message => message.contains("links need a merging call")) == 2
}

test "a discriminator with links has an order if no key uses one" {
  expect node.ranks([variable("x"), num(1), sum([])], key => key) == [1, 0, 2]
  expect node.compare(sum([]), num(1)) == :greater
}

test "an ignored link has no need of a merging call" {
  shape: Discriminator = :tuple([:int, :ignored])
  expect shape.ranks([0, 99], at => :tuple([:int(5), :link(at)])) == [0, 0]
  expect Discriminator.ignored.compare(:link(0), :link(99)) == :equal
}

test "a link is a misfit in its turn, unless the call merges" {
  link_first: Discriminator = :tuple([:link, :int])
  keys: List<Key> = [:tuple([:link(0), :text("a")])]
  expect link_first.ranks(keys, key => key) fails Mismatch {
    found: "a link (links need a merging call)",
    ..,
  }

  expect link_first.class_numbers(keys, key => key) fails Mismatch {
    expected: "an int",
    found: "a text",
    ..,
  }

  link_last: Discriminator = :tuple([:int, :link])
  swapped: List<Key> = [:tuple([:text("a"), :link(0)])]
  expect link_last.ranks(swapped, key => key) fails Mismatch {
    expected: "an int",
    found: "a text",
    ..,
  }

  expect link_last.class_numbers(swapped, key => key) fails Mismatch {
    expected: "an int",
    found: "a text",
    ..,
  }
}
