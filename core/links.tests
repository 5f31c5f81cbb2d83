import random

fn links_of(lists: [List<Size>]) -> Links {
  var links = Links {}
  for targets in lists {
    links.targets.extend(targets)
    links.bounds.push(links.targets.size)
  }

  links
}

// Returns where the chains of exactly `length` links from a value end.
fn ends_of_chains(lists: [List<Size>], start: Size, length: Int) -> List<Size> {
  var ends: List<Size> = [start]
  for _ in 0..length { ends = Set.of(ends.flat_map(at => lists[at])).keys() }
  ends
}

test "a value's height is its longest chain, whichever way the links point" {
  expect links_of([[3, 1], [2, 2], [3], [], [0, 3]]).heights() == [3, 2, 1, 0, 4]
  expect links_of([]).heights().is_empty()
}

test "links that are cut are left out, and the others stay with their values" {
  expect links_of([[3, 1], [2, 2], [], [0]]).without([0, 2, 3]) == links_of([[1], [], [], [0]])
}

test "the lowest position on a cycle may be on one that's met later" {
  expect links_of([[3], [2, 0], [1], [3]]).heights() fails Cycle { position: 1 }

  // The search has left 3 by the time that 1 links to it.
  expect links_of([[2], [3], [3, 1], [2]]).heights() fails Cycle { position: 1 }
}

test "heights and cycles are those found by following every chain" (seed: u32) {
  var rng = random.new(seed)
  for count in 1..10 {
    lists = List.filled_by(
      count,
      _ => List.filled_by(rng.below(1 + rng.below(4)), _ => Size(rng.below(count))),
    )
    lengths = List.filled_by(count, at => at + 1)
    on_cycle =
      List.filled_by(count, at => lengths.any(length => ends_of_chains(lists, at, length).has(at)))
    if on_cycle.find(true) is some(lowest) {
      var named = -1
      _ = links_of(lists).heights() catch e { named = e.position }
      expect named == lowest
    } else {
      for at, height in links_of(lists).heights() {
        expect height == lengths.count(length => not ends_of_chains(lists, at, length).is_empty())
      }
    }
  }
}
