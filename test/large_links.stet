// Merges tables of a million nodes, whose chains are far too long to recurse over or to write out.
// Each call has to give the right answer in under ten seconds.

import discrim { Cycle, Discriminator, Key }
import ./support/terms { minus, node, node_cases, num, sum, variable }
import ./support/verify { verify }

const million = 1_000_000
const time_limit = 10s
const x: Key = variable("x")

// Checks that each value's class is half its position.
fn verify_pairs(name: Str, shape: Discriminator, key_at: fn(Int) -> Key) {
  positions = List.filled_by(million, at => at)
  halves = positions.map(at => at / 2)
  evens = positions.filter(at => at % 2 == 0)
  verify(
    "{name}, numbered",
    () => shape.class_numbers(positions, at => key_at(at)) == halves,
    time_limit,
  )
  verify("{name}, grouped", () => {
    shape.classes(positions, at => key_at(at)) == evens.map(at => [at, at + 1].list())
  }, time_limit)

  verify("{name}, compacted", () => {
    compacted = shape.compact(positions, at => key_at(at))
    compacted.kept == evens and compacted.numbers == halves
  }, time_limit)
}

fn main() {
  for unused in [0, 1000] {
    shape: Discriminator =
      :variant((copy node_cases) + List.filled(unused, Discriminator.bag(:link)))
    verify_pairs("links to earlier nodes, {unused} unused cases", shape, at => {
      if at < 2 { x } else { minus(at - 2, at - 2) }
    })

    verify_pairs("links to later nodes, {unused} unused cases", shape, at => {
      if at >= million - 2 { x } else { minus(at + 2, at + 2) }
    })
  }

  verify_pairs(
    "a longer chain past a limit",
    :variant([:int, :text, :limit(1, :list(:link))]),
    at => {
      if at < 2 { x } else { sum([at - 2, at - 1]) }
    },
  )

  positions = List.filled_by(million, at => at)
  verify("a ring, refused by all three calls", () => {
    nexts = positions.map(at => (at + 1) % million)
    var named = List<Int>()
    _ = node.class_numbers(nexts, next => sum([next])) catch Cycle(e) { named.push(e.position) }
    _ = node.classes(nexts, next => sum([next])) catch Cycle(e) { named.push(e.position) }
    _ = node.compact(nexts, next => sum([next])) catch Cycle(e) { named.push(e.position) }
    named == [0, 0, 0]
  }, time_limit)

  verify("bags of a million links", () => {
    bags = [positions, positions[1..].list(), positions.reversed()]
    numbers = node.class_numbers(List.filled_by(million + 3, at => at), at => {
      if at < million { num(at) } else { sum(bags[at - million]) }
    })

    numbers == positions + [million, million + 1, million]
  }, time_limit)

  verify("links under half a million bags", () => {
    shape: Discriminator = :recursive("t", :variant([:int, :link, :bag(:again("t"))]))
    shape.class_numbers([0, 1, 2, 3, 4, 5], at => {
      if at >= 3 { return :case(0, :int(at % 2)) }
      var key: Key = :case(1, :link(at + 3))
      for _ in 0..million / 2 { key = :case(2, :list([key, :case(1, :link(3))])) }
      key
    }) == [0, 1, 0, 2, 3, 2]
  }, time_limit)
}
