// The result of a sort is a list of places, one for each key, in the order of the keys.

// A key's index in its batch, and whether it's the first of those that are equal to it. It's a
// plain word, so that a sort can leave its result in the list that it sorted.
pub type Place = u64

pub inline fn place_of(index: u64, is_first: Bool) -> Place { (index <<% 1) | u64(Int(is_first)) }

pub inline fn index_of(place: Place) -> Int { Int(place >> 1) }

pub inline fn is_first(place: Place) -> Bool { (place & 1) == 1 }

// Whether the places name different values of their batch, and so name every one of them.
pub spec fn is_order(places: [Place]) -> Bool {
  (every at in 0..places.size { index_of(places[at]) < places.size })
    and every late in 0..places.size {
      every early in 0..late { index_of(places[early]) != index_of(places[late]) }
    }
}

// Whether the places put each of `count` values in one group, and keep input order within each.
pub spec fn is_grouping(places: [Place], count: Int) -> Bool {
  places.size == count
    and is_order(places)
    and (count == 0 or is_first(places[0]))
    and every at in 1..count {
      is_first(places[at]) or index_of(places[at - 1]) < index_of(places[at])
    }
}

pub proof fn order_has_every_index(places: [Place]) {
  require is_order(places)
  claim every index in 0..places.size {
    any at in 0..places.size { index_of(places[at]) == index }
  }

  pigeonhole_in_range(places, place => index_of(place), 0, places.size)
}

// The number of the group that the place at `at` is in, counting from 0.
pub spec fn group_at(places: [Place], at: Int) -> Int {
  require 0 <= at < places.size

  places[..at + 1].count(place => is_first(place)) - 1
}

// Where each group from `at` on begins, and then where the last one ends.
pub spec fn group_edges(places: [Place], at: Int) -> [Int] {
  require 0 <= at <= places.size
  decreases places.size - at
  claim result.size > 0, every edge in result { at <= edge <= places.size }

  if at == places.size { return [at] }
  if is_first(places[at]) {
    [at] + group_edges(places, at + 1)
  } else {
    group_edges(places, at + 1)
  }
}
