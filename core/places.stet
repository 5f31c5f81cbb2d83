// The result of a sort is a list of places, one for each key, in the order of the keys.

// A key's index in its batch, and whether it's the first of those that are equal to it. It's a
// plain word, so that a sort can leave its result in the list that it sorted.
pub type Place = u64

pub inline fn place_of(index: u64, starts_group: Bool) -> Place {
  claim is_first(result) == starts_group
  claim if index < 1 << 63 { index_of(result) == index }

  (index <<% 1) | u64(Int(starts_group))
}

pub inline fn index_of(place: Place) -> Int { Int(place >> 1) }

pub inline fn is_first(place: Place) -> Bool { (place & 1) == 1 }

// Whether the places name different values of their batch, and so name every one of them.
pub spec fn is_order(places: [Place]) -> Bool {
  (every at in 0..places.size { index_of(places[at]) < places.size })
    and every late in 0..places.size {
      every early in 0..late { index_of(places[early]) != index_of(places[late]) }
    }
}

// Whether the places put each of `count` values in one group, and keep input order within each.
pub spec fn is_grouping(places: [Place], count: Int) -> Bool {
  places.size == count
    and is_order(places)
    and (count == 0 or is_first(places[0]))
    and every at in 1..count {
      is_first(places[at]) or index_of(places[at - 1]) < index_of(places[at])
    }
}

pub proof fn order_has_every_index(places: [Place]) {
  require is_order(places)
  claim every index in 0..places.size {
    any at in 0..places.size { index_of(places[at]) == index }
  }

  pigeonhole_in_range(places, place => index_of(place), 0, places.size)
}

pub proof fn first_value_starts_a_group(places: [Place]) {
  require is_grouping(places, places.size)
  claim places.size == 0
    or any first in places.filter(place => is_first(place)) { index_of(first) == 0 }

  order_has_every_index(places)
}

// The number of the group that the place at `at` is in, counting from 0.
pub spec fn group_at(places: [Place], at: Int) -> Int {
  require 0 <= at < places.size

  places[..at + 1].count(place => is_first(place)) - 1
}

pub proof fn group_numbers_have_no_gaps(places: [Place], numbers: [Int]) {
  require is_grouping(places, numbers.size)
  require every at in 0..places.size { numbers[index_of(places[at])] == group_at(places, at) }
  claim every number in numbers {
    0 <= number < numbers.size and (number == 0 or numbers.has(number - 1))
  }

  order_has_every_index(places)
  prove every at in 0..places.size {
    0 <= group_at(places, at) <= at
      and (group_at(places, at) == 0 or numbers.has(group_at(places, at) - 1))
  }
}

// Where each group from `at` on begins, and then where the last one ends.
pub spec fn group_edges(places: [Place], at: Int) -> [Int] {
  require 0 <= at <= places.size
  decreases places.size - at
  claim result.size > 0, every edge in result { at <= edge <= places.size }

  if at == places.size { return [at] }
  if is_first(places[at]) {
    [at] + group_edges(places, at + 1)
  } else {
    group_edges(places, at + 1)
  }
}
