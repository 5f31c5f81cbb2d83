// What it means to sort byte strings stably, and where that puts each one.

import ./places { Place, index_of, is_first, is_order }

// Whether the bounds rise, within this many bytes.
pub spec fn are_bounds(bounds: [Size], size: Int) -> Bool {
  bounds.size > 0 and every late in 0..bounds.size {
    bounds[late] <= size and every early in 0..late { bounds[early] <= bounds[late] }
  }
}

// The strings between each bound and the next.
pub spec fn strings_of(bytes: [u8], bounds: [Size]) -> [[u8]] {
  claim result.size == max(bounds.size - 1, 0)
  claim every at in 0..result.size {
    if bounds[at] <= bounds[at + 1] <= bytes.size {
      result[at] == bytes[bounds[at]..bounds[at + 1]]
    }
  }

  range_list(0, bounds.size - 1).map(at => {
    if bounds[at] <= bounds[at + 1] <= bytes.size { bytes[bounds[at]..bounds[at + 1]] } else { [] }
  })
}

// Whether the places are a stable sort of the strings, and mark just the first of each group.
pub spec fn are_sorted(places: [Place], strings: [[u8]]) -> Bool {
  places.size == strings.size
    and is_order(places)
    and (places.size == 0 or is_first(places[0]))
    and every at in 1..places.size {
      if is_first(places[at]) {
        strings[index_of(places[at - 1])].less(strings[index_of(places[at])])
      } else {
        strings[index_of(places[at - 1])] == strings[index_of(places[at])]
          and index_of(places[at - 1]) < index_of(places[at])
      }
    }
}

// Where a string's group begins once they're all sorted.
pub spec fn group_start(strings: [[u8]], index: Int) -> Int {
  opaque

  require 0 <= index < strings.size
  claim result >= 0

  strings.count(other => other.less(strings[index]))
}

// Where a string itself belongs.
pub spec fn position(strings: [[u8]], index: Int) -> Int {
  opaque

  require 0 <= index < strings.size
  claim result >= group_start(strings, index)

  group_start(strings, index) + strings[..index].count(other => other == strings[index])
}

// Whether a place is the one that belongs at a position.
pub spec fn is_placed(strings: [[u8]], place: Place, at: Int) -> Bool {
  index_of(place) < strings.size
    and position(strings, index_of(place)) == at
    and is_first(place) == (group_start(strings, index_of(place)) == at)
}

proof fn counts_itself(strings: [[u8]], index: Int, end: Int) {
  require 0 <= index < end <= strings.size
  claim strings[..index].count(other => other == strings[index])
    < strings[..end].count(other => other == strings[index])

  if index + 1 < end { counts_itself(strings, index, end - 1) }
}

pub proof fn positions_follow_strings(strings: [[u8]], i: Int, j: Int) {
  require 0 <= i < strings.size, 0 <= j < strings.size
  claim if strings[i].less(strings[j]) { position(strings, i) < group_start(strings, j) }
  claim if strings[i] == strings[j] { group_start(strings, i) == group_start(strings, j) }
  claim if strings[i] == strings[j] and i < j { position(strings, i) < position(strings, j) }

  counts_itself(strings, i, strings.size)
  if i < j { counts_itself(strings, i, j) }
}

pub proof fn positions_differ(strings: [[u8]], i: Int, j: Int) {
  require 0 <= i < strings.size, 0 <= j < strings.size, i != j
  claim position(strings, i) != position(strings, j)

  positions_follow_strings(strings, i, j)
  positions_follow_strings(strings, j, i)
}

pub proof fn placed_is_sorted(strings: [[u8]], places: [Place]) {
  require places.size == strings.size,
    every at in 0..places.size { is_placed(strings, places[at], at) }
  claim are_sorted(places, strings)

  prove every at in 1..places.size {
    if is_first(places[at]) {
      strings[index_of(places[at - 1])].less(strings[index_of(places[at])])
    } else {
      strings[index_of(places[at - 1])] == strings[index_of(places[at])]
        and index_of(places[at - 1]) < index_of(places[at])
    }
  } by {
    (i, j) = (index_of(places[at - 1]), index_of(places[at]))
    positions_follow_strings(strings, i, j)
    positions_follow_strings(strings, j, i)
  }
}
