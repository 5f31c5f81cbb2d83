// Moves a batch's values to their places. They're swapped within their own list, since a value may
// be large, or impossible to copy.

import ./marks { is_marked, marks_below }
import ./places {
  Place, group_at, group_edges, index_of, is_first, is_grouping, is_order, order_has_every_index,
  place_of,
}

const tiny_batch = 256

// A batch up to this size is taken to be in the processor's cache.
const cached_batch = 4096

// How many cycles a larger batch follows at once, so that their waits for memory overlap.
const walker_count = 32

// A place has this bit set once the value that was there has been picked up.
const visited: u64 = 1 << 63

// Whether each of the values is the one of `given` that its place names.
spec fn is_arranged<T: Exact>(values: [T], given: [T], places: [Place]) -> Bool {
  require values.size == given.size == places.size, is_order(places)

  every at in 0..places.size { identical(values[at], given[index_of(places[at])]) }
}

// Whether each group has the values of `given` that the places between two edges name.
spec fn are_groups<T: Exact>(groups: [List<T>], given: [T], places: [Place], edges: [Int]) -> Bool {
  require is_order(places), every edge in edges { 0 <= edge <= places.size }

  given.size == places.size and groups.size == edges.size - 1 and every number in 0..groups.size {
    groups[number].size == edges[number + 1] - edges[number] and every k in 0..groups[number].size {
      identical(groups[number][k], given[index_of(places[edges[number] + k])])
    }
  }
}

// Whether the places are those of `given`, apart from having been visited.
spec fn is_copy_of(places: [Place], given: [Place]) -> Bool {
  places.size == given.size
    and every at in 0..given.size { places[at] == given[at] or places[at] == given[at] + visited }
}

// Puts the values in the order of the places. Only the places' `is_first` is kept.
pub fn in_order<T: Any>(edit values: [T], edit places: [Place]) {
  require values.size == places.size
  claim if is_order(old places) {
    is_arranged(values, old values, old places)
      and every at in 0..places.size { is_first(places[at]) == is_first((old places)[at]) }
  }

  // No value is lost or repeated, whatever the places are.
  claim is_permutation(values, old values)

  if values.size <= tiny_batch {
    fill_each_place(edit values, places)
  } else if values.size <= cached_batch {
    follow_each_cycle(edit values, edit places)
  } else {
    follow_many_cycles(edit values, edit places)
  }
}

// Returns a list for each run of equal keys.
pub fn in_groups<T>(take given: List<T>, take sorted: List<Place>) -> List<List<T>> {
  claim if is_order(old sorted) {
    are_groups(result, old given, old sorted, group_edges(old sorted, 0))
  }

  claim if is_grouping(old sorted, (old given).size) {
    is_permutation(result.flat_map(group => group), old given)
      and every group in result { group.size > 0 }
  }

  var values = given, places = sorted, groups = List<List<T>>()
  in_order(edit values, edit places)
  spec ordered = values
  groups.reserve_exact(places.count(is_first))
  for at, place in reverse places {
    spec edges = group_edges(old sorted, at)

    invariant if is_order(old sorted) {
      edges.size == groups.size + 1
        and identical(values, ordered[..edges[0]])
        and every number in 0..groups.size {
          edges[number] <= edges[number + 1]
            and identical(
              groups[groups.size - 1 - number],
              ordered[edges[number]..edges[number + 1]],
            )
        }
    }

    invariant if is_order(old sorted) {
      every group in groups { group.size > 0 }
    }

    invariant identical(values + groups.reversed().flat_map(group => group), ordered)

    if is_first(place) { groups.push(values.split_off(at)) }
  }

  groups.reverse()
  groups
}

// Returns the first value of each run of equal keys. The others are dropped in input order, which
// is likely to be their order in memory.
pub fn first_of_each_group<T>(take given: List<T>, take sorted: List<Place>) -> List<T> {
  spec wanted = (old sorted).filter(place => is_first(place))
  claim if is_order(old sorted) and (old sorted).size == (old given).size {
    result.size == wanted.size and every at in 0..wanted.size {
      index_of(wanted[at]) < (old given).size
        and identical(result[at], (old given)[index_of(wanted[at])])
    }
  }

  var values = given, places = sorted
  kept = keep_firsts(edit places)
  kept_before = marks.gather(edit values, kept)
  values.truncate(places.size)
  values.shrink_to_fit()
  renumber(edit places, kept, kept_before)
  in_order(edit values, edit places)
  values
}

// Returns the number of each value's run of equal keys, in input order.
pub fn ranks(places: [Place]) -> List<Int> {
  claim result.size == places.size
  claim if is_order(places) {
    every at in 0..places.size { result[index_of(places[at])] == group_at(places, at) }
  }

  var numbers = List.filled(places.size, 0), rank = -1
  for at, place in places {
    invariant rank == places[..at].count(each => is_first(each)) - 1

    if places.get(at + walker_count) is some(ahead) { numbers.prefetch(index_of(ahead)) }
    rank += Int(is_first(place))
    numbers[index_of(place)] = rank
  }

  numbers
}

// Whether the places name different values, which are all marked, and no other value is.
spec fn are_marked(places: [Place], kept: [u64]) -> Bool {
  marks_below(kept, 64 * kept.size) == places.size and every late in 0..places.size {
    is_marked(kept, index_of(places[late]))
      and every early in 0..late { index_of(places[early]) != index_of(places[late]) }
  }
}

// Drops the places that aren't first, and returns a mark for the index of each that's left.
inline fn keep_firsts(edit places: List<Place>) -> List<u64> {
  spec given = old places
  claim places == given.filter(place => is_first(place))
  claim if is_order(given) { are_marked(places, result) }

  var kept = List.filled(places.size.ceil_div(64), u64(0)), count = 0
  for at in 0..places.size {
    invariant 0 <= count <= at and every p in at..given.size { places[p] == given[p] }
    invariant places[..count] == given[..at].filter(each => is_first(each))
    invariant if is_order(given) {
      every p in at..given.size { not is_marked(kept, index_of(given[p])) }
    }

    place = places[at]
    marks.mark_if(edit kept, index_of(place), is_first(place))
    places[count] = place
    count += Int(is_first(place))
  }

  places.truncate(count)
  kept
}

// Gives each place the index that its value has once the marked values have been gathered.
inline fn renumber(edit places: [Place], kept: [u64], kept_before: [Int]) {
  spec is_ready = marks.are_counts(kept_before, kept)
  claim if is_ready {
    every at in 0..places.size {
      index_of(places[at]) == marks_below(kept, index_of((old places)[at]))
    }
  }

  claim if is_ready and are_marked(old places, kept) { is_order(places) }

  for edit place in places {
    place = place_of(u64(marks.new_index(kept, kept_before, index_of(place))), true)
  }
}

// Fills the places from the first on, and keeps track of the value that each swap pushes aside.
// That takes no branch that depends on the order.
inline fn fill_each_place<T: Any>(edit values: [T], places: [Place]) {
  require values.size == places.size <= tiny_batch
  claim if is_order(places) { is_arranged(values, old values, places) }
  claim is_permutation(values, old values)

  var sources = [u8(0); tiny_batch], targets = [u8(0); tiny_batch]
  for at, place in places {
    sources[at] = u8(index_of(place))
    targets[index_of(place)] = u8(at)
  }

  proof if is_order(places) { order_has_every_index(places) }
  for at in 0..values.size {
    invariant if is_order(places) {
      every p in at..values.size {
        at <= sources[p] < values.size
          and at <= targets[p] < values.size
          and targets[sources[p]] == p
          and sources[targets[p]] == p
      }
    }

    invariant if is_order(places) {
      every p in 0..values.size {
        identical(
          values[if p < at { p } else { Int(sources[p]) }],
          (old values)[index_of(places[p])],
        )
      }
    }

    (source, target) = (sources[at], targets[at])
    values.swap(at, source)
    targets[source] = target
    sources[target] = source
  }
}

// Each swap brings a value to its place, and passes the one that began the cycle further along.
inline fn follow_each_cycle<T: Any>(edit values: [T], edit places: [Place]) {
  require values.size == places.size
  spec given = old values
  spec order = old places
  claim if is_order(order) {
    is_arranged(values, given, order) and is_copy_of(places, order)
  }

  claim is_permutation(values, given)

  for start in 0..values.size {
    invariant if is_order(order) {
      every p in 0..values.size {
        if places[p] >= visited {
          identical(values[p], given[index_of(order[p])])
        } else {
          p >= start and identical(values[p], given[p]) and places[index_of(order[p])] < visited
        }
      }
    }

    var at = start
    while places[at] < visited {
      invariant if is_order(order) { is_copy_of(places, order) }
      invariant if is_order(order) {
        at == start or places[start] >= visited and places[at] < visited
      }

      invariant if is_order(order) {
        every p in 0..values.size {
          if places[p] >= visited {
            identical(values[p], given[index_of(order[p])])
          } else {
            p >= start
              and identical(values[p], given[if p == at { start } else { p }])
              and (index_of(order[p]) == start and places[at] < visited
                or index_of(order[p]) != at and places[index_of(order[p])] < visited)
          }
        }
      }

      source = index_of(places[at])
      places[at] |= visited
      if source == start { break }
      values.swap(at, source)
      at = source
    }
  }
}

// Carries the value that was at `start`. It's now at `at`, which is waiting for another.
data Walker { start: Size, at: Size, source: Size }

// Whether the walkers are at different places, and each has its value and knows what to wait for.
spec fn are_walking<T: Exact>(
  walkers: [Walker],
  values: [T],
  places: [Place],
  given: [T],
  order: [Place],
) -> Bool {
  require values.size == places.size == given.size == order.size

  every number in 0..walkers.size {
    walkers[number].start < given.size
      and walkers[number].at < given.size
      and places[walkers[number].at] >= visited
      and walkers[number].source == index_of(order[walkers[number].at])
      and identical(values[walkers[number].at], given[walkers[number].start])
      and every other in 0..number { walkers[other].at != walkers[number].at }
  }
}

// Whether the values haven't moved where no walker has been, and are right where one has left.
spec fn is_right_behind<T: Exact>(
  walkers: [Walker],
  values: [T],
  places: [Place],
  given: [T],
  order: [Place],
) -> Bool {
  require values.size == places.size == given.size == order.size, is_order(order)

  every p in 0..given.size {
    if places[p] < visited {
      identical(values[p], given[p])
    } else {
      identical(values[p], given[index_of(order[p])])
        or any number in 0..walkers.size { walkers[number].at == p }
    }
  }
}

// Like `follow_each_cycle`, but walkers take turns, and several may be on one cycle. A walker ends
// when its place is waiting for a value that a walker carries. The two trade their values, so the
// other goes on with the value that this one had.
fn follow_many_cycles<T: Any>(edit values: [T], edit places: [Place]) {
  require values.size == places.size
  spec given = old values
  spec order = old places
  claim if is_order(order) {
    is_arranged(values, given, order) and is_copy_of(places, order)
  }

  claim is_permutation(values, given)

  var walkers = List<Walker>(), unvisited = 0
  loop {
    invariant if is_order(order) { is_right_behind(walkers, values, places, given, order) }
    invariant 0 <= unvisited <= values.size and every p in 0..unvisited { places[p] >= visited }

    while walkers.size < walker_count and unvisited < values.size {
      invariant if is_order(order) { is_copy_of(places, order) }
      invariant if is_order(order) { are_walking(walkers, values, places, given, order) }
      invariant if is_order(order) { is_right_behind(walkers, values, places, given, order) }

      if places[unvisited] < visited {
        source = visit(values, edit places, unvisited)
        if source != unvisited {
          walkers.push(Walker { start: unvisited, at: unvisited, source })
        }
      }

      unvisited += 1
    }

    if walkers.is_empty() { return }
    for number in reverse 0..walkers.size {
      invariant is_permutation(values, given)
      invariant if is_order(order) { is_copy_of(places, order) }
      invariant if is_order(order) { are_walking(walkers, values, places, given, order) }
      invariant if is_order(order) { is_right_behind(walkers, values, places, given, order) }

      Walker { start, at, source } = walkers[number]
      if places[source] < visited {
        values.swap(at, source)
        walkers[number] = Walker { start, at: source, source: visit(values, edit places, source) }
      } else {
        edit carrier = walkers.first_where(walker => walker.start == source)
          else panic("a value that has moved and isn't in its place is being carried")
        values.swap(at, carrier.at)
        carrier.start = start
        walkers.swap_remove(number)
      }
    }
  }
}

// Marks a place, and returns the index of the value that it's waiting for.
inline fn visit<T: Any>(values: [T], edit places: [Place], at: Size) -> Size {
  source = index_of(places[at])
  places[at] |= visited
  values.prefetch(source)
  places.prefetch(source)
  source
}
