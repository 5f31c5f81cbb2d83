// The links among a batch's values. One search finds how high each value stands above those that
// have no links, or else the lowest position on a cycle. It takes linear time, and doesn't recurse.
//
// The search is Tarjan's, for strongly connected components. It goes on past the first cycle that
// it meets, since a later one may have a lower position.

import ../discrim { Cycle }

// The links of the value at position i point to `targets[bounds[i]..bounds[i + 1]]`.
pub data Links { targets: List<Size> = [], bounds: List<Size> = [0] }

type State =
  | unseen
  // The value leads back to the one that has this index in `unsettled`, or is that one.
  | open(Size)
  // All that the value leads to has been searched. If that had no cycle, this is its height.
  | settled(Size)

// A value whose links have been followed up to `next`. `index` is its own in `unsettled`, and
// `earliest` is the least that it's known to lead back to.
type Visit { position: Size, next: Size, index: Size, earliest: Size, height: Size = 0 }

// Each of `path` links to the next. `unsettled` has the open values, in the order that they were
// met.
type Search {
  states: List<State>,
  path: List<Visit> = [],
  unsettled: List<Size> = [],
  lowest_on_cycle: Size? = none,
}

// Returns the number of links in the longest chain from each value.
pub fn Links.heights(self) -> List<Size> {
  // Every link points to a lower value, so none that's accepted is on a cycle.
  claim if succeeds {
    result.size == @bounds.size - 1 and every position in 0..result.size {
      every link in @bounds[position]..@bounds[position + 1] {
        link < @targets.size
          and @targets[link] < result.size
          and result[@targets[link]] < result[position]
      }
    }
  }

  count = @bounds.size - 1
  var search = Search { states: List.filled(count, State.unseen) }
  for root in 0..count {
    invariant search.states.size == count and search.is_sound(self, search.path)

    if search.states[root] is :unseen { search.enter(self, root) }
    while search.path.pop() is some(visit) {
      if visit.next < @bounds[visit.position + 1] {
        search.follow(self, visit)
      } else {
        search.leave(visit)
      }
    }
  }

  if search.lowest_on_cycle is some(position) { fail Cycle { position } }
  search.states.map(state => {
    :settled(height) = state else panic("a search settles all that it meets")
    height
  })
}

// Leaves out the links at these indexes of `targets`, which have to rise.
pub fn Links.without(self, cut: [Size]) -> Links {
  var kept = Links {}, passed = 0
  for position in 0..@bounds.size - 1 {
    for link in @bounds[position]..@bounds[position + 1] {
      if cut.get(passed) == link { passed += 1 } else { kept.targets.push(@targets[link]) }
    }

    kept.bounds.push(kept.targets.size)
  }

  kept
}

fn Search.enter(edit self, links: Links, position: Size) {
  claim if (old self).is_sound(links, old @path) and (old @states)[position] is :unseen {
    @is_sound(links, @path)
  }

  index = @unsettled.size
  @states[position] = :open(index)
  @unsettled.push(position)
  @path.push(Visit { position, next: links.bounds[position], index, earliest: index })
}

// Follows the next link of a visit that was taken off the path, and puts the visit back. A link to
// an unseen value is followed again once that has been searched.
fn Search.follow(edit self, links: Links, visit: Visit) {
  claim if (old self).is_sound(links, old @path + [visit]) { @is_sound(links, @path) }

  target = links.targets[visit.next]
  match @states[target] {
    :unseen => {
      @path.push(visit)
      @enter(links, target)
    }
    // An open value leads back to the path, and the path leads here.
    :open(index) => {
      @lowest_on_cycle = min(visit.position, @lowest_on_cycle else visit.position)
      @path.push(Visit { ..visit, next: visit.next + 1, earliest: min(visit.earliest, index) })
    }
    :settled(height) => {
      @path.push(Visit { ..visit, next: visit.next + 1, height: max(visit.height, height + 1) })
    }
  }
}

// A value that leads back to an earlier one stays open, and is settled along with that one.
fn Search.leave(edit self, visit: Visit) {
  if visit.earliest < visit.index {
    @states[visit.position] = :open(visit.earliest)
  } else {
    for position in @unsettled[visit.index..] { @states[position] = :settled(visit.height) }
    @unsettled.truncate(visit.index)
  }
}

// Until a cycle is met, the open values are those on the path, and each link that has been followed
// points to a lower value.
spec fn Search.is_sound(self, links: Links, path: [Visit]) -> Bool {
  @lowest_on_cycle is not none
    or links.bounds.size == @states.size + 1
      and path.size == @unsettled.size
      and (every position in 0..@states.size {
        if @states[position] is :settled(height) {
          @are_below(links, links.bounds[position], links.bounds[position + 1], height)
        }
      })
      and every index, visit in path {
        visit.index == visit.earliest == index
          and @unsettled[index] == visit.position < @states.size
          and @states[visit.position] is :open(own)
          and own == index
          and @are_below(links, links.bounds[visit.position], visit.next, visit.height)
      }
}

// Whether the links in `start..end` point to settled values, which are below this height.
spec fn Search.are_below(self, links: Links, start: Int, end: Int, height: Int) -> Bool {
  every link in start..end {
    0 <= link < links.targets.size
      and links.targets[link] < @states.size
      and @states[links.targets[link]] is :settled(lower)
      and lower < height
  }
}
