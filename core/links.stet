// The links among a batch's values. One search finds how high each value stands above those that
// have no links, or else the lowest position on a cycle. It takes linear time, and doesn't recurse.
//
// The search is Tarjan's, for strongly connected components. It goes on past the first cycle that
// it meets, since a later one may have a lower position.

import ../discrim { Cycle }

// The links of the value at position i point to `targets[bounds[i]..bounds[i + 1]]`.
pub data Links { targets: List<Size> = [], bounds: List<Size> = [0] }

type State =
  | unseen
  // The value leads back to the one that has this index in `unsettled`, or is that one.
  | open(Size)
  // All that the value leads to has been searched. If that had no cycle, this is its height.
  | settled(Size)

// A value whose links have been followed up to `next`. `index` is its own in `unsettled`, and
// `earliest` is the least that it's known to lead back to.
type Visit { position: Size, next: Size, index: Size, earliest: Size, height: Size = 0 }

// Each of `path` links to the next. `unsettled` has the open values, in the order that they were
// met.
type Search {
  states: List<State>,
  path: List<Visit> = [],
  unsettled: List<Size> = [],
  lowest_on_cycle: Size? = none,
}

// Returns the number of links in the longest chain from each value.
pub fn Links.heights(self) -> List<Size> {
  count = @bounds.size - 1
  var search = Search { states: List.filled(count, State.unseen) }
  for root in 0..count {
    if search.states[root] is :unseen { search.enter(self, root) }
    while search.path.pop() is some(visit) {
      if visit.next < @bounds[visit.position + 1] {
        search.follow(self, visit)
      } else {
        search.leave(visit)
      }
    }
  }

  if search.lowest_on_cycle is some(position) { fail Cycle { position } }
  search.states.map(state => {
    :settled(height) = state else panic("a search settles all that it meets")
    height
  })
}

fn Search.enter(edit self, links: Links, position: Size) {
  index = @unsettled.size
  @states[position] = :open(index)
  @unsettled.push(position)
  @path.push(Visit { position, next: links.bounds[position], index, earliest: index })
}

// Follows the next link of a visit that was taken off the path, and puts the visit back. A link to
// an unseen value is followed again once that has been searched.
fn Search.follow(edit self, links: Links, visit: Visit) {
  target = links.targets[visit.next]
  match @states[target] {
    :unseen => {
      @path.push(visit)
      @enter(links, target)
    }
    // An open value leads back to the path, and the path leads here.
    :open(index) => {
      @lowest_on_cycle = min(visit.position, @lowest_on_cycle else visit.position)
      @path.push(Visit { ..visit, next: visit.next + 1, earliest: min(visit.earliest, index) })
    }
    :settled(height) => {
      @path.push(Visit { ..visit, next: visit.next + 1, height: max(visit.height, height + 1) })
    }
  }
}

// A value that leads back to an earlier one stays open, and is settled along with that one.
fn Search.leave(edit self, visit: Visit) {
  if visit.earliest < visit.index {
    @states[visit.position] = :open(visit.earliest)
  } else {
    for position in @unsettled[visit.index..] { @states[position] = :settled(visit.height) }
    @unsettled.truncate(visit.index)
  }
}
