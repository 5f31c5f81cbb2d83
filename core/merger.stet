// Finds which of a batch's keys are equal, when they may link to each other.
//
// Equal keys have the same height, which is the length of their longest chain of links. So the keys
// are sorted one height at a time, from those with no links up. By then each link's target has its
// class, and the link is written as that one number. Every key is written and sorted just once.
//
// Equal keys may differ in their links past a limit, so those are cut, and add nothing to a height.

import ../discrim { Key }
import ./call { Call }
import ./checker
import ./classes { class_count, is_numbering }
import ./encoder { Encoder }
import ./links { Links }
import ./places { index_of, is_first }
import ./plan { Plan }

// `waiting` has the keys that have links that count, by position. The others go straight to the
// encoder, where they take far less memory. `cut` has the indexes in `links.targets` of those that
// don't count.
//
// `classes` knows each value's class by the position of its first value, and has 0 until that's
// found. So a link that's written too early would be wrong, which is why its key waits.
pub type Merger {
  classes: List<Int>,
  encoder: Encoder,
  links: Links = Links {},
  cut: List<Size> = [],
  waiting: List<Key?> = [],
}

// Makes a merger for a batch of this size. After a failure, it's of no more use.
pub fn Merger.new(count: Size) -> Merger {
  Merger { classes: List.filled(count, 0), encoder: Encoder(count) }
}

// Adds the batch's next key. Every misfit has to be refused here: the encoder gets the keys out of
// order, so it would name the wrong position, and it doesn't test whether a link needs an order.
pub fn Merger.add(edit self, plan: Plan, take key: Key) {
  call = Call(plan, :merging(@classes))
  var must_wait = false
  checker.check(call, key, @waiting.size, (target, is_cut) => {
    if is_cut { @cut.push(@links.targets.size) } else { must_wait = true }
    @links.targets.push(target)
  })

  @links.bounds.push(@links.targets.size)
  if must_wait {
    @waiting.push(key)
  } else {
    @encoder.add(call, key)
    @waiting.push(none)
  }
}

// Returns each key's class, counting from 0 in order of first appearance.
pub fn Merger.numbers(edit self, plan: Plan) -> List<Int> {
  // The first search has all of the links, since a cycle may go through one that's cut.
  var heights = @links.heights()
  if not @cut.is_empty() { heights = @links.without(@cut).heights() }

  for level in levels(heights) {
    call = Call(plan, :merging(@classes))
    for position in level {
      if @waiting[position].take() is some(key) { @encoder.add(call, key) }
    }

    var class = 0
    for place in @encoder.sort() {
      position = level[index_of(place)]
      if is_first(place) { class = position }
      @classes[position] = class
    }

    @encoder.clear()
  }

  renumbered(@classes)
}

// Returns the positions that have each height, in input order.
fn levels(heights: [Size]) -> List<List<Size>> {
  var found = List<List<Size>>()
  for position, height in heights {
    found.grow_to(height + 1, [])
    found[height].push(position)
  }

  found
}

// Numbers the classes, given the position of the first value in each value's class.
fn renumbered(first_positions: [Int]) -> List<Int> {
  spec is_ready = every at in 0..first_positions.size {
    0 <= first_positions[at] <= at and first_positions[first_positions[at]] == first_positions[at]
  }

  claim result.size == first_positions.size and is_numbering(result)
  claim if is_ready { are_alike(result, first_positions) }

  var numbers = List<Int>(), next = 0
  numbers.reserve_exact(first_positions.size)
  for position, first in first_positions {
    invariant numbers.size == position
      and is_numbering(numbers)
      and next == class_count(numbers, position)

    numbers.push(if first == position { next } else { numbers[first] })
    next += Int(first == position)
  }

  numbers
}

// Whether two of the numbers are equal just where the first positions are.
spec fn are_alike(numbers: [Int], first_positions: [Int]) -> Bool {
  numbers.size <= first_positions.size and every a in 0..numbers.size {
    every b in 0..numbers.size {
      (numbers[a] == numbers[b]) == (first_positions[a] == first_positions[b])
    }
  }
}
