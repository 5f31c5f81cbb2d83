// Puts the elements of every bag in order, in linear time.
//
// The keys' strings are the first layer. A bag leaves a gap in its string, and its elements become
// strings of the next layer. Starting from the last layer, one sort ranks all the elements of a
// layer, and each gap above is filled with the ranks of its elements, lowest first. An element of
// any size is then one number to the layers above, so no byte is read again for each bag that it's
// nested in. Sorting each bag by itself wouldn't be linear for that reason.
//
// Ranks of different layers never meet. Two strings that are equal up to a gap have the same kind
// of bag there, and their elements are in the same layer.

import ./codes
import ./places { Place, index_of, is_first }
import ./radix { Strings }

const lookahead = 16

// Where a bag of `size` elements belongs: in this string, before byte `at` of the layer.
type Gap { string: Size, at: Size, size: Size, is_reversed: Bool }

// The next layer has the elements of the first gap, then those of the second, and so on.
pub type Layer { pub strings: Strings = Strings {}, gaps: List<Gap> = [] }

pub fn Layer.new() -> Layer { Layer {} }

// Leaves a gap for a bag in the string that's being written.
pub fn Layer.leave_gap(edit self, size: Size, is_reversed: Bool) {
  @gaps.push(Gap { string: @strings.count(), at: @strings.bytes.size, size, is_reversed })
}

// Returns the first layer's strings in order.
pub fn sort(take layers: List<Layer>) -> List<Place> {
  var rest = layers, places = List<Place>()
  while rest.pop() is some(layer) {
    var strings = if layer.gaps.is_empty() { take layer.strings } else { layer.filled(places) }
    places = radix.sort(edit strings)
  }

  places
}

// Returns the strings with their bags written in. `elements` is the next layer, in order. Ranks
// start at 1, so that a rank of 0 can end a bag.
fn Layer.filled(self, elements: [Place]) -> Strings {
  width = codes.width_of(u64(elements.count(place => is_first(place))))
  var (strings, cursors) = @with_room(width)

  var owners = List<Size>()
  for number, gap in @gaps { owners.grow_by(gap.size, number) }

  var rank: u64 = 0
  for at, place in elements {
    // Sorted elements come from all over the layer, so this loop would mostly wait for memory.
    if elements.get(at + 2 * lookahead) is some(far) { owners.prefetch(index_of(far)) }
    if elements.get(at + lookahead) is some(near) { cursors.prefetch(owners[index_of(near)]) }

    if is_first(place) { rank += 1 }
    edit cursor = cursors[owners[index_of(place)]]
    codes.store_fixed(edit strings.bytes[cursor..cursor + width], rank)
    cursor += width
  }

  // Each cursor has stopped just before the 0 that ends its bag.
  for number, gap in @gaps {
    end = cursors[number]
    if gap.is_reversed {
      codes.invert(edit strings.bytes[end - gap.size * width..end + width])
    }
  }

  strings
}

// Copies the strings, and widens each gap to hold its ranks and the 0 after them. Also returns
// where each gap now begins.
fn Layer.with_room(self, width: Size) -> (Strings, List<Size>) {
  var wide = Strings {}, starts = List<Size>(), copied = 0
  for string, end in @strings.bounds[1..] {
    while @gaps.get(starts.size) is some(gap) and gap.string == string {
      wide.bytes.extend(@strings.bytes[copied..gap.at])
      copied = gap.at
      starts.push(wide.bytes.size)
      wide.bytes.grow_by((gap.size + 1) * width, 0)
    }

    wide.bytes.extend(@strings.bytes[copied..end])
    copied = end
    wide.end_string()
  }

  (wide, starts)
}
