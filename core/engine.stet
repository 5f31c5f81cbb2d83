// Runs a discriminator on a batch. It chooses how the keys are sorted, and calls `key_of` once for
// each value, in input order.

import ../discrim { Discriminator, Key }
import ./call { Call }
import ./classes { is_numbering }
import ./encoder { Encoder }
import ./merger { Merger }
import ./packer { Packer }
import ./places { Place, is_grouping }
import ./plan { Plan }

// The key that a packer handed back, and its position. The packer has those before it.
type Handover { packer: Packer, position: Size, key: Key }

// Sorts the keys. They're packed into words if they all can be, and are else written as strings.
pub fn place<T, E>(
  discriminator: Discriminator,
  values: [T],
  key_of: fn(T) -> Key fails E,
) -> List<Place> {
  claim if succeeds { is_grouping(result, values.size) }

  var packer = Packer.of(discriminator, values.size)
    else return place_strings(discriminator, values, key_of, none)
  for position, value in values {
    invariant packer.keys.size == position and packer.capacity == values.size

    if packer.add(key_of(value)) is :handed_back(key) {
      return place_strings(discriminator, values, key_of, Handover { packer, position, key })
    }
  }

  packer.sort()
}

inline fn place_strings<T, E>(
  discriminator: Discriminator,
  values: [T],
  key_of: fn(T) -> Key fails E,
  handover: Handover?,
) -> List<Place> {
  require if handover is some(given) { given.position < values.size }
  claim if succeeds { is_grouping(result, values.size) }

  plan = Plan.of(discriminator)
  call = Call(plan, :ordering)
  var encoder = Encoder(values.size), next: Size = 0

  // The keys that were presented already are flat. The encoder refuses the last if it doesn't fit.
  if handover is some(Handover { packer, position, key }) {
    for at in 0..position {
      invariant encoder.has_keys(at)

      encoder.add_flat(call, packer.key_at(at))
    }

    encoder.add_flat(call, key)
    next = position + 1
  }

  is_flat = plan.is_flat()
  for at in next..values.size {
    invariant encoder.has_keys(at)

    // Each branch presents the key itself, so that a flat one can stay on the stack.
    if is_flat {
      encoder.add_flat(call, key_of(values[at]))
    } else {
      encoder.add(call, key_of(values[at]))
    }
  }

  encoder.sort()
}

// Returns each value's class, counting from 0 in order of first appearance.
pub fn class_numbers<T, E>(
  discriminator: Discriminator,
  values: [T],
  key_of: fn(T) -> Key fails E,
) -> List<Int> {
  claim if succeeds { result.size == values.size and is_numbering(result) }

  plan = Plan.of(discriminator)
  var merger = Merger(values.size)
  for value in values { merger.add(plan, key_of(value)) }
  merger.numbers(plan)
}
