// Runs any of the package's calls just to see whether it refuses a batch, and why.

import discrim { BadReference, Cycle, Discriminator, Key, Mismatch }
import ./samples { wrapped_key, wrapped_shape }

pub type Call = sort | group | deduplicate | ranks | compare | class_numbers | classes | compact

pub const sorting_calls: List<Call> = [:sort, :group, :deduplicate, :ranks]
pub const merging_calls: List<Call> = [:class_numbers, :classes, :compact]

pub type Refusal = misfit(Mismatch) | bad_reference(BadReference) | cycle(Cycle)

pub fn misfit(position: Int, expected: Str, found: Str) -> Refusal {
  :misfit(Mismatch { position, expected, found })
}

pub fn cycle_at(position: Int) -> Refusal { :cycle(Cycle { position }) }

// Returns none if the call accepts the keys, once they and their shape are wrapped to this depth.
pub fn Call.refusal(self, shape: Discriminator, keys: [Key], depth: Int = 0) -> Refusal? {
  @run(wrapped_shape(shape, depth), keys.map(key => wrapped_key(key, depth))) catch e {
    return match e {
      Mismatch(mismatch) => Refusal.misfit(mismatch)
      BadReference(reference) => Refusal.bad_reference(reference)
      Cycle(cycle) => Refusal.cycle(cycle)
    }
  }

  none
}

// Whether each of the calls refuses the keys, and for this same reason.
pub fn all_refuse(calls: [Call], shape: Discriminator, keys: [Key], reason: Refusal) -> Bool {
  calls.all(call => call.refusal(shape, keys) == reason)
}

// `compare` is given the first key and the last, or nothing twice if there are no keys.
fn Call.run(self, shape: Discriminator, keys: List<Key>) {
  match self {
    :sort => _ = shape.sort(keys, key => key)
    :group => _ = shape.group(keys, key => key)
    :deduplicate => _ = shape.deduplicate(keys, key => key)
    :ranks => _ = shape.ranks(keys, key => key)
    :compare => _ = shape.compare(keys.first() else Key.nothing, keys.last() else Key.nothing)
    :class_numbers => _ = shape.class_numbers(keys, key => key)
    :classes => _ = shape.classes(keys, key => key)
    :compact => _ = shape.compact(keys, key => key)
  }
}
