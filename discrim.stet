// Groups, deduplicates and sorts values by structured keys, without hashing, in time that's linear
// in the total size of the keys.

pub module

import ./core/arrange
import ./core/classes { are_firsts, is_numbering }
import ./core/comparison
import ./core/engine
import ./core/places { first_value_starts_a_group, group_numbers_have_no_gaps }
import ./core/plan { Plan }

// Says what shape keys have, and so how they're ordered and which of them are equal.
pub type Discriminator =
  // Any key at all, and all are equal. It suits a case with no payload, or a field to leave out.
  | ignored
  // An int from 0 up to this bound, and not including it.
  | small(Int)
  // Any int.
  | int
  // A text, ordered by its bytes, which is the order of its code points.
  | text
  // A tuple with these fields. The first field that differs decides.
  | tuple(List<Discriminator>)
  // One of these cases. An earlier case comes first, and then the payload decides.
  | variant(List<Discriminator>)
  // A list of these. The first element that differs decides, and else the shorter list is first.
  | list(Discriminator)
  // A list of these whose order is ignored, though repeats count. Bags compare as sorted lists do.
  | bag(Discriminator)
  // The same keys in the opposite order. Values with equal keys still keep their input order.
  | descending(Discriminator)
  // Gives a discriminator a name, by which its own parts can refer to it, as a tree's children do.
  | recursive(Text, Discriminator)
  // Stands for the nearest `recursive` around it that has this name.
  | again(Text)
  // A link to a value of the same batch. Two links are equal when those values' keys are. Links
  // have no order, so only the merging calls take a key that has one.
  | link
  // The same keys as a list or a bag, but only this many of its first elements count, and a bag's
  // first are its least. The rest still have to fit. No key fits a negative count, or a limit
  // around any other shape.
  | limit(Int, Discriminator)

// A user's key, presented in the shapes that a discriminator takes apart.
pub type Key =
  // What to present where the discriminator is `ignored`.
  | nothing
  | int(Int)
  | text(Text)
  | tuple(List<Key>)
  // A case's position in its variant, counting from 0, and its payload.
  | case(Int, Key)
  // The elements of a list or of a bag. The discriminator says whether their order matters.
  | list(List<Key>)
  // The position of a value in the same batch, counting from 0. It may be earlier or later.
  | link(Int)

pub type Ordering = less | equal | greater

// The value that was at position i is in the same class as `kept[numbers[i]]`.
pub data Compacted<T> { kept: List<T>, numbers: List<Int> }

// A key doesn't fit its discriminator. `position` is the value's index in the batch. For `compare`,
// it's 0 for the first key and 1 for the second. The rest describes the part that doesn't fit.
pub data Mismatch { position: Int, expected: Text, found: Text }

Mismatch is Shown {
  fn text(self) -> Text {
    "key {@position} doesn't fit its discriminator: expected {@expected}, but found {@found}"
  }
}

// An `again` that stands for nothing. Every call refuses one, even on an empty batch.
pub type BadReference =
  // No `recursive` around it has this name.
  | unknown(Text)
  // Only names, reversals and limits lie between it and its `recursive`, so the name is defined as
  // itself.
  | circular(Text)

BadReference is Shown {
  fn text(self) -> Text {
    match self {
      :unknown(name) => "the discriminator refers to {name} outside any definition of it"
      :circular(name) => "the discriminator defines {name} as itself"
    }
  }
}

// Some of a batch's links form a cycle. `position` is the lowest that lies on one.
pub data Cycle { position: Int }

Cycle is Shown {
  fn text(self) -> Text { "key {@position} lies on a cycle of links" }
}

// The comparison that every other call agrees with. It checks all of both keys.
pub fn Discriminator.compare(self, a: Key, b: Key) -> Ordering fails Mismatch | BadReference {
  comparison.compare(Plan.of(self), a, b)
}

// Returns the values in the order of their keys. Values with equal keys keep their input order.
pub fn Discriminator.sort<T, E>(self, take values: List<T>, key_of: fn(T) -> Key fails E) -> List<T>
    fails E | Mismatch | BadReference {
  // No value is lost or repeated.
  claim if succeeds { is_permutation(result, old values) }

  var places = engine.place(self, values, key_of), sorted = values
  arrange.in_order(edit sorted, edit places)
  sorted
}

// Gathers the values that have equal keys. The groups are in the order of their keys, and the
// values in each keep their input order.
pub fn Discriminator.group<T, E>(
  self,
  take values: List<T>,
  key_of: fn(T) -> Key fails E,
) -> List<List<T>> fails E | Mismatch | BadReference {
  // Each value is in just one group, and no group is empty.
  claim if succeeds { is_permutation(result.flat_map(group => group), old values) }
  claim if succeeds {
    every group in result { group.size > 0 }
  }

  places = engine.place(self, values, key_of)
  arrange.in_groups(values, places)
}

// Keeps the first value for each key, and returns those in the order of their keys.
pub fn Discriminator.deduplicate<T, E>(
  self,
  take values: List<T>,
  key_of: fn(T) -> Key fails E,
) -> List<T> fails E | Mismatch | BadReference {
  // Only values of the batch are kept, and its very first is always one of them.
  claim if succeeds {
    every kept in result {
      any value in old values { identical(kept, value) }
    }
  }

  claim if succeeds and (old values).size > 0 {
    any kept in result { identical(kept, (old values)[0]) }
  }

  places = engine.place(self, values, key_of)
  proof first_value_starts_a_group(places)
  arrange.first_of_each_group(values, places)
}

// Returns the number of each value's group, counting from 0, and leaves the values where they are.
// Two values get the same number exactly when their keys are equal.
pub fn Discriminator.ranks<T, E>(self, values: [T], key_of: fn(T) -> Key fails E) -> List<Int>
    fails E | Mismatch | BadReference {
  // Each value gets a number, and the numbers count from 0 with none left out.
  claim if succeeds { result.size == values.size }
  claim if succeeds {
    every rank in result {
      0 <= rank < values.size and (rank == 0 or result.has(rank - 1))
    }
  }

  places = engine.place(self, values, key_of)
  numbers = arrange.ranks(places)
  proof group_numbers_have_no_gaps(places, numbers)
  numbers
}

// Returns each value's class, in input order. Two values share a class exactly when their keys are
// equal, and classes count from 0 in order of first appearance. It's a merging call, so the keys
// may have links.
pub fn Discriminator.class_numbers<T, E>(
  self,
  values: [T],
  key_of: fn(T) -> Key fails E,
) -> List<Int> fails E | Mismatch | BadReference | Cycle {
  claim if succeeds { result.size == values.size and is_numbering(result) }

  engine.class_numbers(self, values, key_of)
}

// Gathers the values of each class. The classes are in the order of their `class_numbers`, and the
// values in each keep their input order.
pub fn Discriminator.classes<T, E>(
  self,
  take values: List<T>,
  key_of: fn(T) -> Key fails E,
) -> List<List<T>> fails E | Mismatch | BadReference | Cycle {
  // Each value is in just one class, and no class is empty.
  claim if succeeds { is_permutation(result.flat_map(class => class), old values) }
  claim if succeeds {
    every class in result { class.size > 0 }
  }

  numbers = @class_numbers(values, key_of)
  classes.gathered(values, numbers)
}

// Returns the first value of each class, unchanged, and the batch's `class_numbers`. So a link to
// position i of the batch belongs at position `numbers[i]` of the values that are kept.
pub fn Discriminator.compact<T, E>(
  self,
  take values: List<T>,
  key_of: fn(T) -> Key fails E,
) -> Compacted<T> fails E | Mismatch | BadReference | Cycle {
  claim if succeeds { is_numbering(result.numbers) }
  claim if succeeds { are_firsts(result.kept, old values, result.numbers) }

  numbers = @class_numbers(values, key_of)
  Compacted { kept: classes.first_of_each_class(values, numbers), numbers }
}
