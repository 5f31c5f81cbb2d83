// Checks that no call takes stack for each level of a discriminator or a key, whatever the levels
// are.

import discrim { Discriminator, Key, Ordering }
import ./support/nesting { Level, Nesting }
import ./support/verify { verify }

// The stack holds a few hundred thousand calls of an ordinary function. One that only counts
// reversals takes so little that it needs far more levels, but those are cheap to make.
const depth = 2_000_000
const reversal_count = 20_000_001

// `order` is how the key of 0 should compare with that of 1. The other calls on a batch read
// their discriminator and keys by the same code as `ranks` or `class_numbers`.
fn verify_order(name: Str, shape: Discriminator, order: Ordering, key_of: fn(Int) -> Key) {
  ranks: List<Int> = if order == :less { [0, 1] } else { [1, 0] }
  verify(name, () => {
    shape.ranks([0, 1], number => key_of(number)) == ranks
      and shape.class_numbers([0, 1], number => key_of(number)) == [0, 1]
      and shape.compare(key_of(0), key_of(1)) == order
  })
}

fn main() {
  // Ints and tuples of ints have their own way in, which only reversals can make deep.
  var reversed: Discriminator = :int
  for _ in 0..reversal_count { reversed = :descending(reversed) }
  verify_order("a reversed int", reversed, :greater, number => :int(number))
  verify_order("a reversed field", :tuple([reversed]), :greater, number => :tuple([:int(number)]))

  var limited: Discriminator = :list(:int)
  for at in 0..depth { limited = :limit(1 + at, limited) }
  verify_order("limits on one list", limited, :less, number => :list([:int(number), :int(0)]))

  cut = Nesting { levels: [:list], depth, references: 1 }
  verify_order("a part past a limit", :tuple([:limit(0, cut.shape()), :int]), :less, number => {
    :tuple([cut.key(1 - number), :int(number)])
  })

  for level in Level.all {
    nesting = Nesting { levels: [level], depth, references: 1 }
    verify_order(level.name, nesting.shape(), :less, number => nesting.key(number))
  }
}
