// Makes discriminators of any depth, out of each of the ways that one can hold another.

import discrim { Discriminator, Key }

pub type Level =
  | tuple
  | variant
  | list
  | bag
  | limited_list
  | limited_bag
  | descending
  | new_name
  | same_name

// The levels repeat, from the inside out, around a variant whose first case is an int. Its other
// cases refer to a name that's defined outside all of the levels.
pub data Nesting { levels: List<Level>, depth: Size, references: Size }

pub fn Nesting.shape(self) -> Discriminator {
  cases = List.filled_by(1 + @references, at => if at == 0 {
    Discriminator.int
  } else {
    :again("outermost")
  })

  var shape: Discriminator = :variant(cases)
  for at in 0..@depth {
    shape = match @level(at) {
      :tuple => :tuple([shape])
      :variant => :variant([shape])
      :list => :list(shape)
      :bag => :bag(shape)
      :limited_list => :limit(1, :list(shape))
      :limited_bag => :limit(1, :bag(shape))
      :descending => :descending(shape)
      :new_name => :recursive("name {at}", shape)
      :same_name => :recursive("name", shape)
    }
  }

  :recursive("outermost", shape)
}

// Returns the key that has just this number, at the bottom.
pub fn Nesting.key(self, number: Int) -> Key {
  var key: Key = :case(0, :int(number))
  for at in 0..@depth {
    match @level(at) {
      :tuple => key = :tuple([key])
      :variant => key = :case(0, key)
      :list | :bag | :limited_list | :limited_bag => key = :list([key])
      :descending | :new_name | :same_name => {}
    }
  }

  key
}

fn Nesting.level(self, at: Size) -> Level { @levels[at % @levels.size] }
