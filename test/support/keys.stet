// Keys and discriminators that both the tests and the scripts use.

import discrim { Discriminator, Key }

// Trees whose children have no order.
pub const tree: Discriminator = :recursive("tree", :bag(:again("tree")))

// The key of a list or a bag of ints.
pub fn ints(numbers: [Int]) -> Key { :list(numbers.map(n => :int(n))) }
