// The result of a sort is a list of places, one for each key, in the order of the keys.

// A key's index in its batch, and whether it's the first of those that are equal to it. It's a
// plain word, so that a sort can leave its result in the list that it sorted.
pub type Place = u64

pub inline fn place_of(index: u64, is_first: Bool) -> Place { (index <<% 1) | u64(Int(is_first)) }

pub inline fn index_of(place: Place) -> Int { Int(place >> 1) }

pub inline fn is_first(place: Place) -> Bool { (place & 1) == 1 }
