// A compiler's table of nodes, which name their operands by position.

import discrim { Discriminator, Key }

pub const node_cases: List<Discriminator> = [:int, :text, :bag(:link), :tuple([:link, :link])]
pub const node: Discriminator = :variant(node_cases)

pub fn num(value: Int) -> Key { :case(0, :int(value)) }

pub fn variable(name: Str) -> Key { :case(1, :text(name)) }

pub fn sum(operands: [Int]) -> Key { :case(2, :list(operands.map(at => :link(at)))) }

pub fn minus(left: Int, right: Int) -> Key { :case(3, :tuple([:link(left), :link(right)])) }

pub fn nine_nodes() -> List<Key> {
  [
    variable("x"),
    num(1),
    sum([0, 1]),
    variable("x"),
    sum([1, 3]),
    minus(2, 0),
    minus(4, 3),
    minus(0, 2),
    sum([0, 1, 3]),
  ]
}
