// An example of links: it merges a table's equal nodes, and repoints those that are left.

import discrim { Discriminator, Key }

// A node names its operands by their positions in the table.
type Node = number(Int) | variable(Text) | sum(List<Int>) | minus(Int, Int)

const by_structure: Discriminator = :variant([:int, :text, :bag(:link), :tuple([:link, :link])])

fn node_key(node: Node) -> Key {
  match node {
    :number(value) => :case(0, :int(value))
    :variable(name) => :case(1, :text(name))
    :sum(operands) => :case(2, :list(operands.map(at => :link(at))))
    :minus(left, right) => :case(3, :tuple([:link(left), :link(right)]))
  }
}

// A link's new position is its old target's number.
fn repointed(node: Node, numbers: [Int]) -> Node {
  match node {
    :number(_) | :variable(_) => node
    :sum(operands) => :sum(operands.map(at => numbers[at]))
    :minus(left, right) => :minus(numbers[left], numbers[right])
  }
}

fn main() {
  // This is (x + 1) - (1 + x).
  nodes: List<Node> = [
    :variable("x"),
    :number(1),
    :sum([0, 1]),
    :variable("x"),
    :sum([1, 3]),
    :minus(2, 4),
  ]

  // This prints variable("x"), number(1), sum([0, 1]) and minus(2, 2).
  compacted = by_structure.compact(nodes, node_key)
  for node in compacted.kept { Console.print("{repointed(node, compacted.numbers)}") }
}
