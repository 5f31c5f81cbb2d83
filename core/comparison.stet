// Compares two keys directly, as trees. This defines the order, so it's kept apart from the code
// that distributes keys into buckets. Nothing here recurses, since a key may be of any depth.

import ../discrim { Key, Ordering }
import ./call { Call, Outline }
import ./plan { Plan, Ref }

// A part of a key. Two nodes compare by their numbers, their texts, and then their first
// `compared_count` children in turn, which is all of them unless there's a limit.
type Node {
  number: Int = 0,
  text: Str = "",
  first_child: Size,
  child_count: Size = 0,
  compared_count: Size = 0,
  is_bag: Bool,
  is_reversed: Bool,
}

// A part of a key that hasn't been made into a node yet.
type Part { key: read Key, ref: Ref }

// Two nodes whose children are equal up to `next`. `is_reversed` takes in the reversals of the
// nodes around them too.
type Pair { left: Node, right: Node, next: Size = 0, is_reversed: Bool }

pub fn compare(plan: Plan, a: Key, b: Key) -> Ordering {
  call = Call(plan, :ordering)
  lefts = nodes_of(call, a, 0)
  rights = nodes_of(call, b, 1)
  compare_trees(lefts, lefts[0], rights, rights[0])
}

// Lists a key's nodes breadth first, which puts the root first and keeps siblings together.
fn nodes_of(call: Call, root: Key, position: Int) -> List<Node> {
  var nodes = List<Node>(), waiting = Deque<Part>()
  waiting.push_back(Part { key: root, ref: call.root })
  while waiting.pop_front() is some(part) {
    (shape, limit) = call.unlimited(part.ref)
    if not call.fits(shape, part.key) { fail call.mismatch(shape, Outline.of(part.key), position) }

    ahead = waiting.size
    var node = Node {
      first_child: nodes.size + 1 + ahead,
      is_bag: shape is :bag(_),
      is_reversed: part.ref.is_reversed,
    }

    match (shape, part.key) {
      (:ignored, _) => {}
      (_, :int(number)) => node.number = number
      (_, :text(text)) => node.text = text
      (:tuple(fields), :tuple(items)) => for at, item in items {
        waiting.push_back(Part { key: item, ref: fields[at] })
      }
      (:variant(cases), :case(tag, payload)) => {
        node.number = tag
        waiting.push_back(Part { key: payload, ref: cases[tag] })
      }
      (:list(element) | :bag(element), :list(items)) => for item in items {
        waiting.push_back(Part { key: item, ref: element })
      }
      else => panic("a key that fits a shape is of that shape's kind")
    }

    node.child_count = waiting.size - ahead
    node.compared_count = min(node.child_count, limit)
    nodes.push(node)
  }

  sort_bags(edit nodes)
  nodes
}

// Goes backward, so that the bags inside an element are in order before the element is compared.
fn sort_bags(edit nodes: [Node]) {
  for at in reverse 0..nodes.size {
    bag = nodes[at]
    if not bag.is_bag or bag.child_count < 2 { continue }

    var elements = copy nodes[bag.first_child..bag.first_child + bag.child_count]
    elements.sort_with((a, b) => compare_trees(nodes, a, nodes, b) == :less)
    for offset, element in elements { nodes[bag.first_child + offset] = element }
  }
}

fn compare_trees(lefts: [Node], left_root: Node, rights: [Node], right_root: Node) -> Ordering {
  var open: List<Pair> = [pair_of(left_root, right_root, false)]
  while open.pop() is some(pair) {
    Pair { left, right, next, is_reversed } = pair
    if left.number != right.number { return order_of(left.number < right.number, is_reversed) }
    if left.text != right.text { return order_of(left.text < right.text, is_reversed) }

    if next < min(left.compared_count, right.compared_count) {
      open.push(Pair { ..pair, next: next + 1 })
      open.push(
        pair_of(lefts[left.first_child + next], rights[right.first_child + next], is_reversed)
      )
    } else if left.compared_count != right.compared_count {
      return order_of(left.compared_count < right.compared_count, is_reversed)
    }
  }

  :equal
}

fn pair_of(left: Node, right: Node, is_parent_reversed: Bool) -> Pair {
  Pair { left, right, is_reversed: left.is_reversed != is_parent_reversed }
}

fn order_of(is_less: Bool, is_reversed: Bool) -> Ordering {
  if is_less != is_reversed { :less } else { :greater }
}
