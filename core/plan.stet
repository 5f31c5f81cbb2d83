// A discriminator, laid out as a table, so that a walk over a key can keep its place by an index.

import sorted { SortedMap }
import ../discrim { BadReference, Discriminator, Key, Mismatch }

// A shape's index in its plan, and whether its order is reversed from that of the part around it.
pub data Link { index: Size, is_reversed: Bool = false }

// Returns the link as it's seen from outside a part, which may be reversed itself.
pub fn Link.within(self, is_reversed: Bool) -> Link {
  Link { index: @index, is_reversed: @is_reversed != is_reversed }
}

pub type Shape =
  | ignored
  | small(Int)
  | int
  | text
  | tuple(List<Link>)
  | variant(List<Link>)
  | list(Link)
  | bag(Link)

pub type Plan { pub readonly shapes: List<Shape>, pub readonly root: Link }

// What each name stands for, at some point in a discriminator.
type Scope = SortedMap<Text, Link>

pub fn Plan.of(discriminator: Discriminator) -> Plan {
  var plan = Plan { shapes: [], root: Link { index: 0 } }, scope = Scope()
  plan.root = plan.add(discriminator, edit scope)
  plan
}

fn Plan.add(edit self, discriminator: Discriminator, edit scope: Scope) -> Link {
  @add_directed(discriminator, is_reversed(discriminator), edit scope)
}

// Names and reversals become links, and get no shape. So however many of them there are, each step
// of a walk uses up a part of the key.
fn Plan.add_directed(
  edit self,
  discriminator: Discriminator,
  is_reversed: Bool,
  edit scope: Scope,
) -> Link {
  next = @shapes.size
  match discriminator {
    :descending(inner) => return @add_directed(inner, not is_reversed, edit scope).within(true)
    :recursive(name, body) => {
      hidden = scope.put(name, Link { index: next, is_reversed })
      link = @add_directed(body, is_reversed, edit scope)
      _ = if hidden is some(outer) { scope.put(name, outer) } else { scope.remove(name) }
      return link
    }
    :again(name) => {
      link = scope.get(name) else fail BadReference.unknown(name)
      if link.index == next { fail BadReference.circular(name) }
      return link
    }
    else => {}
  }

  // The shape takes its index before its parts are added, since they may refer to it.
  @shapes.push(:tuple([]))
  shape: Shape = match discriminator {
    :ignored => :ignored
    :small(bound) => :small(bound)
    :int => :int
    :text => :text
    :tuple(fields) => :tuple(fields.map(field => @add(field, edit scope)))
    :variant(cases) => :variant(cases.map(payload => @add(payload, edit scope)))
    :list(element) => :list(@add(element, edit scope))
    :bag(element) => :bag(@add(element, edit scope))
    :descending(_) | :recursive(_, _) | :again(_) => panic("these have no shape of their own")
  }

  @shapes[next] = shape
  Link { index: next }
}

// Whether the keys are leaves, or tuples of leaves.
pub fn Plan.is_flat(self) -> Bool {
  root = @shapes[@root.index]
  :tuple(fields) = root else return root.is_leaf()
  fields.all(field => @shapes[field.index].is_leaf())
}

fn Shape.is_leaf(self) -> Bool { self is :ignored | :small(_) | :int | :text }

// Whether an odd number of reversals lie around the outermost shape.
fn is_reversed(discriminator: Discriminator) -> Bool {
  match discriminator {
    :descending(inner) => not is_reversed(inner)
    :recursive(_, body) => is_reversed(body)
    else => false
  }
}

// Whether the outermost part of a key has this shape. The parts inside it aren't looked at.
pub fn Shape.fits(self, key: Key) -> Bool {
  match self {
    :ignored => true
    :small(bound) => key is :int(number) and 0 <= number < bound
    :int => key is :int(_)
    :text => key is :text(_)
    :tuple(fields) => key is :tuple(items) and items.size == fields.size
    :variant(cases) => key is :case(tag, _) and 0 <= tag < cases.size
    :list(_) | :bag(_) => key is :list(_)
  }
}

// Describes a part of the key at `position` that doesn't have this shape.
pub fn Shape.mismatch(self, key: Key, position: Int) -> Mismatch {
  expected: Text = match self {
    :ignored => "any key"
    :small(bound) => "an int in 0..{bound}"
    :int => "an int"
    :text => "a text"
    :tuple(fields) => "a tuple of {fields.size}"
    :variant(cases) => "a case in 0..{cases.size}"
    :list(_) | :bag(_) => "a list"
  }

  found: Text = match key {
    :nothing => "nothing"
    :int(number) => "the int {number}"
    :text(_) => "a text"
    :tuple(items) => "a tuple of {items.size}"
    :case(tag, _) => "case {tag}"
    :list(_) => "a list"
  }

  Mismatch { position, expected, found }
}
