// A discriminator, laid out as a table, so that a walk over a key can keep its place by an index.

import ../discrim { Discriminator, Key, Mismatch }

// The index of a shape in its plan.
pub type Link = Size

pub type Shape =
  | small(Int)
  | int
  | text
  | tuple(List<Link>)
  | variant(List<Link>)
  | list(Link)
  | bag(Link)

pub type Plan { pub readonly shapes: List<Shape>, pub readonly root: Link }

pub fn Plan.of(discriminator: Discriminator) -> Plan {
  var plan = Plan { shapes: [], root: 0 }
  plan.root = plan.add(discriminator)
  plan
}

fn Plan.add(edit self, discriminator: Discriminator) -> Link {
  shape: Shape = match discriminator {
    :small(bound) => :small(bound)
    :int => :int
    :text => :text
    :tuple(fields) => :tuple(fields.map(field => @add(field)))
    :variant(cases) => :variant(cases.map(payload => @add(payload)))
    :list(element) => :list(@add(element))
    :bag(element) => :bag(@add(element))
  }

  @shapes.push(shape)
  @shapes.size - 1
}

// Whether the outermost part of a key has this shape. The parts inside it aren't looked at.
pub fn Shape.fits(self, key: Key) -> Bool {
  match self {
    :small(bound) => key is :int(number) and 0 <= number < bound
    :int => key is :int(_)
    :text => key is :text(_)
    :tuple(fields) => key is :tuple(items) and items.size == fields.size
    :variant(cases) => key is :case(tag, _) and 0 <= tag < cases.size
    :list(_) | :bag(_) => key is :list(_)
  }
}

// Describes a part of the key at `position` that doesn't have this shape.
pub fn Shape.mismatch(self, key: Key, position: Int) -> Mismatch {
  expected: Text = match self {
    :small(bound) => "an int in 0..{bound}"
    :int => "an int"
    :text => "a text"
    :tuple(fields) => "a tuple of {fields.size}"
    :variant(cases) => "a case in 0..{cases.size}"
    :list(_) | :bag(_) => "a list"
  }

  found: Text = match key {
    :int(number) => "the int {number}"
    :text(_) => "a text"
    :tuple(items) => "a tuple of {items.size}"
    :case(tag, _) => "case {tag}"
    :list(_) => "a list"
  }

  Mismatch { position, expected, found }
}
