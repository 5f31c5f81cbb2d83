// What a walk over a key has to know about the call that it's part of, and so which keys fit.

import ../discrim { Key, Mismatch }
import ./plan { Plan, Ref, Shape }

pub type Mode =
  // The call sorts or compares. Links have no order, so none fits.
  | ordering
  // The call merges, and lends its table of each value's class. A link fits if it points into the
  // table, and is written as the class that's there.
  | merging([Int])

// `shapes` and `root` are those of the call's plan.
pub data Call { shapes: [Shape], root: Ref, mode: Mode }

// All that a refusal says about a part of a key. The encoder takes keys apart as it goes, so it may
// have no more than this left.
pub type Outline = nothing | int(Int) | text | tuple(Size) | case(Int) | list | link(Int)

pub inline fn Outline.of(key: Key) -> Outline {
  match key {
    :nothing => :nothing
    :int(number) => :int(number)
    :text(_) => :text
    :tuple(items) => :tuple(items.size)
    :case(tag, _) => :case(tag)
    :list(_) => :list
    :link(target) => :link(target)
  }
}

pub fn Call.new(plan: Plan, mode: Mode) -> Call {
  Call { shapes: plan.shapes, root: plan.root, mode }
}

// Returns a shape without its limit, and how many of a key's elements count.
pub fn Call.unlimited(self, ref: Ref) -> (read Shape, Int) {
  if @shapes[ref.index] is :limit(count, inner) { return (@shapes[inner], count) }
  (@shapes[ref.index], Int.max_value())
}

// Whether the outermost part of a key has this shape. The parts inside it aren't looked at.
pub fn Call.fits(self, shape: Shape, key: Key) -> Bool {
  match shape {
    :ignored => true
    :small(bound) => key is :int(number) and 0 <= number < bound
    :int => key is :int(_)
    :text => key is :text(_)
    :tuple(fields) => key is :tuple(items) and items.size == fields.size
    :variant(cases) => key is :case(tag, _) and 0 <= tag < cases.size
    :list(_) | :bag(_) | :limit(_, _) => key is :list(_)
    :link => key is :link(target) and @mode is :merging(classes) and 0 <= target < classes.size
    :bad_limit => false
  }
}

// Describes a part of the key at `position` that doesn't have this shape.
pub fn Call.mismatch(self, shape: Shape, part: Outline, position: Int) -> Mismatch {
  expected: Text = match shape {
    :ignored => "any key"
    :small(bound) => "an int in 0..{bound}"
    :int => "an int"
    :text => "a text"
    :tuple(fields) => "a tuple of {fields.size}"
    :variant(cases) => "a case in 0..{cases.size}"
    :list(_) | :bag(_) | :limit(_, _) => "a list"
    :link if @mode is :merging(classes) => "a link in 0..{classes.size}"
    :link if part is :link(_) => "a part that has an order"
    :link => "a link"
    :bad_limit => "no key (the limit can't be applied)"
  }

  found: Text = match part {
    :nothing => "nothing"
    :int(number) => "the int {number}"
    :text => "a text"
    :tuple(size) => "a tuple of {size}"
    :case(tag) => "case {tag}"
    :list => "a list"
    :link(target) if @mode is :merging(_) => "a link to {target}"
    :link(_) => "a link (links need a merging call)"
  }

  Mismatch { position, expected, found }
}
