// A discriminator, laid out as a table, so that a walk over a key can keep its place by an index.

import sorted { SortedMap }
import ../discrim { BadReference, Discriminator }

// A shape's index in its plan, and whether its order is reversed from that of the part around it.
pub data Ref { index: Size, is_reversed: Bool = false }

// Returns the ref as it's seen from outside a part, which may be reversed itself.
pub fn Ref.within(self, is_reversed: Bool) -> Ref {
  Ref { index: @index, is_reversed: @is_reversed != is_reversed }
}

pub type Shape =
  | ignored
  | small(Int)
  | int
  | text
  | tuple(List<Ref>)
  | variant(List<Ref>)
  | list(Ref)
  | bag(Ref)
  | link
  // How many elements count, and the index of the list or the bag that has them.
  | limit(Int, Size)
  // A limit that can't be applied, so no key fits it.
  | bad_limit

pub type Plan { pub readonly shapes: List<Shape>, pub readonly root: Ref }

// A discriminator's core is what lies inside all of its outer names, reversals and limits. The
// flags say whether an odd number of reversals lie around it, and whether any name does.
type Peeled { core: read Discriminator, is_reversed: Bool, is_named: Bool }

// What's left to do in reading a discriminator, which may be too deep to read by recursion.
type Step =
  // Read the next part of the shape that has this index.
  | part(Size, read Discriminator)
  // A definition has ended, so its name stands for what it did before, if anything.
  | restore(Str, Ref?)

// `scope` has what each name stands for so far. The last of `steps` is the next. `counts` has the
// limits that have been peeled and have no shape yet, innermost last.
type Reader {
  shapes: List<Shape> = [],
  scope: SortedMap<Str, Ref>,
  steps: List<Step> = [],
  counts: Counts = Counts {},
}

// A stack that allocates nothing for one count. A plain list made a small call with a limit about
// 7% slower.
type Counts { top: Int? = none, below: List<Int> = [] }

pub fn Plan.of(discriminator: Discriminator) -> Plan {
  var reader = Reader { scope: SortedMap() }
  root = reader.begin(discriminator)
  while reader.steps.pop() is some(step) {
    match step {
      :part(owner, part) => {
        ref = reader.begin(part)
        reader.shapes[owner].add_part(ref)
      }
      :restore(name, some(ref)) => _ = reader.scope.put(name, ref)
      :restore(name, none) => _ = reader.scope.remove(name)
    }
  }

  Plan { shapes: take reader.shapes, root }
}

// Reads a discriminator as far as its core, whose parts it leaves for later steps.
inline fn Reader.begin(edit self, discriminator: Discriminator) -> Ref {
  from discriminator

  if discriminator is :again(name) { return @look_up(name) }
  if inside(discriminator) is not none { return @begin_wrapped(discriminator) }
  Ref { index: @add_core(discriminator) }
}

// Names and reversals become refs, and get no shape. Each limit gets one, since a name may stand
// for it, but it leads straight to the elements. So however many of these there are, each step of a
// walk uses up a part of the key.
fn Reader.begin_wrapped(edit self, discriminator: Discriminator) -> Ref {
  from discriminator

  Peeled { core, is_reversed, is_named } = @peel(discriminator)
  if core is :again(name) {
    // A reference has no parts, so the names around it needn't be bound.
    if is_named and defines(discriminator, name) { fail BadReference.circular(name) }
    return @add_limits(@look_up(name).within(is_reversed))
  }

  // The names are bound first, so that they're restored after the core's parts have been read.
  whole = Ref { index: @shapes.size + @counts.size(), is_reversed }
  if is_named { @bind_names(discriminator, whole) }
  @add_limits(Ref { index: @add_core(core), is_reversed })
}

fn Reader.look_up(self, name: Str) -> Ref { @scope.get(name) else fail BadReference.unknown(name) }

// Finds a discriminator's core, and leaves the limits around it in `counts`.
inline fn Reader.peel(edit self, discriminator: Discriminator) -> Peeled {
  from discriminator

  var core: read Discriminator = discriminator, is_reversed = false, is_named = false
  loop {
    match core {
      :descending(inner) => {
        is_reversed = not is_reversed
        core = inner
      }
      :recursive(_, inner) => {
        is_named = true
        core = inner
      }
      :limit(count, inner) => {
        @counts.push(count)
        core = inner
      }
      else => return Peeled { core, is_reversed, is_named }
    }
  }
}

// Adds a shape for each limit that was peeled from `core`, from the inside out, and returns the
// outermost.
inline fn Reader.add_limits(edit self, core: Ref) -> Ref {
  var index = core.index
  while @counts.pop() is some(count) {
    limit: Shape = match @shapes[index] {
      _ if count < 0 => :bad_limit
      :list(_) | :bag(_) => :limit(count, index)
      :limit(other, elements) => :limit(min(count, other), elements)
      else => :bad_limit
    }

    index = @shapes.size
    @shapes.push(limit)
  }

  Ref { ..core, index }
}

// Makes each name around a core stand for what's inside it, until the core's parts have been read.
// `whole` is the ref that the whole discriminator is about to get.
fn Reader.bind_names(edit self, discriminator: Discriminator, whole: Ref) {
  from discriminator

  var rest: read Discriminator = discriminator, ref = whole
  loop {
    match rest {
      :recursive(name, _) => @steps.push(:restore(name, @scope.put(name, ref)))
      :descending(_) => ref = ref.within(true)
      // A limit's shape comes just after that of what's inside it.
      :limit(_, _) => ref.index -= 1
      else => {}
    }

    rest = inside(rest) else return
  }
}

// Adds a core's shape, and a step for each of its parts, so that the first is read next. Until an
// element has been read, its ref only holds the place.
inline fn Reader.add_core(edit self, core: Discriminator) -> Size {
  from core

  index = @shapes.size
  match core {
    :tuple(parts) | :variant(parts) => for part in reverse parts { @steps.push(:part(index, part)) }
    :list(element) | :bag(element) => @steps.push(:part(index, element))
    else => {}
  }

  @shapes.push(match core {
    :ignored => :ignored
    :small(bound) => :small(bound)
    :int => :int
    :text => :text
    :tuple(_) => :tuple([])
    :variant(_) => :variant([])
    :list(_) => :list(Ref { index })
    :bag(_) => :bag(Ref { index })
    :link => :link
    :descending(_) | :recursive(_, _) | :again(_) | :limit(_, _) => panic("it has no shape")
  })

  index
}

// Whether this is one of the names around a discriminator's core.
fn defines(discriminator: Discriminator, name: Str) -> Bool {
  var rest: read Discriminator = discriminator
  loop {
    if rest is :recursive(own, _) and own == name { return true }
    rest = inside(rest) else return false
  }
}

// Returns what a name, a reversal or a limit is around, or none for a core.
inline fn inside(discriminator: Discriminator) -> read Discriminator? {
  (:recursive(_, inner) | :descending(inner) | :limit(_, inner)) = discriminator else return none
  inner
}

fn Counts.push(edit self, count: Int) {
  if replace(edit @top, count) is some(earlier) { @below.push(earlier) }
}

fn Counts.pop(edit self) -> Int? { replace(edit @top, @below.pop()) }

fn Counts.size(self) -> Size { @below.size + Int(@top is not none) }

fn Shape.add_part(edit self, ref: Ref) {
  match edit self {
    :tuple(parts) | :variant(parts) => parts.push(ref)
    :list(element) | :bag(element) => element = ref
    :ignored | :small(_) | :int | :text | :link => panic("a leaf has no parts")
    :limit(_, _) | :bad_limit => panic("a limit has no parts of its own")
  }
}

// Whether the keys are leaves, or tuples of leaves.
pub fn Plan.is_flat(self) -> Bool {
  root = @shapes[@root.index]
  :tuple(fields) = root else return root.is_leaf()
  fields.all(field => @shapes[field.index].is_leaf())
}

fn Shape.is_leaf(self) -> Bool { self is :ignored | :small(_) | :int | :text }
