// A discriminator, laid out as a table, so that a walk over a key can keep its place by an index.

import sorted { SortedMap }
import ../discrim { BadReference, Discriminator }

// A shape's index in its plan, and whether its order is reversed from that of the part around it.
pub data Ref { index: Size, is_reversed: Bool = false }

// Returns the ref as it's seen from outside a part, which may be reversed itself.
pub fn Ref.within(self, is_reversed: Bool) -> Ref {
  Ref { index: @index, is_reversed: @is_reversed != is_reversed }
}

pub type Shape =
  | ignored
  | small(Int)
  | int
  | text
  | tuple(List<Ref>)
  | variant(List<Ref>)
  | list(Ref)
  | bag(Ref)
  | link
  // How many elements count, and the index of the shape that has them, which is never a limit.
  | limit(Int, Size)
  // A limit that can't be applied, so no key fits it.
  | bad_limit

pub type Plan { pub readonly shapes: List<Shape>, pub readonly root: Ref }

// What's left to do in reading a discriminator, which may be too deep to read by recursion.
type Step =
  // Read the next part of the shape that has this index.
  | part(Size, read Discriminator)
  // A definition has ended, so its name stands for what it did before, if anything.
  | restore(Str, Ref?)

// `scope` has what each name stands for so far. The last of `steps` is the next.
type Reader { shapes: List<Shape> = [], scope: SortedMap<Str, Ref>, steps: List<Step> = [] }

pub fn Plan.of(discriminator: Discriminator) -> Plan {
  var reader = Reader { scope: SortedMap() }
  root = reader.begin(discriminator)
  while reader.steps.pop() is some(step) {
    match step {
      :part(owner, part) => {
        ref = reader.begin(part)
        reader.shapes[owner].add_part(ref)
      }
      :restore(name, some(ref)) => _ = reader.scope.put(name, ref)
      :restore(name, none) => _ = reader.scope.remove(name)
    }
  }

  Plan { shapes: take reader.shapes, root }
}

// Reads a discriminator as far as its first shape that isn't a limit, whose parts it leaves for
// later steps.
//
// Names and reversals become refs, and get no shape. Each limit gets one, since a name may stand
// for it, but it leads straight to the elements. So however many of these there are, each step of a
// walk uses up a part of the key.
fn Reader.begin(edit self, discriminator: Discriminator) -> Ref {
  from discriminator

  whole = Ref { index: @shapes.size, is_reversed: is_reversed(discriminator) }

  // `ref` is what a name would stand for if it were defined around `rest`.
  var rest: read Discriminator = discriminator, ref = whole
  loop {
    match rest {
      :descending(inner) => {
        ref = ref.within(true)
        rest = inner
      }
      :recursive(name, body) => {
        @steps.push(:restore(name, @scope.put(name, ref)))
        rest = body
      }
      :limit(count, inner) => {
        ref.index += 1
        @shapes.push(:limit(count, ref.index))
        rest = inner
      }
      :again(name) => {
        target = @scope.get(name) else fail BadReference.unknown(name)
        if target.index >= whole.index { fail BadReference.circular(name) }
        if ref.index == whole.index { return target.within(whole.is_reversed) }
        @join_limits(whole.index, ref.index, target.index)
        return whole.within(target.is_reversed)
      }
      else => break
    }
  }

  match rest {
    :tuple(parts) | :variant(parts) => for part in reverse parts {
      @steps.push(:part(ref.index, part))
    }
    :list(element) | :bag(element) => @steps.push(:part(ref.index, element))
    else => {}
  }

  // A list's or a bag's ref only holds the place until its element has been read.
  @shapes.push(match rest {
    :ignored => :ignored
    :small(bound) => :small(bound)
    :int => :int
    :text => :text
    :tuple(_) => :tuple([])
    :variant(_) => :variant([])
    :list(_) => :list(whole)
    :bag(_) => :bag(whole)
    :link => :link
    :descending(_) | :recursive(_, _) | :again(_) | :limit(_, _) => panic("these were read above")
  })

  @join_limits(whole.index, ref.index, ref.index)
  whole
}

// The shapes in `start..end` are limits, each around the next, and the last around the shape at
// `innermost`. This makes each of them take in those inside it.
fn Reader.join_limits(edit self, start: Size, end: Size, innermost: Size) {
  var inner = innermost
  for index in reverse start..end {
    :limit(count, _) = @shapes[index] else panic("only limits are joined")
    @shapes[index] = match @shapes[inner] {
      _ if count < 0 => :bad_limit
      :list(_) | :bag(_) => :limit(count, inner)
      :limit(other, elements) => :limit(min(count, other), elements)
      else => :bad_limit
    }

    inner = index
  }
}

fn Shape.add_part(edit self, ref: Ref) {
  match edit self {
    :tuple(parts) | :variant(parts) => parts.push(ref)
    :list(element) | :bag(element) => element = ref
    :ignored | :small(_) | :int | :text | :link => panic("a leaf has no parts")
    :limit(_, _) | :bad_limit => panic("a limit has no parts of its own")
  }
}

// Whether the keys are leaves, or tuples of leaves.
pub fn Plan.is_flat(self) -> Bool {
  root = @shapes[@root.index]
  :tuple(fields) = root else return root.is_leaf()
  fields.all(field => @shapes[field.index].is_leaf())
}

fn Shape.is_leaf(self) -> Bool { self is :ignored | :small(_) | :int | :text }

// Whether an odd number of reversals lie around the outermost shape.
fn is_reversed(discriminator: Discriminator) -> Bool {
  var rest: read Discriminator = discriminator, is_odd = false
  loop {
    if rest is :descending(_) { is_odd = not is_odd }
    (:descending(inner) | :recursive(_, inner) | :limit(_, inner)) = rest else return is_odd
    rest = inner
  }
}
