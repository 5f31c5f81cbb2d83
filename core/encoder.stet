// Takes keys apart, and writes each as a string of bytes. The strings sort as the keys compare, and
// are equal only if the keys are.
//
// The outer parts of a key are written by recursion, and their bags are sorted as each one ends.
// That's the quickest way, but its stack and the times that it moves a byte both grow with the
// depth, so anything below a fixed depth goes to deep.stet. So does a bag with a limit. Two keys
// that agree up to some part have that part at the same depth and in the same shape, so the two
// ways never meet in a comparison.

import ../discrim { Key }
import ./bags
import ./call { Call, Outline }
import ./checker
import ./codes { Buffer }
import ./deep
import ./places { Place, is_grouping }
import ./plan { Ref, Shape }
import ./radix
import ./string_order { are_bounds }

// How many tuples, lists and bags the recursion enters, one inside another.
const recursion_limit = 32

// Key number i is between `bounds[i]` and `bounds[i + 1]`. `elements` has the same for each bag
// that's being written, outermost first.
pub type Encoder { out: Buffer = Buffer {}, bounds: List<Size> = [0], elements: List<Size> = [] }

// Whether the encoder has the strings of this many keys.
pub spec fn Encoder.has_keys(self, count: Int) -> Bool {
  @bounds.size == count + 1 and are_bounds(@bounds, @out.size)
}

// Whether all that has happened to an encoder is that more of a key has been written.
spec fn Encoder.continues(self, earlier: Encoder) -> Bool {
  @bounds == earlier.bounds and @out.size >= earlier.out.size
}

// Whether an encoder has one more key than it had.
pub spec fn Encoder.follows(self, earlier: Encoder) -> Bool {
  @bounds == earlier.bounds + [@out.size] and @out.size >= earlier.out.size
}

// Makes an encoder for a batch of this size. After a failure, it's of no more use.
pub fn Encoder.new(count: Size) -> Encoder {
  claim result.has_keys(0)

  var encoder = Encoder {}
  encoder.bounds.reserve_exact(count)
  encoder
}

// Adds the batch's next key. Each part is freed as it's written, which saves a second walk.
pub fn Encoder.add(edit self, call: Call, take key: Key) {
  claim if succeeds { @follows(old self) }

  @write(call, key, call.root, 0)
  @bounds.push(@out.size)
}

// Adds a key of a flat plan. It's only borrowed, so the compiler needn't copy a text into it.
pub fn Encoder.add_flat(edit self, call: Call, key: Key) {
  claim if succeeds { @follows(old self) }

  root = call.shapes[call.root.index]
  if root is :tuple(fields) and key is :tuple(items) and items.size == fields.size {
    for at, item in items {
      ref = fields[at].within(call.root.is_reversed)
      @write_leaf(call, call.shapes[ref.index], item, ref.is_reversed)
    }
  } else {
    @write_leaf(call, root, key, call.root.is_reversed)
  }

  @bounds.push(@out.size)
}

// Returns the places of the keys that were added.
pub fn Encoder.sort(edit self) -> List<Place> {
  spec count = old @bounds.size - 1
  claim if (old self).has_keys(count) { is_grouping(result, count) }

  radix.sort(edit @out, @bounds)
}

// Forgets the keys that were added.
pub fn Encoder.clear(edit self) {
  @out.size = 0
  @bounds.truncate(1)
}

inline fn Encoder.write_leaf(edit self, call: Call, shape: Shape, key: Key, is_reversed: Bool) {
  match key {
    :int(number) => @write_int(call, shape, number, is_reversed)
    :text(text) => @write_text(call, shape, text, is_reversed)
    _ if shape is :ignored => {}
    else => fail call.mismatch(shape, Outline.of(key), @position())
  }
}

inline fn Encoder.write_int(edit self, call: Call, shape: Shape, number: Int, is_reversed: Bool) {
  if shape is :int {
    @out.put_int(if is_reversed { ~number } else { number })
  } else if shape is :small(bound) and 0 <= number < bound {
    @out.put_below(if is_reversed { bound - 1 - number } else { number }, bound)
  } else {
    @refuse_unless_ignored(call, shape, :int(number))
  }
}

inline fn Encoder.write_text(edit self, call: Call, shape: Shape, text: Str, is_reversed: Bool) {
  if shape is not :text { return @refuse_unless_ignored(call, shape, :text) }
  start = @out.size
  @out.put_text(text)
  if is_reversed { @out.invert_from(start) }
}

// Classes have no order, so there's nothing to reverse.
fn Encoder.write_link(edit self, call: Call, shape: Shape, target: Int) {
  if shape is :link and call.mode is :merging(classes) and classes.get(target) is some(class) {
    @out.put_below(class, classes.size)
  } else {
    @refuse_unless_ignored(call, shape, :link(target))
  }
}

// Writes a part of a key that's inside `depth` tuples, lists and bags.
// allow(may-not-terminate): it stops at recursion_limit.
inline fn Encoder.write(edit self, call: Call, take part: Key, first_ref: Ref, depth: Int) {
  claim @continues(old self)

  var key = part, ref = first_ref
  while key is :case(tag, _)
      and call.shapes[ref.index] is :variant(cases)
      and 0 <= tag < cases.size {
    @out.put_below(if ref.is_reversed { cases.size - 1 - tag } else { tag }, cases.size)
    ref = cases[tag].within(ref.is_reversed)
    :case(_, payload) = take key else panic("it's a case")
    key = payload
  }

  shape = call.shapes[ref.index]
  match take key {
    :int(number) => @write_int(call, shape, number, ref.is_reversed)
    :text(text) => @write_text(call, shape, text, ref.is_reversed)
    :tuple(items) => @write_tuple(call, items, ref, depth)
    :list(items) => @write_list(call, items, ref, depth)
    :link(target) => @write_link(call, shape, target)
    :nothing => @refuse_unless_ignored(call, shape, :nothing)
    :case(tag, _) => @refuse_unless_ignored(call, shape, :case(tag))
  }
}

// This is the copy that `write` calls, since an inline function can't call itself.
fn Encoder.write_tuple(edit self, call: Call, take given: List<Key>, ref: Ref, depth: Int) {
  claim @continues(old self)

  @write_fields(call, given, ref, depth)
}

inline fn Encoder.write_fields(edit self, call: Call, take given: List<Key>, ref: Ref, depth: Int) {
  claim @continues(old self)

  if depth == recursion_limit { return @write_deep(call, :tuple(given), ref) }
  shape = call.shapes[ref.index]
  var items = given
  if shape is :tuple(fields) and items.size == fields.size {
    for at in 0..items.size {
      item = replace(edit items[at], :nothing)
      @write(call, item, fields[at].within(ref.is_reversed), depth + 1)
    }
  } else {
    @refuse_unless_ignored(call, shape, :tuple(items.size))
  }
}

fn Encoder.write_list(edit self, call: Call, take given: List<Key>, ref: Ref, depth: Int) {
  claim @continues(old self)

  if depth == recursion_limit { return @write_deep(call, :list(given), ref) }
  shape = call.shapes[ref.index]
  match shape {
    :list(_) | :bag(_) => @write_elements(call, given, ref, depth)
    // A bag goes the deep way even if it's too small to cut, since the two ways mustn't meet.
    :limit(_, inner) if call.shapes[inner] is :bag(_) => @write_deep(call, :list(given), ref)
    :limit(count, inner) => {
      var items = given
      surplus = items.split_off(min(count, items.size))
      @write_elements(call, items, Ref { ..ref, index: inner }, depth)
      if not surplus.is_empty() { checker.check_cut(call, :list(surplus), ref, @position()) }
    }
    else => @refuse_unless_ignored(call, shape, :list)
  }
}

// Writes all of the elements of a list or a bag.
inline fn Encoder.write_elements(
  edit self,
  call: Call,
  take given: List<Key>,
  ref: Ref,
  depth: Int,
) {
  claim @continues(old self)

  shape = call.shapes[ref.index]
  (:list(element) | :bag(element)) = shape else panic("only a list or a bag has elements")

  var items = given
  start = @out.size
  first = @elements.size
  is_sorted = shape is :bag(_) and items.size > 1
  for edit item in items {
    if is_sorted { @elements.push(@out.size) }
    @out.put_marker(true, false)

    // Elements are often small tuples, for which a call would cost as much as the writing.
    match replace(edit item, :nothing) {
      :tuple(parts) => @write_fields(call, parts, element, depth + 1)
      other => @write(call, other, element, depth + 1)
    }
  }

  if is_sorted {
    @elements.push(@out.size)
    bags.sort(edit @out, @elements[first..])
    @elements.truncate(first)
  }

  @out.put_marker(false, false)
  if ref.is_reversed { @out.invert_from(start) }
}

fn Encoder.write_deep(edit self, call: Call, take key: Key, ref: Ref) {
  deep.write(call, key, ref, @position(), edit @out)
}

// A part that can't be written in its shape doesn't fit, unless that shape takes any key at all.
inline fn Encoder.refuse_unless_ignored(self, call: Call, shape: Shape, part: Outline) {
  if shape is not :ignored { fail call.mismatch(shape, part, @position()) }
}

fn Encoder.position(self) -> Size { @bounds.size - 1 }
