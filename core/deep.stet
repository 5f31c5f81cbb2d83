// Writes a key of any depth as a string of bytes, in linear time and without recursing. The strings
// of two keys sort as the keys compare, and are equal only if the keys are.

import ../discrim { Key }
import ./call { Call, Mode, Outline }
import ./checker
import ./codes { Buffer }
import ./layers { Layers }
import ./plan { Ref, Shape }

// A tuple, a list or a bag that's partly written. `rest` has its remaining items, last first.
// `next` is a tuple's next field, a list's next element or a bag's next slot.
type Open { ref: Ref, next: Size, rest: List<Key> }

// `unsorted` has the key with its bags in the order that they were given. `depth` counts the bags
// that are open, and `position` is the key's in its batch.
type Writer {
  position: Size,
  unsorted: Buffer = Buffer {},
  layers: Layers,
  depth: Size = 0,
  open: List<Open> = [],
}

pub fn write(call: Call, take key: Key, ref: Ref, position: Size, edit out: Buffer) {
  claim out.size >= old out.size

  var writer = Writer { position, layers: Layers() }
  writer.write(call, key, ref)
  writer.layers.write_sorted(writer.unsorted.written(), edit out)
}

fn Writer.write(edit self, call: Call, take key: Key, root: Ref) {
  @begin(call, key, root)
  while edit @open.last() is some(open) {
    (shape, limit) = call.unlimited(open.ref)
    if shape is :list(_) and open.next == limit {
      open.rest.reverse()
      checker.check_cut(call, :list(open.rest.take()), open.ref, @position)
    }

    is_done = open.rest.is_empty()
    is_reversed = open.ref.is_reversed
    ref = match shape {
      :tuple(fields) => fields.get(open.next).map(field => field.within(is_reversed))
      :list(element) => {
        @unsorted.put_marker(not is_done, is_reversed)
        some(element.within(is_reversed))
      }
      :bag(element) => {
        @layers.mark(open.next, @unsorted.size)
        @unsorted.put_marker(not is_done, is_reversed)
        if is_done { @depth -= 1 }
        some(element.within(is_reversed))
      }
      else => panic("only a tuple, a list or a bag is left open")
    }

    if open.rest.pop() is some(item) {
      open.next += 1
      @begin(call, item, ref else panic("a tuple that fits has a field for each item"))
    } else {
      @open.pop()
    }
  }
}

// Writes a part of a key as far as its first tuple, list or bag, which it leaves open.
fn Writer.begin(edit self, call: Call, take part: Key, first_ref: Ref) {
  var key = part, ref = first_ref
  loop {
    (shape, limit) = call.unlimited(ref)
    if shape is :ignored { return }
    if not call.fits(shape, key) { fail call.mismatch(shape, Outline.of(key), @position) }

    start = @unsorted.size
    put_outermost(edit @unsorted, shape, key, call.mode)
    if ref.is_reversed { @unsorted.invert_from(start) }

    match take key {
      :nothing | :int(_) | :text(_) | :link(_) => return
      :tuple(items) | :list(items) => {
        var rest = items, next: Size = 0
        if shape is :bag(_) {
          next = @layers.open_bag(@depth, rest.size, min(rest.size, limit), ref.is_reversed)
          @depth += 1
        }

        rest.reverse()
        return @open.push(Open { ref, next, rest })
      }
      :case(tag, payload) => {
        :variant(cases) = shape else panic("a case fits only a variant")
        key = payload
        ref = cases[tag].within(ref.is_reversed)
      }
    }
  }
}

// Writes what a key that fits its shape says by itself, without the parts inside it.
fn put_outermost(edit out: Buffer, shape: Shape, key: Key, mode: Mode) {
  match (shape, key) {
    (:small(bound), :int(number)) => out.put_below(number, bound)
    (:variant(cases), :case(tag, _)) => out.put_below(tag, cases.size)
    (:int, :int(number)) => out.put_int(number)
    (:text, :text(text)) => out.put_text(text)
    (:link, :link(target)) if mode is :merging(classes) =>
      out.put_below(classes[target], classes.size)
    else => {}
  }
}
