// Takes keys apart, and writes each as a string of bytes. Once their bags are filled in, the
// strings sort as the keys compare, and are equal only if the keys are. Nothing here recurses,
// since a key may be of any depth.

import ../discrim { Key }
import ./codes
import ./layers { Layer }
import ./plan { Link, Plan, Shape }

// One of these comes before each element of a list, and the other after its last.
const another_element: u8 = 1
const end_of_list: u8 = 0

// A tuple, a list or a bag that's partly written. `rest` has its remaining items, last first.
type Open { link: Link, begun: Size = 0, rest: List<Key> }

// `depth` counts the bags that are open, which makes it the layer that's being written.
pub type Encoder { plan: Plan, layers: List<Layer>, depth: Size = 0, open: List<Open> = [] }

pub fn Encoder.new(take plan: Plan) -> Encoder { Encoder { plan, layers: [Layer()] } }

// Adds the batch's next key. After a failure, the encoder is of no more use.
pub fn Encoder.add(edit self, take key: Key) {
  @begin(key, @plan.root)
  while edit @open.last() is some(open) {
    edit strings = @layers[@depth].strings
    is_done = open.rest.is_empty()
    is_reversed = open.link.is_reversed
    link = match @plan.shapes[open.link.index] {
      :tuple(fields) => fields.get(open.begun).map(field => field.within(is_reversed))
      :list(element) => {
        marker = if is_done { end_of_list } else { another_element }
        strings.bytes.push(if is_reversed { ~marker } else { marker })
        some(element.within(is_reversed))
      }
      // A reversed bag's elements are ranked in their own order, and then its gap is inverted.
      :bag(element) => {
        if open.begun > 0 { strings.end_string() }
        if is_done { @depth -= 1 }
        some(element)
      }
      else => panic("only a tuple, a list or a bag is left open")
    }

    if open.rest.pop() is some(item) {
      open.begun += 1
      @begin(item, link else panic("a tuple that fits has a field for each item"))
    } else {
      @open.pop()
    }
  }

  @layers[0].strings.end_string()
}

// Returns the layers. The first has a string for each key, in the order that they were added.
pub fn Encoder.finish(take self) -> List<Layer> { take @layers }

// Writes a part of a key as far as its first tuple, list or bag, which it leaves open.
fn Encoder.begin(edit self, take part: Key, first_link: Link) {
  var key = part, link = first_link
  loop {
    shape = @plan.shapes[link.index]
    if shape is :ignored { return }
    if not shape.fits(key) { fail shape.mismatch(key, @layers[0].strings.count()) }

    edit out = @layers[@depth].strings.bytes
    start = out.size
    put_outermost(edit out, shape, key)
    if link.is_reversed { codes.invert(edit out[start..]) }

    match take key {
      :nothing | :int(_) | :text(_) => return
      :tuple(items) | :list(items) => {
        if shape is :bag(_) { @open_bag(items.size, link.is_reversed) }
        var rest = items
        rest.reverse()
        return @open.push(Open { link, rest })
      }
      :case(tag, payload) => {
        :variant(cases) = shape else panic("a case fits only a variant")
        key = payload
        link = cases[tag].within(link.is_reversed)
      }
    }
  }
}

// Writes what a key that fits its shape says by itself, without the parts inside it.
fn put_outermost(edit out: List<u8>, shape: Shape, key: Key) {
  match (shape, key) {
    (:small(bound), :int(number)) => codes.put_below(edit out, number, bound)
    (:variant(cases), :case(tag, _)) => codes.put_below(edit out, tag, cases.size)
    (:int, :int(number)) => codes.put_int(edit out, number)
    (:text, :text(text)) => codes.put_text(edit out, text)
    else => {}
  }
}

fn Encoder.open_bag(edit self, size: Size, is_reversed: Bool) {
  @layers[@depth].leave_gap(size, is_reversed)
  @depth += 1
  if @depth == @layers.size { @layers.push(Layer()) }
}
