// Takes keys apart, and writes each as a string of bytes. Once their bags are filled in, the
// strings sort as the keys compare, and are equal only if the keys are. Nothing here recurses,
// since a key may be of any depth.

import ../discrim { Key }
import ./codes
import ./layers { Layer }
import ./plan { Link, Plan }

// One of these comes before each element of a list, and the other after its last.
const another_element: u8 = 1
const end_of_list: u8 = 0

// A tuple, a list or a bag that's partly written. `rest` has its remaining items, last first.
type Open { link: Link, begun: Size = 0, rest: List<Key> }

// `depth` counts the bags that are open, which makes it the layer that's being written.
pub type Encoder { plan: Plan, layers: List<Layer>, depth: Size = 0, open: List<Open> = [] }

pub fn Encoder.new(take plan: Plan) -> Encoder { Encoder { plan, layers: [Layer()] } }

// Adds the batch's next key. After a failure, the encoder is of no more use.
pub fn Encoder.add(edit self, take key: Key) {
  @begin(key, @plan.root)
  while edit @open.last() is some(open) {
    edit strings = @layers[@depth].strings
    is_done = open.rest.is_empty()
    link = match @plan.shapes[open.link] {
      :tuple(fields) => fields.get(open.begun)
      :list(element) => {
        strings.bytes.push(if is_done { end_of_list } else { another_element })
        some(element)
      }
      :bag(element) => {
        if open.begun > 0 { strings.end_string() }
        if is_done { @depth -= 1 }
        some(element)
      }
      else => panic("only a tuple, a list or a bag is left open")
    }

    if open.rest.pop() is some(item) {
      open.begun += 1
      @begin(item, link else panic("a tuple that fits has a field for each item"))
    } else {
      @open.pop()
    }
  }

  @layers[0].strings.end_string()
}

// Returns the layers. The first has a string for each key, in the order that they were added.
pub fn Encoder.finish(take self) -> List<Layer> { take @layers }

// Writes a part of a key as far as its first tuple, list or bag, which it leaves open.
fn Encoder.begin(edit self, take part: Key, first_link: Link) {
  var key = part, link = first_link
  loop {
    shape = @plan.shapes[link]
    if shape is :ignored { return }
    if not shape.fits(key) { fail shape.mismatch(key, @layers[0].strings.ends.size) }

    edit out = @layers[@depth].strings.bytes
    match take key {
      :nothing => panic("nothing fits only where the key is ignored")
      :int(number) => {
        :small(bound) = shape else return codes.put_int(edit out, number)
        return codes.put_fixed(edit out, u64(number), codes.width_of(u64(bound - 1)))
      }
      :text(text) => return codes.put_text(edit out, text)
      :tuple(items) | :list(items) => {
        if shape is :bag(_) { @open_bag(items.size) }
        var rest = items
        rest.reverse()
        return @open.push(Open { link, rest })
      }
      :case(tag, payload) => {
        :variant(cases) = shape else panic("a case fits only a variant")
        codes.put_fixed(edit out, u64(tag), codes.width_of(u64(cases.size - 1)))
        key = payload
        link = cases[tag]
      }
    }
  }
}

fn Encoder.open_bag(edit self, size: Size) {
  @layers[@depth].leave_gap(size)
  @depth += 1
  if @depth == @layers.size { @layers.push(Layer()) }
}
