// Takes keys apart, and writes each as a string of bytes. The strings sort as the keys compare, and
// are equal only if the keys are. Nothing here recurses, since a key may be of any depth.

import ../discrim { Key }
import ./codes
import ./plan { Link, Plan }
import ./radix { Strings }

// One of these comes before each element of a list, and the other after its last.
const another_element: u8 = 1
const end_of_list: u8 = 0

// A tuple or a list that's partly written. `rest` has its remaining items, last first.
type Open { link: Link, rest: List<Key> }

pub type Encoder { plan: Plan, strings: Strings = Strings {}, open: List<Open> = [] }

pub fn Encoder.new(take plan: Plan) -> Encoder { Encoder { plan } }

// Adds the batch's next key. After a failure, the encoder is of no more use.
pub fn Encoder.add(edit self, take key: Key) {
  @begin(key, @plan.root)
  while edit @open.last() is some(open) {
    shape = @plan.shapes[open.link]
    item = open.rest.pop() else {
      if shape is :list(_) { @strings.bytes.push(end_of_list) }
      @open.pop()
      continue
    }

    link = match shape {
      :tuple(fields) => fields[fields.size - 1 - open.rest.size]
      :list(element) => {
        @strings.bytes.push(another_element)
        element
      }
      else => panic("only a tuple or a list is left open")
    }

    @begin(item, link)
  }

  @strings.end_string()
}

// Returns a string for each key, in the order that they were added.
pub fn Encoder.finish(take self) -> Strings { take @strings }

// Writes a part of a key as far as its first tuple or list, which it leaves open.
fn Encoder.begin(edit self, take part: Key, first_link: Link) {
  var key = part, link = first_link
  edit out = @strings.bytes
  loop {
    shape = @plan.shapes[link]
    if not shape.fits(key) { fail shape.mismatch(key, @strings.ends.size) }

    match take key {
      :int(number) => {
        :small(bound) = shape else return codes.put_int(edit out, number)
        return codes.put_fixed(edit out, u64(number), codes.width_of(u64(bound - 1)))
      }
      :text(text) => return codes.put_text(edit out, text)
      :tuple(items) | :list(items) => {
        var rest = items
        rest.reverse()
        return @open.push(Open { link, rest })
      }
      :case(tag, payload) => {
        :variant(cases) = shape else panic("a case fits only a variant")
        codes.put_fixed(edit out, u64(tag), codes.width_of(u64(cases.size - 1)))
        key = payload
        link = cases[tag]
      }
    }
  }
}
