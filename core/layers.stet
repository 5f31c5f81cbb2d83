// Puts the elements of a key's bags in order, in linear time however deeply the bags are nested.
//
// The elements of the outermost bags are the first layer, those of the bags inside them are the
// second, and so on. Starting from the last layer, one sort ranks all the elements of a layer, by
// summaries in which each bag is replaced with the ranks of its own elements. An element of any
// size is then one number to the layers above, so no byte is read again for each bag that it's
// nested in. The bytes are only moved once, when all of the orders are known.
//
// Ranks of different layers never meet. Two summaries that are equal up to a bag have the same kind
// of bag there, and their elements are in the same layer.

import ./codes { Buffer }
import ./places { index_of, is_first }
import ./radix

// A position in the key's bytes, and how many bags begin before it.
type Mark { at: Size, bags_before: Size }

// The key's bytes between two marks.
type Span { from: Mark, to: Mark }

// A bag has a slot for each element, from `first_slot` on, and one more for its end. `placed`
// counts the elements whose ranks are known. All are ranked, but only the first `kept` are written.
type Bag { first_slot: Size, size: Size, kept: Size, is_reversed: Bool, placed: Size = 0 }

// An element, by the slot that it was written in, and its rank in its layer. Ranks start at 1.
type Member { slot: Size, rank: Size }

// A layer's summaries, each with the bag and the slot of its element. The next layer reuses them.
type Summaries {
  buffer: Buffer = Buffer {},
  bounds: List<Size> = [0],
  owners: List<(Size, Size)> = [],
}

// A key's bags, in the order that they begin, and their numbers by layer. For each slot, `marks`
// has where its element was written, and `members` has the element that belongs there.
pub type Layers {
  bags: List<Bag> = [],
  layers: List<List<Size>> = [],
  marks: List<Mark> = [],
  members: List<Member> = [],
}

pub fn Layers.new() -> Layers { Layers {} }

// Notes a bag that's about to be written inside `depth` others, and returns its first slot.
pub fn Layers.open_bag(edit self, depth: Size, size: Size, kept: Size, is_reversed: Bool) -> Size {
  first_slot = @marks.size
  if depth == @layers.size { @layers.push([]) }
  @layers[depth].push(@bags.size)
  @bags.push(Bag { first_slot, size, kept, is_reversed })
  @marks.grow_by(size + 1, Mark { at: 0, bags_before: 0 })
  first_slot
}

// Notes that a slot's element, or its bag's end, is about to be written at `at`.
pub fn Layers.mark(edit self, slot: Size, at: Size) {
  @marks[slot] = Mark { at, bags_before: @bags.size }
}

// Appends the key's bytes with the elements of each bag in order.
pub fn Layers.write_sorted(edit self, bytes: [u8], edit out: Buffer) {
  claim out.size >= old out.size

  @members.grow_to(@marks.size, Member { slot: 0, rank: 0 })
  var rank_count: Size = 0, summaries = Summaries {}
  while @layers.pop() is some(layer) {
    rank_count = @rank(layer, bytes, rank_count, edit summaries)
  }

  start = Mark { at: 0, bags_before: 0 }
  var spans: List<Span> = [
    Span { from: start, to: Mark { at: bytes.size, bags_before: @bags.size } },
  ]
  while spans.pop() is some(span) {
    if @first_bag(span) is some(bag) {
      out.put_bytes(bytes[span.from.at..@marks[bag.first_slot].at])
      spans.push(@after(bag, span))
      for member in reverse @members_of(bag) { spans.push(@element(member.slot)) }
    } else {
      out.put_bytes(bytes[span.from.at..span.to.at])
    }
  }
}

// Fills in the members of a layer's bags, and returns how many ranks they have. `ranks_below` is
// that count for the next layer.
fn Layers.rank(
  edit self,
  layer: [Size],
  bytes: [u8],
  ranks_below: Size,
  edit summaries: Summaries,
) -> Size {
  edit out = summaries.buffer
  out.size = 0
  summaries.bounds.truncate(1)
  summaries.owners.clear()
  for number in layer {
    Bag { first_slot, size, .. } = @bags[number]
    for slot in first_slot..first_slot + size {
      @summarize(@element(slot), bytes, ranks_below, edit out)
      summaries.bounds.push(out.size)
      summaries.owners.push((number, slot))
    }
  }

  var rank: Size = 0
  for place in radix.sort(edit summaries.buffer, summaries.bounds) {
    if is_first(place) { rank += 1 }
    (number, slot) = summaries.owners[index_of(place)]
    edit bag = @bags[number]

    // A reversed bag's elements were written reversed, so their own order is by falling rank.
    position = if bag.is_reversed { bag.size - 1 - bag.placed } else { bag.placed }
    @members[bag.first_slot + position] = Member { slot, rank }
    bag.placed += 1
  }

  rank
}

// Appends an element's bytes, with the ranks of its bags' members in place of theirs. A bag ends
// with a number below all of the ranks, or above them if it's reversed.
fn Layers.summarize(self, element: Span, bytes: [u8], rank_count: Size, edit out: Buffer) {
  var rest = element
  while @first_bag(rest) is some(bag) {
    out.put_bytes(bytes[rest.from.at..@marks[bag.first_slot].at])
    for member in @members_of(bag) { out.put_below(member.rank, rank_count + 2) }
    out.put_below(if bag.is_reversed { rank_count + 1 } else { 0 }, rank_count + 2)
    rest = @after(bag, rest)
  }

  out.put_bytes(bytes[rest.from.at..rest.to.at])
}

fn Layers.element(self, slot: Size) -> Span { Span { from: @marks[slot], to: @marks[slot + 1] } }

fn Layers.first_bag(self, span: Span) -> Bag? {
  if span.from.bags_before < span.to.bags_before { @bags[span.from.bags_before] } else { none }
}

// Returns what's left of a span after the last element of one of its bags.
fn Layers.after(self, bag: Bag, span: Span) -> Span {
  Span { from: @marks[bag.first_slot + bag.size], to: span.to }
}

fn Layers.members_of(self, bag: Bag) -> [Member] {
  @members[bag.first_slot..bag.first_slot + bag.kept]
}
