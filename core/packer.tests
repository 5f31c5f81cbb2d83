// Ways for a batch's numbers to keep leaving the range that a field has so far.
type Drift = rising | falling | both_ways | from_the_top | from_the_bottom | ever_faster

fn Drift.number(self, at: Int) -> Int {
  match self {
    :rising => at
    :falling => -at
    :both_ways => if at % 2 == 0 { at } else { -at }
    :from_the_top => Int.max_value() - at
    :from_the_bottom => Int.min_value() + at
    :ever_faster => -at * at * at
  }
}

// Returns how many of the keys made the packer go over its words again. All have to be packed.
fn repackings(shape: Discriminator, keys: [Key]) -> Int {
  var packer = Packer.of(shape, keys.size) else panic("ints can be packed")
  var count = 0
  for key in keys {
    count += Int(packer.pack(key) is none)
    expect packer.add(key) is :packed
  }

  count
}

test "an int that drifts is packed again only a few times" {
  drift = each(Drift.all)
  shape: Discriminator = each(Discriminator.int, Discriminator.descending(:int))
  expect repackings(shape, List.filled_by(5000, at => :int(drift.number(at)))) <= 2
}

// The last field leaves the others few bits to spare, and they grow at different rates. A range
// that grows by half each time passes 5,000 in 22 steps.
test "ints in a crowded word are packed again only as often as their ranges grow by half" {
  drift = each(Drift.rising, :falling, :both_ways, :from_the_top, :from_the_bottom)
  keys: List<Key> = List.filled_by(5000, at => {
    :tuple([:int(drift.number(at)), :int(drift.number(at / 7)), :int(0)])
  })

  expect repackings(:tuple([:int, :descending(:int), :small(1 << 24)]), keys) <= 2 * 22
}
