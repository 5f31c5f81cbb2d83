// Times `ranks` on several kinds of key at growing sizes. If time is linear, the nanoseconds for
// each unit stay level along a row, apart from the effects of the processor's caches.
//
// With a workload's name and a size as arguments, it runs just that, for a profiler.

import discrim { Discriminator, Key }
import random

// Each has about `size` units, which are ints, texts or the nodes of trees.
type Workload = ints | tuples | texts | small_bags | huge_bags | bushy_trees | deep_trees

const tree: Discriminator = :recursive("tree", :bag(:again("tree")))

fn ranks(workload: Workload, size: Size) -> List<Int> {
  var rng = random.new(1)
  match workload {
    :ints => rank_made(:int, size, () => :int(rng.below(Int.max_value())))
    :tuples => rank_made(:tuple([:small(100), :small(1000), :int]), size / 3, () => {
      :tuple([:int(rng.below(100)), :int(rng.below(1000)), :int(rng.below(1000))])
    })
    :texts => rank_made(:text, size, () => :text("/shop/orders/{rng.below(size)}"))
    :small_bags => rank_made(:bag(:int), size / 8, () => {
      :list(List.filled_by(8, _ => :int(rng.below(1000))))
    })
    :huge_bags => rank_made(:bag(:int), 2, () => {
      :list(List.filled_by(size / 2, _ => :int(rng.below(size))))
    })
    :bushy_trees => rank_made(tree, 2, () => bushy_tree(size / 2))
    :deep_trees => rank_made(tree, 2, () => deep_tree(size / 4))
  }
}

fn rank_made(shape: Discriminator, count: Size, next_key: fn() -> Key) -> List<Int> {
  shape.ranks(List.filled(count, false), _ => next_key())
}

// allow(deep-input): the size halves at each level.
fn bushy_tree(size: Int) -> Key {
  claim terminates

  if size < 3 { :list([]) } else { :list([bushy_tree(size / 2), bushy_tree(size / 2)]) }
}

fn deep_tree(depth: Int) -> Key {
  var key: Key = :list([])
  for _ in 0..depth { key = :list([key, :list([])]) }
  key
}

fn nanoseconds_for_each(workload: Workload, size: Size) -> Int {
  start = Clock.monotonic()
  if ranks(workload, size).is_empty() { panic("every workload has keys") }
  (Clock.monotonic() - start).micros() * 1000 / size
}

fn main() -> u8 {
  if Env.args() is [name, size_text] {
    workload = Workload.from_name(name.utf8_lossy()) else return 2
    size = size_text.to_int() else return 2
    if not (8 <= size <= 1 << 48) { return 2 }
    Console.print("{nanoseconds_for_each(workload, size)} ns for each unit")
    return 0
  }

  sizes: List<Size> = [1 << 14, 1 << 17, 1 << 20, 1 << 23]
  Console.print("ns for each unit" + sizes.map(size => size.with_commas().pad_start(11)).join(""))
  for workload in Workload.all {
    cells = sizes.map(size => "{nanoseconds_for_each(workload, size)}".pad_start(11))
    Console.print(workload.name.pad_end(16) + cells.join(""))
  }

  0
}
