// Checks that the time for each unit of key stays level as batches grow, in the forms that strain
// each part of the package. A unit is an int, a byte of text, a link, a node of a tree or a part of
// a discriminator.
//
// Times are only compared with others from the same run, so a slow machine passes too.

import discrim { Cycle, Discriminator, Key }
import random
import ./support/keys { tree }
import ./support/nesting { Level, Nesting }

const base_size = 1 << 9
const larger_sizes: List<Size> = [1 << 12, 1 << 15, 1 << 18]

// Caches make a unit up to about seven times as slow. Quadratic time makes it 512 times as slow.
const max_slowdown = 40

// A busy machine only adds time, so the quickest of several runs counts.
const max_runs = 8

const linked: Discriminator = :recursive("t", :variant([:bag(:link), :bag(:again("t"))]))

type Workload =
  | rising_ints
  | falling_ints
  | ints_both_ways
  | ints_in_a_crowded_word
  | ints_that_outgrow_a_word
  | equal_ints
  | ints_of_every_width
  | one_cycle
  | equal_texts
  | texts_that_extend_each_other
  | two_long_texts
  | wide_tuples
  | small_bags
  | huge_bags
  | bag_of_equal_elements
  | deep_bags
  | deep_reversed_lists
  | deep_cases
  | many_deep_parts
  | many_names
  | cut_lists
  | cut_bags
  | huge_cut_bags
  | deep_cut_lists
  | deep_cut_bags
  | many_limits

// These are for the merging calls.
type Linking =
  | chain_to_earlier
  | chain_to_later
  | shared_operands
  | random_operands
  | one_wide_level
  | huge_bags_of_links
  | deep_links
  | unused_cases
  | ring
  | many_cycles
  | cut_links

data Batch { shape: Discriminator, keys: List<Key>, is_merged: Bool = false }
data NotLinear { workload: Text, size: Int, slowdown: Int }

fn batch(shape: Discriminator, count: Size, key_at: fn(Int) -> Key) -> Batch {
  Batch { shape, keys: List.filled_by(count, at => key_at(at)) }
}

fn int_keys(count: Size, number_at: fn(Int) -> Int) -> List<Key> {
  List.filled_by(count, at => :int(number_at(at)))
}

// Lists that are nested to a depth, with an empty one beside each.
fn chain(depth: Int) -> Key {
  var key: Key = :list([])
  for _ in 0..depth { key = :list([key, :list([])]) }
  key
}

// Returns a batch of about `size` units.
fn Workload.batch(self, size: Size) -> Batch {
  var rng = random.new(1)
  match self {
    :rising_ints => batch(:int, size, at => :int(at))
    :falling_ints => batch(:int, size, at => :int(-at))
    :ints_both_ways => batch(:int, size, at => :int(if at % 2 == 0 { at } else { -at }))
    :ints_in_a_crowded_word => batch(:tuple([:int, :int, :small(1 << 10)]), size / 3, at => {
      :tuple([:int(-at), :int(at / 64), :int(0)])
    })
    :ints_that_outgrow_a_word => batch(:int, size, at => {
      :int(if at == size - 1 { Int.max_value() } else { -at })
    })
    :equal_ints => batch(:int, size, _ => :int(7))
    :ints_of_every_width => batch(:int, size, _ => :int(rng.below(1 << rng.below(40))))
    :one_cycle => batch(:small(size), size, at => :int((at + 1) % size))
    :equal_texts => batch(:text, size / 8, _ => :text("all same"))
    :texts_that_extend_each_other => batch(:text, (2 * size).isqrt(), at => :text("a".repeat(at)))
    :two_long_texts => batch(:text, size / 2, at => {
      :text("a".repeat(if at < 2 { size / 4 } else { 1 }))
    })
    :wide_tuples => batch(:tuple(List.filled(size / 4, Discriminator.small(1))), 4, _ => {
      :tuple(int_keys(size / 4, _ => 0))
    })
    :small_bags => batch(:bag(:int), size / 12, _ => :list(int_keys(12, _ => rng.below(1000))))
    :huge_bags => batch(:bag(:int), 2, _ => :list(int_keys(size / 2, _ => rng.below(size))))
    :bag_of_equal_elements => batch(:bag(:int), 2, _ => :list(int_keys(size / 2, _ => 7)))
    :deep_bags => batch(tree, 2, _ => chain(size / 4))
    :deep_reversed_lists => {
      batch(:recursive("t", :descending(:list(:again("t")))), 2, _ => chain(size / 4))
    }
    :deep_cases => batch(:recursive("t", :variant([:ignored, :again("t")])), 2, _ => {
      var key: Key = :case(0, :nothing)
      for _ in 0..size / 2 { key = :case(1, key) }
      key
    })
    :many_deep_parts => batch(tree, size / 128, _ => chain(64))
    :many_names => {
      var shape: Discriminator = :int
      for at in 0..size { shape = :recursive("name {at}", shape) }
      batch(shape, 2, at => :int(at))
    }
    :cut_lists =>
      batch(:limit(2, :list(:int)), size / 4, _ => :list(int_keys(4, _ => rng.below(1000))))
    :cut_bags =>
      batch(:limit(2, :bag(:int)), size / 4, _ => :list(int_keys(4, _ => rng.below(1000))))
    :huge_cut_bags =>
      batch(:limit(size / 4, :bag(:int)), 2, _ => :list(int_keys(size / 2, _ => rng.below(size))))
    :deep_cut_lists =>
      batch(:recursive("t", :limit(1, :list(:again("t")))), 2, _ => chain(size / 4))
    :deep_cut_bags => batch(:recursive("t", :limit(1, :bag(:again("t")))), 2, _ => chain(size / 4))
    :many_limits => {
      var shape: Discriminator =
        :list(:variant(List.filled_by(size / 4, at => :limit(1, :again("name {at}")))))
      for at in 0..size / 4 { shape = :recursive("name {at}", :limit(1 + at, shape)) }
      batch(shape, size / 4, at => :list([:case(at, :list([]))]))
    }
  }
}

// A key for `linked`, which is a bag of links.
fn links(targets: [Int]) -> Key { :case(0, :list(targets.map(target => :link(target)))) }

// Returns a batch of about `size` units.
fn Linking.batch(self, size: Size) -> Batch {
  var rng = random.new(1)
  count = size / 4
  leaf = links([])
  made = match self {
    :chain_to_earlier => batch(linked, count, at => if at == 0 { leaf } else { links([at - 1]) })
    :chain_to_later =>
      batch(linked, count + 1, at => if at == count { leaf } else { links([at + 1]) })
    :shared_operands => batch(linked, count, at => {
      if at < 2 { leaf } else { links([at - 1, at - 1, at - 2]) }
    })
    :random_operands => batch(linked, count, at => {
      if at == 0 { leaf } else { links([rng.below(at), rng.below(at)]) }
    })
    :one_wide_level => batch(linked, count, at => if at == 0 { leaf } else { links([0]) })
    :huge_bags_of_links => batch(linked, count + 2, at => {
      if at < count {
        links(List.filled(min(at, 1), at - 1))
      } else {
        links(List.filled_by(count, _ => rng.below(count)))
      }
    })
    :deep_links => batch(linked, 3, at => {
      var key = leaf
      for _ in 0..at * count / 2 { key = :case(1, :list([key, links([at - 1])])) }
      key
    })
    :unused_cases => batch(:variant(List.filled(count, Discriminator.bag(:link))), count, at => {
      if at == 0 { leaf } else { links([at - 1]) }
    })
    :ring => batch(linked, count, at => links([(at + 1) % count]))
    // A long chain leads to them, so the lowest position on one is far from 0.
    :many_cycles =>
      batch(linked, count, at => links([min(at + 1, count - 1), max(at - 1, count / 2)]))
    :cut_links => batch(:variant([:limit(1, :list(:link))]), count, at => {
      if at == 0 { leaf } else { links([rng.below(at), at - 1]) }
    })
  }

  Batch { ..made, is_merged: true }
}

// Times each call that moves or numbers values, and not the making of the batch.
fn Batch.time(self) -> Duration {
  positions = List.filled_by(@keys.size, at => at)
  start = Clock.monotonic()
  if @is_merged {
    _ = @shape.class_numbers(positions, at => @keys[at]) catch Cycle(_) {}
    _ = @shape.classes(positions, at => @keys[at]) catch Cycle(_) {}
    _ = @shape.compact(positions, at => @keys[at]) catch Cycle(_) {}
  } else {
    _ = @shape.sort(positions, at => @keys[at])
    _ = @shape.group(positions, at => @keys[at])
    _ = @shape.deduplicate(positions, at => @keys[at])
    _ = @shape.ranks(positions, at => @keys[at])
  }

  Clock.monotonic() - start
}

// Returns the least time that a batch takes. It stops trying once that's under `enough`.
fn Batch.least_time(self, enough: Duration) -> Duration {
  var least = @time()
  for _ in 1..max_runs {
    if least < enough { break }
    least = min(least, @time())
  }

  least
}

fn check_growth(workload: Str, batch_of: fn(Size) -> Batch) {
  base = max(batch_of(base_size).least_time(0s), 1us)

  // The sizes rise, so that quadratic time fails at one that it can finish.
  for size in larger_sizes {
    linear = base * (size / base_size)
    time = batch_of(size).least_time(linear * max_slowdown)
    slowdown = time.micros() / linear.micros()
    if slowdown >= max_slowdown { fail NotLinear { workload, size, slowdown } }
    Console.print("{workload}, {size} units: {time}, against {linear} if it were level")
  }
}

fn main() {
  for workload in Workload.all { check_growth(workload.name, size => workload.batch(size)) }
  for linking in Linking.all { check_growth(linking.name, size => linking.batch(size)) }

  // Here it's the discriminator that grows, by each kind of level and by each two in turn.
  for at, inner in Level.all {
    for outer in Level.all[at..] {
      check_growth("{inner} in {outer}", size => {
        nesting = Nesting { levels: [inner, outer], depth: size / 2, references: size / 2 }
        batch(nesting.shape(), 1, number => nesting.key(number))
      })
    }
  }
}
