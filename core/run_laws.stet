// Why a radix sort's runs end as the right places. Each fact is about where a string finally
// belongs, so it holds of one run whatever happens to the others. `base` is the position at which a
// slice of the words begins.

part of radix

spec fn Batch.strings(self) -> [[u8]] { strings_of(@bytes, @bounds) }

spec fn Batch.agree(self, i: Int, j: Int, size: Int) -> Bool {
  @has(i, size) and @has(j, size) and @strings()[i][..size] == @strings()[j][..size]
}

// Whether a word's string belongs in `start..end`, and so does the start of its group.
spec fn Batch.belongs(self, word: u64, start: Int, end: Int) -> Bool {
  index = @layout.index_in(word)
  @has(index, 0) and start <= group_start(@strings(), index) and position(@strings(), index) < end
}

// Whether the words are those that belong here, in input order, and agree before `offset`.
spec fn Batch.is_run(self, members: [u64], base: Int, offset: Int) -> Bool {
  every late in 0..members.size {
    @belongs(members[late], base, base + members.size)
      and @has(@layout.index_in(members[late]), offset)
      and every early in 0..late {
        @layout.index_in(members[early]) < @layout.index_in(members[late])
          and @agree(@layout.index_in(members[early]), @layout.index_in(members[late]), offset)
      }
  }
}

// Whether two words that were loaded at `offset` are in order, and are right about their strings.
spec fn Batch.precedes(self, a: u64, b: u64, offset: Int) -> Bool {
  (i, j) = (@layout.index_in(a), @layout.index_in(b))
  @has(i, 0)
    and @has(j, 0)
    and a < b
    and if @layout.key_in(a) != @layout.key_in(b) {
      @strings()[i].less(@strings()[j])
    } else if @layout.has_more(a) {
      i < j and @agree(i, j, offset + @layout.used_by(a))
    } else {
      i < j and @strings()[i] == @strings()[j]
    }
}

// Whether the words are those that belong here, and have been loaded and sorted.
spec fn Batch.is_stepped(self, sorted: [u64], base: Int, offset: Int) -> Bool {
  every late in 0..sorted.size {
    @belongs(sorted[late], base, base + sorted.size)
      and every early in 0..late { @precedes(sorted[early], sorted[late], offset) }
  }
}

// Whether each word is a place that's right, or is in one of the runs. Those are in order, and they
// count their positions so that the first word's is `first`.
spec fn Batch.is_pending(self, all: [u64], base: Int, runs: [Run], first: Int) -> Bool {
  (every late in 0..runs.size {
    first <= runs[late].start < runs[late].end <= first + all.size
      and @is_run(
        all[runs[late].start - first..runs[late].end - first],
        base + runs[late].start - first,
        runs[late].offset,
      )
      and every early in 0..late { runs[early].end <= runs[late].start }
  })
    and every at in 0..all.size {
      is_placed(@strings(), all[at], base + at)
        or any number in 0..runs.size { runs[number].start <= first + at < runs[number].end }
    }
}

spec fn Batch.is_done(self, all: [u64], base: Int) -> Bool {
  every at in 0..all.size { is_placed(@strings(), all[at], base + at) }
}

// Whether `loaded` is a run's words after they've all been loaded with one of them as the pivot.
spec fn Batch.are_loaded(self, loaded: [u64], members: [u64], pivot: u64, offset: Int) -> Bool {
  loaded.size == members.size
    and every at in 0..loaded.size { @is_loaded(loaded[at], members[at], pivot, offset) }
}

spec fn are_edges(edges: [Int], size: Int) -> Bool {
  (every edge in edges { 0 <= edge <= size })
    and every part in 1..edges.size { edges[part - 1] <= edges[part] }
}

// Whether each part of a run between two edges has the words that belong in it, sorted.
spec fn Batch.are_stepped(self, sorted: [u64], edges: [Int], run: Run) -> Bool {
  are_edges(edges, sorted.size) and every part in 0..edges.size - 1 {
    @is_stepped(sorted[edges[part]..edges[part + 1]], run.start + edges[part], run.offset)
  }
}

// Whether the parts between the edges are a run and then what's done, by turns.
spec fn Batch.are_even_parts(self, all: [u64], edges: [Int], runs: [Run]) -> Bool {
  runs.size > 0
    and edges.size == 2 * runs.size
    and are_edges(edges, all.size)
    and every part in 0..edges.size - 1 {
      if part % 2 == 0 {
        edges[part] == runs[part / 2].start
          and @is_run(all[edges[part]..edges[part + 1]], edges[part], runs[part / 2].offset)
      } else {
        @is_done(all[edges[part]..edges[part + 1]], edges[part])
      }
    }
}

// Whether each of the first parts between the edges is done, apart from the runs that it found.
spec fn Batch.are_pending(self, all: [u64], base: Int, edges: [Int], found: [List<Run>]) -> Bool {
  found.size < edges.size and are_edges(edges, all.size) and every part in 0..found.size {
    @is_pending(
      all[edges[part]..edges[part + 1]],
      base + edges[part],
      found[part],
      base + edges[part],
    )
  }
}

proof fn index_breaks_ties(layout: Layout, a: u64, b: u64) {
  require layout.key_in(a) == layout.key_in(b)
  claim (a < b) == (layout.index_in(a) < layout.index_in(b)) by bits
}

proof fn whole_batch_is_a_run(batch: Batch, all: [u64]) {
  require are_bounds(batch.bounds, batch.bytes.size), all.size == batch.bounds.size - 1
  require all.size <= 1 << batch.layout.index_bits, every at in 0..all.size { all[at] == at }
  claim batch.is_run(all, 0, 0)

  prove every at in 0..all.size { batch.layout.index_in(all[at]) == at }
}

proof fn loaded_ties_rise(
  batch: Batch,
  loaded: [u64],
  members: [u64],
  pivot: u64,
  base: Int,
  offset: Int,
) {
  require batch.is_run(members, base, offset), batch.are_loaded(loaded, members, pivot, offset)
  claim ties_rise(loaded, batch.layout.index_bits)
  claim if every at in 1..loaded.size { loaded[at - 1] <= loaded[at] } {
    is_sort_of(loaded, loaded)
  }

  prove every late in 0..loaded.size {
    every early in 0..late {
      if batch.layout.key_in(loaded[early]) == batch.layout.key_in(loaded[late]) {
        loaded[early] < loaded[late]
      }
    }
  } by {
    index_breaks_ties(batch.layout, loaded[early], loaded[late])
  }
}

proof fn pair_is_in_order(batch: Batch, a: u64, b: u64, pivot: [u8], offset: Int) {
  spec (i, j) = (batch.layout.index_in(a), batch.layout.index_in(b))

  require a < b, batch.agree(i, j, offset)
  require batch.layout.describes(a, batch.rest(i, offset), pivot),
    batch.layout.describes(b, batch.rest(j, offset), pivot)

  claim batch.precedes(a, b, offset)

  (x, y) = (batch.strings()[i], batch.strings()[j])
  words_follow_strings(batch.layout, a, b, x[offset..], y[offset..], pivot)
  less_past(x, y, offset)
  if batch.layout.key_in(a) == batch.layout.key_in(b) { index_breaks_ties(batch.layout, a, b) }
}

proof fn run_is_stepped(
  batch: Batch,
  sorted: [u64],
  loaded: [u64],
  members: [u64],
  base: Int,
  offset: Int,
) {
  spec pivot = members[members.size / 2]

  require members.size > 0, batch.is_run(members, base, offset)
  require batch.are_loaded(loaded, members, pivot, offset), is_sort_of(sorted, loaded)

  claim batch.is_stepped(sorted, base, offset)

  prove every p in 0..loaded.size {
    every q in 0..loaded.size {
      if loaded[p] < loaded[q] { batch.precedes(loaded[p], loaded[q], offset) }
    }
  } by {
    pair_is_in_order(
      batch,
      loaded[p],
      loaded[q],
      batch.rest(batch.layout.index_in(pivot), offset),
      offset,
    )
  }
}

// Different strings that all belong in a range are no more than it holds.
proof fn no_more_than_fit(batch: Batch, sorted: [u64], offset: Int, start: Int, end: Int) {
  require start <= end,
    every late in 0..sorted.size {
      batch.has(batch.layout.index_in(sorted[late]), 0)
        and start <= position(batch.strings(), batch.layout.index_in(sorted[late])) < end
        and every early in 0..late { batch.precedes(sorted[early], sorted[late], offset) }
    }

  claim sorted.size <= end - start

  positions = range_list(0, sorted.size)
    .map(at => position(batch.strings(), batch.layout.index_in(sorted[at])))
  prove every late in 0..sorted.size {
    every early in 0..late { positions[early] != positions[late] }
  } by {
    string_order.positions_differ(
      batch.strings(),
      batch.layout.index_in(sorted[early]),
      batch.layout.index_in(sorted[late]),
    )
  }

  pigeonhole_in_range(positions, at => at, start, end)
}

// Sorted words can be cut wherever their keys change.
proof fn cut(batch: Batch, sorted: [u64], base: Int, offset: Int, at: Int) {
  require 0 <= at <= sorted.size, batch.is_stepped(sorted, base, offset)
  require at == 0
    or at == sorted.size
    or batch.layout.key_in(sorted[at - 1]) != batch.layout.key_in(sorted[at])
  claim batch.is_stepped(sorted[..at], base, offset)
  claim batch.is_stepped(sorted[at..], base + at, offset)

  (strings, layout) = (batch.strings(), batch.layout)
  prove every early in 0..at {
    every late in at..sorted.size {
      position(strings, layout.index_in(sorted[early]))
        < group_start(strings, layout.index_in(sorted[late]))
    }
  } by {
    string_order.positions_follow_strings(
      strings,
      layout.index_in(sorted[early]),
      layout.index_in(sorted[late]),
    )
  }

  prove every early in 0..at {
    position(strings, layout.index_in(sorted[early])) < base + at
  } by {
    no_more_than_fit(
      batch,
      sorted[at..],
      offset,
      position(strings, layout.index_in(sorted[early])) + 1,
      base + sorted.size,
    )
  }

  prove every late in at..sorted.size {
    group_start(strings, layout.index_in(sorted[late])) >= base + at
  } by {
    no_more_than_fit(
      batch,
      sorted[..at],
      offset,
      base,
      group_start(strings, layout.index_in(sorted[late])),
    )
  }
}

proof fn ties_read_alike(layout: Layout, a: u64, b: u64) {
  require layout.key_in(a) == layout.key_in(b)
  claim layout.has_more(a) == layout.has_more(b)
  claim distance_in(a) == distance_in(b) by bits
}

spec fn Layout.all_tie(self, tied: [u64]) -> Bool {
  every at in 0..tied.size { @key_in(tied[at]) == @key_in(tied[0]) }
}

// Words that tie, and whose strings go on, are a run that's further along.
proof fn ties_are_a_run(batch: Batch, tied: [u64], base: Int, offset: Int) {
  require tied.size > 1,
    batch.is_stepped(tied, base, offset),
    batch.layout.all_tie(tied),
    batch.layout.has_more(tied[0])
  claim batch.is_run(tied, base, offset + batch.layout.used_by(tied[0]))

  prove every at in 0..tied.size {
    batch.layout.has_more(tied[at])
      and batch.layout.used_by(tied[at]) == batch.layout.used_by(tied[0])
  } by {
    ties_read_alike(batch.layout, tied[at], tied[0])
  }

  prove batch.precedes(tied[0], tied[1], offset)
}

// Any other words that tie are a group, and are where they belong.
proof fn ties_are_a_group(batch: Batch, tied: [u64], base: Int, offset: Int) {
  spec strings = batch.strings()
  spec layout = batch.layout

  require tied.size > 0,
    batch.is_stepped(tied, base, offset),
    layout.all_tie(tied),
    tied.size == 1 or not layout.has_more(tied[0])

  claim every at in 0..tied.size {
    position(strings, layout.index_in(tied[at])) == base + at
      and group_start(strings, layout.index_in(tied[at])) == base
  }

  positions = range_list(0, tied.size).map(at => position(strings, layout.index_in(tied[at])))
  prove every at in 1..tied.size {
    positions[at - 1] < positions[at]
      and group_start(strings, layout.index_in(tied[at - 1]))
        == group_start(strings, layout.index_in(tied[at]))
  } by {
    string_order.positions_follow_strings(
      strings,
      layout.index_in(tied[at - 1]),
      layout.index_in(tied[at]),
    )
  }

  rising_fills_range(positions, base)
  prove every at in 0..tied.size { group_start(strings, layout.index_in(tied[at])) == base }
}

proof fn rising_fills_range(numbers: [Int], base: Int) {
  require every number in numbers { base <= number < base + numbers.size }
  require every at in 1..numbers.size { numbers[at - 1] < numbers[at] }
  claim every at in 0..numbers.size { numbers[at] == base + at }
}

// The last run can be taken off, and all that's after it is done.
proof fn take_last(batch: Batch, all: [u64], base: Int, runs: [Run]) {
  spec last = runs[runs.size - 1]

  require runs.size > 0, batch.is_pending(all, base, runs, 0)

  claim last.start < last.end <= all.size
  claim batch.is_pending(all[..last.start], base, runs[..runs.size - 1], 0)
  claim batch.is_run(all[last.start..last.end], base + last.start, last.offset)
  claim batch.is_done(all[last.end..], base + last.end)
}

proof fn key_changes(layout: Layout, a: u64, b: u64, last: u64) {
  require a <= last | mask_of(layout.index_bits), b > last | mask_of(layout.index_bits)
  claim layout.key_in(a) != layout.key_in(b) by bits
}

// The first `count` parts can be joined, along with the runs that were found in each.
proof fn join_parts(
  batch: Batch,
  all: [u64],
  base: Int,
  edges: [Int],
  found: [List<Run>],
  count: Int,
) {
  require 0 <= count <= found.size,
    batch.are_pending(all, base, edges, found),
    batch.is_done(all[..edges[0]], base)
  claim batch.is_pending(all[..edges[count]], base, found[..count].flat_map(list => list), base)

  if count > 0 { join_parts(batch, all, base, edges, found, count - 1) }
}

proof fn runs_are_even_parts(batch: Batch, all: [u64], runs: [Run], edges: [Int]) {
  require runs.size > 0, batch.is_pending(all, 0, runs, 0), edges.size == 2 * runs.size
  require every at in 0..edges.size {
    edges[at] == if at % 2 == 0 { runs[at / 2].start } else { runs[at / 2].end }
  }

  claim batch.are_even_parts(all, edges, runs)
  claim batch.is_done(all[..edges[0]], 0)
    and batch.is_done(all[edges[edges.size - 1]..], edges[edges.size - 1])
}
