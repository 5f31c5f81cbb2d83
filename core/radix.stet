// Sorts byte strings by distributing them into buckets, first bytes first.
//
// The time is linear in the number of strings plus their total size. There's no setup to pay for on
// each call, because a run never gets more buckets than it has strings.

// Strings that are stored end to end. To add one, append to `bytes` and call `end_string`.
pub data Strings { bytes: List<u8> = [], ends: List<Size> = [] }

pub fn Strings.end_string(edit self) { @ends.push(@bytes.size) }

pub fn Strings.at(self, index: Size) -> [u8] {
  @bytes[(if index == 0 { 0 } else { @ends[index - 1] })..@ends[index]]
}

// A string's place in sorted order. `is_first` says that no equal string comes before it.
pub data Placed { index: Size, is_first: Bool }

// A run this short is sorted by insertion. That's a fixed cost for each string, so it's linear too.
const short_run = 24

// More buckets than 2^11 would no longer stay in the processor's cache.
const max_digit_bits = 11

const window_size = 7

// A string, with a few of its bytes kept at hand so that most passes read memory in order.
type Entry { window: u64, index: Size }

// The entries in `start..end`. Their strings agree before `offset`, which is where their windows
// begin, and differ from the strings of all other entries.
type Run { start: Size, end: Size, offset: Size }

type Sorter { entries: List<Entry>, runs: List<Run>, spare: List<Entry>, counts: List<Size> }

// Returns the strings in order. Equal ones stay in the order that they were written in.
pub fn sort(strings: Strings) -> List<Placed> {
  count = strings.ends.size
  var entries = List.filled_by(count, index => Entry { window: window(strings.at(index)), index })
  var sorter = Sorter { entries, runs: [], spare: [], counts: [] }
  var placed = List<Placed>()
  placed.reserve(count)

  // The leftmost run is always on top of the stack, so the runs finish in sorted order.
  if count > 0 { sorter.runs.push(Run { start: 0, end: count, offset: 0 }) }
  while sorter.runs.pop() is some(run) {
    edit members = sorter.entries[run.start..run.end]
    differing = differing_bits(members)
    if differing != 0 {
      if members.size <= short_run {
        sorter.split_short(run)
      } else {
        sorter.distribute(run, differing)
      }
    } else if members.size == 1 or is_last_window(members[0].window) {
      for at, entry in members {
        placed.push(Placed { index: entry.index, is_first: at == 0 })
      }
    } else {
      offset = run.offset + window_size
      for edit entry in members { entry.window = window(strings.at(entry.index)[offset..]) }
      sorter.runs.push(Run { ..run, offset })
    }
  }

  placed
}

// Packs the first seven bytes, padded with zeros, above a count of the bytes that stops at eight.
// The count puts a string before its own extensions, and says whether there's more to read.
fn window(bytes: [u8]) -> u64 {
  first_eight = bytes.be64(0) else bytes.load_le64_padded().swap_bytes()
  (first_eight & ~u64(0xff)) | u64(min(bytes.size, window_size + 1))
}

fn is_last_window(packed: u64) -> Bool { (packed & 0xff) <= window_size }

// Returns the bits that aren't the same in all of the windows.
fn differing_bits(entries: [Entry]) -> u64 {
  first = entries[0].window
  var differing: u64 = 0
  for entry in entries { differing |= entry.window ^ first }
  differing
}

// Sorts a short run by its windows, and replaces it with a run for each window.
fn Sorter.split_short(edit self, run: Run) {
  edit members = @entries[run.start..run.end]
  for next in 1..members.size {
    entry = members[next]
    var at = next
    while at > 0 and members[at - 1].window > entry.window {
      members[at] = members[at - 1]
      at -= 1
    }

    members[at] = entry
  }

  var end = run.end
  for at in reverse 0..members.size {
    if at == 0 or members[at - 1].window != members[at].window {
      @runs.push(Run { start: run.start + at, end, offset: run.offset })
      end = run.start + at
    }
  }
}

// Distributes a run by the digit that begins at the highest bit where its windows differ, and
// replaces it with a run for each bucket. A digit has at least four bits, so an entry is
// distributed at most 16 times for each window.
fn Sorter.distribute(edit self, run: Run, differing: u64) {
  edit members = @entries[run.start..run.end]
  width = min(u64(members.size).bit_width() - 1, max_digit_bits)
  shift = max(differing.bit_width() - width, 0)
  bucket_count = 1 << width
  mask = u64(bucket_count - 1)

  @counts.clear()
  @counts.grow_by(bucket_count, 0)
  for entry in members { @counts[Int((entry.window >> shift) & mask)] += 1 }

  // Each count becomes the position of its bucket.
  var end = members.size
  for edit count in reverse @counts {
    start = end - count
    if start < end {
      @runs.push(Run { start: run.start + start, end: run.start + end, offset: run.offset })
    }

    count = start
    end = start
  }

  @spare.clear()
  @spare.extend(members)
  for entry in @spare {
    edit next = @counts[Int((entry.window >> shift) & mask)]
    members[next] = entry
    next += 1
  }
}
