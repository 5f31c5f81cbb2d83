// Times five jobs as a caller would run them, three times over. Making the input and digesting the
// answer aren't timed. The digests go to standard output, so that two builds can be compared, and
// the times go to standard error.
//
// With a job's name as its argument, it runs just that one.

import discrim { Discriminator, Key }
import random { Rng }

type Job = orders | terms | records | paths | batches

// What a job's calls took, and a number that depends on all of their answers.
data Outcome { time: Duration, digest: u64 }

fn mixed(digest: u64, number: Int) -> u64 {
  (digest.rotate_left(5) ^ u64.wrap(number)) *% 0x9e37_79b9_7f4a_7c15
}

fn random_word(edit rng: Rng, size: Int) -> Text {
  var word = ""
  for _ in 0..size { word.push_char(Char(u8('a' + rng.below(26)))) }
  word
}

data Line { item: Text, quantity: Int }
data Order { number: Int, lines: List<Line> }

const by_contents: Discriminator = :bag(:tuple([:text, :small(4)]))

fn contents_key(order: Order) -> Key {
  :list(order.lines.map(line => :tuple([:text(line.item), :int(line.quantity)])))
}

fn group_orders(edit rng: Rng) -> Outcome {
  items = List.filled_by(5000, _ => "SKU-{random_word(edit rng, 6)}")
  orders = List.filled_by(1_000_000, number => {
    size = if rng.below(10) < 8 { 1 + rng.below(3) } else { 4 + rng.below(5) }
    lines = List.filled_by(size, _ => {
      // Each range of items is drawn as often as the next, which is twice as long.
      item = rng.below(min(2 << rng.below(13), items.size))
      Line { item: items[item], quantity: 1 + rng.below(3) }
    })

    Order { number, lines }
  })

  start = Clock.monotonic()
  groups = by_contents.group(orders, contents_key)
  time = Clock.monotonic() - start

  var digest: u64 = 0
  for group in groups {
    digest = mixed(digest, group.size)
    for order in group { digest = mixed(digest, order.number) }
  }

  Outcome { time, digest }
}

type Term = number(Int) | variable(Text) | sum(List<Term>) | minus(Term, Term)

const term: Discriminator = :again("term")

const by_structure: Discriminator =
  :recursive("term", :variant([:int, :text, :bag(term), :tuple([term, term])]))

const variables: List<Text> = ["x", "y", "i", "n", "acc", "tmp"]

fn term_key(source: Term) -> Key {
  match source {
    :number(value) => :case(0, :int(value))
    :variable(name) => :case(1, :text(name))
    :sum(operands) => :case(2, :list(operands.map(term_key)))
    :minus(left, right) => :case(3, :tuple([term_key(left), term_key(right)]))
  }
}

// With 4 levels below its root, a term has 20 nodes on average.
// allow(deep-input): `levels` goes down by one in each call.
fn random_term(edit rng: Rng, levels: Int) -> Term {
  claim terminates

  if levels <= 0 or rng.below(100) < 31 {
    if rng.below(2) == 0 { return :number(rng.below(10)) }
    return :variable(variables[rng.below(variables.size)])
  }

  if rng.below(2) == 0 {
    :sum(List.filled_by(2 + rng.below(3), _ => random_term(edit rng, levels - 1)))
  } else {
    :minus(random_term(edit rng, levels - 1), random_term(edit rng, levels - 1))
  }
}

fn rank_terms(edit rng: Rng) -> Outcome {
  terms = List.filled_by(300_000, _ => random_term(edit rng, 4))

  start = Clock.monotonic()
  ranks = by_structure.ranks(terms, term_key)
  time = Clock.monotonic() - start

  var digest: u64 = 0
  for rank in ranks { digest = mixed(digest, rank) }
  Outcome { time, digest }
}

data Record { number: Int, region: Int, day: Int, amount: Int }

const days = 3653
const by_region: Discriminator = :tuple([:small(50), :descending(:small(days)), :int])

fn record_key(record: Record) -> Key {
  :tuple([:int(record.region), :int(record.day), :int(record.amount)])
}

fn random_records(edit rng: Rng, count: Int) -> List<Record> {
  List.filled_by(count, number => {
    Record { number, region: rng.below(50), day: rng.below(days), amount: rng.below(1_000_000) }
  })
}

fn sort_records(edit rng: Rng) -> Outcome {
  records = random_records(edit rng, 2_000_000)

  start = Clock.monotonic()
  sorted = by_region.sort(records, record_key)
  time = Clock.monotonic() - start

  var digest: u64 = 0
  for record in sorted { digest = mixed(digest, record.number) }
  Outcome { time, digest }
}

fn deduplicate_paths(edit rng: Rng) -> Outcome {
  roots = ["/home/build/src", "/usr/share/doc/packages", "/var/lib/app/data/tenants/shared"]
  folders = List.filled_by(600, at => {
    "{roots[at % roots.size]}/{random_word(edit rng, 2 + rng.below(10))}/"
  })

  // Two million draws from these leave about a million different ones.
  files = List.filled_by(1_250_000, _ => (rng.below(folders.size), rng.below(1 << 32)))
  paths = List.filled_by(2_000_000, _ => {
    (folder, name) = files[rng.below(files.size)]
    "{folders[folder]}{name.hex(8)}{if name % 2 == 0 { ".txt" } else { ".json" }}"
  })

  start = Clock.monotonic()
  firsts = Discriminator.text.deduplicate(paths, path => :text(path))
  time = Clock.monotonic() - start

  var digest: u64 = 0
  for path in firsts {
    for byte in path.bytes { digest = mixed(digest, byte) }
  }

  Outcome { time, digest }
}

// The batches are made a thousand at a time, so that the clock isn't read for each call.
fn sort_batches(edit rng: Rng) -> Outcome {
  var time = 0s, digest: u64 = 0
  for _ in 0..200 {
    batches = List.filled_by(1000, _ => random_records(edit rng, 5 + rng.below(46)))
    var results = List<List<Record>>()

    start = Clock.monotonic()
    for batch in take batches { results.push(by_region.sort(batch, record_key)) }
    time += Clock.monotonic() - start

    for sorted in results {
      for record in sorted { digest = mixed(digest, record.number) }
    }
  }

  Outcome { time, digest }
}

fn run(job: Job, edit rng: Rng) -> Outcome {
  match job {
    :orders => group_orders(edit rng)
    :terms => rank_terms(edit rng)
    :records => sort_records(edit rng)
    :paths => deduplicate_paths(edit rng)
    :batches => sort_batches(edit rng)
  }
}

fn main() -> u8 {
  var jobs = Job.all.list()
  if Env.args() is [name] { jobs = [Job.from_name(name.utf8_lossy()) else return 2] }

  var times = jobs.map(_ => 0s)
  for round in 0..3 {
    for at, job in jobs {
      var rng = random.new(u64(round))
      outcome = run(job, edit rng)
      times[at] += outcome.time
      Console.print("{job.name} {outcome.digest}")
    }
  }

  for at, job in jobs { Log.line("{job}: {times[at].ms()} ms") }
  Log.line("all: {times.sum(time => time.ms())} ms")
  0
}
