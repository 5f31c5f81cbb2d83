# discrim
A Stet package that groups, deduplicates and sorts a whole batch by structured keys: tuples, variants, lists, bags and trees. It takes the keys apart and distributes the pieces into buckets, with no hashing, in time that's linear in their total size. It also merges the equal nodes of a table in which they link to each other.

Add it with `stet add path/to/discrim me/discrim`. Then describe your keys' shape with a `Discriminator`, and pass each call a function that presents one of your values as a `Key`.

```stet
import me/discrim { Discriminator, Key }

data Order { customer: Text, items: List<Text> }

const by_items: Discriminator = :bag(:text)

fn items_key(order: Order) -> Key { :list(order.items.map(item => :text(item))) }

fn main() {
  orders: List<Order> = [
    Order { customer: "Ann", items: ["tea", "jam"] },
    Order { customer: "Bo", items: ["tea"] },
    Order { customer: "Cy", items: ["jam", "tea"] },
  ]

  // This prints "Ann, Cy", and then "Bo".
  for group in by_items.group(orders, items_key) {
    Console.print(group.map(order => order.customer).join(", "))
  }
}
```

demo/main.stet also finds a compiler's identical terms, with a discriminator that refers to itself. Build it with `stet build demo/main.stet -o tmp/demo`.

## Calls
| Call on a discriminator | What it returns |
|-|-|
| `sort(values, key_of)` | The values in the order of their keys. Those with equal keys keep their input order. |
| `group(values, key_of)` | The same, with a list for each run of equal keys. |
| `deduplicate(values, key_of)` | The first value of each group, so these too are in the order of their keys. |
| `ranks(values, key_of)` | The number of each value's group, from 0, in input order. |
| `compare(a, b)` | `:less`, `:equal` or `:greater`, for two keys. The four calls above agree with a stable sort by this. |

Three *merging calls* put values with equal keys in one class, and count the classes from 0 in order of first appearance, so `:descending` changes nothing, except which of a bag's elements a [limit](#limits) keeps. Their keys may have [links](#links). Without links, the classes are `group`'s groups in order of arrival.

| Merging call | What it returns |
|-|-|
| `class_numbers(values, key_of)` | The number of each value's class, in input order. |
| `classes(values, key_of)` | A list for each class, with its values in input order. |
| `compact(values, key_of)` | A `Compacted`, whose `kept` has the first value of each class, unchanged, and whose `numbers` are the class numbers. |

A call fails with `Mismatch` if a key doesn't fit the discriminator, with `BadReference` if an `again` stands for nothing, and with whatever `key_of` fails with. If every key fits but some links form a cycle, a merging call fails with `Cycle`, which names the lowest position that lies on one.

## Discriminators
A discriminator is plain data, so it can be a constant, be built at run time, be compared or be saved. The standard library refuses to save one that's 256 or more levels deep.

| Discriminator | Its key | The order |
|-|-|-|
| `:small(bound)` | `:int(n)`, with `0 <= n < bound` | By value |
| `:int` | `:int(n)` | By value |
| `:text` | `:text(s)` | By bytes, which is by code points |
| `:tuple([d, …])` | `:tuple([key, …])` | By the first field that differs |
| `:variant([d, …])` | `:case(position, key)` | By case, and then by payload |
| `:list(d)` | `:list([key, …])` | By the first element that differs, and else the shorter first |
| `:bag(d)` | `:list([key, …])` | As lists, once each is sorted. Repeats count |
| `:link` | `:link(position)`, in the same batch | None. Two are equal if the values that they point to have equal keys |
| `:ignored` | Any, such as `:nothing` | All are equal |
| `:descending(d)` | That of `d` | The reverse of `d`'s |
| `:limit(count, d)` | That of `d`, which is a list or a bag | That of `d`, by just the first `count` elements |
| `:recursive(name, d)` | That of `d` | That of `d`, in which `:again(name)` stands for the whole |

So a Bool is `:small(2)`, an optional is `:variant([:ignored, d])`, and a map is a bag of tuples. For kinds that all refer to each other, such as expressions and statements, use one `:recursive` variant with a case for each kind.

## Limits
`:limit(2, :list(:text))` groups visits by their first two pages, so [home, cart, pay] and [home, cart] are equal. A limit may stand wherever any other part can, in any call, and values still come back whole. A shorter key counts whole, and a count of 0 makes all keys equal.

- A bag's first elements are its least, so shuffling it still changes nothing. `:limit(2, :bag(:int))` looks at the two smallest ints, and `:limit(2, :bag(:descending(:int)))` at the two largest.
- Reversals, names and other limits may lie between a limit and its list or bag. Such a reversal doesn't change which elements count, and of two limits the smaller applies.
- A limit cuts just that one level. A name takes in the limits that its definition holds, and none that are outside it.
- Elements past the limit are still checked. They have to fit, their links need a merging call, and a cycle through those is refused.
- No key fits a limit whose count is negative, even with another limit around it. Nor does any fit a limit around anything but a list or a bag, even with a count of 0. A name that's defined as just a limit around itself is a `BadReference`.
- Links have no order, so a limit can't choose among a bag's elements if they have links. If the bag has more elements than a count of 1 or more, a link in any of them is a `Mismatch`, unless it's ignored or lies past another limit. That holds in a merging call too, and even if the elements differ before their links. A list of links can always be cut.

## Links
A link may stand wherever any other part can, and point to any other value of its batch, earlier or later, counting from 0. Two values share a class exactly when their keys would be equal with every link written out in full, under the call's whole discriminator. The positions themselves never matter. This is demo/compact.stet:

```stet
import me/discrim { Discriminator, Key }

// A node names its operands by their positions in the table.
type Node = number(Int) | variable(Text) | sum(List<Int>) | minus(Int, Int)

const by_structure: Discriminator = :variant([:int, :text, :bag(:link), :tuple([:link, :link])])

fn node_key(node: Node) -> Key {
  match node {
    :number(value) => :case(0, :int(value))
    :variable(name) => :case(1, :text(name))
    :sum(operands) => :case(2, :list(operands.map(at => :link(at))))
    :minus(left, right) => :case(3, :tuple([:link(left), :link(right)]))
  }
}

// A link's new position is its old target's number.
fn repointed(node: Node, numbers: [Int]) -> Node {
  match node {
    :number(_) | :variable(_) => node
    :sum(operands) => :sum(operands.map(at => numbers[at]))
    :minus(left, right) => :minus(numbers[left], numbers[right])
  }
}

fn main() {
  // This is (x + 1) - (1 + x).
  nodes: List<Node> = [
    :variable("x"),
    :number(1),
    :sum([0, 1]),
    :variable("x"),
    :sum([1, 3]),
    :minus(2, 4),
  ]

  // This prints variable("x"), number(1), sum([0, 1]) and minus(2, 2).
  compacted = by_structure.compact(nodes, node_key)
  for node in compacted.kept { Console.print("{repointed(node, compacted.numbers)}") }
}
```

- A link outside the batch is a `Mismatch`, and a link to its own value is a `Cycle`. An int doesn't fit `:link`, nor a link `:int`.
- A link in an `:ignored` part is never checked or followed.
- Links have no order, so `sort`, `group`, `deduplicate`, `ranks` and `compare` refuse any that isn't ignored, with a `Mismatch` that says that links need a merging call. They accept a discriminator with links if no key uses one.

## Speed
Each key becomes a string of bytes, with its bags in order, and the strings are radix sorted. An int or a tuple of ints is packed into one word instead, for as long as the batch's ranges allow. Bags are sorted as they're written, down to 32 levels. Below that they're ranked one level of nesting at a time, so they're linear however deep they go. A key is a tree, so a part that your own values share counts each time that it's presented. Links are the way to share it.

A merging call is linear too, with each link counting as one. It sorts the keys one height at a time, from those with no links up, and writes a link as its target's class. So it holds each `Key` that has a link that counts until the whole batch has been presented. A million nodes in chains half a million long take about 0.3 s (test/large_links.stet).

A limit saves no time, since the elements past it are still checked. A bag with a limit is always ranked as deep bags are, which for bags of four ints takes about four times as long as without one.

Each call, `compare` included, also reads all of its discriminator. That takes time in proportion to its size, times the logarithm of the number of names in scope. So with a large discriminator, one batch is much quicker than many small ones.

A batch or a bag of more than about 32,000 is sorted on several cores, with the same answer. `key_of` always runs on your thread. A program that imports the package links the runtime for threads, which is about 1 MB.

bench/load.stet times five jobs. These are for one run of each on a machine with four cores, and include `key_of`:

| Job | On four cores | On one |
|-|-|-|
| Group a million orders by their bags of lines | 195 ms | 270 ms |
| Rank 300,000 terms of about 20 nodes | 415 ms | 430 ms |
| Sort two million records by three ints | 43 ms | 65 ms |
| Deduplicate two million paths | 145 ms | 280 ms |
| Sort 200,000 batches of 5 to 50 records | 82 ms | 82 ms |

For the terms, most of that is building each `Key` and freeing it.

bench/main.stet times seven kinds of key. Each int, text or tree node took 5 to 65 ns, in batches of 16 thousand to 8 million of them, or up to 160 ns in trees that are thousands of levels deep. Each took under 80 bytes at the largest size. From 16 thousand to a million, the instructions for each stayed within 10%, apart from the texts, which also get longer, and took 30% more.

`compare` isn't linear: it reads all of both keys, and sorts their bags by comparing.

## What's proved, and what's tested
Most stages of a call are proved, one by one. It isn't proved that each is given the right input, or that its answer is passed on unchanged. So of a whole call, these are only tested:
- The order of the values, which of them share a group or a class, and that every duplicate is dropped.
- That shuffling a bag changes nothing, which elements a limit keeps, and what an `:again` stands for.
- That misfits, bad references and cycles are refused, and that other batches are accepted.
- That the time is linear.
- All that `compare` does, and that the other calls agree with it.

**Proved of a call that succeeds,** whatever its discriminator is (discrim.stet):
- `sort` loses and repeats no value.
- `group` puts each value in just one group, and no group is empty.
- `deduplicate` returns only values of the batch, and always keeps the batch's first value.
- `ranks` gives each value a number, and the numbers count from 0 with none left out.
- `class_numbers` and `compact` give each value a number, and the numbers count from 0 in order of first appearance.
- `classes` puts each value in just one class, and no class is empty.
- `compact` keeps one value for each of its numbers: `kept[n]` is the first value with the number n, unchanged.

**Proved of each stage,** on one core or several. Each key is packed into a word or written as a string of bytes. Sorting those gives each value a place, and marks the first of each group.

| Stage | What's proved | Where the proof stops, and tests take over |
|-|-|-|
| Writing a leaf (core/codes.stet, core/code_laws.stet) | The bytes that are written for a small integer, a case number, an int or a text sort as those values do, whatever bytes follow them. So two different values of one kind never get the same bytes, and one field never runs into the next. | Choosing the code for each part of a key, joining the codes, and reversing them for `:descending`. |
| Packing ints (core/packer.stet) | An int or a tuple of ints that's packed into a word fits its discriminator, and reads back as it was given, however often the words are packed again. Sorting the words is a stable sort of those keys, `:descending` included, and marks just the first of each group. | That keys are packed whenever they should be, and the change to strings when they outgrow a word. |
| Sorting strings (core/radix.stet, core/words.stet) | The result is a stable sort of the strings, with each there once, and marks just the first of each group. | That the strings are the right ones for the keys. |
| Sorting a bag (core/bags.stet) | A bag's bytes become its elements' strings in order, so they don't depend on the order that those were given in. | The proof assumes that it's given the bounds of the elements, and that no element's string is the start of a different one. It doesn't cover bags that have a limit or lie below the 32nd level (core/layers.stet). |
| Moving values (core/arrange.stet) | Each value goes where the sort placed it. A new group or rank begins at each mark and nowhere else, and deduplication keeps only the marked values, and all of them. | That the places and marks are the right ones for the keys. |
| Following links (core/links.stet) | If the links are accepted, each value gets a height, and each link points to a lower value. So they have no cycle. | Finding a key's links, leaving out those past a limit, that equal keys get the same height, and which position a `Cycle` names. |
| Numbering and gathering classes (core/merger.stet, core/classes.stet) | Once each class has been found, its values all get one number, which no other class has. Each class's list has the values with its number, in input order. | Finding the classes, one height at a time. |

The claims on generic functions are proved for the types and `key_of` functions that this repository's programs use. No claim rules out a panic. The proofs assume that the standard library's claims hold, and that work on several cores has the same result as a plain loop.

**Tested:**
- Every call, `compare` included, agrees with a plain model that sorts by comparing and gathers neighbours, on random discriminators and keys. That covers input order within a group, and keeping the first. Grouping is also compared with the model on both sides of the 32nd level, and on ints whose ranges outgrow a word.
- The merging calls agree with a model that writes every link out in full, on random discriminators and linked keys. `classes` is also compared on both sides of the 32nd level. Random links are refused just when the model finds a cycle, and by the same position.
- Chains and a ring of a million nodes, bags of a million links and links half a million deep give the right answers, each in under ten seconds (test/large_links.stet).
- Random batches and bags large enough to be shared among cores, of 70,000 or so, give the right answers (tests/scale.tests). Their keys are ints, or are built from a small sample that the model has ranked.
- Shuffling bags changes nothing, and unordered trees of up to eight nodes fall into the known numbers of groups.
- With random limits, `group`, `compare` and `classes` agree with the models. `group` and `classes` are compared on both sides of the 32nd level. Keys that are equal without the limits stay equal, and batches that are refused stay refused (tests/random_limits.tests).
- Names, reversals and limits stand for what the model says, wherever they are, and the first bad reference is refused.
- Random keys with a part replaced are refused just when the model says that they don't fit, and the first such part is named.
- Batches of a million values, bags of a million elements and keys half a million deep give the right answers (test/large.stet). So do discriminators two million deep, of each kind of level, without running out of stack (test/stack.stet).
- Time is linear. test/linear.stet runs 26 awkward kinds of batch, 11 of linked batch and 45 of discriminator at sizes from 512 to 262,144, and fails if the time for each int, byte, link or node grows 40 times. That catches quadratic time, but not an extra logarithm. core/packer.tests counts how often drifting ints are packed again.

**Checked at run time:** the indexes, sums and preconditions that the compiler couldn't prove safe, and the stack. A key takes stack for 32 levels at most, however deep it is, and a discriminator's levels and chains of links take none.
