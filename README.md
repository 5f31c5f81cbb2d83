# discrim
A Stet package that groups, deduplicates and sorts a whole batch by structured keys: tuples, variants, lists, bags and trees. It takes the keys apart and distributes the pieces into buckets, with no hashing, in time that's linear in their total size.

Add it with `stet add path/to/discrim me/discrim`. Then describe your keys' shape with a `Discriminator`, and pass each call a function that presents one of your values as a `Key`.

```stet
import me/discrim { Discriminator, Key }

data Order { customer: Text, items: List<Text> }

const by_items: Discriminator = :bag(:text)

fn items_key(order: Order) -> Key { :list(order.items.map(item => :text(item))) }

fn main() {
  orders: List<Order> = [
    Order { customer: "Ann", items: ["tea", "jam"] },
    Order { customer: "Bo", items: ["tea"] },
    Order { customer: "Cy", items: ["jam", "tea"] },
  ]

  // This prints "Ann, Cy", and then "Bo".
  for group in by_items.group(orders, items_key) {
    Console.print(group.map(order => order.customer).join(", "))
  }
}
```

demo/main.stet also finds a compiler's identical terms, with a discriminator that refers to itself. Build it with `stet build demo/main.stet -o tmp/demo`.

## Calls
| Call on a discriminator | What it returns |
|-|-|
| `sort(values, key_of)` | The values in the order of their keys. Those with equal keys keep their input order. |
| `group(values, key_of)` | The same, with a list for each run of equal keys. |
| `deduplicate(values, key_of)` | The first value of each group, so these too are in the order of their keys. |
| `ranks(values, key_of)` | The number of each value's group, from 0, in input order. |
| `compare(a, b)` | `:less`, `:equal` or `:greater`, for two keys. The other calls agree with a stable sort by this. |

A call fails with `Mismatch` if a key doesn't fit the discriminator, with `BadReference` if an `again` stands for nothing, and with whatever `key_of` fails with.

## Discriminators
A discriminator is plain data, so it can be a constant, be built at run time, be compared or be saved.

| Discriminator | Its key | The order |
|-|-|-|
| `:small(bound)` | `:int(n)`, with `0 <= n < bound` | By value |
| `:int` | `:int(n)` | By value |
| `:text` | `:text(s)` | By bytes, which is by code points |
| `:tuple([d, …])` | `:tuple([key, …])` | By the first field that differs |
| `:variant([d, …])` | `:case(position, key)` | By case, and then by payload |
| `:list(d)` | `:list([key, …])` | By the first element that differs, and else the shorter first |
| `:bag(d)` | `:list([key, …])` | As lists, once each is sorted. Repeats count |
| `:ignored` | Any, such as `:nothing` | All are equal |
| `:descending(d)` | That of `d` | The reverse of `d`'s |
| `:recursive(name, d)` | That of `d` | That of `d`, in which `:again(name)` stands for the whole |

So a Bool is `:small(2)`, an optional is `:variant([:ignored, d])`, and a map is a bag of tuples.

## Speed
Each key becomes a string of bytes, with its bags in order, and the strings are radix sorted. An int or a tuple of ints is packed into one word instead, for as long as the batch's ranges allow. Bags are sorted as they're written, down to 32 levels. Below that they're ranked one level of nesting at a time, so they're linear however deep they go. Each call also reads its discriminator. A key is a tree, so a part that your own values share counts each time that it's presented.

A batch or a bag of more than about 32,000 is sorted on several cores, with the same answer. `key_of` always runs on your thread. A program that imports the package links the runtime for threads, which is about 1 MB.

bench/load.stet times five jobs. These are for one run of each on a machine with four cores, and include `key_of`:

| Job | On four cores | On one |
|-|-|-|
| Group a million orders by their bags of lines | 195 ms | 270 ms |
| Rank 300,000 terms of about 20 nodes | 415 ms | 430 ms |
| Sort two million records by three ints | 43 ms | 65 ms |
| Deduplicate two million paths | 145 ms | 280 ms |
| Sort 200,000 batches of 5 to 50 records | 82 ms | 82 ms |

For the terms, most of that is building each `Key` and freeing it.

bench/main.stet times seven kinds of key. Each int, text or tree node took 5 to 65 ns, in batches of 16 thousand to 8 million of them, or up to 160 ns in trees that are thousands of levels deep. Each took under 80 bytes at the largest size. From 16 thousand to a million, the instructions for each stayed within 10%, apart from the texts, which also get longer, and took 30% more.

`compare` isn't linear: it reads all of both keys, and sorts their bags by comparing.

## What's proved, and what's tested
**Proved:** the bytes that are written for a small integer, a variant's case number or an int sort as those values do, whatever bytes follow them. So two different values of one kind never get the same bytes, and one field never runs into the next (core/code_laws.stet). The same is proved of the code for a text, but that the package writes that code is only tested. So are joining codes into whole keys, reversing them, packing ints into words, sorting bags, the sort itself and moving the values.

**Tested:**
- Every call agrees with a plain model that sorts by comparing and gathers neighbours, on random discriminators and keys. That covers input order within a group, and keeping the first. Grouping is also compared with the model on both sides of the 32nd level, and on ints whose ranges outgrow a word.
- Shuffling bags changes nothing, and unordered trees of up to eight nodes fall into the known numbers of groups.
- Keys that don't fit, and bad references, are refused.
- Batches of a million values, bags of a million elements and keys half a million deep give the right answers (test/large.stet). Those would take hours in quadratic time. That time is linear is measured, and not proved.

**Checked at run time:** the indexes and sums that the compiler couldn't prove safe, and the stack. Reading a discriminator takes stack for each of its levels, but a key takes it for 32 at most, however deep it is.
