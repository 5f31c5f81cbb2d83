# discrim
This Stet package groups, deduplicates and sorts a whole batch of values by structured keys, such as tuples, variants, lists, trees and bags, which are lists whose order is ignored. A shop could use it to group orders that have the same items, and a compiler to merge the equal nodes of a table. It uses no hashing, and its time is linear in the total size of the keys.

It's proved that sorting and grouping lose and repeat no value. That the order and the groups are the right ones is only tested. [What's proved, and what's tested](#whats-proved-and-whats-tested) has the details.

## A first example
You describe the shape of your keys with a `Discriminator`, and give each call a function that presents one of your values as a `Key`. Start in an empty folder, and run these commands, with the path of this package's folder in place of `path/to/discrim`:

```sh
stet new . tool empty
stet add path/to/discrim me/discrim
```

Replace src/main.stet with this program, which groups orders by their items:

```stet
import me/discrim { Discriminator, Key }

data Order { customer: Text, items: List<Text> }

const by_items: Discriminator = :bag(:text)

fn items_key(order: Order) -> Key { :list(order.items.map(item => :text(item))) }

fn main() {
  orders: List<Order> = [
    Order { customer: "Ann", items: ["tea", "jam"] },
    Order { customer: "Bo", items: ["tea"] },
    Order { customer: "Cy", items: ["jam", "tea"] },
  ]

  for group in by_items.group(orders, items_key) {
    Console.print(group.map(order => order.customer).join(", "))
  }
}
```

Then `stet run` prints a line for each group:

```text
Ann, Cy
Bo
```

## Calls
Five calls put keys in order.

| Call on a discriminator | What it returns |
|-|-|
| `sort(values, key_of)` | The values in the order of their keys. Those with equal keys keep their input order. |
| `group(values, key_of)` | The same, with a list for each run of equal keys. |
| `deduplicate(values, key_of)` | The first value of each group, so these too are in the order of their keys. |
| `ranks(values, key_of)` | The number of each value's group, from 0, in input order. |
| `compare(a, b)` | `:less`, `:equal` or `:greater`, for two keys. The four calls above agree with a stable sort by this. |

Three *merging calls* put values with equal keys in one class, and count the classes from 0 in order of first appearance, so `:descending` changes nothing, except which of a bag's elements a [limit](#limits) keeps. Their keys may have [links](#links). Without links, the classes are `group`'s groups in order of arrival.

| Merging call | What it returns |
|-|-|
| `class_numbers(values, key_of)` | The number of each value's class, in input order. |
| `classes(values, key_of)` | A list for each class, with its values in input order. |
| `compact(values, key_of)` | A `Compacted`, whose `kept` has the first value of each class, unchanged, and whose `numbers` are the class numbers. |

A call fails with `Mismatch` if a key doesn't fit the discriminator, with `BadReference` if an `again` stands for nothing, and with whatever `key_of` fails with. If every key fits but some links form a cycle, a merging call fails with `Cycle`, which names the lowest position that lies on one.

## Discriminators
A discriminator is plain data, so it can be a constant, be built at run time, be compared or be saved. Saving is refused if it's 256 or more levels deep.

| Discriminator | Its key | The order |
|-|-|-|
| `:small(bound)` | `:int(n)`, with `0 <= n < bound` | By value |
| `:int` | `:int(n)` | By value |
| `:text` | `:text(s)` | By bytes, which is by code points |
| `:tuple([d, …])` | `:tuple([key, …])` | By the first field that differs |
| `:variant([d, …])` | `:case(position, key)` | By case, and then by payload |
| `:list(d)` | `:list([key, …])` | By the first element that differs, and else the shorter first |
| `:bag(d)` | `:list([key, …])` | As lists, once each is sorted. Repeats count |
| `:link` | `:link(position)`, in the same batch | None. Two are equal if the values that they point to have equal keys |
| `:ignored` | Any, such as `:nothing` | All are equal |
| `:descending(d)` | That of `d` | The reverse of `d`'s |
| `:limit(count, d)` | That of `d`, which is a list or a bag | That of `d`, by just the first `count` elements |
| `:recursive(name, d)` | That of `d` | That of `d`, in which `:again(name)` stands for the whole |

So a Bool is `:small(2)`, an optional is `:variant([:ignored, d])`, and a map is a bag of tuples. For kinds that all refer to each other, such as expressions and statements, use one `:recursive` variant with a case for each kind. demo/main.stet finds a compiler's identical terms with a discriminator that refers to itself, and `stet run demo/main.stet` runs it.

## Limits
`:limit(2, :list(:text))` groups visits by their first two pages, so [home, cart, pay] and [home, cart] are equal. A limit may stand wherever any other part can, in any call, and values still come back whole. A shorter key counts whole, and a count of 0 makes all keys equal.

- A bag's first elements are its least, so shuffling it still changes nothing. `:limit(2, :bag(:int))` looks at the two smallest ints, and `:limit(2, :bag(:descending(:int)))` at the two largest.
- Reversals, names and other limits may lie between a limit and its list or bag. Such a reversal doesn't change which elements count, and of two limits the smaller applies.
- A limit cuts just that one level. A name takes in the limits that its definition holds, and none that are outside it.
- Elements past the limit are still checked. They have to fit, their links need a merging call, and a cycle through those is refused.
- No key fits a limit whose count is negative, even with another limit around it. Nor does any fit a limit around anything but a list or a bag, even with a count of 0. A name that's defined as just a limit around itself is a `BadReference`.
- Links have no order, so a limit can't choose among a bag's elements if they have links. If the bag has more elements than a count of 1 or more, a link in any of them is a `Mismatch`, unless it's ignored or lies past another limit. That holds in a merging call too, and even if the elements differ before their links. A list of links can always be cut.

## Links
A link may stand wherever any other part can, and point to any other value of its batch, earlier or later, counting from 0. Two values share a class exactly when their keys would be equal with every link written out in full, under the call's whole discriminator. The positions themselves never matter.

For example, under `:variant([:text, :bag(:link)])` a value can be a variable or a sum of other values. The batch x, x, a sum of link 0, and a sum of link 1 has the class numbers 0, 0, 1, 1. After `compact`, a link to position `i` belongs at position `numbers[i]` of the values that are kept. demo/compact.stet is a whole program that compacts a table and repoints its links.

- A link outside the batch is a `Mismatch`, and a link to its own value is a `Cycle`. An int doesn't fit `:link`, nor a link `:int`.
- Nothing in an `:ignored` part is checked, and a link there is never followed.
- Links have no order, so `sort`, `group`, `deduplicate`, `ranks` and `compare` refuse any that isn't ignored, with a `Mismatch` that says that links need a merging call. They accept a discriminator with links if no key uses one.

## What's proved, and what's tested
These are proved of a call that succeeds, whatever its discriminator is:
- `sort` loses and repeats no value.
- `group` and `classes` put each value in just one list, and no list is empty.
- `deduplicate` returns only values of the batch, and always keeps the batch's first value.
- `ranks` gives each value a number, and the numbers count from 0 with none left out.
- `class_numbers` and `compact` give each value a number, and the numbers count from 0 in order of first appearance.
- `compact` keeps one value for each of its numbers: `kept[n]` is the first value with the number n, unchanged.

The rest is only tested, mostly by comparing the calls with a slow, plain model on random discriminators and keys:
- Tests check the order of the values, which of them share a group or a class, and that every duplicate is dropped.
- They check that shuffling a bag changes nothing, which elements a limit keeps, and what an `:again` stands for.
- They check that misfits, bad references and cycles are refused, and that other batches are accepted.
- They check all that `compare` does, and that the other calls agree with it.
- Scripts check the answers on batches of a million values, and that keys and discriminators two million levels deep don't overflow the stack.
- A script checks that time is linear, closely enough to catch quadratic time, but not an extra logarithm.

The claims on generic functions are proved for the types and `key_of` functions that this repository's programs use. The proofs assume that the standard library's claims hold, and that work on several cores has the same result as a plain loop. No claim rules out a panic: the stack is checked at run time, and so are the indexes, sums and preconditions that the compiler couldn't prove safe.

### Where the proofs stop
Inside a call, each key is packed into a word or written as a string of bytes, and those are sorted. Most of these stages, in core/, are proved one by one. It isn't proved that each is given the right input, or that its answer is passed on unchanged.

| What's proved of a stage | What's only tested |
|-|-|
| The bytes of an int, a case number or a text sort as the value does, whatever bytes follow them. | Choosing the code for each part of a key, joining the codes, and reversing them for `:descending`. |
| An int or a tuple of ints that's packed into a word fits its discriminator, and reads back as it was given. Sorting the words sorts those keys stably, and marks the first of each group. | That keys are packed whenever they should be, and the change to strings when they outgrow a word. |
| The strings are sorted stably, with each there once and the first of each group marked. | That the strings are the right ones for the keys. |
| A bag's bytes become its elements' strings in order, whatever order those were given in. | That this stage is given the elements' bounds, and that no element's string is the start of a different one. Bags that have a limit or lie below the 32nd level aren't covered at all. |
| Each value goes where the sort placed it. Groups and ranks begin just at the marks, and deduplication keeps just the marked values. | That the places and marks are the right ones for the keys. |
| If the links are accepted, each value gets a height and each link points to a lower value, so they have no cycle. | Finding a key's links, leaving out those past a limit, that equal keys get the same height, and which position a `Cycle` names. |
| Once a class has been found, its values get one number that no other class has, and are listed in input order. | Finding the classes, one height at a time. |

## Speed
On four cores, grouping a million orders by their bags of lines takes about 0.2 s, and sorting two million records by three ints about 0.05 s. The programs in bench/ time these jobs and others.

- Every call but `compare` is linear, however deep its keys are. `compare` reads all of both keys, and sorts their bags by comparing.
- A part that your own values share counts each time that it's presented. A link counts as one, so links are the way to share it. A merging call holds each key that has a link that counts until the whole batch has been presented.
- A limit saves no time, since the elements past it are still checked. It makes a small bag about four times as slow.
- Each call, `compare` included, reads all of its discriminator. That takes time in proportion to its size, times the logarithm of the number of names in scope. So with a large discriminator, one batch is much quicker than many small ones.
- A batch or a bag of more than about 32,000 is sorted on several cores, with the same answer. For packed ints, it takes twice as many. `key_of` always runs on your thread, and the runtime for threads adds about 1 MB to your program.
- A key takes stack for 32 levels at most, however deep it is. A discriminator's levels and chains of links take none.

## Working on the package
`stet prove --thorough` proves the claims, and `stet test --thorough --scripts` runs the tests and the scripts. NOTES.md has the rules that must always hold and a few finer ones, and AGENTS.md says where things go.
