# Notes
## Rules that must always hold
1. `sort` and `group` give what a stable sort by `compare` would, with equal neighbours gathered. So values keep their input order within a group.
2. No value of mine is lost or repeated by sorting, or by gathering groups or classes.
3. Deduplicating and compacting keep the first value that I gave for each key, and only that one.
4. Two values share a group or a class exactly when their keys would be equal with every link written out in full, apart from what I asked to ignore.
5. Shuffling a bag's elements never changes where its value lands.
6. A batch's time is linear in the total size of my keys as presented, however they nest, with no extra logarithm, and nothing is hashed. A link counts as one, however long the chains or heavy the sharing.
7. A key that doesn't fit its discriminator is refused, and never put in some group. A cycle of links is always refused too, and no links make a call hang.
8. No depth of key, discriminator or chain of links overflows the stack.
9. A limit never tells apart keys that are equal without it, and never lets through a batch that would be refused without it.

## Other rules that a user would notice
- `key_of` is called once for each value, in input order, and a batch stops at the first key that doesn't fit.
- If several parts of a key don't fit, a batch's `Mismatch` describes the first, with a bag's elements in the order that they were given. A link in a call that doesn't merge is one such part.
- `compare` checks all of its first key and then all of its second, even where an earlier part has already decided the order. Of several parts that don't fit, it describes the outermost.
- A call that doesn't merge says that links need a merging call even where the discriminator has no link.
- A bad reference is refused before any key is presented, so even if the batch is empty, or no key reaches it. If there are several, the first is named.
- An `:again` stands for the nearest `:recursive` around it that has its name.
- `:small` takes any bound. With a bound of 0 or less no key fits, as with a variant that has no cases.
- Ranks only mean something within the batch that they came from.
