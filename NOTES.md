# Notes
## Open questions about the spec
1. **Which are a bag's first elements?** A bag is presented as a list, so a limit can go around one, but taking its elements as presented would break rules 3 and 10. For now they're its least ones, by their own discriminator, since bags compare as sorted lists.
2. **May a limit choose among a bag's elements if they have links?** Links have no order. Choosing by position or by class would break rule 8, and no way is known to order the keys as if they were written out in full within rule 5. So for now a merging call refuses such a key as a misfit, even if the elements differ before their links, as `sort` does. If you'd allow an extra logarithm there, those keys could be accepted.

## Rules that must always hold
1. `sort` and `group` give what a stable sort by `compare` would, with equal neighbours gathered. No value of mine is lost or repeated, and values keep their input order within a group.
2. Deduplication keeps the first value that I gave for each key, and only that one.
3. Shuffling a bag's elements never changes where its value lands.
4. Two values share a group only if their keys are the same, apart from what I asked to ignore.
5. A batch's time is linear in the total size of my keys as presented, however they nest, and nothing is hashed. A link counts as one, however long the chains or heavy the sharing.
6. A key that doesn't fit its discriminator is refused, and never put in some group.
7. No depth of key or discriminator overflows the stack.
8. In a merging call, two values share a class exactly when their keys would be equal with every link written out in full. No value of mine is lost or repeated by grouping, and compacting keeps just the first of each class.
9. A cycle is always refused, and no links make a call hang or overflow the stack.
10. Keys that are equal without a limit are never told apart with it.
11. A limit never lets through a batch that would be refused without it.

## Other rules that a user would notice
- `key_of` is called once for each value, in input order, and a batch stops at the first key that doesn't fit.
- `compare` refuses a key that doesn't fit even where an earlier part has already decided the order. What lies under `:ignored` is never checked, and a link there is never followed.
- If several parts of a key don't fit, a batch's `Mismatch` describes the first, with a bag's elements in the order that they were given.
- A bad reference is refused even if the batch is empty, or no key reaches it. If there are several, the first is named.
- `:small` takes any bound. With a bound of 0 or less no key fits, as with a variant that has no cases.
- An `:again` stands for the nearest `:recursive` around it that has its name.
- Ranks only mean something within the batch that they came from.
- A call that doesn't merge says that links need a merging call even where the discriminator has no link. If it meets another misfit first, it names that one.
- If one of two limits on the same elements is negative, no key fits. Nor does any fit a limit of 0 around something other than a list or a bag.
