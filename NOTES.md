# Notes
## Open questions about the spec
- In what order does deduplication return its values? The spec says that results always match a stable sort, so they come in the order of their keys, and not in input order.
- How do two bags compare? The spec leaves that to the package. Each is sorted, and then they compare as lists. Repeats count, so two teas aren't one tea.
- Does reading the discriminator count as the "fixed bucket setup"? Every call reads all of it, `compare` too. With a variant of 1,000 cases, 10,000 batches of five take 0.7 s, and one batch of the same keys takes 6 ms. The alternative is a prepared discriminator that callers make once and keep.
- Must `compare` be linear too? The spec is taken to mean only batches, and `compare` sorts bags by comparing, so that it stays a plain definition of the order. On two bags of 100,000 small bags it takes 3 s, and `ranks` takes 0.3 s.
- Does a key's size count a shared part once? It counts each time that it's presented, so a term whose 24 levels each use the one below twice takes 2 s, and each further level doubles that. A compiler can rank its terms a level at a time, with ranks as the next level's ints. The alternative is a key that can refer to another.
- Should several discriminators be able to refer to each other directly? A name is only known inside its own `:recursive`, so each kind has to be written out again inside the others. For ten kinds that all use each other, a call then takes 1.7 s. One `:recursive` variant with a case for each kind avoids that. The alternative is a list of definitions that share one scope.

## Rules that must always hold
1. Sorting and grouping give what a stable sort by `compare` would, with equal neighbours gathered. No value of mine is lost or repeated, and values keep their input order within a group.
2. Deduplication keeps the first value that I gave for each key, and only that one.
3. Shuffling a bag's elements never changes where its value lands.
4. Two values share a group only if their keys are the same, apart from what I asked to ignore.
5. Time is linear in the total size of my keys, however they nest, and nothing is hashed.
6. A key that doesn't fit its discriminator is refused, and never put in some group.
7. No depth of key or discriminator overflows the stack.

## Other rules that a user would notice
- `key_of` is called once for each value, in input order, and a batch stops at the first key that doesn't fit.
- `compare` refuses a key that doesn't fit even where an earlier part has already decided the order. What lies under `:ignored` is never checked.
- If several parts of a key don't fit, a batch's `Mismatch` describes the first, with a bag's elements in the order that they were given.
- A bad reference is refused even if the batch is empty, or no key reaches it. If there are several, the first is named.
- `:small` takes any bound. With a bound of 0 or less no key fits, as with a variant that has no cases.
- An `:again` stands for the nearest `:recursive` around it that has its name.
- Ranks only mean something within the batch that they came from.
