# Reviews
## 2027-01-07, of f79fea1
No bug was found. Two documented gaps are for the owner to decide.

### For the owner
1. **A merging call refuses a limit around a bag of links** (question 2 in NOTES.md). The ticket says that a limit works in every call, and this isn't among the places where it says that one can't be applied.
   - Input: `class_numbers` under `:limit(1, :bag(:tuple([:int, :link])))`, of the three keys [], [(1, link 0), (2, link 0)] and [(1, link 0)].
   - By the ticket, the answer is 0, 1, 1. The ints alone say which element is least, and the same keys with their links written out do get 0, 1, 1.
   - The call fails with a `Mismatch` at position 1. So does `:limit(1, :bag(:link))` on [], [link 0, link 0] and [link 0], where either choice is the same.
   - It's never a wrong answer, but it depends on the data: a discriminator works until one bag outgrows the count, and then the whole batch is refused.
2. **Each `compare` reads all of its discriminator,** as README.md says. With keys of at most one int, 100,000 calls took 1.9 s under a variant of 1,000 cases, and 0.03 s under a variant of one. That would hurt someone who searches or merges sorted lists by `compare`, and there's no way to read a discriminator just once.

### What was tried
All of it was run from a separate program that imports the package.
- All eight calls, against a new model in Python, on 36,000 random batches. They mixed limits, reversals, names, bags and links, with many ties, the ends of Int, texts with NULs or long shared beginnings, misfits, bad references and a few cycles. Many were wrapped in 27 to 34 more levels. Another 60 batches had 4,097 to 70,001 values. Every answer, and every refusal's kind and position, agreed. The model refuses the keys of gap 1 too.
- Keys two million deep that fit, don't fit, are ignored or lie past a limit. None overflowed the stack.
- Ten awkward batches at two sizes, the larger with a million or more parts, such as limited bags that are very wide or very deep, and chains of cut links. None took over 1.5 s, or grew much faster than its keys.
- Values that can't be copied, are empty, are borrowed or are NaN, a call inside `key_of`, and calls from several tasks. A program that calls the package in a task gets the compiler's `task-stack` warning, but ran correctly.
- Saving as JSON and as bytes. Whatever was saved loaded again unchanged. The standard library refuses to save a discriminator that's 256 or more levels deep, and says so.
- Both of README.md's examples print what they say, and an importer's `stet release` passes.

## 2027-01-07, of 00cd67e
A second review of the same code, which looked where the first didn't. No bug was found.

### For the owner
1. **Under a limited bag, a reversal can change a merging call's classes** (question 1 in NOTES.md). The ticket on links says that reversals change nothing there, and the one on limits doesn't say which of a bag's elements are its first.
   - Input: `class_numbers` of [1, 2], [1, 3] and [2, 1].
   - `:limit(1, :bag(:int))` gives 0, 0, 0, and so does `:limit(1, :descending(:bag(:int)))`. But `:limit(1, :bag(:descending(:int)))` gives 0, 1, 0.
   - README.md says so. It could surprise someone who reverses a field just to change the order, and gets different groups.

The first review's gap 2 may need no decision. The ticket on links (3c2bc3c) settled that reading the discriminator once a call is fixed setup, and that `compare` needn't be linear.

### What was tried
Apart from the benchmark, it was run from separate programs that import the package.
- All eight calls against another new model in Python, on every discriminator of up to five parts from a small set that has each kind, and on the smaller ones inside a recursive variant. That's 53,238 batches, counting those that are refused. In some, `key_of` failed partway. The answers, the refusals, and the number and order of calls of `key_of` all agreed.
- The same batches in `--dev`, `--min`, `--no-avx512`, JavaScript and Wasm builds, with the same output. The `--dev`, JavaScript and Wasm builds also took keys 100,000 deep, and their time grew no faster than the batch from 40,000 to 320,000 values.
- The tickets' promises to older users, against the code from before links and from before limits. bench/load.stet gives the same answers, with instruction counts within 0.1%. What those versions saved as JSON and as bytes loads unchanged, and a program with accepted saved types upgrades through both.
- Batches of 20 million texts, wide ints and linked nodes, and 4.7 GB of text in one batch, all with the right answers in under 6 s. Merging the linked nodes took about 170 bytes for each.
- Keys three million deep that are copied from the values, don't fit a packed int, or are being held when a cycle or a failure of `key_of` ends the call.
- Calls in a constant, inside `parallel.map` and `cores.map`, and in a canceled task. 35 calls were stopped partway by a limit on time or memory, and the next call was right each time.
- `compare` on bags of a million took 1.1 s. `stet prove deps` passes in an importer, which isn't given proofs/.
