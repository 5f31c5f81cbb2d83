# Reviews
## 2027-01-07, of f79fea1
No bug was found. Two documented gaps are for the owner to decide.

### For the owner
1. **A merging call refuses a limit around a bag of links** (question 2 in NOTES.md). The ticket says that a limit works in every call, and this isn't among the places where it says that one can't be applied.
   - Input: `class_numbers` under `:limit(1, :bag(:tuple([:int, :link])))`, of the three keys [], [(1, link 0), (2, link 0)] and [(1, link 0)].
   - By the ticket, the answer is 0, 1, 1. The ints alone say which element is least, and the same keys with their links written out do get 0, 1, 1.
   - The call fails with a `Mismatch` at position 1. So does `:limit(1, :bag(:link))` on [], [link 0, link 0] and [link 0], where either choice is the same.
   - It's never a wrong answer, but it depends on the data: a discriminator works until one bag outgrows the count, and then the whole batch is refused.
2. **Each `compare` reads all of its discriminator,** as README.md says. With keys of at most one int, 100,000 calls took 1.9 s under a variant of 1,000 cases, and 0.03 s under a variant of one. That would hurt someone who searches or merges sorted lists by `compare`, and there's no way to read a discriminator just once.

### What was tried
All of it was run from a separate program that imports the package.
- All eight calls, against a new model in Python, on 36,000 random batches. They mixed limits, reversals, names, bags and links, with many ties, the ends of Int, texts with NULs or long shared beginnings, misfits, bad references and a few cycles. Many were wrapped in 27 to 34 more levels. Another 60 batches had 4,097 to 70,001 values. Every answer, and every refusal's kind and position, agreed. The model refuses the keys of gap 1 too.
- Keys two million deep that fit, don't fit, are ignored or lie past a limit. None overflowed the stack.
- Ten awkward batches at two sizes, the larger with a million or more parts, such as limited bags that are very wide or very deep, and chains of cut links. None took over 1.5 s, or grew much faster than its keys.
- Values that can't be copied, are empty, are borrowed or are NaN, a call inside `key_of`, and calls from several tasks. A program that calls the package in a task gets the compiler's `task-stack` warning, but ran correctly.
- Saving as JSON and as bytes. Whatever was saved loaded again unchanged. The standard library refuses to save a discriminator that's 256 or more levels deep, and says so.
- Both of README.md's examples print what they say, and an importer's `stet release` passes.
