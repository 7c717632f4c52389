# Reviews

## 2027-01-09, of 8cbc96b
I found one bug, in how much padding a placement leaves. I saw no illegal offset, wrong count, wrong refusal or panic.

Below, buffers, pictures and targets all conflict with each other, and the alignment is 1.

### What I tried
All of it went through a program that imports the package, and that isn't committed.
- 2.3 million random calls in 5,900 regions, checked against a new model that knows only the live blocks. They had up to 64 kinds, kinds that conflict with themselves, regions of up to 2^56 bytes, pages and alignments of up to 2^62, many equal sizes, pins and stale blocks. 280,000 were resizes, often to the largest legal size or one byte more. 61,000 requests moved blocks. Each move was replayed, and each request with a budget and no hole was compared with a search of every single move.
- The seven cases of the resize ticket, malformed and extreme arguments, an empty region, the demo and both benchmarks.
- Large loads: two million equal blocks, a request that moves 500,000 of them, 64 kinds at 12 alignments, and pages of 2 MiB full of tiny blocks. No call took over 5 seconds.
- Filling a region with the same requests, changing one size or their order.

### Bug: one small block of a third kind makes two others lose half the region
**Input.** The region has 1 GiB, in pages of 65,536 bytes. Allocate one target of 256 bytes. Then allocate a buffer of 33,000 and a picture of 33,000 in turn, until one is refused. Nothing is freed.

**The right answer.** About 32,500 of them fit, with a page or two of padding. SPEC.md says that "placement keeps the resulting padding small", and that the allocator "chooses which end to fill". Only two kinds take turns here, so they can have an end each. The program does just that if the target is *larger*, at 65,536 bytes: 32,533 fit, with 87,288 bytes of padding.

**What it did.** 16,383 fit, each in a page of its own. The next gets `:no_room`, and `padding()` is 533,102,568, which is 49.6% of the region.

- A small case: in 8,192 bytes with pages of 1,024, buffers and pictures of 520 take turns. After a target of 1,024, eleven fit. After a target of 16, seven do, at 7,672, 6,648, 5,624 and so on down.
- Other sizes do it too. After the target of 256, blocks of 150,000 lose 24%, and random sizes from 33,000 to 65,000 lose 25%. After one 1080p target of 8,294,400, blocks of 40,960 lose 37%. Blocks of 4,096, and random sizes from 1,000 to 200,000, lose under 0.1%.
- The offsets are legal, and follow README.md's rule about which end is filled. I count it as a bug because of the spec's promise. It isn't the loss that README.md owns up to and the owner accepted, where three kinds take turns and two ends can't serve them all.

### Gaps for the owner to decide
README.md or NOTES.md names each of these, and the program does as they say. I saw each happen.
1. **The rule about small holes seldom applies once kinds mix.** It's waived whenever any hole that fits has a barred byte, as the large hole between two kinds nearly always has. With sizes like the session's, 1,000 live blocks and a region of 128 MiB, it applied to 5 of 8,000 requests. Should it also bind the choice among the holes that need no padding?
2. **Another allocator's block can free or trim a live one.** Allocate a buffer of 100 in each of two new allocators. Resizing the first's block to 10 in the second succeeds, and a buffer of 90 then goes at 10, over bytes that are still in use. The owner left this to the caller for `free`, before `resize` was added.
3. **`make_room` can refuse when three plain moves would do.** In 1,402 bytes, allocate buffers of 400, 1, 300, 1, 300, 200 and 200. Free the first and third, and pin those of 1. A buffer of 700 is refused with a budget of 99,999, though the 300 could go to 401 and the two 200s to 0 and 200.
4. **A near miss can still cut the largest hole.** In 8,192 bytes with pages of 1,024, allocate buffers of 256, 4, 260, 4, 256 and 244, and free the first, third and fifth. A buffer of 258 goes at 1,024 and not at 260, and a picture of 7,168 is then refused. The owner has accepted this, and the 37% that three kinds in turn can lose, which I also reproduced.
5. **A block at the high end of a hole can't grow, however empty the region is.** In 4,096 bytes with pages of 1,024, allocate a buffer of 100 and a picture of 100, which goes at 3,996. Resizing the picture to 101 is refused, with 3,896 bytes free. The caller can't choose the end, and the message, "no hole has a legal position for the block", is untrue of that region.
6. **Some tables are costly.** With 64 kinds at 12 alignments, 100,000 blocks took about 1 GB, and a request that moved 22,500 of them took 4 seconds. Beside 65,000 small holes in one page of 2 MiB, each resize of the only block that bars a kind from it took 2 ms.
