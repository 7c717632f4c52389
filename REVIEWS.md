# Reviews
The three bugs below have since been fixed, and `at_low_end` answers gaps 5 and 7.

## 2027-01-09, of 8cbc96b
I found one bug, in how much padding a placement leaves. I saw no illegal offset, wrong count, wrong refusal or panic.

Below, buffers, pictures and targets all conflict with each other, and the alignment is 1.

### What I tried
All of it went through a program that imports the package, and that isn't committed.
- 2.3 million random calls in 5,900 regions, checked against a new model that knows only the live blocks. They had up to 64 kinds, kinds that conflict with themselves, regions of up to 2^56 bytes, pages and alignments of up to 2^62, many equal sizes, pins and stale blocks. 280,000 were resizes, often to the largest legal size or one byte more. 61,000 requests moved blocks. Each move was replayed, and each request with a budget and no hole was compared with a search of every single move.
- The seven cases of the resize ticket, malformed and extreme arguments, an empty region, the demo and both benchmarks.
- Large loads: two million equal blocks, a request that moves 500,000 of them, 64 kinds at 12 alignments, and pages of 2 MiB full of tiny blocks. No call took over 5 seconds.
- Filling a region with the same requests, changing one size or their order.

### Bug: one small block of a third kind makes two others lose half the region
**Input.** The region has 1 GiB, in pages of 65,536 bytes. Allocate one target of 256 bytes. Then allocate a buffer of 33,000 and a picture of 33,000 in turn, until one is refused. Nothing is freed.

**The right answer.** About 32,500 of them fit, with a page or two of padding. SPEC.md says that "placement keeps the resulting padding small", and that the allocator "chooses which end to fill". Only two kinds take turns here, so they can have an end each. The program does just that if the target is *larger*, at 65,536 bytes: 32,533 fit, with 87,288 bytes of padding.

**What it did.** 16,383 fit, each in a page of its own. The next gets `:no_room`, and `padding()` is 533,102,568, which is 49.6% of the region.

- A small case: in 8,192 bytes with pages of 1,024, buffers and pictures of 520 take turns. After a target of 1,024, eleven fit. After a target of 16, seven do, at 7,672, 6,648, 5,624 and so on down.
- Other sizes do it too. After the target of 256, blocks of 150,000 lose 24%, and random sizes from 33,000 to 65,000 lose 25%. After one 1080p target of 8,294,400, blocks of 40,960 lose 37%. Blocks of 4,096, and random sizes from 1,000 to 200,000, lose under 0.1%.
- The offsets are legal, and follow README.md's rule about which end is filled. I count it as a bug because of the spec's promise. It isn't the loss that README.md owns up to and the owner accepted, where three kinds take turns and two ends can't serve them all.

### Gaps for the owner to decide
README.md or NOTES.md names each of these, and the program does as they say. I saw each happen.
1. **The rule about small holes seldom applies once kinds mix.** It's waived whenever any hole that fits has a barred byte, as the large hole between two kinds nearly always has. With sizes like the session's, 1,000 live blocks and a region of 128 MiB, it applied to 5 of 8,000 requests. Should it also bind the choice among the holes that need no padding?
2. **Another allocator's block can free or trim a live one.** Allocate a buffer of 100 in each of two new allocators. Resizing the first's block to 10 in the second succeeds, and a buffer of 90 then goes at 10, over bytes that are still in use. The owner left this to the caller for `free`, before `resize` was added.
3. **`make_room` can refuse when three plain moves would do.** In 1,402 bytes, allocate buffers of 400, 1, 300, 1, 300, 200 and 200. Free the first and third, and pin those of 1. A buffer of 700 is refused with a budget of 99,999, though the 300 could go to 401 and the two 200s to 0 and 200.
4. **A near miss can still cut the largest hole.** In 8,192 bytes with pages of 1,024, allocate buffers of 256, 4, 260, 4, 256 and 244, and free the first, third and fifth. A buffer of 258 goes at 1,024 and not at 260, and a picture of 7,168 is then refused. The owner has accepted this, and the 37% that three kinds in turn can lose, which I also reproduced.
5. **A block at the high end of a hole can't grow, however empty the region is.** In 4,096 bytes with pages of 1,024, allocate a buffer of 100 and a picture of 100, which goes at 3,996. Resizing the picture to 101 is refused, with 3,896 bytes free. The caller can't choose the end, and the message, "no hole has a legal position for the block", is untrue of that region.
6. **Some tables are costly.** With 64 kinds at 12 alignments, 100,000 blocks took about 1 GB, and a request that moved 22,500 of them took 4 seconds. Beside 65,000 small holes in one page of 2 MiB, each resize of the only block that bars a kind from it took 2 ms.

## 2027-01-09, a second review, of 41dd664
The code is the same as in the review above. I found two more bugs, both in how much padding is left, and both with only two kinds. I saw no illegal offset or panic, and no single move that was missed.

Below, buffers and pictures conflict, pages have 65,536 bytes unless it's given, and the alignment is 1.

### What I tried
All of it went through programs that import the package, and that aren't committed.
- The padding that moves leave, in layouts with a known answer and in 7,600 calls that moved blocks as drawn scenes came and went.
- 34,500 requests with a budget and no hole, in 1,000 crowded regions of up to 2,279 blocks, with drawn tables. Each was compared with a new search of every single move, and its moves, up to 271 of them, were replayed.
- Filling a region with 30,000 repeating orders of requests, under six tables. Two plain kinds never lost over 0.2%. Where some of three or four kinds may share a page, 32 of 25,000 orders lost over a tenth, and the worst lost 31%. I didn't work out how much of that could be avoided. I also filled regions where a kind conflicts with itself.
- The resize ticket's own use, which is to allocate plenty and then trim.
- Seeds 5 to 12 of the session. All end with padding under 2% of the bytes in use, and none has a refusal with a budget. Without one, seed 12 has 320, and the others have at most 45.
- An importer's release, and its attempts to copy an allocator, forge a block or edit a table, which don't compile. Native, development, WebAssembly and JavaScript builds gave the same answers in regions of up to 2^56 bytes, though JavaScript was tens of times slower.

### Bug 1: `make_room` can give each small block that it moves a page of its own
**Input.** The region has 16 MiB. Allocate a buffer of 8,388,608 and a picture of 8,257,536. Then allocate one block of each size from 64 to 159, in that order: a buffer if the size is even, and a picture if it's odd. Free the two large blocks, which leaves 10,704 bytes in two pages in the middle. Call `make_room` for a picture of 10 MiB, with a budget of 2 MiB.

**The right answer.** The 96 small blocks go to two pages again, with about 120,000 bytes of padding, and a picture of 3 MiB then fits. SPEC.md says that "placement keeps the resulting padding small". The ticket and README.md excuse moves from the rule about small holes, and let them miss a way, but neither excuses them from that. The program does give this answer for the same 96 sizes if the buffers have 64 to 111 and the pictures have 112 to 159.

**What it did.** It moved the 96 blocks to 96 different pages. `padding()` went from 120,368 to 6,280,752, which is 37% of the region and every free byte. An ordinary request for one page, of either kind, is then refused.

- With two more blocks, of 160 and 161, the request is refused even with a budget of 2^56, though 99.9% of the region is free. README.md allows a miss where several blocks are in the way, but a reader wouldn't expect this one.
- A small case: in 16,384 bytes with pages of 1,024, allocate a buffer of 8,192 and a picture of 6,144. Then allocate a buffer of 64, a picture of 65, a buffer of 66 and a picture of 67, and free the first two. Making room for a picture of 11,264 moves them to 13,248, 14,271, 15,294 and 16,317, and a picture of 2,048 is then refused. With buffers of 64 and 65 and pictures of 66 and 67, it fits.
- It needs no special sizes. With sizes drawn from 64 to 1,023, the first input took 47 pages and lost 18%. The drawn scenes had 1,000 small blocks in 64 MiB, and pictures of 2 to 32 MiB. There, with two kinds, 50 of 3,644 calls that moved blocks each added padding of over 2% of the region, and the worst added 14%. With three kinds, 419 of 4,019 did, and the worst added 25%.

### Bug 2: a small kind that conflicts with itself keeps the other kind from packing
**Input.** The region has 1 GiB. There are two kinds: targets conflict with buffers, and with other targets. Allocate a buffer of 33,000 and a target of 256 in turn, until one is refused.

**The right answer.** About 21,800 blocks fit. Each target needs a page, but the buffers can lie together at the other end. The program does that if the targets are *larger*, at 65,536 bytes: 21,793 fit.

**What it did.** 16,385 fit, which is a page for each buffer too, and a quarter fewer blocks.

- A small case: in 16,384 bytes with pages of 1,024, and with buffers of 520, 21 blocks fit if the targets have 1,024 bytes, and 17 fit if they have 16.
- It resembles the bug in the first review, and is a bug by the same words of the spec. I list it apart because it has no third kind, so a fix for that one could miss it.

### More gaps for the owner to decide
I saw each happen. The numbers follow on from the first review's.

7. **Trimming gains almost nothing for a kind that fills from the high end.** In 1 GiB, allocate a buffer of 1 MiB and trim it to 50,000, over and over, as the resize ticket's encoder would. 21,454 fit. If one picture of 256 was allocated first, 1,023 fit, and the next is refused with 95% of the region free. Each trim leaves a hole that's just too small for the next request. That follows the ticket's rules, and `make_room` gets past it with a copy, but README.md doesn't warn of it. Should a caller be able to ask for the low end? That would help with gap 5 too.
8. **`make_room` can give up on a place that it clears in a smaller region.** Pages have 1,024 bytes, and the region has N + 257 of them. Allocate N + 1 buffers of 1,024, and then 1,024 buffers of 256. Trim the first N to 600, and free the other of 1,024. Ask for a picture of 262,144, with a budget of 2 MiB. With N = 2,000 it succeeds. With N = 5,000, 10,000 or 25,000 it's refused in under 7 ms, though the same moves would do. README.md names this limit on effort. The caller gets `:no_room` either way, and can't ask it to try harder.
9. **A request stops looking for a hole that needs no padding after four that need some.** "Which hole a request takes" says that it prefers one, "even a much larger one", and gives no limit. In 1 MiB with pages of 1,024, allocate a buffer of 100. Follow it with buffers of 2,048, 3,072, 4,096 and 5,120, each with a buffer of 1,024 after it, and free those four. A picture of 1,024 goes at 1,024, with padding on both sides. With only the first three, it goes at the top of the region. The code does this on purpose, so README.md may be what should change.
10. **A harmless block can hide padding from `padding()`.** In 4,096 bytes with pages of 1,024, allocate a buffer of 100, a picture of 3,072, a buffer of 922, and 2 bytes of a kind that conflicts with nothing. Free the 922. `padding()` is 0, though every free byte is barred to pictures, and it's 924 without the 2 bytes. That's as README.md defines it, and the owner has let the definition stand.
