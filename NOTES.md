# Notes

## Open questions about the spec
None.

## Rules that must always hold
1. Two of my blocks whose kinds conflict never touch the same page, even with other blocks between them.
2. My block is inside the region and overlaps no other. It keeps its kind and the alignment of its first request, however often it's moved or resized. Only a resize changes its size, and that keeps its offset and its pin, and changes no other block. The old block then counts as freed, even if the size is the same.
3. I'm told that there's no room only when no hole has a legal position for my request. A resize is told so only when my block would leave the region, overlap another, or share a page with one that it conflicts with. So the bytes that a free or a trim gives up, and the padding that they required, can be used at once.
4. The padding and the free bytes that I'm told of are exact.
5. A call that's refused, such as a second free of one block, changes none of my blocks, pins or counts.
6. Unless blocks move for it, my request doesn't cut a large hole while a small one would do, whatever alignments were asked for earlier and in whatever order blocks were freed. "Which hole a request takes" in README.md says how small, and gives the two exceptions.
7. If I copy a request's moves in order, nothing is corrupted: at every step no blocks overlap and no conflicting kinds share a page, counting both ends of the copy. My pinned blocks never move, and I never copy more than my budget. No block moves twice in one call, or unless it's in the way of the new block or a later move, by overlap or by conflict.
8. If an ordinary request would succeed, my request with a budget gets the same block and moves nothing. Otherwise, if one allowed move would make room, it succeeds, and copies no more bytes than the smallest block that would do.
9. Blocks of one kind that a request moves share pages where the table allows it, however their sizes compare with those of other kinds. The exception is when that order leaves a block with no hole. The larger blocks then go first in another try, and those may lie apart.
10. When just two conflicting kinds take turns filling a hole, and nothing is freed, they lose only a few pages to each other, whatever was allocated earlier and whichever is larger.
11. A block that I ask to have at the low end is at the lowest legal position of its hole, unless blocks moved for it. It takes the hole that it would otherwise take, and is refused in just the same cases. This outranks rule 10.

## Other rules
- A region may be empty, and needn't be a whole number of pages. Offset 0 is the start of a page.
- Bytes that are skipped for alignment stay free, and count as padding only if they're also barred.
- A negative budget is refused after the checks of kind, size and alignment, even if nothing would have to move.
- A kind that conflicts with itself can still grow within its own pages.
- A block from another allocator is refused, unless this one has a twin of it, and then the call acts on the twin. A twin has the same offset, size, kind and internal id, and was allocated after as many other blocks, counting replacements. The two regions and their histories needn't be alike.
