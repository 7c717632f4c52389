# Notes

## Open questions about the spec
None.

## Rules that must always hold
1. Two of my blocks whose kinds conflict never touch the same page, even with other blocks between them.
2. My block is inside the region, is aligned as I asked, and overlaps no other block. It keeps its kind and the alignment of its first request, however often it's moved or resized. Only a resize changes its size.
3. I'm told that there's no room only when no hole has a legal position for my request. A resize is told so only when my block would leave the region, overlap another, or share a page with one that it conflicts with.
4. When I free or trim a block, the bytes that it gives up and the padding that they required can be used at once.
5. The padding and the free bytes that I'm told of are exact.
6. A call that's refused, such as a second free of one block, leaves my blocks, pins and counts as they were.
7. My request doesn't cut a large hole while a small one would do, whatever alignments were asked for earlier and in whatever order blocks were freed. A hole's room is the largest block of my kind and alignment that could legally go in it, and it fits if that's at least my size.
   - If no hole that fits has a byte barred to my kind, I get one whose room is at most a sixteenth more than the least that fits.
   - But while some hole is short by less than a sixteenth of my size, those with less than a sixteenth of it to spare may be left out of that comparison.
   - When blocks move, this binds neither them nor the new block.
8. If I copy a request's moves in order, nothing is corrupted: at every step no blocks overlap and no conflicting kinds share a page, counting both ends of the copy.
9. My pinned blocks never move, and I never copy more than my budget.
10. Nothing moves if an ordinary request would succeed, and I get the block that it would give. No block moves twice in one call, or unless it's in the way of the new block or a later move, by overlap or by conflict.
11. If one allowed move would make room, my request with a budget succeeds, and copies no more bytes than the smallest block that would do.
12. My resized block stays where it was, with its kind, pin and alignment, and no other block changes. The old block counts as freed, even if the size is the same.
13. When just two conflicting kinds take turns filling a hole, and nothing is freed, they lose only a few pages to each other, whatever was allocated earlier and whichever is larger.
14. Blocks of one kind that a request moves share pages where the table allows it, however their sizes compare with those of other kinds.
15. A block that I ask to have at the low end is at the lowest legal position of its hole, unless blocks moved for it. It takes the hole that it would otherwise take, and is refused in just the same cases. This outranks rule 13.

## Other rules
- A region may be empty, and needn't be a whole number of pages. Offset 0 is the start of a page.
- A request for no bytes is refused, since it would have no page to keep apart.
- Bytes that are skipped for alignment stay free, and count as padding only if they're also barred.
- A negative budget is refused after the checks of kind, size and alignment, even if nothing would have to move.
- A block can't grow into a page that holds a conflicting kind, even if the bytes that it wants are free. A kind that conflicts with itself can still grow within its own pages.
- It's the caller's duty to give `free`, `resize`, `pin` and `unpin` only this allocator's blocks, so an allocator takes no id and needs no permission. A block from another is refused, unless this one has a twin of it, and then the call acts on the twin. A twin has the same offset, size, kind and internal id, and was allocated after as many other blocks, counting replacements. The two regions and their histories needn't be alike.
- In one version, the same calls always give the same offsets. Another version may give others, so long as they're legal and keep padding small.
- At most 2^32 - 929 blocks can be alive at once, which takes over 150 GiB of bookkeeping. One more panics. A block that's being moved counts twice.
