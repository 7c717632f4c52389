# Notes

## Open questions about the spec
- **Must `free` always refuse another allocator's block?** The spec has one region, so here that's left to the caller. But if two allocators begin with the same request, each accepts the other's block. It frees its own, and hands those bytes out again while they're in use. To rule that out, `Allocator.new` would have to take an id from the caller, or draw one, which needs every importer to grant `Random`.
- **Should a request look harder for a small hole?** The spec only says when one may fail. Here it can pass over holes that fit, and cut the large one that a later request needed. An index for every alignment in use would find those that it now misses for their alignment. On seeds 1 to 4 of bench/session.stet, that cut the refusals from 1,001 to 156, but took about 7% longer and ended with 10% more padding. It would change the offsets.
- **May a block go in the middle of a hole?** The spec says to choose an end, so a third conflicting kind has to share an end with another. If they take turns with blocks of about a page, a third of the region can become padding. Starting a run for that kind in mid-hole should avoid it, but would split the largest hole.
- **Which bytes are "lost to separation"?** The rest of a page stays open to the kinds that may share it, so few bytes are lost to everyone. Here, padding is the free bytes that a block on either side of their hole is barred from. What one kind can still use is reported separately.
- **How many kinds can there be?** The spec names three. A table may have up to 64, so that a set of kinds is one machine word.
- **Can a page size or an alignment be any number?** Here both must be powers of two, as they are on graphics devices.
- **Are the exact offsets part of the contract?** The spec only asks for legal ones with little padding. But they decide the padding and which requests are refused, so they're treated as answers, and making the allocator faster mustn't change them. That fixes the order of the index's bins, which is where most of the time goes.

## Rules that must always hold
1. Two of my blocks whose kinds conflict never touch the same page, even with other blocks between them.
2. My block is inside the region, is aligned as I asked, and overlaps no other block.
3. I'm told that there's no room only when no hole has a legal position for my request.
4. When I free a block, its bytes and the padding that it required can be used at once.
5. The padding and the free bytes that I'm told of are exact.
6. A call that's refused, such as a second free of one block, leaves my blocks as they were.

## Other rules
- A region may be empty, and needn't be a whole number of pages. Offset 0 is the start of a page.
- A request for no bytes is refused, since it would have no page to keep apart.
- Bytes that are skipped for alignment stay free, and count as padding only if they're also barred.
- A block from another allocator is refused, unless this one has a twin of it, and then the twin is freed. A twin has the same offset, size, kind and internal id, and was allocated after as many other blocks. The two regions and their histories needn't be alike.
- The same calls always give the same offsets.
- At most 2^32 - 929 blocks can be alive at once, which takes over 150 GiB of bookkeeping. One more panics.
