# pagefence
This is a graphics memory allocator for devices where some kinds of resource corrupt each other if they touch the same page. You give it a table of those conflicts. It hands out offsets that keep them apart, packs the blocks so that little is lost between them, and tells you how much is. It never touches the memory itself.

## Try it
1. Make a program with `stet new app tool empty`, and go into the folder app.
2. Run `stet add DIR gpu/pagefence`, where DIR is this package's folder.
3. Save this as src/main.stet, and run it with `stet run src/main.stet`. The comments show what it prints.

```stet
import gpu/pagefence { Allocator, Conflicts }

const buffer = 0
const picture = 1
const target = 2

fn main() {
  conflicts = Conflicts.new(3, [(buffer, picture), (buffer, target), (picture, target)])
  var memory = Allocator.new(size: 4096, page_size: 1024, conflicts)

  vertices = memory.allocate(buffer, 100, alignment: 16)
  frame = memory.allocate(picture, 3072, alignment: 256)
  Console.print("{vertices.offset} {frame.offset} {memory.padding()}")  // 0 1024 924

  // There are 924 free bytes, but they're all in the buffer's page.
  _ = memory.allocate(picture, 500) catch :no_room { Console.print("no room") }

  memory.free(vertices)
  Console.print("{memory.allocate(picture, 500).offset}")  // 524
}
```

In this package's folder, `stet run demo/main.stet` draws a video app's memory as it fills.

## What's proved and what's tested
These rules are proved of the real calls, for every table, region, page size and order of calls:
- **Conflicting kinds never share a page,** however many blocks lie between them. Two kinds conflict exactly when you paired them, in either order.
- **A block has the kind, size and alignment that you asked for.** It's inside the region and overlaps no other.
- **A well-formed request is refused only if it has no legal position** among the blocks that are alive. So freed bytes and their padding can be used at once, and a request that has a hole moves nothing.
- **A request takes a small hole, if no hole that fits has a byte barred to its kind.** "Which hole a request takes" says how small.
- **A block that you ask for at the low end is at the lowest legal position of its hole,** unless blocks moved for it.
- **`free`, `pin` and `unpin` accept a block exactly while it's alive,** and affect only that block. A second free is always refused. A pin lasts until its block is unpinned or freed.
- **`resize` succeeds exactly when the block is alive and the new size is legal at its offset,** so a trim to 1 byte or more always does. The replacement keeps the offset, kind, pin and first alignment. The old block counts as freed, even if the size is the same, and no other block changes.
- **The counts of free bytes and padding are exact,** and a refused call changes no block, pin or count.
- **No call runs forever.**

These rules are checked on every call that moves blocks, and it's proved that `make_room` would panic rather than break them:
- **Copying the moves in order corrupts nothing.** At every turn no blocks overlap and no conflicting kinds share a page, counting both ends of the copy.
- **No pinned block moves, and the moved sizes add up to at most the budget.** A block moves at most once, and only if it overlaps the new one or conflicts with it in a page.
- **A moved block counts as freed,** and its replacement has its kind, size and first alignment. Every other block stays as it was.

The rest is only tested:
- **That no call panics is only tested,** since the proofs cover the calls that return or fail. So are the errors' messages, and which error a malformed request gets.
- **That padding stays small is only tested.** In drawn runs, two kinds in turn lose at most three pages of a hole, and blocks that move to one hole take at most two spare pages for each kind.
- **The rest of the choice of a hole and an end is only tested,** including that `make_room` gives the same block as `allocate` when there's a hole, and that asking for the low end doesn't change the hole. Runs are compared with the untuned allocator in tests/plain, which chooses by the same rules and so would share a poor choice.
- **Finding the moves is only tested.** Random runs compare each answer with a search of every single move.
- **Speed and memory are only measured.**

The tests also check the proved rules against two models that share no code with the allocator. One works on bytes, and the other on regions of any size. To run everything, use `stet prove` and `stet test --scripts`. Your own program's `stet prove` checks some of the claims again, which takes about half a minute the first time.

## The calls
| Call | What it does |
|-|-|
| `Conflicts.new(kind_count, pairs)` | Makes a table of 1 to 64 kinds, numbered from 0. A kind can be paired with itself. |
| `Allocator.new(size, page_size, table)` | Manages a region of up to 2^56 bytes. The page size is a power of two. |
| `allocate(kind, size, alignment = 1, at_low_end = false)` | Returns a `Block`, with its `offset`, `size` and `kind`, or fails with `:no_room`. A request is malformed if its kind is unknown, its size is below 1 or its alignment isn't a power of two. |
| `make_room(kind, size, alignment = 1, budget, at_low_end = false)` | Does the same, but may move blocks of up to `budget` bytes in all. It returns the new block and a list of `Move { from, to }`. A negative budget is malformed, and fails with `:bad_budget`. |
| `resize(block, size)` | Trims or extends a block where it stands, and returns its replacement. It fails with `NotAllocated`, `:bad_size` or `:no_room`, checked in that order. |
| `free(block)` | Frees a block, and the padding that only it required. It fails with `NotAllocated` if the block isn't alive, as `pin` and `unpin` do. |
| `pin(block)`, `unpin(block)` | Keep a block from moving, or let it move again. Blocks start unpinned, and pins aren't counted. A pinned block can still be resized or freed. |
| `free_bytes()` | Counts the bytes that are in no block, including padding. |
| `padding()` | Counts the free bytes that a block on either side of their hole is barred from. Kinds that may share the page can still fill them. |
| `padding_for(kind)` | Counts the free bytes that this kind is barred from, by looking at every hole. |

**Only give an allocator its own blocks.** Another's can pass for one of the same offset, size and kind, and you could then free or trim a block that you still use. The proofs don't cover that, and NOTES.md says when it happens.

**A harmless neighbor can hide padding from `padding()`,** which only considers the two blocks beside a hole. It can be 0 while every free byte is barred to pictures, so ask `padding_for` about a kind that matters to you.

## Making room
A large block can be refused while much of the region is free, because small ones stand wherever it could go. `make_room` moves a few of them. Copy each move in order, hold its `to` in place of its `from`, and then use the new block.

```stet
import gpu/pagefence { Allocator, Conflicts }

const buffer = 0
const picture = 1

fn main() {
  var memory = Allocator.new(size: 4096, page_size: 1024, Conflicts.new(2, [(buffer, picture)]))
  var buffers = [600, 100].map(size => memory.allocate(buffer, size, alignment: 4))
  scratch = memory.allocate(buffer, 1348)
  buffers.push(memory.allocate(buffer, 200, alignment: 4))
  memory.free(scratch)

  // The device is reading this one. The last is at 2048, in the way of any picture of three pages.
  memory.pin(buffers[0])
  (frame, moves) = memory.make_room(picture, 3072, alignment: 256, budget: 512)
  for move in moves {
    // Have the device make this copy here.
    Console.print("copy {move.from.size} bytes from {move.from.offset} to {move.to.offset}")
    at = buffers.find(move.from) else panic("only buffers are alive")
    buffers[at] = move.to
  }

  Console.print("{frame.offset}")  // 1024, after a copy of 200 bytes from 2048 to 700
  memory.unpin(buffers[0])
  for block in buffers { memory.free(block) }
}
```

If one allowed move would make room, it succeeds, and copies no more than the smallest block that would do. It tries places from the least copying up, and takes the first that it can clear.

Moved blocks of one kind go together, so they share pages where the table allows it. If that order leaves a block with no hole, it tries again with the larger blocks going first, whatever their kinds, and those may then lie apart.

**Where several blocks are in the way, it can miss a way that exists,** even one of three plain moves:
- It only tries places that are pushed against a block, a conflicting block's page or an end of the region.
- A block only goes to bytes that were open to it before the call. It never goes where another has just left, and no block is moved to make room for a move.
- It only tries a few orders of the blocks. Each takes an end of the lowest hole that has room, and bytes that one skips aren't used by the others.
- It gives up on such places once its failed tries have looked at a million blocks and holes, plus 32 for each live block. So a region of some thousands of blocks can be refused moves that a smaller one gets. You get the usual `:no_room`, and can't ask it to try harder.

## Resizing a block
`resize` changes where a block ends, so there's nothing to copy. Hold the block that it returns in place of the one that you gave it. A block only grows into the free bytes that follow it, and never into a page that holds a conflicting kind. Nothing moves to make way, so `:no_room` here doesn't mean that a new request would be refused.

**Ask for the low end when you allocate a block that you'll resize.** Otherwise it may go at the top of its hole, where it can't grow however empty the region is, and where a trim leaves a gap that's cut off from the rest. In 1 GiB that has one small picture, 21,453 buffers of 1 MiB can be trimmed to 50,000 at the low end, and only 1,023 without it. Asking doesn't reserve the bytes above the block.

```stet
import gpu/pagefence { Allocator, Conflicts, Refusal }

const buffer = 0
const picture = 1

fn main() {
  var memory = Allocator.new(size: 4096, page_size: 1024, Conflicts.new(2, [(buffer, picture)]))
  var output = memory.allocate(buffer, 2000, at_low_end: true)

  // The encoder only wrote 1,000 bytes, so the second page is open to pictures again.
  output = memory.resize(output, 1000)
  Console.print("{memory.allocate(picture, 3072).offset}")  // 1024

  output = memory.resize(output, 1024)
  output = memory.resize(output, 1025) catch Refusal.no_room { output }
  Console.print("{output.offset} {output.size}")  // 0 1024
}
```

## Which hole a request takes
A hole's *room* is the largest block of the request's kind and alignment that could legally go in it. The hole *fits* if its room is at least the size that's asked for. A request that moves no blocks takes one whose room is at most a sixteenth more than the least that fits, with two exceptions:
- **Some hole is short by less than a sixteenth of the size.** Holes with less than a sixteenth of the size to spare may then be left out of the comparison. So a request for 258 bytes can miss a hole of 260 among holes of 256, and take the next larger one, even if that's the largest in the region.
- **A hole that fits has a byte barred to the request's kind,** which is nearly always so once conflicting kinds share the region. The request then prefers a hole where it needs no padding, even a much larger one. But the search stops after four holes that need some, and takes the first of those.

The same calls always give the same offsets, but another version of the package may give others.

## Which end of the hole it takes
Unless you ask for the low end or blocks move, a block goes at an end where it needs no padding, if there is one, and beside its own kind if it can. If it needs padding at both, it takes the first of these:
1. The end beside its own kind, if that kind conflicts with itself.
2. An idle end, whose neighbor is older than both of the two blocks nearest the other end.
3. The end where it skips fewer bytes.

So when just two conflicting kinds take turns filling a hole, and nothing is freed, they lose only a few pages to each other. If both ask for the low end, they can lose part of a page for each block.

**Three or more conflicting kinds that take turns can lose far more,** because a hole has only two ends. With blocks of 33,000 bytes in pages of 64 KiB, three kinds in turn lose 37% of the region, the order A, B, A, C loses 42%, and four kinds in turn lose half. To avoid that, ask for many blocks of one kind together.

## Speed and memory
`stet build bench/session.stet -o tmp/session && tmp/session` runs a video app's session of 100,000 frames in 1 GiB, with about 25,000 blocks alive. Its 49 million calls take about 0.07 µs each, and the program peaks at 4.9 MB. Seeds 1 to 12 have from 1 to 288 refusals each, and end with padding of 1.4% to 1.7% of the bytes in use.

`tmp/session 100000 SEED 2097152` gives every request a budget of 2 MiB. Those seeds then have no refusals. The calls that move blocks take about 3 ms each, and copy 5.7% as much as they place.

bench/main.stet measures these other loads. The first three allocate and free four kinds at random, in pages of 4 KiB.

| Load | A call takes | Padding, as a share of the bytes in use |
|-|-|-|
| 1,000 blocks | 0.1 µs | 2.7% |
| 1,000,000 blocks | 0.5 µs | 0.8% |
| A region that's kept as full as it gets, which is 90% | 0.09 µs | 2.1% |
| Refusals among 500,000 misaligned holes | 0.01 µs | |
| Exact fits among 500,000 holes, at 12 alignments | 0.07 µs | |
| 1,000 blocks of 64 kinds with different conflicts, at 12 alignments | 10 µs | |
| Every call changes what's barred from a page of 2,048 holes | 40 µs | |
| A new allocator and three blocks | 0.8 µs in all | |
| A request with a budget, among 1,000,000 blocks with nowhere to go | 0.2 s | |
| The same with one spare page, so that it tries places until it gives up | 0.7 s | |
| A request that moves 500,000 of 1,000,000 blocks | 0.9 s | |
| Resizing each of 1,000,000 blocks twice, in address order | 0.09 µs | |

Some uses cost much more than the session:
- **Each kind and alignment that has ever been asked for has an index,** though kinds with the same conflicts share theirs. The request that first needs one visits every block, and every call takes longer the more there are. The session has 7, but 64 kinds at 12 alignments have 768. With those, 100,000 blocks take about 1 GB and 35 µs a call, and making room can take several seconds.
- **A call that changes what's barred from a page visits that page's blocks.** Beside 65,000 small holes in one page, it takes about 2 ms.
- **A request with a budget that finds no hole visits every block.** It also looks at every hole once for each kind and alignment among the blocks that may move.

A block takes 34 bytes of bookkeeping, and 8 more for each index. It takes another 16 if kinds with different conflicts may share a page. An index also takes 7 KiB of its own. That memory is reused, and isn't given back when blocks are freed. At most 2^32 - 929 blocks can be alive at once, and one more panics. A block that's being moved counts twice.

## Finding your way in the code
- The calls and their claims are in pagefence.stet and conflicts.stet, and the claims about several calls are in proved.stet. They use the words of vocabulary.stet and rules.stet. You needn't read proofs/ or the other modules' claims, which are steps on the way.
- Each hole knows which kinds its pages bar (layout.stet), and that gives it a usable span for each kind (hole.stet).
- Holes are indexed by their room, and rooms within a sixteenth of each other share a bin. A request tries two holes from each bin, from its own up (hole_index.stet, size_index.stet, size_heap.stet). It then chooses an end (placement.stet), and the layout and the index change together (editing.stet).
- To make room, it lists the blocks and holes (survey.stet), and slides the new block along them to see what each place would cost (clearing.stet). It looks for destinations without changing anything (destinations.stet, move_order.stet, room_tree.stet), and checks the plan as it makes the moves (moving.stet). Pins and alignments are in mobility.stet.
