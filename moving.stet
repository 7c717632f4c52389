// Makes the moves that clearing.stet has planned. It checks every rule that a plan has to keep, and
// panics if one is broken, so that a bug in the search can't corrupt the caller's memory.

part of pagefence

// Every replacement is placed before any block is freed, so each is legal at its own turn too.
fn Allocator.carry_out(edit self, plan: Plan, request: Request) -> (Block, List<Move>) {
  wanted = Site { kind: request.kind, offset: plan.offset, size: request.size }
  leaving = @blocks_to_move(plan, wanted, request.budget)

  var moves = List<Move>()
  for at, from in leaving {
    site = Site { kind: from.kind, offset: plan.steps[at].offset, size: from.size }
    moves.push(Move { from, to: @place(plan.steps[at].hole, site, @mobility.alignment(from)) })
  }

  for move in moves { @vacate(move.from) }

  cleared = @layout.find_hole(wanted.offset) else panic("a plan leaves a block in the way")
  (@place(cleared, wanted, request.alignment), moves)
}

fn Allocator.blocks_to_move(self, plan: Plan, wanted: Site, budget: Int) -> List<Block> {
  var blocks = List<Block>(), bytes = 0
  for step in plan.steps {
    block = @layout.block_below(step.block) else panic("a plan moves a block that isn't alive")
    if @mobility.is_pinned(block) { panic("a plan moves a pinned block") }
    if not @is_in_the_way(block, wanted) { panic("a plan moves a block that isn't in the way") }
    blocks.push(block)
    bytes += block.size
  }

  if bytes > budget { panic("a plan is over its budget") }
  blocks
}

// Whether the two overlap, or else conflict and share a page.
fn Allocator.is_in_the_way(self, block: Block, wanted: Site) -> Bool {
  is_conflict = (@layout.conflicts.barred_by(block.kind) & only(wanted.kind)) != 0
  unit = if is_conflict { @layout.page_size } else { 1 }
  block.offset / unit <= (wanted.offset + wanted.size - 1) / unit
    and wanted.offset / unit <= (block.offset + block.size - 1) / unit
}

// Puts a new block at a given site, which has to be legal and in the hole that has this id.
fn Allocator.place(edit self, id: Id, site: Site, alignment: PowerOfTwo) -> Block {
  Site { kind, offset, size } = site
  if not @layout.has_hole(id) { panic("a plan uses a hole that's gone") }
  open = @layout.hole(id).open_span(only(kind), @layout.page_size)
  if offset < open.start or open.end < offset + size or offset % alignment != 0 {
    panic("a plan puts a block where it may not go")
  }

  (block, cut) = @layout.insert(id, kind, offset, size, edit @holes)
  @holes.split(cut)
  @mobility.add(block, alignment)
  block
}

// Frees a block that has moved. If this called `free`, a program's one call of that would no longer
// be inlined, which costs the session 4%.
fn Allocator.vacate(edit self, block: Block) {
  if not @layout.has(block) { panic("a plan moves a block twice") }
  cut = @layout.remove(block, edit @holes)
  @holes.merge(cut)
}
