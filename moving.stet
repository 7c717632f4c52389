// Makes the moves that clearing.stet has planned. It checks every rule that a plan has to keep, and
// panics if one is broken, so that a bug in the search can't corrupt the caller's memory.

part of pagefence

// Every replacement is placed before any block is freed, so each is legal at its own turn too.
fn Allocator.carry_out(edit self, plan: Plan, request: Request) -> (Block, List<Move>) {
  spec before = old self

  proved require request.size > 0 and @layout.conflicts.has(request.kind)
  claim result.0.kind == request.kind and result.0.size == request.size
  claim @alignment_of(result.0) == request.alignment and not before.has_issued(result.0)
  claim before.allows(result.1) and before.is_legal_after(result.1, result.0.place())
  claim result.1.sum(move => move.from.size) <= request.budget
  claim every move in result.1 {
    @has_replaced(before, move) and @region().forbids(move.from.place(), result.0.place())
  }

  claim every block: Block {
    @holds(block) == (before.holds_after(result.1, block) or block == result.0)
  }

  claim @has_kept_pins(before)

  wanted = Site { kind: request.kind, offset: plan.offset, size: request.size }
  leaving = @blocks_to_move(plan, wanted, request.budget)
  moves = @place_replacements(leaving, plan)
  proof held_blocks_were_issued(before)
  @vacate_all(moves)
  proof held_blocks_were_issued(self)
  cleared = @layout.find_hole(wanted.offset) else panic("a plan leaves a block in the way")
  (@place(cleared, wanted, request.alignment), moves)
}

fn Allocator.blocks_to_move(self, plan: Plan, wanted: Site, budget: Int) -> List<Block> {
  proved require wanted.size > 0
  claim result.sum(block => block.size) <= budget
  claim every block in result {
    @holds(block) and not @is_pinned(block) and @region().forbids(block.place(), wanted.place())
  }

  var blocks = List<Block>(), bytes = 0
  for step in plan.steps {
    block = @layout.block_below(step.block) else panic("a plan moves a block that isn't alive")
    if @mobility.is_pinned(block) { panic("a plan moves a pinned block") }
    if not @is_in_the_way(block, wanted) { panic("a plan moves a block that isn't in the way") }
    blocks.push(block)
    bytes += block.size
  }

  if bytes > budget { panic("a plan is over its budget") }
  blocks
}

fn Allocator.place_replacements(edit self, leaving: [Block], plan: Plan) -> List<Move> {
  spec before = old self

  proved require every block in leaving { @holds(block) }
  claim result.map(move => move.from) == leaving and @has_placed(before, result)

  var moves = List<Move>()
  for at, from in leaving {
    invariant moves.map(move => move.from) == leaving[..at] and @has_placed(before, moves)

    proof held_blocks_were_issued(self)
    proof held_block_is_well_formed(self, from)
    site = Site { kind: from.kind, offset: plan.steps[at].offset, size: from.size }
    moves.push(Move { from, to: @place(plan.steps[at].hole, site, @mobility.alignment(from)) })
  }

  moves
}

// Frees the moves' old blocks. If this called `free`, a program's one call of that would no longer
// be inlined, which costs the session about 5%.
fn Allocator.vacate_all(edit self, moves: [Move]) {
  spec before = old self

  claim @has_vacated(before, moves)

  for at, move in moves {
    // Just the earlier moves' blocks are gone, so one that's missing here was listed twice.
    invariant @has_vacated(before, moves[..at])

    if not @layout.has(move.from) { panic("a plan moves a block twice") }
    _ = remove_block(edit @layout, edit @holes, move.from)
  }
}

// Whether the two overlap, or else conflict and share a page.
fn Allocator.is_in_the_way(self, block: Block, wanted: Site) -> Bool {
  proved require @holds(block) and wanted.size > 0
  claim if result { @region().forbids(block.place(), wanted.place()) }

  proof held_block_is_well_formed(self, block)
  is_conflict = (@layout.conflicts.barred_by(block.kind) & only(wanted.kind)) != 0
  unit = if is_conflict { @layout.page_size } else { 1 }
  block.offset / unit <= (wanted.offset + wanted.size - 1) / unit
    and wanted.offset / unit <= (block.offset + block.size - 1) / unit
}

// Puts a new block at a given site, which has to be legal and in the hole that has this id.
fn Allocator.place(edit self, id: Id, site: Site, alignment: PowerOfTwo) -> Block {
  spec before = old self

  proved require site.size > 0 and @layout.conflicts.has(site.kind)
  claim result.kind == site.kind and result.offset == site.offset and result.size == site.size
  claim before.is_legal(result.place()) and not before.has_issued(result)
  claim every block: Block { @holds(block) == (before.holds(block) or block == result) }
  claim @alignment_of(result) == alignment and @has_kept_pins(before)

  Site { kind, offset, size } = site
  if not @layout.has_hole(id) { panic("a plan uses a hole that's gone") }
  open = @layout.hole(id).open_span(only(kind), @layout.page_size)
  if offset < open.start or open.end < offset + size or offset % alignment != 0 {
    panic("a plan puts a block where it may not go")
  }

  proof open_bytes_are_allowed(@layout.hole_at(id), only(kind), @layout.page_size, offset, size)
  proof allowed_place_is_legal(self, id, kind, offset, size, 1)
  block = add_block(edit @layout, edit @holes, id, kind, offset, size)
  @mobility.add(block, alignment)
  block
}
