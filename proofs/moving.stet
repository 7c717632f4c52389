// The states that an allocator goes through as it makes a plan's moves.

part of pagefence

// Whether the moves' replacements have been added, each clear of the old blocks and the earlier
// ones.
spec fn Allocator.has_placed(self, before: Allocator, moves: [Move]) -> Bool {
  @region() == before.region()
    and @has_kept_pins(before)
    and @has_kept_alignments(before)
    and (every block: Block { @has_issued(block) or not before.has_issued(block) })
    and (every block: Block {
      @holds(block) == (before.holds(block) or any move in moves { move.to == block })
    })
    and every at, move in moves {
      @has_replaced(before, move) and before.is_legal(move.to.place()) and every earlier in 0..at {
        not before.region().forbids(moves[earlier].to.place(), move.to.place())
      }
    }
}

// Whether the moves' old blocks, which are all different, have been freed.
spec fn Allocator.has_vacated(self, before: Allocator, moves: [Move]) -> Bool {
  @region() == before.region()
    and @mobility == before.mobility
    and (every block: Block { @has_issued(block) or not before.has_issued(block) })
    and (every block: Block {
      @holds(block) == (before.holds(block) and every move in moves { move.from != block })
    })
    and every at, move in moves {
      every earlier in 0..at { moves[earlier].from != move.from }
    }
}

proof fn held_blocks_were_issued(memory: Allocator) {
  claim every block: Block { memory.has_issued(block) or not memory.holds(block) }
}

proof fn held_block_is_well_formed(memory: Allocator, block: Block) {
  require memory.holds(block)
  claim block.size > 0 and memory.layout.conflicts.has(block.kind)
}
