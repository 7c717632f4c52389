// An allocator, and a model of ranges that's kept in step with it.

import pagefence { Allocator, Block, Conflicts }
import ./model { Placed }
import ./range_model { RangeModel }

// A block as the models see it.
pub fn placed(block: Block) -> Placed {
  Placed { kind: block.kind, offset: block.offset, size: block.size }
}

pub data Live { block: Block, alignment: Int, is_pinned: Bool = false }

pub data Mirror {
  memory: Allocator,
  model: RangeModel,
  live: List<Live> = [],
  reached: Reached = Reached {},
}

// How many requests the rule about small holes has applied to, and how many have had one move or
// several. A test reads these to show that its run got to the cases that it's about.
pub data Reached { small_hole: Int = 0, one_move: Int = 0, several_moves: Int = 0 }

pub fn Mirror.new(size: Int, page_size: Int, kind_count: Int, pairs: [(Int, Int)]) -> Mirror {
  memory = Allocator.new(size, page_size, Conflicts.new(kind_count, pairs))
  Mirror { memory, model: RangeModel.new(size, page_size, pairs) }
}

// Records a block that the allocator has handed out, which has to be legal.
pub fn Mirror.gain(edit self, block: Block, alignment: Int) {
  expect @model.is_legal(placed(block), alignment)
  @model.add(placed(block))
  @live.push(Live { block, alignment })
}

// Records that a block has been moved, resized or freed.
pub fn Mirror.lose(edit self, at: Int) {
  @model.remove(@live[at].block.offset)
  @live.swap_remove(at)
}

pub fn Mirror.free(edit self, at: Int) {
  @memory.free(@live[at].block)
  @lose(at)
}

pub fn Mirror.compare_counts(self, kind: Int) {
  expect @memory.free_bytes() == @model.free_bytes()
  expect @memory.padding() == @model.padding()
  expect @memory.padding_for(kind) == @model.padding_for(kind)
}
