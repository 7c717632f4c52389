// The blocks of a region in address order, and the kinds that they bar from the holes between them.
//
// The blocks form a ring of linked nodes. A hole has no node of its own: it's the gap above a node,
// is named by that node's id, and may be empty. So unlinking a block is all it takes to merge
// holes. Nothing is stored for each page, and memory depends only on the number of blocks.

import /conflicts { Conflicts, Kind, KindSet, only }
import ./hole { Hole, PowerOfTwo }
import ./placement { Neighbors, Serials }

pub type Id = u32

// The node that closes the ring. It ends at 0 and starts at the region's size, so it's both the
// floor of the lowest hole and the ceiling of the highest. It has no kind and bars nothing.
const wall: Id = 0

// The serial number of the wall and of vacant nodes, which no Block has.
const no_serial = 0

const no_hole = Hole { start: 0, end: 0, barred_low: 0, barred_high: 0 }

// A block that was placed. It's also the handle that frees it.
pub type Block {
  pub readonly offset: Size,
  pub readonly size: Size,
  pub readonly kind: Kind,
  id: Id,
  serial: Int,
}

Block is Equal

type Node {
  start: Size,
  end: Size,
  // Has just the block's kind.
  kinds: KindSet = 0,
  // The kinds that this block, and all those below it, bar from the page that `end` is in. Passing
  // the set from node to node is how a hole learns of blocks beyond its immediate neighbor.
  bars_upward: KindSet = 0,
  // The same for this block and those above it, and the page that the byte before `start` is in.
  bars_downward: KindSet = 0,
  // The bytes of the hole above that are barred to this block's kind or to the next one's.
  padding: Size = 0,
  serial: Int = no_serial,
  below: Id = wall,
  above: Id = wall,
}

pub type Layout {
  pub readonly page_size: PowerOfTwo,
  pub readonly conflicts: Conflicts,
  pub readonly free_bytes: Size,
  // The sum of the nodes' padding.
  pub readonly padding: Int = 0,
  nodes: List<Node>,
  vacant: List<Id> = [],
  last_serial: Int = no_serial,
}

pub fn Layout.new(size: Size, page_size: PowerOfTwo, conflicts: Conflicts) -> Layout {
  Layout { page_size, conflicts, free_bytes: size, nodes: [Node { start: size, end: 0 }] }
}

pub fn Layout.size(self) -> Size { @nodes[wall].start }

// The hole above a node.
pub fn Layout.hole(self, id: Id) -> Hole {
  low = @nodes[id]
  high = @nodes[low.above]
  Hole {
    start: low.end,
    end: high.start,
    barred_low: low.bars_upward,
    barred_high: high.bars_downward,
  }
}

// The kinds on each side of the hole above a node.
pub fn Layout.neighbors(self, id: Id) -> Neighbors {
  Neighbors { low: @nodes[id].kinds, high: @nodes[@nodes[id].above].kinds }
}

pub fn Layout.serials(self, id: Id) -> Serials {
  low = @nodes[id]
  high = @nodes[low.above]
  Serials {
    low: [low.serial, @nodes[low.below].serial],
    high: [high.serial, @nodes[high.above].serial],
  }
}

// Visits every hole, including the empty ones, in no particular order.
pub fn Layout.each_hole(self, visit: fn(Id, Hole)) {
  for id, node in @nodes {
    if id == wall or node.serial != no_serial { visit(Id(id), @hole(Id(id))) }
  }
}

// Whether a block is here and hasn't been freed.
pub fn Layout.has(self, block: Block) -> Bool {
  node = @nodes.get(block.id) else return false
  node.serial == block.serial
    and node.kinds == only(block.kind)
    and node.start == block.offset
    and node.end - node.start == block.size
}

// Puts a block in the hole above `below`. The caller has chosen a legal offset. `on_change` is told
// of each hole whose usable spans may have changed.
pub fn Layout.insert(
  edit self,
  below: Id,
  kind: Kind,
  offset: Size,
  size: Size,
  on_change: fn(Id, Hole),
) -> Block {
  above = @nodes[below].above
  @last_serial += 1
  id = @store(Node {
    start: offset,
    end: offset + size,
    kinds: only(kind),
    serial: @last_serial,
    below,
    above,
  })

  @nodes[below].above = id
  @nodes[above].below = id
  @free_bytes -= size

  @nodes[id].bars_upward = @work_out_bars_upward(id)
  @nodes[id].bars_downward = @work_out_bars_downward(id)
  @spread_bars(below, above, on_change)
  @report(below, on_change)
  @report_unless_empty(id, on_change)
  Block { offset, size, kind, id, serial: @last_serial }
}

// Takes out a block that the layout has. `on_change` is as for `insert`.
pub fn Layout.remove(edit self, block: Block, on_change: fn(Id, Hole)) {
  if @hole(block.id).size() > 0 { on_change(block.id, no_hole) }

  below = @nodes[block.id].below
  above = @nodes[block.id].above
  @nodes[below].above = above
  @nodes[above].below = below
  @nodes[block.id].serial = no_serial
  @vacant.push(block.id)
  @free_bytes += block.size
  @padding -= @nodes[block.id].padding

  @spread_bars(below, above, on_change)
  @report(below, on_change)
}

// Counts a hole's padding again after it has changed, and passes the change on.
fn Layout.report(edit self, id: Id, on_change: fn(Id, Hole)) {
  gap = @hole(id)
  neighbors = @neighbors(id)
  padding = gap.barred_bytes(neighbors.low | neighbors.high, @page_size)
  @padding += padding - @nodes[id].padding
  @nodes[id].padding = padding
  on_change(id, gap)
}

// Most holes are empty, and one that was empty before has nothing to report.
fn Layout.report_unless_empty(edit self, id: Id, on_change: fn(Id, Hole)) {
  if @hole(id).size() > 0 { @report(id, on_change) }
}

fn Layout.store(edit self, node: Node) -> Id {
  if @vacant.pop() is some(id) {
    @nodes[id] = node
    return id
  }

  @nodes.push(node)
  Id(@nodes.size - 1)
}

// Brings the bars up to date after a block came or went between two nodes. Each walk stops at the
// first node that's unaffected, which is the very first unless the page's mix of kinds has changed.
fn Layout.spread_bars(edit self, below: Id, above: Id, on_change: fn(Id, Hole)) {
  var id = above
  while id != wall {
    bars = @work_out_bars_upward(id)
    if bars == @nodes[id].bars_upward { break }
    @nodes[id].bars_upward = bars
    @report_unless_empty(id, on_change)
    id = @nodes[id].above
  }

  id = below
  while id != wall {
    bars = @work_out_bars_downward(id)
    if bars == @nodes[id].bars_downward { break }
    @nodes[id].bars_downward = bars
    id = @nodes[id].below
    @report_unless_empty(id, on_change)
  }
}

fn Layout.work_out_bars_upward(self, id: Id) -> KindSet {
  node = @nodes[id]
  @bars_at(node.end, node.kinds, @nodes[node.below].end, @nodes[node.below].bars_upward)
}

fn Layout.work_out_bars_downward(self, id: Id) -> KindSet {
  node = @nodes[id]
  @bars_at(node.start, node.kinds, @nodes[node.above].start, @nodes[node.above].bars_downward)
}

// What's barred at one edge of a block, given what's barred at the same edge of the block behind
// it.
fn Layout.bars_at(
  self,
  edge: Size,
  kinds: KindSet,
  edge_behind: Size,
  bars_behind: KindSet,
) -> KindSet {
  is_on_page_boundary = (edge & (@page_size - 1)) == 0
  if is_on_page_boundary { return 0 }

  is_same_page = (edge ^ edge_behind) < @page_size
  @conflicts.barred_by(kinds.trailing_zeros()) | if is_same_page { bars_behind } else { 0 }
}
