// The blocks of a region in address order, and the kinds that they bar from the holes between them.
//
// The blocks form a ring of linked nodes. A hole has no node of its own: it's the gap above a
// block, is named by that node's id, and may be empty. The node holds both of the hole's edges, so
// looking at a hole reads 32 bytes in one place. Memory depends only on the number of blocks.

part proofs/layout, proofs/holes, proofs/counts, proofs/bytes, proofs/resizing

import ./conflicts { Conflicts, Kind, KindSet, max_kinds, only }
import ./hole { Hole, PowerOfTwo, Span, barred_sliver_has_no_room, open_to_both }
import ./hole_index { HoleIndex }
import ./placement { Neighbors, Serials }
import ./rules { Place, page_of, page_by_mask, same_page_by_xor }
import ./size_index

pub type Id = size_index.Id

// The node that closes the ring. It ends at 0 and starts at the region's size, so it's both the
// floor of the lowest hole and the ceiling of the highest. It has no kind and bars nothing.
const wall: Id = 0
const no_kind = max_kinds

// The serial number of the wall and of vacant nodes, which no Block has.
const no_serial = 0

pub const no_hole = Hole { start: 0, end: 0, barred_low: 0, barred_high: 0 }

// A block that was placed. It's also the handle that frees it.
pub type Block {
  pub readonly offset: Size,
  pub readonly size: Size,
  pub readonly kind: Kind,
  internal readonly id: Id,
  serial: Int,
}
  claim @serial > no_serial

Block is Equal

pub spec fn Block.place(self) -> Place { Place { kind: @kind, offset: @offset, size: @size } }

// Where a hole meets a block: an offset, with the block's kind or `no_kind` in its low 7 bits.
type Edge { bits: u64 } where (bits >> 7) <= (1 << 56)

type Side = Int where 0 <= it < 128

inline fn Edge.new(offset: Size, side: Side) -> Edge {
  Edge { bits: u64(offset) * 128 + u64(side) }
}

inline fn Edge.offset(self) -> Size { Int(@bits >> 7) }

inline fn Edge.side(self) -> Side { Int(@bits & 127) }

// The set that has just the block's kind, which is empty for the wall.
inline fn Edge.kinds(self) -> KindSet { u64(@side() != no_kind) << (@side() & 63) }

// The block ends at `low`, and starts at the `high` of the node below it. A vacant node's `below`
// is the next vacant one.
type Node { low: Edge, high: Edge, serial: Int, below: Id, above: Id }

// The kinds that all the blocks below a hole bar from its first page, and that all those above it
// bar from its last. Passing them from hole to hole is how one learns of blocks beyond its
// neighbors.
type Bars { low: KindSet = 0, high: KindSet = 0 }

// A hole, and the two that a block cuts it into. The whole hole and the low one have the same id.
pub data Cut { low_id: Id, high_id: Id, whole: Hole, low: Hole, high: Hole }

// Whether the two holes are parts of the whole one, so that neither has more room for any kind.
pub spec fn Cut.is_sound(self, page_size: Int) -> Bool {
  @low_id != @high_id and @low.is_part_of(@whole, page_size) and @high.is_part_of(@whole, page_size)
}

// Whether this layout has a cut's two holes where another has the whole one, and they're otherwise
// the same.
pub spec fn Layout.is_split(self, joined: Layout, cut: Cut) -> Bool {
  @nodes.size == max(joined.nodes.size, cut.high_id + 1)
    and joined.is_live(cut.low_id)
    and @hole_at(cut.low_id) == cut.low
    and @hole_at(cut.high_id) == cut.high
    and joined.hole_at(cut.low_id) == cut.whole
    and joined.hole_at(cut.high_id) == no_hole
    and every id in 0..@nodes.size {
      id == cut.low_id or id == cut.high_id or @hole_at(id) == joined.hole_at(id)
    }
}

// Whether it's a cut of a hole that's private to this kind's family, with its bars left out.
pub spec fn Cut.is_private(self, table: Conflicts, kind: Kind, page_size: Int) -> Bool {
  table.has(kind)
    and not table.mixes()
    and not table.separates(kind, kind)
    and @low_id != @high_id
    and @whole == unbarred(@low.start, @high.end)
    and @low == unbarred(@low.start, @low.end)
    and @high == unbarred(@high.start, @high.end)
    and @low.start <= @low.end <= @high.start <= @high.end
    and page_of(@whole.end, page_size) <= page_of(@whole.start - 1, page_size) + 1
}

// The same cut, with the bars that it has between blocks of this kind.
pub spec fn Cut.barred_by(self, table: Conflicts, kind: Kind) -> Cut {
  bars = table.barred_by(kind)
  Cut {
    ..self,
    whole: Hole { ..@whole, barred_low: bars, barred_high: bars },
    low: Hole { ..@low, barred_low: bars, barred_high: bars },
    high: Hole { ..@high, barred_low: bars, barred_high: bars },
  }
}

pub type Layout {
  pub readonly size: ProofOnly<Size>,
  pub readonly page_size: PowerOfTwo,
  pub readonly conflicts: Conflicts,
  pub readonly free_bytes: Size,
  pub readonly padding: Int = 0,
  nodes: List<Node>,
  // Has an item for each node if the table mixes. If not, a hole's neighbors speak for their pages.
  bars: List<Bars>,
  // The table's rows, with an empty one for every other Side.
  barred_by: [KindSet; 128],
  first_vacant: Id = wall,
  last_serial: Int = no_serial,
}

// Whether the nodes form one ring in address order, with conflicting blocks in separate pages.
pub spec fn Layout.is_valid(self) -> Bool {
  opaque

  @has_valid_table() and @has_valid_ring() and @is_separated() and @has_valid_bars(nobody, nobody)
}

// Whether the two running counts are the totals over all the holes.
pub spec fn Layout.has_exact_counts(self) -> Bool {
  @free_bytes == @free_below(@nodes.size) and @padding == @padding_below(@nodes.size)
}

// Whether this id is that of a hole.
pub spec fn Layout.is_live(self, id: Int) -> Bool {
  0 <= id < @nodes.size and (id == wall or @nodes[id].serial != no_serial)
}

// The hole that has this id, or else an empty one.
pub spec fn Layout.hole_at(self, id: Int) -> Hole {
  if not @is_live(id) { return no_hole }

  node = @nodes[id]
  bars = if @conflicts.mixes() and id < @bars.size {
    @bars[id]
  } else {
    Bars { low: @barred_by[node.low.side()], high: @barred_by[node.high.side()] }
  }

  Hole {
    start: node.low.offset(),
    end: node.high.offset(),
    barred_low: bars.low,
    barred_high: bars.high,
  }
}

pub spec fn Layout.room_at(self, id: Int, kinds: KindSet, alignment: PowerOfTwo) -> Int {
  @hole_at(id).room(kinds, @page_size, alignment)
}

// Whether any of a hole's bytes is barred to these kinds.
pub spec fn Layout.is_partly_barred(self, id: Int, kinds: KindSet) -> Bool {
  @room_at(id, kinds, 1) < @hole_at(id).end - @hole_at(id).start
}

// Whether a block was placed here and hasn't been freed.
pub spec fn Layout.holds(self, block: Block) -> Bool {
  block.id < @nodes.size
    and @nodes[block.id].serial == block.serial
    and @place_of(block.id) == block.place()
}

// Whether this block is from the layout's past. No block that's placed later is equal to it.
pub spec fn Layout.has_issued(self, block: Block) -> Bool { block.serial <= @last_serial }

// Whether a new block may go here: inside the region, and clashing with none of its blocks.
pub spec fn Layout.is_legal(self, place: Place) -> Bool {
  0 <= place.offset < place.end() <= @size and every id in 1..@nodes.size {
    not @is_live(id) or not @place_of(id).clashes(place, @conflicts, @page_size)
  }
}

// Whether a block could go here if this one were gone.
pub spec fn Layout.is_legal_without(self, gone: Block, place: Place) -> Bool {
  0 <= place.offset < place.end() <= @size and every block: Block {
    block == gone or not @holds(block) or not block.place().clashes(place, @conflicts, @page_size)
  }
}

// Whether a block has come between two layouts, and nothing else has happened.
pub spec fn Layout.has_gained(self, before: Layout, block: Block) -> Bool {
  @has_same_region(before)
    and @free_bytes == before.free_bytes - block.size
    and not before.has_issued(block)
    and @last_serial == block.serial
    and every other: Block { @holds(other) == (before.holds(other) or other == block) }
}

// The same, for a block that has gone.
pub spec fn Layout.has_lost(self, before: Layout, block: Block) -> Bool {
  @has_same_region(before)
    and @free_bytes == before.free_bytes + block.size
    and @last_serial == before.last_serial
    and every other: Block { @holds(other) == (before.holds(other) and other != block) }
}

pub spec fn Layout.has_same_region(self, other: Layout) -> Bool {
  @size == other.size and @page_size == other.page_size and @conflicts == other.conflicts
}

pub fn Layout.new(size: Size, page_size: PowerOfTwo, conflicts: Conflicts) -> Layout {
  claim result.is_valid() and every block: Block { not result.holds(block) }
  claim result.size == size and result.page_size == page_size and result.conflicts == conflicts
  claim result.free_bytes == size and result.has_exact_counts() and result.id_count() == 1

  var barred_by = [KindSet(0); 128]
  for kind in 0..conflicts.kind_count { barred_by[kind] = conflicts.barred_by(kind) }

  (low, high) = (Edge.new(0, no_kind), Edge.new(size, no_kind))
  Layout {
    size: proof_only(size),
    page_size,
    conflicts,
    free_bytes: size,
    nodes: [Node { low, high, serial: no_serial, below: wall, above: wall }],
    bars: List.filled(Int(conflicts.mixes()), Bars {}),
    barred_by,
  }
}

// Every id is below this.
pub fn Layout.id_count(self) -> Size { @nodes.size }

// The ids of all the holes, from the lowest up.
pub fn Layout.ids_in_order(self) -> List<Id> {
  proved require @is_valid()
  claim every id in result { @is_live(id) }

  var ids: List<Id> = [wall], id = @nodes[wall].above
  while id != wall {
    invariant @is_live(id) and every earlier in ids { @is_live(earlier) }
    decreases if id == wall { 0 } else { @size + 1 - @nodes[id].low.offset() }

    ids.push(id)
    id = @nodes[id].above
  }

  ids
}

// The id of the hole that a byte is in, if it's free. It looks at every hole.
pub fn Layout.find_hole(self, byte: Size) -> Id? {
  for at, node in @nodes {
    if @has_hole(Id(at)) and node.low.offset() <= byte < node.high.offset() { return Id(at) }
  }

  none
}

// The block that's just below a hole. There's none for the lowest, or for an id that isn't in use.
pub fn Layout.block_below(self, id: Id) -> Block? {
  proved require @is_valid()
  claim if result is some(block) { @holds(block) }

  node = @nodes[id]
  if node.serial == no_serial { return none }

  offset = @nodes[node.below].high.offset()
  Block { offset, size: node.low.offset() - offset, kind: node.low.side(), id, serial: node.serial }
}

// The hole above a node.
pub inline fn Layout.hole(self, id: Id) -> Hole {
  claim if @is_live(id) { result == @hole_at(id) }

  node = @nodes[id]
  bars = if @conflicts.mixes() {
    @bars[id]
  } else {
    Bars { low: @barred_by[node.low.side()], high: @barred_by[node.high.side()] }
  }

  Hole {
    start: node.low.offset(),
    end: node.high.offset(),
    barred_low: bars.low,
    barred_high: bars.high,
  }
}

// The same hole, without its bars.
pub inline fn Layout.bounds(self, id: Id) -> Span {
  Span { start: @nodes[id].low.offset(), end: @nodes[id].high.offset() }
}

// The kinds on each side of the hole above a node.
pub inline fn Layout.neighbors(self, id: Id) -> Neighbors {
  Neighbors { low: @nodes[id].low.kinds(), high: @nodes[id].high.kinds() }
}

// When the two blocks on each side of that hole were placed.
pub inline fn Layout.serials(self, id: Id) -> Serials {
  low = @nodes[id]
  high = @nodes[low.above]
  Serials {
    low: [low.serial, @nodes[low.below].serial],
    high: [high.serial, @nodes[high.above].serial],
  }
}

// Whether this id is in use. Its hole may be empty.
pub inline fn Layout.has_hole(self, id: Id) -> Bool {
  claim if id < @id_count() { result == @is_live(id) }

  id == wall or @nodes[id].serial != no_serial
}

// Whether a block is here and hasn't been freed.
pub inline fn Layout.has(self, block: Block) -> Bool {
  proved require @is_valid()
  claim result == @holds(block)

  node = @nodes.get(block.id) else return false
  node.serial == block.serial
    and @nodes[node.below].high == Edge.new(block.offset, block.kind)
    and node.low.offset() - block.offset == block.size
}

// The largest size that a block can have where it stands. Only the far end of the hole above it can
// bar it, since the near end's page is one that it's already in.
pub fn Layout.largest_size(self, block: Block) -> Int {
  @hole(block.id).open_span(only(block.kind), @page_size).end - block.offset
}

// Puts a block in the hole above `below`. The caller has chosen a legal offset. `holes` is told of
// each other hole whose bars change, and the caller has to tell it of the cut.
pub inline fn Layout.insert(
  edit self,
  below: Id,
  kind: Kind,
  offset: Size,
  size: Size,
  edit holes: HoleIndex,
) -> (Block, Cut) {
  spec place = Place { kind, offset, size }

  proved require @is_valid()
    and @conflicts.has(kind)
    and @is_inside(below, place)
    and @is_legal(place)
  proved require holes.is_up_to_date(self)
  claim @is_valid() and @has_gained(old self, result.0) and result.0.place() == place
  claim if (old self).has_exact_counts() { @has_exact_counts() }
  claim result.1.is_sound(@page_size) and holes.awaits_split(self, result.1)

  whole = @hole(below)
  neighbors = @neighbors(below)
  block = @link(below, kind, offset, size)
  if @conflicts.mixes() {
    spec linked = self
    @bars[block.id] = Bars { low: @work_out_low_bars(block.id), high: whole.barred_high }
    @bars[below].high = @work_out_high_bars(below)
    proof linking_keeps_other_bars(old self, linked, self, below, block)
  }

  proof totals_follow(old self, self, below, block.id)
  if @conflicts.mixes() {
    above = @nodes[block.id].above
    if @are_bars_stale(below, above) { @spread_bars(below, above, edit holes) }
  }

  cut = Cut { low_id: below, high_id: block.id, whole, low: @hole(below), high: @hole(block.id) }
  proof block_cuts_soundly(self, cut)
  @padding += cut.added_padding(neighbors, only(kind), @page_size)
  (block, cut)
}

// Takes out a block that the layout has, and returns the cut that this undoes. `holes` is as for
// `insert`. If it's told of any hole, it's first told that the high one is gone, and the cut
// then leaves that one out. The order decides which of several equal holes is filled next.
pub inline fn Layout.remove(edit self, block: Block, edit holes: HoleIndex) -> Cut {
  proved require @is_valid() and @holds(block) and holes.is_up_to_date(self)
  claim @is_valid() and @has_lost(old self, block)
  claim result.is_sound(@page_size) and holes.awaits_merge(self, result)
  claim @is_inside(result.low_id, block.place())
  claim if (old self).has_exact_counts() { @has_exact_counts() }

  below = @nodes[block.id].below
  above = @nodes[block.id].above
  low = @hole(below)
  high = @hole(block.id)
  @unlink(block)

  whole = Hole { ..low, end: high.end, barred_high: high.barred_high }
  var cut = Cut { low_id: below, high_id: block.id, whole, low, high }
  proof block_cuts_soundly(old self, cut)
  @padding -= cut.added_padding(@neighbors(below), only(block.kind), @page_size)
  if @conflicts.mixes() {
    @bars[below].high = high.barred_high
    proof unlinking_keeps_other_bars(old self, self, block)
  }

  prove @has_same_holes(old self, below, block.id) and @hole_at(below) == whole
  proof totals_follow(old self, self, below, block.id)
  if @conflicts.mixes() and @are_bars_stale(below, above) {
    holes.update(block.id, high, no_hole)
    cut.high = no_hole
    prove every id in 0..@nodes.size { @is_between(id, below, above) == (id == below) }
    prove holes.awaits_merge(self, cut)
    @spread_bars(below, above, edit holes)
    prove @hole_at(below) == whole and holes.knows_parts(cut)
  }

  cut
}

// If the table doesn't mix, most holes are private to one kind's family: they lie between two
// blocks of that kind and have no whole page. No other family can use one, and neither it nor its
// parts have any padding. The kind has to fit in the hole, which rules out one that bars itself.
pub inline fn Layout.is_private(self, id: Id, kind: Kind) -> Bool {
  @is_private_between(@nodes[id].low, @nodes[id].high, kind)
}

// Whether the hole that this block would leave is private.
pub inline fn Layout.is_private_around(self, block: Block) -> Bool {
  node = @nodes[block.id]
  @is_private_between(@nodes[node.below].low, node.high, block.kind)
}

// It takes no branches, since which part fails is hard to predict.
inline fn Layout.is_private_between(self, low: Edge, high: Edge, kind: Kind) -> Bool {
  claim if result {
    low.side() == kind and high.side() == kind and not @conflicts.mixes()
  }

  claim if result {
    page_of(high.offset(), @page_size) <= page_of(low.offset() - 1, @page_size) + 1
  }

  proof page_by_mask(low.offset() - 1, @page_size)
  strangers = (low.side() ^ kind) | (high.side() ^ kind) | Int(@conflicts.mixes())
  next_page_end = ((low.offset() - 1) | (@page_size - 1)) + @page_size
  (strangers == 0) & (high.offset() <= next_page_end)
}

// A private hole, as its own family sees it.
pub inline fn Layout.private_hole(self, id: Id) -> Hole {
  unbarred(@nodes[id].low.offset(), @nodes[id].high.offset())
}

inline fn unbarred(start: Size, end: Size) -> Hole { Hole { ..no_hole, start, end } }

// As `insert`, for a private hole.
pub inline fn Layout.insert_private(
  edit self,
  below: Id,
  kind: Kind,
  offset: Size,
  size: Size,
) -> (Block, Cut) {
  spec place = Place { kind, offset, size }

  proved require @is_valid()
    and @conflicts.has(kind)
    and @is_inside(below, place)
    and @is_legal(place)
  proved require @is_private(below, kind) and not @conflicts.separates(kind, kind)
  claim result.1.is_private(@conflicts, kind, @page_size)
  claim @is_split(old self, result.1.barred_by(@conflicts, kind))
  claim @is_valid() and @has_gained(old self, result.0) and result.0.place() == place
  claim if (old self).has_exact_counts() { @has_exact_counts() }

  whole = @private_hole(below)
  block = @link(below, kind, offset, size)
  proof totals_follow(old self, self, below, block.id)
  proof {
    no_padding_among_own_kind(old self, below, kind)
    no_padding_among_own_kind(self, below, kind)
    no_padding_among_own_kind(self, block.id, kind)
  }

  (low, high) = (unbarred(whole.start, offset), unbarred(offset + size, whole.end))
  (block, Cut { low_id: below, high_id: block.id, whole, low, high })
}

// As `remove`, for a block that leaves a private hole.
pub inline fn Layout.remove_private(edit self, block: Block) -> Cut {
  proved require @is_valid() and @holds(block) and @is_private_around(block)
  claim @is_valid() and @has_lost(old self, block)
  claim result.is_private(@conflicts, block.kind, @page_size)
  claim (old self).is_split(self, result.barred_by(@conflicts, block.kind))
  claim @is_inside(result.low_id, block.place()) and @is_private(result.low_id, block.kind)
  claim if (old self).has_exact_counts() { @has_exact_counts() }

  below = @nodes[block.id].below
  (low, high) = (@private_hole(below), @private_hole(block.id))
  prove not @conflicts.separates(block.kind, block.kind)
  @unlink(block)
  proof totals_follow(old self, self, below, block.id)
  proof {
    no_padding_among_own_kind(old self, below, block.kind)
    no_padding_among_own_kind(old self, block.id, block.kind)
    no_padding_among_own_kind(self, below, block.kind)
  }

  Cut { low_id: below, high_id: block.id, whole: unbarred(low.start, high.end), low, high }
}

// How much more padding the two holes have than the whole one, given the whole one's neighbors.
inline fn Cut.added_padding(
  self,
  neighbors: Neighbors,
  kinds: KindSet,
  page_size: PowerOfTwo,
) -> Int {
  @low.barred_bytes(neighbors.low | kinds, page_size)
    + @high.barred_bytes(kinds | neighbors.high, page_size)
    - @whole.barred_bytes(neighbors.low | neighbors.high, page_size)
}

inline fn Layout.link(edit self, below: Id, kind: Kind, offset: Size, size: Size) -> Block {
  spec place = Place { kind, offset, size }

  proved require @has_valid_ring() and @is_separated() and @conflicts.has(kind)
  proved require @is_inside(below, place) and @is_legal(place)
  claim @has_valid_ring() and @is_separated()
  claim @has_linked(old self, below, result) and result.place() == place
  claim @has_gained(old self, result)

  if @first_vacant == wall { @add_vacant_node() }
  prove @has_valid_vacancies() and @is_vacant(@first_vacant)

  id = @first_vacant
  @first_vacant = @nodes[id].below
  @last_serial += 1
  @free_bytes -= size

  high = @nodes[below].high
  above = @nodes[below].above
  @nodes[id] = Node { low: Edge.new(offset + size, kind), high, serial: @last_serial, below, above }
  @nodes[below].high = Edge.new(offset, kind)
  @nodes[below].above = id
  @nodes[above].below = id
  block = Block { offset, size, kind, id, serial: @last_serial }
  prove @has_linked(old self, below, block)
  prove @has_valid_vacancies()
  proof linking_keeps_the_ring(old self, self, below, block)
  block
}

inline fn Layout.unlink(edit self, block: Block) {
  proved require @has_valid_ring() and @is_separated() and @holds(block)
  claim @has_valid_ring() and @is_separated()
  claim @has_unlinked(old self, block) and @has_lost(old self, block)

  node = @nodes[block.id]
  @nodes[node.below].high = node.high
  @nodes[node.below].above = node.above
  @nodes[node.above].below = node.below
  @nodes[block.id].serial = no_serial
  @nodes[block.id].below = @first_vacant
  @first_vacant = block.id
  @free_bytes += block.size
}

fn Layout.add_vacant_node(edit self) {
  @first_vacant = Id(@nodes.size)
  nowhere = Edge.new(0, no_kind)
  @nodes.push(Node { low: nowhere, high: nowhere, serial: no_serial, below: wall, above: wall })
  if @conflicts.mixes() { @bars.push(Bars {}) }
}

// Whether a block that came or went between two nodes has changed its pages' mix of kinds, as seen
// from the holes beyond them.
inline fn Layout.are_bars_stale(self, below: Id, above: Id) -> Bool {
  @are_low_bars_stale(above) or @are_high_bars_stale(@nodes[below].below)
}

inline fn Layout.are_low_bars_stale(self, id: Id) -> Bool {
  @bars[id].low != @work_out_low_bars(id)
}

inline fn Layout.are_high_bars_stale(self, id: Id) -> Bool {
  @bars[id].high != @work_out_high_bars(id)
}

// Brings those holes' bars up to date. Each walk stops at the first hole that's unaffected, as the
// one beyond the wall always is.
fn Layout.spread_bars(edit self, below: Id, above: Id, edit holes: HoleIndex) {
  proved require @has_valid_ring() and @conflicts.mixes() and @is_live(below) and @is_live(above)
  proved require @has_valid_bars(above, @nodes[below].below)
  proved require @is_followed_by(holes, below, above)
  claim @has_valid_bars(nobody, nobody) and @has_spread(old self, below, above)
  claim @is_followed_by(holes, below, above)
    and @has_told_only_beyond(holes, old holes, below, above)

  var id = above
  while @are_low_bars_stale(id) {
    // The walk changes nothing but bars and padding, and never comes round to where it began.
    invariant @has_spread(old self, below, above) and @is_live(id)
    invariant @is_followed_by(holes, below, above)
    invariant id == wall
      or (above != wall and @nodes[above].low.offset() <= @nodes[id].low.offset())
    invariant @has_valid_bars(id, @nodes[below].below)
    decreases if id == wall { 0 } else { @size + 1 - @nodes[id].low.offset() }

    @set_bars(id, Bars { ..@bars[id], low: @work_out_low_bars(id) }, edit holes)
    id = @nodes[id].above
  }

  id = @nodes[below].below
  while @are_high_bars_stale(id) {
    invariant @is_followed_by(holes, below, above)
    invariant @has_spread(old self, below, above) and @is_live(id) and @has_valid_bars(nobody, id)
    invariant @nodes[id].above == wall or @nodes[id].low.offset() < @nodes[below].low.offset()
    decreases if @nodes[id].above == wall { 0 } else { @nodes[id].low.offset() + 1 }

    @set_bars(id, Bars { ..@bars[id], high: @work_out_high_bars(id) }, edit holes)
    id = @nodes[id].below
  }
}

inline fn Layout.set_bars(edit self, id: Id, bars: Bars, edit holes: HoleIndex) {
  proved require @has_valid_ring() and @conflicts.mixes() and @is_live(id)
  proved require id < holes.holes.size and holes.knows(id, @hole_at(id))
  claim @differs_only_in_bars(old self) and @bars == (old @bars).with_item_at(id, bars)
  claim @has_kept_counts(old self)
  claim holes.differs_only_at(old holes, id, id) and holes.knows(id, @hole_at(id))

  before = @hole(id)
  @bars[id] = bars
  proof totals_follow(old self, self, id, id)
  if before.size() == 0 { return }

  after = Hole { ..before, barred_low: bars.low, barred_high: bars.high }
  kinds = @neighbors(id).low | @neighbors(id).high
  @padding += after.barred_bytes(kinds, @page_size) - before.barred_bytes(kinds, @page_size)
  holes.update(id, before, after)
}

inline fn Layout.work_out_low_bars(self, id: Id) -> KindSet {
  behind = @nodes[id].below
  @bars_at(@nodes[id].low, @nodes[behind].low, @bars[behind].low)
}

inline fn Layout.work_out_high_bars(self, id: Id) -> KindSet {
  behind = @nodes[id].above
  @bars_at(@nodes[id].high, @nodes[behind].high, @bars[behind].high)
}

// What's barred at one edge of a hole, given what's barred at the same edge of the hole behind it.
inline fn Layout.bars_at(self, edge: Edge, edge_behind: Edge, bars_behind: KindSet) -> KindSet {
  claim result == passed_on(@barred_by, @page_size, edge, edge_behind, bars_behind)

  proof page_by_mask(edge.offset(), @page_size)
  proof same_page_by_xor(edge.offset(), edge_behind.offset(), @page_size)
  is_on_page_boundary = (edge.offset() & (@page_size - 1)) == 0
  if is_on_page_boundary or edge.side() == no_kind { return 0 }

  is_same_page = (edge.offset() ^ edge_behind.offset()) < @page_size
  @barred_by[edge.side()] | if is_same_page { bars_behind } else { 0 }
}
