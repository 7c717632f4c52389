// Finds holes for the blocks that are in a new block's way.
//
// It only uses bytes that are open to a block before any has moved. So no move waits for another to
// leave, and `Plan` is free to put them in the order that keeps their holes' ids valid.

import ./conflicts { Family, KindSet, only }
import ./hole { Hole, PowerOfTwo, Span }
import ./layout { Id }
import ./move_order { MoveOrder }
import ./placement { End }
import ./room_tree { RoomTree }
import ./survey { Resident, Site, Survey }

// A tree has one room for this many holes, so that it's small beside the allocator's own index.
const holes_per_group = 16

// The block with the id `block` goes to `offset`, which is in the hole with the id `hole`.
pub data Step { block: Id, hole: Id, offset: Size }

pub type Destinations {
  // Blocks that have the same family and alignment have the same room in every hole. For each such
  // pair that has been asked about, this has the largest room in each group of holes.
  trees: Map<(Family, PowerOfTwo), RoomTree> = Map(),
  // How many holes all the searches have looked at.
  pub readonly effort: Int = 0,
}

pub fn Destinations.new() -> Destinations { Destinations {} }

// Whether any hole has room for a block, leaving aside the new block and the other moves.
pub fn Destinations.has_room_for(edit self, survey: Survey, resident: Resident) -> Bool {
  resident.site.size <= @tree_for(survey, resident).largest()
}

// Puts each block in the lowest hole that still has room for it clear of the wanted site, and
// starts again in the next order if one has none. A single block is always placed if it has any
// position.
pub fn Destinations.assign(
  edit self,
  survey: Survey,
  take blocks: List<Resident>,
  wanted: Site,
) -> List<Step>? {
  var order = MoveOrder.new(blocks)
  loop {
    decreases order.follower_count()

    var draft = Draft { wanted }
    miss = order.first_miss(survey.table, block => @place(survey, block, edit draft))
    for block in draft.lowered_for { @tree_for(survey, block).restore() }
    rank = miss else return take draft.steps
    if not order.advance(survey.table, rank) { return none }
  }
}

fn Destinations.tree_for(edit self, survey: Survey, resident: Resident) -> edit RoomTree {
  key = (survey.table.family_of(resident.site.kind), resident.alignment)
  @trees.get_or_insert_by(key, () => new_tree(survey, resident))
}

fn new_tree(survey: Survey, resident: Resident) -> RoomTree {
  var rooms = List.filled(survey.holes.size.ceil_div(holes_per_group), Size(0))
  for at, hole in survey.holes {
    span = hole.gap.usable_span(only(resident.site.kind), survey.page_size, resident.alignment)
    rooms[at / holes_per_group] = max(rooms[at / holes_per_group], span.size())
  }

  RoomTree.new(rooms)
}

// Adds a block's move to the draft, or returns false if no hole has room for it.
//
// A tree doesn't know of the draft, so a group may have less room than it says. It's then lowered,
// so that the draft's other blocks don't look there in vain.
fn Destinations.place(edit self, survey: Survey, block: Resident, edit draft: Draft) -> Bool {
  closed = survey.closed_by(draft.wanted, block.site.kind)
  var from = 0
  while from * holes_per_group < survey.holes.size {
    decreases max(survey.holes.size - from, 0)

    group = @tree_for(survey, block).first_fit(from, block.site.size) else return false
    end = min((group + 1) * holes_per_group, survey.holes.size)
    @effort += holes_per_group

    var largest = 0
    for at in group * holes_per_group..end {
      span = draft.usable_span(survey, at, block, closed)
      if block.site.size <= span.size() {
        draft.add(survey, at, block, span)
        return true
      }

      largest = max(largest, span.size())
    }

    @tree_for(survey, block).lower(group, largest)
    draft.lowered_for.push(block)
    from = group + 1

    // The wanted site may close any number of holes, so they're passed over all at once.
    if survey.holes[end - 1].gap.start >= closed.start {
      beyond = survey.holes.partition_point(hole => hole.gap.end <= closed.end)
      from = max(from, beyond / holes_per_group)
    }
  }

  false
}

// What the moves that have been planned so far would take.
type Draft {
  wanted: Site,
  steps: List<Step> = [],
  // The blocks whose trees have been lowered, and have to be restored.
  lowered_for: List<Resident> = [],
  // What's left of each hole that's used, by its position in the survey.
  remains: Map<Int, Span> = Map(),
  // The kinds that are barred from each page that a destination begins or ends in.
  bars: Map<Int, KindSet> = Map(),
}

fn Draft.remains_of(self, survey: Survey, at: Int) -> Span {
  @remains.get(at) else Span { start: survey.holes[at].gap.start, end: survey.holes[at].gap.end }
}

// The part of a hole that a block could still use, given the bytes that the wanted site closes.
fn Draft.usable_span(self, survey: Survey, at: Int, block: Resident, closed: Span) -> Span {
  kinds = only(block.site.kind)
  open = survey.holes[at].gap.open_span(kinds, survey.page_size)
  remains = @remains_of(survey, at)
  var start = max(open.start, remains.start), end = min(open.end, remains.end)

  // No hole reaches past the closed bytes on both sides, since the block itself is among them.
  if start < closed.start { end = min(end, closed.start) } else { start = max(start, closed.end) }
  if end <= start { return Span { start: 0, end: 0 } }

  barred_low = @bars.get(start / survey.page_size) else 0
  barred_high = @bars.get((end - 1) / survey.page_size) else 0
  Hole { start, end, barred_low, barred_high }.usable_span(kinds, survey.page_size, block.alignment)
}

// The end of its span where a block skips fewer of a hole's remaining bytes, and the low one on a
// tie. This isn't `choose_end`'s rule, since a draft keeps just one span of each hole. Whatever a
// block skips, even for alignment, is lost to the later ones. And the neighbors needn't count,
// since the order of the blocks is what keeps a family together.
fn end_that_skips_less(remains: Span, span: Span, block: Resident) -> End {
  highest_end = span.highest_offset(block.site.size, block.alignment) + block.site.size
  if span.start - remains.start <= remains.end - highest_end { :low } else { :high }
}

// Puts a block in the span that it can use, of the hole at this position.
fn Draft.add(edit self, survey: Survey, at: Int, block: Resident, span: Span) {
  size = block.site.size
  remains = @remains_of(survey, at)
  end = end_that_skips_less(remains, span, block)
  offset = end.offset_in(span, size, block.alignment)
  @remains[at] = match end {
    :low => Span { ..remains, start: offset + size }
    :high => Span { ..remains, end: offset }
  }

  for byte in [offset, offset + size - 1] {
    @bars.get_or_insert(byte / survey.page_size, 0) |= survey.table.barred_by(block.site.kind)
  }

  @steps.push(Step { block: block.id, hole: survey.holes[at].id, offset })
}
