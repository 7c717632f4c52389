// Indexes a layout's holes by their usable spans, so that a request finds its hole without a scan.
//
// A span depends on the kind and the alignment, so there's a view of the holes for each pair. But
// every view has to be kept up to date, so one is only made when a request first has that pair.

part proofs/hole_index

import ./conflicts { Conflicts, Kind, KindSet, max_kinds, only }
import ./hole {
  Hole, PowerOfTwo, Span, barred_sliver_has_no_room, larger_alignment_leaves_less,
  part_has_less_room,
}
import ./layout { Cut, Id, Layout, like_kinds_have_like_room, no_hole }
import ./rules { is_just_short, may_pass_over }
import ./size_index { Extent, Filed, Fit, Parts, SizeIndex }

// How many holes that fit are looked at, in search of one that needs no padding. In the benchmark,
// more than this left a full region holding less.
const max_candidates = 4

type View { alignment: PowerOfTwo, spans: SizeIndex }
  claim @spans.is_valid()

// A family's kinds have the same spans, so they share their views.
type FamilyViews {
  // Has just one of the kinds, which is `kind`.
  kinds: KindSet,
  kind: ProofOnly<Kind>,
  // The sum of the views' alignments, and so a bit for each view.
  alignments: u64 = 0,
  // In the order of their alignments.
  views: List<Box<View>> = [],
}
  claim @kinds == only(@kind) and @lists_its_views()

pub type HoleIndex {
  pub readonly page_size: PowerOfTwo,
  families: List<FamilyViews>,
  // For each kind, where its family is in that list.
  family_at: [u8; max_kinds],
  // Every view has room for the ids below this. A new region has one hole.
  id_count: Size = 1,
  pub readonly table: ProofOnly<Conflicts>,
  // What it has been told of each hole.
  pub readonly holes: ProofOnly<List<Hole>>,
}
  claim @holes.size == @id_count and @has_valid_families()
  claim every family in @families { family.agrees(@holes, @page_size) }

// Whether it has been told of this hole. All empty holes are alike to it.
pub spec fn HoleIndex.knows(self, id: Int, gap: Hole) -> Bool {
  told = told_of(@holes, id)
  told == gap or (told.end <= told.start and gap.end <= gap.start)
}

// Whether it has been told of every hole of a layout, and of no others.
pub spec fn HoleIndex.is_up_to_date(self, layout: Layout) -> Bool {
  @page_size == layout.page_size
    and @table == layout.conflicts
    and @holes.size == layout.id_count()
    and every id in 0..@holes.size { @knows(id, layout.hole_at(id)) }
}

// Whether it's up to date, except that it hasn't been told of a cut.
pub spec fn HoleIndex.awaits_split(self, layout: Layout, cut: Cut) -> Bool {
  @lags_only_at(layout, cut)
    and @knows_whole(cut)
    and layout.hole_at(cut.low_id) == cut.low
    and layout.hole_at(cut.high_id) == cut.high
}

// The same, for a cut that has been undone.
pub spec fn HoleIndex.awaits_merge(self, layout: Layout, cut: Cut) -> Bool {
  @lags_only_at(layout, cut)
    and cut.high_id < @holes.size
    and @knows_parts(cut)
    and layout.hole_at(cut.low_id) == cut.whole
    and layout.hole_at(cut.high_id) == no_hole
}

spec fn HoleIndex.lags_only_at(self, layout: Layout, cut: Cut) -> Bool {
  @page_size == layout.page_size
    and @table == layout.conflicts
    and cut.low_id < @holes.size
    and max(@holes.size, cut.high_id + 1) == layout.id_count()
    and every id in 0..layout.id_count() {
      id == cut.low_id or id == cut.high_id or @knows(id, layout.hole_at(id))
    }
}

// Whether it knows of the same holes, apart from two. It may have grown to hold the second.
pub spec fn HoleIndex.differs_only_at(self, before: HoleIndex, a: Int, b: Int) -> Bool {
  @page_size == before.page_size
    and @table == before.table
    and @holes.size == max(before.holes.size, b + 1)
    and every id, gap in @holes { id == a or id == b or gap == told_of(before.holes, id) }
}

// `only_hole` is the one that a new region has.
pub fn HoleIndex.new(
  page_size: PowerOfTwo,
  table: Conflicts,
  only_hole: ProofOnly<Hole>,
) -> HoleIndex {
  claim result.page_size == page_size and result.table == table and result.holes == [only_hole]

  var families = List<FamilyViews>(), family_at = [u8(0); max_kinds]
  for kind in 0..table.kind_count {
    invariant families.size <= kind and are_families(families, family_at, table, kind)

    own = table.family_of(kind)
    at = families.find_where(family => table.family_of(family.kinds.trailing_zeros()) == own)
    family_at[kind] = u8(at else families.size)
    if at is none {
      families.push(FamilyViews { kinds: only(kind), kind: proof_only(kind) })
    }
  }

  HoleIndex {
    page_size,
    families,
    family_at,
    table: proof_only(table),
    holes: proof_only([only_hole]),
  }
}

// Records that a hole has new bars. One that's gone is passed as an empty hole.
pub inline fn HoleIndex.update(edit self, id: Id, before: Hole, after: Hole) {
  proved require id < @holes.size and @knows(id, before)
  claim @differs_only_at(old self, id, id) and @holes[id] == after

  spec holes = @holes.with_item_at(id, after)
  for at, edit family in @families {
    invariant have_caught_up(@families, old self, holes, at)

    family.update(id, before, after, @page_size, @holes)
  }

  @holes = proof_only(holes)
}

inline fn FamilyViews.update(
  edit self,
  id: Id,
  before: Hole,
  after: Hole,
  page_size: PowerOfTwo,
  holes: ProofOnly<List<Hole>>,
) {
  spec new_holes = holes.with_item_at(id, after)

  proved require id < holes.size and @agrees(holes, page_size)
  proved require look_alike(holes[id], before, @kinds, page_size)
  claim @agrees(new_holes, page_size) and @has_same_views(old self)

  from = before.open_span(@kinds, page_size)
  to = after.open_span(@kinds, page_size)
  if from == to { return }
  for at, edit view in @views {
    invariant @views_have_caught_up(old self, holes, new_holes, page_size, at)

    view.spans.move(id, view.extent(from), view.extent(to))
  }
}

// Records that a block has cut a hole in two.
pub inline fn HoleIndex.split(edit self, cut: Cut) {
  proved require cut.is_sound(@page_size) and cut.low_id < @holes.size and @knows_whole(cut)
  claim @differs_only_at(old self, cut.low_id, cut.high_id) and @knows_parts(cut)

  @grow_to(Int(cut.high_id) + 1)
  @refile(cut, :split)
}

// Records that a cut has been undone.
pub inline fn HoleIndex.merge(edit self, cut: Cut) {
  proved require cut.is_sound(@page_size)
    and max(cut.low_id, cut.high_id) < @holes.size
    and @knows_parts(cut)
  claim @differs_only_at(old self, cut.low_id, cut.high_id) and @knows_whole(cut)

  @refile(cut, :merge)
}

// These two do the same for a hole that's private to this kind's family. Their cuts have no bars.
pub inline fn HoleIndex.split_private(edit self, cut: Cut, kind: Kind) {
  spec barred = cut.barred_by(old @table, kind)

  proved require cut.is_private(@table, kind, @page_size)
    and cut.low_id < @holes.size
    and @knows_whole(barred)
  claim @differs_only_at(old self, cut.low_id, cut.high_id) and @knows_parts(barred)

  @grow_to(Int(cut.high_id) + 1)
  @refile_private(cut, :split, kind)
}

pub inline fn HoleIndex.merge_private(edit self, cut: Cut, kind: Kind) {
  spec barred = cut.barred_by(old @table, kind)

  proved require cut.is_private(@table, kind, @page_size) and @knows_parts(barred)
  proved require max(cut.low_id, cut.high_id) < @holes.size
  claim @differs_only_at(old self, cut.low_id, cut.high_id) and @knows_whole(barred)

  @refile_private(cut, :merge, kind)
}

type Change = split | merge

inline fn HoleIndex.refile(edit self, cut: Cut, change: Change) {
  proved require cut.is_sound(@page_size) and @is_ready_for(cut, change)
  claim @has_made(old self, cut, change)

  spec holes = changed(@holes, cut, change)
  for at, edit family in @families {
    invariant have_caught_up(@families, old self, holes, at)

    family.refile(cut, change, @page_size, @holes, proof_only(holes))
  }

  @holes = proof_only(holes)
}

inline fn HoleIndex.refile_private(edit self, cut: Cut, change: Change, kind: Kind) {
  spec barred = cut.barred_by(old @table, kind)

  proved require cut.is_private(@table, kind, @page_size) and @is_ready_for(barred, change)
  claim @has_made(old self, barred, change)

  spec holes = changed(@holes, barred, change)
  proof own_family_sees_no_bars(self, cut, change, kind)
  prove every at, family in @families {
    at == @family_at[kind] or family.agrees(holes, @page_size)
  } by {
    other_families_see_nothing(self, cut, change, kind, at)
  }

  @families[@family_at[kind]].refile(cut, change, @page_size, @holes, proof_only(holes))
  @holes = proof_only(holes)
}

// Refiles a cut's holes in each view in which the whole hole has a span.
inline fn FamilyViews.refile(
  edit self,
  cut: Cut,
  change: Change,
  page_size: PowerOfTwo,
  holes: ProofOnly<List<Hole>>,
  new_holes: ProofOnly<List<Hole>>,
) {
  proved require @agrees(holes, page_size) and cut.is_sound(page_size)
  proved require looks_like_change(holes, new_holes, cut, change, @kinds, page_size)
  claim @agrees(new_holes, page_size) and @has_same_views(old self)

  whole = cut.whole.open_span(@kinds, page_size)
  if whole.end <= whole.start {
    proof later_views_are_unchanged(self, holes, new_holes, cut, change, page_size, 0)
    return
  }

  low = cut.low.open_span(@kinds, page_size)
  high = cut.high.open_span(@kinds, page_size)
  for at, edit view in @views {
    invariant @views_have_caught_up(old self, holes, new_holes, page_size, at)

    extent = view.extent(whole)
    if extent <= 0 {
      proof later_views_are_unchanged(old self, holes, new_holes, cut, change, page_size, at)
      return
    }

    parts = Parts { whole: extent, low: view.extent(low), high: view.extent(high) }
    prove are_rooms(parts, cut, @kinds, page_size, view.alignment)
    match change {
      :split => view.spans.split(cut.low_id, cut.high_id, parts)
      :merge => view.spans.merge(cut.low_id, cut.high_id, parts)
    }

    prove view.agrees(new_holes, @kinds, page_size)
  }
}

inline fn View.extent(self, open: Span) -> Extent { open.extent(@alignment) }

// Lengthens every view, so that it can file the ids below this.
inline fn HoleIndex.grow_to(edit self, id_count: Size) {
  claim @page_size == old @page_size and @table == old @table
  claim @holes.size == max(old @holes.size, id_count)
  claim every id, gap in @holes { gap == told_of(old @holes, id) }

  if id_count <= @id_count { return }

  spec holes = @holes + range_list(@id_count, id_count).map(_ => no_hole)
  @id_count = id_count
  for at, edit family in @families {
    invariant have_caught_up(@families, old self, holes, at)

    family.grow_to(id_count, @page_size, @holes, proof_only(holes))
  }

  @holes = proof_only(holes)
}

inline fn FamilyViews.grow_to(
  edit self,
  id_count: Size,
  page_size: PowerOfTwo,
  holes: ProofOnly<List<Hole>>,
  new_holes: ProofOnly<List<Hole>>,
) {
  proved require @agrees(holes, page_size) and holes.size <= new_holes.size == id_count
  proved require every id, gap in new_holes { gap == told_of(holes, id) }
  claim @agrees(new_holes, page_size) and @has_same_views(old self)

  for edit view in @views { view.spans.grow_to(id_count) }
}

// Returns a hole that has a legal position for the block, if any does. It tries a few of each
// room, from the least up, and prefers one with an end where the block needs no padding.
pub inline fn HoleIndex.find(
  edit self,
  layout: Layout,
  kind: Kind,
  size: Filed,
  alignment: PowerOfTwo,
) -> Id? {
  proved require layout.is_valid() and @is_up_to_date(layout) and layout.conflicts.has(kind)
  claim @is_up_to_date(layout) and is_answer(result, layout, only(kind), size, alignment)

  edit family = @families[@family_at[kind]]
  prove every id: Id {
    layout.room_at(id, only(kind), alignment) == layout.room_at(id, family.kinds, alignment)
      and layout.is_partly_barred(id, only(kind)) == layout.is_partly_barred(id, family.kinds)
  } by {
    like_kinds_have_like_room(layout, id, kind, family.kind, 1)
    like_kinds_have_like_room(layout, id, kind, family.kind, alignment)
  }

  family.find(layout, size, alignment, @holes)
}

// Whether this is a small hole with room for a block, or else no hole has any.
pub spec fn is_answer(
  found: Id?,
  layout: Layout,
  kinds: KindSet,
  size: Int,
  alignment: PowerOfTwo,
) -> Bool {
  if found is some(id) {
    layout.is_live(id)
      and size <= layout.room_at(id, kinds, alignment)
      and is_small(id, layout, kinds, size, alignment)
  } else {
    every id: Id { layout.room_at(id, kinds, alignment) < size }
  }
}

// Whether a request may pass over every other hole for this one, or a hole that fits is barred.
pub spec fn is_small(
  id: Id,
  layout: Layout,
  kinds: KindSet,
  size: Int,
  alignment: PowerOfTwo,
) -> Bool {
  opaque

  is_a_fit_barred = any other: Id {
    size <= layout.room_at(other, kinds, alignment) and layout.is_partly_barred(other, kinds)
  }

  is_one_just_short = any other: Id { is_just_short(layout.room_at(other, kinds, alignment), size) }
  taken = layout.room_at(id, kinds, alignment)
  is_a_fit_barred or every other: Id {
    may_pass_over(layout.room_at(other, kinds, alignment), taken, size, is_one_just_short)
  }
}

inline fn FamilyViews.find(
  edit self,
  layout: Layout,
  size: Filed,
  alignment: PowerOfTwo,
  holes: ProofOnly<List<Hole>>,
) -> Id? {
  proved require layout.is_valid()
    and are_holes_of(holes, layout)
    and @agrees(holes, layout.page_size)
  claim @agrees(holes, layout.page_size) and @kind == old @kind
  claim is_answer(result, layout, @kinds, size, alignment)

  // A view for a smaller alignment won't do, since its misaligned holes would hide those that fit.
  if (@alignments & u64(alignment)) == 0 {
    return @find_in_new_view(layout, size, alignment, holes)
  }

  @views[@count_views_up_to(alignment) - 1].search(layout, @kinds, size, holes)
}

// Each family and alignment gets here only once.
fn FamilyViews.find_in_new_view(
  edit self,
  layout: Layout,
  size: Filed,
  alignment: PowerOfTwo,
  holes: ProofOnly<List<Hole>>,
) -> Id? {
  proved require layout.is_valid()
    and are_holes_of(holes, layout)
    and @agrees(holes, layout.page_size)
  proved require every view in @views { view.alignment != alignment }
  claim @agrees(holes, layout.page_size) and @kind == old @kind
  claim is_answer(result, layout, @kinds, size, alignment)

  at = @count_views_up_to(alignment)
  @add_view(at, View.new(layout, @kinds, alignment, holes))
  @views[at].search(layout, @kinds, size, holes)
}

inline fn FamilyViews.add_view(edit self, at: Int, take view: View) {
  proved require at == count_up_to(@alignments, view.alignment)
  proved require every other in @views { other.alignment != view.alignment }
  claim @kind == old @kind and 0 <= at <= old @views.size
  claim @views.size == old @views.size + 1
    and identical(@views[at].spans, view.spans)
    and @views[at].alignment == view.alignment
  claim every i, other in old @views {
    identical(@views[if i < at { i } else { i + 1 }], other)
  }

  alignment = view.alignment
  @alignments |= u64(alignment)
  @views.insert(at, Box.of(view))
  prove every limit: PowerOfTwo { @counts_its_views(limit) } by {
    adding_an_alignment(old @alignments, alignment, limit)
    prove (old self).counts_its_views(limit) and (old self).counts_its_views(alignment)
  }
}

inline fn FamilyViews.count_views_up_to(self, alignment: PowerOfTwo) -> Int {
  claim result == count_up_to(@alignments, alignment)

  (@alignments & u64(alignment | (alignment - 1))).count_ones()
}

inline fn View.search(
  edit self,
  layout: Layout,
  kinds: KindSet,
  size: Filed,
  holes: ProofOnly<List<Hole>>,
) -> Id? {
  proved require layout.is_valid()
    and are_holes_of(holes, layout)
    and @agrees(holes, kinds, layout.page_size)
  claim @agrees(holes, kinds, layout.page_size) and @alignment == old @alignment
  claim is_answer(result, layout, kinds, size, @alignment)

  alignment = @alignment

  // The search's claims suppose that rating a hole doesn't panic.
  prove every id: Id {
    not layout.is_live(id) or fit_in(layout, id, kinds, size, alignment) returns _
  }

  @spans.search(
    size,
    max_candidates,
    id => span_size(layout, id, kinds, alignment),
    id => fit_in(layout, id, kinds, size, alignment),
  )
}

// A hole is good if the block needs no padding at one of its ends.
inline fn fit_in(layout: Layout, id: Id, kinds: KindSet, size: Size, alignment: PowerOfTwo) -> Fit {
  claim if layout.is_live(id) and size > 0 {
    (result != :unfit) == (size <= layout.room_at(id, kinds, alignment))
  }

  claim if layout.is_live(id) and size > 0 and result == :fair {
    layout.is_partly_barred(id, kinds)
  }

  // Most holes that fail are too small even without their bars, which take longer to look up.
  if layout.bounds(id).extent(alignment) < size { return :unfit }
  gap = layout.hole(id)
  if ((gap.barred_low | gap.barred_high) & kinds) == 0 { return :good }

  if gap.open_span(kinds, layout.page_size).extent(alignment) < size { return :unfit }
  if gap.has_open_end(kinds, layout.page_size) { :good } else { :fair }
}

inline fn span_size(layout: Layout, id: Id, kinds: KindSet, alignment: PowerOfTwo) -> Size {
  claim if layout.is_live(id) { result == layout.room_at(id, kinds, alignment) }

  layout.hole(id).usable_span(kinds, layout.page_size, alignment).size()
}

fn View.new(
  layout: Layout,
  kinds: KindSet,
  alignment: PowerOfTwo,
  holes: ProofOnly<List<Hole>>,
) -> View {
  proved require layout.is_valid() and are_holes_of(holes, layout)
  claim result.alignment == alignment and result.agrees(holes, kinds, layout.page_size)

  var spans = SizeIndex.new(layout.id_count())
  for at in 0..layout.id_count() {
    invariant every other: Id {
      spans.filed_size(other)
        == if other < at { layout.room_at(other, kinds, alignment) } else { 0 }
    }

    id = Id(at)
    if layout.has_hole(id) { spans.move(id, 0, span_size(layout, id, kinds, alignment)) }
  }

  View { alignment, spans }
}
