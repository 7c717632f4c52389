// Indexes a layout's holes by their usable spans, so that a request finds its hole without a scan.
//
// A span depends on the kind and the alignment, so there can be a view of the holes for each pair.
// But every view has to be kept up to date, so one is only made when a request needs it.

import ./conflicts { Conflicts, Kind, KindSet, max_kinds, only }
import ./hole { Hole, PowerOfTwo, Span }
import ./layout { Cut, Id, Layout }
import ./size_index { Extent, Fit, Parts, SizeIndex }

// How many holes that fit are looked at, in search of one that needs no padding. In the benchmark,
// more than this left a full region holding less.
const max_candidates = 4

type View { alignment: PowerOfTwo, spans: SizeIndex }

// Kinds that have the same conflicts have the same spans, so they share their views.
type Family {
  // Has just one of the kinds.
  kinds: KindSet,
  // The sum of the views' alignments, and so a bit for each view.
  alignments: u64 = 0,
  // In the order of their alignments.
  views: List<Box<View>> = [],
}

pub type HoleIndex {
  page_size: PowerOfTwo,
  families: List<Family>,
  family_of: [u8; max_kinds],
  // Every view has room for the ids below this.
  id_count: Size = 0,
}

pub fn HoleIndex.new(page_size: PowerOfTwo, table: Conflicts) -> HoleIndex {
  var families = List<Family>(), family_of = [u8(0); max_kinds]
  for kind in 0..table.kind_count {
    barred = table.barred_by(kind)
    at = families.find_where(family => table.barred_by(family.kinds.trailing_zeros()) == barred)
    family_of[kind] = u8(at else families.size)
    if at is none { families.push(Family { kinds: only(kind) }) }
  }

  HoleIndex { page_size, families, family_of }
}

// Records that a hole has new bars. One that's gone is passed as an empty hole.
pub inline fn HoleIndex.update(edit self, id: Id, before: Hole, after: Hole) {
  for edit family in @families {
    from = before.open_span(family.kinds, @page_size)
    to = after.open_span(family.kinds, @page_size)
    if from == to { continue }
    for edit view in family.views { view.spans.move(id, view.extent(from), view.extent(to)) }
  }
}

// Records that a block has cut a hole in two.
pub inline fn HoleIndex.split(edit self, cut: Cut) {
  @make_room(Int(cut.high_id) + 1)
  for edit family in @families { family.split(cut, @page_size) }
}

// The same, for a hole that's private to this kind's family.
pub inline fn HoleIndex.split_private(edit self, cut: Cut, kind: Kind) {
  @make_room(Int(cut.high_id) + 1)
  @families[@family_of[kind]].split(cut, @page_size)
}

// Records that a cut has been undone.
pub inline fn HoleIndex.merge(edit self, cut: Cut) {
  for edit family in @families { family.merge(cut, @page_size) }
}

pub inline fn HoleIndex.merge_private(edit self, cut: Cut, kind: Kind) {
  @families[@family_of[kind]].merge(cut, @page_size)
}

inline fn Family.split(edit self, cut: Cut, page_size: PowerOfTwo) {
  @each_view_of(cut, page_size, (edit spans, parts) => spans.split(cut.low_id, cut.high_id, parts))
}

inline fn Family.merge(edit self, cut: Cut, page_size: PowerOfTwo) {
  @each_view_of(cut, page_size, (edit spans, parts) => spans.merge(cut.low_id, cut.high_id, parts))
}

// Visits each view in which the whole hole has a span, with the extents of the cut's holes there.
inline fn Family.each_view_of(
  edit self,
  cut: Cut,
  page_size: PowerOfTwo,
  visit: fn(edit SizeIndex, Parts),
) {
  whole = cut.whole.open_span(@kinds, page_size)
  if whole.end <= whole.start { return }

  low = cut.low.open_span(@kinds, page_size)
  high = cut.high.open_span(@kinds, page_size)
  for edit view in @views {
    extent = view.extent(whole)
    if extent <= 0 { return }
    parts = Parts { whole: extent, low: view.extent(low), high: view.extent(high) }
    visit(edit view.spans, parts)
  }
}

inline fn View.extent(self, open: Span) -> Extent { open.extent(@alignment) }

inline fn HoleIndex.make_room(edit self, id_count: Size) {
  if id_count <= @id_count { return }

  @id_count = id_count
  for edit family in @families {
    for edit view in family.views { view.spans.grow_to(id_count) }
  }
}

// Returns a hole that has a legal position for the block, if any does. It prefers a small one,
// and among the smallest few, one with an end where the block needs no padding.
pub inline fn HoleIndex.find(
  edit self,
  region: Layout,
  kind: Kind,
  size: Size,
  alignment: PowerOfTwo,
) -> Id? {
  edit family = @families[@family_of[kind]]
  closer_views = family.count_views_up_to(alignment)
  if closer_views > 0 {
    edit view = family.views[closer_views - 1]
    if view.search(region, family.kinds, size, alignment) is some(id) { return id }

    // A view for a smaller alignment may overstate a span, but never understates one.
    if view.alignment == alignment or not view.has_span(region, family.kinds, size) { return none }
  }

  @find_in_new_view(region, kind, size, alignment)
}

// A view for this very alignment has the last word, so each kind and alignment gets here only once.
fn HoleIndex.find_in_new_view(
  edit self,
  region: Layout,
  kind: Kind,
  size: Size,
  alignment: PowerOfTwo,
) -> Id? {
  @make_room(region.id_count())
  edit family = @families[@family_of[kind]]
  at = family.count_views_up_to(alignment)
  family.views.insert(at, Box.of(View.new(region, family.kinds, alignment)))
  family.alignments += u64(alignment)
  family.views[at].search(region, family.kinds, size, alignment)
}

inline fn Family.count_views_up_to(self, alignment: PowerOfTwo) -> Int {
  (@alignments & u64(alignment | (alignment - 1))).count_ones()
}

inline fn View.search(
  edit self,
  region: Layout,
  kinds: KindSet,
  size: Size,
  alignment: PowerOfTwo,
) -> Id? {
  own_alignment = @alignment
  @spans.search(
    size,
    max_candidates,
    id => span_size(region, id, kinds, own_alignment),
    id => fit_in(region, id, kinds, size, alignment),
  )
}

// A hole is good if the block needs no padding at one of its ends.
inline fn fit_in(region: Layout, id: Id, kinds: KindSet, size: Size, alignment: PowerOfTwo) -> Fit {
  // Most holes that fail are too small even without their bars, which take longer to look up.
  if region.bounds(id).extent(alignment) < size { return :unfit }
  gap = region.hole(id)
  if ((gap.barred_low | gap.barred_high) & kinds) == 0 { return :good }

  if gap.open_span(kinds, region.page_size).extent(alignment) < size { return :unfit }
  if gap.has_open_end(kinds, region.page_size) { :good } else { :fair }
}

// Whether any span is this large, after a search for the same size.
inline fn View.has_span(self, region: Layout, kinds: KindSet, size: Size) -> Bool {
  @spans.has_at_least(size, id => span_size(region, id, kinds, @alignment))
}

inline fn span_size(region: Layout, id: Id, kinds: KindSet, alignment: PowerOfTwo) -> Size {
  region.hole(id).usable_span(kinds, region.page_size, alignment).size()
}

fn View.new(region: Layout, kinds: KindSet, alignment: PowerOfTwo) -> View {
  var spans = SizeIndex.new(region.id_count())
  region.each_hole((id, gap) => {
    spans.move(id, 0, gap.usable_span(kinds, region.page_size, alignment).size())
  })

  View { alignment, spans }
}
