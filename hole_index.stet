// Indexes a layout's holes by their usable spans, so that a request finds its hole without a scan.
//
// A span depends on the kind and the alignment, so there can be a view of the holes for each pair.
// But every view has to be kept up to date, so one is only made when a request needs it.

import hint
import ./conflicts { Kind, KindSet, only }
import ./hole { Hole, PowerOfTwo }
import ./layout { Cut, Id, Layout }
import ./size_index { Extent, Parts, SizeIndex }

// How many holes that fit are looked at, in search of one that needs no padding. In the benchmark,
// more than this left a full region holding less.
const max_candidates = 4

type View {
  kinds: KindSet,
  // Kinds that have the same conflicts have the same spans, so they share their views.
  conflicts: KindSet,
  alignment: PowerOfTwo,
  spans: SizeIndex,
}

// Every view has room for the ids below `id_count`.
pub type HoleIndex { page_size: PowerOfTwo, id_count: Size = 0, views: List<View> = [] }

pub fn HoleIndex.new(page_size: PowerOfTwo) -> HoleIndex { HoleIndex { page_size } }

// Records that a hole has new bars. One that's gone is passed as an empty hole.
pub fn HoleIndex.update(edit self, id: Id, before: Hole, after: Hole) {
  for edit view in @views {
    view.spans.move(id, view.extent(before, @page_size), view.extent(after, @page_size))
  }
}

// Records that a block has cut a hole in two.
pub inline fn HoleIndex.split(edit self, cut: Cut) {
  if cut.high_id >= @id_count {
    hint.cold_path()
    @make_room(Int(cut.high_id) + 1)
  }

  for edit view in @views {
    view.spans.split(cut.low_id, cut.high_id, view.parts(cut, @page_size))
  }
}

// Records that a cut has been undone.
pub inline fn HoleIndex.merge(edit self, cut: Cut) {
  for edit view in @views {
    view.spans.merge(cut.low_id, cut.high_id, view.parts(cut, @page_size))
  }
}

fn HoleIndex.make_room(edit self, id_count: Size) {
  @id_count = id_count
  for edit view in @views { view.spans.grow_to(id_count) }
}

inline fn View.extent(self, gap: Hole, page_size: PowerOfTwo) -> Extent {
  span = gap.usable_span(@kinds, page_size, @alignment)
  span.end - span.start
}

inline fn View.parts(self, cut: Cut, page_size: PowerOfTwo) -> Parts {
  Parts {
    whole: @extent(cut.whole, page_size),
    low: @extent(cut.low, page_size),
    high: @extent(cut.high, page_size),
  }
}

// Returns a hole that has a legal position for the block, if any does. It prefers a small one,
// and among the smallest few, one with an end where the block needs no padding.
pub fn HoleIndex.find(
  edit self,
  region: Layout,
  kind: Kind,
  size: Size,
  alignment: PowerOfTwo,
) -> Id? {
  if @closest_view(region.conflicts.barred_by(kind), alignment) is some(at) {
    answer = @views[at].search(region, size, alignment)
    if answer is not :unsure { return answer.hole() }
  }

  // A view for this very alignment is never unsure, so each kind and alignment gets here only once.
  @make_room(region.id_count())
  @views.push(View.new(region, kind, alignment))
  @views[@views.size - 1].search(region, size, alignment).hole()
}

// Of the views for kinds with these conflicts, the one with the largest alignment up to this one.
inline fn HoleIndex.closest_view(self, barred: KindSet, alignment: PowerOfTwo) -> Int? {
  var closest: Int? = none, closest_alignment = 0
  for at, view in @views {
    if view.conflicts == barred and closest_alignment < view.alignment <= alignment {
      closest = at
      closest_alignment = view.alignment
    }
  }

  closest
}

type Answer = found(Id) | nothing_fits | unsure

fn Answer.hole(self) -> Id? {
  if self is :found(id) { id } else { none }
}

// A view for a smaller alignment may overstate a span, but never understates one. So each hole that
// it offers has to be checked, and if it offers none, then nothing fits.
fn View.search(edit self, region: Layout, size: Size, alignment: PowerOfTwo) -> Answer {
  var answer = Answer.nothing_fits, candidates = 0
  (kinds, own_alignment, page_size) = (@kinds, @alignment, region.page_size)
  @spans.search(
    size,
    id => region.hole(id).usable_span(kinds, page_size, own_alignment).size(),
    id => {
      gap = region.hole(id)
      if gap.usable_span(kinds, page_size, alignment).size() < size {
        is_misaligned = gap.usable_span(kinds, page_size, own_alignment).size() >= size
        if candidates == 0 and is_misaligned { answer = :unsure }
        return false
      }

      has_open_end = gap.has_open_end(kinds, page_size)
      if has_open_end or candidates == 0 { answer = :found(id) }
      candidates += 1
      has_open_end or candidates == max_candidates
    },
  )

  answer
}

fn View.new(region: Layout, kind: Kind, alignment: PowerOfTwo) -> View {
  kinds = only(kind)
  var spans = SizeIndex.new(region.id_count())
  region.each_hole((id, gap) => {
    spans.move(id, 0, gap.usable_span(kinds, region.page_size, alignment).size())
  })

  View { kinds, conflicts: region.conflicts.barred_by(kind), alignment, spans }
}
