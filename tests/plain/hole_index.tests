// Indexes a layout's holes by their usable spans, so that a request finds its hole without a scan.
//
// A span depends on the kind and the alignment, so there's a view of the holes for each pair. But
// every view has to be kept up to date, so one is only made when a request first has that pair.

import /conflicts { Kind, KindSet, only }
import ./hole { Hole, PowerOfTwo }
import ./layout { Id, Layout }
import ./size_index { SizeIndex }

// How many holes that fit are looked at, in search of one that needs no padding. In the benchmark,
// more than this left a full region holding less.
const max_candidates = 4

type View {
  kinds: KindSet,
  // Kinds that have the same conflicts have the same spans, so they share their views.
  conflicts: KindSet,
  alignment: PowerOfTwo,
  spans: SizeIndex,
}

pub type HoleIndex { page_size: PowerOfTwo, views: List<View> = [] }

pub fn HoleIndex.new(page_size: PowerOfTwo) -> HoleIndex { HoleIndex { page_size } }

// Records that a hole has a new extent or new bars. One that's gone is passed as an empty hole.
pub fn HoleIndex.update(edit self, id: Id, gap: Hole) {
  for edit view in @views {
    view.spans.set(id, gap.usable_span(view.kinds, @page_size, view.alignment).size())
  }
}

// Returns a hole that has a legal position for the block, if any does. It prefers a small one,
// and among the smallest few, one with an end where the block needs no padding.
pub fn HoleIndex.find(
  edit self,
  region: Layout,
  kind: Kind,
  size: Size,
  alignment: PowerOfTwo,
) -> Id? {
  barred = region.conflicts.barred_by(kind)
  if @views.find_where(view => view.conflicts == barred and view.alignment == alignment)
      is some(at) {
    return @views[at].search(region, size)
  }

  @views.push(View.new(region, kind, alignment))
  @views[@views.size - 1].search(region, size)
}

// Each hole is filed under its room for this very alignment, so every one that's offered fits.
fn View.search(edit self, region: Layout, size: Size) -> Id? {
  var answer: Id? = none, candidates = 0
  _ = @spans.find(size, id => {
    gap = region.hole(id)
    has_open_end = (gap.barred_low & gap.barred_high & @kinds) == 0
    if has_open_end or candidates == 0 { answer = id }
    candidates += 1
    has_open_end or candidates == max_candidates
  })

  answer
}

fn View.new(region: Layout, kind: Kind, alignment: PowerOfTwo) -> View {
  kinds = only(kind)
  var spans = SizeIndex.new(region.size())
  region.each_hole((id, gap) => {
    spans.set(id, gap.usable_span(kinds, region.page_size, alignment).size())
  })

  View { kinds, conflicts: region.conflicts.barred_by(kind), alignment, spans }
}
