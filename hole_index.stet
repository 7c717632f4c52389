// Indexes a layout's holes by their usable spans, so that a request finds its hole without a scan.
//
// A span depends on the kind and the alignment, so there can be a view of the holes for each pair.
// But every view has to be kept up to date, so one is only made when a request needs it.

import ./conflicts { Kind, KindSet, only }
import ./hole { Hole, PowerOfTwo }
import ./layout { Id, Layout }
import ./size_index { SizeIndex }

type View {
  kinds: KindSet,
  // Kinds that have the same conflicts have the same spans, so they share their views.
  conflicts: KindSet,
  alignment: PowerOfTwo,
  spans: SizeIndex,
}

pub type HoleIndex { page_size: PowerOfTwo, views: List<View> = [] }

pub fn HoleIndex.new(page_size: PowerOfTwo) -> HoleIndex { HoleIndex { page_size } }

// Records that a hole has a new extent or new bars. One that's gone is passed as an empty hole.
pub fn HoleIndex.update(edit self, id: Id, gap: Hole) {
  for edit view in @views {
    view.spans.set(id, gap.usable_span(view.kinds, @page_size, view.alignment).size())
  }
}

// Returns a hole that has a legal position for the block, if any does. It prefers a small one.
pub fn HoleIndex.find(
  edit self,
  region: Layout,
  kind: Kind,
  size: Size,
  alignment: PowerOfTwo,
) -> Id? {
  // A view for a smaller alignment may overstate a span, but never understates one. So what it
  // offers has to be checked, and if it offers nothing, then nothing fits.
  if @closest_view(region.conflicts.barred_by(kind), alignment) is some(view) {
    var was_offered = false
    found = view.spans.find(size, id => {
      was_offered = true
      region.hole(id).usable_span(only(kind), @page_size, alignment).size() >= size
    })

    if found is not none or not was_offered { return found }
  }

  // Only a view for this very alignment can say. It offers no hole that doesn't fit, so once it
  // exists, no request for this kind and alignment gets here again.
  exact = View.new(region, kind, alignment)
  found = exact.spans.find(size, _ => true)
  @views.push(exact)
  found
}

// Of the views for kinds with these conflicts, the one with the largest alignment up to this one.
inline fn HoleIndex.closest_view(self, barred: KindSet, alignment: PowerOfTwo) -> read View? {
  var closest = 0, closest_alignment = 0
  for at, view in @views {
    if view.conflicts == barred and closest_alignment < view.alignment <= alignment {
      (closest, closest_alignment) = (at, view.alignment)
    }
  }

  if closest_alignment == 0 { none } else { @views[closest] }
}

fn View.new(region: Layout, kind: Kind, alignment: PowerOfTwo) -> View {
  kinds = only(kind)
  var spans = SizeIndex.new(region.size())
  region.each_hole((id, gap) => {
    spans.set(id, gap.usable_span(kinds, region.page_size, alignment).size())
  })

  View { kinds, conflicts: region.conflicts.barred_by(kind), alignment, spans }
}
