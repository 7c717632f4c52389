// A region's blocks and holes in address order, for planning moves without changing anything.

import ./conflicts { Conflicts, Kind, only }
import ./hole { Hole, PowerOfTwo, Span }
import ./layout { Id, Layout }
import ./mobility { Mobility }
import ./rules { Place }

// Where a block is, or might go.
pub data Site { kind: Kind, offset: Size, size: Size }

pub spec fn Site.place(self) -> Place { Place { kind: @kind, offset: @offset, size: @size } }

// A live block, with what limits its moves.
pub data Resident { id: Id, site: Site, alignment: PowerOfTwo, is_pinned: Bool }

pub data NamedHole { id: Id, gap: Hole }

pub data Survey {
  size: Size,
  page_size: PowerOfTwo,
  table: Conflicts,
  residents: List<Resident>,
  // Leaves out the empty ones.
  holes: List<NamedHole>,
}

pub fn Survey.new(layout: Layout, mobility: Mobility) -> Survey {
  proved require layout.is_valid()

  var residents = List<Resident>(), holes = List<NamedHole>(), size = 0
  for id in layout.ids_in_order() {
    if layout.block_below(id) is some(block) {
      site = Site { kind: block.kind, offset: block.offset, size: block.size }
      (alignment, is_pinned) = (mobility.alignment(block), mobility.is_pinned(block))
      residents.push(Resident { id, site, alignment, is_pinned })
    }

    gap = layout.hole(id)
    if gap.size() > 0 { holes.push(NamedHole { id, gap }) }
    size = gap.end
  }

  Survey { size, page_size: layout.page_size, table: layout.conflicts, residents, holes }
}

pub fn Survey.are_in_conflict(self, a: Kind, b: Kind) -> Bool {
  (@table.barred_by(a) & only(b)) != 0
}

// The bytes that a block closes to a kind: its own, or all of its pages if the two conflict. The
// last page ends with the region, even if that makes it a short one.
pub fn Survey.closed_by(self, site: Site, kind: Kind) -> Span {
  step = if @are_in_conflict(site.kind, kind) { @page_size } else { 1 }
  end = min((site.offset + site.size).round_up(step), @size)
  Span { start: site.offset.round_down(step), end }
}
