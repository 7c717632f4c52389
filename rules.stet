// The spec's words, for the claims to use. Nothing here runs, or knows of holes and indexes.

import ./conflicts { Conflicts }
import ./hole { PowerOfTwo }

// The number of the page that a byte is in.
pub spec fn page_of(offset: Int, page_size: Int) -> Int {
  opaque

  offset.floor_div(max(page_size, 1))
}

// Where a block is, or might go.
pub spec data Place { kind: Int, offset: Int, size: Int }

pub spec fn Place.end(self) -> Int { @offset + @size }

pub spec fn Place.overlaps(self, other: Place) -> Bool {
  @offset < other.end() and other.offset < @end()
}

pub spec fn Place.shares_a_page(self, other: Place, page_size: Int) -> Bool {
  page_of(@offset, page_size) <= page_of(other.end() - 1, page_size)
    and page_of(other.offset, page_size) <= page_of(@end() - 1, page_size)
}

// Whether two blocks can't both be there.
pub spec fn Place.clashes(self, other: Place, table: Conflicts, page_size: Int) -> Bool {
  @overlaps(other) or (table.separates(@kind, other.kind) and @shares_a_page(other, page_size))
}

pub spec data Region { size: Int, page_size: Int, table: Conflicts }

pub spec fn Region.contains(self, place: Place) -> Bool { 0 <= place.offset < place.end() <= @size }

pub spec fn Region.forbids(self, a: Place, b: Place) -> Bool { a.clashes(b, @table, @page_size) }

pub proof fn pages_rise(a: Int, b: Int, page_size: Int) {
  about page_of(a, page_size), page_of(b, page_size)
  claim a > b or page_of(a, page_size) <= page_of(b, page_size)
}

pub proof fn bytes_are_in_their_pages(place: Place, byte: Size, page_size: Int) {
  require page_size > 0, place.offset <= byte < place.end()
  claim page_of(place.offset, page_size) <= byte / page_size <= page_of(place.end() - 1, page_size)
}

pub proof fn page_by_mask(offset: Int, page_size: PowerOfTwo) {
  spec start = page_of(offset, page_size) * page_size

  require -1 <= offset <= 1 << 56

  claim start <= offset < start + page_size
  claim (offset | (page_size - 1)) == start + page_size - 1 by {
    prove (offset | (page_size - 1)) == (offset & ~(page_size - 1)) + (page_size - 1) by bits
  }

  claim ((offset & (page_size - 1)) == 0)
    == (page_of(offset - 1, page_size) < page_of(offset, page_size))
}

pub proof fn same_page_by_xor(a: Size, b: Size, page_size: PowerOfTwo) {
  claim ((a ^ b) < page_size) == (page_of(a, page_size) == page_of(b, page_size))

  prove ((a ^ b) < page_size) == ((a & ~(page_size - 1)) == (b & ~(page_size - 1))) by bits
}
