// The spec's words, for the claims to use. Nothing here runs, or knows of holes and indexes.

part proofs/rules

import ./conflicts { Conflicts }
import ./hole { PowerOfTwo }

// The number of the page that a byte is in.
pub spec fn page_of(offset: Int, page_size: Int) -> Int {
  opaque

  offset.floor_div(max(page_size, 1))
}

// Where a block is, or might go.
pub spec data Place { kind: Int, offset: Int, size: Int }

pub spec fn Place.end(self) -> Int { @offset + @size }

pub spec fn Place.overlaps(self, other: Place) -> Bool {
  @offset < other.end() and other.offset < @end()
}

pub spec fn Place.shares_a_page(self, other: Place, page_size: Int) -> Bool {
  page_of(@offset, page_size) <= page_of(other.end() - 1, page_size)
    and page_of(other.offset, page_size) <= page_of(@end() - 1, page_size)
}

// Whether two blocks can't both be there.
pub spec fn Place.clashes(self, other: Place, table: Conflicts, page_size: Int) -> Bool {
  @overlaps(other) or (table.separates(@kind, other.kind) and @shares_a_page(other, page_size))
}

// What an allocator was made with.
pub spec data Region { size: Int, page_size: Int, table: Conflicts }

pub spec fn Region.contains(self, place: Place) -> Bool { 0 <= place.offset < place.end() <= @size }

pub spec fn Region.forbids(self, a: Place, b: Place) -> Bool { a.clashes(b, @table, @page_size) }

// Whether a hole with this room is short by less than a sixteenth of the size that's asked for.
pub spec fn is_just_short(room: Int, size: Int) -> Bool { 0 < 16 * (size - room) < size }

// Whether a request may take a hole that has the room `taken`, when there's one that has `other`.
pub spec fn may_pass_over(other: Int, taken: Int, size: Int, is_one_just_short: Bool) -> Bool {
  other < size
    or 16 * (taken - other) <= other
    or (is_one_just_short and 16 * (other - size) < size)
}
