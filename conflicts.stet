// The user's table of which kinds of resource may not share a page.

// A set of kinds has to fit in one word, since a hole may store two.
pub const max_kinds = 64

pub type Kind = Int where 0 <= it < max_kinds

// Bit k stands for kind k.
pub type KindSet = u64

// Kinds that have the same conflicts are a family, and can use the same bytes of every hole. A
// family is named by the set of kinds that it conflicts with.
pub type Family = KindSet

pub type TableError = bad_kind_count(Int) | unknown_kind(Int)

TableError is Shown {
  fn text(self) -> Text {
    match self {
      :bad_kind_count(count) => "a table has from 1 to {max_kinds} kinds, and not {count}"
      :unknown_kind(kind) => "a conflict names kind {kind}, which isn't in the table"
    }
  }
}

pub type Conflicts { pub readonly kind_count: Int, is_mixing: Bool, rows: [KindSet; max_kinds] }
  where 1 <= kind_count <= max_kinds
  claim every a in 0..max_kinds {
    every b in 0..max_kinds { has_bit(@rows[a], b) == has_bit(@rows[b], a) }
  }
  // If the table doesn't mix, two kinds that may share a page have the same conflicts.
  claim every a in 0..@kind_count {
    every b in 0..@kind_count { @is_mixing or has_bit(@rows[a], b) or @rows[a] == @rows[b] }
  }

// Whether two kinds must be kept out of each other's pages.
pub spec fn Conflicts.separates(self, a: Int, b: Int) -> Bool {
  0 <= a < max_kinds and has_bit(@rows[a], b)
}

// The kinds are numbered from 0. Each pair conflicts in both orders, and a kind that's paired with
// itself gets pages of its own for every block.
pub fn Conflicts.new(kind_count: Int, pairs: [(Int, Int)]) -> Conflicts fails TableError {
  claim succeeds
    == (1 <= kind_count <= max_kinds
      and every pair in pairs { 0 <= pair.0 < kind_count and 0 <= pair.1 < kind_count })
  claim if succeeds { result.kind_count == kind_count }
  claim if succeeds {
    every a in 0..max_kinds {
      every b in 0..max_kinds {
        result.separates(a, b) == (pairs.has((a, b)) or pairs.has((b, a)))
      }
    }
  }

  claim terminates

  if not 1 <= kind_count <= max_kinds { fail :bad_kind_count(kind_count) }

  var rows = [KindSet(0); max_kinds]
  for at, (a, b) in pairs {
    invariant every x in 0..max_kinds {
      every y in 0..max_kinds {
        has_bit(rows[x], y) == (pairs[..at].has((x, y)) or pairs[..at].has((y, x)))
      }
    }

    if not 0 <= a < kind_count { fail :unknown_kind(a) }
    if not 0 <= b < kind_count { fail :unknown_kind(b) }
    rows[a] |= only(b)
    rows[b] |= only(a)
  }

  var is_mixing = false
  for a in 0..kind_count {
    invariant every x in 0..a {
      every y in 0..x { is_mixing or has_bit(rows[x], y) or rows[x] == rows[y] }
    }

    spec was_mixing = is_mixing
    for b in 0..a {
      invariant is_mixing or not was_mixing
      invariant every y in 0..b { is_mixing or has_bit(rows[a], y) or rows[a] == rows[y] }

      if (rows[a] & only(b)) == 0 and rows[a] != rows[b] { is_mixing = true }
    }
  }

  Conflicts { kind_count, is_mixing, rows }
}

pub fn Conflicts.has(self, kind: Int) -> Bool { 0 <= kind < @kind_count }

// Whether two kinds with different conflicts may share a page. If not, every block in a page bars
// the same kinds from it.
internal fn Conflicts.mixes(self) -> Bool { @is_mixing }

// The kinds that a block of this kind keeps out of its pages.
pub fn Conflicts.barred_by(self, kind: Kind) -> KindSet { @rows[kind] }

internal fn Conflicts.family_of(self, kind: Kind) -> Family { @barred_by(kind) }

// The set that has just this kind.
pub fn only(kind: Kind) -> KindSet { u64(1) << kind }
