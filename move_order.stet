// The orders in which the blocks that have to move are given their holes. These are tried in turn:
//
// 1. Family by family, so that blocks share pages. The family with the largest block is first, and
//    each goes from its largest block down.
// 2. One family's small blocks can take the only hole for another's large one. So after a block
//    misses, those that are ahead of it in size become leaders. The leaders go first, in order of
//    size whatever their families, and the rest follow family by family.
// 3. The same with more leaders after each miss, until one misses that would also have missed if
//    all the blocks had gone in order of size.

import ./conflicts { Conflicts, Family }
import ./survey { Resident }

// The blocks are listed from the largest down, so the leaders are the first of them.
pub type MoveOrder { blocks: List<Resident>, leader_count: Size = 0 }

// The first order to try, which has no leaders.
pub fn MoveOrder.new(take blocks: List<Resident>) -> MoveOrder {
  blocks.sort_by_int(block => -block.site.size)
  MoveOrder { blocks }
}

pub spec fn MoveOrder.follower_count(self) -> Int { max(@blocks.size - @leader_count, 0) }

// Offers each block to `place` in this order. It stops at one that isn't placed, and returns that
// block's rank by size.
pub inline fn MoveOrder.first_miss(self, table: Conflicts, place: fn(Resident) -> Bool) -> Size? {
  for rank in 0..@leader_count {
    if not place(@blocks[rank]) { return rank }
  }

  var finished = List<Family>()
  for first in @leader_count..@blocks.size {
    family = @family_of_rank(table, first)
    if finished.has(family) { continue }

    for rank in first..@blocks.size {
      if @family_of_rank(table, rank) == family and not place(@blocks[rank]) { return rank }
    }

    finished.push(family)
  }

  none
}

// Goes on to the order to try after the block of this rank has missed. Returns false if there's
// none.
pub fn MoveOrder.advance(edit self, table: Conflicts, miss: Size) -> Bool {
  claim if result { @follower_count() < (old self).follower_count() }

  if @is_by_size_up_to(table, miss) { return false }

  // Only those ahead of the one that missed have to lead, but doubling keeps the tries few.
  @leader_count = min(max(miss, 2 * @leader_count + 1), @blocks.size)
  true
}

// Whether this order begins as the order of size does, as far as the block of this rank. If so,
// more leaders would change nothing for that block.
fn MoveOrder.is_by_size_up_to(self, table: Conflicts, rank: Size) -> Bool {
  claim result or @leader_count < rank < @blocks.size

  family = @family_of_rank(table, rank)
  rank <= @leader_count
    or @blocks[@leader_count..rank].all(block => table.family_of(block.site.kind) == family)
}

inline fn MoveOrder.family_of_rank(self, table: Conflicts, rank: Size) -> Family {
  table.family_of(@blocks[rank].site.kind)
}
