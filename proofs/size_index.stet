// What makes a SizeIndex valid, and the lemmas that its proofs use.

part of size_index

// Where a slot is filed. A head is in its own bin, with a size of 0. In a ring, the ranks rise from
// the head's 0, which is what shows that a walk from the head reaches every entry.
spec data Spot { size: Int, bin: Int, rank: Int }

const no_bin = -1

spec fn unfiled() -> Spot { Spot { size: 0, bin: no_bin, rank: 0 } }

spec fn first_spot(slot: Int) -> Spot {
  if slot < bin_count { Spot { size: 0, bin: slot, rank: 0 } } else { unfiled() }
}

spec fn bin_for(size: Int) -> Int {
  opaque

  claim if 0 < size <= 1 << 56 { 0 <= result < bin_count } else { result == no_bin }

  if 0 < size <= 1 << 56 { bin_of(size) } else { no_bin }
}

proof fn bins_rise(a: Filed, b: Filed) {
  require a <= b
  claim bin_for(a) <= bin_for(b)
}

spec fn SizeIndex.has_heap(self, bin: Int) -> Bool {
  0 <= bin < @heaps.size and @heaps[bin].entries.size > 0
}

spec fn is_marked(words: [u64; bitmap_words], bin: Int) -> Bool {
  0 <= bin < bitmap_words * 64 and has_bit(words[bin / 64], bin % 64)
}

// The first bin that's marked in one word of the bitmap, from a given bin up.
proof fn first_mark(words: [u64; bitmap_words], from: Int) {
  spec bits = words[from / 64] >> (from % 64)
  spec end = if bits != 0 { from + bits.trailing_zeros() } else { from / 64 * 64 + 64 }

  require 0 <= from < bitmap_words * 64

  claim bits == 0 or is_marked(words, end)
  claim every bin in from..end { not is_marked(words, bin) } by {
    // This shows that no earlier bin is marked.
    first_bit(words[from / 64], from % 64, bin - from / 64 * 64)
  }

  first_bit(words[from / 64], from % 64, 0)  // This shows that `end` is marked.
}

proof fn first_bit(word: u64, from: Int, at: Int) {
  spec bits = word >> from

  require 0 <= from < 64

  claim bits == 0 or has_bit(word, from + bits.trailing_zeros())
  claim if from <= at and has_bit(word, at) { bits != 0 and from + bits.trailing_zeros() <= at }
}

spec fn SizeIndex.is_used(self, bin: Int) -> Bool { is_marked(@used_bins, bin) }

spec fn SizeIndex.has_valid_spots(self) -> Bool {
  @spots.size == @links.size and every slot, spot in @spots {
    if slot < bin_count {
      spot.size == 0 and spot.bin == slot and spot.rank == 0
    } else {
      0 <= spot.size <= 1 << 56 and spot.bin == bin_for(spot.size)
    }
  }
}

spec fn SizeIndex.is_in_ring(self, slot: Int) -> Bool {
  0 <= slot < @spots.size and @spots[slot].bin != no_bin and not @has_heap(@spots[slot].bin)
}

spec fn SizeIndex.is_in_bin(self, slot: Int, bin: Int) -> Bool {
  0 <= slot < @spots.size and @spots[slot].bin == bin
}

// `b` comes right after `a` in a ring, which starts again at its head.
spec fn SizeIndex.are_linked(self, a: Int, b: Int) -> Bool {
  require @spots.size == @links.size

  0 <= a < @spots.size
    and 0 <= b < @spots.size
    and @spots[a].bin == @spots[b].bin
    and @links[a].after == b
    and @links[b].before == a
    and (b < bin_count or @spots[a].rank < @spots[b].rank)
}

spec fn SizeIndex.has_valid_rings(self) -> Bool {
  @spots.size == @links.size
    and (every slot, link in @links {
      if @is_in_ring(slot) {
        @are_linked(slot, link.after)
          and @are_linked(link.before, slot)
          and (slot < bin_count or @spots[slot].rank > 0)
      }
    })
    and every a, link in @links {
      every b, spot in @spots {
        if @is_in_ring(a) and spot.bin == @spots[a].bin and a != b and @spots[a].rank <= spot.rank {
          link.after >= bin_count and @spots[link.after].rank <= spot.rank
        }
      }
    }
}

spec fn SizeIndex.has_valid_heaps(self) -> Bool {
  @spots.size == @links.size
    and @heaps.size <= bin_count
    and @heap_count == @heaps.count(heap => heap.entries.size > 0)
    and (every bin, heap in @heaps {
      heap.is_ordered()
        and heap.is_linked(@links)
        and (every entry in heap.entries {
          entry.slot >= bin_count and @is_in_bin(entry.slot, bin)
        })
        and if heap.entries.size > 0 {
          @links[bin].after == heap.entries[0].slot
            and @links[bin].before == heap.entries[heap.entries.size - 1].slot
        }
    })
    and every slot, spot in @spots {
      if slot >= bin_count and @has_heap(spot.bin) {
        @heaps[spot.bin].size_at(@links, slot) == spot.size
      }
    }
}

spec fn SizeIndex.has_valid_bitmap(self) -> Bool {
  every bin in 0..bitmap_words * 64 {
    @is_used(bin) == (bin < bin_count and @links[bin].after != bin)
  }
}

// Whether this slot now has this size, and every other has the size that it had.
spec fn SizeIndex.has_refiled(self, before: SizeIndex, slot: Int, size: Int) -> Bool {
  @spots.size == before.spots.size
    and @links.size == before.links.size
    and every at, spot in @spots {
      spot.size == if at == slot { size } else { before.spots[at].size }
    }
}

spec fn SizeIndex.has_same_heaps(self, before: SizeIndex) -> Bool {
  @heap_count == before.heap_count and identical(@heaps, before.heaps)
}

// Partway through `make_heap`: the heap has the entries that come before `next` in the ring, and
// nothing else has changed.
spec fn SizeIndex.has_moved_to_heap(self, ring: SizeIndex, bin: Bin, next: Int) -> Bool {
  @spots == ring.spots
    and @links.size == ring.links.size == @spots.size
    and ring.is_in_bin(next, bin)
    and bin < @heaps.size == ring.heaps.size
    and @heaps == ring.heaps.with_item_at(bin, @heaps[bin])
    and @heaps[bin].is_ordered()
    and @heaps[bin].is_linked(@links)
    and every slot, spot in @spots {
      is_moved =
        slot >= bin_count and spot.bin == bin and (next == bin or spot.rank < @spots[next].rank)
      if is_moved {
        @heaps[bin].size_at(@links, slot) == spot.size
      } else {
        @heaps[bin].size_at(@links, slot) < 0 and @links[slot] == ring.links[slot]
      }
    }
}

// The first and last entries of each bin from this size's up to `end` are smaller than it.
spec fn SizeIndex.are_ends_below(self, size: Int, end: Int) -> Bool {
  every bin in 0..bin_count {
    if bin_for(size) <= bin < end and @is_used(bin) {
      @spots.get(@links[bin].before) is some(last)
        and @spots.get(@links[bin].after) is some(first)
        and last.size < size
        and first.size < size
    }
  }
}

proof fn ends_are_filed(index: SizeIndex, bin: Bin) {
  require index.is_valid(), index.is_used(bin)
  claim index.links[bin].before >= bin_count and index.is_in_bin(index.links[bin].before, bin)
  claim index.links[bin].after >= bin_count and index.is_in_bin(index.links[bin].after, bin)
}

proof fn ends_speak_for_all(index: SizeIndex, size: Filed) {
  require index.is_valid(), index.is_settled(size), index.are_ends_below(size, bin_count)
  claim index.are_all_below(size)

  prove every bin in bin_for(size) + 1..bin_count { not index.is_used(bin) } by {
    ends_are_filed(index, bin)
    last_size = index.spots[index.links[bin].before].size
    if 0 < last_size <= size { bins_rise(last_size, size) }
  }

  prove every id: Id { index.filed_size(id) < size } by {
    slot = id + bin_count
    bins_rise(size, index.filed_size(id))
    bin = index.spots[slot].bin
    prove index.is_used(bin)
    prove index.has_heap(bin)
    first_is_largest(index.heaps[bin], index.links[slot].before)
  }
}

proof fn bins_are_narrow(a: Filed, b: Filed) {
  require bin_for(a) == bin_for(b)
  claim 16 * (a - b) < b
}

// Of the bins that a search has passed, only its own can be in use, and that one has an id that's
// just short.
proof fn first_fit_is_small(index: SizeIndex, size: Filed, bin: Bin, id: Id) {
  require index.is_valid(), index.is_in_bin(id + bin_count, bin)
  claim if index.are_ends_below(size, bin) { index.is_small(id, size) }

  if index.are_ends_below(size, bin) {
    taken = index.filed_size(id)
    is_one_just_short = any other: Id { is_just_short(index.filed_size(other), size) }
    prove every other: Id {
      may_pass_over(index.filed_size(other), taken, size, is_one_just_short)
    } by {
      room = index.filed_size(other)
      if size <= room < taken {
        bins_rise(size, room)
        bins_rise(room, taken)
        if bin_for(room) == bin {
          bins_are_narrow(taken, room)
        } else {
          passed = bin_for(room)
          ends_are_filed(index, passed)
          short = index.filed_size(id_at(index.links[passed].before))
          bins_rise(short, size)
          bins_are_narrow(size, short)
          bins_are_narrow(room, size)
        }
      }
    }
  }
}
