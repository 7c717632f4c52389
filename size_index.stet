// Files ids by a size, and finds one whose size is just large enough.
//
// Sizes that are within a sixteenth of each other share a bin, and a bitmap says which bins are in
// use. A bin starts out as an unordered ring of links, which makes a change take constant time.
// Only when a search can't be settled without a bin's largest entry does that bin become a heap,
// and it stays one until it's empty. So a search is exact, and no entry is scanned twice.
//
// A ring stores no sizes, so the caller says what size an id has been filed under.

part proofs/size_index

import ./rules { is_just_short, may_pass_over }
import ./size_heap { Entry, Link, SizeHeap, first_is_largest }

// An id whose size is 0 or less isn't filed.
pub type Extent = Int where it <= 1 << 56

pub type Filed = Int where 0 < it <= 1 << 56

const bins_per_doubling = 16
const bin_count = 58 * bins_per_doubling
const bitmap_words = 15

type Bin = Int where 0 <= it < bin_count

// A slot is a position in the list of links. Each bin's head comes first, and then each id.
type Slot = u32

pub const max_id = u32.max_value() - bin_count

pub type Id = u32 where it <= max_id

// A head's `before` and `after` are its bin's last and first entries, even if the bin is a heap. An
// id in a heap has no neighbors, and its `before` is its position there.
type Links = List<Link> where it.size >= bin_count

pub type SizeIndex {
  links: Links,
  // How many of `heaps` have entries.
  heap_count: Int = 0,
  // Has a bit for each bin that isn't empty.
  used_bins: [u64; bitmap_words] = [0; bitmap_words],
  // The heap of each bin, up to the highest that has had one.
  heaps: List<SizeHeap> = [],
  // Where each slot is filed.
  spots: ProofOnly<List<Spot>>,
}

// Whether the rings, the heaps and the bitmap all agree with the sizes that were filed.
pub spec fn SizeIndex.is_valid(self) -> Bool {
  opaque

  @has_valid_spots() and @has_valid_rings() and @has_valid_heaps() and @has_valid_bitmap()
}

// There's room for the ids below this.
pub spec fn SizeIndex.id_count(self) -> Int { @links.size - bin_count }

// The size that an id is filed under, or 0 if it isn't filed.
pub spec fn SizeIndex.filed_size(self, id: Id) -> Int {
  if id + bin_count < @spots.size { @spots[id + bin_count].size } else { 0 }
}

// Whether an id is filed under this size, or isn't filed and the size is 0 or less.
pub spec fn SizeIndex.has(self, id: Id, size: Int) -> Bool {
  id < @id_count() and @filed_size(id) == max(size, 0)
}

pub spec fn SizeIndex.differs_only_at(self, before: SizeIndex, a: Id, b: Id) -> Bool {
  @id_count() == before.id_count() and every id: Id {
    id == a or id == b or @filed_size(id) == before.filed_size(id)
  }
}

// It's made of the position of the size's top bit, and its top five bits.
inline fn bin_of(size: Filed) -> Bin {
  zeros = size.leading_zeros()
  (63 - zeros) * bins_per_doubling + Int((u64(size) <<% zeros) >> 59)
}

inline fn slot_of(id: Id) -> Slot { id + bin_count }

inline fn id_at(slot: Slot) -> Id { slot - bin_count }

// Makes an empty index with room for the ids below `id_count`.
pub fn SizeIndex.new(id_count: Size) -> SizeIndex {
  claim result.is_valid() and result.id_count() == id_count
  claim every id: Id { result.filed_size(id) == 0 }

  links = List.filled_by(bin_count + id_count, at => Link { before: Slot(at), after: Slot(at) })
  SizeIndex {
    links,
    spots: proof_only(range_list(0, bin_count + id_count).map(at => first_spot(at))),
  }
}

pub fn SizeIndex.grow_to(edit self, id_count: Size) {
  proved require @is_valid()
  claim @is_valid() and @id_count() == max((old self).id_count(), id_count)
  claim every id: Id { @filed_size(id) == (old self).filed_size(id) }

  @links.grow_to(bin_count + id_count, Link {})
  @spots = proof_only(@spots + range_list(@spots.size, @links.size).map(_ => unfiled()))
}

// Files an id that had one size under another. If that's in another bin, the old bin's last entry
// takes its place, and it becomes the new bin's last.
pub inline fn SizeIndex.move(edit self, id: Id, from: Extent, to: Extent) {
  proved require @is_valid() and @has(id, from)
  claim @is_valid() and @has(id, to) and @differs_only_at(old self, id, id)

  if @heap_count == 0 { @move_in_rings(id, from, to) } else { @move_among_heaps(id, from, to) }
}

// Moves `low_id` from `whole` to `low`, and then files `high_id`. Neither part exceeds the whole.
pub inline fn SizeIndex.split(edit self, low_id: Id, high_id: Id, sizes: Parts) {
  proved require @is_valid()
    and low_id != high_id
    and @has(low_id, sizes.whole)
    and @has(high_id, 0)
  claim @is_valid() and @has(low_id, sizes.low) and @has(high_id, sizes.high)
  claim @differs_only_at(old self, low_id, high_id)

  if @heap_count == 0 {
    @move_in_rings(low_id, sizes.whole, sizes.low)
    @move_in_rings(high_id, 0, sizes.high)
  } else {
    @move_among_heaps(low_id, sizes.whole, sizes.low)
    @move_among_heaps(high_id, 0, sizes.high)
  }
}

// Takes `high_id` out, and then moves `low_id` from `low` to `whole`.
pub inline fn SizeIndex.merge(edit self, low_id: Id, high_id: Id, sizes: Parts) {
  proved require @is_valid() and low_id != high_id
  proved require @has(low_id, sizes.low) and @has(high_id, sizes.high)
  claim @is_valid() and @has(low_id, sizes.whole) and @has(high_id, 0)
  claim @differs_only_at(old self, low_id, high_id)

  if @heap_count == 0 {
    @move_in_rings(high_id, sizes.high, 0)
    @move_in_rings(low_id, sizes.low, sizes.whole)
  } else {
    @move_among_heaps(high_id, sizes.high, 0)
    @move_among_heaps(low_id, sizes.low, sizes.whole)
  }
}

pub data Parts { whole: Filed, low: Extent, high: Extent }

// How well an id suits a search.
pub type Fit = unfit | fair | good

// Asks `fit_of` about the last and first ids of each bin, from this size's own bin up, and returns
// the first good one. If the bins run out, or `max_fair` ids are only fair, it returns the first of
// those. The ids of the first bin may be too small, but one that isn't is tried if there is any.
pub inline fn SizeIndex.search(
  edit self,
  size: Filed,
  max_fair: Int,
  size_of: fn(Id) -> Size,
  fit_of: fn(Id) -> Fit,
) -> Id? {
  proved require @is_valid()
    and every id: Id { @filed_size(id) == 0 or size_of(id) == @filed_size(id) }
  claim @is_valid() and @id_count() == (old self).id_count()
  claim every id: Id { @filed_size(id) == (old self).filed_size(id) }
  claim if result is some(id) { @filed_size(id) > 0 and fit_of(id) != :unfit }
  claim if result is none and (every id: Id { @filed_size(id) < size or fit_of(id) != :unfit }) {
    @are_all_below(size)
  }

  claim if result is some(id) and @is_rated_by_size(size, fit_of) { @is_small(id, size) }

  @settle(size, size_of)
  @choose(size, max_fair, fit_of)
}

pub spec fn SizeIndex.are_all_below(self, size: Int) -> Bool {
  every id: Id { @filed_size(id) < size }
}

// Whether every id that's large enough is good, and every other that's filed is unfit.
pub spec fn SizeIndex.is_rated_by_size(self, size: Int, fit_of: fn(Id) -> Fit) -> Bool {
  every id: Id {
    @filed_size(id) == 0 or fit_of(id) == if @filed_size(id) < size { :unfit } else { :good }
  }
}

// Whether a search for this size may pass over every other id for this one.
pub spec fn SizeIndex.is_small(self, id: Id, size: Int) -> Bool {
  is_one_just_short = any other: Id { is_just_short(@filed_size(other), size) }
  every other: Id {
    may_pass_over(@filed_size(other), @filed_size(id), size, is_one_just_short)
  }
}

// Whether the ends of the bins show if any id is this large.
spec fn SizeIndex.is_settled(self, size: Filed) -> Bool {
  opaque

  bin = bin_for(size)
  @has_heap(bin)
    or not @is_used(bin)
    or (any later in bin + 1..bin_count { @is_used(later) })
    or (@spots.get(@links[bin].before) is some(last) and last.size >= size)
}

// Every entry of a later bin is large enough. With no such bin, only the largest here can say.
inline fn SizeIndex.settle(edit self, size: Filed, size_of: fn(Id) -> Size) {
  proved require @is_valid()
    and every id: Id { @filed_size(id) == 0 or size_of(id) == @filed_size(id) }
  claim @is_valid() and @id_count() == (old self).id_count() and @is_settled(size)
  claim every id: Id { @filed_size(id) == (old self).filed_size(id) }

  bin = bin_of(size)
  prove if @is_used(bin) and (@used_bins[bin >> 6] >> (bin & 63)) != 1 {
    later = bin + 1 + (@used_bins[bin >> 6] >> (bin & 63) >> 1).trailing_zeros()
    @is_used(later) and later < bin_count
  }

  if (@used_bins[bin >> 6] >> (bin & 63)) == 1 {
    is_unsettled = not @is_heap(bin)
      and @next_used_bin(bin + 1) is none
      and size_of(id_at(@links[bin].before)) < size
    if is_unsettled { @make_heap(bin, size_of) }
  }
}

// The best id so far, and how many have been only fair.
type Choice { best: Id? = none, fair_count: Int = 0 }

// Returns true if the search is over.
inline fn Choice.consider(edit self, id: Id, fit: Fit, max_fair: Int) -> Bool {
  if fit is :unfit { return false }
  if fit is :good or @fair_count == 0 { @best = id }
  @fair_count += 1
  fit is :good or @fair_count == max_fair
}

inline fn SizeIndex.choose(self, size: Filed, max_fair: Int, fit_of: fn(Id) -> Fit) -> Id? {
  proved require @is_valid() and @is_settled(size)
  claim if result is some(id) { @filed_size(id) > 0 and fit_of(id) != :unfit }
  claim if result is none and (every id: Id { @filed_size(id) < size or fit_of(id) != :unfit }) {
    @are_all_below(size)
  }

  claim if result is some(id) and @is_rated_by_size(size, fit_of) { @is_small(id, size) }

  var bin = bin_of(size), choice = Choice {}
  loop {
    invariant bin_for(size) <= bin and (choice.best is none) == (choice.fair_count == 0)
    invariant if choice.best is none
        and (every id: Id { @filed_size(id) < size or fit_of(id) != :unfit }) {
      @are_ends_below(size, bin)
    }

    invariant if @is_rated_by_size(size, fit_of) { choice.best is none }

    bin = @next_used_bin(bin) else {
      proof if @are_ends_below(size, bin_count) { ends_speak_for_all(self, size) }
      return choice.best
    }

    // The last entry is the cheapest to remove, and the first is the largest if this is a heap.
    proof ends_are_filed(self, bin)
    (last, first) = (id_at(@links[bin].before), id_at(@links[bin].after))
    proof first_fit_is_small(self, size, bin, last)
    proof first_fit_is_small(self, size, bin, first)
    if choice.consider(last, fit_of(last), max_fair) { return choice.best }
    if first != last and choice.consider(first, fit_of(first), max_fair) { return choice.best }
    bin += 1
  }
}

// The lowest bin, from this one up, that has an entry.
inline fn SizeIndex.next_used_bin(self, from: Int) -> Bin? {
  proved require 0 <= from <= bin_count
  claim if result is some(bin) { from <= bin and @is_used(bin) }
  claim every bin in from..(result else bitmap_words * 64) { not @is_used(bin) }

  // Without this step, the search is so long that an importer's own proof can miss it.
  proof first_mark(@used_bins, from)

  bits = @used_bins[from >> 6] >> (from & 63)
  if bits != 0 { return from + bits.trailing_zeros() }

  for word in (from >> 6) + 1..bitmap_words {
    if @used_bins[word] != 0 { return word * 64 + @used_bins[word].trailing_zeros() }
  }

  none
}

inline fn SizeIndex.move_in_rings(edit self, id: Id, from: Extent, to: Extent) {
  proved require @is_valid() and @has(id, from) and @heap_count == 0
  claim @is_valid() and @has(id, to) and @differs_only_at(old self, id, id) and @heap_count == 0

  if from <= 0 {
    if to > 0 { @append(slot_of(id), bin_of(to), proof_only(to)) }
  } else if to <= 0 {
    @unlink(slot_of(id), bin_of(from))
  } else {
    (old_bin, new_bin) = (bin_of(from), bin_of(to))
    if old_bin == new_bin { return @stay_in_ring(slot_of(id), proof_only(to)) }
    @unlink(slot_of(id), old_bin)
    @append(slot_of(id), new_bin, proof_only(to))
  }
}

// A ring stores no sizes, so only the proof has anything to do.
inline fn SizeIndex.stay_in_ring(edit self, slot: Slot, size: ProofOnly<Filed>) {
  proved require @is_valid() and bin_count <= slot < @spots.size
  proved require @spots[slot].bin == bin_for(size) and not @has_heap(bin_for(size))
  claim @is_valid() and @has_refiled(old self, slot, size) and @has_same_heaps(old self)

  @spots = proof_only(@spots.with_item_at(slot, Spot { ..@spots[slot], size }))
}

inline fn SizeIndex.append(edit self, slot: Slot, bin: Bin, size: ProofOnly<Filed>) {
  proved require @is_valid() and bin_count <= slot < @spots.size and @spots[slot].size == 0
  proved require bin == bin_for(size) and not @has_heap(bin)
  claim @is_valid() and @has_refiled(old self, slot, size) and @has_same_heaps(old self)

  last = @links[bin].before
  @links[slot] = Link { before: last, after: Slot(bin) }
  @links[last].after = slot
  @links[bin].before = slot
  @used_bins[bin >> 6] |= u64(1) << (bin & 63)
  @spots = proof_only(@spots.with_item_at(slot, Spot { size, bin, rank: @spots[last].rank + 1 }))
}

// Puts the bin's last entry in this one's place. In this order, the steps also work when the two
// are neighbors or the same, so there's no branch to mispredict.
inline fn SizeIndex.unlink(edit self, slot: Slot, bin: Bin) {
  proved require @is_valid() and bin_count <= slot < @spots.size
  proved require @spots[slot].bin == bin and not @has_heap(bin)
  claim @is_valid() and @has_refiled(old self, slot, 0) and @has_same_heaps(old self)

  place = @links[slot]
  last = @links[bin].before
  @links[place.before].after = last
  @links[place.after].before = last
  new_last = @links[last].before
  @links[last] = place
  @links[new_last].after = Slot(bin)
  @links[bin].before = new_last
  @used_bins[bin >> 6] ^= u64(new_last == bin) << (bin & 63)
  @spots = proof_only(@spots.with_item_at(last, Spot { ..@spots[last], rank: @spots[slot].rank }))
  @spots = proof_only(@spots.with_item_at(slot, unfiled()))
}

inline fn SizeIndex.is_heap(self, bin: Bin) -> Bool {
  bin < @heaps.size and not @heaps[bin].entries.is_empty()
}

fn SizeIndex.make_heap(edit self, bin: Bin, size_of: fn(Id) -> Size) {
  proved require @is_valid() and @is_used(bin) and not @has_heap(bin)
  proved require every id: Id { @filed_size(id) == 0 or size_of(id) == @filed_size(id) }
  claim @is_valid() and @has_heap(bin) and @spots == old @spots and @links.size == old @links.size

  @heaps.grow_to(bin + 1, SizeHeap.new())
  @heap_count += 1

  spec ring = self
  spec last_rank = @spots[@links[bin].before].rank
  var slot = @links[bin].after
  while slot != bin {
    invariant ring.is_in_bin(slot, bin) and @has_moved_to_heap(ring, bin, slot)
    decreases if slot == bin { 0 } else { last_rank + 1 - ring.spots[slot].rank }

    next = @links[slot].after
    entry = Entry { size: size_of(id_at(slot)), slot }
    @heaps[bin].push(entry, edit @links)
    slot = next
  }

  @update_head(bin)
}

fn SizeIndex.move_among_heaps(edit self, id: Id, from: Extent, to: Extent) {
  proved require @is_valid() and @has(id, from)
  claim @is_valid() and @has(id, to) and @differs_only_at(old self, id, id)

  slot = slot_of(id)
  if from > 0 {
    bin = bin_of(from)
    if to > 0 and bin_of(to) == bin {
      if @is_heap(bin) { return @stay_in_heap(slot, bin, to) }
      return @stay_in_ring(slot, proof_only(to))
    }

    if @is_heap(bin) { @leave_heap(slot, bin) } else { @unlink(slot, bin) }
  }

  if to <= 0 { return }
  new_bin = bin_of(to)
  if @is_heap(new_bin) {
    @join_heap(slot, new_bin, to)
  } else {
    @append(slot, new_bin, proof_only(to))
  }
}

inline fn SizeIndex.stay_in_heap(edit self, slot: Slot, bin: Bin, size: Filed) {
  proved require @is_valid() and slot >= bin_count and @is_in_bin(slot, bin)
  proved require bin == bin_for(size) and @has_heap(bin)
  claim @is_valid() and @has_refiled(old self, slot, size)

  @heaps[bin].resize(@links[slot].before, size, edit @links)
  @update_head(bin)
  @spots = proof_only(@spots.with_item_at(slot, Spot { size, bin, rank: 0 }))
}

inline fn SizeIndex.leave_heap(edit self, slot: Slot, bin: Bin) {
  proved require @is_valid() and slot >= bin_count and @is_in_bin(slot, bin) and @has_heap(bin)
  claim @is_valid() and @has_refiled(old self, slot, 0)

  @heaps[bin].remove(@links[slot].before, edit @links)
  @update_head(bin)
  @spots = proof_only(@spots.with_item_at(slot, unfiled()))
}

inline fn SizeIndex.join_heap(edit self, slot: Slot, bin: Bin, size: Filed) {
  proved require @is_valid() and bin_count <= slot < @spots.size and @spots[slot].size == 0
  proved require bin == bin_for(size) and @has_heap(bin)
  claim @is_valid() and @has_refiled(old self, slot, size)

  @heaps[bin].push(Entry { size, slot }, edit @links)
  @update_head(bin)
  @spots = proof_only(@spots.with_item_at(slot, Spot { size, bin, rank: 0 }))
}

// Points a head at its heap's ends, or makes the bin a ring again if the heap is empty.
inline fn SizeIndex.update_head(edit self, bin: Bin) {
  entries = @heaps[bin].entries[..]
  if entries.is_empty() {
    @links[bin] = Link { before: Slot(bin), after: Slot(bin) }
    @used_bins[bin >> 6] &= ~(u64(1) << (bin & 63))
    @heap_count -= 1
  } else {
    @links[bin] = Link { before: entries[entries.size - 1].slot, after: entries[0].slot }
  }
}
