// Files ids by a size, and finds one whose size is just large enough.
//
// Sizes that are within a sixteenth of each other share a bin, and a bitmap says which bins are in
// use. A bin starts out as an unordered ring of links, which makes a change take constant time.
// Only when a search can't be settled without a bin's largest entry does that bin become a heap,
// and it stays one until it's empty. So a search is exact, and no entry is scanned twice.
//
// A ring stores no sizes, so the caller says what size an id has been filed under.

import ./size_heap { Entry, Link, SizeHeap }

// An id whose size is 0 or less isn't filed.
pub type Extent = Int where it <= 1 << 56

pub type Filed = Int where 0 < it <= 1 << 56

const bins_per_doubling = 16
const bin_count = 58 * bins_per_doubling
const bitmap_words = 15

type Bin = Int where 0 <= it < bin_count

// A slot is a position in the list of links. Each bin's head comes first, and then each id.
type Slot = u32

pub type Id = u32 where it <= u32.max_value() - bin_count

// A head's `before` and `after` are its bin's last and first entries, even if the bin is a heap. An
// id in a heap has no neighbors, and its `before` is its position there.
type Links = List<Link> where it.size >= bin_count

pub type SizeIndex {
  links: Links,
  // How many of `heaps` have entries.
  heap_count: Int = 0,
  // Has a bit for each bin that isn't empty.
  used_bins: [u64; bitmap_words] = [0; bitmap_words],
  // The heap of each bin, up to the highest that has had one.
  heaps: List<SizeHeap> = [],
}

// It's made of the position of the size's top bit, and its top five bits.
inline fn bin_of(size: Filed) -> Bin {
  zeros = size.leading_zeros()
  (63 - zeros) * bins_per_doubling + Int((u64(size) <<% zeros) >> 59)
}

inline fn slot_of(id: Id) -> Slot { id + bin_count }

inline fn id_at(slot: Slot) -> Id { slot - bin_count }

// Makes an empty index with room for the ids below `id_count`.
pub fn SizeIndex.new(id_count: Size) -> SizeIndex {
  links = List.filled_by(bin_count + id_count, at => Link { before: Slot(at), after: Slot(at) })
  SizeIndex { links }
}

pub fn SizeIndex.grow_to(edit self, id_count: Size) {
  @links.grow_to(bin_count + id_count, Link {})
}

// Files an id that had one size under another. If that's in another bin, the old bin's last entry
// takes its place, and it becomes the new bin's last.
pub inline fn SizeIndex.move(edit self, id: Id, from: Extent, to: Extent) {
  if @heap_count == 0 { @move_in_rings(id, from, to) } else { @move_among_heaps(id, from, to) }
}

// Moves `low_id` from `whole` to `low`, and then files `high_id`. Neither part exceeds the whole.
pub inline fn SizeIndex.split(edit self, low_id: Id, high_id: Id, sizes: Parts) {
  if @heap_count == 0 {
    @move_in_rings(low_id, sizes.whole, sizes.low)
    @move_in_rings(high_id, 0, sizes.high)
  } else {
    @move_among_heaps(low_id, sizes.whole, sizes.low)
    @move_among_heaps(high_id, 0, sizes.high)
  }
}

// Takes `high_id` out, and then moves `low_id` from `low` to `whole`.
pub inline fn SizeIndex.merge(edit self, low_id: Id, high_id: Id, sizes: Parts) {
  if @heap_count == 0 {
    @move_in_rings(high_id, sizes.high, 0)
    @move_in_rings(low_id, sizes.low, sizes.whole)
  } else {
    @move_among_heaps(high_id, sizes.high, 0)
    @move_among_heaps(low_id, sizes.low, sizes.whole)
  }
}

pub data Parts { whole: Filed, low: Extent, high: Extent }

// Offers `accepts` the last and first ids of each bin, from this size's own bin up, until it takes
// one. Those of the first bin may be too small, but one that isn't is offered if there is any.
pub inline fn SizeIndex.search(
  edit self,
  size: Size,
  size_of: fn(Id) -> Size,
  accepts: fn(Id) -> Bool,
) {
  var bin = bin_of(size)

  // Every entry of a later bin is large enough. With no such bin, only the largest here can say.
  if (@used_bins[bin >> 6] >> (bin & 63)) == 1 {
    is_unsettled = not @is_heap(bin)
      and @next_used_bin(bin + 1) is none
      and size_of(id_at(@links[bin].before)) < size
    if is_unsettled { @make_heap(bin, size_of) }
  }

  loop {
    bin = @next_used_bin(bin) else return

    // The last entry is the cheapest to remove, and the first is the largest if this is a heap.
    head = @links[bin]
    if accepts(id_at(head.before)) { return }
    if head.after != head.before and accepts(id_at(head.after)) { return }
    bin += 1
  }
}

// Whether any id is this large. It's only exact after a search for the same size.
pub inline fn SizeIndex.has_at_least(self, size: Size, size_of: fn(Id) -> Size) -> Bool {
  bin = @next_used_bin(bin_of(size)) else return false
  head = @links[bin]
  size_of(id_at(head.after)) >= size
    or size_of(id_at(head.before)) >= size
    or @next_used_bin(bin + 1) is not none
}

// The lowest bin, from this one up, that has an entry.
inline fn SizeIndex.next_used_bin(self, from: Int) -> Bin? {
  bits = @used_bins[from >> 6] >> (from & 63)
  if bits != 0 { return from + bits.trailing_zeros() }

  for word in (from >> 6) + 1..bitmap_words {
    if @used_bins[word] != 0 { return word * 64 + @used_bins[word].trailing_zeros() }
  }

  none
}

inline fn SizeIndex.move_in_rings(edit self, id: Id, from: Extent, to: Extent) {
  if from <= 0 {
    if to > 0 { @append(slot_of(id), bin_of(to)) }
  } else if to <= 0 {
    @unlink(slot_of(id), bin_of(from))
  } else {
    (old_bin, new_bin) = (bin_of(from), bin_of(to))
    if old_bin == new_bin { return }
    @unlink(slot_of(id), old_bin)
    @append(slot_of(id), new_bin)
  }
}

inline fn SizeIndex.append(edit self, slot: Slot, bin: Bin) {
  last = @links[bin].before
  @links[slot] = Link { before: last, after: Slot(bin) }
  @links[last].after = slot
  @links[bin].before = slot
  @used_bins[bin >> 6] |= u64(1) << (bin & 63)
}

// Puts the bin's last entry in this one's place. In this order, the steps also work when the two
// are neighbors or the same, so there's no branch to mispredict.
inline fn SizeIndex.unlink(edit self, slot: Slot, bin: Bin) {
  place = @links[slot]
  last = @links[bin].before
  @links[place.before].after = last
  @links[place.after].before = last
  new_last = @links[last].before
  @links[last] = place
  @links[new_last].after = Slot(bin)
  @links[bin].before = new_last
  @used_bins[bin >> 6] ^= u64(new_last == bin) << (bin & 63)
}

inline fn SizeIndex.is_heap(self, bin: Bin) -> Bool {
  bin < @heaps.size and not @heaps[bin].entries.is_empty()
}

fn SizeIndex.make_heap(edit self, bin: Bin, size_of: fn(Id) -> Size) {
  @heaps.grow_to(bin + 1, SizeHeap.new())
  @heap_count += 1

  var slot = @links[bin].after
  while slot != bin {
    next = @links[slot].after
    entry = Entry { size: size_of(id_at(slot)), slot }
    @heaps[bin].push(entry, edit @links)
    slot = next
  }

  @update_head(bin)
}

fn SizeIndex.move_among_heaps(edit self, id: Id, from: Extent, to: Extent) {
  slot = slot_of(id)
  if from > 0 {
    bin = bin_of(from)
    stays = to > 0 and bin_of(to) == bin
    if @is_heap(bin) {
      place = @links[slot].before
      if stays {
        @heaps[bin].resize(place, to, edit @links)
      } else {
        @heaps[bin].remove(place, edit @links)
      }

      @update_head(bin)
    } else if not stays {
      @unlink(slot, bin)
    }

    if stays { return }
  }

  if to <= 0 { return }
  new_bin = bin_of(to)
  if not @is_heap(new_bin) { return @append(slot, new_bin) }
  @heaps[new_bin].push(Entry { size: to, slot }, edit @links)
  @update_head(new_bin)
}

// Points a head at its heap's ends, or makes the bin a ring again if the heap is empty.
inline fn SizeIndex.update_head(edit self, bin: Bin) {
  entries = @heaps[bin].entries[..]
  if entries.is_empty() {
    @links[bin] = Link { before: Slot(bin), after: Slot(bin) }
    @used_bins[bin >> 6] &= ~(u64(1) << (bin & 63))
    @heap_count -= 1
  } else {
    @links[bin] = Link { before: entries[entries.size - 1].slot, after: entries[0].slot }
  }
}
