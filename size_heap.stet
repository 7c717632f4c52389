// A heap with its largest size first, from which any entry can be removed. Each entry has a slot in
// a list of links, and the heap keeps that link's `before` at the entry's position.

part proofs/size_heap

// A heap that has never been larger than this keeps its memory.
const small_heap = 256

pub data Entry { size: Size, slot: u32 }

pub data Link { before: u32 = 0, after: u32 = 0 }

// `peak` is the most entries that it has had since it last gave memory back.
pub type SizeHeap { pub readonly entries: List<Entry> = [], peak: Size = 0 }

pub fn SizeHeap.new() -> SizeHeap { SizeHeap {} }

pub spec fn SizeHeap.is_ordered(self) -> Bool { is_ordered(@entries, no_gap) }

pub spec fn SizeHeap.is_linked(self, links: [Link]) -> Bool { is_linked(@entries, links, no_gap) }

// The size of the entry that has this slot, or -1 if there's none.
pub spec fn SizeHeap.size_at(self, links: [Link], slot: Int) -> Int {
  require 0 <= slot < links.size

  size_in(@entries, links, no_gap, slot)
}

// Whether a change has left every slot but one as it was, apart from the positions of entries.
pub spec fn SizeHeap.differs_only_at(
  self,
  links: [Link],
  old_heap: SizeHeap,
  old_links: [Link],
  changed: Int,
) -> Bool {
  links.size == old_links.size and every slot in 0..links.size {
    slot == changed
      or (@size_at(links, slot) == old_heap.size_at(old_links, slot)
        and (@size_at(links, slot) >= 0 or links[slot] == old_links[slot]))
  }
}

pub inline fn SizeHeap.push(edit self, entry: Entry, edit links: [Link]) {
  proved require @is_ordered() and @is_linked(links)
  proved require entry.slot < links.size and @size_at(links, entry.slot) < 0
  claim @is_ordered() and @is_linked(links) and @entries.size == old @entries.size + 1
  claim @differs_only_at(links, old self, old links, entry.slot)
  claim @size_at(links, entry.slot) == entry.size

  @entries.push(entry)
  @peak = max(@peak, @entries.size)
  @put(u32(@entries.size - 1), entry, edit links)
}

pub inline fn SizeHeap.remove(edit self, place: u32, edit links: [Link]) {
  proved require @is_ordered() and @is_linked(links) and place < @entries.size
  claim @is_ordered() and @is_linked(links)
  claim @differs_only_at(links, old self, old links, (old @entries)[place].slot)
  claim @size_at(links, (old @entries)[place].slot) < 0

  last = @entries.pop() else panic("a heap has the entry that's removed from it")
  if place < @entries.size { @put(place, last, edit links) }

  // Otherwise a crowd of entries that moved from heap to heap would leave its memory in each.
  if @peak > small_heap and @entries.size < @peak / 4 {
    @entries.shrink_to_fit()
    @peak = @entries.size
  }
}

// Gives the entry at a place another size.
pub inline fn SizeHeap.resize(edit self, place: u32, size: Size, edit links: [Link]) {
  proved require @is_ordered() and @is_linked(links) and place < @entries.size
  claim @is_ordered() and @is_linked(links) and @entries.size == old @entries.size
  claim @differs_only_at(links, old self, old links, (old @entries)[place].slot)
  claim @size_at(links, (old @entries)[place].slot) == size

  @put(place, Entry { size, slot: @entries[place].slot }, edit links)
}

// Overwrites the entry at a place, and moves the new one up or down to where it belongs.
fn SizeHeap.put(edit self, place: u32, entry: Entry, edit links: [Link]) {
  proved require place < @entries.size and entry.slot < links.size
  proved require is_ordered(@entries, place) and is_linked(@entries, links, place)
  proved require size_in(@entries, links, place, entry.slot) < 0
  claim @is_ordered() and @is_linked(links)
  claim has_same_others(@entries, links, no_gap, old @entries, old links, place, entry.slot)
  claim @size_at(links, entry.slot) == entry.size

  edit heap = @entries[..]
  var at = Int(place)
  while at > 0 {
    // In both loops, `at` is a gap that moves through the heap, and the rest is as it should be.
    invariant 0 <= at < heap.size and is_ordered(heap, at) and is_linked(heap, links, at)

    // The other entries only move.
    invariant has_same_others(heap, links, at, old @entries, old links, place, entry.slot)
    invariant size_in(heap, links, at, entry.slot) < 0  // The new entry isn't in yet.

    parent = (at - 1) >> 1
    if heap[parent].size >= entry.size { break }
    heap[at] = heap[parent]
    links[heap[at].slot].before = u32(at)
    at = parent
  }

  while 2 * at + 1 < heap.size {
    invariant 0 <= at < heap.size and is_ordered(heap, at) and is_linked(heap, links, at)

    // The other entries only move.
    invariant has_same_others(heap, links, at, old @entries, old links, place, entry.slot)
    invariant size_in(heap, links, at, entry.slot) < 0  // The new entry isn't in yet.
    invariant at == 0 or entry.size <= heap[(at - 1) / 2].size

    var child = 2 * at + 1
    if child + 1 < heap.size { child += Int(heap[child + 1].size > heap[child].size) }
    if heap[child].size <= entry.size { break }
    heap[at] = heap[child]
    links[heap[at].slot].before = u32(at)
    at = child
  }

  heap[at] = entry
  links[entry.slot].before = u32(at)
}
