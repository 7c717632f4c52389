// A heap with its largest size first, from which any entry can be removed. Each change calls
// `on_move` with the slot and the new position of every entry that it places.

// A heap that has never been larger than this keeps its memory.
const small_heap = 256

pub data Entry { size: Size, slot: u32 }

// `peak` is the most entries that it has had since it last gave memory back.
pub type SizeHeap { pub readonly entries: List<Entry> = [], peak: Size = 0 }

pub fn SizeHeap.new() -> SizeHeap { SizeHeap {} }

pub inline fn SizeHeap.push(edit self, entry: Entry, on_move: fn(u32, u32)) {
  @entries.push(entry)
  @peak = max(@peak, @entries.size)
  @put(u32(@entries.size - 1), entry, on_move)
}

pub inline fn SizeHeap.remove(edit self, place: u32, on_move: fn(u32, u32)) {
  last = @entries.pop() else panic("a heap has the entry that's removed from it")
  if place < @entries.size { @put(place, last, on_move) }

  // Otherwise a crowd of entries that moved from heap to heap would leave its memory in each.
  if @peak > small_heap and @entries.size < @peak / 4 {
    @entries.shrink_to_fit()
    @peak = @entries.size
  }
}

// Overwrites the entry at a place, and moves the new one up or down to where it belongs.
pub fn SizeHeap.put(edit self, place: u32, entry: Entry, on_move: fn(u32, u32)) {
  edit heap = @entries[..]
  var at = Int(place)
  while at > 0 {
    parent = (at - 1) >> 1
    if heap[parent].size >= entry.size { break }
    heap[at] = heap[parent]
    on_move(heap[at].slot, u32(at))
    at = parent
  }

  while 2 * at + 1 < heap.size {
    var child = 2 * at + 1
    if child + 1 < heap.size { child += Int(heap[child + 1].size > heap[child].size) }
    if heap[child].size <= entry.size { break }
    heap[at] = heap[child]
    on_move(heap[at].slot, u32(at))
    at = child
  }

  heap[at] = entry
  on_move(entry.slot, u32(at))
}
