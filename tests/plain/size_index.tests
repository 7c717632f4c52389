// Files ids by a size, and finds one whose size is just large enough.
//
// Sizes that are within a sixteenth of each other share a bin, and a bitmap says which bins are in
// use. A bin starts out unordered, which makes a change take constant time. Only when a search
// can't be settled without a bin's largest entry does that bin become a heap, and it stays one
// until it's empty. So a search is exact, and no entry is scanned twice.

const bins_per_doubling = 16

// Each size of up to this many bits has a bin to itself.
const exact_bits = 5

// It has a bit for the bin of every Size.
const bitmap_words = 14

// Size 0 is never filed, so its bin stands for an id that's absent.
const no_bin = 0

// A bin that has never been larger than this keeps its memory.
const small_bin = 256

type Entry { size: Size, id: u32 }

// `peak` is the most entries that it has had since it last gave memory back.
type Bin { entries: List<Entry> = [], is_heap: Bool = false, peak: Size = 0 }

type Place { bin: u32 = no_bin, at: u32 = 0 }

pub type SizeIndex {
  bins: List<Bin>,
  // Where each id is filed.
  places: List<Place> = [],
  // Has a bit for each bin that isn't empty, and `used_words` has one for each word that isn't 0.
  used_bins: [u64; bitmap_words] = [0; bitmap_words],
  used_words: u64 = 0,
}

fn bin_of(size: Size) -> Int {
  shift = max(size.bit_width() - exact_bits, 0)
  shift * bins_per_doubling + (size >> shift)
}

pub fn SizeIndex.new(max_size: Size) -> SizeIndex {
  SizeIndex { bins: List.filled(bin_of(max_size) + 1, Bin {}) }
}

// Files an id under a new size, or takes it out if that's 0.
pub fn SizeIndex.set(edit self, id: u32, size: Size) {
  if id >= @places.size { @places.grow_to(Int(id) + 1, Place {}) }
  place = @places[id]
  bin = bin_of(size)
  if bin == place.bin {
    if bin != no_bin { @bins[bin].put(edit @places, place, Entry { size, id }) }

    return
  }

  if place.bin != no_bin { @remove(id, place) }
  if bin != no_bin { @add(bin, Entry { size, id }) }
}

// Offers `accepts` a few ids from each bin, all of at least this size, beginning with the smallest
// bin. Returns the first that it takes. It's offered one if any id is large enough.
pub fn SizeIndex.find(edit self, size: Size, accepts: fn(u32) -> Bool) -> u32? {
  own_bin = bin_of(size)
  var bin = try @next_used_bin(own_bin)

  // Every entry of a later bin is large enough. With no such bin, only the largest here can say.
  if bin == own_bin and not @bins[bin].is_heap and @next_used_bin(bin + 1) is none {
    entries = @bins[bin].entries[..]
    if entries[entries.size - 1].size < size { @make_heap(bin) }
  }

  loop {
    // The last entry is the cheapest to remove, and the first is the largest if this is a heap.
    entries = @bins[bin].entries[..]
    last = entries[entries.size - 1]
    if last.size >= size and accepts(last.id) { return last.id }
    first = entries[0]
    if first.id != last.id and first.size >= size and accepts(first.id) { return first.id }
    bin = try @next_used_bin(bin + 1)
  }
}

fn SizeIndex.make_heap(edit self, bin: Int) {
  edit target = @bins[bin]
  target.is_heap = true
  for at in 1..target.entries.size {
    entry = target.entries[at]
    place = Place { bin: u32(bin), at: u32(at) }
    settle(edit target.entries[..at + 1], edit @places, place, entry)
  }
}

// The lowest bin, from this one up, that has an entry.
fn SizeIndex.next_used_bin(self, from: Int) -> Int? {
  word = from >> 6
  bits = @used_bins[word] >> (from & 63)
  if bits != 0 { return from + bits.trailing_zeros() }

  later_words = @used_words >> (word + 1)
  if later_words == 0 { return none }
  next_word = word + 1 + later_words.trailing_zeros()
  next_word * 64 + @used_bins[next_word].trailing_zeros()
}

fn SizeIndex.add(edit self, bin: Int, entry: Entry) {
  edit target = @bins[bin]
  place = Place { bin: u32(bin), at: u32(target.entries.size) }
  target.entries.push(entry)
  target.peak = max(target.peak, target.entries.size)
  target.put(edit @places, place, entry)
  @used_bins[bin >> 6] |= u64(1) << (bin & 63)
  @used_words |= u64(1) << (bin >> 6)
}

fn SizeIndex.remove(edit self, id: u32, place: Place) {
  edit source = @bins[place.bin]
  last = source.entries.pop() else panic("a place names a bin that has its entry")
  @places[id] = Place {}
  if last.id != id { source.put(edit @places, place, last) }

  // Otherwise a crowd of ids that moved from bin to bin would leave its memory behind in each.
  if source.peak > small_bin and source.entries.size < source.peak / 4 {
    source.entries.shrink_to_fit()
    source.peak = source.entries.size
  }

  if source.entries.is_empty() {
    source.is_heap = false
    word = place.bin >> 6
    @used_bins[word] &= ~(u64(1) << (place.bin & 63))
    if @used_bins[word] == 0 { @used_words &= ~(u64(1) << word) }
  }
}

// Overwrites the entry at a place.
fn Bin.put(edit self, edit places: [Place], place: Place, entry: Entry) {
  if @is_heap { return settle(edit @entries, edit places, place, entry) }
  @entries[place.at] = entry
  places[entry.id] = place
}

// Overwrites the entry at a place, and moves the new one up or down to where it belongs in the
// heap.
fn settle(edit heap: [Entry], edit places: [Place], place: Place, entry: Entry) {
  var at = Int(place.at)
  while at > 0 {
    parent = (at - 1) >> 1
    if heap[parent].size >= entry.size { break }
    heap[at] = heap[parent]
    places[heap[at].id].at = u32(at)
    at = parent
  }

  while 2 * at + 1 < heap.size {
    var child = 2 * at + 1
    if child + 1 < heap.size { child += Int(heap[child + 1].size > heap[child].size) }
    if heap[child].size <= entry.size { break }
    heap[at] = heap[child]
    places[heap[at].id].at = u32(at)
    at = child
  }

  heap[at] = entry
  places[entry.id] = Place { bin: place.bin, at: u32(at) }
}
