// Files ids by a size, and finds one whose size is just large enough.
//
// Sizes that are within a sixteenth of each other share a bin, and a bitmap says which bins are in
// use. Each bin is a heap with its largest entry first. That's what makes a search exact without a
// scan: if the first entry of a bin is too small, then all of them are.

const bins_per_doubling = 16

// Each size of up to this many bits has a bin to itself.
const exact_bits = 5

// It has a bit for the bin of every Size.
const bitmap_words = 14

// Size 0 is never filed, so its bin stands for an id that's absent.
const no_bin = 0

// A bin that has never been larger than this keeps its memory.
const small_bin = 256

type Entry { size: Size, id: u32 }

// `peak` is the most entries that it has had since it last gave memory back.
type Bin { heap: List<Entry> = [], peak: Size = 0 }

type Place { bin: u32 = no_bin, at: u32 = 0 }

pub type SizeIndex {
  bins: List<Bin>,
  // Where each id is filed.
  places: List<Place> = [],
  // Has a bit for each bin that isn't empty, and `used_words` has one for each word that isn't 0.
  used_bins: [u64; bitmap_words] = [0; bitmap_words],
  used_words: u64 = 0,
}

inline fn bin_of(size: Size) -> Int {
  shift = max(size.bit_width() - exact_bits, 0)
  shift * bins_per_doubling + (size >> shift)
}

pub fn SizeIndex.new(max_size: Size) -> SizeIndex {
  SizeIndex { bins: List.filled(bin_of(max_size) + 1, Bin {}) }
}

// Files an id under a new size, or takes it out if that's 0.
pub inline fn SizeIndex.set(edit self, id: u32, size: Size) {
  if id >= @places.size { @places.grow_to(Int(id) + 1, Place {}) }
  place = @places[id]
  bin = bin_of(size)
  if bin == place.bin {
    if bin != no_bin {
      settle(edit @bins[bin].heap, edit @places, place, Entry { size, id })
    }

    return
  }

  if place.bin != no_bin { @remove(id, place) }
  if bin != no_bin { @add(bin, Entry { size, id }) }
}

// Offers `accepts` up to two ids from each bin, all of at least this size, beginning with the
// smallest bin. Returns the first that it takes. It's offered one if any id is large enough.
pub inline fn SizeIndex.find(self, size: Size, accepts: fn(u32) -> Bool) -> u32? {
  var bin = bin_of(size)
  loop {
    bin = try @next_used_bin(bin)
    heap = @bins[bin].heap[..]

    // The last entry is the cheapest to remove, and tends to be a closer fit than the first.
    last = heap[heap.size - 1]
    if last.size >= size and accepts(last.id) { return last.id }
    if heap.size > 1 and heap[0].size >= size and accepts(heap[0].id) { return heap[0].id }
    bin += 1
  }
}

// The lowest bin, from this one up, that has an entry.
inline fn SizeIndex.next_used_bin(self, from: Int) -> Int? {
  word = from >> 6
  bits = @used_bins[word] >> (from & 63)
  if bits != 0 { return from + bits.trailing_zeros() }

  later_words = @used_words >> (word + 1)
  if later_words == 0 { return none }
  next_word = word + 1 + later_words.trailing_zeros()
  next_word * 64 + @used_bins[next_word].trailing_zeros()
}

inline fn SizeIndex.add(edit self, bin: Int, entry: Entry) {
  edit target = @bins[bin]
  place = Place { bin: u32(bin), at: u32(target.heap.size) }
  target.heap.push(entry)
  target.peak = max(target.peak, target.heap.size)
  settle(edit target.heap, edit @places, place, entry)
  @used_bins[bin >> 6] |= u64(1) << (bin & 63)
  @used_words |= u64(1) << (bin >> 6)
}

inline fn SizeIndex.remove(edit self, id: u32, place: Place) {
  edit source = @bins[place.bin]
  last = source.heap.pop() else panic("a place names a bin that has its entry")
  @places[id] = Place {}
  if last.id != id { settle(edit source.heap, edit @places, place, last) }

  // Otherwise a crowd of ids that moved from bin to bin would leave its memory behind in each.
  if source.peak > small_bin and source.heap.size < source.peak / 4 {
    source.heap.shrink_to_fit()
    source.peak = source.heap.size
  }

  if source.heap.is_empty() {
    word = place.bin >> 6
    @used_bins[word] &= ~(u64(1) << (place.bin & 63))
    if @used_bins[word] == 0 { @used_words &= ~(u64(1) << word) }
  }
}

// Overwrites the entry at a place, and moves the new one up or down to where it belongs in the
// heap.
inline fn settle(edit heap: [Entry], edit places: [Place], place: Place, entry: Entry) {
  var at = Int(place.at)
  while at > 0 {
    parent = (at - 1) >> 1
    if heap[parent].size >= entry.size { break }
    heap[at] = heap[parent]
    places[heap[at].id].at = u32(at)
    at = parent
  }

  while 2 * at + 1 < heap.size {
    var child = 2 * at + 1
    if child + 1 < heap.size { child += Int(heap[child + 1].size > heap[child].size) }
    if heap[child].size <= entry.size { break }
    heap[at] = heap[child]
    places[heap[at].id].at = u32(at)
    at = child
  }

  heap[at] = entry
  places[entry.id] = Place { bin: place.bin, at: u32(at) }
}
