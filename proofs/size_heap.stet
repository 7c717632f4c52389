// What makes a SizeHeap valid, even while an entry is on its way to its place.

part of size_heap

// The position of no entry.
const no_gap = -1

// No entry is larger than its parent. The one at `gap` doesn't count, so its children are compared
// with its parent.
spec fn is_ordered(entries: [Entry], gap: Int) -> Bool {
  every at in 1..entries.size {
    parent = (at - 1) / 2
    if parent == gap {
      gap == 0 or entries[at].size <= entries[(gap - 1) / 2].size
    } else {
      at == gap or entries[at].size <= entries[parent].size
    }
  }
}

// Each entry's link has its position, apart from the one at `gap`.
spec fn is_linked(entries: [Entry], links: [Link], gap: Int) -> Bool {
  every at, entry in entries {
    at == gap or (entry.slot < links.size and links[entry.slot].before == at)
  }
}

spec fn size_in(entries: [Entry], links: [Link], gap: Int, slot: Int) -> Int {
  require 0 <= slot < links.size

  at = links[slot].before
  if at != gap and at < entries.size and entries[at].slot == slot { entries[at].size } else { -1 }
}

// Whether the entries outside `gap` are the ones that were outside `old_gap`, and only their links
// and that of `newcomer` have changed.
spec fn has_same_others(
  entries: [Entry],
  links: [Link],
  gap: Int,
  old_entries: [Entry],
  old_links: [Link],
  old_gap: Int,
  newcomer: Int,
) -> Bool {
  entries.size == old_entries.size
    and links.size == old_links.size
    and every slot in 0..links.size {
      size = size_in(old_entries, old_links, old_gap, slot)
      slot == newcomer
        or (size_in(entries, links, gap, slot) == size
          and (size >= 0 or links[slot] == old_links[slot]))
    }
}

pub proof fn first_is_largest(heap: SizeHeap, at: Int) {
  require heap.is_ordered(), 0 <= at < heap.entries.size
  claim heap.entries[at].size <= heap.entries[0].size

  if at > 0 { first_is_largest(heap, (at - 1) / 2) }
}
