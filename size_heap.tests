test "a heap gives its memory back as it drains" {
  var heap = SizeHeap.new(), links = List.filled(1000, Link {})
  for n in 0..1000 { heap.push(Entry { size: n, slot: u32(n) }, edit links) }

  for n in reverse 1..1000 {
    expect heap.entries[0].size == n
    heap.remove(0, edit links)
  }

  expect heap.peak <= small_heap
}
