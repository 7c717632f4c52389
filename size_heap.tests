test "a heap gives its memory back as it drains" {
  var heap = SizeHeap.new()
  for n in 0..1000 {
    heap.push(Entry { size: n, slot: u32(n) }, (_, _) => {})
  }

  for n in reverse 1..1000 {
    expect heap.entries[0].size == n
    heap.remove(0, (_, _) => {})
  }

  expect heap.peak <= small_heap
}
