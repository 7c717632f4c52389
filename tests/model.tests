// A slow model of the region, written from the spec's words. It calls nothing of the package's.

pub data Placed { kind: Int, offset: Int, size: Int }

pub data Model { size: Int, page_size: Int, pairs: List<(Int, Int)>, blocks: List<Placed> = [] }

fn Model.conflict(self, a: Int, b: Int) -> Bool { @pairs.has((a, b)) or @pairs.has((b, a)) }

// For each byte, whether a new block of this kind may cover it.
fn Model.open_bytes(self, kind: Int) -> List<Bool> {
  var is_open = List.filled(@size, true)
  for block in @blocks {
    var start = block.offset, end = block.offset + block.size
    if @conflict(kind, block.kind) {
      start = start / @page_size * @page_size
      end = min(end.ceil_div(@page_size) * @page_size, @size)
    }

    is_open[start..end].fill(false)
  }

  is_open
}

pub fn Model.is_legal(self, block: Placed, alignment: Int) -> Bool {
  end = block.offset + block.size
  0 <= block.offset
    and end <= @size
    and block.offset % alignment == 0
    and not @open_bytes(block.kind)[block.offset..end].has(false)
}

// The size of the largest block that has a legal position.
pub fn Model.largest_fit(self, kind: Int, alignment: Int) -> Int {
  var largest = 0, run = 0
  for offset, is_open in reverse @open_bytes(kind) {
    run = if is_open { run + 1 } else { 0 }
    if offset % alignment == 0 { largest = max(largest, run) }
  }

  largest
}

// Whether a block could have another size at the same offset, with all the others where they are.
pub fn Model.can_resize(self, at: Int, size: Int) -> Bool {
  var others = copy self
  block = others.blocks.remove(at)
  others.is_legal(Placed { ..block, size }, 1)
}

pub fn Model.padding_for(self, kind: Int) -> Int {
  @free_bytes() - @open_bytes(kind).count(is_open => is_open)
}

// Counts the free bytes that are closed to the kind of a block on either side of their hole.
pub fn Model.padding(self) -> Int {
  var is_padding = List.filled(@size, false), is_free = List.filled(@size, true)
  for block in @blocks { is_free[block.offset..block.offset + block.size].fill(false) }
  for block in @blocks {
    var start = block.offset, end = block.offset + block.size
    while start > 0 and is_free[start - 1] { start -= 1 }
    while end < @size and is_free[end] { end += 1 }
    if end - start == block.size { continue }

    is_open = @open_bytes(block.kind)
    for at in start..end {
      if is_free[at] and not is_open[at] { is_padding[at] = true }
    }
  }

  is_padding.count(byte => byte)
}

pub fn Model.free_bytes(self) -> Int { @size - @blocks.sum(block => block.size) }
