// A list of rooms that finds the first one that's large enough, without a scan. Rooms can be
// lowered while a plan is tried out, and then all put back.

// Node 1 is the root, the children of node n are 2n and 2n + 1, and the leaves are the rooms.
pub type RoomTree {
  leaf_count: Size,
  // The largest room under each node.
  nodes: List<Size>,
  // The position and old room of each that was lowered.
  history: List<(Int, Size)> = [],
}

pub fn RoomTree.new(rooms: [Size]) -> RoomTree {
  leaf_count = 1 << max(rooms.size - 1, 0).bit_width()
  var nodes = List.filled(2 * leaf_count, Size(0))
  for at, room in rooms { nodes[leaf_count + at] = room }
  for node in reverse 1..leaf_count { nodes[node] = max(nodes[2 * node], nodes[2 * node + 1]) }
  RoomTree { leaf_count, nodes }
}

pub fn RoomTree.largest(self) -> Size { @nodes[1] }

// The position of the first room, from this one on, that's at least this size.
pub fn RoomTree.first_fit(self, from: Int, size: Size) -> Int? {
  require size > 0
  claim if result is some(at) { from <= at }

  @first_fit_under(1, 0, @leaf_count, from, size)
}

// The node has `width` leaves, and the first is at `start`.
fn RoomTree.first_fit_under(
  self,
  node: Int,
  start: Int,
  width: Int,
  from: Int,
  size: Size,
) -> Int? {
  decreases max(width, 0)
  claim if result is some(at) { from <= at }

  if start + width <= from or @nodes[node] < size { return none }
  if width <= 1 { return start }

  half = width / 2
  @first_fit_under(2 * node, start, half, from, size)
    else @first_fit_under(2 * node + 1, start + half, half, from, size)
}

pub fn RoomTree.lower(edit self, at: Int, room: Size) {
  @history.push((at, @nodes[@leaf_count + at]))
  @set(at, room)
}

// Makes every room what it was at first.
pub fn RoomTree.restore(edit self) {
  for _, (at, room) in reverse @history.take() { @set(at, room) }
}

fn RoomTree.set(edit self, at: Int, room: Size) {
  var node = @leaf_count + at
  @nodes[node] = room
  while node > 1 {
    node /= 2
    @nodes[node] = max(@nodes[2 * node], @nodes[2 * node + 1])
  }
}
