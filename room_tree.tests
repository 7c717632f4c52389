// Checking a list takes time in proportion to its square.
type FewBytes = List<u8> where it.size <= 70

fn expect_same_answers(tree: RoomTree, rooms: [Size], size: Size) {
  expect tree.largest() == (rooms.max() else 0)
  for from in 0..=rooms.size {
    first = rooms[from..].find_where(room => room >= size).map(at => from + at)
    expect tree.first_fit(from, size) == first
  }
}

test "it answers as a scan would, while rooms are lowered and once they're restored" (
  first_rooms: FewBytes,
  picks: List<u8>,
  size: u8,
) {
  rooms = first_rooms.map(room => Size(room))
  var tree = RoomTree.new(rooms), lowered = copy rooms
  for pick in picks.first_items(4 * rooms.size) {
    at = Int(pick) % rooms.size
    lowered[at] /= 2
    tree.lower(at, lowered[at])
    expect_same_answers(tree, lowered, Int(size) + 1)
  }

  tree.restore()
  expect_same_answers(tree, rooms, Int(size) + 1)
}
