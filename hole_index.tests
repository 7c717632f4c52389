fn HoleIndex.alignments(self) -> List<Int> {
  @families.flat_map(family => family.views.map(view => Int(view.alignment)))
}

// Kinds 0 and 1 both conflict with kind 2. There are holes of 40 bytes at the given offsets, which
// must be in order, and blocks of kind 0 everywhere else.
fn layout_with_holes(starts: [Int]) -> Layout {
  var layout = Layout.new(4096, 16, Conflicts.new(3, [(0, 2), (1, 2)])), offset = 0
  var unused = HoleIndex.new(16, layout.conflicts, proof_only(no_hole))
  for at, end in starts + [4096] {
    _ = layout.insert(Id(at), 0, offset, end - offset, edit unused)
    offset = end + 40
  }

  layout
}

test "kinds with the same conflicts share a view for each alignment" {
  layout = layout_with_holes([64])
  var index = HoleIndex.new(16, layout.conflicts, proof_only(no_hole))
  expect index.find(layout, 0, 40, 1) == 1
  expect index.find(layout, 1, 40, 1) == 1
  expect index.find(layout, 0, 40, 64) == 1
  expect index.find(layout, 1, 40, 64) == 1
  expect index.find(layout, 1, 41, 64) is none
  expect index.alignments() == [1, 64]

  expect index.find(layout, 2, 32, 1) == 1 and index.find(layout, 2, 33, 1) is none
  expect index.alignments() == [1, 64, 1]
}

test "the one aligned hole is found among others of its size, by a view that's made once" {
  layout = layout_with_holes([65, 129, 256, 321, 385])
  var index = HoleIndex.new(16, layout.conflicts, proof_only(no_hole))
  expect index.find(layout, 0, 40, 1) is not none
  for _ in 0..3 {
    expect index.find(layout, 0, 40, 64) == 3
    expect index.find(layout, 0, 40, 512) is none
  }

  expect index.alignments() == [1, 64, 512]
}
