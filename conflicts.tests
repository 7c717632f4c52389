type FewKinds = Int where 0 <= it < 5

test "two kinds conflict exactly when they're paired, in either order" (
  pairs: List<(FewKinds, FewKinds)>,
) {
  conflicts = Conflicts.new(5, pairs.map(((a, b)) => (Int(a), Int(b))))
  for a in 0..5 {
    for b in 0..5 {
      is_barred = (conflicts.barred_by(a) & only(b)) != 0
      expect is_barred == (pairs.has((a, b)) or pairs.has((b, a)))
    }
  }
}

test "the last of 64 kinds can conflict" {
  conflicts = Conflicts.new(64, [(0, 63)])
  expect conflicts.barred_by(0) == 0x8000_0000_0000_0000 and conflicts.barred_by(63) == 1
}

test "a table with a bad count or an unknown kind is refused" {
  expect Conflicts.new(0, []) fails :bad_kind_count(0)
  expect Conflicts.new(65, []) fails :bad_kind_count(65)
  expect Conflicts.new(3, [(0, 3)]) fails :unknown_kind(3)
  expect Conflicts.new(3, [(-1, 0)]) fails :unknown_kind(-1)
}

test "a table mixes when kinds with different conflicts may share a page" {
  expect not Conflicts.new(2, []).mixes()
  expect not Conflicts.new(3, [(0, 1), (0, 2), (1, 2)]).mixes()
  expect not Conflicts.new(3, [(0, 2), (1, 2), (2, 2)]).mixes()
  expect Conflicts.new(3, [(0, 1)]).mixes()
  expect Conflicts.new(2, [(1, 1)]).mixes()
}
