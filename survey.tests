import ./hole_index { HoleIndex }

test "a survey lists the blocks and holes in address order, whatever order they came in" {
  table = Conflicts.new(2, [(0, 1)])
  var layout = Layout.new(1000, 256, table), mobility = Mobility.new()
  var index = HoleIndex.new(256, table, proof_only(layout.hole_at(0)))
  for (kind, offset, size) in [(1, 900, 100), (0, 40, 60), (0, 0, 40)] {
    (block, cut) = layout.insert(0, kind, offset, size, edit index)
    index.split(cut)
    mobility.add(block, 4)
    mobility.set_pinned(block, offset == 40)
  }

  survey = Survey.new(layout, mobility)
  expect survey.size == 1000
  expect survey.residents.map(each => (each.site.offset, each.site.size, each.is_pinned))
    == [(0, 40, false), (40, 60, true), (900, 100, false)]
  expect survey.residents.all(each => each.alignment == 4)
  expect survey.holes.map(each => (each.gap.start, each.gap.end)) == [(100, 900)]

  site = survey.residents[1].site
  expect survey.closed_by(site, 0) == Span { start: 40, end: 100 }
  expect survey.closed_by(site, 1) == Span { start: 0, end: 256 }
  expect survey.closed_by(survey.residents[2].site, 0) == Span { start: 768, end: 1000 }
}
