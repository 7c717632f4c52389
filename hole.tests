test "a barred kind loses the shared pages, and other kinds keep them" {
  hole = Hole { start: 100, end: 1000, barred_low: 0b0011, barred_high: 0b0110 }
  expect hole.usable_span(0b0001, 256) == Span { start: 256, end: 1000 }
  expect hole.usable_span(0b0010, 256) == Span { start: 256, end: 768 }
  expect hole.usable_span(0b0100, 256) == Span { start: 100, end: 768 }
  expect hole.usable_span(0b1000, 256) == Span { start: 100, end: 1000 }
}

test "a hole inside one page is closed by a bar on either side" {
  expect Hole { start: 10, end: 90, barred_low: 1, barred_high: 0 }.usable_span(1, 256).size() == 0
  expect Hole { start: 10, end: 90, barred_low: 0, barred_high: 1 }.usable_span(1, 256).size() == 0
}

test "an alignment can be smaller or larger than a page" {
  hole = Hole { start: 100, end: 1000, barred_low: 1, barred_high: 0 }
  expect hole.usable_span(1, 256, 16).start == 256
  expect hole.usable_span(1, 256, 512).start == 512
  expect hole.usable_span(1, 256, 1 << 62).size() == 0
  expect hole.usable_span(1, 256, 16).highest_offset(50, 16) == 944
}
