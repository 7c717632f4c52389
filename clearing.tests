import ./conflicts { Conflicts }
import ./hole { Hole }
import ./layout { Id }
import ./survey { NamedHole }

// Draws a region of one kind. A dot is a free byte, a run of one letter is a block, and a capital
// is pinned. A block's id is its offset, and so is a hole's.
fn survey_of(drawing: Str) -> Survey {
  var residents = List<Resident>(), holes = List<NamedHole>(), start = 0
  for run in drawing.bytes.chunks_by(letter => letter) {
    (id, end) = (Id(start), start + run.size)
    if run[0] == '.' {
      holes.push(NamedHole { id, gap: Hole { start, end, barred_low: 0, barred_high: 0 } })
    } else {
      site = Site { kind: 0, offset: start, size: run.size }
      residents.push(Resident { id, site, alignment: 1, is_pinned: run[0] is 'A'..='Z' })
    }

    start = end
  }

  Survey { size: drawing.size, page_size: 1, table: Conflicts.new(1, []), residents, holes }
}

// The new block's offset, and the old and new offsets of each block that moves.
fn outcome(drawing: Str, size: Size, budget: Int = 100) -> (Int, List<(Int, Int)>)? {
  plan = try plan_moves(survey_of(drawing), Request { kind: 0, size, alignment: 1, budget })
  (Int(plan.offset), plan.steps.map(step => (Int(step.block), Int(step.offset))))
}

test "the place that needs the least copying is cleared, however many blocks that takes" {
  expect outcome("..aaa.X.b..c.X...", 6) == (7, [(11, 1), (8, 0)])
  expect outcome("..aaa.X.b..C.X...", 6) == (0, [(2, 14)])
}

test "the budget covers all of a place's blocks" {
  expect outcome("..X.b..c.", 6, budget: 2) is not none
  expect outcome("..X.b..c.", 6, budget: 1) is none
}

test "a cheaper place is passed over if its blocks don't all fit elsewhere" {
  // Only one of the first place's blocks has a hole of two bytes to go to.
  expect outcome(".aa.bb.X.cdefg.X..Y.", 7) == (8, [(13, 17), (12, 16), (11, 6), (10, 3), (9, 0)])
}

test "the new block is pushed to whichever end leaves room for the move" {
  expect outcome("...aa.", 4) == (2, [(3, 0)])
  expect outcome(".aa...", 4) == (0, [(1, 4)])
}

test "once its effort is spent on places that fail, it only tries those with one block" {
  request = Request { kind: 0, size: 7, alignment: 1, budget: 100 }
  several = survey_of(".aa.bb.X.cdefg.X..Y.")
  expect plan_with_effort(several, request, 1) is none
  expect plan_with_effort(several, request, 100)?.offset == 8

  single = survey_of("aa.....bbX...ccccc.")
  expect plan_with_effort(single, Request { ..request, size: 9 }, 1)?.offset == 10
}
