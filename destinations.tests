import ./conflicts { Conflicts, Kind }
import ./survey { NamedHole }

const buffer = 0
const picture = 1

// The new block goes above every hole, unless a test says otherwise.
const far_site = Site { kind: picture, offset: 1 << 20, size: 1024 }

// These holes lie between blocks that bar nothing.
fn survey_with(holes: [(Int, Int)]) -> Survey {
  named = List.filled_by(holes.size, at => NamedHole {
    id: Id(at),
    gap: Hole { start: holes[at].0, end: holes[at].1, barred_low: 0, barred_high: 0 },
  })

  table = Conflicts.new(2, [(buffer, picture)])
  Survey { size: 1 << 21, page_size: 1024, table, residents: [], holes: named }
}

fn block(kind: Kind, size: Size, alignment: PowerOfTwo = 1) -> Resident {
  Resident { id: 1, site: Site { kind, offset: 1 << 20, size }, alignment, is_pinned: false }
}

// The offsets, in the order that the blocks were placed.
fn offsets(survey: Survey, blocks: [Resident], wanted: Site = far_site) -> List<Int>? {
  var destinations = Destinations.new()
  destinations.assign(survey, blocks, wanted).map(steps => steps.map(step => Int(step.offset)))
}

test "the largest block chooses first, so that a small one doesn't take its only hole" {
  survey = survey_with([(0, 200), (300, 400)])
  expect offsets(survey, [block(buffer, 100), block(buffer, 200)]) == [0, 300]
  expect offsets(survey, [block(buffer, 101), block(buffer, 200)]) is none
}

test "a small block doesn't take the only hole for a large one of another kind" {
  survey = survey_with([(0, 1000), (1024, 1924), (2048, 2148)])
  blocks = [block(buffer, 1000), block(picture, 900), block(buffer, 100)]
  expect offsets(survey, blocks) == [0, 1024, 2048]
}

test "two kinds whose sizes alternate need just a page each" {
  blocks = List.filled_by(4, at => block(at % 2, 100 + at))
  expect offsets(survey_with([(0, 2048)]), blocks) == [0, 103, 1946, 1846]
}

test "blocks share a hole, and take the end that their alignment suits" {
  blocks = [block(buffer, 512, alignment: 256), block(buffer, 300), block(buffer, 204)]
  expect offsets(survey_with([(8, 1024)]), blocks) == [512, 8, 308]
}

test "a destination bars its page in the other holes too" {
  survey = survey_with([(0, 100), (200, 300), (1000, 1100)])
  expect offsets(survey, [block(buffer, 100), block(picture, 76)]) == [0, 1024]
  expect offsets(survey, [block(buffer, 100), block(picture, 77)]) is none
}

test "a block keeps out of the wanted site, and out of its pages if the two conflict" {
  survey = survey_with([(1000, 1200), (2000, 2200)])
  wanted = Site { kind: picture, offset: 1100, size: 400 }
  expect offsets(survey, [block(picture, 100)], wanted) == [1000]
  expect offsets(survey, [block(buffer, 152)], wanted) == [2048]
  expect offsets(survey, [block(buffer, 153)], wanted) is none
}

test "the holes that the wanted site closes aren't looked at one by one" {
  survey = survey_with(List.filled_by(10_001, at => (20 * at, 20 * at + 10)))
  var destinations = Destinations.new()
  wanted = Site { kind: buffer, offset: 0, size: 200_000 }
  expect destinations.assign(survey, [block(buffer, 10)], wanted)
    == [Step { block: 1, hole: 10_000, offset: 200_000 }]
  expect destinations.effort <= 2 * holes_per_group
}

test "a plan that fails leaves its holes for the next one" {
  survey = survey_with([(0, 100)])
  var destinations = Destinations.new()
  expect destinations.assign(survey, [block(buffer, 100), block(buffer, 1)], far_site) is none
  expect destinations.has_room_for(survey, block(buffer, 100))
  expect not destinations.has_room_for(survey, block(buffer, 101))
}
