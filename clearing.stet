// Chooses the place to clear for a block that has no hole, and plans the moves that clear it.
//
// As the new block slides along the region, what's in its way only changes where it meets or leaves
// the bytes that a block closes to it. So the places worth trying are those that are pushed against
// such bytes, or against an end of the region. If one move would make room, it does so at one of
// those too: the new block can slide away from the move's destination until it meets something.

import ./conflicts { Kind }
import ./destinations { Destinations, Step }
import ./hole { PowerOfTwo, Span }
import ./survey { Resident, Site, Survey }

pub data Request { kind: Kind, size: Size, alignment: PowerOfTwo, budget: Int }

// The new block's offset, and the moves that clear it.
pub data Plan { offset: Size, steps: List<Step> }

// The copies would be safe in any order, but the steps name their holes by id, and a hole's id goes
// to its lower part when it's cut. So the highest destination has to be first.
fn Plan.new(offset: Size, steps: [Step]) -> Plan {
  Plan { offset, steps: steps.sorted_by(step => -step.offset) }
}

// Effort is how many blocks and holes are looked at in vain, for places that have several blocks in
// the way. Trying them all could take time in proportion to the square of the blocks, so the limit
// grows only in step with them. The base lets a small region be searched thoroughly.
const base_effort = 1_000_000
const effort_per_block = 32

// Returns the plan that copies the fewest bytes, of those that it finds.
pub fn plan_moves(survey: Survey, request: Request) -> Plan? {
  plan_with_effort(survey, request, base_effort + effort_per_block * survey.residents.size)
}

fn plan_with_effort(survey: Survey, request: Request, effort_limit: Int) -> Plan? {
  var destinations = Destinations.new()
  obstacles = Obstacles.new(survey, request, edit destinations)

  var effort_left = effort_limit
  for candidate in obstacles.candidates(survey, request) {
    count = candidate.conflicting.count() + candidate.others.count()
    if count > 1 and effort_left <= 0 { continue }

    effort_before = destinations.effort
    wanted = Site { kind: request.kind, offset: candidate.offset, size: request.size }
    if destinations.assign(survey, obstacles.in_the_way(candidate), wanted) is some(steps) {
      return Plan.new(candidate.offset, steps)
    }

    if count > 1 { effort_left -= count + destinations.effort - effort_before }
  }

  none
}

// A block, and the bytes that it closes to the request. It's stuck if it may not or can't move.
type Obstacle { resident: Resident, closed: Span, is_stuck: Bool }

// The blocks that conflict with the request are kept apart from the others. Their closed bytes then
// rise along each list, and so the blocks that are in the way of a place are a run in each.
type Obstacles { conflicting: List<Obstacle> = [], others: List<Obstacle> = [] }

fn Obstacles.new(survey: Survey, request: Request, edit destinations: Destinations) -> Obstacles {
  var obstacles = Obstacles {}
  for resident in survey.residents {
    is_stuck = resident.is_pinned
      or resident.site.size > request.budget
      or not destinations.has_room_for(survey, resident)
    obstacle = Obstacle {
      resident,
      closed: survey.closed_by(resident.site, request.kind),
      is_stuck,
    }

    if survey.are_in_conflict(resident.site.kind, request.kind) {
      obstacles.conflicting.push(obstacle)
    } else {
      obstacles.others.push(obstacle)
    }
  }

  obstacles
}

// A place for the new block, and the obstacles in its way.
type Candidate { offset: Size, conflicting: Run, others: Run }

fn Candidate.bytes(self) -> Int { @conflicting.bytes + @others.bytes }

// The places that the budget and the stuck blocks allow, from the least copying up.
fn Obstacles.candidates(self, survey: Survey, request: Request) -> List<Candidate> {
  var candidates = List<Candidate>(), conflicting = Run {}, others = Run {}
  for offset in @offsets_to_try(survey, request) {
    wanted = Span { start: offset, end: offset + request.size }
    conflicting.slide_to(@conflicting, wanted)
    others.slide_to(@others, wanted)

    candidate = Candidate { offset, conflicting, others }
    if conflicting.stuck_count + others.stuck_count == 0 and candidate.bytes() <= request.budget {
      candidates.push(candidate)
    }
  }

  candidates.sort_by_int(candidate => candidate.bytes())
  candidates
}

// The aligned offsets that are pushed against an obstacle or an end of the region, in rising order.
fn Obstacles.offsets_to_try(self, survey: Survey, request: Request) -> List<Int> {
  last = survey.size - request.size
  var offsets: List<Int> = [0, last.round_down(request.alignment)]
  for obstacle in @conflicting { offsets.extend(obstacle.offsets_beside(request)) }
  for obstacle in @others { offsets.extend(obstacle.offsets_beside(request)) }

  offsets.retain(offset => 0 <= offset <= last)
  offsets.sort_by_int(offset => offset)
  offsets.dedup()
  offsets
}

fn Obstacle.offsets_beside(self, request: Request) -> [Int; 2] {
  Request { size, alignment, .. } = request
  [(@closed.start - size).round_down(alignment), @closed.end.round_up(alignment)]
}

fn Obstacles.in_the_way(self, candidate: Candidate) -> List<Resident> {
  candidate.conflicting.residents(@conflicting) + candidate.others.residents(@others)
}

// The obstacles from `start` up to `end` in a list, with their totals.
type Run { start: Size = 0, end: Size = 0, bytes: Int = 0, stuck_count: Int = 0 }

fn Run.count(self) -> Int { @end - @start }

fn Run.residents(self, obstacles: [Obstacle]) -> List<Resident> {
  obstacles[@start..@end].map(obstacle => obstacle.resident)
}

// Moves up to the obstacles that close any of these bytes.
fn Run.slide_to(edit self, obstacles: [Obstacle], wanted: Span) {
  while @end < obstacles.size and obstacles[@end].closed.start < wanted.end {
    @bytes += obstacles[@end].resident.site.size
    @stuck_count += Int(obstacles[@end].is_stuck)
    @end += 1
  }

  while @start < @end and obstacles[@start].closed.end <= wanted.start {
    @bytes -= obstacles[@start].resident.site.size
    @stuck_count -= Int(obstacles[@start].is_stuck)
    @start += 1
  }
}
