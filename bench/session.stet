// A video app's session in a region of 1 GiB, with about 25,000 blocks alive. It prints a digest of
// every answer, so that two builds can be compared, and logs the time. Its optional arguments are
// the number of frames, the seed and a budget. With a budget, every request may move blocks, and
// those that stay for a short life are pinned.

import pagefence { Allocator, Block, Conflicts, Move, Refusal }
import random

const buffer = 0
const picture = 1
const target = 2

const region_size = 1 << 30
const page_size = 1 << 16

// The most frames that a block stays for, usually and at all.
const short_life = 8
const long_life = 2000

data Request { kind: Int, size: Int, alignment: Int, life: Int }

// A size from 2^low up to 2^high, with each doubling as likely as the next.
fn spread_size(edit rng: random.Rng, low: Int, high: Int) -> Int {
  floor = 1 << (low + rng.below(high - low))
  floor + rng.below(floor)
}

fn usual_life(edit rng: random.Rng) -> Int { 2 + rng.below(short_life - 1) }

fn mixed_life(edit rng: random.Rng) -> Int {
  if rng.below(10) == 0 { 2 + rng.below(long_life - 1) } else { usual_life(edit rng) }
}

fn plan_frame(edit rng: random.Rng, edit requests: List<Request>) {
  requests.clear()
  for _ in 0..200 {
    size = spread_size(edit rng, 6, 16)
    alignment = 16 << (2 * rng.below(3))
    requests.push(Request { kind: buffer, size, alignment, life: mixed_life(edit rng) })
  }

  for _ in 0..40 {
    size = spread_size(edit rng, 12, 19)
    alignment = 256 << (4 * rng.below(2))
    requests.push(Request { kind: picture, size, alignment, life: mixed_life(edit rng) })
  }

  for _ in 0..4 {
    size = spread_size(edit rng, 16, 23)
    alignment = 4096 << (4 * rng.below(2))
    requests.push(Request { kind: target, size, alignment, life: usual_life(edit rng) })
  }

  decoded = Request { kind: picture, size: 3 << 20, alignment: 4096, life: usual_life(edit rng) }
  requests.push(decoded)
  rng.shuffle(edit requests)
}

fn mix(digest: u64, answer: Int) -> u64 { (digest +% u64(answer)) *% 0x9e37_79b9_7f4a_7c15 }

// Makes the requests that have a budget, and keeps the totals of those that find no hole.
type Mover {
  budget: Int,
  moving_calls: Int = 0,
  asked_bytes: Int = 0,
  copied_bytes: Int = 0,
  search_count: Int = 0,
  search_time: Duration = 0s,
}

fn Mover.allocate(
  edit self,
  edit memory: Allocator,
  request: Request,
  edit long_lived: List<List<Block>>,
) -> Block {
  start = Clock.monotonic()
  (block, moves) = memory.make_room(
    request.kind, request.size, request.alignment, @budget,
  ) catch e {
    @count_search(start)
    fail e
  }

  if request.life <= short_life { memory.pin(block) }
  if not moves.is_empty() {
    @count_search(start)
    @moving_calls += 1
    @asked_bytes += request.size
    @copied_bytes += moves.sum(move => Int(move.from.size))
    take_over(moves, edit long_lived)
  }

  block
}

fn Mover.count_search(edit self, start: MonotonicTime) {
  @search_count += 1
  @search_time += Clock.monotonic() - start
}

fn Mover.report(self) {
  Console.print("{@moving_calls} calls copied {@copied_bytes} bytes to place {@asked_bytes}")
  micros_each = @search_time.micros() / max(@search_count, 1)
  Log.line("{@search_count} calls found no hole, {micros_each} µs a call")
}

fn take_over(moves: [Move], edit long_lived: List<List<Block>>) {
  replacements = Map.of(moves, move => (Int(move.from.offset), move.to))
  for edit blocks in long_lived {
    for edit block in blocks {
      if replacements.get(block.offset) is some(replacement) { block = replacement }
    }
  }
}

fn argument(at: Int, default: Int) -> Int {
  args = Env.args()
  text = args.get(at) else return default
  text.to_int() else panic("an argument isn't a number")
}

fn main() {
  frames = argument(0, 100_000)
  conflicts = Conflicts.new(3, [(buffer, picture), (buffer, target), (picture, target)])
  var memory = Allocator.new(region_size, page_size, conflicts)
  var rng = random.new(argument(1, 1)), requests = List<Request>()
  var mover = Mover { budget: argument(2, 0) }

  // Each is a ring of the blocks that are to be freed in the coming frames.
  var due_soon = List.filled(short_life, List<Block>())
  var due_later = List.filled(long_life, List<Block>())

  var digest: u64 = 0, calls = 0, refusals = 0, time = 0s
  for frame in 0..frames {
    plan_frame(edit rng, edit requests)
    start = Clock.monotonic()

    edit soon = due_soon[frame % short_life]
    soon.append(due_later[frame % long_life].take())
    for block in soon { memory.free(block) }
    calls += soon.size + requests.size
    soon.clear()

    for request in requests {
      block = (if mover.budget > 0 {
        mover.allocate(edit memory, request, edit due_later)
      } else {
        memory.allocate(request.kind, request.size, request.alignment)
      }) catch Refusal.no_room {
        refusals += 1
        continue
      }

      digest = mix(digest, block.offset)
      if request.life <= short_life {
        due_soon[(frame + request.life) % short_life].push(block)
      } else {
        due_later[(frame + request.life) % long_life].push(block)
      }
    }

    digest = mix(mix(digest, memory.padding()), memory.free_bytes())
    time += Clock.monotonic() - start
  }

  alive = due_soon.sum(blocks => blocks.size) + due_later.sum(blocks => blocks.size)
  Console.print(
    "{alive} blocks, {memory.free_bytes()} bytes free, {memory.padding()} of padding, "
      + "{refusals} refusals, digest {digest.hex(16)}"
  )

  Log.line("{calls} calls in {time.ms()} ms, {time.micros() * 1000 / max(calls, 1)} ns a call")
  if mover.budget > 0 { mover.report() }
}
