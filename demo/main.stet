// A video app's memory, drawn after each thing that happens to it.

import pagefence { Allocator, Block, Conflicts }

table Resource | letter: Str {
  buffer       | "b"
  picture      | "P"
  target       | "T"
  staging      | "s"
}

const page_size = 1024
const region_size = 8 * page_size
const bytes_per_letter = 128

fn conflict(a: Resource, b: Resource) -> (Int, Int) { (Int(a), Int(b)) }

fn draw(title: Str, memory: Allocator, blocks: [Block]) {
  var map = ""
  for offset in 0..region_size by bytes_per_letter {
    if offset % page_size == 0 { map.add("|") }
    owner = blocks.first_where(block => block.offset <= offset < block.offset + block.size)
    map.add(if owner is some(block) { Resource.all[block.kind].letter } else { "." })
  }

  Console.print(
    "{title}\n{map}|\n{memory.free_bytes()} bytes free, {memory.padding()} of padding\n"
  )
}

fn main() {
  // Staging data isn't in the table, so it can share a page with anything.
  pairs = [conflict(:buffer, :picture), conflict(:buffer, :target), conflict(:picture, :target)]
  var memory = Allocator.new(region_size, page_size, Conflicts.new(Resource.all.size, pairs))

  var blocks = List<Block>()
  for _ in 0..3 {
    blocks.push(memory.allocate(Int(Resource.buffer), 384, alignment: 16))
    blocks.push(memory.allocate(Int(Resource.picture), 1280, alignment: 256))
  }

  draw("Buffers and pictures arrive in turn, and grow from opposite ends.", memory, blocks)

  blocks.push(memory.allocate(Int(Resource.target), 2048, alignment: 256))
  blocks.push(memory.allocate(Int(Resource.staging), 384))
  draw("A target needs pages of its own. Staging data fills some padding.", memory, blocks)

  _ = memory.allocate(Int(Resource.picture), 512) catch refusal {
    Console.print("A picture of 512 bytes is refused with {refusal}.\n")
  }

  memory.free(blocks.remove(4))
  blocks.push(memory.allocate(Int(Resource.picture), 512))
  draw("Once the last buffer in that page is freed, the picture fits.", memory, blocks)
}
