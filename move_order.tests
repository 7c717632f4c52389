import ./survey { Site }

// Each letter is a block of its own kind, from the largest down. Kinds a and c are one family.
fn order_of(letters: Str) -> MoveOrder {
  MoveOrder.new(
    List
      .filled_by(letters.size, rank => {
        site = Site { kind: letters[rank] - 'a', offset: 0, size: 100 - rank }
        Resident { id: 1, site, alignment: 1, is_pinned: false }
      })
      .reversed()
  )
}

fn two_families() -> Conflicts { Conflicts.new(3, [(0, 1), (2, 1)]) }

// The blocks' ranks by size, in the order that they're offered.
fn MoveOrder.ranks(self) -> List<Int> {
  var ranks = List<Int>()
  miss = @first_miss(two_families(), block => {
    ranks.push(100 - block.site.size)
    true
  })

  expect miss is none
  ranks
}

test "the blocks first go family by family, from the largest down" {
  expect order_of("babcba").ranks() == [0, 2, 4, 1, 3, 5]
}

test "a miss is given by its rank, and not by its turn" {
  expect order_of("abab").first_miss(two_families(), block => block.site.size != 99) == 1
}

test "each miss makes more blocks lead, until they all go in order of size" {
  var order = order_of("abababab")
  expect order.advance(two_families(), 2)
  expect order.ranks() == [0, 1, 2, 4, 6, 3, 5, 7]
  expect order.advance(two_families(), 3)
  expect order.ranks() == [0, 1, 2, 3, 4, 5, 7, 6]
  expect order.advance(two_families(), 6)
  expect order.ranks() == [0, 1, 2, 3, 4, 5, 6, 7]
  expect not order.advance(two_families(), each(0..8))
}

test "no other order is tried for a block that only larger ones went before" {
  var order = order_of("acab")
  expect not order.advance(two_families(), each(0..=2))
}
