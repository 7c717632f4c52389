// What the proofs need to know of pages, and how the code's masks find them.

part of rules

pub proof fn pages_rise(a: Int, b: Int, page_size: Int) {
  about page_of(a, page_size), page_of(b, page_size)
  claim a > b or page_of(a, page_size) <= page_of(b, page_size)
}

pub proof fn bytes_are_in_their_pages(place: Place, byte: Size, page_size: Int) {
  require page_size > 0, place.offset <= byte < place.end()
  claim page_of(place.offset, page_size) <= byte / page_size <= page_of(place.end() - 1, page_size)
}

pub proof fn page_by_mask(offset: Int, page_size: PowerOfTwo) {
  spec start = page_of(offset, page_size) * page_size

  require -1 <= offset <= 1 << 56

  claim start <= offset < start + page_size
  claim (offset | (page_size - 1)) == start + page_size - 1 by {
    prove (offset | (page_size - 1)) == (offset & ~(page_size - 1)) + (page_size - 1) by bits
  }

  claim ((offset & (page_size - 1)) == 0)
    == (page_of(offset - 1, page_size) < page_of(offset, page_size))
}

pub proof fn same_page_by_xor(a: Size, b: Size, page_size: PowerOfTwo) {
  claim ((a ^ b) < page_size) == (page_of(a, page_size) == page_of(b, page_size))

  prove ((a ^ b) < page_size) == ((a & ~(page_size - 1)) == (b & ~(page_size - 1))) by bits
}
