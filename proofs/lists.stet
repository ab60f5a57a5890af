// Words that several modules' claims use about lists.

// One of the equal pieces that some bytes are cut into.
pub spec fn piece(bytes: [u8], number: Int, size: Int) -> [u8] {
  start = number * size
  if 0 <= start <= start + size <= bytes.size { bytes[start..start + size] } else { [] }
}

// A list with one value in a range of its items.
pub spec fn with_range<T: Exact>(items: [T], first: Int, count: Int, value: T) -> [T] {
  require 0 <= first, 0 <= count, first + count <= items.size
  decreases count

  claim result.size == items.size
  claim every at, item in result {
    identical(item, if first <= at < first + count { value } else { items[at] })
  }

  if count == 0 { return items }
  with_range(items, first, count - 1, value).with_item_at(first + count - 1, value)
}

// No page is in a list twice, apart from the blank one.
pub spec fn are_distinct(pages: [u32], blank: Int) -> Bool {
  every at in 0..pages.size {
    every earlier in 0..at { pages[at] == blank or pages[at] != pages[earlier] }
  }
}

// The page of a sector's last write in a list of them, or else the page that it had before.
pub spec fn last_page(sectors: [u32], pages: [u32], sector: Int, before: u32) -> u32 {
  require sectors.size == pages.size
  decreases sectors.size

  claim every at in 0..sectors.size {
    if sectors[at] == sector and every later in at + 1..sectors.size { sectors[later] != sector } {
      result == pages[at]
    }
  }

  claim if every other in sectors { other != sector } {
    result == before
  } else {
    any at in 0..sectors.size { sectors[at] == sector and pages[at] == result }
  }

  last = sectors.size - 1
  if last < 0 { return before }
  if sectors[last] == sector {
    pages[last]
  } else {
    last_page(sectors[..last], pages[..last], sector, before)
  }
}

// The page that a sector had before matters just if it has no write in the list.
pub proof fn last_page_is_latest(sectors: [u32], pages: [u32], sector: u32, before: u32) {
  require sectors.size == pages.size

  claim last_page(sectors, pages, sector, before)
    == if sectors.has(sector) { last_page(sectors, pages, sector, 0) } else { before }

  last = sectors.size - 1
  if last >= 0 {
    last_page_is_latest(sectors[..last], pages[..last], sector, before)
  }
}

// What it does to a sector's last page, if the writes from `start` on are of sectors in a row.
pub proof fn last_page_after_run(
  sectors: [u32],
  pages: [u32],
  start: Int,
  first: Int,
  sector: Int,
  before: u32,
) {
  require sectors.size == pages.size, 0 <= start <= sectors.size
  require every at in start..sectors.size { sectors[at] == first + at - start }
  decreases sectors.size

  claim last_page(sectors, pages, sector, before)
    == if first <= sector < first + sectors.size - start {
      pages[start + sector - first]
    } else {
      last_page(sectors[..start], pages[..start], sector, before)
    }

  last = sectors.size - 1
  if last >= start {
    last_page_after_run(sectors[..last], pages[..last], start, first, sector, before)
  }
}

// Some sectors' contents, once `count` of them have been given the first pieces of the bytes.
pub spec fn with_pieces(
  sectors: [List<u8>],
  first: Int,
  count: Int,
  bytes: [u8],
  size: Int,
) -> [List<u8>] {
  claim result.size == sectors.size
  claim count > 0 or result == sectors

  range_list(0, sectors.size).map(sector => {
    if first <= sector < first + count {
      piece(bytes, sector - first, size)
    } else {
      sectors[sector]
    }
  })
}

pub proof fn one_piece_is_enough(sectors: [List<u8>], first: Int, bytes: [u8], size: Int) {
  require 0 <= size <= bytes.size

  claim with_pieces(sectors, first, 1, bytes[..size], size)
    == with_pieces(sectors, first, 1, bytes, size)
}

// A write can be done in two parts.
pub proof fn pieces_add_up(
  sectors: [List<u8>],
  first: Int,
  done: Int,
  more: Int,
  bytes: [u8],
  size: Int,
) {
  require done >= 0, more >= 0, size >= 0, done * size <= bytes.size

  (so_far, rest) = (with_pieces(sectors, first, done, bytes, size), bytes[done * size..])
  claim with_pieces(so_far, first + done, more, rest, size)
    == with_pieces(sectors, first, done + more, bytes, size)
}
