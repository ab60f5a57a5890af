// Which page holds each sector, and which sector each page holds.

import ./proofs/lists { are_distinct, last_page, with_range }

// How many pages ahead a search for live ones asks for their sectors' entries.
const lookahead = 128

// `sectors` has the sector that each page was last written for. It isn't cleared when the page
// dies, which would cost a cache miss, so a page is live just if that sector still points to it.
// A sector with no data points to the chip's blank page, which is the one after its last.
pub type SectorMap { pages: List<u32>, sectors: List<u32> }
  claim @pages.size <= 0xffff_ffff and @sectors.size <= 0xffff_ffff
  claim @sectors.all(sector => sector < @pages.size)
  // The two tables agree, so no two sectors share a page.
  claim every sector, page in @pages {
    page == @sectors.size or (page < @sectors.size and @sectors[page] == sector)
  }

// Each sector's page.
pub spec fn SectorMap.entries(self) -> [u32] { @pages }
pub spec fn SectorMap.blank_page(self) -> Int { @sectors.size }

// Whether a page has the newest data of some sector.
pub spec fn SectorMap.is_live(self, page: Int) -> Bool {
  0 <= page < @sectors.size and @pages[@sectors[page]] == page
}

// The number of sectors that have a page.
pub spec fn SectorMap.used(self) -> Int { @pages.count(page => page != @sectors.size) }

pub fn SectorMap.new(sector_count: u32, page_count: u32) -> SectorMap {
  require sector_count > 0

  claim result.entries().size == sector_count and result.blank_page() == page_count
  claim every page in result.entries() { page == page_count }

  SectorMap {
    pages: List.filled(sector_count, page_count),
    sectors: List.filled(page_count, u32(0)),
  }
}

pub fn SectorMap.sector_count(self) -> Size { @pages.size }

// The page that has a sector's newest data, if it has any.
pub fn SectorMap.page_of(self, sector: Size) -> u32? {
  require sector < @pages.size

  page = @pages[sector]
  if page == @sectors.size { none } else { page }
}

// The page to read for a sector, which is the blank one if it has no data.
pub fn SectorMap.page_to_read(self, sector: Size) -> u32 { @pages[sector] }

pub fn SectorMap.pages_to_read(self, first: Int, count: Int) -> [u32] { @pages[first..][..count] }

// Asks for the entries of a few sectors in a row.
pub inline fn SectorMap.prefetch(self, first: u32, count: Int) {
  proved require first + count <= @pages.size

  @pages.prefetch(first)
  if count > 1 { @pages.prefetch(first + count - 1) }
}

// Fills `found` with the first live pages from `first` up to `end`, and returns how many it found.
pub fn SectorMap.find_live(self, first: u32, end: u32, edit found: [u32]) -> Size {
  claim result <= found.size and found[..result].all_distinct(page => page)
  claim every at in 0..result {
    first + at <= found[at] <= found[result - 1] < end and @is_live(found[at])
  }

  claim every page in first..end {
    not @is_live(page)
      or found[..result].has(page)
      or (result == found.size and found.all(other => other < page))
  }

  (pages, sectors) = (@pages[..], @sectors[..end])
  for sector in sectors[first..].first_items(lookahead) { pages.prefetch(sector) }
  var count: Size = 0
  for page in first..end {
    invariant count <= found.size
      and first + count <= page
      and found[..count].all_distinct(other => other)
    invariant every at in 0..count {
      first + at <= found[at] <= found[count - 1] < page and @is_live(found[at])
    }

    invariant every seen in first..page { not @is_live(seen) or found[..count].has(seen) }

    if count >= found.size { break }
    if sectors.get(Int(page) + lookahead) is some(sector) { pages.prefetch(sector) }
    found[count] = page
    count += Int(pages[sectors[page]] == page)
  }

  count
}

// Points a sector at a newly written page, and returns the page that it had, or the blank one.
pub fn SectorMap.bind(edit self, sector: u32, page: u32) -> u32 {
  require sector < @pages.size, page < @sectors.size
  proved require not @is_live(page)

  claim result == old @pages[sector] and @pages == (old @pages).with_item_at(sector, page)
  claim every other: u32 {
    @is_live(other) == (other == page or ((old self).is_live(other) and other != result))
  }

  @sectors[page] = sector
  replace(edit @pages[sector], page)
}

// Binds each of some sectors in turn, and notes the pages that they had.
pub inline fn SectorMap.bind_each(edit self, sectors: [u32], pages: [u32], edit replaced: [u32]) {
  proved require pages.size == sectors.size and replaced.size == sectors.size
  proved require sectors.all(sector => sector < @pages.size) and pages.all_distinct(page => page)
  proved require pages.all(page => page < @sectors.size and not @is_live(page))

  claim @has_bound(old self, sectors, pages, replaced)

  for at, sector in sectors {
    invariant @has_bound(old self, sectors[..at], pages[..at], replaced[..at])

    replaced[at] = @bind(sector, pages[at])
  }
}

// Each sector has the last page that it was given, and each page that it had before is replaced
// once.
pub spec fn SectorMap.has_bound(
  self,
  before: SectorMap,
  sectors: [u32],
  pages: [u32],
  replaced: [u32],
) -> Bool {
  pages.size == sectors.size
    and @pages.size == before.pages.size
    and @sectors.size == before.sectors.size
    and (every sector, page in @pages {
      page == last_page(sectors, pages, sector, before.pages[sector])
    })
    and are_distinct(replaced, @sectors.size)
    and (every page in replaced {
      page == @sectors.size or before.is_live(page) or pages.has(page)
    })
    and (every page: u32 {
      @is_live(page) == ((before.is_live(page) or pages.has(page)) and not replaced.has(page))
    })
    and @used() == before.used() + replaced.size - replaced.count(page => page != @sectors.size)
}

// Forgets some sectors' data.
pub fn SectorMap.unbind_all(edit self, first: Int, count: Int) {
  require first >= 0, count >= 0, first + count <= @pages.size

  spec replaced = (old @pages)[first..first + count]
  claim @pages == with_range(old @pages, first, count, u32(old @sectors.size))
  claim every page: u32 {
    @is_live(page) == ((old self).is_live(page) and not replaced.has(page))
  }

  claim @used() == (old self).used() - replaced.count(page => page != @sectors.size)

  @pages[first..first + count].fill(u32(@sectors.size))
}

// Points some sectors in a row at newly written pages in a row.
pub simd fn SectorMap.bind_all(edit self, first: u32, count: u32, first_page: u32) {
  require Int(first) + count <= @pages.size, Int(first_page) + count <= @sectors.size
  proved require every page in first_page..first_page + count { not @is_live(page) }

  spec replaced = (old @pages)[first..first + count]
  claim every sector, page in @pages {
    page
      == if first <= sector < first + count {
        first_page + sector - first
      } else {
        (old @pages)[sector]
      }
  }

  claim every page: u32 {
    @is_live(page)
      == (first_page <= page < first_page + count
        or ((old self).is_live(page) and not replaced.has(page)))
  }

  claim @used() == (old self).used() + count - replaced.count(page => page != @sectors.size)

  count_from(first_page, edit @pages[first..][..count])
  count_from(first, edit @sectors[first_page..][..count])
}

inline fn count_from(first: u32, edit numbers: [u32]) {
  require first + numbers.size <= 0xffff_ffff

  claim every at, number in numbers { number == first + at }

  for at in 0..numbers.size { numbers[at] = first + u32(at) }
}

// Switches from a page to its copy, and returns true, unless the page's sector has been overwritten
// or trimmed since.
fn SectorMap.relocate(edit self, from: u32, to: u32) -> Bool {
  require from < @sectors.size, to < @sectors.size
  proved require not @is_live(to)

  claim result == (old self).is_live(from) and @used() == (old self).used()

  // Only a sector whose newest data is still in the copied page moves, and it always does.
  claim every sector, page in old @pages {
    @pages[sector] == if page == from { to } else { page }
  }

  claim every page: u32 {
    @is_live(page) == if page == to { result } else { page != from and (old self).is_live(page) }
  }

  sector = @sectors[from]
  if @pages[sector] != from { return false }
  @sectors[to] = sector
  @pages[sector] = to
  true
}

// Switches from some pages to their copies, which are in a row. Returns how many were still live.
pub fn SectorMap.relocate_all(edit self, originals: [u32], first_copy: u32) -> Int {
  proved require originals.all_distinct(page => page)
    and first_copy + originals.size <= @sectors.size
  proved require every at, page in originals {
    page < @sectors.size
      and not first_copy <= page < first_copy + originals.size
      and not @is_live(first_copy + at)
  }

  claim result == originals.count(page => (old self).is_live(page))
  claim @has_relocated(old self, originals, first_copy)

  var moved = 0
  for at, from in originals {
    invariant @has_relocated(old self, originals[..at], first_copy)

    moved += Int(@relocate(from, u32(first_copy + at)))
  }

  moved
}

// Each sector that had one of the originals has that page's copy, and no other has moved.
pub spec fn SectorMap.has_relocated(
  self,
  before: SectorMap,
  originals: [u32],
  first_copy: Int,
) -> Bool {
  @pages.size == before.pages.size
    and @sectors.size == before.sectors.size
    and @used() == before.used()
    and (every sector, page in before.pages {
      @pages[sector] == if originals.find(page) is some(at) { first_copy + at } else { page }
    })
    and (every at, page in originals { @is_live(first_copy + at) == before.is_live(page) })
    and every page: u32 {
      first_copy <= page < first_copy + originals.size
        or @is_live(page) == (before.is_live(page) and not originals.has(page))
    }
}
