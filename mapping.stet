// Which page holds each sector, and which sector each page holds.

// How many pages ahead a search for live ones asks for their sectors' entries.
const lookahead = 128

// `sectors` has the sector that each page was last written for. It isn't cleared when the page
// dies, which would cost a cache miss, so a page is live just if that sector still points to it.
// A sector with no data points to the chip's blank page, which is the one after its last.
pub type SectorMap { pages: List<u32>, sectors: List<u32> }
  claim @pages.size <= 0xffff_ffff and @sectors.size <= 0xffff_ffff

// The two tables agree, so no two sectors share a page.
pub spec fn SectorMap.is_consistent(self) -> Bool {
  every sector, page in @pages {
    page == @sectors.size or (page < @sectors.size and @sectors[page] == sector)
  }
}

pub fn SectorMap.new(sector_count: u32, page_count: u32) -> SectorMap {
  claim every sector in 0..sector_count { result.page_of(sector) is none }
  claim result.is_consistent()

  SectorMap {
    pages: List.filled(sector_count, page_count),
    sectors: List.filled(page_count, u32(0)),
  }
}

pub fn SectorMap.sector_count(self) -> Size { @pages.size }

// The page that has a sector's newest data, if it has any.
pub fn SectorMap.page_of(self, sector: Size) -> u32? {
  require sector < @pages.size

  page = @pages[sector]
  if page == @sectors.size { none } else { page }
}

// The page to read for a sector, which is the blank one if it has no data.
pub fn SectorMap.page_to_read(self, sector: Size) -> u32 { @pages[sector] }

pub fn SectorMap.pages_to_read(self, first: Int, count: Int) -> [u32] { @pages[first..][..count] }

// Asks for the entries of a few sectors in a row.
pub inline fn SectorMap.prefetch(self, first: u32, count: Int) {
  @pages.prefetch(first)
  if count > 1 { @pages.prefetch(first + count - 1) }
}

// Whether a page has the newest data of some sector.
pub fn SectorMap.is_live(self, page: u32) -> Bool { @pages[@sectors[page]] == page }

// Fills `found` with the first live pages from `first` up to `end`, and returns how many it found.
pub fn SectorMap.find_live(self, first: u32, end: u32, edit found: [u32]) -> Size {
  (pages, sectors) = (@pages[..], @sectors[..end])
  for sector in sectors[first..].first_items(lookahead) { pages.prefetch(sector) }
  var count: Size = 0
  for page in first..end {
    if count >= found.size { break }
    if sectors.get(Int(page) + lookahead) is some(sector) { pages.prefetch(sector) }
    found[count] = page
    count += Int(pages[sectors[page]] == page)
  }

  count
}

// Points a sector at a newly written page, and returns the page that it had.
pub fn SectorMap.bind(edit self, sector: u32, page: u32) -> u32? {
  require sector < @pages.size, page < @sectors.size

  claim result == (old self).page_of(sector)
  claim @page_of(sector) == page
  claim if (old self).is_consistent() and not (old self).is_live(page) { @is_consistent() }
  claim only_changed(old self, self, sector)

  replaced = @page_of(sector)
  @pages[sector] = page
  @sectors[page] = sector
  replaced
}

// Forgets some sectors' data.
pub fn SectorMap.unbind_all(edit self, first: Int, count: Int) {
  require first >= 0, count >= 0, first + count <= @pages.size

  claim @pages.size == old @pages.size
  claim every sector in 0..@pages.size {
    @page_of(sector)
      == if first <= sector < first + count { none } else { (old self).page_of(sector) }
  }

  claim if (old self).is_consistent() { @is_consistent() }

  @pages[first..first + count].fill(u32(@sectors.size))
}

// Points some sectors in a row at newly written pages in a row.
pub simd fn SectorMap.bind_all(edit self, first: u32, count: u32, first_page: u32) {
  require Int(first) + count <= @pages.size, Int(first_page) + count <= @sectors.size

  claim @pages.size == old @pages.size
  claim every sector in 0..@pages.size {
    if first <= sector < first + count {
      @page_of(sector) is some(page) and page == first_page + sector - first
    } else {
      @page_of(sector) == (old self).page_of(sector)
    }
  }

  spec were_free = every page in first_page..first_page + count { not (old self).is_live(page) }
  claim if (old self).is_consistent() and were_free { @is_consistent() }

  count_from(first_page, edit @pages[first..][..count])
  count_from(first, edit @sectors[first_page..][..count])
}

inline fn count_from(first: u32, edit numbers: [u32]) {
  require first + numbers.size <= 0xffff_ffff

  claim every at, number in numbers { number == first + at }

  for at in 0..numbers.size { numbers[at] = first + u32(at) }
}

// Switches from a page to its copy, and returns true, unless the page's sector has been overwritten
// or trimmed since.
pub fn SectorMap.relocate(edit self, from: u32, to: u32) -> Bool {
  require from < @sectors.size, to < @sectors.size

  claim result == (old self).is_live(from)
  claim @pages.size == old @pages.size
  claim if (old self).is_consistent() and not (old self).is_live(to) { @is_consistent() }

  // Only a sector whose newest data is still in the copied page moves.
  claim every sector in 0..u32(@pages.size) {
    if (old self).page_of(sector) == from {
      @page_of(sector) == to or not (old self).is_consistent()
    } else {
      @page_of(sector) == (old self).page_of(sector)
    }
  }

  sector = @sectors[from]
  if @pages[sector] != from { return false }
  @sectors[to] = sector
  @pages[sector] = to
  true
}

// Switches from some pages to their copies, which are in a row. Returns how many were still live.
pub fn SectorMap.relocate_all(edit self, originals: [u32], first_copy: u32) -> Int {
  var moved = 0
  for at, from in originals { moved += Int(@relocate(from, u32(first_copy + at))) }
  moved
}

spec fn only_changed(before: SectorMap, after: SectorMap, sector: u32) -> Bool {
  after.pages.size == before.pages.size
    and after.sectors.size == before.sectors.size
    and every other, page in before.pages { other == sector or after.pages[other] == page }
}
