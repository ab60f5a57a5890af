// Which page holds each sector, and which sector each page holds.

// Stands for no page or no sector. An optional would double the size of both tables.
const nothing: u32 = 0xffff_ffff

pub type SectorMap { pages: List<u32>, sectors: List<u32> }
  claim @pages.size <= nothing and @sectors.size <= nothing
  // The two tables agree, so no two sectors ever share a page.
  claim every sector, page in @pages {
    page == nothing or (page < @sectors.size and @sectors[page] == sector)
  }
  claim every page, sector in @sectors {
    sector == nothing or (sector < @pages.size and @pages[sector] == page)
  }

pub fn SectorMap.new(sector_count: u32, page_count: u32) -> SectorMap {
  claim every sector in 0..sector_count { result.page_of(sector) is none }

  SectorMap { pages: List.filled(sector_count, nothing), sectors: List.filled(page_count, nothing) }
}

pub fn SectorMap.sector_count(self) -> Size { @pages.size }

// The page that has a sector's newest data, if it has any.
pub fn SectorMap.page_of(self, sector: u32) -> u32? {
  require sector < @pages.size

  page = @pages[sector]
  if page == nothing { none } else { page }
}

// Whether a page has the newest data of some sector.
pub fn SectorMap.is_live(self, page: u32) -> Bool { @sectors[page] != nothing }

// Points a sector at a newly written page, and returns the page that it had.
pub fn SectorMap.bind(edit self, sector: u32, page: u32) -> u32? {
  require sector < @pages.size, page < @sectors.size, not @is_live(page)

  claim result == (old self).page_of(sector)
  claim @page_of(sector) == page
  claim only_changed(old self, self, sector)

  replaced = @unbind(sector)
  @pages[sector] = page
  @sectors[page] = sector
  replaced
}

// Forgets a sector's data, and returns the page that it had.
pub fn SectorMap.unbind(edit self, sector: u32) -> u32? {
  require sector < @pages.size

  claim result == (old self).page_of(sector)
  claim @page_of(sector) is none
  claim only_changed(old self, self, sector)

  page = try @page_of(sector)
  @pages[sector] = nothing
  @sectors[page] = nothing
  page
}

// Switches from a page to its copy, and returns true, unless the page's sector has been overwritten
// or trimmed since.
pub fn SectorMap.relocate(edit self, from: u32, to: u32) -> Bool {
  require from < @sectors.size, to < @sectors.size, not @is_live(to)

  claim result == (old self).is_live(from)
  claim @pages.size == old @pages.size

  // Only a sector whose newest data is still in the copied page moves.
  claim every sector in 0..u32(@pages.size) {
    if (old self).page_of(sector) == from {
      @page_of(sector) == to
    } else {
      @page_of(sector) == (old self).page_of(sector)
    }
  }

  sector = @sectors[from]
  if sector == nothing { return false }
  @sectors[from] = nothing
  @sectors[to] = sector
  @pages[sector] = to
  true
}

spec fn only_changed(before: SectorMap, after: SectorMap, sector: u32) -> Bool {
  after.pages.size == before.pages.size
    and after.sectors.size == before.sectors.size
    and every other, page in before.pages { other == sector or after.pages[other] == page }
}
