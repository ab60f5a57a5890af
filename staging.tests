type Sector = u32 where it < 6

test "a sector's page is its latest since the last clearing" (before: u8, sectors: List<Sector>) {
  var staging = Staging()
  for at in 0..min(before, max_staged) { staging.push(u32(at % 6), 999, 1) }
  staging.clear()

  kept = sectors.first_items(max_staged)
  for page, sector in kept { staging.push(sector, u32(page), 1) }
  for sector in u32(0)..6 {
    expect staging.page_of(sector) == kept.find_last(sector).map(at => u32(at))
  }
}
