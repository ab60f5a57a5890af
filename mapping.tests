test "a sector follows its page's copy" {
  var map = SectorMap(2, 4)
  expect map.bind(1, 0) == 4
  expect map.relocate(0, 3)
  expect map.page_of(1) == 3 and map.page_of(0) is none
  expect map.live_pages() == [3]
}

test "a copy of an overwritten or trimmed page is ignored" {
  var map = SectorMap(2, 6)
  _ = map.bind(0, 0)
  _ = map.bind(1, 1)
  expect map.bind(0, 2) == 0 and map.page_of(1) == 1
  map.unbind_all(1, 1)
  expect not map.relocate(0, 4) and not map.relocate(1, 5)
  expect map.page_of(0) == 2 and map.page_of(1) is none
  expect map.live_pages() == [2]
}

fn SectorMap.live_pages(self) -> List<u32> {
  var found = List.filled(@sectors.size, u32(0))
  count = @find_live(0, u32(found.size), edit found)
  found.truncate(count)
  found
}
