fn Cells.holds(self, page: u32, value: u8) -> Bool {
  var bytes = List.filled(@size, u8(99))
  @read(page, edit bytes)
  bytes.all(byte => byte == value)
}

test "a copy keeps its bytes when the original's page is used again" {
  size = u32(each(1, 3, 4, 5, most_packed, most_packed + 1))
  var cells = Cells(3, size)
  cells.write(0, 1, List.filled(size, u8(1)))
  cells.copy_pages([0], 2)
  expect cells.holds(0, 1) and cells.holds(2, 1)
  cells.write(0, 1, List.filled(size, u8(2)))
  expect cells.holds(0, 2) and cells.holds(2, 1)
}

test "a discarded page's buffer is used again" {
  var cells = Cells(3, 100)
  cells.write(0, 1, [u8(200); 100])
  for value in u8(0)..10 {
    cells.write(1, 1, [value; 100])
    expect cells.holds(0, 200) and cells.holds(1, value)
    cells.discard([1])
  }
}
