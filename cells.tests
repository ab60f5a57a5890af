import random

fn Cells.holds(self, page: u32, value: u8) -> Bool {
  var bytes = List.filled(@size, u8(99))
  @read(page, edit bytes)
  bytes.all(byte => byte == value)
}

test "a copy keeps its bytes when the original's page is used again" {
  size = u32(each(1, 3, 4, 5, most_packed, most_packed + 1))
  var cells = Cells(3, size)
  cells.write(0, 1, List.filled(size, u8(1)))
  cells.copy_pages([0], 2)
  expect cells.holds(0, 1) and cells.holds(2, 1)
  cells.write(0, 1, List.filled(size, u8(2)))
  expect cells.holds(0, 2) and cells.holds(2, 1)
}

test "a discarded page's buffer is used again" {
  var cells = Cells(3, 100)
  cells.write(0, 1, [u8(200); 100])
  for value in u8(0)..10 {
    cells.write(1, 1, [value; 100])
    expect cells.holds(0, 200) and cells.holds(1, value)
    cells.discard([1])
  }
}

test "a write that's shared among cores fills scattered buffers, and no others" {
  (size, count) = each((least_shared, 1), (least_shared / 2, 3), (5000, 30))
  var cells = Cells(3 * count + 1, u32(size)), rng = random.new(1)
  (earlier, later) = (rng.bytes(2 * count * size), rng.bytes(count * size))
  cells.write(0, u32(2 * count), earlier)

  var pages = List.filled_by(2 * count, page => u32(page))
  rng.shuffle(edit pages)
  cells.discard(pages.split_off(count + 1))
  cells.write(u32(2 * count), u32(count), later)
  pages.append(List.filled_by(count, at => u32(2 * count + at)))

  var bytes = List.filled(pages.size * size, u8(0))
  cells.read_all(pages, edit bytes)
  written = earlier + later
  for at, page in pages { expect bytes.chunk(at, size) == written.chunk(page, size) }
}
