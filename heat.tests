type Sector = u32 where it < 6
type Window = u32 where it < 8

test "a write is hot just if its sector is among the last few" (
  window: Window,
  sectors: List<Sector>,
) {
  // The larger drive uses the hash table, whose times wrap at 2^32.
  var heat = Heat(u32(each(6, 100)), window)
  heat.now = each(0, (1 << 32) - 5)
  for at, sector in sectors {
    expect (heat.note_write(sector) == :hot) == sectors[..at].last_items(window).has(sector)
  }
}

test "data has cooled just when rewriting it would no longer be hot" {
  var heat = Heat(2, 3)
  _ = heat.note_write(0)
  written_at = heat.now
  for _ in 0..each(0..6) { _ = heat.note_write(1) }
  has_cooled = heat.has_cooled(written_at)
  expect (heat.note_write(0) == :cold) == has_cooled
}
