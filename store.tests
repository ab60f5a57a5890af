// A store whose sectors are one byte, and whose blocks hold two of them, or six if they're dense.
pub fn small_store(blocks: u8) -> Store {
  require blocks > 0

  Store(Geometry { blocks, fast_pages: 2, sector_size: 1 }, Timing {}, 32)
}

// Writes one value to some sectors, in a new block that's then closed.
pub fn write_block(edit store: Store, mode: Mode, sectors: [u32], value: u8) -> ignorable u32 {
  block = store.open(mode)
  for sector in sectors { store.write(block, sector, [value]) }
  store.close(block)
  block
}

pub fn value_of(edit store: Store, sector: u32) -> u8 {
  var bytes = [u8(99)]
  store.read(sector, edit bytes)
  bytes[0]
}

test "a block goes stale when its last live sector is overwritten or trimmed" {
  var store = small_store(3)
  mode = each(Mode.all)
  write_block(edit store, mode, [0, 1], 7)
  write_block(edit store, :dense, [0], 8)
  expect store.used == 2 and store.ledger.stale_blocks() == 0
  expect store.ledger.fast_blocks == Int(mode is :fast)
    and store.ledger.cold_blocks() == store.ledger.fast_blocks
  store.trim(1, 1)
  store.trim(1, 1)
  expect store.used == 1 and store.ledger.stale_blocks() == 1 and store.ledger.fast_blocks == 0
  expect value_of(edit store, 0) == 8 and value_of(edit store, 1) == 0
}

test "an open block isn't freed, even if nothing in it is live" {
  var store = small_store(1)
  block = store.open(:fast)
  store.write(block, 0, [1])
  store.trim(0, 1)
  expect store.ledger.stale_blocks() == 0
  store.close(block)
  expect store.ledger.stale_blocks() == 1
}

test "a stale block is erased on demand, and can change its mode" {
  var store = small_store(2)
  first = write_block(edit store, :fast, [0], 1)
  write_block(edit store, :fast, [0], 2)
  expect write_block(edit store, :dense, [1, 2, 3, 4, 5, 6], 3) == first
  expect store.chip.usage().erases == 1
}

test "the counts with staged writes are those that settling them gives" {
  var store = small_store(5)
  write_block(edit store, :fast, [0, 1], 1)
  write_block(edit store, :dense, [2, 3], 1)
  open = store.open(:dense)

  // Sector 4 has no data yet. A sector that's staged twice only takes one page from its old block.
  for _ in 0..4 { _ = store.stage(open, u32(each(0..5)), 1, [2]) }
  (counts, fast_blocks) = (store.counts(), store.fast_blocks_with_staged())
  store.settle()
  expect counts == store.counts() and fast_blocks == store.ledger.fast_blocks
}
