import ./store { small_store, value_of, write_block }

// Sectors 0 to 5 hold 1, in the fast blocks 0 to 2.
fn three_fast_blocks() -> Store {
  var store = small_store(8)
  for first in [u32(0), 2, 4] { write_block(edit store, :fast, [first, first + 1], 1) }
  store
}

fn block_of(store: Store, sector: u32) -> u32? {
  store.chip.block_of(try store.map.page_of(sector))
}

// Returns true if that completed the fold.
fn Fold.copy_a_page(edit self, edit store: Store) -> Bool { @step(edit store, 1, hot_blocks: 0) }

fn Fold.run(edit self, edit store: Store) {
  while not @copy_a_page(edit store) {}
}

test "three fast blocks fold into one, and are read until the last page is copied" {
  var store = three_fast_blocks()
  var fold = Fold.start(edit store, :fast)
  for _ in 0..5 {
    expect not fold.copy_a_page(edit store)
    expect store.ledger.stale_blocks() == 0
    for sector in u32(0)..6 {
      expect block_of(store, sector) == sector / 2 and value_of(edit store, sector) == 1
    }
  }

  expect fold.copy_a_page(edit store)
  expect store.ledger.stale_blocks() == 3 and store.ledger.fast_blocks == 0
  for sector in u32(0)..6 {
    expect block_of(store, sector) == fold.target and value_of(edit store, sector) == 1
  }
}

test "any sector that's overwritten or trimmed at any point of a fold stays that way" {
  var store = three_fast_blocks()
  var fold = Fold.start(edit store, :fast)
  for _ in 0..each(0..6) { expect not fold.copy_a_page(edit store) }

  changed = u32(each(0..6))
  is_trimmed = each(false, true)
  if is_trimmed { store.trim(changed, 1) } else { write_block(edit store, :dense, [changed], 2) }
  fold.run(edit store)

  expect store.ledger.stale_blocks() == 3
  for sector in u32(0)..6 {
    expect value_of(edit store, sector)
      == if sector != changed { 1 } else if is_trimmed { 0 } else { 2 }
  }
}

test "a source whose sectors are all overwritten is still kept until the fold ends" {
  var store = three_fast_blocks()
  var fold = Fold.start(edit store, :fast)
  expect not fold.copy_a_page(edit store)
  write_block(edit store, :dense, [0, 1], 2)
  expect store.ledger.stale_blocks() == 0
}

test "thinned blocks are topped up from the next, which keeps its turn for the rest" {
  var store = three_fast_blocks()
  fourth = write_block(edit store, :fast, [6, 7], 1)
  write_block(edit store, :fast, [8, 9], 1)
  store.trim(0, 1)
  var fold = Fold.start(edit store, :fast)
  fold.run(edit store)
  expect block_of(store, 6) == fold.target and block_of(store, 7) == fourth
  expect store.take_source(:cold) == fourth
}

test "hot blocks follow the cold ones as far as allowed, and what's left of one is still hot" {
  var store = small_store(8)
  for first in [u32(0), 2, 4] {
    block = store.open(:fast)
    for sector in [first, first + 1] { store.write(block, sector, [1]) }
    store.close_as_hot(block)
  }

  cold = write_block(edit store, :fast, [6], 1)
  (hot_blocks, copied, still_hot) = each((0, 1, 3), (2, 5, 1), (3, 6, 1))
  var fold = Fold.start(edit store, :fast)
  expect fold.step(edit store, 6, hot_blocks)
  expect fold.sources[0] == cold and fold.sources.size == 1 + hot_blocks
  expect store.chip.usage().fast_reads == copied
  expect store.ledger.hot_blocks() == still_hot and store.ledger.cold_blocks() == 0
}

test "compacting takes the emptiest dense blocks, and never a full one" {
  var store = small_store(8)
  write_block(edit store, :dense, [0, 1, 2, 3, 4, 5], 1)
  fuller = write_block(edit store, :dense, [6, 7, 8], 1)
  emptier = write_block(edit store, :dense, [9, 10], 1)
  var fold = Fold.start(edit store, :dense)
  fold.run(edit store)
  expect fold.sources == [emptier, fuller] and store.ledger.stale_blocks() == 2
}
