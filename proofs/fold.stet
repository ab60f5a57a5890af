// How near a fold brings a drive that has no spare block to having one.
//
// A compaction empties one block and part of a second, which the next compaction starts with. So
// the emptiest block has fewer live pages after each, until one empties two blocks. The *shortfall*
// is the most live pages that the emptiest block can have.

part of fold

pub spec fn gain_of(store: Store) -> Int { sure_gain(store.chip.geometry, store.contents.size) }

pub spec fn worst_shortfall(store: Store) -> Int {
  store.chip.geometry.pages_when_dense() - gain_of(store)
}

// This is for when no fold is under way.
pub spec fn shortfall_of(store: Store) -> Int {
  if store.ledger.fast_blocks > 0 { return worst_shortfall(store) }
  min(store.ledger.fewest_dense(), worst_shortfall(store))
}

// The shortfall once this fold has ended, unless a block is spare by then.
pub spec fn Fold.shortfall(self, store: Store) -> Int {
  (ledger, fast_pages, worst) =
    (store.ledger, store.chip.geometry.fast_pages, worst_shortfall(store))
  (taken, load) = (@sources.size, @copied() + store.left_to_copy())

  // Two fast blocks make a spare one, and the last one makes a dense block that's mostly empty.
  if @source_mode is :fast {
    has_enough = @supply(store) >= 2 or (@supply(store) == 1 and ledger.fast_blocks <= 1)
    fits = taken > 2 or load <= taken * fast_pages
    return if has_enough and fits { fast_pages } else { worst }
  }

  if ledger.fast_blocks > 0 or ledger.count_of(:dense) + taken < store.chip.geometry.blocks - 2 {
    return worst
  }

  if taken > 2 { return 0 }
  to_come = if taken == 0 { shortfall_of(store) + worst } else if taken == 1 { worst } else { 0 }
  max(min(load + to_come - store.chip.geometry.pages_when_dense(), worst), 0)
}

pub spec fn shortfall_with(fold: Fold?, store: Store) -> Int {
  opaque

  claim Int(fold is none) <= result <= worst_shortfall(store)

  if fold is some(under_way) { under_way.shortfall(store) } else { shortfall_of(store) }
}

pub proof fn shortfall_gets_no_worse(fold: Fold?, store: Store, before: Store) {
  about shortfall_with(fold, store), shortfall_with(fold, before)

  claim if store.is_no_worse(before)
      and store.chip.geometry == before.chip.geometry
      and store.contents.size == before.contents.size {
    store.ledger.free_blocks() > before.ledger.free_blocks()
      or shortfall_with(fold, store) <= shortfall_with(fold, before)
  } by {
    // A fold of fast blocks has no fewer to take, and a compaction has no more to copy.
    if store.ledger.free_blocks() <= before.ledger.free_blocks() {
      prove worst_shortfall(store) == worst_shortfall(before)
      prove shortfall_of(store) <= shortfall_of(before)
      if fold is some(under_way) {
        prove store.foldable(:fast) == store.ledger.count_of(:cold)
        prove before.foldable(:fast) == before.ledger.count_of(:cold)
        prove under_way.shortfall(store) <= under_way.shortfall(before) by {
          cases under_way.source_mode
        }
      }

      unfold shortfall_with(fold, store)
      unfold shortfall_with(fold, before)
    }
  }
}

// There are enough blocks of that kind in line for a new fold to lower the shortfall.
pub spec fn is_sure_to_gain(store: Store, mode: Mode) -> Bool {
  fast = store.ledger.fast_blocks
  if mode is :fast { return fast > 0 and store.foldable(:fast) >= min(fast, 2) }
  fast == 0 and store.ledger.count_of(:dense) >= store.chip.geometry.blocks - 2
}

pub spec fn Fold.copied(self) -> Int { @originals.size }

pub spec fn capacity_fits(store: Store) -> Bool {
  fits_on_chip(store.chip.geometry, store.contents.size)
}

proof fn some_block_is_worth_compacting(store: Store) {
  require store.is_settled()

  (ledger, choices) = (store.ledger, store.chip.geometry.blocks - 3)
  claim if capacity_fits(store) and ledger.count_of(:dense) >= choices {
    ledger.fewest_dense() <= worst_shortfall(store) and store.foldable(:dense) > 0
  }

  if capacity_fits(store) {
    ledger.emptiest_is_at_most_average()
    prove ledger.live_pages() <= store.contents.size
  }
}

// The target has room for just the pages that haven't been copied yet.
proof fn Fold.room_is_whats_left(self, store: Store) {
  require @is_under_way(store)

  claim @target < store.chip.geometry.blocks
  claim store.chip.room(@target) == store.chip.fills()[@target].room
  claim store.chip.fills()[@target].room == store.chip.geometry.pages_when_dense() - @copied()
}

proof fn Fold.next_pages_are_the_last_sources(self, store: Store) {
  require @is_under_way(store), @next_page < @end_page

  claim @sources.size > 0
  claim every page in @next_page..@end_page {
    page / (store.chip.geometry.pages_when_dense()) == @sources[@sources.size - 1]
  }
}

// Copying some more of the last source's pages keeps the originals in order.
proof fn Fold.stays_in_order(self, before: Fold, dense_pages: Int) {
  (last, start) = (before.sources.size - 1, before.copied())

  require before.is_in_order(dense_pages), last >= 0, @sources == before.sources
  require before.originals.is_prefix_of(@originals),
    @next_page >= before.next_page + @copied() - start
  require @ends == before.ends.with_item_at(last, before.ends[last] + @copied() - start)
  require every index in start..@copied() { @originals[index] / dense_pages == @sources[last] }

  claim @is_in_order(dense_pages)
}
