// Fills one dense block with the live pages of other blocks, a few pages at a time, so that reads
// and writes can come in between.
//
// Three full fast blocks fill it exactly. If overwrites have thinned them, it goes on to the next
// ones in line. Compacting is the same job, with dense blocks as the sources.

import ./chip { Mode }
import ./store { Store }

pub type Fold {
  pub readonly source_mode: Mode,
  pub readonly target: u32,
  // The blocks that have been taken so far. They're in no queue, so nothing can erase them.
  pub readonly sources: List<u32> = [],
  // The pages of the last source that haven't been looked at yet.
  next_page: u32 = 0,
  end_page: u32 = 0,
  // The page that each of the target's pages was copied from.
  originals: List<u32> = [],
  // The number of those that came from each source.
  shares: List<Int> = [],
}

pub fn Fold.start(edit store: Store, source_mode: Mode) -> Fold {
  Fold { source_mode, target: store.open_target(source_mode) }
}

// Copies at most that many pages. Returns true if that completed the fold, which must then be
// dropped.
pub fn Fold.step(edit self, edit store: Store, most: Int = 1) -> Bool {
  // Until the copy is complete, no read is sent to it and no source is let go.
  claim if not result {
    Store.switch_to_copies never called and Store.return_source never called
  }

  var left = min(most, store.chip.room(@target))
  while left > 0 and (@next_page < @end_page or @take_source(edit store)) {
    left -= @copy_from_source(edit store, left)
  }

  if left == 0 and store.chip.room(@target) > 0 { return false }
  @finish(edit store)
  true
}

// Returns false if there are no more.
fn Fold.take_source(edit self, edit store: Store) -> Bool {
  source = store.take_source(@source_mode) else return false
  @sources.push(source)
  @shares.push(0)
  @next_page = store.chip.first_page(source)
  @end_page = store.chip.end_page(source)
  true
}

// Copies at most that many of the last source's live pages, and returns how many it did.
fn Fold.copy_from_source(edit self, edit store: Store, most: Int) -> Int {
  (start, wanted) = (@originals.size, min(most, @end_page - @next_page))
  @originals.grow_by(wanted, 0)
  count = store.map.find_live(@next_page, @end_page, edit @originals[start..])
  @originals.truncate(start + count)
  @next_page = if count < wanted { @end_page } else { @originals[start + count - 1] + 1 }
  @shares[@shares.size - 1] += count
  store.copy_pages(@sources[@sources.size - 1], @originals[start..], @target, @next_page)
  count
}

fn Fold.finish(self, edit store: Store) {
  var start = 0
  for at, source in @sources {
    first_copy = store.chip.first_page(@target) + u32(start)
    store.switch_to_copies(source, @originals[start..][..@shares[at]], @target, first_copy)
    start += @shares[at]
  }

  for source in @sources { store.return_source(source) }
  store.close_target(@target)
}
