// Fills one dense block with the live pages of other blocks, a page at a time, so that reads and
// writes can come in between.
//
// Three full fast blocks fill it exactly. If overwrites have thinned them, it goes on to the next
// ones in line. Compacting is the same job, with dense blocks as the sources.

import ./chip { Mode }
import ./store { Store }

pub type Fold {
  pub readonly source_mode: Mode,
  pub readonly target: u32,
  // The blocks that have been taken so far. They're in no queue, so nothing can erase them.
  pub readonly sources: List<u32> = [],
  // The pages of the last source that haven't been looked at yet.
  next_page: u32 = 0,
  end_page: u32 = 0,
  // The page that each of the target's pages was copied from.
  originals: List<u32> = [],
}

pub fn Fold.start(edit store: Store, source_mode: Mode) -> Fold {
  Fold { source_mode, target: store.open(:dense) }
}

// Copies at most one page. Returns true if that completed the fold, which must then be dropped.
pub fn Fold.step(edit self, edit store: Store) -> Bool {
  // Until the copy is complete, no read is sent to it and no source is let go.
  claim if not result {
    Store.switch_to_copy never called and Store.return_source never called
  }

  if @next_live_page(edit store) is some(page) {
    store.copy_page(page, @target)
    @originals.push(page)
    if store.chip.room(@target) > 0 { return false }
  }

  @finish(edit store)
  true
}

fn Fold.next_live_page(edit self, edit store: Store) -> u32? {
  loop {
    while @next_page < @end_page {
      page = @next_page
      @next_page += 1
      if store.map.is_live(page) { return page }
    }

    source = try store.take_source(@source_mode)
    @sources.push(source)
    @next_page = store.chip.first_page(source)
    @end_page = store.chip.end_page(source)
  }
}

fn Fold.finish(self, edit store: Store) {
  first_copy = store.chip.first_page(@target)
  for at, original in @originals { store.switch_to_copy(original, first_copy + u32(at)) }
  for source in @sources { store.return_source(source) }
  store.close(@target)
}
