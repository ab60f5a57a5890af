// Fills one dense block with the live pages of other blocks, a few pages at a time, so that reads
// and writes can come in between.
//
// Three full fast blocks fill it exactly. If overwrites have thinned them, it goes on to the next
// ones in line. Compacting is the same job, with dense blocks as the sources.

part proofs/fold

import ./chip { Mode }
import ./counters { count_up }
import ./ledger { Line }
import ./sizing { fits_on_chip, sure_gain }
import ./store { Folding, Store }

pub type Fold {
  pub readonly source_mode: Mode,
  pub readonly target: u32,
  // The blocks that have been taken so far. They're in no queue, so nothing can erase them.
  pub readonly sources: List<u32> = [],
  // The pages of the last source that haven't been looked at yet.
  next_page: u32 = 0,
  end_page: u32 = 0,
  // The page that each of the target's pages was copied from.
  originals: List<u32> = [],
  // For each source, the number of those that came from it or an earlier one.
  ends: List<Int> = [],
}

// The fold is the one that the store has under way, and none of its copies has taken over yet.
pub spec fn Fold.is_under_way(self, store: Store) -> Bool {
  store.folding == some(Folding {
    mode: @source_mode,
    target: @target,
    sources: @sources,
    next_page: @next_page,
    end_page: @end_page,
    originals: @originals,
    first_copy: store.chip.start_of(@target),
  }) and @is_in_order(store.chip.geometry.pages_when_dense())
}

// The originals are in the order of their sources, and no more have come from the first than have
// been looked at.
spec fn Fold.is_in_order(self, dense_pages: Int) -> Bool {
  dense_pages > 0
    and @ends.size == @sources.size
    and @start_of(@sources.size) == @originals.size
    and (every at, source in @sources {
      0 <= @start_of(at) <= @ends[at] <= @originals.size
        and every index in @start_of(at)..@ends[at] { @originals[index] / dense_pages == source }
    })
    and (@sources.size != 1 or @sources[0] * dense_pages + @originals.size <= @next_page)
}

spec fn Fold.start_of(self, source: Int) -> Int { @ends.get(source - 1) else 0 }

// The number of blocks that the fold has taken or could take.
pub spec fn Fold.supply(self, store: Store) -> Int { @sources.size + store.foldable(@source_mode) }

// The blocks that are in line for the fold, and the hot ones that might join them.
spec fn Fold.blocks_left(self, store: Store) -> Int {
  store.foldable(@source_mode) + store.ledger.count_of(:hot)
}

// The fold has got further, and has let go of no block.
spec fn Fold.has_gone_on(self, store: Store, before: Fold, old_store: Store) -> Bool {
  @is_under_way(store)
    and before.sources.is_prefix_of(@sources)
    and @supply(store) >= before.supply(old_store)
    and (@source_mode is :fast or @supply(store) == before.supply(old_store))
    and store.has_counts_of(old_store)
    and store.openings() == old_store.openings()
    and (store.has_lost_no_copy() or not old_store.has_lost_no_copy())
    and (not capacity_fits(store) or @shortfall(store) <= before.shortfall(old_store))
}

// The fold is over, and has freed a block. Given fast blocks, it has left fewer. Given dense ones
// and no overwrites, it has left fewer that have dead pages, or at most one.
pub spec fn Fold.has_ended(self, store: Store, old_store: Store) -> Bool {
  store.folding is none
    and store.openings() == old_store.openings()
    and store.ledger.free_blocks() > old_store.ledger.free_blocks()
    and store.ledger.fast_blocks <= old_store.ledger.fast_blocks
    and if @source_mode is :fast {
      @supply(old_store) == 0 or store.ledger.fast_blocks < old_store.ledger.fast_blocks
    } else {
      not old_store.has_lost_no_copy() or store.foldable(:dense) < max(@supply(old_store), 2)
    }
}

pub fn Fold.start(edit store: Store, source_mode: Mode) -> Fold {
  proved require store.is_settled() and store.folding is none and store.ledger.free_blocks() > 0

  claim result.is_under_way(store)
    and result.source_mode == source_mode
    and store.has_lost_no_copy()
  claim result.supply(store) == (old store).foldable(source_mode)
  claim store.openings() == (old store).openings()
    and store.ledger.fast_blocks == old store.ledger.fast_blocks
  claim store.ledger.free_blocks() == (old store).ledger.free_blocks() - 1
  claim result.copied() == 0
  claim if is_sure_to_gain(old store, source_mode) {
    result.shortfall(store) <= max(shortfall_of(old store) - gain_of(store), 0)
  }

  claim 0 <= store.time_since(old store) <= store.chip.timing.erase.micros()

  Fold { source_mode, target: store.open_target(source_mode) }
}

// Copies at most that many pages. Returns true if that completed the fold, which must then be
// dropped. A fold of fast blocks may take up to `hot_blocks` hot ones, once the cold ones run out.
pub fn Fold.step(edit self, edit store: Store, most: Int, hot_blocks: Int) -> Bool {
  proved require store.is_settled() and @is_under_way(store) and most > 0

  // Each sector keeps what was last written to it, even if that was after its page was copied.
  claim never panics except [count_up]
  claim store.contents == old store.contents

  // Until the copy is complete, no read is sent to it, and each source keeps all of its pages.
  claim if not result {
    identical(store.map, old store.map) and @has_gone_on(store, old self, old store)
  }

  claim if not result {
    every source in @sources {
      store.ledger.has(source, :source(@source_mode))
        and store.chip.fills()[source] == (old store).chip.fills()[source]
    }
  }

  claim if result { (old self).has_ended(store, old store) }
  claim result
    or (@copied() == (old self).copied() + most
      and @copied() < store.chip.geometry.pages_when_dense())
  claim if result and capacity_fits(store) {
    store.ledger.free_blocks() > 1 or shortfall_of(store) <= (old self).shortfall(old store)
  }

  claim result or most < store.chip.geometry.pages_when_dense()
  claim 0 <= store.time_since(old store) <= store.chip.timing.most_to_copy(most)
  claim terminates

  proof @room_is_whats_left(store)
  var left = min(most, store.chip.room(@target)), hot_left = hot_blocks
  spec room_at_end = store.chip.fills()[@target].room - left
  while left > 0 and (@next_page < @end_page or @take_source(edit store, edit hot_left)) {
    invariant @has_gone_on(store, old self, old store)
    invariant left >= 0 and store.chip.fills()[@target].room == left + room_at_end
    invariant 0 <= store.time_since(old store) <= store.chip.timing.most_to_copy(most - left)
    invariant every block, fill in store.chip.fills() {
      block == @target or fill == (old store).chip.fills()[block]
    }

    decreases (@blocks_left(store), max(@end_page - @next_page, 0))

    left -= @copy_from_source(edit store, left)
  }

  proof @room_is_whats_left(store)
  if left == 0 and store.chip.room(@target) > 0 { return false }
  @finish(edit store)
  true
}

// Returns false if there are no more.
fn Fold.take_source(edit self, edit store: Store, edit hot_left: Int) -> Bool {
  proved require store.is_settled() and @is_under_way(store) and @next_page >= @end_page

  claim @has_gone_on(store, old self, old store)
  claim @blocks_left(store) == @blocks_left(old store) - Int(result)
  claim if result {
    @next_page < @end_page
  } else {
    @next_page >= @end_page and store.foldable(@source_mode) == 0
  }

  line = @next_line(store, hot_left)
  proof some_block_is_worth_compacting(store)
  source = store.take_source(line) else return false
  if line is :hot { hot_left -= 1 }
  @sources.push(source)
  @ends.push(@originals.size)
  @next_page = store.chip.first_page(source)
  @end_page = store.chip.end_page(source)
  true
}

// The line that the next source comes from, if the fold may take that many more hot blocks.
fn Fold.next_line(self, store: Store, hot_left: Int) -> Line {
  claim result.mode == @source_mode and (result is not :hot or store.foldable(@source_mode) == 0)

  if @source_mode is :dense { return :dense }
  if store.ledger.cold_blocks() == 0 and hot_left > 0 { :hot } else { :cold }
}

// Copies at most that many of the last source's live pages, and returns how many it did.
fn Fold.copy_from_source(edit self, edit store: Store, most: Int) -> Int {
  proved require store.is_settled() and @is_under_way(store) and @next_page < @end_page
  proved require most > 0 and store.chip.has_room(@target, most)

  claim @has_gone_on(store, old self, old store) and @next_page > old @next_page
  claim @blocks_left(store) == @blocks_left(old store)
  claim 0 <= result <= most and store.chip.fills() == (old store).chip.fills_after(@target, result)
  claim 0 <= store.time_since(old store) <= store.chip.timing.most_to_copy(result)

  proof @next_pages_are_the_last_sources(store)
  (start, wanted) = (@originals.size, min(most, @end_page - @next_page))
  @originals.grow_by(wanted, 0)
  count = store.map.find_live(@next_page, @end_page, edit @originals[start..])
  @originals.truncate(start + count)
  @next_page = if count < wanted { @end_page } else { @originals[start + count - 1] + 1 }
  @ends[@ends.size - 1] += count
  store.copy_pages(@sources[@sources.size - 1], @originals[start..], @target, @next_page)

  // The new originals are the last source's, and were all counted as left to copy.
  proof {
    @stays_in_order(old self, store.chip.geometry.pages_when_dense())
    prove @is_under_way(store)
    prove @shortfall(store) <= (old self).shortfall(old store)
  }

  count
}

fn Fold.finish(self, edit store: Store) {
  proved require store.is_settled() and @is_under_way(store)

  // The copy is complete: the target is full, or there's nothing left to put in it.
  proved require @originals.size == store.chip.geometry.pages_when_dense()
    or (@next_page >= @end_page and store.foldable(@source_mode) == 0)

  claim @has_ended(store, old store)
  claim if capacity_fits(store) {
    store.ledger.free_blocks() > 1 or shortfall_of(store) <= @shortfall(old store)
  }

  proof some_block_is_worth_compacting(store)

  // The first source always fits, so only a later one can be left with live pages.
  prove @next_page >= @end_page or @sources.size >= 2

  spec whole = (old store).fold()
  var start = 0
  for at, source in @sources {
    invariant start == @start_of(at)
      and store.folding == some(Folding {
        ..whole,
        originals: @originals[start..],
        first_copy: whole.first_copy + start,
      })

    // Switching to the copies changes no block's role.
    invariant store.openings() == (old store).openings()
      and store.has_counts_of(old store)
      and store.has_sources_of(old store)
    invariant store.left_to_copy() <= (old store).left_to_copy()

    first_copy = store.chip.first_page(@target) + u32(start)
    store.switch_to_copies(source, @originals[start..@ends[at]], @target, first_copy)
    start = @ends[at]
  }

  spec switched = store.fold()
  for at, source in @sources {
    spec is_done = at > 0 and at == @sources.size

    invariant store.folding == some(Folding {
      ..switched,
      sources: @sources[at..],
      end_page: if is_done { @next_page } else { @end_page },
    })

    invariant store.openings() == (old store).openings() and store.has_only_freed(old store)
    invariant store.has_lost_no_copy() or not (old store).has_lost_no_copy()
    invariant store.foldable(:dense)
      <= (old store).foldable(:dense) + Int(is_done and @next_page < @end_page)
    invariant at == 0
      or (store.ledger.free_blocks() > (old store).ledger.free_blocks()
        and store.ledger.fast_blocks <= old store.ledger.fast_blocks - Int(@source_mode is :fast))
    invariant store.ledger.free_blocks() >= at
      or (is_done
        and store.ledger.free_blocks() == at - 1
        and @next_page < @end_page
        and (@source_mode is :fast or store.ledger.fewest_dense() <= (old store).left_to_copy()))

    store.return_source(source)
  }

  prove start == @originals.size and store.fold().first_copy - store.chip.start_of(@target) == start
  prove start == 0 or @sources.size > 0
  store.close_target(@target)
}
