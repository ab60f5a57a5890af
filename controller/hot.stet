// When a hot block is folded. It's put off, since its data will probably be overwritten, until one
// of the three functions here gives it up. Each gives up the oldest first.
//
// The first two cool a block for good, so what a fold leaves of it counts as cold. The third cools
// nothing, and only tells a quiet spell's fold how many hot blocks it may take.

part of controller

// Cools the blocks that have outlived the hot window, whose data wasn't overwritten after all.
fn Controller.cool_outlived_blocks(edit self) {
  proved require @is_settled()

  claim @store.ledger.fast_blocks == old @store.ledger.fast_blocks and @is_no_worse(old self)

  while @store.ledger.oldest_hot_block() is some(block) and @heat.has_cooled(@closed_at[block]) {
    @store.cool_oldest()
  }
}

// When a new fold can't wait, makes up its three blocks with hot ones if there aren't enough cold.
fn Controller.cool_blocks_to_make_room(edit self) {
  proved require @is_settled()

  claim @store.has_counts_of(old @store)
    and @store.foldable(:dense) == (old @store).foldable(:dense)
  claim @fold is not none
    or @store.ledger.count_of(:cold) >= blocks_per_fold
    or @store.ledger.count_of(:hot) == 0
  claim @is_no_worse(old self)

  if @fold is not none { return }
  while @store.ledger.cold_blocks() < blocks_per_fold and @store.ledger.hot_blocks() > 0 {
    decreases @store.ledger.count_of(:hot)

    @store.cool_oldest()
  }
}

// A quiet spell leaves at most half of the fast limit to hot blocks, so that a burst finds room.
// Its fold takes the excess once the cold blocks have run out, and what it leaves of one is still
// hot.
//
// This is counted afresh for each step of a fold, since there may be room for them by then. So if
// the excess has gone, or a write or a lower share carries the fold on, it ends with the blocks
// that it has and any cold ones, even if its dense block is only part full.
fn Controller.excess_hot_blocks(self) -> Int {
  max(@store.ledger.hot_blocks() - @fast_limit() / 2, 0)
}
