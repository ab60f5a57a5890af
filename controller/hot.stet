// When hot blocks stop being put off.

part of controller

// Stops putting off the hot blocks whose data wasn't overwritten after all.
fn Controller.cool_hot_blocks(edit self) {
  proved require @is_settled()

  claim @store.ledger.fast_blocks == old @store.ledger.fast_blocks and @is_no_worse(old self)

  while @store.ledger.oldest_hot_block() is some(block) and @heat.has_cooled(@closed_at[block]) {
    @store.cool_oldest()
  }
}

// When a new fold can't wait, makes up its three blocks with hot ones if there aren't enough cold.
fn Controller.cool_blocks_to_make_room(edit self) {
  proved require @is_settled()

  claim @store.has_counts_of(old @store)
    and @store.foldable(:dense) == (old @store).foldable(:dense)
  claim @fold is not none
    or @store.ledger.count_of(:cold) >= blocks_per_fold
    or @store.ledger.count_of(:hot) == 0
  claim @is_no_worse(old self)

  if @fold is not none { return }
  while @store.ledger.cold_blocks() < blocks_per_fold and @store.ledger.hot_blocks() > 0 {
    decreases @store.ledger.count_of(:hot)

    @store.cool_oldest()
  }
}

// The most hot blocks that a quiet spell puts off, so that a burst still finds room. Any others
// stay hot until a fold takes them, since there may be room for them by then.
fn Controller.hot_limit(self) -> Size { @fast_limit() / 2 }
