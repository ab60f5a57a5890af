// The folds that can't wait. There's one function for each need:
//
// - A write has to open a dense block, and none is spare: `fold_until_a_block_is_spare`.
// - A write or a lower share has left too many fast blocks: `fold_down_to_goal`.
// - A `max_wait` needs folds to begin before a write could meet either of those: `do_urgent_work`.
//
// Only that last kind is called *urgent*. A quiet spell does it too, and then the *helpful* folds,
// which could wait. Every fold is started and carried on by `step_fold`.

part of controller

// The number of full fast blocks that fill a dense one.
const blocks_per_fold = 3

// Fast blocks go first, since they free the most for each page that's copied. Once they're gone,
// each compaction leaves fewer blocks that have dead pages, and by the time that there's just one
// of those, the capacity leaves a block spare.
fn Controller.fold_until_a_block_is_spare(edit self) {
  proved require @is_settled() and @open_dense is none

  claim @store.ledger.free_blocks() > Int(@fold is none)
  claim if (old self).spare_in_ledger() > 0 { identical(self, old self) }
  claim terminates

  while @spare_blocks() == 0 {
    decreases (
      Int(@store.ledger.free_blocks() == Int(@fold is none)),
      Int(@fold is not none),
      @store.ledger.fast_blocks,
      @store.foldable(:dense),
    )

    @cool_blocks_to_make_room()
    proof @fast_blocks_are_closed_or_open()
    @finish_fold(if @store.ledger.cold_blocks() > 0 { :fast } else { :dense })
    proof @capacity_leaves_a_block()
  }
}

// Does whole folds until the fast area calls for none. With no `max_wait`, the goal is the limit.
// With one, stopping at the limit could leave the next sectors too little time to fold.
fn Controller.fold_down_to_goal(edit self) {
  proved require @is_settled()

  claim @is_within_limit()
  claim if (old self).can_free_a_block(0) { @is_on_schedule() }
  claim if old @store.ledger.fast_blocks == 0 { identical(self, old self) }
  claim terminates

  while @is_over_goal() {
    invariant if (old self).can_free_a_block(0) { @can_free_a_block(0) }
    decreases (Int(@fold is not none), @store.ledger.fast_blocks)

    if @gather_sources(:fast) { @finish_fold(:fast) }
  }

  // Reaching the goal meets the first deadline, and the loop has kept to the second.
  proof @goal_leaves_time_to_shrink()
}

// Copies a written sector's part of the urgent fold, if there is one.
fn Controller.do_urgent_work(edit self, pacing: Pacing) {
  proved require @is_settled() and @pacing == pacing

  claim if (old self).can_meet_deadlines(1) { @is_on_schedule() }
  claim @store.ledger.fast_blocks <= old @store.ledger.fast_blocks
  claim @store.time_since(old @store) <= @store.chip.timing.most_to_fold(pacing.pages)

  mode = @urgent_fold() else return
  if @gather_sources(mode) { @step_fold(mode, pacing.pages, hot_blocks: 0) }
  proof @making_room_keeps_up(old self, pacing.pages)
}

// The kind of block to fold, if putting that off any longer could take some later sector over its
// `max_wait`. All of the fast blocks go before any dense one, which pacing.stet counts on.
fn Controller.urgent_fold(self) -> Mode? {
  proved require @is_settled()

  claim if result is some(mode) {
    (mode is :fast) == (@store.ledger.fast_blocks > 0)
  } else {
    @pacing is none
      or (@spare_in_ledger() > 0 and @allows(@store.ledger.fast_blocks, @store.used + @lead()))
  }

  if @pacing is none or (@spare_blocks() >= @reserve() and not @is_over_goal()) { return none }
  if @store.ledger.fast_blocks > 0 { :fast } else { :dense }
}

// Puts blocks in line for a new fold that can't wait. If too few fast ones are cold, it adds hot
// ones, and then the open ones. Returns false if closing those freed them, and left none to fold.
fn Controller.gather_sources(edit self, mode: Mode) -> Bool {
  proved require @is_settled() and (mode is :fast) == (@store.ledger.fast_blocks > 0)

  claim if result {
    @fold is not none or @is_ready_for(mode)
  } else {
    mode is :fast and @fold is none and @store.ledger.fast_blocks == 0
  }

  claim @is_no_worse(old self) and @store.has_freed_lost_blocks(old @store)
  claim if (old self).can_free_a_block(0) { @can_free_a_block(0) }

  if mode is :dense or @fold is not none { return true }
  @cool_blocks_to_make_room()
  if @store.ledger.cold_blocks() < blocks_per_fold {
    @close_fast(:cold)
    @close_fast(:hot)
    proof @fast_blocks_are_closed_or_open()
  }

  @store.ledger.fast_blocks > 0
}

// Closes the fast block for cold or for hot data, if it's open. Either goes in the cold line.
fn Controller.close_fast(edit self, temperature: Temperature) {
  proved require @is_settled()

  spec other = Int(temperature.other())
  claim @open_fast[Int(temperature)] is none and @open_fast[other] == old @open_fast[other]
  claim @store.has_only_freed(old @store)
    and @store.ledger.count_of(:hot) == (old @store).ledger.count_of(:hot)
  claim @is_no_worse(old self) and @store.has_freed_lost_blocks(old @store)

  if @open_fast[Int(temperature)].take() is some(block) { @store.close(block) }
}

// Finishes the fold that's under way, or else does a whole new one.
fn Controller.finish_fold(edit self, source_mode: Mode) {
  proved require @is_settled()

  claim @fold is none and @has_folded(old self, source_mode)
  claim if (old self).can_free_a_block(0)
      and (old @fold is not none or (old self).is_ready_for(source_mode)) {
    @can_free_a_block(0)
  }

  @step_fold(source_mode, @store.chip.geometry.dense_pages(), hot_blocks: 0)
}

// Copies at most that many pages for the fold that's under way, or for a new one. It may take up to
// `hot_blocks` from the hot line, as hot.stet describes.
fn Controller.step_fold(edit self, source_mode: Mode, pages: Int, hot_blocks: Int) {
  proved require @is_settled() and pages > 0

  claim @has_folded(old self, source_mode)
  claim @fold is none or pages < @store.chip.geometry.pages_when_dense()
  claim @has_stepped(old self, source_mode, pages)
  claim if old @fold is not none or (old self).is_ready_for(source_mode) {
    @has_gained(old self, source_mode)
  }

  claim @store.time_since(old @store) <= @store.chip.timing.most_to_fold(pages)

  proof @other_blocks_are_dense()
  prove if @fold is none and @spare_in_ledger() == 0 and @is_ready_for(source_mode) {
    is_sure_to_gain(@store, source_mode)
  }

  if @fold is none { @fold = Fold.start(edit @store, source_mode) }
  edit fold = @fold else panic("a fold has been started")
  prove (old self).shortfall()
    == if old @fold is none { shortfall_of(old @store) } else { fold.shortfall(@store) }
  if fold.step(edit @store, pages, hot_blocks) { @fold = none }
}
