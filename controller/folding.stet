// Starts folds, and carries them on.

part of controller

// The number of full fast blocks that fill a dense one.
const blocks_per_fold = 3

// Folds until there's a spare block. Fast blocks go first, since they free the most for each page
// that's copied. Once they're gone, each compaction leaves fewer blocks that have dead pages, and
// by the time that there's just one of those, the capacity leaves a block spare.
fn Controller.free_a_block(edit self) {
  proved require @is_settled() and @open_dense is none

  claim @store.ledger.free_blocks() > Int(@fold is none)
  claim if (old self).spare() > 0 { identical(self, old self) }
  claim terminates

  while @spare_blocks() == 0 {
    decreases (
      Int(@store.ledger.free_blocks() == Int(@fold is none)),
      Int(@fold is not none),
      @store.ledger.fast_blocks,
      @store.foldable(:dense),
    )

    @line_up_fast_blocks()
    proof @fast_blocks_are_closed_or_open()
    @run_fold(if @store.ledger.cold_blocks() > 0 { :fast } else { :dense })
    proof @capacity_leaves_a_block()
  }
}

// With a `max_wait`, stopping at the limit could leave the next sectors too little time to fold.
fn Controller.shrink_to_goal(edit self) {
  proved require @is_settled() and @can_free_a_block(0)

  claim @is_within_limit() and @is_on_schedule()
  claim if old @store.ledger.fast_blocks == 0 { identical(self, old self) }
  claim terminates

  while @is_over_goal() {
    invariant @is_settled() and @can_free_a_block(0)
    decreases (Int(@fold is not none), @store.ledger.fast_blocks)

    @shrink_fast_area(@store.chip.geometry.dense_pages())
  }

  proof @goal_leaves_time_to_shrink()
}

// Whether putting folds off any longer could take some later sector over its `max_wait`.
fn Controller.has_urgent_work(self) -> Bool {
  proved require @is_settled()

  claim result
    or @pacing is none
    or (@spare() > 0 and @allows(@store.ledger.fast_blocks, @store.used + @lead()))

  @pacing is not none and (@spare_blocks() < @reserve() or @is_over_goal())
}

// Urgent work takes all of the fast blocks before any dense one, which pacing.stet counts on.
fn Controller.urgent_fold(self) -> Mode? {
  proved require @is_settled()

  if not @has_urgent_work() { return none }
  if @store.ledger.fast_blocks > 0 { :fast } else { :dense }
}

// Copies at most that many pages of urgent work.
fn Controller.make_room(edit self, pages: Int, hot_limit: Size? = none) {
  proved require @is_settled() and pages > 0

  claim if (old self).can_meet_deadlines(Int(@pacing?.pages == pages)) { @is_on_schedule() }
  claim @store.ledger.fast_blocks <= old @store.ledger.fast_blocks
  claim @store.time_since(old @store) <= @store.chip.timing.most_to_fold(pages)

  if @store.ledger.fast_blocks > 0 {
    @shrink_fast_area(pages, hot_limit)
  } else {
    @step_fold(:dense, pages)
  }

  proof @making_room_keeps_up(old self, pages)
}

// Copies at most that many pages for the fold that's under way, or else to free a fast block.
fn Controller.shrink_fast_area(edit self, pages: Int, hot_limit: Size? = none) {
  proved require @is_settled() and @store.ledger.fast_blocks > 0 and pages > 0

  claim if @fold is none {
    old @fold is not none or @store.ledger.fast_blocks < old @store.ledger.fast_blocks
  } else {
    pages < 3 * @store.chip.geometry.fast_pages
  }

  claim @has_made_room(old self, pages)
  claim @store.time_since(old @store) <= @store.chip.timing.most_to_fold(pages)

  @line_up_fast_blocks()
  if @fold is none and @store.ledger.cold_blocks() < blocks_per_fold {
    @close_fast(:cold)
    @close_fast(:hot)

    // Closing a block with nothing live in it frees it.
    proof @fast_blocks_are_closed_or_open()
    if @store.ledger.cold_blocks() == 0 { return }
  }

  @step_fold(:fast, pages, hot_limit)
}

// Closes the fast block for cold or for hot data, if it's open.
fn Controller.close_fast(edit self, temperature: Temperature) {
  proved require @is_settled()

  spec other = Int(temperature.other())
  claim @open_fast[Int(temperature)] is none and @open_fast[other] == old @open_fast[other]
  claim @store.has_only_freed(old @store)
    and @store.ledger.count_of(:hot) == (old @store).ledger.count_of(:hot)
  claim @is_no_worse(old self) and @store.has_freed_lost_blocks(old @store)

  if @open_fast[Int(temperature)].take() is some(block) { @store.close(block) }
}

// Finishes the fold that's under way, or else does a whole new one.
fn Controller.run_fold(edit self, source_mode: Mode) {
  proved require @is_settled()

  claim @fold is none and @has_folded(old self, source_mode)

  @step_fold(source_mode, @store.chip.geometry.dense_pages())
}

// Copies at most that many pages for the fold that's under way, or for a new one. Only a quiet
// spell gives a `hot_limit`.
fn Controller.step_fold(edit self, source_mode: Mode, pages: Int, hot_limit: Size? = none) {
  proved require @is_settled() and pages > 0

  claim @has_folded(old self, source_mode)
  claim @fold is none or pages < 3 * @store.chip.geometry.fast_pages
  claim @has_stepped(old self, source_mode, pages)
  claim if old @fold is not none or (old self).is_ready_for(source_mode) {
    @has_gained(old self, source_mode)
  }

  claim @store.time_since(old @store) <= @store.chip.timing.most_to_fold(pages)

  proof @other_blocks_are_dense()
  prove if @fold is none and @spare() == 0 and @is_ready_for(source_mode) {
    is_sure_to_gain(@store, source_mode)
  }

  if @fold is none { @fold = Fold.start(edit @store, source_mode) }
  edit fold = @fold else panic("a fold has been started")
  prove (old self).shortfall()
    == if old @fold is none { shortfall_of(old @store) } else { fold.shortfall(@store) }
  if fold.step(edit @store, pages, hot_limit) { @fold = none }
}
