// What the drive does in a quiet spell: it erases, then does any urgent folds, and then those that
// would help the next burst.

part of controller

// With a lower share, a quiet spell still compacts as far as it would with this one.
const least_compacting_share = 25

// Gets ready for the next burst, for no longer than the budget. Returns the time that it used.
pub fn Controller.idle(edit self, budget: Duration) -> Duration {
  claim if budget <= 0us { result == 0us and identical(self, old self) }

  if budget <= 0us { return 0us }
  @settle()
  start = @store.chip.busy()

  // A clock that has stopped would never use up the budget.
  spell = min(budget, end_of_clock - start)
  loop {
    spent = @store.chip.busy() - start
    if spent >= spell or not @do_chore(spell - spent) { return spent }
  }
}

// Does a little housekeeping. Returns false if there's none, or it wouldn't fit in the time left.
fn Controller.do_chore(edit self, left: Duration) -> Bool {
  proved require @is_settled() and left > 0us

  claim @store.ledger.fast_blocks <= old @store.ledger.fast_blocks
  claim if (old self).is_on_schedule() { @is_on_schedule() }

  // Each chore does this, since a fold may give back a hot block that has cooled.
  @cool_outlived_blocks()

  // Erasing comes first, so that starting a fold below never has to wait for it.
  if @store.ledger.stale_blocks() > 0 {
    @store.erase_stale(left)
    return true
  }

  spec cooled = self
  urgent = @urgent_fold()
  source_mode = @fold?.source_mode else urgent else @helpful_fold() else return false
  timing = @store.chip.timing
  pages = left / (timing.read(source_mode) + timing.program(:dense))
  if pages == 0 { return false }

  has_sources = if urgent is some(mode) { @gather_sources(mode) } else { true }
  if has_sources {
    @step_fold(source_mode, pages, hot_blocks: @excess_hot_blocks())
  }

  proof if urgent is not none { @making_room_keeps_up(cooled, pages) }
  true
}

// The kind of block whose folding would help the next burst. Unlike an urgent fold, it could wait.
fn Controller.helpful_fold(self) -> Mode? {
  ready = @store.ledger.cold_blocks() + @excess_hot_blocks()
  if ready >= blocks_per_fold or (ready > 0 and not @may_grow_by(@store.counts(), 1)) {
    return :fast
  }

  // Dead pages in dense blocks are taking up room that the next burst needs, fast or not.
  share = max(@fast_share, least_compacting_share)
  wanted = sizing.fast_limit(@store.chip.geometry, share, @store.used)
  if @store.ledger.fast_blocks + @spare_blocks() - @reserve() < wanted { return :dense }
  none
}
