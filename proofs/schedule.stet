// Why a drive with a `max_wait` never has to wait for a whole fold.
//
// It has two deadlines, both counted in written sectors. A fast block has to go before new data
// lowers the limit, and a block has to be spare before the open dense one is full.

part of controller

pub spec fn Controller.is_on_schedule(self) -> Bool { @can_meet_deadlines(0) }

// `owed` is 1 if a sector has just been written and has yet to copy its pages, and otherwise 0.
spec fn Controller.can_meet_deadlines(self, owed: Int) -> Bool {
  pacing = @pacing else return true
  used = @store.used_upper_bound() + max(@plan.sectors, 0)
  @allows(@store.ledger.fast_blocks, used + @sectors_to_shrink(pacing) - owed)
    and @can_free_a_block(owed)
}

// This is the second deadline, which doesn't depend on the fast share.
spec fn Controller.can_free_a_block(self, owed: Int) -> Bool {
  pacing = @pacing else return true
  @spare_in_ledger() > 0 or (@is_settled() and @sectors_to_free(pacing) <= @dense_room() + owed)
}

// That many microseconds are no longer than a sector may take.
pub spec fn Controller.allows_wait(self, micros: Int) -> Bool {
  pacing = @pacing else return true
  micros <= pacing.longest(@store.chip.timing)
}

// The run has all the time that the chip has spent, and its longest is at least the average.
pub spec fn Controller.has_timed(self, before: Controller, run: Run) -> Bool {
  run.time.micros() == @store.time_since(before.store)
    and 0 <= run.longest.micros() <= run.time.micros() <= run.sectors * run.longest.micros()
}

pub spec fn Controller.keeps_to(self, max_wait: Duration) -> Bool {
  @pacing is some(pacing) and pacing.keeps_to(@store.chip.timing, max_wait)
}

spec fn Controller.sectors_to_shrink(self, pacing: Pacing) -> Int {
  pacing.sectors_to_copy(@pages_left())
    + if @fold?.source_mode == Mode.fast { 0 } else { pacing.sectors }
}

spec fn Controller.sectors_to_free(self, pacing: Pacing) -> Int {
  pacing.sectors_to_copy(@pages_left()) + pacing.sectors_to_win(@shortfall(), gain_of(@store))
}

// `spare_blocks`, for proofs. It leaves out any blocks that staged writes are about to free.
spec fn Controller.spare_in_ledger(self) -> Int { @store.ledger.free_blocks() - Int(@fold is none) }

spec fn Controller.dense_room(self) -> Int {
  block = @open_dense else return 0
  if @store.openings().get(block) is some(some(opening)) { opening.room } else { 0 }
}

// The most pages that the fold under way has yet to copy.
spec fn Controller.pages_left(self) -> Int {
  if @fold is some(fold) { @store.chip.geometry.pages_when_dense() - fold.copied() } else { 0 }
}

spec fn Controller.shortfall(self) -> Int { shortfall_with(@fold, @store) }

// Neither deadline is any harder to meet.
spec fn Controller.is_no_worse(self, before: Controller) -> Bool {
  @store.is_no_worse(before.store) and @dense_room() == before.dense_room()
}

// A new fold of that kind is sure to bring a spare block nearer.
spec fn Controller.is_ready_for(self, mode: Mode) -> Bool {
  (fast, cold) = (@store.ledger.fast_blocks, @store.ledger.count_of(:cold))
  if mode is :fast { fast > 0 and cold >= min(fast, 2) } else { fast == 0 }
}

// A fold has copied that many more pages, or has ended.
spec fn Controller.has_stepped(self, before: Controller, mode: Mode, pages: Int) -> Bool {
  left = if before.fold is none {
    @store.chip.geometry.pages_when_dense()
  } else {
    before.pages_left()
  }

  @spare_in_ledger() >= before.spare_in_ledger()
    and @dense_room() == before.dense_room()
    and @store.ledger.fast_blocks <= before.store.ledger.fast_blocks
    and (@fold is none
      or (@pages_left() == left - pages
        and @fold?.source_mode == (before.fold?.source_mode else mode)))
}

// A step of that kind has brought both deadlines' work as much nearer to its end as was counted on.
spec fn Controller.has_gained(self, before: Controller, mode: Mode) -> Bool {
  gain = if before.fold is none { gain_of(@store) } else { 0 }
  (@spare_in_ledger() > 0 or @shortfall() <= max(before.shortfall() - gain, 0))
    and (@fold is not none
      or (before.fold?.source_mode else mode) is :dense
      or @store.ledger.fast_blocks < before.store.ledger.fast_blocks)
}

spec fn Controller.has_made_room(self, before: Controller, pages: Int) -> Bool {
  mode = if before.store.ledger.fast_blocks > 0 { Mode.fast } else { Mode.dense }
  @has_stepped(before, mode, pages) and @has_gained(before, mode)
}

// A run that only programs has a longest time that's at least its average, and within any limit.
proof fn Controller.programs_keep_to_the_limit(self, block: u32, sectors: Int, time: Duration) {
  chip = @store.chip

  require block < chip.geometry.blocks, sectors >= 1
  require 0 <= time.micros() <= sectors * chip.timing.program(chip.fills()[block].mode).micros()

  longest = @longest_program(block, time).micros()
  claim 0 <= longest <= time.micros() <= sectors * longest and @allows_wait(longest)
}

spec fn Controller.has_settings_of(self, before: Controller) -> Bool {
  @pacing == before.pacing
    and @fast_share == before.fast_share
    and @store.chip.geometry == before.store.chip.geometry
    and @store.contents.size == before.store.contents.size
}

// A plan has already counted its sectors as new data, so staging some puts nothing at risk.
proof fn Controller.staging_keeps_up(self, before: Controller) {
  require 0 <= @plan.sectors < before.plan.sectors, @store.has_only_freed(before.store)
  require @store.used_upper_bound() + @plan.sectors
    <= before.store.used_upper_bound() + before.plan.sectors
  require @has_settings_of(before), identical(@fold, before.fold)

  claim if before.is_within_limit() { @is_within_limit() }
  claim if before.is_on_schedule() { @is_on_schedule() }
}

// A written sector brings each deadline nearer by no more than the share that it then owes.
proof fn Controller.writing_keeps_up(self, before: Controller) {
  require @is_settled(), before.is_settled(), @store.used <= before.store.used + 1
  require @has_settings_of(before)

  fast = @store.ledger.fast_blocks
  may_be_fast =
    fast <= before.store.ledger.fast_blocks or @allows(fast, before.store.used + @lead())
  may_be_freed = @spare_in_ledger() > 0
    or @dense_room() + 1 >= @store.chip.geometry.pages_when_dense()
    or (@store.is_no_worse(before.store) and @dense_room() + 1 >= before.dense_room())
  claim if before.is_on_schedule()
      and identical(@fold, before.fold)
      and may_be_fast
      and may_be_freed {
    @can_meet_deadlines(1)
  }
}

// Urgent work never puts a deadline at risk, and a sector's share of it pays for that sector.
proof fn Controller.making_room_keeps_up(self, before: Controller, pages: Int) {
  require @is_settled(), before.is_settled(), pages > 0, @has_made_room(before, pages)
  require @pacing == before.pacing,
    @fast_share == before.fast_share,
    @store.used == before.store.used
  require @store.chip.geometry == before.store.chip.geometry,
    @store.contents.size == before.store.contents.size

  owed = Int(@pacing?.pages == pages)
  claim if before.can_meet_deadlines(owed) { @is_on_schedule() }

  if @pacing is some(pacing) and before.can_meet_deadlines(owed) {
    (fast, earlier) = (@store.ledger.fast_blocks, before.store.ledger.fast_blocks)
    each_block_allows_a_dense_one(@store.chip.geometry, @fast_share, fast, earlier)

    // If a fast block has gone, there's time for two more folds.
    prove @sectors_to_shrink(pacing) <= @store.chip.geometry.pages_when_dense()

    // Otherwise, less is left to do before one goes.
    prove fast == 0
      or fast < earlier
      or @sectors_to_shrink(pacing) <= before.sectors_to_shrink(pacing) - owed

    // And a block is spare, or less is left to do before one is.
    prove @spare_in_ledger() > 0
      or @sectors_to_free(pacing) <= before.sectors_to_free(pacing) - owed
  }
}

// A fast area that calls for no fold meets the first deadline, whatever its share was before.
proof fn Controller.goal_leaves_time_to_shrink(self) {
  require @is_settled(), @allows(@store.ledger.fast_blocks, @store.used + @lead())

  claim @is_within_limit() and @is_on_schedule() == @can_free_a_block(0)
}

// With no spare block and no fast one, all but two of the blocks are dense and closed.
proof fn Controller.other_blocks_are_dense(self) {
  ledger = @store.ledger
  claim if @fold is none {
    ledger.count_of(:dense) + ledger.fast_blocks + ledger.free_blocks() + 1 >= ledger.blocks.size
  }

  if @fold is none {
    prove every block, status in ledger.blocks {
      status.role != :open(:dense) or @store.openings()[block]?.mode == Mode.dense
    }

    count_all_blocks(ledger.blocks, @open_dense)
  }
}

proof fn count_all_blocks(blocks: [Status], dense: u32?) {
  require every at, status in blocks {
    status.role is not :source(_) and (status.role != :open(:dense) or is_at(dense, at))
  }

  decreases blocks.size

  claim blocks.size
    <= blocks.count(status => status.role == :dense)
      + blocks.count(status => status.mode() == Mode.fast)
      + blocks.count(status => status.role == :erased)
      + blocks.count(status => status.role == :stale)
      + Int(dense is some(block) and block < blocks.size)

  if blocks.size > 0 { count_all_blocks(blocks[..blocks.size - 1], dense) }
}
