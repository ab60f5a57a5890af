// Decides where each sector is written, and when blocks are folded.

part proofs/controller, proofs/schedule

import ./chip { Mode, end_of_clock }
import ./config { Config }
import ./fold { Fold, gain_of, is_sure_to_gain, shortfall_of, shortfall_with }
import ./heat { Heat }
import ./ledger { Status }
import ./pacing { Pacing }
import ./proofs/lists { one_piece_is_enough, piece, with_pieces, with_range }
import ./sizing {
  Percent, each_block_allows_a_dense_one, fewer_blocks_allow_more, higher_share_allows_more,
  most_allowed, working_blocks,
}
import ./speed { Pace, Run }
import ./staging { max_staged }
import ./store { Counts, Opening, Store }

// The number of full fast blocks that fill a dense one.
const blocks_per_fold = 3

// With a lower share, a quiet spell still compacts as far as it would with this one.
const least_compacting_share = 25

// Where the next short writes go. For that many sectors, none can call for a block to be opened or
// folded, whatever it overwrites, so they can be staged.
data Plan { sectors: Int = 0, blocks: [u32?; 2] = [none, none], pace: Pace = :fast }

pub type Controller {
  pub readonly store: Store,
  pub readonly fold: Fold? = none,
  pub readonly fast_share: Percent,
  // This is none if there's no `max_wait`, and then a write folds only when it can't go on.
  pacing: Pacing?,
  heat: Heat,
  // For each hot block, the heat's time when it was closed.
  closed_at: List<Int>,
  // The fast blocks that are open for cold and for hot data, in that order. They're kept apart so
  // that whole blocks of hot data go stale without being copied.
  open_fast: [u32?; 2] = [none, none],
  open_dense: u32? = none,
  plan: Plan = Plan {},
}
  claim 0
    < @store.contents.size
    <= (@store.chip.geometry.blocks - working_blocks) * 3 * @store.chip.geometry.fast_pages
  claim @heat.covers(@store.contents.size) and @closed_at.size == @store.chip.geometry.blocks
  claim are_open(@open_fast, @open_dense, @store.openings())
  claim every planned in @plan.blocks {
    if planned is some(block) {
      block < @store.chip.geometry.blocks and (@plan.sectors <= 0 or @store.has_room(block, 1))
    }
  }
  claim if @fold is some(fold) { fold.is_under_way(@store) } else { @store.folding is none }
  // There's always a free block for a fold to start with.
  claim @store.ledger.free_blocks() >= Int(@fold is none)
  claim every pub method {
    if (old self).is_within_limit() { @is_within_limit() }
  }
  claim if @fold is some(fold) { 0 < fold.copied() < 3 * @store.chip.geometry.fast_pages }
  claim every method { @store.time_since(old @store) >= 0 }
  claim if @pacing is some(pacing) { pacing.keeps_up(@store.chip.geometry, @store.contents.size) }
  claim every pub method {
    if (old self).is_on_schedule() { @is_on_schedule() }
  }

// The fast area is within its limit, and still will be if all that's staged or planned is new data.
pub spec fn Controller.is_within_limit(self) -> Bool {
  @allows(@store.ledger.fast_blocks, @store.most_used() + max(@plan.sectors, 0))
}

pub fn Controller.new(config: Config, capacity: u32, pacing: Pacing?) -> Controller {
  proved require 0
    < capacity
    <= (config.geometry.blocks - working_blocks) * 3 * config.geometry.fast_pages
  proved require if pacing is some(given) { given.keeps_up(config.geometry, capacity) }

  claim result.is_on_schedule()
    and result.pacing == pacing
    and result.store.chip.timing == config.timing
  claim result.is_within_limit() and result.store.chip.geometry == config.geometry
  claim result.is_settled() and result.store.ledger.fast_blocks == 0
  claim result.store.contents.size == capacity
  claim result.store.contents.all(bytes => bytes == repeated_byte(0, config.geometry.sector_size))

  Controller {
    store: Store(config.geometry, config.timing, capacity),
    fast_share: config.fast_share,
    pacing,
    heat: Heat(capacity, config.hot_window),
    closed_at: List.filled(config.geometry.blocks, 0),
  }
}

pub inline fn Controller.read(edit self, sector: Size, edit bytes: [u8]) -> Duration {
  proved require sector < @store.contents.size and bytes.size == @store.chip.geometry.sector_size

  claim bytes == @store.contents[sector]

  @store.read(sector, edit bytes)
}

pub fn Controller.read_all(edit self, first: Int, count: Int, edit bytes: [u8]) -> Duration {
  proved require 0 <= first <= first + count <= @store.contents.size
  proved require bytes.size == count * @store.chip.geometry.sector_size

  claim every at in 0..count {
    piece(bytes, at, @store.chip.geometry.sector_size) == @store.contents[first + at]
  }

  @store.read_all(first, count, edit bytes)
}

pub fn Controller.trim(edit self, first: Int, count: Int) {
  proved require 0 <= first <= first + count <= @store.contents.size

  claim @store.contents == with_range(
    old @store.contents,
    first,
    count,
    repeated_byte(0, @store.chip.geometry.sector_size),
  )

  @settle()
  @store.trim(first, count)
}

// Brings the store up to date, and drops the plan.
pub fn Controller.settle(edit self) {
  claim @is_settled() and @store.has_settled(old @store)

  @store.settle()
  @plan.sectors = 0
}

// Writes the first of some sectors, and as many more as are sure to go at the same pace.
pub inline fn Controller.write(
  edit self,
  first: u32,
  count: Int,
  bytes: [u8],
  is_stream: Bool,
) -> Run {
  proved require @is_within_limit() and count > 0 and first + count <= @store.contents.size
  proved require count * @store.chip.geometry.sector_size <= bytes.size

  // The fast area is back within its limit before the write returns.
  claim @is_within_limit()
  claim 1 <= result.sectors <= count and @has_written(old self, first, result.sectors, bytes)
  claim @has_timed(old self, result)
  claim if (old self).is_on_schedule() { @allows_wait(result.longest.micros()) }
  claim terminates

  run = if is_stream {
    @write_stream(first, count, bytes)
  } else {
    @write_as_planned(first, count, bytes)
  }

  proof one_piece_is_enough(old @store.contents, first, bytes, @store.chip.geometry.sector_size)
  run else @write_one(first, bytes[..@store.chip.geometry.sector_size], is_stream)
}

// Writes sectors that are all hot or all cold. Returns none if the first needs a decision, or would
// fill its block.
inline fn Controller.write_as_planned(edit self, first: u32, count: Int, bytes: [u8]) -> Run? {
  proved require @is_within_limit() and count > 0 and first + count <= @store.contents.size
  proved require count * @store.chip.geometry.sector_size <= bytes.size

  claim @is_within_limit() and @has_written(old self, first, result?.sectors else 0, bytes)
  claim if result is some(run) {
    1 <= run.sectors <= count and @has_timed(old self, run) and @allows_wait(run.longest.micros())
  } else {
    @store.contents == old @store.contents and @store.time_since(old @store) == 0
  }

  claim if (old self).is_on_schedule() { @is_on_schedule() }

  @store.map.prefetch(first, count)
  if @plan.sectors == 0 { @make_plan() }
  spec planned = self
  is_hot = @heat.is_hot(first)
  block = try @plan.blocks[Int(is_hot)]
  proof @store.room_is_the_chips(block)
  most = min(min(count, max_staged), min(@plan.sectors, @store.chip.room(block) - 1))
  if most <= 0 { return none }

  // Staged writes leave `used` behind, but only a plan's first run can start a report's stretch.
  used = @store.used
  sectors = @heat.note_run(first, u32(most), is_hot)
  @plan.sectors -= sectors
  time = @store.stage(block, first, sectors, bytes)

  // The block still has room, and the plan has allowed for these sectors.
  proof {
    are_open_after(planned.open_blocks(), @open_blocks(), block)
    @staging_keeps_up(planned)
    @programs_keep_to_the_limit(block, sectors, time)
  }

  Run { pace: @plan.pace, sectors, time, longest: @longest_program(block, time), used }
}

// The time of the slowest of some programs of a block, which took that long in all. They're all
// alike, unless the clock stopped partway.
inline fn Controller.longest_program(self, block: u32, total: Duration) -> Duration {
  min(@store.chip.timing.program(@store.chip.mode(block)), total)
}

// Works out what `write_one` would do with cold and hot sectors, and for how long that must hold.
fn Controller.make_plan(edit self) {
  proved require @is_within_limit()

  claim @is_within_limit()
  claim if (old self).is_on_schedule() { @is_on_schedule() }

  @settle()
  @plan = Plan { sectors: @room_for_new_data(), blocks: @open_fast }
  if @open_fast is [some(_), some(_)] or @may_open_fast() { return }

  // Both kinds of data share a block until a fast one may be opened, as when a block is freed.
  shared = @open_fast[0] else @open_fast[1]
  @plan.blocks = [shared else @open_dense; 2]
  @plan.sectors = min(@plan.sectors, @store.fewest_live_pages())
  if shared is none {
    @plan.pace = :overflow
  } else if @spare_blocks() > @reserve() {
    // Overwrites use up the shared block's room and add no data, which also lets the area grow.
    wanted = @store.used + @open_fast_room() + @store.chip.geometry.fast_pages + @lead()
    @plan.sectors = min(@plan.sectors, wanted - @most_used(@store.ledger.fast_blocks + 1))
  }
}

// Adds to the open dense block. Returns none if there isn't one, if the fast area may have to
// shrink, or if there's just one sector, for which `write_one` is quicker.
fn Controller.write_stream(edit self, first: u32, count: Int, bytes: [u8]) -> Run? {
  proved require @is_within_limit() and count > 0 and first + count <= @store.contents.size
  proved require count * @store.chip.geometry.sector_size <= bytes.size

  claim @is_within_limit() and @has_written(old self, first, result?.sectors else 0, bytes)
  claim if result is some(run) {
    1 <= run.sectors <= count and @has_timed(old self, run) and @allows_wait(run.longest.micros())
  } else {
    @store.contents == old @store.contents and @store.time_since(old @store) == 0
  }

  claim if (old self).is_on_schedule() { @is_on_schedule() }

  if count == 1 { return none }
  @settle()
  block = try @open_dense
  proof @store.room_is_the_chips(block)
  sectors = min(count, min(@store.chip.room(block), @room_for_new_data()))
  if sectors == 0 { return none }

  used = @store.used
  time = @store.write_all(block, first, u32(sectors), bytes)
  @open_dense = close_if_full(edit @store, block)
  proof @programs_keep_to_the_limit(block, sectors, time)
  Run { pace: :streaming, sectors, time, longest: @longest_program(block, time), used }
}

// The number of sectors that can be written before one might have to wait for a fold.
fn Controller.room_for_new_data(self) -> Int {
  proved require @is_settled() and @is_within_limit()

  claim result >= 0 and @allows(@store.ledger.fast_blocks, @store.used + result)
  claim result == 0
    or (@spare() >= @reserve()
      and @allows(@store.ledger.fast_blocks, @store.used + result + @lead()))

  if @spare_blocks() < @reserve() { return 0 }
  most = @most_used(@store.ledger.fast_blocks)
  if most >= @store.map.sector_count() { return Int.max_value() }
  max(most - @store.used - @lead(), 0)
}

fn Controller.most_used(self, fast_blocks: Int) -> Int {
  proved require 0 <= fast_blocks <= @store.chip.geometry.blocks + 1

  claim result == most_allowed(@store.chip.geometry, @fast_share, fast_blocks)
  claim -(1 << 48) <= result <= 1 << 32
  claim never panics

  sizing.most_used(@store.chip.geometry, @fast_share, fast_blocks)
}

// Writes a sector, and opens, closes and folds whatever blocks that calls for.
fn Controller.write_one(edit self, sector: u32, bytes: [u8], is_stream: Bool) -> Run {
  proved require sector < @store.contents.size
  proved require bytes.size == @store.chip.geometry.sector_size

  claim @is_within_limit() and result.sectors == 1 and @has_written(old self, sector, 1, bytes)
  claim @has_timed(old self, result)
  claim if (old self).is_on_schedule() {
    @is_on_schedule() and @allows_wait(result.longest.micros())
  }

  @settle()
  (before, used) = (@store.chip.usage(), @store.used)
  if is_stream or not @write_fast(sector, bytes) { @write_dense(sector, bytes) }
  if @pacing is some(pacing) and @has_urgent_work() { @make_room(pacing.pages) }

  // With a `max_wait`, the fast area has always shrunk before it comes to this.
  while @store.ledger.fast_blocks > @fast_limit() {
    // Folding stages nothing.
    invariant @is_settled()
    invariant if @pacing is not none and (old self).is_on_schedule() {
      @is_on_schedule() and @allows_wait(@store.time_since(old @store))
    }

    decreases (Int(@fold is not none), @store.ledger.fast_blocks)

    @shrink_fast_area(@store.chip.geometry.dense_pages())
  }

  after = @store.chip.usage()
  time = after.busy - before.busy
  Run { pace: speed.pace_of(before, after, is_stream), sectors: 1, time, longest: time, used }
}

// The spare blocks that the fast area can't take. With a `max_wait`, dense writes go on in this one
// while folds win another.
fn Controller.reserve(self) -> Int { Int(@pacing is not none) }

// How many sectors early the fast area has to start shrinking. That's time to finish a fold that's
// under way, and then do one more.
fn Controller.lead(self) -> Int { 2 * (@pacing?.sectors else 0) }

// Whether putting folds off any longer could take some later sector over its `max_wait`.
fn Controller.has_urgent_work(self) -> Bool {
  proved require @is_settled()

  claim result
    or @pacing is none
    or (@spare() > 0 and @allows(@store.ledger.fast_blocks, @store.used + @lead()))

  @pacing is not none and (@spare_blocks() < @reserve() or @is_over_goal())
}

fn Controller.is_over_goal(self) -> Bool {
  claim result or @allows(@store.ledger.fast_blocks, @store.used + @lead())
  claim never panics

  @store.ledger.fast_blocks > @fast_goal_at(@store.used)
}

// Urgent work takes all of the fast blocks before any dense one, which pacing.stet counts on.
fn Controller.urgent_fold(self) -> Mode? {
  proved require @is_settled()

  if not @has_urgent_work() { return none }
  if @store.ledger.fast_blocks > 0 { :fast } else { :dense }
}

// Copies at most that many pages of urgent work.
fn Controller.make_room(edit self, pages: Int, hot_limit: Size? = none) {
  proved require @is_settled() and pages > 0

  claim if (old self).can_meet_deadlines(Int(@pacing?.pages == pages)) { @is_on_schedule() }
  claim @store.ledger.fast_blocks <= old @store.ledger.fast_blocks
  claim @store.time_since(old @store) <= @store.chip.timing.most_to_fold(pages)

  if @store.ledger.fast_blocks > 0 {
    @shrink_fast_area(pages, hot_limit)
  } else {
    @step_fold(:dense, pages)
  }

  proof @making_room_keeps_up(old self, pages)
}

// Changes the share, and folds the fast blocks that it has no room for. Returns the time that it
// used.
pub fn Controller.set_fast_share(edit self, share: Percent) -> Duration {
  proved require @is_within_limit() and @is_on_schedule()

  claim @fast_share == share and result.micros() == @store.time_since(old @store)
  claim if share >= old @fast_share { result == 0us }
  claim if share == old @fast_share { identical(self, old self) }
  claim if (old self).is_settled() and old @store.ledger.fast_blocks == 0 {
    identical(self, Controller { ..old self, fast_share: share })
  }

  if share == @fast_share { return 0us }
  @settle()
  (start, is_lower) = (@store.chip.busy(), share < @fast_share)
  proof higher_share_allows_more(
    @store.chip.geometry, @fast_share, share, @store.ledger.fast_blocks,
  )
  @fast_share = share
  if is_lower { @shrink_to_goal() }
  @store.chip.busy() - start
}

// With a `max_wait`, stopping at the limit could leave the next sectors too little time to fold.
fn Controller.shrink_to_goal(edit self) {
  proved require @is_settled() and @can_free_a_block(0)

  claim @is_within_limit() and @is_on_schedule()
  claim if old @store.ledger.fast_blocks == 0 { identical(self, old self) }
  claim terminates

  while @is_over_goal() {
    invariant @is_settled() and @can_free_a_block(0)
    decreases (Int(@fold is not none), @store.ledger.fast_blocks)

    @shrink_fast_area(@store.chip.geometry.dense_pages())
  }

  proof @goal_leaves_time_to_shrink()
}

// Gets ready for the next burst, for no longer than the budget. Returns the time that it used.
pub fn Controller.idle(edit self, budget: Duration) -> Duration {
  claim if budget <= 0us { result == 0us and identical(self, old self) }

  if budget <= 0us { return 0us }
  @settle()
  start = @store.chip.busy()

  // A clock that has stopped would never use up the budget.
  spell = min(budget, end_of_clock - start)
  loop {
    spent = @store.chip.busy() - start
    if spent >= spell or not @do_chore(spell - spent) { return spent }
  }
}

// Stops putting off the hot blocks whose data wasn't overwritten after all.
fn Controller.cool_hot_blocks(edit self) {
  proved require @is_settled()

  claim @store.ledger.fast_blocks == old @store.ledger.fast_blocks and @is_no_worse(old self)

  while @store.ledger.oldest_hot_block() is some(block) and @heat.has_cooled(@closed_at[block]) {
    @store.cool_oldest()
  }
}

// The most hot blocks that a quiet spell puts off, so that a burst still finds room. Any others
// stay hot until a fold takes them, since there may be room for them by then.
fn Controller.hot_limit(self) -> Size { @fast_limit() / 2 }

// Does a little housekeeping. Returns false if there's none, or it wouldn't fit in the time left.
fn Controller.do_chore(edit self, left: Duration) -> Bool {
  proved require @is_settled() and left > 0us

  claim @store.ledger.fast_blocks <= old @store.ledger.fast_blocks
  claim if (old self).is_on_schedule() { @is_on_schedule() }

  // Each chore does this, since a fold may give back a hot block that has cooled.
  @cool_hot_blocks()

  // Erasing comes first, so that starting a fold below never has to wait for it.
  if @store.ledger.stale_blocks() > 0 {
    @store.erase_stale(left)
    return true
  }

  source_mode = @fold?.source_mode else @urgent_fold() else @due_fold() else return false
  timing = @store.chip.timing
  pages = left / (timing.read(source_mode) + timing.program(:dense))
  if pages == 0 { return false }
  if @has_urgent_work() {
    @make_room(pages, @hot_limit())
  } else {
    @step_fold(source_mode, pages, @hot_limit())
  }

  true
}

// The kind of block that's worth folding while the drive is idle, if any is.
fn Controller.due_fold(self) -> Mode? {
  ready = @store.ledger.cold_blocks() + max(@store.ledger.hot_blocks() - @hot_limit(), 0)
  if ready >= blocks_per_fold or (ready > 0 and not @may_grow_by(@store.counts(), 1)) {
    return :fast
  }

  // Dead pages in dense blocks are taking up room that the next burst needs, fast or not.
  share = max(@fast_share, least_compacting_share)
  wanted = sizing.fast_limit(@store.chip.geometry, share, @store.used)
  if @store.ledger.fast_blocks + @spare_blocks() - @reserve() < wanted { return :dense }
  none
}

// The most blocks that may be fast now.
pub fn Controller.fast_limit(self) -> Int {
  claim result >= 0
  claim result == sizing.fast_limit(
    @store.chip.geometry,
    @fast_share,
    min(@store.used_with_staged(), @store.contents.size),
  )
  claim if @is_within_limit() { @store.ledger.fast_blocks <= result }
  claim if @is_settled() and @store.ledger.fast_blocks <= result { @is_within_limit() }

  @fast_limit_at(@store.used_with_staged())
}

// The number of sectors of new data that are sure to land in fast blocks with no wait for a fold.
// It doesn't count on a fold that has nothing left to copy, since the burst may give that more.
pub fn Controller.burst_room(self) -> Int {
  (counts, open_room) = (@store.counts(), @open_fast_room())
  spare = @spare_among(counts) - @reserve()
  if spare < 0 { return 0 }
  if not @may_grow_by(counts, 0) {
    // Dense writes have lowered the limit, so that filling the open blocks would force a fold.
    return last_passing(
      open_room,
      count => counts.fast_blocks <= @fast_goal_at(counts.used + count),
    )
  }

  blocks = last_passing(spare, count => @may_grow_by(counts, count))
  open_room + blocks * @store.chip.geometry.fast_pages
}

// The limit once that many sectors hold data, or all of them do.
fn Controller.fast_limit_at(self, used: Int) -> Int {
  sizing.fast_limit(@store.chip.geometry, @fast_share, min(used, @store.map.sector_count()))
}

// The most fast blocks that call for no fold, once that many sectors hold data.
fn Controller.fast_goal_at(self, used: Int) -> Int { @fast_limit_at(used + @lead()) }

// Returns false if the fast area has no room.
fn Controller.write_fast(edit self, sector: u32, bytes: [u8]) -> Bool {
  proved require @is_settled() and sector < @store.contents.size
  proved require bytes.size == @store.chip.geometry.sector_size

  claim @has_written(old self, sector, Int(result), bytes)
  claim if (old self).is_on_schedule() { @can_meet_deadlines(Int(result)) }
  claim @store.time_since(old @store) <= if result { @store.chip.timing.most_to_write() } else { 0 }

  var is_hot = @heat.note_write(sector)
  if @open_fast[Int(is_hot)] is none {
    if @may_open_fast() {
      @open_fast[Int(is_hot)] = @store.open(:fast)
      proof are_open_with((old self).open_blocks(), @open_blocks(), Int(is_hot))
    } else {
      // Sharing a block with the other kind of data is better than slowing down.
      is_hot = not is_hot
    }
  }

  block = @open_fast[Int(is_hot)] else return false
  spec open = @open_blocks()
  prove are_open(open.fast, open.dense, open.openings)
  @store.write(block, sector, bytes)
  proof @store.room_is_the_chips(block)
  if @store.chip.room(block) == 0 {
    @open_fast[Int(is_hot)] = none
    @closed_at[block] = @heat.now
    if is_hot { @store.close_as_hot(block) } else { @store.close(block) }
  }

  proof are_open_after(open, @open_blocks(), block)
  proof @writing_keeps_up(old self)
  true
}

fn Controller.may_open_fast(self) -> Bool {
  claim if result and @is_settled() {
    @spare() > @reserve() and @allows(@store.ledger.fast_blocks + 1, @store.used + @lead())
  }

  @spare_blocks() > @reserve() and @may_grow_by(@store.counts(), 1)
}

// Whether the fast area would be within its limit with some more blocks, even once they're full of
// new data. Otherwise, filling them would only force a fold.
fn Controller.may_grow_by(self, counts: Counts, blocks: Int) -> Bool {
  proved require 0 <= blocks <= @store.chip.geometry.blocks + max_staged
    and 0 <= counts.used <= 1 << 33
  proved require counts.fast_blocks <= 1 << 32

  claim never panics

  room = @open_fast_room() + blocks * @store.chip.geometry.fast_pages
  counts.fast_blocks + blocks <= @fast_goal_at(counts.used + room)
}

fn Controller.open_fast_room(self) -> Int {
  claim 0 <= result <= 1 << 33
  claim never panics

  @open_fast.sum(open => if open is some(block) { Int(@store.chip.room(block)) } else { 0 })
}

fn Controller.write_dense(edit self, sector: u32, bytes: [u8]) {
  proved require @is_settled() and sector < @store.contents.size
  proved require bytes.size == @store.chip.geometry.sector_size

  claim @has_written(old self, sector, 1, bytes)
  claim if @pacing is not none and (old self).is_on_schedule() {
    @can_meet_deadlines(1) and @store.time_since(old @store) <= @store.chip.timing.most_to_write()
  }

  block = @open_dense else {
    @free_a_block()
    @store.open(:dense)
  }

  spec open = OpenBlocks { ..@open_blocks(), dense: block }
  @store.write(block, sector, bytes)
  @open_dense = close_if_full(edit @store, block)
  proof are_open_after(open, @open_blocks(), block)
  proof @writing_keeps_up(old self)
}

// Returns the block if it's still open.
fn close_if_full(edit store: Store, block: u32) -> u32? {
  proved require store.is_settled() and store.has_room(block, 0)

  claim store.has_only_freed(old store) and store.is_no_worse(old store)
  claim if (old store).has_room(block, 1) {
    result == block and store.openings() == (old store).openings()
  } else {
    result is none and store.openings() == (old store).openings().with_item_at(block, none)
  }

  if store.chip.room(block) > 0 { return block }
  store.close(block)
  none
}

// The free blocks that writes may take. One is kept back so that a fold can always start. A fold
// that has started already has its block, and gives at least one back when it ends.
fn Controller.spare_blocks(self) -> Int {
  claim if @is_settled() { result == @store.ledger.free_blocks() - Int(@fold is none) }

  @spare_among(@store.counts())
}

fn Controller.spare_among(self, counts: Counts) -> Int { counts.free_blocks - Int(@fold is none) }

// Folds until there's a spare block. Fast blocks go first, since they free the most for each page
// that's copied. Once they're gone, each compaction leaves fewer blocks that have dead pages, and
// by the time that there's just one of those, the capacity leaves a block spare.
fn Controller.free_a_block(edit self) {
  proved require @is_settled() and @open_dense is none

  claim @store.ledger.free_blocks() > Int(@fold is none)
  claim if (old self).spare() > 0 { identical(self, old self) }
  claim terminates

  while @spare_blocks() == 0 {
    decreases (
      Int(@store.ledger.free_blocks() == Int(@fold is none)),
      Int(@fold is not none),
      @store.ledger.fast_blocks,
      @store.foldable(:dense),
    )

    @line_up_fast_blocks()
    proof @fast_blocks_are_closed_or_open()
    @run_fold(if @store.ledger.cold_blocks() > 0 { :fast } else { :dense })
    proof @capacity_leaves_a_block()
  }
}

// Copies at most that many pages for the fold that's under way, or else to free a fast block.
fn Controller.shrink_fast_area(edit self, pages: Int, hot_limit: Size? = none) {
  proved require @is_settled() and @store.ledger.fast_blocks > 0 and pages > 0

  claim if @fold is none {
    old @fold is not none or @store.ledger.fast_blocks < old @store.ledger.fast_blocks
  } else {
    pages < 3 * @store.chip.geometry.fast_pages
  }

  claim @has_made_room(old self, pages)
  claim @store.time_since(old @store) <= @store.chip.timing.most_to_fold(pages)

  @line_up_fast_blocks()
  if @fold is none and @store.ledger.cold_blocks() < blocks_per_fold {
    @close_fast(0)
    @close_fast(1)

    // Closing a block with nothing live in it frees it.
    proof @fast_blocks_are_closed_or_open()
    if @store.ledger.cold_blocks() == 0 { return }
  }

  @step_fold(:fast, pages, hot_limit)
}

// Closes the fast block for cold or for hot data, if it's open.
fn Controller.close_fast(edit self, kind: Size) {
  proved require @is_settled() and kind < 2

  claim @open_fast[kind] is none and @open_fast[1 - kind] == old @open_fast[1 - kind]
  claim @store.has_only_freed(old @store)
    and @store.ledger.count_of(:hot) == (old @store).ledger.count_of(:hot)
  claim @is_no_worse(old self) and @store.has_freed_lost_blocks(old @store)

  if @open_fast[kind].take() is some(block) { @store.close(block) }
}

// When a new fold can't wait, makes up its three blocks with hot ones if there aren't enough cold.
fn Controller.line_up_fast_blocks(edit self) {
  proved require @is_settled()

  claim @store.has_counts_of(old @store)
    and @store.foldable(:dense) == (old @store).foldable(:dense)
  claim @fold is not none
    or @store.ledger.count_of(:cold) >= blocks_per_fold
    or @store.ledger.count_of(:hot) == 0
  claim @is_no_worse(old self)

  if @fold is not none { return }
  while @store.ledger.cold_blocks() < blocks_per_fold and @store.ledger.hot_blocks() > 0 {
    decreases @store.ledger.count_of(:hot)

    @store.cool_oldest()
  }
}

// Finishes the fold that's under way, or else does a whole new one.
fn Controller.run_fold(edit self, source_mode: Mode) {
  proved require @is_settled()

  claim @fold is none and @has_folded(old self, source_mode)

  @step_fold(source_mode, @store.chip.geometry.dense_pages())
}

// Copies at most that many pages for the fold that's under way, or for a new one. Only a quiet
// spell gives a `hot_limit`.
fn Controller.step_fold(edit self, source_mode: Mode, pages: Int, hot_limit: Size? = none) {
  proved require @is_settled() and pages > 0

  claim @has_folded(old self, source_mode)
  claim @fold is none or pages < 3 * @store.chip.geometry.fast_pages
  claim @has_stepped(old self, source_mode, pages)
  claim if old @fold is not none or (old self).is_ready_for(source_mode) {
    @has_gained(old self, source_mode)
  }

  claim @store.time_since(old @store) <= @store.chip.timing.most_to_fold(pages)

  proof @other_blocks_are_dense()
  prove if @fold is none and @spare() == 0 and @is_ready_for(source_mode) {
    is_sure_to_gain(@store, source_mode)
  }

  if @fold is none { @fold = Fold.start(edit @store, source_mode) }
  edit fold = @fold else panic("a fold has been started")
  prove (old self).shortfall()
    == if old @fold is none { shortfall_of(old @store) } else { fold.shortfall(@store) }
  if fold.step(edit @store, pages, hot_limit) { @fold = none }
}

// The largest number from 0 to `most` that passes a test. 0 has to pass, and so does every number
// below one that does.
fn last_passing(most: Int, passes: fn(Int) -> Bool) -> Int {
  var low = 0, high = most
  while low < high {
    middle = high - (high - low) / 2
    if passes(middle) { low = middle } else { high = middle - 1 }
  }

  low
}
