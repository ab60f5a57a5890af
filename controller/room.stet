// How large the fast area may be, and which free blocks a write may take. Nothing here changes the
// drive.
//
// A block is *free* if it's erased or stale, and *spare* if it's free and isn't kept for a fold.
// The fast area may take any spare block but the *reserve*.

part of controller

// The most blocks that may be fast now.
pub fn Controller.fast_limit(self) -> Int {
  claim result >= 0
  claim result == sizing.fast_limit(
    @store.chip.geometry,
    @fast_share,
    min(@store.used_with_staged(), @store.contents.size),
  )
  claim if @is_within_limit() { @store.ledger.fast_blocks <= result }
  claim if @is_settled() and @store.ledger.fast_blocks <= result { @is_within_limit() }

  @fast_limit_at(@store.used_with_staged())
}

// The limit once that many sectors hold data, or all of them do.
fn Controller.fast_limit_at(self, used: Int) -> Int {
  sizing.fast_limit(@store.chip.geometry, @fast_share, min(used, @store.map.sector_count()))
}

// The most fast blocks that call for no fold, once that many sectors hold data.
fn Controller.fast_goal_at(self, used: Int) -> Int { @fast_limit_at(used + @lead()) }

fn Controller.is_over_goal(self) -> Bool {
  claim result or @allows(@store.ledger.fast_blocks, @store.used + @lead())
  claim never panics

  @store.ledger.fast_blocks > @fast_goal_at(@store.used)
}

// How many sectors early the fast area has to start shrinking. That's time to finish a fold that's
// under way, and then do one more.
fn Controller.lead(self) -> Int { 2 * (@pacing?.sectors else 0) }

// The most sectors that can hold data while that many blocks are within the fast limit.
fn Controller.sectors_allowed(self, fast_blocks: Int) -> Int {
  proved require 0 <= fast_blocks <= @store.chip.geometry.blocks + 1

  claim result == most_allowed(@store.chip.geometry, @fast_share, fast_blocks)
  claim -(1 << 48) <= result <= 1 << 32
  claim never panics

  sizing.sectors_allowed(@store.chip.geometry, @fast_share, fast_blocks)
}

// The number of sectors that can be written before one might have to wait for a fold.
fn Controller.room_for_new_data(self) -> Int {
  proved require @is_settled() and @is_within_limit()

  claim result >= 0 and @allows(@store.ledger.fast_blocks, @store.used + result)
  claim result == 0
    or (@spare_in_ledger() >= @reserve()
      and @allows(@store.ledger.fast_blocks, @store.used + result + @lead()))

  if @spare_blocks() < @reserve() { return 0 }
  most = @sectors_allowed(@store.ledger.fast_blocks)
  if most >= @store.map.sector_count() { return Int.max_value() }
  max(most - @store.used - @lead(), 0)
}

// The free blocks that writes may take, with any that staged writes are about to free.
fn Controller.spare_blocks(self) -> Int {
  claim if @is_settled() { result == @spare_in_ledger() }

  @store.counts().free_blocks - @kept_for_fold()
}

// One free block is kept back so that a fold can always start. A fold that has started already has
// its block, and gives at least one back when it ends.
fn Controller.kept_for_fold(self) -> Int { Int(@fold is none) }

// The spare blocks that the fast area can't take. With a `max_wait`, dense writes go on in this one
// while folds win another.
fn Controller.reserve(self) -> Int { Int(@pacing is not none) }

fn Controller.may_open_fast(self) -> Bool {
  claim if result and @is_settled() {
    @spare_in_ledger() > @reserve()
      and @allows(@store.ledger.fast_blocks + 1, @store.used + @lead())
  }

  @spare_blocks() > @reserve() and @may_grow_by(@store.counts(), 1)
}

// Whether the fast area would be within its limit with some more blocks, even once they're full of
// new data. Otherwise, filling them would only force a fold.
fn Controller.may_grow_by(self, counts: Counts, blocks: Int) -> Bool {
  proved require 0 <= blocks <= @store.chip.geometry.blocks + max_staged
    and 0 <= counts.used <= 1 << 33
  proved require counts.fast_blocks <= 1 << 32

  claim never panics

  room = @open_fast_room() + blocks * @store.chip.geometry.fast_pages
  counts.fast_blocks + blocks <= @fast_goal_at(counts.used + room)
}

fn Controller.open_fast_room(self) -> Int {
  claim 0 <= result <= 1 << 33
  claim never panics

  @open_fast.sum(open => if open is some(block) { Int(@store.chip.room(block)) } else { 0 })
}
