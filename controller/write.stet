// Places each written sector in a fast or a dense block, and opens and closes those blocks.

part of controller

// Writes the first of some sectors, and as many more as are sure to go at the same pace.
pub inline fn Controller.write(
  edit self,
  first: u32,
  count: Int,
  bytes: [u8],
  is_stream: Bool,
) -> Run {
  proved require @is_within_limit() and count > 0 and first + count <= @store.contents.size
  proved require count * @store.chip.geometry.sector_size <= bytes.size

  // The fast area is back within its limit before the write returns.
  claim @is_within_limit()
  claim 1 <= result.sectors <= count and @has_written(old self, first, result.sectors, bytes)
  claim @has_timed(old self, result)
  claim if (old self).is_on_schedule() { @allows_wait(result.longest.micros()) }
  claim terminates

  run = if is_stream {
    @write_stream(first, count, bytes)
  } else {
    @write_as_planned(first, count, bytes)
  }

  proof one_piece_is_enough(old @store.contents, first, bytes, @store.chip.geometry.sector_size)
  run else @write_one(first, bytes[..@store.chip.geometry.sector_size], is_stream)
}

// Adds to the open dense block. Returns none if there isn't one, if the fast area may have to
// shrink, or if there's just one sector, for which `write_one` is quicker.
fn Controller.write_stream(edit self, first: u32, count: Int, bytes: [u8]) -> Run? {
  proved require @is_within_limit() and count > 0 and first + count <= @store.contents.size
  proved require count * @store.chip.geometry.sector_size <= bytes.size

  claim @is_within_limit() and @has_written(old self, first, result?.sectors else 0, bytes)
  claim if result is some(run) {
    1 <= run.sectors <= count and @has_timed(old self, run) and @allows_wait(run.longest.micros())
  } else {
    @store.contents == old @store.contents and @store.time_since(old @store) == 0
  }

  claim if (old self).is_on_schedule() { @is_on_schedule() }

  if count == 1 { return none }
  @settle()
  block = try @open_dense
  proof @store.room_is_the_chips(block)
  sectors = min(count, min(@store.chip.room(block), @room_for_new_data()))
  if sectors == 0 { return none }

  used = @store.used
  time = @store.write_all(block, first, u32(sectors), bytes)
  @open_dense = close_if_full(edit @store, block)
  proof @programs_keep_to_the_limit(block, sectors, time)
  Run { pace: :streaming, sectors, time, longest: @longest_program(block, time), used }
}

// The time of the slowest of some programs of a block, which took that long in all. They're all
// alike, unless the clock stopped partway.
inline fn Controller.longest_program(self, block: u32, total: Duration) -> Duration {
  min(@store.chip.timing.program(@store.chip.mode(block)), total)
}

// Writes a sector, and opens, closes and folds whatever blocks that calls for.
fn Controller.write_one(edit self, sector: u32, bytes: [u8], is_stream: Bool) -> Run {
  proved require sector < @store.contents.size
  proved require bytes.size == @store.chip.geometry.sector_size

  claim @is_within_limit() and result.sectors == 1 and @has_written(old self, sector, 1, bytes)
  claim @has_timed(old self, result)
  claim if (old self).is_on_schedule() {
    @is_on_schedule() and @allows_wait(result.longest.micros())
  }

  @settle()
  (before, used) = (@store.chip.usage(), @store.used)
  if is_stream or not @write_fast(sector, bytes) { @write_dense(sector, bytes) }
  if @pacing is some(pacing) { @do_urgent_work(pacing) }

  // With a `max_wait`, the fast area has always shrunk before it comes to this.
  if @store.ledger.fast_blocks > @fast_limit() { @fold_down_to_goal() }

  after = @store.chip.usage()
  time = after.busy - before.busy
  Run { pace: speed.pace_of(before, after, is_stream), sectors: 1, time, longest: time, used }
}

// Returns false if the fast area has no room.
fn Controller.write_fast(edit self, sector: u32, bytes: [u8]) -> Bool {
  proved require @is_settled() and sector < @store.contents.size
  proved require bytes.size == @store.chip.geometry.sector_size

  claim @has_written(old self, sector, Int(result), bytes)
  claim if (old self).is_on_schedule() { @can_meet_deadlines(Int(result)) }
  claim @store.time_since(old @store) <= if result { @store.chip.timing.most_to_write() } else { 0 }

  var temperature = @heat.note_write(sector)
  if @open_fast[Int(temperature)] is none {
    if @may_open_fast() {
      @open_fast[Int(temperature)] = @store.open(:fast)
      proof are_open_with((old self).open_blocks(), @open_blocks(), temperature)
    } else {
      // Sharing a block with the other kind of data is better than slowing down.
      temperature = temperature.other()
    }
  }

  block = @open_fast[Int(temperature)] else return false
  spec open = @open_blocks()
  prove are_open(open.fast, open.dense, open.openings)
  @store.write(block, sector, bytes)
  proof @store.room_is_the_chips(block)
  if @store.chip.room(block) == 0 {
    @open_fast[Int(temperature)] = none
    @closed_at[block] = @heat.now
    if temperature is :hot { @store.close_as_hot(block) } else { @store.close(block) }
  }

  proof are_open_after(open, @open_blocks(), block)
  proof @writing_keeps_up(old self)
  true
}

fn Controller.write_dense(edit self, sector: u32, bytes: [u8]) {
  proved require @is_settled() and sector < @store.contents.size
  proved require bytes.size == @store.chip.geometry.sector_size

  claim @has_written(old self, sector, 1, bytes)
  claim if @pacing is not none and (old self).is_on_schedule() {
    @can_meet_deadlines(1) and @store.time_since(old @store) <= @store.chip.timing.most_to_write()
  }

  block = @open_dense else {
    @fold_until_a_block_is_spare()
    @store.open(:dense)
  }

  spec open = OpenBlocks { ..@open_blocks(), dense: block }
  @store.write(block, sector, bytes)
  @open_dense = close_if_full(edit @store, block)
  proof are_open_after(open, @open_blocks(), block)
  proof @writing_keeps_up(old self)
}

// Returns the block if it's still open.
fn close_if_full(edit store: Store, block: u32) -> u32? {
  proved require store.is_settled() and store.has_room(block, 0)

  claim store.has_only_freed(old store) and store.is_no_worse(old store)
  claim if (old store).has_room(block, 1) {
    result == block and store.openings() == (old store).openings()
  } else {
    result is none and store.openings() == (old store).openings().with_item_at(block, none)
  }

  if store.chip.room(block) > 0 { return block }
  store.close(block)
  none
}
