// The quick way for short writes. A plan says where they go, so that they can be staged with no
// decision for each sector. It has to give just the answers that `write_one` would.

part of controller

// Where the next short writes go, by `Temperature`. For that many sectors, none can call for a
// block to be opened or folded, whatever it overwrites, so they can be staged.
data Plan { sectors: Int = 0, blocks: [u32?; 2] = [none, none], pace: Pace = :fast }

// Writes sectors that are all hot or all cold. Returns none if the first needs a decision, or would
// fill its block.
inline fn Controller.write_as_planned(edit self, first: u32, count: Int, bytes: [u8]) -> Run? {
  proved require @is_within_limit() and count > 0 and first + count <= @store.contents.size
  proved require count * @store.chip.geometry.sector_size <= bytes.size

  claim @is_within_limit() and @has_written(old self, first, result?.sectors else 0, bytes)
  claim if result is some(run) {
    1 <= run.sectors <= count and @has_timed(old self, run) and @allows_wait(run.longest.micros())
  } else {
    @store.contents == old @store.contents and @store.time_since(old @store) == 0
  }

  claim if (old self).is_on_schedule() { @is_on_schedule() }

  @store.map.prefetch(first, count)
  if @plan.sectors == 0 { @make_plan() }
  spec planned = self
  temperature = @heat.temperature_of(first)
  block = try @plan.blocks[Int(temperature)]
  proof @store.room_is_the_chips(block)
  most = min(min(count, max_staged), min(@plan.sectors, @store.chip.room(block) - 1))
  if most <= 0 { return none }

  // Staged writes leave `used` behind, but only a plan's first run can start a report's stretch.
  used = @store.used
  sectors = @heat.note_run(first, u32(most), temperature)
  @plan.sectors -= sectors
  time = @store.stage(block, first, sectors, bytes)

  // The block still has room, and the plan has allowed for these sectors.
  proof {
    are_open_after(planned.open_blocks(), @open_blocks(), block)
    @staging_keeps_up(planned)
    @programs_keep_to_the_limit(block, sectors, time)
  }

  Run { pace: @plan.pace, sectors, time, longest: @longest_program(block, time), used }
}

// Works out what `write_one` would do with cold and hot sectors, and for how long that must hold.
fn Controller.make_plan(edit self) {
  proved require @is_within_limit()

  claim @is_within_limit()
  claim if (old self).is_on_schedule() { @is_on_schedule() }

  @settle()
  @plan = Plan { sectors: @room_for_new_data(), blocks: @open_fast }
  if @open_fast is [some(_), some(_)] or @may_open_fast() { return }

  // Both kinds of data share a block until a fast one may be opened, as when a block is freed.
  shared = @open_fast[Int(Temperature.cold)] else @open_fast[Int(Temperature.hot)]
  @plan.blocks = [shared else @open_dense; 2]
  @plan.sectors = min(@plan.sectors, @store.fewest_live_pages())
  if shared is none {
    @plan.pace = :overflow
  } else if @spare_blocks() > @reserve() {
    // Overwrites use up the shared block's room and add no data, which also lets the area grow.
    wanted = @store.used + @open_fast_room() + @store.chip.geometry.fast_pages + @lead()
    @plan.sectors = min(@plan.sectors, wanted - @sectors_allowed(@store.ledger.fast_blocks + 1))
  }
}
