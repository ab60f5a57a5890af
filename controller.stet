// Decides where each sector is written, and when blocks are folded.
//
// This file has the state, and the calls that decide nothing. Each part in controller/ has one job.

part controller/write, controller/plan, controller/room, controller/forecast
part controller/share, controller/quiet, controller/hot, controller/folding
part proofs/controller, proofs/schedule

import ./chip { Mode, end_of_clock }
import ./config { Config }
import ./fold { Fold, gain_of, is_sure_to_gain, shortfall_of, shortfall_with }
import ./heat { Heat, Temperature }
import ./ledger { Status }
import ./pacing { Pacing }
import ./proofs/lists { one_piece_is_enough, piece, with_pieces, with_range }
import ./sizing {
  Percent, each_block_allows_a_dense_one, fewer_blocks_allow_more, fits_on_chip,
  higher_share_allows_more, most_allowed, working_blocks,
}
import ./speed { Pace, Run }
import ./staging { max_staged }
import ./store { Counts, Opening, Store }

pub type Controller {
  pub readonly store: Store,
  pub readonly fold: Fold? = none,
  pub readonly fast_share: Percent,
  // This is none if there's no `max_wait`, and then a write folds only when it can't go on.
  pacing: Pacing?,
  heat: Heat,
  // For each hot block, the heat's time when it was closed.
  closed_at: List<Int>,
  // The fast block that's open for each `Temperature`. Hot data is kept apart so that whole blocks
  // of it go stale without being copied.
  open_fast: [u32?; 2] = [none, none],
  open_dense: u32? = none,
  plan: Plan = Plan {},
}
  claim fits_on_chip(@store.chip.geometry, @store.contents.size)
  claim @heat.covers(@store.contents.size) and @closed_at.size == @store.chip.geometry.blocks
  claim are_open(@open_fast, @open_dense, @store.openings())
  claim every planned in @plan.blocks {
    if planned is some(block) {
      block < @store.chip.geometry.blocks and (@plan.sectors <= 0 or @store.has_room(block, 1))
    }
  }
  claim if @fold is some(fold) { fold.is_under_way(@store) } else { @store.folding is none }
  // There's always a free block for a fold to start with.
  claim @store.ledger.free_blocks() >= Int(@fold is none)
  claim every pub method {
    if (old self).is_within_limit() { @is_within_limit() }
  }
  claim if @fold is some(fold) { 0 < fold.copied() < @store.chip.geometry.pages_when_dense() }
  claim every method { @store.time_since(old @store) >= 0 }
  claim if @pacing is some(pacing) { pacing.keeps_up(@store.chip.geometry, @store.contents.size) }
  claim every pub method {
    if (old self).is_on_schedule() { @is_on_schedule() }
  }

// The fast area is within its limit, and still will be if all that's staged or planned is new data.
pub spec fn Controller.is_within_limit(self) -> Bool {
  @allows(@store.ledger.fast_blocks, @store.used_upper_bound() + max(@plan.sectors, 0))
}

pub fn Controller.new(config: Config, capacity: u32, pacing: Pacing?) -> Controller {
  proved require fits_on_chip(config.geometry, capacity)
  proved require if pacing is some(given) { given.keeps_up(config.geometry, capacity) }

  claim result.is_on_schedule()
    and result.pacing == pacing
    and result.store.chip.timing == config.timing
  claim result.is_within_limit() and result.store.chip.geometry == config.geometry
  claim result.is_settled() and result.store.ledger.fast_blocks == 0
  claim result.store.contents.size == capacity
  claim result.store.contents.all(bytes => bytes == repeated_byte(0, config.geometry.sector_size))

  Controller {
    store: Store(config.geometry, config.timing, capacity),
    fast_share: config.fast_share,
    pacing,
    heat: Heat(capacity, config.hot_window),
    closed_at: List.filled(config.geometry.blocks, 0),
  }
}

pub inline fn Controller.read(edit self, sector: Size, edit bytes: [u8]) -> Duration {
  proved require sector < @store.contents.size and bytes.size == @store.chip.geometry.sector_size

  claim bytes == @store.contents[sector]

  @store.read(sector, edit bytes)
}

pub fn Controller.read_all(edit self, first: Int, count: Int, edit bytes: [u8]) -> Duration {
  proved require 0 <= first <= first + count <= @store.contents.size
  proved require bytes.size == count * @store.chip.geometry.sector_size

  claim every at in 0..count {
    piece(bytes, at, @store.chip.geometry.sector_size) == @store.contents[first + at]
  }

  @store.read_all(first, count, edit bytes)
}

pub fn Controller.trim(edit self, first: Int, count: Int) {
  proved require 0 <= first <= first + count <= @store.contents.size

  claim @store.contents == with_range(
    old @store.contents,
    first,
    count,
    repeated_byte(0, @store.chip.geometry.sector_size),
  )

  @settle()
  @store.trim(first, count)
}

// Brings the store up to date, and drops the plan.
pub fn Controller.settle(edit self) {
  claim @is_settled() and @store.has_settled(old @store)

  @store.settle()
  @plan.sectors = 0
}
