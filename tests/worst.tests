// Tries to make a sector wait for longer than the least limit, by writing in the worst order.

import burstfold { Config, Drive, Geometry, Timing }
import random
import ./settings { least_limit, standard }

// Erases take next to no time and both reads take the same, so one page too many breaks the limit.
const timing = Timing { erase: 1us, fast_read: 20us }

type Attack { drive: Drive, geometry: Geometry, limit: Duration, rng: random.Rng }

fn Attack.new(config: Config, seed: Int) -> Attack {
  limit = least_limit(config)
  drive = Drive(Config { ..config, max_wait: limit })
  Attack { drive, geometry: config.geometry, limit, rng: random.new(seed) }
}

fn Attack.write(edit self, first: Int, count: Int = 1) {
  expect @drive.write(first, List.filled(count, u8(1))).longest <= @limit
  expect @drive.fast_blocks() <= @drive.fast_limit()
}

// Overwrites a sector in each of the fullest blocks, so that none is ever cheap to compact.
fn Attack.thin_evenly(edit self) {
  var blocks = List.filled(@geometry.blocks, List<Int>())
  for sector in 0..@drive.capacity {
    if @drive.locate(sector) is some(place) { blocks[place.block].push(sector) }
  }

  most = blocks.map(sectors => sectors.size).max()
  for sectors in blocks {
    if sectors.size == most and @rng.choice(sectors) is some(sector) { @write(sector) }
  }
}

// Fills the drive with new data, which lowers the fast limit as quickly as it can fall. The brief
// quiet spells leave folds under way that have hardly begun.
fn Attack.fill(edit self, piece: Int) {
  for first in reverse 0..@drive.capacity {
    if first % piece != 0 or @drive.locate(first) is not none { continue }
    if @rng.chance(0.2) and not @drive.is_folding() { @drive.idle(230us) }
    @write(first, min(piece, @drive.capacity - first))
  }
}

fn any_tight_config(edit rng: random.Rng) -> Config {
  geometry = Geometry { blocks: rng.between(5, 30), fast_pages: rng.between(1, 8), sector_size: 1 }
  most = (geometry.blocks - 4) * 3 * geometry.fast_pages
  capacity = most - rng.below(most.ceil_div(each(2, 10, 1000)))
  Config { geometry, timing, capacity, fast_share: each(50, 100), stream_sectors: 3 }
}

test "no order of writes, trims and brief spells breaks the least limit" (seed: u32) {
  set_time_limit(120s)
  var rng = random.new(seed)
  var attack = Attack(any_tight_config(edit rng), seed)
  for _ in 0..4 {
    attack.fill(rng.between(1, 4))
    for _ in 0..rng.below(12) { attack.thin_evenly() }

    odds = rng.float()
    for sector in 0..attack.drive.capacity {
      if rng.chance(odds) { attack.drive.trim(sector, 1) }
    }

    if rng.chance(0.5) { attack.drive.idle(1ms * rng.below(100)) }
    for _ in 0..rng.below(12) { attack.thin_evenly() }
  }
}

// Lowers the share as far as the fast blocks allow, so that the limit is about to force a fold.
fn Attack.squeeze(edit self) {
  spare = @geometry.blocks - 4 - @drive.used().ceil_div(3 * @geometry.fast_pages)
  if spare > 0 {
    @drive.set_fast_share((100 * @drive.fast_blocks()).ceil_div(spare))
  }
}

test "no change of share breaks the least limit" (seed: u32) {
  set_time_limit(120s)
  var rng = random.new(seed)
  var attack = Attack(any_tight_config(edit rng), seed)
  for sector in reverse 0..attack.drive.capacity {
    attack.write(sector)
    match attack.rng.below(12) {
      0 => attack.squeeze()
      1 => attack.drive.set_fast_share(100)
      2 => attack.drive.idle(230us)
      3 => attack.thin_evenly()
      else => {}
    }
  }
}

test "a full drive that's thinned evenly keeps its least limit" {
  set_time_limit(120s)
  geometry = Geometry { ..standard.geometry, sector_size: 1 }

  // The first is the largest capacity that has the default one's least limit.
  var attack = Attack(Config { geometry, timing, capacity: each(11_384, 12_096) }, 1)
  attack.write(0, attack.drive.capacity)
  for _ in 0..100 { attack.thin_evenly() }
  expect attack.drive.report.stretches.any(stretch => stretch.longest > attack.limit - 220us)
}
