// Runs the drive beside the plain version of its policy, and compares every answer.

import burstfold { Config, Drive, Geometry, Percent, Timing }
import random
import ./plain { PlainDrive }
import ./settings { any_share, least_limit }

type Twins { drive: Drive, plain: PlainDrive, rng: random.Rng }

fn Twins.new(config: Config, seed: Int) -> Twins {
  drive = Drive(config)
  Twins { plain: PlainDrive(config, drive.capacity), drive, rng: random.new(seed) }
}

fn Twins.write(edit self, first: Int, count: Int) {
  bytes = @rng.bytes(count * @drive.sector_size)
  expect @drive.write(first, bytes) == @plain.write(first, bytes)
  @compare(first, count)
}

fn Twins.read(edit self, first: Int, count: Int) {
  var bytes = List.filled(count * @drive.sector_size, u8(99))
  time = @drive.read(first, edit bytes)
  expect (bytes, time) == @plain.read(first, count)
  @compare(first, count)
}

fn Twins.trim(edit self, first: Int, count: Int) {
  @drive.trim(first, count)
  @plain.trim(first, count)
  @compare(first, count)
}

fn Twins.idle(edit self, budget: Duration) {
  expect @drive.idle(budget) == @plain.idle(budget)
  @compare(0, 0)
}

fn Twins.set_fast_share(edit self, share: Percent) {
  expect @drive.set_fast_share(share) == @plain.set_fast_share(share)
  @compare(0, 0)
}

fn Twins.restart_report(edit self) {
  @drive.restart_report()
  @plain.written.clear()
}

// Compares the drives' states, and where they have some sectors.
fn Twins.compare(self, first: Int, count: Int) {
  expect @drive.usage() == @plain.usage and @drive.report.stretches == @plain.stretches()
  expect @drive.used() == @plain.used and @drive.is_folding() == @plain.is_folding()
  expect @drive.fast_blocks() == @plain.fast_blocks and @drive.fast_limit() == @plain.fast_limit()
  expect @drive.burst_room() == @plain.burst_room() and @drive.fast_share() == @plain.fast_share()
  for sector in first..first + count { expect @drive.locate(sector) == @plain.locate(sector) }
}

// `calm` is the odds against a step's being anything but a write.
fn Twins.take_random_step(edit self, calm: Int) {
  first = @rng.below(if @rng.chance(0.3) { min(12, @drive.capacity) } else { @drive.capacity })
  count = min(@rng.between(1, one_of([1, 1, 8, 8, 20, 150], edit @rng)), @drive.capacity - first)
  match @rng.below(5 * calm) {
    0 => @trim(first, count)
    1 => @read(first, count)
    2 => @idle(1us * @rng.below(one_of([1500, 50_000, 1 << 60], edit @rng)))
    3 => @restart_report()
    4 => @write(first, 0)
    else => @write(first, count)
  }
}

fn one_of(choices: [Int], edit rng: random.Rng) -> Int { choices[rng.below(choices.size)] }

fn any_config(edit rng: random.Rng, longest_delays: [Int]) -> Config {
  fast_pages = one_of([1, 2, 3, 4, 11, 32, 50], edit rng)
  blocks = rng.between(5, if fast_pages < 5 { 90 } else { 16 })
  most = (blocks - 4) * 3 * fast_pages
  longest = one_of(longest_delays, edit rng)
  delays = List.filled_by(5, _ => 1us * rng.between(1, longest))
  Config {
    geometry: Geometry {
      blocks,
      fast_pages,
      sector_size: one_of([1, 3, 4, 4, 4, 8, 65, 100], edit rng),
    },
    timing: Timing {
      fast_read: delays[0],
      dense_read: delays[1],
      fast_program: delays[2],
      dense_program: delays[3],
      erase: delays[4] * 10,
    },
    capacity: most - most * one_of([0, 7, 7, 30, 60], edit rng) / 100,
    fast_share: one_of([0, 10, 50, 50, 100], edit rng),
    stream_sectors: one_of([0, 6, 30, 1024, 1024], edit rng),
    hot_window: u32(one_of([0, 1, 3, 8, 20, 70, 300, 0xffff_ffff], edit rng)),
    recovery_sectors: if rng.chance(0.2) {
      none
    } else {
      one_of([1, 2, 3, 7, 20, 70, Int.max_value()], edit rng)
    },
  }
}

fn compare_histories(config: Config, seed: Int, edit rng: random.Rng) {
  var twins = Twins(config, seed)
  for _ in 0..4 {
    calm = one_of([2, 6, 40], edit rng)
    for _ in 0..100 { twins.take_random_step(calm) }
    twins.compare(0, twins.drive.capacity)
    twins.read(0, twins.drive.capacity)
  }
}

test "any drive gives the plain version's answers" (seed: u32) {
  set_time_limit(120s)
  var rng = random.new(seed)

  // The longest of these delays take the chip's clock to the end of a Duration's range.
  config = any_config(edit rng, [300, 300, 300, 1 << 52])
  compare_histories(config, seed, edit rng)
}

test "any drive with a limit gives the plain version's answers" (seed: u32) {
  set_time_limit(120s)
  var rng = random.new(seed)

  // These may stop the clock too, but leave the least limit within a Duration's range.
  config = any_config(edit rng, [300, 300, 300, 1 << 51])
  max_wait = least_limit(config) + 1us * rng.below(one_of([1, 1, 3000, 100_000], edit rng))
  compare_histories(Config { ..config, max_wait }, seed, edit rng)
}

test "any drive whose share keeps changing gives the plain version's answers" (seed: u32) {
  set_time_limit(120s)
  var rng = random.new(seed)
  config = any_config(edit rng, [300, 300, 300, 1 << 51])
  limit = least_limit(config) + 1us * rng.below(one_of([1, 1, 3000, 100_000], edit rng))
  var twins = Twins(Config { ..config, max_wait: each(none, some(limit)) }, seed)
  for _ in 0..20 {
    twins.set_fast_share(any_share(twins.drive.fast_share(), edit rng))
    calm = one_of([2, 6, 40], edit rng)
    for _ in 0..one_of([0, 1, 5, 20, 60], edit rng) { twins.take_random_step(calm) }
  }

  twins.read(0, twins.drive.capacity)
}

test "a designer's trace gets the plain version's answers" {
  set_time_limit(120s)
  geometry = Geometry { blocks: 100, fast_pages: 32, sector_size: each(4, 24, 72) }
  var twins = Twins(Config { geometry, hot_window: 800 }, 1), rng = random.new(2)
  capacity = twins.drive.capacity
  for _ in 0..20 {
    twins.restart_report()
    for _ in 0..100 {
      twins.write(rng.below(if rng.chance(0.33) { 200 } else { capacity - 8 }), rng.between(1, 8))
    }

    twins.idle(1ms * rng.between(1, 150))
  }

  for first in 0..capacity by 64 { twins.write(first, min(64, capacity - first)) }
  for _ in 0..capacity / 4 { twins.write(rng.below(capacity), 1) }
  for _ in 0..7 { twins.trim(rng.below(capacity - 256), 256) }
  twins.idle(1h)
  twins.read(0, capacity)
}

test "hot data stops sharing a block at the same sector as in the plain version" {
  geometry = Geometry { blocks: 10, fast_pages: 8, sector_size: 1 }
  max_wait = each(none, some(9ms))
  var twins = Twins(Config { geometry, fast_share: 100, stream_sectors: 8, max_wait }, 1)

  // Near this point, a second fast block is allowed only once overwrites have used up the first's
  // room.
  twins.write(0, each(78..92))
  for _ in 0..10 { twins.write(0, 1) }
}
