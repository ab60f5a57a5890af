// Runs the drive beside the plainest version of one, which is a list of sectors.

import burstfold { Config, Drive, Geometry, Mode, Percent, RecoverySectors }
import random
import ./settings { any_share, least_limit }

type Blocks = Int where 5 <= it <= 24
type FastPages = Int where 1 <= it <= 4
type HeldBack = Int where 0 <= it <= 60
type Sectors = Int where 0 <= it <= 40

// Small drives, down to the least that's allowed, often with no capacity held back.
type Shape {
  blocks: Blocks,
  fast_pages: FastPages,
  held_back: HeldBack,
  fast_share: Percent,
  stream_sectors: Sectors,
  hot_window: Sectors,
}

// Each write of a sector stores a new number there, so no old copy can pass for the newest.
// `ends` has the sector after each write's last.
type Pair {
  drive: Drive,
  config: Config,
  changes_share: Bool,
  sectors: List<u32>,
  written: u32 = 0,
  ends: List<Int> = [],
}

// Each test runs with no limit on a sector's time, and again with the least one. It does both
// with a share that stays as it is, and with one that changes among the random steps.
fn Pair.new(shape: Shape, recovery_sectors: RecoverySectors? = none) -> Pair {
  most = (shape.blocks - 4) * 3 * shape.fast_pages
  capacity = most - most * shape.held_back / 100
  geometry = Geometry { blocks: shape.blocks, fast_pages: shape.fast_pages, sector_size: 4 }
  var config = Config {
    geometry,
    capacity,
    fast_share: shape.fast_share,
    stream_sectors: shape.stream_sectors,
    hot_window: u32(shape.hot_window),
    recovery_sectors,
  }

  config.max_wait = each(none, some(least_limit(config)))
  Pair {
    drive: Drive(config),
    config,
    changes_share: each(false, true),
    sectors: List.filled(capacity, u32(0)),
  }
}

fn Pair.write(edit self, first: Int, count: Int) {
  var bytes = List<u8>()
  for sector in first..first + count {
    @written += 1
    @sectors[sector] = @written
    bytes.put_le32(@written)
  }

  @ends.push(first + count)
  before = @drive.usage()
  receipt = @drive.write(first, bytes)
  after = @drive.usage()
  copies = after.fast_programs
    + after.dense_programs
    - before.fast_programs
    - before.dense_programs
    - count
  expect receipt.time == after.busy - before.busy
  expect receipt.longest <= (@config.max_wait else receipt.time)
  expect (receipt.pace is :folding | :compacting) == (copies > 0)
  expect (receipt.pace == :fast) == (receipt.time == 50us * count)
  if count == 1 and copies == 0 {
    is_dense = @drive.locate(first)?.mode == :dense
    expect (receipt.pace == :dense_erasing) == (is_dense and receipt.time > 200us)
  }
}

fn Pair.trim(edit self, first: Int, count: Int) {
  @sectors[first..first + count].fill(0)
  before = @drive.usage()
  @drive.trim(first, count)
  expect @drive.usage() == before
}

fn Pair.idle(edit self, budget: Duration) {
  start = @drive.usage().busy
  spent = @drive.idle(budget)
  expect spent <= budget and spent == @drive.usage().busy - start
}

fn Pair.set_fast_share(edit self, share: Percent) {
  before = copy @drive
  spent = @drive.set_fast_share(share)
  @config.fast_share = share
  expect @drive.fast_share() == share and @drive.fast_blocks() <= @drive.fast_limit()
  expect spent == @drive.usage().busy - before.usage().busy
  expect @drive.report.stretches == before.report.stretches

  had_room = @config.max_wait is none and before.fast_blocks() <= @drive.fast_limit()
  if share >= before.fast_share() or had_room { expect spent == 0us }
}

fn Pair.take_random_step(edit self, edit rng: random.Rng) {
  if @changes_share and rng.chance(0.08) {
    return @set_fast_share(any_share(@drive.fast_share(), edit rng))
  }

  first = rng.below(@sectors.size)
  count = 1 + rng.below(min(@sectors.size - first, 12))
  match rng.below(10) {
    0 => @trim(first, count)
    1..=2 => @write(first, count)
    3..=5 => @write(first % 5, 1)
    6 => @idle(1us * rng.below(if rng.chance(0.8) { 1500 } else { 50_000 }))
    else => @write(first, 1)
  }
}

fn Pair.check(edit self) {
  var bytes = List.filled(4 * @sectors.size, u8(255))
  @drive.read(0, edit bytes)
  expect List.filled_by(@sectors.size, sector => bytes.load_le32(4 * sector)) == @sectors
  expect @drive.used() == @sectors.count(value => value != 0)
  expect @blocks_with_data(:fast) <= @drive.fast_blocks() <= @drive.fast_limit()
}

fn Pair.blocks_with_data(self, mode: Mode) -> Int {
  var blocks = Set<Int>()
  for sector in 0..@sectors.size {
    if @drive.locate(sector) is some(place) and place.mode == mode { blocks.add(place.block) }
  }

  blocks.size
}

test "the drive agrees with a plain list after every step" (shape: Shape, seed: u32) {
  var pair = Pair(shape), rng = random.new(seed)
  for _ in 0..300 {
    pair.take_random_step(edit rng)
    pair.check()
  }
}

test "after any history, the whole capacity can be written twice with no rest" (
  shape: Shape,
  seed: u32,
) {
  var pair = Pair(Shape { ..shape, held_back: each(0, shape.held_back) }), rng = random.new(seed)
  for _ in 0..rng.below(200) { pair.take_random_step(edit rng) }

  var order = List.filled_by(pair.drive.capacity, sector => sector)
  for _ in 0..2 {
    rng.shuffle(edit order)
    for sector in order { pair.write(sector, 1) }
    pair.check()
  }
}

test "no stretch hides a wait that its pace doesn't name" (shape: Shape, seed: u32) {
  var pair = Pair(shape, recovery_sectors: 1), rng = random.new(seed)
  for _ in 0..600 { pair.take_random_step(edit rng) }
  for stretch in pair.drive.report.stretches {
    (sectors, time, longest) = (stretch.sectors, stretch.time, stretch.longest)
    expect match stretch.pace {
      :fast => time == 50us * sectors and longest == 50us
      :erasing => time > 50us * sectors
      :streaming | :overflow => time == 200us * sectors and longest == 200us
      :dense_erasing | :folding | :compacting => time > 200us * sectors
    }
  }
}

test "an idle drive runs out of work, and doesn't wear itself out" (shape: Shape, seed: u32) {
  var pair = Pair(shape), rng = random.new(seed)
  for _ in 0..rng.below(600) { pair.take_random_step(edit rng) }
  expect pair.drive.idle(10s) < 5s
  expect not pair.drive.is_folding() and pair.drive.idle(10s) == 0us
  pair.check()
}

test "a long quiet spell wins back nearly the room of a new drive with as much data" (
  shape: Shape,
  seed: u32,
) {
  var pair = Pair(Shape { ..shape, hot_window: 0 }), rng = random.new(seed)
  for _ in 0..rng.below(600) { pair.take_random_step(edit rng) }
  pair.idle(10s)

  var fresh = Drive(Config { ..pair.config, stream_sectors: 0, max_wait: none })
  fresh.write(0, List.filled(4 * pair.drive.used(), u8(1)))

  // It may leave two full fast blocks and an open one, and a limit may cost one more.
  blocks = 3 + Int(pair.config.max_wait is not none)
  expect pair.drive.burst_room() >= fresh.burst_room() - blocks * shape.fast_pages
}

test "at any share, a long quiet spell clears a quarter of the blocks that the data doesn't need" (
  shape: Shape,
  seed: u32,
) {
  var rng = random.new(seed)
  var pair = Pair(Shape { ..shape, fast_share: each(shape.fast_share, shape.fast_share / 4) })
  for _ in 0..rng.below(600) { pair.take_random_step(edit rng) }
  pair.idle(10s)
  pair.check()

  // One more block is kept for a fold to start with, and a limit keeps another.
  unneeded = shape.blocks - 4 - pair.drive.used().ceil_div(3 * shape.fast_pages)
  kept = 1 + Int(pair.config.max_wait is not none)
  expect shape.blocks - pair.blocks_with_data(:dense) - kept >= unneeded / 4
}

test "if every write is streamed, a share under 25 rests just as a share of 25 does" (
  shape: Shape,
  seed: u32,
) {
  var small = Pair(Shape { ..shape, fast_share: shape.fast_share % 25, stream_sectors: 0 })
  small.changes_share = false
  var quarter = copy small, small_rng = random.new(seed), quarter_rng = random.new(seed)
  quarter.set_fast_share(25)
  for _ in 0..300 {
    small.take_random_step(edit small_rng)
    quarter.take_random_step(edit quarter_rng)
    expect small.drive.usage() == quarter.drive.usage()
  }
}

// A drive with some history, on which a burst that's written backward or to even sectors is no
// stream.
fn ready_for_burst(shape: Shape, edit rng: random.Rng) -> Pair {
  var pair = Pair(Shape { ..shape, stream_sectors: 8 })
  for _ in 0..rng.below(150) { pair.take_random_step(edit rng) }

  // This makes the drive forget the runs that it was following.
  for _ in 0..64 { pair.write(0, 1) }
  pair.idle(1us * rng.below(30_000))
  pair.drive.restart_report()
  pair
}

test "a burst of new data slows down just where the drive said" (shape: Shape, seed: u32) {
  var rng = random.new(seed)
  var pair = ready_for_burst(shape, edit rng)
  room = pair.drive.burst_room()
  unwritten = pair.drive.capacity - pair.drive.used()
  for sector in reverse 0..pair.drive.capacity {
    if pair.sectors[sector] == 0 { pair.write(sector, 1) }
  }

  slow = pair.drive.report.stretches.first_where(stretch => stretch.pace is not :fast | :erasing)
  expect slow?.start == if room < unwritten { some(room) } else { none }
}

test "a burst that the drive had room for fits, even with overwrites" (shape: Shape, seed: u32) {
  var rng = random.new(seed)
  var pair = ready_for_burst(shape, edit rng)
  for _ in 0..pair.drive.burst_room() { pair.write(rng.below(pair.drive.capacity) / 2 * 2, 1) }
  expect pair.drive.report.stretches.all(stretch => stretch.pace is :fast | :erasing)
}

// The sectors that a write can start at without continuing a run, from the last to the first.
fn Pair.sectors_off_runs(self) -> List<Int> {
  List
    .filled_by(@sectors.size, at => @sectors.size - 1 - at)
    .filter(sector => not @ends.last_items(64).has(sector))
}

// Writes some sectors to a copy of the drive, and returns how many it took before one overflowed or
// waited for a fold.
fn Pair.try_burst(self, sectors: [Int]) -> Int {
  var drive = copy @drive
  for at, sector in sectors {
    if drive.write(sector, [1, 0, 0, 0]).pace is not :fast | :erasing { return at }
  }

  sectors.size
}

// Unlike `ready_for_burst`, this reaches drives whose limit has just been lowered by a stream.
test "the room for a burst is right after every step" (shape: Shape, seed: u32) {
  var pair = Pair(Shape { ..shape, stream_sectors: 3 }), rng = random.new(seed)
  for _ in 0..100 {
    pair.take_random_step(edit rng)
    (room, sectors) = (pair.drive.burst_room(), pair.sectors_off_runs())
    expect pair.try_burst(sectors.first_items(room)) == min(room, sectors.size)

    unwritten = sectors.filter(sector => pair.sectors[sector] == 0)
    (forecast, taken) = (min(room, unwritten.size), pair.try_burst(unwritten))
    expect taken == forecast or (taken > forecast and pair.drive.is_folding())
  }
}
