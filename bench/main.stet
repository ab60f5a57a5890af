// Times the simulator itself on a large drive, and checks every sector afterward.
//
// Usage: bench BLOCKS FAST_PAGES SECTOR_SIZE [MAX_WAIT_MS]. A sector has to be at least 4 bytes.

import burstfold { Config, Count, Drive, Geometry, Percent }
import random

data WrongData { sector: Int }
data OverLimit { wait: Duration }

// Each write stores a new number at the start of its sector, and `expected` has the newest ones.
type Bench {
  drive: Drive,
  max_wait: Duration?,
  expected: List<u32>,
  buffer: List<u8>,
  written: u32 = 0,
}

fn Bench.write(edit self, first: Int, count: Int) {
  for at in 0..count {
    @written +%= 1
    @expected[first + at] = @written
    @buffer.store_le32(at * @drive.sector_size, @written)
  }

  wait = @drive.write(first, @buffer[..count * @drive.sector_size]).longest
  if @max_wait is some(limit) and wait > limit { fail OverLimit { wait } }
}

fn Bench.check(edit self, sector: Int) {
  @drive.read(sector, edit @buffer[..@drive.sector_size])
  if @buffer.load_le32(0) != @expected[sector] { fail WrongData { sector } }
}

// Prints the real time for each of the caller's sectors, and how many pages that had programmed.
fn Bench.time<E>(edit self, name: Str, sectors: Int, work: fn(edit Bench) fails E) {
  (start, before) = (Clock.monotonic(), @drive.usage())
  work(edit self)
  (time, after) = (Clock.monotonic() - start, @drive.usage())

  programs =
    after.fast_programs + after.dense_programs - before.fast_programs - before.dense_programs
  nanoseconds = (1000.0 * F64(time.micros()) / F64(sectors)).to_fixed(1)
  per_sector = (F64(programs) / F64(sectors)).to_fixed(2)
  Console.print(
    "{name.pad_end(28)}{nanoseconds.pad_start(8)} ns a sector, {per_sector} pages programmed"
  )
}

const stream_piece = 64
const burst = 10_000
const shares: List<Percent> = [100, 0, 100, 10]

fn run(geometry: Geometry, max_wait: Duration?) {
  drive = Drive(Config { geometry, max_wait })
  capacity = drive.capacity
  var rng = random.new(1)
  var bench = Bench {
    drive,
    max_wait,
    expected: List.filled(capacity, u32(0)),
    buffer: List.filled(stream_piece * geometry.sector_size, u8(0)),
  }

  Console.print("{capacity.with_commas()} sectors of {geometry.sector_size} bytes")
  bench.time("random bursts, with rests", capacity, (edit timed) => {
    for at in 1..=capacity {
      timed.write(rng.below(capacity), 1)
      if at % burst == 0 { timed.drive.idle(1h) }
    }
  })

  bench.time("a stream over the drive", capacity, (edit timed) => {
    for first in 0..capacity by stream_piece {
      timed.write(first, min(stream_piece, capacity - first))
    }
  })

  overwrites = capacity.ceil_div(4)
  bench.time("random overwrites when full", overwrites, (edit timed) => {
    for _ in 0..overwrites { timed.write(rng.below(capacity), 1) }
  })

  bench.time("random reads", capacity, (edit timed) => {
    for _ in 0..capacity { timed.check(rng.below(capacity)) }
  })

  bench.time("reading it all in order", capacity, (edit timed) => {
    for sector in 0..capacity { timed.check(sector) }
  })

  // The first share lets the fast area grow as large as it can be, and the next folds all of it.
  bench.drive.trim(0, capacity)
  bench.expected.fill(0)
  bench.time("refilling at several shares", shares.size * overwrites, (edit timed) => {
    for share in shares {
      timed.drive.set_fast_share(share)
      for _ in 0..overwrites { timed.write(rng.below(capacity), 1) }
    }
  })

  for sector in 0..capacity { bench.check(sector) }
}

fn main() -> u8 {
  counts = Env.args().map(arg => Count.of(try arg.to_int()))
  if counts is [some(blocks), some(fast_pages), some(sector_size), ..]
      and counts[3..] is [] | [some(_)]
      and sector_size >= 4 {
    max_wait = if counts[3..] is [some(ms)] { some(1ms * ms) } else { none }
    run(Geometry { blocks, fast_pages, sector_size }, max_wait)
    return 0
  }

  Log.line("usage: bench BLOCKS FAST_PAGES SECTOR_SIZE [MAX_WAIT_MS]")
  Log.line("A sector has to be at least 4 bytes.")
  2
}
