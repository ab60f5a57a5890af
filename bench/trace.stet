// Times a drive designer's long trace: bursts with rests, a stream, overwrites of the full drive,
// trims, and then lookups and reads.
//
// Usage: trace BLOCKS FAST_PAGES SECTOR_SIZE RUNS [RECOVERY_SECTORS]. A sector has to be at least 4
// bytes.
//
// It prints a digest of the drive's answers after each part, so that two builds can be compared,
// and logs the real time that the part took.

import burstfold { Config, Count, Drive, Geometry }
import random

const journal_sectors = 4000
const burst_sectors = 10_000
const piece_sectors = 64
const trim_sectors = 256

type Trace {
  drive: Drive,
  rng: random.Rng,
  // Random bytes. Each write stamps a new number on the start of each of its sectors.
  outgoing: List<u8>,
  incoming: List<u8>,
  stamp: u32 = 0,
  digest: u64 = 0,
}

fn Trace.note(edit self, answer: Int) { @digest = @digest *% 0x100_0000_01b3 +% u64.wrap(answer) }

fn Trace.write(edit self, first: Int, count: Int) {
  size = @drive.sector_size
  for at in 0..count {
    @stamp +%= 1
    @outgoing.store_le32(at * size, @stamp)
  }

  receipt = @drive.write(first, @outgoing[..count * size])
  @note(receipt.time.micros() + Int(receipt.pace))
}

fn Trace.note_report(edit self) {
  for stretch in copy @drive.report.stretches {
    for answer in [Int(stretch.pace), stretch.start, stretch.used, stretch.sectors] {
      @note(answer)
    }

    @note(stretch.time.micros())
  }
}

fn Trace.write_bursts(edit self) {
  capacity = @drive.capacity
  var written = 0
  while written < capacity {
    @note(@drive.burst_room())
    @drive.restart_report()
    end = min(written + burst_sectors, capacity)
    while written < end {
      span = if @rng.below(3) == 0 { min(journal_sectors, capacity) } else { capacity }
      count = min(1 + @rng.below(8), span)
      @write(@rng.below(span - count + 1), count)
      written += count
    }

    @note_report()

    // From 10 ms to 10 s, with each power of ten as likely as the next.
    micros = (1e4 * 1000.0.pow(@rng.float())).to_int() else panic("a spell is at most 10 s")
    @note(@drive.idle(1us * micros).micros())
    @note(Int(@drive.is_folding()))
  }
}

fn Trace.write_stream(edit self) {
  capacity = @drive.capacity
  for first in 0..capacity by piece_sectors { @write(first, min(piece_sectors, capacity - first)) }
}

fn Trace.overwrite(edit self) {
  for _ in 0..@drive.capacity / 4 { @write(@rng.below(@drive.capacity), 1) }
}

fn Trace.trim(edit self) {
  capacity = @drive.capacity
  var runs = List.filled_by(capacity / trim_sectors, at => at * trim_sectors)
  @rng.shuffle(edit runs)
  for first in runs[..runs.size / 5] { @drive.trim(first, trim_sectors) }
  @note(@drive.idle(24h).micros())
}

fn Trace.look_up(edit self) {
  capacity = @drive.capacity
  for _ in 0..capacity {
    if @drive.locate(@rng.below(capacity)) is some(place) {
      @note(place.block * 4099 + place.page * 2 + Int(place.mode))
    }
  }
}

fn Trace.read_at_random(edit self) {
  (capacity, size) = (@drive.capacity, @drive.sector_size)
  for _ in 0..capacity {
    time = @drive.read(@rng.below(capacity), edit @incoming[..size])
    @note(time.micros() + @incoming.load_le32(0))
  }
}

fn Trace.read_in_order(edit self) {
  (capacity, size) = (@drive.capacity, @drive.sector_size)
  for first in 0..capacity by piece_sectors {
    count = min(piece_sectors, capacity - first)
    @note(@drive.read(first, edit @incoming[..count * size]).micros())
    for at in 0..count { @note(@incoming.load_le32(at * size)) }
    @note(@incoming[count * size - 1])
  }
}

fn Trace.time<E>(edit self, name: Str, part: fn(edit Trace) fails E) {
  start = Clock.monotonic()
  part(edit self)
  Log.line("{(Clock.monotonic() - start).ms()} ms")

  @note_report()
  for answer in [@drive.used(), @drive.fast_blocks(), @drive.fast_limit()] { @note(answer) }
  Console.print("{name.pad_end(14)}{@digest.hex(16)} {@drive.usage()}")
}

fn run(config: Config, seed: Int) {
  var rng = random.new(seed)
  outgoing = rng.bytes(piece_sectors * config.geometry.sector_size)
  incoming = List.filled(outgoing.size, u8(0))
  var load = Trace { drive: Drive(config), rng, outgoing, incoming }
  load.time("bursts", Trace.write_bursts)
  load.time("stream", Trace.write_stream)
  load.time("overwrites", Trace.overwrite)
  load.time("trims", Trace.trim)
  load.time("lookups", Trace.look_up)
  load.time("random reads", Trace.read_at_random)
  load.time("whole read", Trace.read_in_order)
}

fn main() -> u8 {
  counts = Env.args().map(arg => Count.of(try arg.to_int()))
  if counts is [some(blocks), some(fast_pages), some(sector_size), some(runs), ..]
      and counts[4..] is [] | [some(_)]
      and sector_size >= 4 {
    geometry = Geometry { blocks, fast_pages, sector_size }
    config = Config { geometry, recovery_sectors: if counts.size > 4 { counts[4] } else { none } }
    for seed in 0..runs { run(config, seed) }
    return 0
  }

  Log.line("usage: trace BLOCKS FAST_PAGES SECTOR_SIZE RUNS [RECOVERY_SECTORS]")
  Log.line("A sector has to be at least 4 bytes.")
  2
}
