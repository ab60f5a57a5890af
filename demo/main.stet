// Puts a small drive through a day's work, and shows where its write speed falls off.

import burstfold { Config, Drive, Geometry }
import random
import unicode

const sector_size = 4096

// 1,024 blocks of 64 KiB, or 192 KiB when they're dense.
const config = Config { geometry: Geometry { blocks: 1024, fast_pages: 16, sector_size } }

fn megabytes(sectors: Int) -> Text { (F64(sectors * sector_size) / 1e6).to_fixed(1) }

// Writes every sector once, in an order that's no stream.
fn write_shuffled(edit drive: Drive, edit rng: random.Rng) {
  var order = List.filled_by(drive.capacity, sector => sector)
  rng.shuffle(edit order)
  for sector in order { drive.write(sector, [u8(1); sector_size]) }
}

fn show_falloff() {
  var drive = Drive(config), rng = random.new(1)
  Console.print("Filling {megabytes(drive.capacity)} MB at random, with no rest.")
  Console.print(
    "The drive expects the first {drive.burst_room().with_commas()} sectors to be fast.\n"
  )
  write_shuffled(edit drive, edit rng)
  Console.print("{drive.report}")

  Console.print("Overwriting all of it, after a quiet spell.\n")
  drive.idle(1m)
  drive.restart_report()
  write_shuffled(edit drive, edit rng)
  Console.print("{drive.report}")
}

fn show_shrinking() {
  var drive = Drive(config)
  var rows: List<List<Text>> = [["full", "fast blocks allowed", "MB of burst"]]
  for percent in 0..=100 by 20 {
    used = drive.capacity * percent / 100
    drive.write(drive.used(), List.filled((used - drive.used()) * sector_size, u8(2)))
    rows.push(["{percent}%", "{drive.fast_limit()}", megabytes(drive.burst_room())])
  }

  Console.print("Streaming files in. They skip the fast area, which shrinks to make way.\n")
  Console.print(unicode.format_table(rows, [:right, :right, :right]))
}

// Four in five writes go to a small journal, and the drive rests after each burst.
fn sectors_folded(hot_window: u32) -> Int {
  var drive = Drive(Config { ..config, hot_window }), rng = random.new(2)
  for _ in 0..100 {
    for _ in 0..200 {
      sector = rng.below(if rng.chance(0.8) { 200 } else { drive.capacity })
      drive.write(sector, [u8(3); sector_size])
    }

    drive.idle(1s)
  }

  drive.usage().dense_programs
}

// Fills a larger drive in a scattered order and overwrites it in another, and then rests it.
fn cost_of_limit(max_wait: Duration?) -> List<Text> {
  geometry = Geometry { blocks: 1024, fast_pages: 64, sector_size: 1 }
  var drive = Drive(Config { geometry, max_wait })
  var row: List<Text> = [
    if max_wait is some(limit) { "{limit}" } else { "none" },
    drive.burst_room().with_commas(),
  ]
  for step in [7919, 104_729] {
    var time = 0us, longest = 0us
    for at in 0..drive.capacity {
      receipt = drive.write(at * step % drive.capacity, [4])
      (time, longest) = (time + receipt.time, max(longest, receipt.longest))
    }

    row.append([time.float_seconds().to_fixed(1), longest.micros().with_commas()])
  }

  drive.idle(1000s)
  row.push(drive.burst_room().with_commas())
  row
}

fn show_limit() {
  var rows: List<List<Text>> = [
    ["max_wait", "burst", "fill s", "longest µs", "overwrite s", "longest µs", "burst after rest"],
  ]
  for max_wait in [none, some(12ms)] { rows.push(cost_of_limit(max_wait)) }

  Console.print("Filling and overwriting a larger drive, with and without a limit on the wait.\n")
  Console.print(unicode.format_table(rows, [:right; 7]))
}

fn main() {
  show_falloff()
  show_limit()
  show_shrinking()
  Console.print("Writing 20,000 sectors in bursts, mostly to a journal.\n")
  Console.print("{sectors_folded(0).with_commas()} are folded if nothing is put off.")
  Console.print("{sectors_folded(2000).with_commas()} are folded if hot data waits.")
}
