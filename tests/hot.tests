// Which data is hot, and when it's folded, in worked cases and on generated drives.

import burstfold { Config, Drive, Geometry }
import random
import ./settings { any_share, least_limit, standard }
import ./stamped { Stamped }

fn folded_sectors(drive: Drive) -> Int { drive.usage().fast_reads }

test "a stream doesn't make a sector hot" {
  var stamped = Stamped(standard)
  stamped.write(0, 1024)
  stamped.write_even_sectors(0, 94)
  expect stamped.drive.idle(1h) == 19_080us
  expect folded_sectors(stamped.drive) == 48 and stamped.drive.fast_blocks() == 0
  stamped.check_data()
}

test "an earlier write that's no stream does make a sector hot" {
  var stamped = Stamped(standard)
  for _ in 0..2 { stamped.write_even_sectors(0, 94) }
  expect stamped.drive.idle(1h) == 9000us
  expect folded_sectors(stamped.drive) == 0 and stamped.drive.fast_blocks() == 3
  stamped.check_data()
}

test "neither time nor a stream cools hot data, but a window of other writes does" {
  var stamped = Stamped(Config { ..standard, hot_window: 100 })
  for _ in 0..2 { stamped.write_even_sectors(0, 94) }
  stamped.write(2000, 1024)
  expect stamped.drive.idle(1000h) == 9000us and folded_sectors(stamped.drive) == 0

  (writes, time, folded) = each((100, 37_080us, 48), (99, 18_000us, 0))
  for _ in 0..writes { stamped.write(9000) }
  expect stamped.drive.idle(1h) == time and folded_sectors(stamped.drive) == folded
  stamped.check_data()
}

// All of its data is hot, and has 96 fast blocks of a limit of 110.
fn crowded_with_hot_data() -> Stamped {
  var stamped = Stamped(standard)
  for _ in 0..3 { stamped.write_even_sectors(0, 2998) }
  stamped
}

test "hot data that a higher share has made room for isn't folded, even after a brief spell" {
  var stamped = crowded_with_hot_data()
  brief = each(1ms, 0us)
  stamped.drive.idle(brief)
  stamped.drive.set_fast_share(100)
  expect stamped.drive.idle(1h) == 480ms - brief
  expect folded_sectors(stamped.drive) == 0 and stamped.fast_area() == (96, 220, 1500)
  stamped.check_data()
}

test "hot data that a trim has made room for isn't folded, even after a brief spell" {
  var stamped = crowded_with_hot_data()
  stamped.drive.idle(1ms)
  stamped.trim(1200, 1800)
  expect stamped.drive.idle(1h) == 644ms
  expect folded_sectors(stamped.drive) == 0 and stamped.fast_area() == (41, 119, 1084)
  stamped.check_data()
}

test "once hot data has room, a fold that has begun finishes and no other begins" {
  var stamped = crowded_with_hot_data()
  stamped.drive.idle(481ms)
  expect stamped.drive.is_folding()
  stamped.drive.set_fast_share(100)
  stamped.drive.idle(1h)
  expect not stamped.drive.is_folding() and folded_sectors(stamped.drive) <= 48
  stamped.check_data()
}

test "hot data that has over half of the limit is folded down to about half" {
  var stamped = crowded_with_hot_data()
  stamped.drive.idle(1h)
  expect folded_sectors(stamped.drive) == 612 and stamped.fast_area() == (57, 110, 732)
  stamped.check_data()
}

// No history here is long enough to make a stream, or for hot data to cool.
fn small_drive(blocks: Int, fast_pages: Int) -> Drive {
  config = Config { geometry: Geometry { blocks, fast_pages, sector_size: 1 }, fast_share: 20 }
  Drive(Config { ..config, max_wait: each(none, some(least_limit(config))) })
}

fn fast_sectors_below(drive: Drive, end: Int) -> Int {
  var count = 0
  for sector in 0..end { count += Int(drive.locate(sector)?.mode == :fast) }
  count
}

test "after any spells, hot data that's given room is left out of later folds" (seed: u32) {
  var rng = random.new(seed)
  fast_pages = rng.between(1, 6)
  var drive = small_drive(104, fast_pages)

  // These blocks are all hot, and have over half of a limit of 18 or 19.
  hot = List.filled(rng.between(10, 16) * fast_pages, u8(1))
  drive.write(0, hot)
  drive.trim(0, hot.size)
  drive.write(0, hot)

  // Trims thin them, so that a fold may stop partway through one.
  for _ in 0..rng.between(1, 4) {
    for _ in 0..rng.below(6) { drive.trim(rng.below(hot.size), 1) }
    drive.idle(1us * rng.below(60_000))
  }

  (before, may_finish) = (fast_sectors_below(drive, hot.size), drive.is_folding())
  drive.set_fast_share(100)
  drive.write(hot.size, List.filled(rng.below(8 * fast_pages), u8(2)))
  drive.idle(1h)
  expect before - fast_sectors_below(drive, hot.size) <= if may_finish { 3 * fast_pages } else { 0 }
}

test "spells that are too short to copy a page don't change what's folded later" (seed: u32) {
  var rng = random.new(seed)
  drive = small_drive(rng.between(8, 40), rng.between(1, 4))
  var drives = [copy drive, copy drive]
  for _ in 0..300 {
    drives[0].idle(1us * rng.between(-50, 209))
    (step, first) = (rng.below(12), rng.below(drive.capacity / 2))
    (count, share) = (rng.between(1, 6), any_share(drives[0].fast_share(), edit rng))
    for edit twin in drives {
      match step {
        0 => twin.trim(first, count)
        1 => twin.set_fast_share(share)
        2 => {
          // The short spells have done some erasing, which the other drive has to catch up on.
          while twin.idle(209us) > 0us {}
          twin.idle(2ms * count)
        }
        else => twin.write(first, List.filled(count, u8(1)))
      }
    }

    expect drives[0].usage().fast_reads == drives[1].usage().fast_reads
  }

  for sector in 0..drive.capacity { expect drives[0].locate(sector) == drives[1].locate(sector) }
}
