// What a quiet spell does and leaves alone, in a designer's worked cases.

import burstfold { Config, Drive, Receipt }
import ./settings { standard }
import ./stamped { Stamped }

// Writes 9,000 sectors, and overwrites them in a scattered order with a rest after each 100.
fn overwrite_with_rests(config: Config, check: fn(Drive, Receipt)) {
  var stamped = Stamped(config)
  stamped.write(0, 9000)
  for at in 0..9000 {
    receipt = stamped.write(7919 * at % 9000)
    if at % 100 == 99 { stamped.drive.idle(1h) }
    check(stamped.drive, receipt)
  }

  stamped.check_data()
}

test "with the buffer off, rests keep each overwrite to one dense program" {
  config = Config { ..standard, fast_share: 0, max_wait: each(none, some(12ms)) }
  overwrite_with_rests(config, (drive, receipt) => {
    expect receipt == Receipt { time: 200us, pace: :overflow, longest: 200us }
    expect (drive.fast_blocks(), drive.fast_limit(), drive.burst_room()) == (0, 0, 0)
  })
}

test "with a small share, rests keep each overwrite to one program" {
  overwrite_with_rests(Config { ..standard, fast_share: 5 }, (_, receipt) => {
    expect receipt.pace is :fast | :overflow and receipt.time <= 200us
  })
}

// All of its data is hot, and has 96 fast blocks of a limit of 110.
fn crowded_with_hot_data() -> Stamped {
  var stamped = Stamped(standard)
  for _ in 0..3 {
    for sector in 0..3000 by 2 { stamped.write(sector) }
  }

  stamped
}

// The sectors that have been folded, the fast blocks and their limit.
fn fast_area(drive: Drive) -> (Int, Int, Int) {
  (drive.usage().fast_reads, drive.fast_blocks(), drive.fast_limit())
}

test "hot data that a higher share has made room for isn't folded, even after a brief spell" {
  var stamped = crowded_with_hot_data()
  brief = each(1ms, 0us)
  stamped.drive.idle(brief)
  stamped.drive.set_fast_share(100)
  expect stamped.drive.idle(1h) == 480ms - brief and fast_area(stamped.drive) == (0, 96, 220)
  stamped.check_data()
}

test "hot data that a trim has made room for isn't folded, even after a brief spell" {
  var stamped = crowded_with_hot_data()
  stamped.drive.idle(1ms)
  stamped.trim(1200, 1800)
  expect stamped.drive.idle(1h) == 644ms and fast_area(stamped.drive) == (0, 41, 119)
  stamped.check_data()
}

test "once hot data has room, a fold that has begun finishes and no other begins" {
  var stamped = crowded_with_hot_data()
  stamped.drive.idle(481ms)
  expect stamped.drive.is_folding()
  stamped.drive.set_fast_share(100)
  stamped.drive.idle(1h)
  expect not stamped.drive.is_folding() and stamped.drive.usage().fast_reads <= 48
  stamped.check_data()
}

test "hot data that has over half of the limit is folded down to about half" {
  var stamped = crowded_with_hot_data()
  stamped.drive.idle(1h)
  expect fast_area(stamped.drive) == (612, 57, 110)
  stamped.check_data()
}
