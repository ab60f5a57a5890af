// How quiet spells keep later writes quick, in a designer's worked cases.

import burstfold { Config, Drive, Receipt }
import ./settings { standard }
import ./stamped { Stamped }

// Writes 9,000 sectors, and overwrites them in a scattered order with a rest after each 100.
fn overwrite_with_rests(config: Config, check: fn(Drive, Receipt)) {
  var stamped = Stamped(config)
  stamped.write(0, 9000)
  for at in 0..9000 {
    receipt = stamped.write(7919 * at % 9000)
    if at % 100 == 99 { stamped.drive.idle(1h) }
    check(stamped.drive, receipt)
  }

  stamped.check_data()
}

test "with the buffer off, rests keep each overwrite to one dense program" {
  config = Config { ..standard, fast_share: 0, max_wait: each(none, some(12ms)) }
  overwrite_with_rests(config, (drive, receipt) => {
    expect receipt == Receipt { time: 200us, pace: :overflow, longest: 200us }
    expect (drive.fast_blocks(), drive.fast_limit(), drive.burst_room()) == (0, 0, 0)
  })
}

test "with a small share, rests keep each overwrite to one program" {
  overwrite_with_rests(Config { ..standard, fast_share: 5 }, (_, receipt) => {
    expect receipt.pace is :fast | :overflow and receipt.time <= 200us
  })
}
