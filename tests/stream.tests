// The limits of what counts as a stream, as README.md gives them.

import burstfold { Pace }
import ./settings { standard }
import ./stamped { Stamped }

// Makes 200 writes of 32 sectors, and returns how many had the streaming pace.
fn streamed_writes(first_sector: fn(Int) -> Int) -> Int {
  var stamped = Stamped(standard), count = 0
  for at in 0..200 {
    count += Int(stamped.write(first_sector(at), 32).pace == :streaming)
  }

  stamped.check_data()
  count
}

test "reordered or overlapping writes break a run" {
  // In order, all but the first 31 go dense, and one of those waits for a fold.
  expect streamed_writes(at => 32 * at) == 168
  expect streamed_writes(at => 32 * (at + Int(at % 30 == 28) - Int(at % 30 == 29))) == 0
  expect streamed_writes(at => 31 * at) == 0
}

test "a slow log becomes a stream" {
  var stamped = Stamped(standard)
  for sector in 0..2000 {
    expect stamped.write(sector).pace == if sector < 1023 { :fast } else { :streaming }
    stamped.drive.idle(1h)
  }
}

test "a run outlasts 63 other writes, and not 64" {
  (last, time, pace) = each((2124, 4800us, Pace.streaming), (2126, 1200us, Pace.fast))
  var stamped = Stamped(standard)
  stamped.write(0, 1000)
  stamped.write_even_sectors(2000, last)
  receipt = stamped.write(1000, 24)
  expect receipt.time == time and receipt.pace == pace
  stamped.check_data()
}
