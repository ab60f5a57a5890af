// Changing the fast share of a drive that's in use, in a designer's worked cases.

import burstfold { Config, Drive, Receipt }
import ./settings { least_limit, standard }
import ./stamped { Stamped }

test "a new drive's limit and forecast go by its current share" {
  var stamped = Stamped(standard)
  expect stamped.drive.fast_share() == 50 and stamped.fast_area() == (0, 126, 1728)
  for (share, limit, room) in [(25, 63, 928), (100, 252, 3024), (0, 0, 0)] {
    expect stamped.drive.set_fast_share(share) == 0us
    expect stamped.drive.fast_share() == share and stamped.fast_area() == (0, limit, room)
    expect stamped.drive.capacity == 11_250
  }
}

test "a higher share lets a burst that has filled the fast area go on" {
  var stamped = Stamped(standard)
  stamped.write_even_sectors(0, 3454)
  expect stamped.fast_area() == (108, 108, 0)
  expect stamped.drive.set_fast_share(100) == 0us
  expect stamped.fast_area() == (108, 216, 1296)
  expect stamped.write_even_sectors(3456, 6046) == 50us
  expect stamped.rows() == [(:fast, 0, 0, 3024, 151_200)]
  stamped.check_data()
}

test "a lower share that has room for the fast blocks moves nothing" {
  var stamped = Stamped(standard)
  stamped.write_even_sectors(0, 318)
  expect stamped.fast_area() == (10, 124, 1568)

  before = copy stamped.drive
  expect stamped.drive.set_fast_share(25) == 0us
  expect stamped.fast_area() == (10, 62, 768)
  expect stamped.drive.usage() == before.usage()
    and stamped.drive.report.stretches == before.report.stretches
  for sector in 0..before.capacity { expect stamped.drive.locate(sector) == before.locate(sector) }
}

test "a share of 0 turns the fast area off, and a higher one brings it back" {
  var stamped = Stamped(standard)
  expect stamped.write(0, 6000).pace == :streaming
  expect stamped.drive.set_fast_share(0) == 0us
  expect stamped.write(8000) == Receipt { time: 200us, pace: :overflow, longest: 200us }
  expect stamped.drive.set_fast_share(50) == 0us
  expect stamped.fast_area() == (0, 63, 864)
  expect stamped.write(8002) == Receipt { time: 50us, pace: :fast, longest: 50us }
}

test "a change of share neither counts toward a recovery nor breaks one" {
  var stamped = Stamped(Config { ..standard, fast_share: 0, recovery_sectors: 4 })
  stamped.write(0)
  expect stamped.drive.set_fast_share(50) == 0us
  stamped.write_even_sectors(2, 4)
  expect stamped.drive.set_fast_share(100) == 0us
  stamped.write(6)
  expect stamped.rows() == [(:overflow, 0, 0, 4, 350)]
  stamped.write(8)
  expect stamped.rows() == [(:overflow, 0, 0, 1, 200), (:fast, 1, 1, 4, 200)]
}

// Runs README.md's first example, and expects what's shown there.
fn check_readme_example(edit drive: Drive, after_write: fn(edit Drive)) {
  expect (drive.burst_room(), drive.capacity) == (1728, 11_250)
  for sector in 0..4000 by 2 {
    drive.write(sector, [u8(7); 4096])
    after_write(edit drive)
  }

  expect "{drive.report}".lines() == [
    "from sector  in use  µs each  longest µs  MB/s  slowest pace",
    "          0       0     50.0          50  81.9  landing in fast blocks",
    "      1,728   1,728    258.2      10,280  15.9  waiting for fast blocks to be folded",
  ]

  drive.idle(1s)
  var bytes = [u8(0); 4096]
  drive.read(0, edit bytes)
  expect bytes[0] == 7 and drive.burst_room() == 1440
}

test "setting the share that a drive has changes no answer" {
  var drive = Drive(standard)
  check_readme_example(edit drive, (edit written) => { expect written.set_fast_share(50) == 0us })
}

test "a drive that's set to a share before any write is like one that's made with it" {
  var drive = Drive(Config { ..standard, fast_share: 10 })
  expect drive.set_fast_share(50) == 0us
  check_readme_example(edit drive, (edit _) => {})
}

test "a lower share folds the fast blocks that it has no room for, in its own time" {
  var stamped = Stamped(standard)
  stamped.write_even_sectors(0, 3454)
  expect stamped.drive.set_fast_share(25) == 210us * 16 * 54
  expect stamped.fast_area() == (54, 54, 0)
  expect stamped.drive.set_fast_share(0) == 210us * 16 * 54
  expect stamped.fast_area() == (0, 0, 0) and stamped.rows() == [(:fast, 0, 0, 1728, 86_400)]
  stamped.check_data()
}

test "a share of 0 finishes a fold, and takes hot and open blocks too" {
  var stamped = Stamped(Config { ..standard, max_wait: each(none, some(12ms)) })
  stamped.write_even_sectors(0, 200)
  stamped.drive.idle(1ms)
  stamped.write_even_sectors(0, 40)
  expect stamped.drive.is_folding() and stamped.drive.fast_blocks() == 9

  stamped.drive.set_fast_share(0)
  expect not stamped.drive.is_folding() and stamped.fast_area() == (0, 0, 0)
  expect stamped.write(202).pace == :overflow
  for sector in 0..=202 by 2 { expect stamped.drive.locate(sector)?.mode == :dense }
  stamped.check_data()
}

test "with a limit on the wait, a lower share leaves no fold that the next sector would wait for" {
  limit = least_limit(standard)
  var unlimited = Stamped(standard), limited = Stamped(Config { ..standard, max_wait: limit })

  // A share of 15 has just room for these 36 blocks, until one more sector holds data.
  unlimited.write_even_sectors(0, 1150)
  expect unlimited.drive.set_fast_share(15) == 0us and unlimited.fast_area() == (36, 36, 0)
  expect unlimited.write_even_sectors(1152, 2000) > limit

  limited.write_even_sectors(0, 1150)
  expect limited.drive.set_fast_share(15) == 210us * 48
  expect limited.write_even_sectors(1152, 2000) <= limit
}

test "a limit on the wait doesn't bound turning the buffer off" {
  var stamped = Stamped(Config { ..standard, max_wait: 12ms })
  stamped.write_even_sectors(0, 3422)
  expect stamped.drive.fast_blocks() == 107
  expect stamped.drive.set_fast_share(0) == 359_520us and stamped.drive.fast_blocks() == 0
  expect stamped.write(5000) == Receipt { time: 200us, pace: :overflow, longest: 200us }
  stamped.check_data()
}

test "raising the share frees no block until a rest compacts" {
  var stamped = Stamped(Config { ..standard, fast_share: 0 })
  stamped.write(0, 11_250)
  for sector in 0..11_250 by 2 { stamped.trim(sector, 1) }
  expect stamped.drive.set_fast_share(50) == 0us and stamped.fast_area() == (0, 67, 320)
  expect stamped.drive.idle(1h) == 778_320us and stamped.drive.burst_room() == 912
  expect stamped.drive.usage().dense_reads == 2256 and stamped.drive.usage().erases == 94
  stamped.check_data()
}
