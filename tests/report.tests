// Where the report shows falls, recoveries and the longest waits, in a designer's worked cases.

import burstfold { Config, Drive, Receipt, RecoverySectors }
import ./settings { standard }
import ./stamped { Stamped }

// The default setting for this drive is 256.
fn new_drive(recovery_sectors: RecoverySectors? = none) -> Stamped {
  Stamped(Config { ..standard, recovery_sectors })
}

fn after_stream(recovery_sectors: RecoverySectors? = none) -> Stamped {
  var stamped = new_drive(recovery_sectors)
  stamped.write(0, 1024)
  stamped
}

test "a recovery shows from where it began, once its last sector is written" {
  var stamped = after_stream()
  stamped.write_even_sectors(2000, 2508)
  expect stamped.rows() == [(:streaming, 0, 0, 1279, 217_550)]
  stamped.write(2510)
  expect stamped.rows() == [(:streaming, 0, 0, 1024, 204_800), (:fast, 1024, 1024, 256, 12_800)]
}

test "an early stream doesn't hide later waits for erases" {
  var stamped = after_stream()
  for _ in 0..40_000 { stamped.write(0) }
  expect stamped.rows() == [
    (:streaming, 0, 0, 1024, 204_800),
    (:fast, 1024, 1024, 3729, 186_450),
    (:erasing, 4753, 1024, 36_271, 8_614_550),
  ]

  expect stamped.drive.report.first_falloff()?.pace == :streaming
}

fn after_two_bursts(recovery_sectors: RecoverySectors? = none) -> Stamped {
  var stamped = new_drive(recovery_sectors)
  stamped.write_even_sectors(0, 3998)
  expect stamped.rows() == [(:fast, 0, 0, 1728, 86_400), (:folding, 1728, 1728, 272, 70_240)]
  stamped.drive.idle(1s)
  stamped.write_even_sectors(4000, 7998)
  stamped
}

test "a second burst's fall shows, and so does one among the sectors of a recovery" {
  stamped = after_two_bursts()
  expect stamped.rows() == [
    (:fast, 0, 0, 1728, 86_400),
    (:folding, 1728, 1728, 193, 59_240),
    (:fast, 1921, 1921, 32, 1600),
    (:overflow, 1953, 1953, 47, 9400),
    (:fast, 2000, 2000, 1440, 72_000),
    (:overflow, 3440, 3440, 16, 3200),
    (:folding, 3456, 3456, 544, 140_480),
  ]

  expect stamped.drive.report.first_falloff()?.start == 1728
}

test "a setting longer than the trace shows no recovery" {
  expect after_two_bursts(each(100_000, Int.max_value())).rows()
    == [(:fast, 0, 0, 1728, 86_400), (:folding, 1728, 1728, 2272, 285_920)]
}

test "a setting of 1 gives a single slow sector a row" {
  var stamped = new_drive(1)
  stamped.write_even_sectors(0, 3468)
  expect stamped.rows()
    == [(:fast, 0, 0, 1728, 86_400), (:folding, 1728, 1728, 1, 10_280), (:fast, 1729, 1729, 6, 300)]
}

test "the sectors of a recovery needn't share a pace" {
  var stamped = after_stream(5000)
  for _ in 0..4999 { stamped.write(0) }
  expect stamped.rows() == [(:streaming, 0, 0, 6023, 694_750)]
  stamped.write(0)
  expect stamped.rows() == [
    (:streaming, 0, 0, 1024, 204_800),
    (:fast, 1024, 1024, 3729, 186_450),
    (:erasing, 4753, 1024, 1271, 303_550),
  ]
}

fn with_unfinished_row(recovery_sectors: RecoverySectors? = none) -> Stamped {
  var stamped = after_stream(recovery_sectors)
  stamped.write(2000, 200)
  stamped.read(0)
  stamped.trim(0, 24)
  stamped.drive.idle(1s)
  stamped
}

test "a read, a trim and a quiet spell don't break a row" {
  var stamped = with_unfinished_row()
  stamped.write(3000, 100)
  expect stamped.rows() == [(:streaming, 0, 0, 1024, 204_800), (:fast, 1024, 1024, 300, 15_000)]
}

test "a read, a trim and a quiet spell don't count toward a row" {
  expect with_unfinished_row(201).rows() == [(:streaming, 0, 0, 1224, 214_800)]
}

test "a restart forgets an unfinished row" {
  var stamped = with_unfinished_row()
  stamped.drive.restart_report()
  stamped.write(3000, 100)
  expect stamped.rows() == [(:fast, 0, 1200, 100, 5000)]
}

test "a restarted report counts even the latest sectors as in use" {
  var stamped = new_drive()
  stamped.write_even_sectors(0, 8)
  stamped.drive.restart_report()
  stamped.write(10)
  expect stamped.rows() == [(:fast, 0, 5, 1, 50)]
}

test "a restart keeps the setting" {
  var stamped = new_drive(3)
  stamped.drive.restart_report()
  stamped.write(0, 1024)
  stamped.write(2000, 2)
  expect stamped.rows() == [(:streaming, 0, 0, 1026, 204_900)]
  stamped.write(3000)
  expect stamped.rows() == [(:streaming, 0, 0, 1024, 204_800), (:fast, 1024, 1024, 3, 150)]
}

test "a receipt has the time of its longest sector, which is 0 if it has none" {
  var stamped = new_drive()
  stamped.write_even_sectors(0, 3450)
  expect stamped.write(5000, 5) == Receipt { time: 10_480us, pace: :folding, longest: 10_280us }
  expect stamped.write(0, 0).longest == 0us
}

fn longest_micros(drive: Drive) -> List<Int> {
  drive.report.stretches.map(row => row.longest.micros())
}

test "each stretch has its longest sector's time, and the table shows it" {
  stamped = after_two_bursts()
  expect longest_micros(stamped.drive) == [50, 10_280, 50, 200, 50, 200, 10_280]
  expect "{stamped.drive.report}".lines()[2].contains("306.9      10,280")
}

test "when a recovery splits a stretch, each part has the longest of its own sectors" {
  var stamped = after_stream(5000)
  for _ in 0..4999 { stamped.write(0) }
  expect longest_micros(stamped.drive) == [3050]
  stamped.write(0)
  expect longest_micros(stamped.drive) == [200, 50, 3050]
}

test "a stream's fall shows where it starts to wait for erases" {
  var stamped = Stamped(standard)
  expect stamped.write(0, 11_250) == Receipt { time: 2250ms, pace: :streaming, longest: 200us }
  for time in [2889ms, 2955ms] {
    expect stamped.write(0, 11_250) == Receipt { time, pace: :dense_erasing, longest: 3200us }
  }

  expect stamped.rows()
    == [(:streaming, 0, 0, 12_288, 2_457_600), (:dense_erasing, 12_288, 11_250, 21_462, 5_636_400)]
  expect longest_micros(stamped.drive) == [200, 3200]
  expect "{stamped.drive.report}".lines()[2].ends_with("waiting for a dense block to be erased")
  stamped.check_data()
}

test "an overflow sector that waits for all or part of an erase gets its own stretch" {
  var stamped = Stamped(Config { ..standard, fast_share: 0, recovery_sectors: 1 })
  stamped.write(0, 11_250)
  stamped.write(0, 1038)
  stamped.drive.restart_report()

  // A brief spell does some of the erase.
  rest = each(0us, 2999us)
  if rest > 0us { stamped.drive.idle(rest) }
  wait = 3200us - rest
  expect stamped.write(5000) == Receipt { time: wait, pace: :dense_erasing, longest: wait }
  expect stamped.write(5002) == Receipt { time: 200us, pace: :overflow, longest: 200us }
  expect stamped.rows()
    == [(:dense_erasing, 0, 11_250, 1, wait.micros()), (:overflow, 1, 11_250, 1, 200)]
  stamped.check_data()
}

test "a forecast burst fits in fast blocks, but may wait for them to be erased" {
  var stamped = new_drive()
  for _ in 0..2 {
    stamped.write_even_sectors(0, 3454)
    stamped.trim(0, stamped.drive.capacity)
  }

  stamped.drive.restart_report()
  expect stamped.drive.burst_room() == 1728
  stamped.write_even_sectors(0, 3454)
  expect stamped.rows() == [(:fast, 0, 0, 640, 32_000), (:erasing, 640, 640, 1088, 258_400)]
}
