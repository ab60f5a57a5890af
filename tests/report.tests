// Where the report shows falls, recoveries and the longest waits, in a designer's worked cases.

import burstfold { Config, Drive, Geometry, Pace, Receipt, RecoverySectors }
import ./stamped { Stamped, standard }

// The default setting for this drive is 256.
fn new_drive(recovery_sectors: RecoverySectors? = none) -> Drive {
  Drive(Config { geometry: Geometry { blocks: 256, fast_pages: 16 }, recovery_sectors })
}

fn write(edit drive: Drive, first: Int, count: Int = 1) {
  drive.write(first, List.filled(count * drive.sector_size, u8(7)))
}

fn write_even_sectors(edit drive: Drive, first: Int, count: Int) {
  for at in 0..count { write(edit drive, first + at * 2) }
}

fn after_stream(recovery_sectors: RecoverySectors? = none) -> Drive {
  var drive = new_drive(recovery_sectors)
  write(edit drive, 0, 1024)
  drive
}

// Each stretch's pace, start, sectors in use, sectors and microseconds.
fn rows(drive: Drive) -> List<(Pace, Int, Int, Int, Int)> {
  drive.report.stretches.map(row => (row.pace, row.start, row.used, row.sectors, row.time.micros()))
}

test "a recovery shows from where it began, once its last sector is written" {
  var drive = after_stream()
  write_even_sectors(edit drive, 2000, 255)
  expect rows(drive) == [(:streaming, 0, 0, 1279, 217_550)]
  write(edit drive, 2510)
  expect rows(drive) == [(:streaming, 0, 0, 1024, 204_800), (:fast, 1024, 1024, 256, 12_800)]
}

test "an early stream doesn't hide later waits for erases" {
  var drive = after_stream()
  for _ in 0..40_000 { write(edit drive, 0) }
  expect rows(drive) == [
    (:streaming, 0, 0, 1024, 204_800),
    (:fast, 1024, 1024, 3729, 186_450),
    (:erasing, 4753, 1024, 36_271, 8_614_550),
  ]

  expect drive.report.first_falloff()?.pace == :streaming
}

fn after_two_bursts(recovery_sectors: RecoverySectors? = none) -> Drive {
  var drive = new_drive(recovery_sectors)
  write_even_sectors(edit drive, 0, 2000)
  expect rows(drive) == [(:fast, 0, 0, 1728, 86_400), (:folding, 1728, 1728, 272, 70_240)]
  drive.idle(1s)
  write_even_sectors(edit drive, 4000, 2000)
  drive
}

test "a second burst's fall shows, and so does one among the sectors of a recovery" {
  drive = after_two_bursts()
  expect rows(drive) == [
    (:fast, 0, 0, 1728, 86_400),
    (:folding, 1728, 1728, 193, 59_240),
    (:fast, 1921, 1921, 32, 1600),
    (:overflow, 1953, 1953, 47, 9400),
    (:fast, 2000, 2000, 1440, 72_000),
    (:overflow, 3440, 3440, 16, 3200),
    (:folding, 3456, 3456, 544, 140_480),
  ]

  expect drive.report.first_falloff()?.start == 1728
}

test "a setting longer than the trace shows no recovery" {
  expect rows(after_two_bursts(each(100_000, Int.max_value())))
    == [(:fast, 0, 0, 1728, 86_400), (:folding, 1728, 1728, 2272, 285_920)]
}

test "a setting of 1 gives a single slow sector a row" {
  var drive = new_drive(1)
  write_even_sectors(edit drive, 0, 1735)
  expect rows(drive)
    == [(:fast, 0, 0, 1728, 86_400), (:folding, 1728, 1728, 1, 10_280), (:fast, 1729, 1729, 6, 300)]
}

test "the sectors of a recovery needn't share a pace" {
  var drive = after_stream(5000)
  for _ in 0..4999 { write(edit drive, 0) }
  expect rows(drive) == [(:streaming, 0, 0, 6023, 694_750)]
  write(edit drive, 0)
  expect rows(drive) == [
    (:streaming, 0, 0, 1024, 204_800),
    (:fast, 1024, 1024, 3729, 186_450),
    (:erasing, 4753, 1024, 1271, 303_550),
  ]
}

fn with_unfinished_row(recovery_sectors: RecoverySectors? = none) -> Drive {
  var drive = after_stream(recovery_sectors), bytes = [u8(0); 4096]
  write(edit drive, 2000, 200)
  drive.read(0, edit bytes)
  drive.trim(0, 24)
  drive.idle(1s)
  drive
}

test "a read, a trim and a quiet spell don't break a row" {
  var drive = with_unfinished_row()
  write(edit drive, 3000, 100)
  expect rows(drive) == [(:streaming, 0, 0, 1024, 204_800), (:fast, 1024, 1024, 300, 15_000)]
}

test "a read, a trim and a quiet spell don't count toward a row" {
  expect rows(with_unfinished_row(201)) == [(:streaming, 0, 0, 1224, 214_800)]
}

test "a restart forgets an unfinished row" {
  var drive = with_unfinished_row()
  drive.restart_report()
  write(edit drive, 3000, 100)
  expect rows(drive) == [(:fast, 0, 1200, 100, 5000)]
}

test "a restart keeps the setting" {
  var drive = new_drive(3)
  drive.restart_report()
  write(edit drive, 0, 1024)
  write(edit drive, 2000, 2)
  expect rows(drive) == [(:streaming, 0, 0, 1026, 204_900)]
  write(edit drive, 3000)
  expect rows(drive) == [(:streaming, 0, 0, 1024, 204_800), (:fast, 1024, 1024, 3, 150)]
}

test "a receipt has the time of its longest sector, which is 0 if it has none" {
  var drive = new_drive()
  write_even_sectors(edit drive, 0, 1726)
  expect drive.write(5000, List.filled(5 * 4096, u8(7)))
    == Receipt { time: 10_480us, pace: :folding, longest: 10_280us }
  expect drive.write(0, []).longest == 0us
}

fn longest_micros(drive: Drive) -> List<Int> {
  drive.report.stretches.map(row => row.longest.micros())
}

test "each stretch has its longest sector's time, and the table shows it" {
  drive = after_two_bursts()
  expect longest_micros(drive) == [50, 10_280, 50, 200, 50, 200, 10_280]
  expect "{drive.report}".lines()[2].contains("306.9      10,280")
}

test "when a recovery splits a stretch, each part has the longest of its own sectors" {
  var drive = after_stream(5000)
  for _ in 0..4999 { write(edit drive, 0) }
  expect longest_micros(drive) == [3050]
  write(edit drive, 0)
  expect longest_micros(drive) == [200, 50, 3050]
}

test "a stream's fall shows where it starts to wait for erases" {
  var stamped = Stamped(standard)
  expect stamped.write(0, 11_250) == Receipt { time: 2250ms, pace: :streaming, longest: 200us }
  for time in [2889ms, 2955ms] {
    expect stamped.write(0, 11_250) == Receipt { time, pace: :dense_erasing, longest: 3200us }
  }

  expect rows(stamped.drive)
    == [(:streaming, 0, 0, 12_288, 2_457_600), (:dense_erasing, 12_288, 11_250, 21_462, 5_636_400)]
  expect longest_micros(stamped.drive) == [200, 3200]
  expect "{stamped.drive.report}".lines()[2].ends_with("waiting for a dense block to be erased")
  stamped.check_data()
}

test "an overflow sector that waits for all or part of an erase gets its own stretch" {
  var stamped = Stamped(Config { ..standard, fast_share: 0, recovery_sectors: 1 })
  stamped.write(0, 11_250)
  stamped.write(0, 1038)
  stamped.drive.restart_report()

  // A brief spell does some of the erase.
  rest = each(0us, 2999us)
  if rest > 0us { stamped.drive.idle(rest) }
  wait = 3200us - rest
  expect stamped.write(5000) == Receipt { time: wait, pace: :dense_erasing, longest: wait }
  expect stamped.write(5002) == Receipt { time: 200us, pace: :overflow, longest: 200us }
  expect rows(stamped.drive)
    == [(:dense_erasing, 0, 11_250, 1, wait.micros()), (:overflow, 1, 11_250, 1, 200)]
  stamped.check_data()
}

test "a forecast burst fits in fast blocks, but may wait for them to be erased" {
  var drive = new_drive()
  for _ in 0..2 {
    write_even_sectors(edit drive, 0, 1728)
    drive.trim(0, drive.capacity)
  }

  drive.restart_report()
  write_even_sectors(edit drive, 0, drive.burst_room())
  expect rows(drive) == [(:fast, 0, 0, 640, 32_000), (:erasing, 640, 640, 1088, 258_400)]
}
