// 20 blocks of 4 or 12 one-byte sectors, of which 16 blocks can be advertised.
const small = Config {
  geometry: Geometry { blocks: 20, fast_pages: 4, sector_size: 1 },
  capacity: 192,
}

fn Drive.bytes_at(edit self, first: Int, count: Size) -> List<u8> {
  var bytes = List.filled(count * @sector_size, u8(99))
  @read(first, edit bytes)
  bytes
}

test "sectors read back as written, and as zeros if they're unwritten or trimmed" {
  var drive = Drive(Config { geometry: Geometry { blocks: 8, fast_pages: 2, sector_size: 2 } })
  drive.write(1, "aabbcc")
  drive.write(2, "dd")
  drive.trim(3, 1)
  expect drive.bytes_at(0, 4) == [0, 0, 'a', 'a', 'd', 'd', 0, 0]
  expect drive.used() == 2 and drive.locate(3) is none
}

test "a bad request is refused before any of it is done" {
  var drive = Drive(Config { geometry: Geometry { blocks: 5, fast_pages: 1, sector_size: 2 } })
  var buffer = [u8(9); 4]
  expect drive.capacity == 3
  expect drive.write(0, "abc") fails :partial_sector
  expect drive.read(0, edit buffer[..3]) fails :partial_sector
  for first in [-1, 2, Int.min_value(), Int.max_value()] {
    expect drive.write(first, "abcd") fails :out_of_range
    expect drive.read(first, edit buffer) fails :out_of_range
    expect drive.trim(first, 2) fails :out_of_range
  }

  expect drive.trim(1, -1) fails :out_of_range
  expect drive.trim(1, Int.max_value()) fails :out_of_range
  expect drive.locate(3) fails :out_of_range
  expect drive.write(3, "") succeeds
  expect drive.usage() == Usage {} and buffer == [9; 4]
}

test "a drive that couldn't keep its promises isn't made" {
  expect Drive(Config { geometry: Geometry { blocks: 4, fast_pages: 8 } }) fails :too_few_blocks
  expect Drive(Config {
    geometry: Geometry { blocks: 1 << 24, fast_pages: 256 },
  }) fails :chip_too_large

  expect Drive(Config { ..small, capacity: each(-1, 0, 193) }) fails :capacity_not_within(192)
  expect Drive(Config { ..small, capacity: none }).capacity == 179
}

fn Drive.mode_of(self, sector: Int) -> Mode? { @locate(sector)?.mode }

// Writes some sectors one at a time, from the last to the first.
fn Drive.write_backward(edit self, first: Int, count: Int) {
  for sector in reverse first..first + count { @write(sector, [1]) }
}

test "a burst lands in fast blocks, and goes on in dense ones when they run out" {
  var drive = Drive(small)
  expect drive.fast_limit() == 8

  // Seven blocks hold 28 sectors, which would need three dense blocks, so the limit would be 6.
  for sector in reverse 0..24 { expect drive.write(sector, [1]).time == 50us }
  expect drive.fast_blocks() == 6 and drive.mode_of(0) == :fast
  expect drive.write(100, [1]).time == 200us
  expect drive.mode_of(100) == :dense
}

test "the fast area shrinks to nothing as the drive fills, and comes back after a trim" {
  var drive = Drive(Config { ..small, fast_share: each(50, 100) })
  drive.write_backward(0, 192)
  expect drive.fast_limit() == 0 and drive.fast_blocks() == 0
  expect drive.bytes_at(0, 192) == List.filled(192, u8(1))

  drive.trim(0, 192)
  drive.write(0, [2])
  expect drive.mode_of(0) == :fast
}

test "a quiet spell folds three fast blocks into one, and erases them" {
  var drive = Drive(small)
  drive.write_backward(0, 11)
  expect drive.idle(1s) == 0us

  drive.write(11, [1])
  expect drive.idle(1s) == 210us * 12 + 3ms * 3
  expect drive.fast_blocks() == 0
  for sector in 0..12 {
    expect drive.locate(sector) is some(Location { block: 3, mode: :dense, .. })
  }
}

test "a fold carries on across short spells, and keeps a write that comes in between" {
  var drive = Drive(small)
  drive.write_backward(0, 12)
  expect drive.idle(1ms) == 840us
  expect drive.is_folding() and drive.mode_of(11) == :fast

  // Sector 11 has been copied, and sector 0 hasn't.
  drive.write(11, [2])
  drive.write(0, [3])
  while drive.idle(1ms) > 0us {}
  expect not drive.is_folding() and drive.usage().erases == 3
  expect drive.bytes_at(0, 12) == [3, 1, 1, 1, 1, 1, 1, 1, 1, 1, 1, 2]
}

test "a spell that's too short to copy a page does nothing" {
  var drive = Drive(small)
  drive.write_backward(0, 12)
  expect drive.idle(each(-1s, 0us, 209us)) == 0us
  expect not drive.is_folding()
}

test "a spell ends when the chip's clock does" {
  var drive = Drive(Config { ..small, timing: Timing { erase: chip.end_of_clock } })
  drive.write_backward(0, 12)
  expect drive.idle(chip.end_of_clock) == chip.end_of_clock - 50us * 12
  expect drive.idle(1ms) == 0us and drive.usage().erases == 0
}

test "a fast area of fewer than three blocks is still folded when it's full" {
  var drive = Drive(Config { ..small, fast_share: 15 })
  drive.write_backward(0, 8)
  expect drive.fast_blocks() == 2 and drive.fast_limit() == 2
  drive.idle(1s)
  expect drive.fast_blocks() == 0
}

test "a quiet spell compacts dense blocks to make room for the fast area" {
  var drive = Drive(small)
  drive.write_backward(0, 192)

  // No block is freed, since one sector in four is left.
  for first in 0..192 by 4 { drive.trim(first, 3) }
  drive.idle(1s)
  for sector in reverse 0..20 { expect drive.write(sector * 4, [2]).time == 50us }
}

test "a long write goes straight to dense blocks, and a shorter one doesn't" {
  var drive = Drive(Config { ..small, stream_sectors: 8 })
  drive.write(0, "12345678")
  expect drive.usage() == Usage { busy: 1600us, dense_programs: 8 }
  drive.write(100, "1234567")
  expect drive.usage().fast_programs == 7
}

test "a stream of small writes leaves the fast area to the writes between them" {
  var drive = Drive(Config { ..small, stream_sectors: 4 })
  for at in 0..12 {
    drive.write(at * 2, "ab")
    drive.write(190 - at * 2, "c")
    expect drive.mode_of(at * 2) == if at == 0 { Mode.fast } else { :dense }
    expect drive.mode_of(190 - at * 2) == :fast
  }
}

test "a stream that fills the drive pushes earlier writes out of the fast area in time" {
  var drive = Drive(Config { ..small, fast_share: 100, stream_sectors: 8 })
  drive.write_backward(0, 42)
  expect drive.fast_blocks() == 11
  drive.write(42, List.filled(150, u8(1)))
  expect drive.fast_blocks() == 0 and drive.bytes_at(0, 192) == List.filled(192, u8(1))
}

// 104 blocks, of which nearly 50 may be fast.
const roomy = Config { geometry: Geometry { blocks: 104, fast_pages: 4, sector_size: 1 } }

test "rewritten sectors stay fast while the ones written between them are folded" {
  var drive = Drive(Config { ..roomy, hot_window: 100 })
  drive.write_backward(0, 12)
  drive.idle(1s)
  for at in 0..12 {
    drive.write(at, [2])
    drive.write(500 - at, [3])
  }

  drive.idle(1s)
  for at in 0..12 {
    expect drive.mode_of(at) == :fast and drive.mode_of(500 - at) == :dense
  }
}

test "hot data that isn't overwritten again is folded once the window has passed" {
  var drive = Drive(Config { ..roomy, hot_window: 24 })
  for _ in 0..2 { drive.write_backward(0, 12) }
  drive.write_backward(100, 12)
  drive.idle(1s)
  expect drive.mode_of(0) == :fast
  drive.write_backward(200, 12)
  drive.idle(1s)
  for at in 0..12 { expect drive.mode_of(at) == :dense }
}

test "hot data isn't left to crowd bursts out of the fast area" {
  var drive = Drive(roomy)
  for _ in 0..2 { drive.write_backward(0, 144) }
  drive.idle(1s)
  expect drive.fast_limit() == 44 and 20 <= drive.fast_blocks() <= 24
}

fn dense_programs_for_rewrites(hot_window: u32) -> Int {
  var drive = Drive(Config { ..roomy, hot_window })
  for _ in 0..50 {
    drive.write_backward(0, 24)
    drive.idle(1s)
  }

  drive.usage().dense_programs
}

test "data that keeps being rewritten is folded once, and not after every burst" {
  expect dense_programs_for_rewrites(100) == 24
  expect dense_programs_for_rewrites(0) == 24 * 50
}

test "the report says where a burst overflowed, and where it began to wait for folds" {
  var drive = Drive(small)
  drive.write_backward(0, 49)

  // With 49 sectors the data needs five blocks, so only five of the six fast ones may stay.
  wait = 200us + 210us * 12
  expect drive.report.stretches == [
    Stretch { pace: :fast, start: 0, used: 0, sectors: 24, time: 50us * 24, longest: 50us },
    Stretch { pace: :overflow, start: 24, used: 24, sectors: 24, time: 200us * 24, longest: 200us },
    Stretch { pace: :folding, start: 48, used: 48, sectors: 1, time: wait, longest: wait },
  ]

  expect drive.report.first_falloff()?.start == 24
  drive.restart_report()
  expect drive.report.stretches == [] and drive.report.first_falloff() is none
}

test "a receipt gives the whole write's time, its slowest pace and its longest sector" {
  var drive = Drive(Config { ..small, stream_sectors: 30 })
  expect drive.write(0, List.filled(26, u8(1)))
    == Receipt { time: 1600us, pace: :overflow, longest: 200us }
  expect drive.write(26, "1234") == Receipt { time: 800us, pace: :streaming, longest: 200us }
}

test "the longest sector is one that was really timed, even as the clock stops" {
  var drive = Drive(Config { ..small, timing: Timing { fast_program: chip.end_of_clock - 70us } })
  expect drive.write(0, "a").longest == chip.end_of_clock - 70us
  expect drive.write(10, "bc") == Receipt { time: 70us, pace: :fast, longest: 70us }
  expect drive.write(20, "def").longest == 0us
}

test "rewriting with no rest comes to wait for erases, and on a full drive for compacting" {
  var drive = Drive(small)
  for _ in 0..81 { drive.write(0, [1]) }
  expect drive.report.first_falloff() is some(Stretch { pace: :erasing, .. })

  drive.write_backward(0, 192)
  for sector in 0..192 by 2 { drive.write(sector, [2]) }
  expect drive.report.stretches.last()?.pace == :compacting
}

test "the room for a burst is used up by writes, and a quiet spell brings it back" {
  var drive = Drive(small)
  expect drive.burst_room() == 24
  drive.write_backward(0, 24)
  expect drive.burst_room() == 0
  drive.idle(1s)
  expect drive.burst_room() == 24
}

test "a stream can leave less room for a burst than the open block has" {
  var drive = Drive(Config { ..small, stream_sectors: 8 })
  drive.write(0, [1])
  drive.write(10, List.filled(166, u8(1)))
  expect drive.burst_room() == 1
  expect drive.write(2, [1]).pace == :fast and drive.write(4, [1]).pace == :folding
}

test "a burst goes past the forecast if the fold that it calls for has nothing left to copy" {
  var drive = Drive(Config { ..small, stream_sectors: 8 })
  drive.write_backward(0, 13)
  drive.idle(2ms)

  // One stream overwrites all that the fold hasn't copied, and another brings the limit down.
  drive.write(0, "12345678")
  drive.write(13, List.filled(82, u8(1)))
  expect drive.is_folding() and drive.burst_room() == 1

  drive.restart_report()
  drive.write_backward(100, 12)
  expect drive.report.first_falloff()?.start == 11
}

test "a refusal says what's wrong" {
  expect "{RequestError.out_of_range}" == "the request isn't within the drive's capacity"
  expect "{RequestError.partial_sector}" == "the request isn't a whole number of sectors"
  expect "{ConfigError.too_few_blocks}" == "a chip needs more than 4 blocks"
  expect "{ConfigError.chip_too_large}".contains("at most 4294967295 dense pages")
  expect "{ConfigError.capacity_not_within(9)}".ends_with("from 1 to 9 sectors")
}
