// A drive for worked cases, which remembers what each of its sectors should hold. This file has no
// cases of its own.

import burstfold { Config, Drive, Pace, Receipt }

// Each write of a sector begins it with a new 4-byte stamp, so no old copy can pass for the newest.
pub type Stamped { pub drive: Drive, expected: List<u8>, stamp: u32 = 0 }

pub fn Stamped.new(config: Config) -> Stamped {
  drive = Drive(config)
  Stamped { expected: List.filled(drive.capacity * drive.sector_size, u8(0)), drive }
}

pub fn Stamped.write(edit self, first: Int, count: Int = 1) -> ignorable Receipt {
  size = @drive.sector_size
  edit bytes = @expected[first * size..][..count * size]
  bytes.fill(7)
  for at in 0..count {
    @stamp += 1
    bytes.store_le32(at * size, @stamp)
  }

  @drive.write(first, bytes)
}

// Writes every other sector from `first` to `last` singly, and returns the longest that one took.
pub fn Stamped.write_even_sectors(edit self, first: Int, last: Int) -> ignorable Duration {
  var longest = 0us
  for sector in first..=last by 2 { longest = max(longest, @write(sector).time) }
  longest
}

pub fn Stamped.trim(edit self, first: Int, count: Int) {
  size = @drive.sector_size
  @expected[first * size..][..count * size].fill(0)
  @drive.trim(first, count)
}

// Checks some sectors in one read, and returns its time.
pub fn Stamped.read(edit self, first: Int, count: Int = 1) -> ignorable Duration {
  size = @drive.sector_size
  var bytes = List.filled(count * size, u8(99))
  time = @drive.read(first, edit bytes)
  expect bytes == @expected[first * size..][..count * size]
  time
}

// Reads every sector singly, and then all of them at once, since those take different paths.
pub fn Stamped.check_data(edit self) {
  for sector in 0..@drive.capacity { @read(sector) }
  @read(0, @drive.capacity)
}

// The fast blocks, their limit and the forecast.
pub fn Stamped.fast_area(self) -> (Int, Int, Int) {
  (@drive.fast_blocks(), @drive.fast_limit(), @drive.burst_room())
}

// Each stretch's pace, start, sectors in use, sectors and microseconds.
pub fn Stamped.rows(self) -> List<(Pace, Int, Int, Int, Int)> {
  @drive.report.stretches.map(
    row => (row.pace, row.start, row.used, row.sectors, row.time.micros())
  )
}
