// A drive for worked cases, which remembers what each of its sectors should hold.

import burstfold { Config, Drive, Geometry, Receipt }

// A sector's size changes no time, and these are just large enough to tell every write apart.
pub const standard = Config { geometry: Geometry { blocks: 256, fast_pages: 16, sector_size: 4 } }

pub type Stamped { pub drive: Drive, expected: List<u8>, stamp: u32 = 0 }

pub fn Stamped.new(config: Config) -> Stamped {
  drive = Drive(config)
  Stamped { expected: List.filled(4 * drive.capacity, u8(0)), drive }
}

pub fn Stamped.write(edit self, first: Int, count: Int = 1) -> ignorable Receipt {
  for sector in first..first + count {
    @stamp += 1
    @expected.store_le32(4 * sector, @stamp)
  }

  @drive.write(first, @expected[4 * first..][..4 * count])
}

// Writes every other sector from `first` to `last` singly, and returns the longest that one took.
pub fn Stamped.write_even_sectors(edit self, first: Int, last: Int) -> ignorable Duration {
  var longest = 0us
  for sector in first..=last by 2 { longest = max(longest, @write(sector).time) }
  longest
}

pub fn Stamped.trim(edit self, first: Int, count: Int) {
  @expected[4 * first..][..4 * count].fill(0)
  @drive.trim(first, count)
}

// Checks some sectors in one read, and returns its time.
pub fn Stamped.read(edit self, first: Int, count: Int) -> ignorable Duration {
  var bytes = List.filled(4 * count, u8(99))
  time = @drive.read(first, edit bytes)
  expect bytes == @expected[4 * first..][..4 * count]
  time
}

pub fn Stamped.check_data(edit self) { @read(0, @drive.capacity) }
