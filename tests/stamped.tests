// A drive for worked cases, which remembers what each of its sectors should hold.

import burstfold { Config, Drive, Geometry, Receipt }

// A sector's size changes no time, and these are just large enough to tell every write apart.
pub const standard = Config { geometry: Geometry { blocks: 256, fast_pages: 16, sector_size: 4 } }

pub type Stamped { pub drive: Drive, expected: List<u8>, stamp: u32 = 0 }

pub fn Stamped.new(config: Config) -> Stamped {
  drive = Drive(config)
  Stamped { expected: List.filled(4 * drive.capacity, u8(0)), drive }
}

pub fn Stamped.write(edit self, first: Int, count: Int = 1) -> ignorable Receipt {
  for sector in first..first + count {
    @stamp += 1
    @expected.store_le32(4 * sector, @stamp)
  }

  @drive.write(first, @expected[4 * first..][..4 * count])
}

pub fn Stamped.trim(edit self, first: Int, count: Int) {
  @expected[4 * first..][..4 * count].fill(0)
  @drive.trim(first, count)
}

pub fn Stamped.check_data(edit self) {
  var bytes = List.filled(@expected.size, u8(99))
  @drive.read(0, edit bytes)
  expect bytes == @expected
}
