// A user's program that claims to read what it wrote, with no proof steps of its own.

import burstfold { Config, Drive, Geometry }

fn round_trip(edit drive: Drive, sector: Int, bytes: [u8]) -> List<u8> {
  require 0 <= sector < drive.capacity, bytes.size == drive.sector_size

  claim succeeds and result == bytes

  drive.write(sector, bytes)
  drive.idle(1s)
  var back = List.filled(drive.sector_size, u8(1))
  drive.read(sector, edit back)
  back
}

fn main() {
  var drive = Drive(Config { geometry: Geometry { blocks: 256, fast_pages: 16, sector_size: 4 } })
  Console.print(round_trip(edit drive, 1, "abcd").utf8_lossy())
}
