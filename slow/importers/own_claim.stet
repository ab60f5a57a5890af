// A user's program whose own claim rests on the package's.

import burstfold { Config, Drive, Geometry }

fn first_wait(limit: Duration) -> Duration {
  claim if succeeds { result <= limit }

  var drive = Drive(Config { geometry: Geometry { blocks: 256, fast_pages: 16 }, max_wait: limit })
  drive.write(0, [u8(7); 4096]).longest
}

fn main() { Console.print("{first_wait(12ms).micros()}") }
