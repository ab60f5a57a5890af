// A limit on each sector's time, in a designer's worked cases.

import burstfold { Config, ConfigError, Drive, Geometry, Receipt }
import ./settings { least_limit, standard }
import ./stamped { Stamped }

// A sector's size changes no time, and these are just large enough for a stamp.
const large = Config { geometry: Geometry { blocks: 1024, fast_pages: 64, sector_size: 4 } }

// Writes the given part of a pass by `step`, and returns its time and its longest sector's.
fn write_pass(
  edit stamped: Stamped,
  step: Int,
  from: Int = 0,
  to: Int? = none,
) -> (Duration, Duration) {
  var time = 0us, longest = 0us
  capacity = stamped.drive.capacity
  for at in from..(to else capacity) {
    receipt = stamped.write(at * step % capacity)
    expect receipt.longest == receipt.time
    expect stamped.drive.fast_blocks() <= stamped.drive.fast_limit()
    (time, longest) = (time + receipt.time, max(longest, receipt.time))
  }

  (time, longest)
}

test "the least limit is accepted and kept, and a shorter one is refused" {
  config = each(
    standard,
    Config { ..standard, fast_share: 0 },
    Config { ..standard, fast_share: 100 },
    Config { ..standard, capacity: 12_096 },
  )
  least = least_limit(config)
  expect least <= 12ms or config.capacity == 12_096
  for max_wait in [-1h, 0us, 199us, least - 1us] {
    expect Drive(Config { ..config, max_wait }) fails :max_wait_below(given) and given == least
  }

  var stamped = Stamped(Config { ..config, max_wait: least })
  for step in [7919, 104_729] { expect write_pass(edit stamped, step).1 <= least }
  stamped.check_data()
}

test "with no limit, a sector of a full drive waits for several whole compactions" {
  set_time_limit(120s)
  var stamped = Stamped(large)
  expect write_pass(edit stamped, 7919) == (44_188_390us, 46_520us)
  expect write_pass(edit stamped, 104_729) == (160_140_910us, 455_600us)
}

test "a limit of 12 ms costs little in average speed or burst room" {
  set_time_limit(120s)
  var stamped = Stamped(Config { ..large, max_wait: 12ms })
  room = stamped.drive.burst_room()
  expect room >= 27_000 and write_pass(edit stamped, 7919, to: room) == (50us * room, 50us)

  (first, second) = (write_pass(edit stamped, 7919, from: room), write_pass(edit stamped, 104_729))
  expect 50us * room + first.0 <= 51s and first.1 <= 12ms
  expect second.0 <= 184s and second.1 <= 12ms
  stamped.drive.idle(1000s)
  expect stamped.drive.burst_room() >= 1800
}

test "with a limit, one write of the whole capacity copies nothing" {
  var stamped = Stamped(Config { ..large, max_wait: 12ms })
  expect stamped.write(0, 182_132)
    == Receipt { time: 36_426_400us, pace: :streaming, longest: 200us }
}

test "the other errors come before the limit's" {
  config = Config { ..standard, max_wait: 0us }
  (few, huge) =
    (Geometry { blocks: 4, fast_pages: 16 }, Geometry { blocks: 1 << 24, fast_pages: 256 })
  expect Drive(Config { ..config, geometry: few }) fails :too_few_blocks
  expect Drive(Config { ..config, geometry: huge }) fails :chip_too_large
  expect Drive(Config { ..config, capacity: 0 }) fails :capacity_not_within(12_096)
}

expect "{ConfigError.max_wait_below(8841us)}" == "this drive's max_wait has to be at least 8.841ms"
