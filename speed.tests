test "a stretch starts at each pace that's the slowest so far, and every sector is in one" (
  paces: List<Pace>,
) {
  var report = new_report(1)
  for at, pace in paces {
    record(edit report, Run { pace, sectors: 1, time: 1us * (at + 1), used: at * 2 })
  }

  var falls = List<Int>()
  for at, pace in paces {
    if paces[..at].all(earlier => Int(earlier) < Int(pace)) { falls.push(at) }
  }

  expect report.stretches.map(stretch => stretch.start) == falls
  expect report.first_falloff()?.start == paces.find_where(pace => pace != :fast)
  for at, stretch in report.stretches {
    end = report.stretches.get(at + 1)?.start else paces.size
    expect paces.find(stretch.pace) == stretch.start and stretch.used == stretch.start * 2
    expect stretch.sectors == end - stretch.start
    expect stretch.time.micros() == (end * (end + 1) - stretch.start * (stretch.start + 1)) / 2
  }
}

test "a report prints as a table" {
  var report = new_report(4096)
  for used in 0..1000 {
    record(edit report, Run { pace: :fast, sectors: 1, time: 50us, used })
  }

  record(edit report, Run { pace: :overflow, sectors: 1, time: 200us, used: 1000 })
  expect "{report}".lines() == [
    "from sector  in use  µs each  MB/s  slowest pace",
    "          0       0     50.0  81.9  landing in fast blocks",
    "      1,000   1,000    200.0  20.5  the fast area is full",
  ]
}
