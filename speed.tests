test "a stretch starts where each pace was first seen, and every sector is in one" (
  paces: List<Pace>,
) {
  var report = new_report(1)
  for at, pace in paces { record(edit report, pace, 1us * (at + 1), at * 2) }

  expect report.stretches.size == Pace.all.count(pace => paces.has(pace))
  expect report.first_falloff()?.start == paces.find_where(pace => pace != :fast)
  for at, stretch in report.stretches {
    end = report.stretches.get(at + 1)?.start else paces.size
    expect paces.find(stretch.pace) == stretch.start and stretch.used == stretch.start * 2
    expect stretch.sectors == end - stretch.start
    expect stretch.time.micros() == (end * (end + 1) - stretch.start * (stretch.start + 1)) / 2
  }
}

test "a report prints as a table" {
  var report = new_report(4096)
  for used in 0..1000 { record(edit report, :fast, 50us, used) }
  record(edit report, :overflow, 200us, 1000)
  expect "{report}".lines() == [
    "from sector  in use  MB/s  first seen there",
    "          0       0  81.9  landing in fast blocks",
    "      1,000   1,000  20.5  the fast area is full",
  ]
}
