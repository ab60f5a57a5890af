import random
import ./tests/plain { Written, stretches_of }

test "with a setting longer than the trace, a stretch starts at each slowest pace so far" (
  paces: List<Pace>,
) {
  var report = new_report(1, each(paces.size + 1, Int.max_value()))
  for at, pace in paces {
    time = 1us * (at + 1)
    record(edit report, Run { pace, sectors: 1, time, longest: time, used: at * 2 })
  }

  var falls = List<Int>()
  for at, pace in paces {
    if paces[..at].all(earlier => Int(earlier) < Int(pace)) { falls.push(at) }
  }

  expect report.stretches.map(stretch => stretch.start) == falls
  expect report.first_falloff()?.start == paces.find_where(pace => pace != :fast)
  for at, stretch in report.stretches {
    end = report.stretches.get(at + 1)?.start else paces.size
    expect paces.find(stretch.pace) == stretch.start and stretch.used == stretch.start * 2
    expect stretch.sectors == end - stretch.start
    expect stretch.time.micros() == (end * (end + 1) - stretch.start * (stretch.start + 1)) / 2
  }
}

test "a setting of 1 lists every change of pace" (paces: List<Pace>) {
  var report = new_report(1, 1)
  for pace in paces {
    record(edit report, Run { pace, sectors: 1, time: 1us, longest: 1us, used: 0 })
  }

  expect report.stretches.map(stretch => (stretch.pace, stretch.sectors))
    == paces.chunks_by(pace => pace).map(same => (same[0], same.size))
}

// A report, beside every sector that it was given. No two sectors have the same time or `used`,
// and the times go up and down, so that a stretch's longest may be anywhere in it.
type Checked { report: SpeedReport, written: List<Written> = [] }

fn Checked.add(edit self, pace: Pace, sectors: Int) {
  start = @written.size
  for at in start..start + sectors {
    @written.push(Written { pace, used: at * 2, time: 1us * ((at + 1) * 6185 % 10_007) })
  }

  time = 1us * @written[start..].sum(sector => sector.time.micros())
  longest = @written[start..].map(sector => sector.time).max() else panic("a run has a sector")
  record(edit @report, Run { pace, sectors, time, longest, used: start * 2 })
  expect @report.stretches == stretches_of(@written, @report.recovery_sectors)
  expect @report.first_falloff()?.start == @written.find_where(sector => sector.pace != :fast)
  expect @report.turns.size <= 21
}

fn Checked.try_every_trace(self, paces: [Pace], sectors: Int) {
  if sectors == 0 { return }
  for pace in paces {
    var next = copy self
    next.add(pace, 1)
    next.try_every_trace(paces, sectors - 1)
  }
}

test "every trace of eight sectors at four paces gets the plain version's report" {
  set_time_limit(120s)
  Checked { report: new_report(1, each(1..=6)) }.try_every_trace(Pace.all[..4], 8)
}

test "runs of any length get the plain version's report" (seed: u32) {
  var rng = random.new(seed)
  var checked = Checked { report: new_report(1, rng.between(1, 30)) }
  for _ in 0..20 {
    (paces, longest) = (rng.between(1, Pace.all.size), if rng.chance(0.8) { 3 } else { 40 })
    for _ in 0..4 {
      checked.add(Pace.all[rng.below(paces)], rng.between(1, longest))
    }
  }
}

test "one run can finish six recoveries, with the falls within each" {
  var checked = Checked { report: new_report(1, 30) }
  checked.add(:compacting, 1)
  for slowest in reverse 0..6 {
    for pace in Pace.all[..slowest + 1] { checked.add(pace, 1) }
  }

  expect checked.report.stretches.size == 1
  checked.add(:fast, 29)
  expect checked.report.stretches.size == 22
}

test "a report prints as a table" {
  var report = new_report(4096, 2)
  for used in 0..1000 {
    record(edit report, Run { pace: :fast, sectors: 1, time: 50us, longest: 50us, used })
  }

  record(edit report, Run { pace: :overflow, sectors: 1, time: 200us, longest: 200us, used: 1000 })
  record(edit report, Run { pace: :fast, sectors: 2, time: 100us, longest: 50us, used: 900 })
  record(edit report, Run { pace: :folding, sectors: 1, time: 2ms, longest: 2ms, used: 902 })
  expect "{report}".lines() == [
    "from sector  in use  µs each  longest µs  MB/s  slowest pace",
    "          0       0     50.0          50  81.9  landing in fast blocks",
    "      1,000   1,000    200.0         200  20.5  the fast area is full",
    "      1,001     900     50.0          50  81.9  landing in fast blocks",
    "      1,003     902   2000.0       2,000   2.0  waiting for fast blocks to be folded",
  ]
}
