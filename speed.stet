// Works out what set the pace of each written sector, and reports where the speed fell.

import unicode
import ./chip { Usage }
import ./counters { count_up }

// What a written sector had to wait for. If it's several of these, the last counts. A later pace is
// called slower whatever the timing, though a wait for an erase can outlast a dense write.
pub table Pace | description: Str {
  fast         | "landing in fast blocks"
  erasing      | "waiting for a fast block to be erased"
  streaming    | "streaming to dense blocks"
  overflow     | "the fast area is full"
  folding      | "waiting for fast blocks to be folded"
  compacting   | "waiting for dense blocks to be compacted"
}

// The pace is read from what the chip really did while one sector was written. In a write, the chip
// only reads a page in order to move it.
pub fn pace_of(before: Usage, after: Usage, is_stream: Bool) -> Pace {
  if after.dense_reads > before.dense_reads { return :compacting }
  if after.fast_reads > before.fast_reads { return :folding }
  if after.dense_programs > before.dense_programs {
    return if is_stream { :streaming } else { :overflow }
  }

  if after.erases > before.erases { :erasing } else { :fast }
}

pub fn slower_of(a: Pace, b: Pace) -> Pace {
  if Int(a) > Int(b) { a } else { b }
}

// The writes from a sector whose pace was slower than any before it, up to the next such sector.
// Quicker paces may come back within it, and it counts those sectors too.
pub data Stretch {
  pace: Pace,
  // The number of sectors that the report had counted before this stretch.
  start: Int,
  // The number of the drive's sectors that held data at that point.
  used: Int,
  sectors: Int = 0,
  time: Duration = 0us,
}

// There's at most one stretch for each pace, so a report stays small however long it runs.
pub type SpeedReport { sector_size: Int, pub readonly stretches: List<Stretch> = [] }

pub fn new_report(sector_size: Int) -> SpeedReport { SpeedReport { sector_size } }

// Some sectors that were written one after another, at one pace. `used` is the number of sectors
// that held data before the first.
pub data Run { pace: Pace, sectors: Int, time: Duration, used: Int }

pub inline fn record(edit report: SpeedReport, run: Run) {
  if edit report.stretches.last() is some(current) and Int(run.pace) <= Int(current.pace) {
    count_up(edit current.sectors, run.sectors)
    current.time += run.time
  } else {
    start_stretch(edit report, run)
  }
}

fn start_stretch(edit report: SpeedReport, run: Run) {
  Run { pace, sectors, time, used } = run
  var start = 0
  for earlier in report.stretches { count_up(edit start, earlier.sectors) }
  report.stretches.push(Stretch { pace, start, used, sectors, time })
}

// The stretch that begins with the first sector that wasn't written at full speed.
pub fn SpeedReport.first_falloff(self) -> Stretch? {
  @stretches.first_where(stretch => stretch.pace != :fast)
}

// A stretch's average speed, in millions of bytes for each simulated second.
pub fn SpeedReport.megabytes_per_second(self, stretch: Stretch) -> F64 {
  F64(stretch.sectors) * F64(@sector_size) / F64(stretch.time.micros())
}

pub SpeedReport is Shown {
  fn text(self) -> Text {
    var rows: List<List<Text>> = [["from sector", "in use", "µs each", "MB/s", "slowest pace"]]
    for stretch in @stretches {
      rows.push([
        stretch.start.with_commas(),
        stretch.used.with_commas(),
        (F64(stretch.time.micros()) / F64(stretch.sectors)).to_fixed(1),
        @megabytes_per_second(stretch).to_fixed(1),
        stretch.pace.description,
      ])
    }

    unicode.format_table(rows, [:right, :right, :right, :right])
  }
}
