// Works out what set the pace of each written sector, and reports where the speed fell and
// recovered.

part proofs/speed

import unicode
import ./chip { Usage }
import ./counters { count_up }

// What a written sector had to wait for. If it's several of these, the last counts. A later pace is
// called slower whatever the timing, though a wait for an erase can outlast a dense write.
pub table Pace  | description: Str {
  fast          | "landing in fast blocks"
  erasing       | "waiting for a fast block to be erased"
  streaming     | "streaming to dense blocks"
  overflow      | "the fast area is full"
  dense_erasing | "waiting for a dense block to be erased"
  folding       | "waiting for fast blocks to be folded"
  compacting    | "waiting for dense blocks to be compacted"
}

// The pace is read from what the chip really did while one sector was written. In a write, the chip
// only reads a page in order to move it, and finishes any erase that it works on.
pub fn pace_of(before: Usage, after: Usage, is_stream: Bool) -> Pace {
  if after.dense_reads > before.dense_reads { return :compacting }
  if after.fast_reads > before.fast_reads { return :folding }

  has_erased = after.erases > before.erases
  if after.dense_programs > before.dense_programs {
    return if has_erased { :dense_erasing } else if is_stream { :streaming } else { :overflow }
  }

  if has_erased { :erasing } else { :fast }
}

pub fn slower_of(a: Pace, b: Pace) -> Pace {
  if Int(a) > Int(b) { a } else { b }
}

// The writes from one fall or recovery in speed up to the next. Its pace is its first sector's.
// Quicker paces may come back too briefly to be a recovery, and it counts those sectors too.
pub data Stretch {
  pace: Pace,
  // The number of sectors that the report had counted before this stretch.
  start: Int,
  // The number of the drive's sectors that held data at that point.
  used: Int,
  sectors: Int = 0,
  time: Duration = 0us,
  // The greatest time of any one of its sectors.
  longest: Duration = 0us,
}

pub type RecoverySectors = Int where it >= 1

// A sector that may begin a stretch. `elapsed` is the time that the report had counted before it,
// and `longest_before` is that of the slowest sector since the previous turn, or the stretch's
// start.
data Turn { pace: Pace, start: Int, used: Int, elapsed: Duration, longest_before: Duration }

// A stretch begins at each sector that's slower than the current stretch, and at the first of
// `recovery_sectors` in a row that are all quicker than it.
pub type SpeedReport {
  sector_size: Int,
  recovery_sectors: RecoverySectors,
  pub readonly stretches: List<Stretch> = [],
  // Where the last stretch would be split if the latest pace went on for good. These are unfinished
  // recoveries, each with the falls within it. Each recovery stays quicker than the stretch before
  // it, so there are at most 6 + 5 + 4 + 3 + 2 + 1 turns, whatever the setting.
  turns: List<Turn> = [],
  // The time of all the stretches but the last.
  earlier_time: Duration = 0us,
  latest_pace: Pace = :fast,
  // The time of the slowest sector from the last turn on, or in the last stretch if it has none.
  latest_longest: Duration = 0us,
  // The number of sectors that would finish the first turn's recovery, if there's a turn.
  sectors_to_go: Int = 0,
  // The pace of every sector since the report began. It's only for proofs, and isn't stored.
  pub readonly paces: ProofOnly<List<Pace>> = proof_only([]),
}
  // These keep the stretches to the rules, which proved.stet states in a user's terms.
  claim if @stretches.last() is some(last) {
    lead_up_to(@paces, @stretches[..@stretches.size - 1], last.start, @recovery_sectors)
      and are_turns(@paces, last.start, last.pace, @turns, @recovery_sectors)
      and last.start + last.sectors == @paces.size
      and @paces.last() == @latest_pace
  } else {
    @paces.is_empty() and @turns.is_empty()
  }
  claim if @stretches.last() is some(last) and @turns.first() is some(turn) {
    Int(turn.pace) < Int(last.pace)
      and @sectors_to_go > 0
      and @paces.size + @sectors_to_go == turn.start + @recovery_sectors
  }

pub spec fn SpeedReport.setting(self) -> Int { @recovery_sectors }

pub fn new_report(sector_size: Int, recovery_sectors: RecoverySectors) -> SpeedReport {
  SpeedReport { sector_size, recovery_sectors }
}

pub fn restart(edit report: SpeedReport) {
  report = new_report(report.sector_size, report.recovery_sectors)
}

// Some sectors that were written one after another, at one pace. `used` is the number of sectors
// that held data before the first. It's only read for a report's first run, or if the pace changed.
pub data Run { pace: Pace, sectors: Int, time: Duration, longest: Duration, used: Int }

pub inline fn record(edit report: SpeedReport, run: Run) {
  proved require run.sectors >= 1

  claim report.paces == with_run(old report.paces, run.pace, run.sectors)

  // Most runs neither change the pace nor finish a recovery.
  if edit report.stretches.last() is some(current)
      and run.pace == report.latest_pace
      and run.sectors < report.sectors_to_go {
    count_up(edit current.sectors, run.sectors)
    current.time += run.time
    if run.longest > report.latest_longest {
      report.latest_longest = run.longest
      current.longest = max(current.longest, run.longest)
    }

    report.sectors_to_go -= run.sectors
    report.paces = proof_only(with_run(report.paces, run.pace, run.sectors))
    proof keeps_stretches(old report, report.paces, run.pace)
  } else {
    report.record_change(run)
  }
}

fn SpeedReport.record_change(edit self, run: Run) {
  proved require run.sectors >= 1

  claim @paces == with_run(old @paces, run.pace, run.sectors)
  claim terminates
  claim never panics except [count_up]

  Run { pace, sectors, time, longest, used } = run
  @paces = proof_only(with_run(@paces, pace, sectors))
  proof keeps_stretches(old self, @paces, pace)
  var current = @stretches.pop() else Stretch { pace, start: 0, used }
  var end = current.start
  count_up(edit end, current.sectors)
  kept = unbroken_turns(@turns, current.pace, pace)
  longest_before = longest_across(@turns[kept..], @latest_longest)
  next = Turn { pace, start: end, used, elapsed: @earlier_time + current.time, longest_before }
  @turns.truncate(kept)
  if pace == (@turns.last()?.pace else current.pace) {
    @latest_longest = max(longest_before, longest)
  } else {
    @turns.push(next)
    @latest_longest = longest
  }

  prove @turns == with_turn(old @turns, current.pace, next)
  count_up(edit end, sectors)
  prove are_turns(@paces, current.start, current.pace, @turns, @recovery_sectors) by {
    if next.start > 0 {
      turns_after_run(
        old @paces,
        @paces,
        next,
        current.start,
        current.pace,
        old @turns,
        @recovery_sectors,
      )
    }
  }

  // A fall is sure at once, and a recovery once it has lasted long enough.
  while @turns.first() is some(first)
      and (Int(first.pace) > Int(current.pace) or end - first.start >= @recovery_sectors) {
    invariant are_turns(@paces, current.start, current.pace, @turns, @recovery_sectors)
    invariant lead_up_to(@paces, @stretches, current.start, @recovery_sectors)
    decreases @turns.size

    turn = @turns.remove(0)
    @stretches.push(Stretch {
      ..current,
      sectors: turn.start - current.start,
      time: turn.elapsed - @earlier_time,
      longest: turn.longest_before,
    })

    @earlier_time = turn.elapsed
    current = Stretch { pace: turn.pace, start: turn.start, used: turn.used }
  }

  @stretches.push(Stretch {
    ..current,
    sectors: end - current.start,
    time: next.elapsed + time - @earlier_time,
    longest: longest_across(@turns, @latest_longest),
  })

  @latest_pace = pace
  @sectors_to_go = if @turns.first() is some(first) {
    @recovery_sectors - (end - first.start)
  } else {
    Int.max_value()
  }
}

// The number of turns that outlast the next sector, given the pace of the stretch that they're in.
// It breaks the first recovery from a pace that's no slower than its own, and all the later turns.
fn unbroken_turns(turns: [Turn], current: Pace, pace: Pace) -> Size {
  claim result <= turns.size
  claim every next: Turn {
    if next.pace == pace {
      kept = turns[..result]
      with_turn(turns, current, next)
        == if pace == (kept.last()?.pace else current) { kept } else { kept + [next] }
    }
  }

  var before = current, kept = 0
  while turns.get(kept) is some(turn)
      and (Int(turn.pace) > Int(before) or Int(pace) < Int(before)) {
    invariant 0 <= kept <= turns.size and before == (turns[..kept].last()?.pace else current)
    invariant every next: Turn {
      next.pace != pace
        or with_turn(turns, current, next) == turns[..kept] + with_turn(turns[kept..], before, next)
    }

    decreases turns.size - kept

    before = turn.pace
    kept += 1
  }

  kept
}

// The time of the slowest sector among those that lead up to some turns, and those after the last.
fn longest_across(turns: [Turn], after: Duration) -> Duration {
  var longest = after
  for turn in turns { longest = max(longest, turn.longest_before) }
  longest
}

// The stretch that begins with the first sector that wasn't written at full speed.
pub fn SpeedReport.first_falloff(self) -> Stretch? {
  @stretches.first_where(stretch => stretch.pace != :fast)
}

// A stretch's average speed, in millions of bytes for each simulated second.
pub fn SpeedReport.megabytes_per_second(self, stretch: Stretch) -> F64 {
  F64(stretch.sectors) * F64(@sector_size) / F64(stretch.time.micros())
}

pub SpeedReport is Shown {
  fn text(self) -> Text {
    var rows: List<List<Text>> = [
      ["from sector", "in use", "µs each", "longest µs", "MB/s", "slowest pace"],
    ]
    for stretch in @stretches {
      rows.push([
        stretch.start.with_commas(),
        stretch.used.with_commas(),
        (F64(stretch.time.micros()) / F64(stretch.sectors)).to_fixed(1),
        stretch.longest.micros().with_commas(),
        @megabytes_per_second(stretch).to_fixed(1),
        stretch.pace.description,
      ])
    }

    unicode.format_table(rows, [:right, :right, :right, :right, :right])
  }
}
