// The rules of a report, in terms of every sector's pace, and why its few turns are enough.

part of speed

// The sectors from `start` up to `end` have all been written, and were quicker than that pace.
spec fn are_quicker(paces: [Pace], start: Int, end: Int, pace: Pace) -> Bool {
  0 <= start and end <= paces.size and every at in start..end { Int(paces[at]) < Int(pace) }
}

// The rule for whether a sector begins a new stretch, given the pace of the current one.
spec fn falls_or_recovers(paces: [Pace], at: Int, current: Pace, recovery: Int) -> Bool {
  0 <= at < paces.size
    and (Int(paces[at]) > Int(current) or are_quicker(paces, at, at + recovery, current))
}

// None of these sectors falls or recovers from the first one's pace, whatever is written later.
spec fn is_unbroken(paces: [Pace], start: Int, end: Int, pace: Pace, recovery: Int) -> Bool {
  0 <= start < end <= paces.size and paces[start] == pace and every at in start..end {
    Int(paces[at]) <= Int(pace) and not are_quicker(paces, at, min(at + recovery, paces.size), pace)
  }
}

// The stretch ends at the first sector to fall or recover from it.
spec fn has_ended(paces: [Pace], stretch: Stretch, recovery: Int) -> Bool {
  end = stretch.start + stretch.sectors
  is_unbroken(paces, stretch.start, end, stretch.pace, recovery)
    and falls_or_recovers(paces, end, stretch.pace, recovery)
}

// These are the stretches of all the sectors before `end`.
spec fn lead_up_to(paces: [Pace], stretches: [Stretch], end: Int, recovery: Int) -> Bool {
  (stretches.first()?.start else end) == 0 and every at, stretch in stretches {
    stretch.start + stretch.sectors == (stretches.get(at + 1)?.start else end)
      and has_ended(paces, stretch, recovery)
  }
}

// These are just the sectors after `start` that would begin stretches, if every unfinished recovery
// counted.
spec fn are_turns(paces: [Pace], start: Int, pace: Pace, turns: [Turn], recovery: Int) -> Bool {
  turn = turns.first() else return is_unbroken(paces, start, paces.size, pace, recovery)
  is_unbroken(paces, start, turn.start, pace, recovery)
    and (Int(turn.pace) > Int(pace) or are_quicker(paces, turn.start, paces.size, pace))
    and are_turns(paces, turn.start, turn.pace, turns[1..], recovery)
}

// The report has that many more sectors, and the earlier ones have kept their paces.
pub spec fn SpeedReport.has_added(self, before: SpeedReport, sectors: Int) -> Bool {
  @paces.size == before.paces.size + sectors and before.paces.is_prefix_of(@paces)
}

spec fn with_run(paces: [Pace], pace: Pace, sectors: Int) -> [Pace] {
  claim sectors < 1 or has_run_after(paces, result, pace) and result.size == paces.size + sectors

  paces + range_list(0, sectors).map(_ => pace)
}

// `longer` has the same sectors, and then some more at that pace.
spec fn has_run_after(paces: [Pace], longer: [Pace], pace: Pace) -> Bool {
  paces.size < longer.size
    and (every at in 0..paces.size { longer[at] == paces[at] })
    and every at in paces.size..longer.size { longer[at] == pace }
}

spec fn with_turn(turns: [Turn], pace: Pace, next: Turn) -> [Turn] {
  if turns.first() is some(turn) and (Int(turn.pace) > Int(pace) or Int(next.pace) < Int(pace)) {
    return [turn] + with_turn(turns[1..], turn.pace, next)
  }

  if next.pace == pace { [] } else { [next] }
}

proof fn stays_unbroken(
  paces: [Pace],
  longer: [Pace],
  next: Pace,
  start: Int,
  end: Int,
  pace: Pace,
  recovery: Int,
) {
  require has_run_after(paces, longer, next), is_unbroken(paces, start, end, pace, recovery)

  claim is_unbroken(longer, start, end, pace, recovery)
}

proof fn turns_after_run(
  paces: [Pace],
  longer: [Pace],
  next: Turn,
  start: Int,
  pace: Pace,
  turns: [Turn],
  recovery: Int,
) {
  require has_run_after(paces, longer, next.pace), next.start == paces.size, recovery >= 1
  require are_turns(paces, start, pace, turns, recovery)
  require turns.is_empty() or paces.size - turns[0].start < recovery

  decreases turns.size

  claim are_turns(longer, start, pace, with_turn(turns, pace, next), recovery)

  stays_unbroken(
    paces,
    longer,
    next.pace,
    start,
    turns.first()?.start else paces.size,
    pace,
    recovery,
  )
  if turns.first() is some(turn) {
    turns_after_run(paces, longer, next, turn.start, turn.pace, turns[1..], recovery)
  }
}

proof fn same_pace_keeps_turns(
  paces: [Pace],
  longer: [Pace],
  next: Pace,
  start: Int,
  pace: Pace,
  turns: [Turn],
  recovery: Int,
) {
  require has_run_after(paces, longer, next), paces.last() == next, recovery >= 1
  require are_turns(paces, start, pace, turns, recovery)

  decreases turns.size

  claim are_turns(longer, start, pace, turns, recovery)

  if turns.first() is some(turn) {
    same_pace_keeps_turns(paces, longer, next, turn.start, turn.pace, turns[1..], recovery)
  }
}

// A run leaves the earlier stretches right, and at the latest pace it leaves the turns right too.
proof fn keeps_stretches(report: SpeedReport, longer: [Pace], next: Pace) {
  require has_run_after(report.paces, longer, next)

  (paces, recovery) = (report.paces, report.recovery_sectors)
  claim every stretch in report.stretches {
    if has_ended(paces, stretch, recovery) { has_ended(longer, stretch, recovery) }
  } by {
    stays_unbroken(
      paces,
      longer,
      next,
      stretch.start,
      stretch.start + stretch.sectors,
      stretch.pace,
      recovery,
    )
  }

  claim if report.stretches.last() is some(last) and next == report.latest_pace {
    are_turns(longer, last.start, last.pace, report.turns, recovery)
  }

  if report.stretches.last() is some(last) and next == report.latest_pace {
    same_pace_keeps_turns(paces, longer, next, last.start, last.pace, report.turns, recovery)
  }
}
