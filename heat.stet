// Guesses which data will soon be overwritten: a sector that was rewritten lately probably will be
// again.
//
// Time here is the number of sectors written, so a guess doesn't depend on how fast the host is.

pub type Heat {
  window: u32,
  pub readonly now: Int = 0,
  // For each sector, the last time at which another write of it would count as hot.
  hot_until: List<Int>,
}

pub fn Heat.new(sector_count: u32, window: u32) -> Heat {
  Heat { window, hot_until: List.filled(sector_count, 0) }
}

// Records a write, and returns whether the same sector was among the last `window` written.
pub fn Heat.note_write(edit self, sector: u32) -> Bool {
  @now += 1
  is_hot = @now <= @hot_until[sector]
  @hot_until[sector] = @now + @window
  is_hot
}

// Whether data that was written at this time has outlived the window.
pub fn Heat.has_cooled(self, written_at: Int) -> Bool { @now - written_at >= @window }
