// Guesses which data will soon be overwritten: a sector that was rewritten lately probably will be
// again.
//
// Time here is the number of sectors written, so a guess doesn't depend on how fast the host is.

import ./counters { count_up }

// Hot data is likely to be overwritten soon, and cold data isn't.
pub type Temperature = cold | hot

pub fn Temperature.other(self) -> Temperature {
  if self is :hot { :cold } else { :hot }
}

// With this many buckets for each write in the window, most writes find theirs empty.
const buckets_per_write = 4

// `gap` is the number of writes between this one and the last one before it in the same bucket.
type Write { sector: u32 = 0xffff_ffff, gap: u32 = 0xffff_ffff }

// If the window is much smaller than the drive, its writes are kept in a hash table that stays in
// the processor's cache. Otherwise there's a time for each sector. The unused lists are empty.
pub type Heat {
  window: u32,
  pub readonly now: Int = 0,
  // The latest writes, each at its time modulo the list's size.
  writes: List<Write> = [],
  // The low 32 bits of the time of each bucket's latest write. One that's so old that it has
  // wrapped can only lead to a search of recent writes that finds nothing.
  buckets: List<u32> = [],
  // For each sector, the last time at which another write of it would count as hot.
  hot_until: List<Int> = [],
}
  claim @now >= 0 and (@buckets.is_empty() or not @writes.is_empty())

pub spec fn Heat.covers(self, sectors: Int) -> Bool {
  not @buckets.is_empty() or sectors <= @hot_until.size
}

pub fn Heat.new(sector_count: u32, window: u32) -> Heat {
  claim result.covers(sector_count)

  size = 1 << (max(window, 1) - 1).bit_width()
  if size * buckets_per_write > sector_count {
    return Heat { window, hot_until: List.filled(sector_count, 0) }
  }

  Heat {
    window,
    writes: List.filled(size, Write {}),
    buckets: List.filled(size * buckets_per_write, u32(0)),
  }
}

// Records a write, and returns the temperature that the sector had.
pub fn Heat.note_write(edit self, sector: u32) -> Temperature {
  proved require sector < 0xffff_ffff and @covers(sector + 1)

  temperature = @temperature_of(sector)
  _ = @note_run(sector, 1, temperature)
  temperature
}

// A sector is hot if it's among the last `window` written.
pub inline fn Heat.temperature_of(self, sector: u32) -> Temperature {
  if @buckets.is_empty() {
    return if @now < @hot_until[sector] { :hot } else { :cold }
  }

  var age = Int(u32.wrap(@now) -% @buckets[@bucket_of(sector)])
  while age < @window {
    earlier = @writes[(@now - age) & (@writes.size - 1)]
    if earlier.sector == sector { return :hot }
    age += Int(earlier.gap) + 1
  }

  :cold
}

// Records writes of at most that many sectors in a row, for as long as they're as hot or cold as
// the first is. Returns how many it recorded.
pub inline fn Heat.note_run(edit self, first: u32, most: u32, temperature: Temperature) -> u32 {
  require most > 0

  proved require first + most <= 0xffff_ffff and @covers(first + most)

  claim 1 <= result <= most
  claim never panics except [count_up]

  end = first + most
  var sector = first
  loop {
    decreases end - sector

    @record(sector)
    sector += 1
    if sector >= end or @temperature_of(sector) != temperature { return sector - first }
  }
}

inline fn Heat.record(edit self, sector: u32) {
  before = u32.wrap(@now)
  count_up(edit @now, 1)
  if @buckets.is_empty() {
    @hot_until[sector] = @now
    count_up(edit @hot_until[sector], @window)
  } else {
    gap = before -% replace(edit @buckets[@bucket_of(sector)], u32.wrap(@now))
    @writes[@now & (@writes.size - 1)] = Write { sector, gap }
  }
}

// Neighboring sectors get neighboring buckets, so a write of several touches few cache lines.
inline fn Heat.bucket_of(self, sector: u32) -> Int {
  (Int((u64(sector >> 8) *% 0x9e37_79b9_7f4a_7c15) >> 32) + sector) & (@buckets.size - 1)
}

// Whether data that was written at this time has outlived the window.
pub fn Heat.has_cooled(self, written_at: Int) -> Bool { written_at <= @now - @window }
