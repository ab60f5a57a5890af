// A flash drive on a simulated chip, which lands bursts of writes in fast one-bit blocks and folds
// them into dense three-bit blocks when it's idle.
//
// Every time here is the chip's simulated time. Nothing reads a clock or waits.

pub module

import ./chip
import ./config { advertised_capacity, fold_pacing, recovery_sectors }
import ./controller { Controller }
import ./counters { count_up }
import ./proofs/lists { piece, pieces_add_up, with_pieces, with_range }
import ./sizing
import ./speed
import ./streams { Streams }

pub type Config = config.Config
pub type ConfigError = config.ConfigError
pub type Count = chip.Count
pub type Delay = chip.Delay
pub type Geometry = chip.Geometry
pub type Mode = chip.Mode
pub type Pace = speed.Pace
pub type Percent = sizing.Percent
pub type RecoverySectors = speed.RecoverySectors
pub type SpeedReport = speed.SpeedReport
pub type Stretch = speed.Stretch
pub type Timing = chip.Timing
pub type Usage = chip.Usage

pub type RequestError = out_of_range | partial_sector

pub RequestError is Shown {
  fn text(self) -> Text {
    match self {
      :out_of_range => "the request isn't within the drive's capacity"
      :partial_sector => "the request isn't a whole number of sectors"
    }
  }
}

// Where a sector's newest data is on the chip. Pages are counted from the start of their block.
pub data Location { block: Int, page: Int, mode: Mode }

// How long a write took, and the slowest pace and the greatest time of any one of its sectors. A
// sector's time is all that the chip does while it's written, with any copies and erases.
pub data Receipt { time: Duration, pace: Pace, longest: Duration = 0us }

pub type Drive {
  // The number of sectors that the drive advertises. All of them can always be written.
  pub readonly capacity: Int,
  pub readonly sector_size: Count,
  // Where the write speed fell and recovered, since the drive was made or the report was restarted.
  pub readonly report: SpeedReport,
  stream_sectors: Size,
  streams: Streams,
  controller: Controller,
  // The limit that was asked for. It's only for proofs, and isn't stored.
  pub readonly max_wait: ProofOnly<Duration?>,
}
  claim @capacity == @contents().size
    and @sector_size == @controller.store.chip.geometry.sector_size
  // After every call, the fast area is within its limit.
  claim @controller.is_within_limit()
  // With a `max_wait`, the folds are far enough along that no later sector has to take longer.
  claim @controller.is_on_schedule()
  claim if @max_wait is some(limit) { @controller.keeps_to(limit) }
  claim every method { @max_wait == old @max_wait }
  claim every method except [set_fast_share] { @fast_share() == (old self).fast_share() }
  // Only a write or a trim changes what a sector holds.
  claim every method except [write, trim] { @contents() == (old self).contents() }
  // Only a write or a restart changes the report, and nothing changes its setting.
  claim every method except [write, restart_report] { identical(@report, old @report) }
  claim every method { @report.setting() == (old @report).setting() }

// What each sector holds, for proofs. It starts as zeros, a write or a trim sets it, and a read
// gives it.
pub spec fn Drive.contents(self) -> [List<u8>] { @controller.store.contents }

// Makes a blank drive. Its chip is held in memory.
pub fn Drive.new(settings: Config) -> Drive fails ConfigError {
  claim succeeds == (settings.is_possible() and settings.has_possible_wait())

  // It's the drive that was asked for.
  claim if succeeds {
    result.controller.store.chip.geometry == settings.geometry
      and (settings.capacity is none or settings.capacity == result.capacity)
      and result.max_wait == settings.max_wait
      and result.fast_share() == settings.fast_share
  }

  claim if succeeds {
    result.contents().all(bytes => bytes == repeated_byte(0, result.sector_size))
  }

  claim if succeeds {
    result.report.paces.is_empty()
      and result.report.setting()
        == (settings.recovery_sectors else (16 * settings.geometry.fast_pages))
  }

  capacity = advertised_capacity(settings)
  pacing = fold_pacing(settings, capacity)

  // Nothing below refuses the settings.
  prove settings.is_possible() and settings.has_possible_wait()
  Drive {
    capacity,
    sector_size: settings.geometry.sector_size,
    report: speed.new_report(settings.geometry.sector_size, recovery_sectors(settings)),
    stream_sectors: settings.stream_sectors,
    streams: Streams(),
    controller: Controller(settings, u32(capacity), pacing),
    max_wait: proof_only(settings.max_wait),
  }
}

// Writes whole sectors, starting at the sector `first`.
pub fn Drive.write(edit self, first: Int, bytes: [u8]) -> ignorable Receipt fails RequestError {
  claim fails == not @is_valid_request(first, bytes.size)
  claim if fails { identical(self, old self) }
  claim if succeeds {
    @contents()
      == with_pieces((old self).contents(), first, bytes.size / @sector_size, bytes, @sector_size)
  }

  // For one sector, a caller's proof needn't work that out.
  claim if succeeds and bytes.size == @sector_size { @contents()[first] == bytes }

  // The report counts each written sector once, after those that it had.
  claim if succeeds { @report.has_added(old @report, bytes.size / @sector_size) }

  // The receipt has all that the chip did, and its longest is from the average up to the whole.
  claim if succeeds {
    result.time.micros() == @controller.store.time_since(old @controller.store)
      and result.longest.micros()
        <= result.time.micros()
        <= bytes.size / @sector_size * result.longest.micros()
  }

  claim if succeeds and @max_wait is some(limit) { result.longest <= limit }

  // However full the drive is, and with no quiet spell, the folds that a write waits for come to an
  // end.
  claim terminates
  claim never panics except [count_up]

  count = @sectors_in(first, bytes.size)
  var receipt = Receipt { time: 0us, pace: :fast }
  if count == 0 { return receipt }

  is_stream = @streams.note_write(u32(first), u32(count)) >= @stream_sectors
  var done = 0
  while done < count {
    invariant 0 <= done <= count
      and @contents() == with_pieces((old self).contents(), first, done, bytes, @sector_size)

    // The report and the receipt cover just the sectors so far, and none has taken too long.
    invariant @report.has_added(old @report, done)
    invariant @controller.allows_wait(receipt.longest.micros())
    invariant receipt.time.micros() == @controller.store.time_since(old @controller.store)
    invariant 0us <= receipt.longest <= receipt.time
    invariant receipt.time.micros() <= done * receipt.longest.micros()
    decreases count - done

    run = @controller.write(
      u32(first + done),
      count - done,
      bytes[done * @sector_size..],
      is_stream,
    )
    proof pieces_add_up((old self).contents(), first, done, run.sectors, bytes, @sector_size)
    speed.record(edit @report, run)
    proof scaling_keeps_order(receipt.longest.micros(), run.longest.micros(), done)
    receipt.time += run.time
    receipt.pace = speed.slower_of(receipt.pace, run.pace)
    receipt.longest = max(receipt.longest, run.longest)
    done += run.sectors
  }

  receipt
}

// Fills a buffer with whole sectors, starting at `first`, and returns the time that it took. A
// sector that has no data reads as zeros.
pub fn Drive.read(edit self, first: Int, edit bytes: [u8]) -> ignorable Duration
    fails RequestError {
  claim fails == not @is_valid_request(first, bytes.size)
  claim if fails { identical(self, old self) and bytes == old bytes }
  claim never panics except [count_up]
  claim if succeeds {
    every at in 0..bytes.size / @sector_size {
      piece(bytes, at, @sector_size) == @contents()[first + at]
    }
  }

  // For one sector, a caller's proof needn't work that out.
  claim if succeeds and bytes.size == @sector_size { bytes == @contents()[first] }

  // The fewer instructions a random read has, the more of them can wait for memory at once.
  if bytes.size == @sector_size and @has_sector(first) and @controller.store.is_settled() {
    return @controller.read(first, edit bytes)
  }

  @read_all(first, edit bytes)
}

// `simd` also keeps this from being inlined, which would slow a read of one sector by a fifth.
simd fn Drive.read_all(edit self, first: Int, edit bytes: [u8]) -> Duration fails RequestError {
  @controller.read_all(first, @sectors_in(first, bytes.size), edit bytes)
}

// Discards some sectors' data, which gives their space back to the drive.
pub fn Drive.trim(edit self, first: Int, count: Int) fails RequestError {
  claim never panics except [count_up]
  claim fails == (first < 0 or count < 0 or first + count > @capacity)
  claim if fails { identical(self, old self) }
  claim if succeeds {
    @contents() == with_range((old self).contents(), first, count, repeated_byte(0, @sector_size))
  }

  @check_range(first, count)
  @controller.trim(first, count)
}

// Gives the drive a quiet spell, in which it erases, folds and compacts. Returns the time that it
// used, which is never more than the budget. Unfinished work carries on in the next spell. With a
// budget of 0 or less, it does nothing.
pub fn Drive.idle(edit self, budget: Duration) -> ignorable Duration {
  claim if budget <= 0us { result == 0us and identical(self, old self) }
  claim never panics except [count_up]

  @controller.idle(budget)
}

// The percentage of the blocks that the data doesn't need yet which may be fast.
pub fn Drive.fast_share(self) -> Percent { @controller.fast_share }

// Changes the share, and returns the time that it used. A lower one folds the fast blocks that it
// has no room for before the call returns, which no `max_wait` limits. An earlier `burst_room()` no
// longer counts.
pub fn Drive.set_fast_share(edit self, share: Percent) -> ignorable Duration {
  claim @fast_share() == share and @capacity == old @capacity
  claim result == @usage().busy - (old self).usage().busy
  claim if share >= (old self).fast_share() { result == 0us }
  claim if share == (old self).fast_share() { identical(self, old self) }
  claim terminates
  claim never panics except [count_up]

  @controller.set_fast_share(share)
}

// Starts a new speed report, as before a burst that's to be measured by itself.
pub fn Drive.restart_report(edit self) {
  claim @report.paces.is_empty()

  // The next run begins a stretch, which needs the exact number of sectors in use. Only the first
  // run of a plan has that, so this drops the plan.
  @controller.settle()
  speed.restart(edit @report)
}

// Finds a sector on the chip, in constant time. It's none if the sector has no data.
pub inline fn Drive.locate(self, sector: Int) -> Location? fails RequestError {
  claim fails == not (0 <= sector < @capacity)

  // The page is one that's programmed, and has what the sector holds.
  spec store = @controller.store
  claim if succeeds and result is some(place) {
    page = store.chip.start_of(place.block) + place.page
    page == store.newest_page(sector)
      and 0 <= place.block < store.chip.geometry.blocks
      and 0 <= place.page < store.chip.fills()[place.block].pages
      and place.mode == store.chip.fills()[place.block].mode
      and store.chip.bytes_of(page) == @contents()[sector]
  }

  claim if succeeds and result is none { @contents()[sector] == repeated_byte(0, @sector_size) }

  claim terminates
  claim never allocates
  claim never panics

  if not @has_sector(sector) { fail :out_of_range }
  flash = @controller.store.chip
  page = try @controller.store.page_of(sector)
  proof flash.kept_page_is_programmed(page)
  block = flash.block_of(page)
  Location { block, page: flash.place_in_block(page), mode: flash.mode(block) }
}

// The number of sectors that hold data.
pub fn Drive.used(self) -> Int { @controller.store.used_with_staged() }

// The number of blocks that are in the fast mode and in use.
pub fn Drive.fast_blocks(self) -> Int { @controller.store.fast_blocks_with_staged() }

// The most blocks that may be fast, at the current share. It falls as the drive fills, and rises
// again after a trim.
pub fn Drive.fast_limit(self) -> Int {
  // This is counted on the chip itself, so it doesn't rest on the drive's own count.
  claim @controller.store.chip.fast_blocks_with_data() <= result

  // It's the limit that sizing.stet's claims are about, and it leaves room for the data to be
  // dense.
  spec geometry = @controller.store.chip.geometry
  spec used = min(@used(), @capacity)
  claim result == sizing.fast_limit(geometry, @fast_share(), used)
  claim (geometry.blocks - sizing.working_blocks - result) * geometry.pages_when_dense() >= used

  @controller.fast_limit()
}

// The number of sectors that can be written now, with no quiet spell, before one overflows to a
// dense block or waits for a fold. It's exact for new data while no fold is under way, and
// otherwise the burst may go further. Streams aren't covered, and a sector may still wait for an
// erase.
pub fn Drive.burst_room(self) -> Int { @controller.burst_room() }

// Whether a fold or a compaction has begun and isn't complete.
pub fn Drive.is_folding(self) -> Bool { @controller.fold is not none }

// What the chip has done so far, for the caller and for the drive's own housekeeping.
pub fn Drive.usage(self) -> Usage { @controller.store.chip.usage() }

// This asks the map, and not `capacity`, so that the map's own test of the index drops out.
inline fn Drive.has_sector(self, sector: Int) -> Bool {
  0 <= sector < @controller.store.map.sector_count()
}

inline fn Drive.sectors_in(self, first: Int, size: Size) -> Int fails RequestError {
  count = size / @sector_size
  if count * @sector_size != size { fail :partial_sector }
  @check_range(first, count)
  count
}

fn Drive.check_range(self, first: Int, count: Int) fails RequestError {
  if first < 0 or count < 0 or count > @capacity - first { fail :out_of_range }
}

spec fn Drive.is_valid_request(self, first: Int, size: Int) -> Bool {
  size % @sector_size == 0 and first >= 0 and first + size / @sector_size <= @capacity
}
