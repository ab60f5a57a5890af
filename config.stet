// What a drive is made from, and which combinations can work.

import ./chip { Geometry, Timing, max_pages }
import ./pacing { Pacing, least_wait, pacing_for }
import ./sizing { Percent, max_capacity, working_blocks }
import ./speed { RecoverySectors }

// The share of the largest possible capacity that a drive holds back by default. With none held
// back, overwriting a full drive still works, but is very slow.
const default_held_back_percent = 7

// By default, a recovery has to last for this many fast blocks' worth of sectors.
const default_recovery_blocks = 16

pub data Config {
  geometry: Geometry,
  timing: Timing = Timing {},
  // The number of sectors to advertise. The default is 7% under the most that the chip allows.
  capacity: Int? = none,
  // The percentage of the blocks that the data doesn't need yet which may be fast. The rest is the
  // slack that keeps compacting cheap. With 0, every write goes to a dense block. It can be changed
  // later, by `Drive.set_fast_share`.
  fast_share: Percent = 50,
  // A run of sequential writes is a stream once it has this many sectors, and skips the fast area.
  stream_sectors: Size = 1024,
  // A sector that's rewritten within this many sector writes is hot, and its folding is put off.
  // Streams aren't counted. With 0, nothing is hot.
  hot_window: u32 = 16_384,
  // The report shows a recovery once this many sectors in a row are quicker than their stretch. The
  // default is 16 times the sectors in a fast block. It changes nothing but the report.
  recovery_sectors: RecoverySectors? = none,
  // The longest that any one written sector may take. The drive then begins its folds early, and
  // spreads them over the writes. Without it, a sector may wait for several whole folds.
  max_wait: Duration? = none,
}

pub type ConfigError =
  | too_few_blocks
  | chip_too_large
  | capacity_not_within(Int)
  // This has the least `max_wait` that's accepted with the same other settings.
  | max_wait_below(Duration)

pub ConfigError is Shown {
  fn text(self) -> Text {
    match self {
      :too_few_blocks => "a chip needs more than {working_blocks} blocks"
      :chip_too_large => "a chip can have at most {max_pages} dense pages, and 2^48 bytes"
      :capacity_not_within(most) => "this chip's capacity has to be from 1 to {most} sectors"
      :max_wait_below(least) => "this drive's max_wait has to be at least {least}"
    }
  }
}

// The chip has enough blocks and isn't too large, and it can hold any capacity that's asked for.
// This and `has_possible_wait` spell out their numbers, so that they check the package's own terms.
pub spec fn Config.is_possible(self) -> Bool {
  Geometry { blocks, fast_pages, sector_size } = @geometry
  pages = blocks * 3 * fast_pages
  blocks > 4
    and pages < 1 << 32
    and pages * sector_size <= 1 << 48
    and 1 <= (@capacity else 1) <= (blocks - 4) * 3 * fast_pages
}

// There's no `max_wait`, or it's no shorter than the least for this chip, timing and capacity.
pub spec fn Config.has_possible_wait(self) -> Bool {
  require @is_possible()

  most = (@geometry.blocks - 4) * 3 * @geometry.fast_pages
  limit = @max_wait else return true
  limit >= least_wait(@geometry, @timing, @capacity else (most - most * 7 / 100))
}

// The number of sectors that a drive with this configuration advertises.
pub fn advertised_capacity(config: Config) -> Int fails ConfigError {
  claim succeeds == config.is_possible()
  claim if succeeds { 1 <= result <= max_capacity(config.geometry) }
  claim if succeeds and config.capacity is some(asked) { result == asked }

  if config.geometry.blocks <= working_blocks { fail :too_few_blocks }
  if not config.geometry.is_addressable() { fail :chip_too_large }
  most = max_capacity(config.geometry)
  capacity = config.capacity else (most - most * default_held_back_percent / 100)
  if not 1 <= capacity <= most { fail :capacity_not_within(most) }
  capacity
}

// How a drive with this configuration and capacity spreads its folds, if it has a `max_wait`.
pub fn fold_pacing(config: Config, capacity: Int) -> Pacing? fails ConfigError {
  claim if fails {
    fails ConfigError.max_wait_below(given)
      and given == least_wait(config.geometry, config.timing, capacity)
  }

  max_wait = try config.max_wait
  least = least_wait(config.geometry, config.timing, capacity)
  if max_wait < least { fail :max_wait_below(least) }
  pacing_for(config.geometry, config.timing, capacity, max_wait)
}

pub fn recovery_sectors(config: Config) -> RecoverySectors {
  config.recovery_sectors else (default_recovery_blocks * config.geometry.fast_pages)
}
