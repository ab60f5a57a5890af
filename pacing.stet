// How much copying each written sector has to do for a drive to keep up, and how long that takes.
//
// A drive with a `max_wait` keeps a free block in reserve. Once writes have opened that block, it
// has to win another back before they've filled it. README.md works through an example.

import ./chip { Count, Geometry, Timing }
import ./sizing { least_gain, max_capacity }

// A sector copies at most `pages` pages, so a fold is spread over at most `sectors` sectors.
pub data Pacing { pages: Count, sectors: Count }

// The shortest `max_wait` that a drive can promise.
pub fn least_wait(geometry: Geometry, timing: Timing, capacity: Int) -> Duration {
  require 1 <= capacity <= max_capacity(geometry)

  overhead(timing) + copy_time(timing) * least_pages(geometry, capacity)
}

// Copies as much at once as the limit allows, so that folds can begin as late as possible.
pub fn pacing_for(geometry: Geometry, timing: Timing, capacity: Int, max_wait: Duration) -> Pacing {
  require 1 <= capacity <= max_capacity(geometry)
  require max_wait >= least_wait(geometry, timing, capacity)

  extra = (max_wait - least_wait(geometry, timing, capacity)) / copy_time(timing)
  pages = min(least_pages(geometry, capacity) + extra, geometry.dense_pages())
  Pacing { pages, sectors: geometry.dense_pages().ceil_div(pages) }
}

// A sector's own program, and an erase each for its own block and for a fold's.
fn overhead(timing: Timing) -> Duration {
  max(timing.fast_program, timing.dense_program) + timing.erase * 2
}

fn copy_time(timing: Timing) -> Duration {
  max(timing.fast_read, timing.dense_read) + timing.dense_program
}

// The pages that each sector has to copy, for one block's sectors to pay for the folds that free
// another.
fn least_pages(geometry: Geometry, capacity: Int) -> Int {
  dense_pages = geometry.dense_pages()
  folds = dense_pages.ceil_div(least_gain(geometry, capacity))
  dense_pages.ceil_div(dense_pages / folds)
}
