// How much copying each written sector has to do for a drive to keep up, and how long that takes.
//
// A drive with a `max_wait` keeps a free block in reserve. Once writes have opened that block, it
// has to win another back before they've filled it. README.md works through an example.

part proofs/pacing

import ./chip { Count, Geometry, Timing }
import ./sizing { least_gain, max_capacity, sure_gain }

// A sector copies at most `pages` pages, so a fold is spread over at most `sectors` sectors.
pub data Pacing { pages: Count, sectors: Count }

// The shortest `max_wait` that a drive can promise.
pub fn least_wait(geometry: Geometry, timing: Timing, capacity: Int) -> Duration {
  require 1 <= capacity <= max_capacity(geometry)

  overhead(timing) + copy_time(timing) * least_pages(geometry, capacity)
}

// Copies as much at once as the limit allows, so that folds can begin as late as possible.
pub fn pacing_for(geometry: Geometry, timing: Timing, capacity: Int, max_wait: Duration) -> Pacing {
  require 1 <= capacity <= max_capacity(geometry)
  require max_wait >= least_wait(geometry, timing, capacity)

  claim result.keeps_up(geometry, capacity) and result.keeps_to(timing, max_wait)

  extra = (max_wait - least_wait(geometry, timing, capacity)) / copy_time(timing)
  pages = min(least_pages(geometry, capacity) + extra, geometry.dense_pages())
  pacing = Pacing { pages, sectors: geometry.dense_pages().ceil_div(pages) }
  proof pacing.copies_enough(geometry.dense_pages(), sure_gain(geometry, capacity))
  proof copies_fit(
    overhead(timing),
    copy_time(timing),
    least_pages(geometry, capacity),
    pages,
    max_wait,
  )
  pacing
}

// A sector's own program, and an erase each for its own block and for a fold's.
fn overhead(timing: Timing) -> Duration {
  max(timing.fast_program, timing.dense_program) + timing.erase * 2
}

fn copy_time(timing: Timing) -> Duration {
  max(timing.fast_read, timing.dense_read) + timing.dense_program
}

// The pages that each sector has to copy, for one block's sectors to pay for the folds that free
// another.
fn least_pages(geometry: Geometry, capacity: Int) -> Int {
  require 1 <= capacity <= max_capacity(geometry)

  claim result == pages_needed(geometry.pages_when_dense(), sure_gain(geometry, capacity))

  dense_pages = geometry.dense_pages()
  folds = dense_pages.ceil_div(least_gain(geometry, capacity))
  proof no_divisor_is_zero(geometry.pages_when_dense(), sure_gain(geometry, capacity), folds)
  dense_pages.ceil_div(dense_pages / folds)
}

// With the default timing and capacity, any chip this large accepts 12 ms.
pub proof fn large_drives_accept_12_ms(geometry: Geometry) {
  require geometry.blocks >= 256, geometry.fast_pages >= 16, geometry.is_addressable()

  most = max_capacity(geometry)
  claim least_wait(geometry, Timing {}, most - most * 7 / 100) <= 12ms

  twenty_pages_are_enough(geometry.pages_when_dense(), sure_gain(geometry, most - most * 7 / 100))
}
