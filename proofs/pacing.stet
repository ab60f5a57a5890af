// How many written sectors it takes to get some work done.

part of pacing

pub spec fn Pacing.sectors_to_copy(self, pages: Int) -> Int {
  opaque

  claim if pages > 0 { result >= 1 } else { result == 0 }

  max(pages, 0).ceil_div(@pages)
}

// This is for whole folds, each of which wins `gain` pages.
pub spec fn Pacing.sectors_to_win(self, pages: Int, gain: Int) -> Int {
  opaque

  claim if pages > 0 { result >= @sectors } else { result == 0 }

  max(pages, 0).ceil_div(max(gain, 1)) * @sectors
}

// A dense block's sectors are enough to finish a fold, and then either do another or free a block.
pub spec fn Pacing.keeps_up(self, geometry: Geometry, capacity: Int) -> Bool {
  (dense_pages, gain) = (geometry.pages_when_dense(), sure_gain(geometry, capacity))
  @sectors == @sectors_to_copy(dense_pages)
    and @sectors + @sectors_to_win(dense_pages - gain, gain) <= dense_pages
}

// The most microseconds that a sector takes, if it copies no more than its share.
pub spec fn Pacing.longest(self, timing: Timing) -> Int {
  timing.most_to_write() + timing.most_to_fold(@pages)
}

// No sector outlasts the chip's clock, so the longest limit is always kept.
pub spec fn Pacing.keeps_to(self, timing: Timing, max_wait: Duration) -> Bool {
  min(@longest(timing), 1 << 60) <= max_wait.micros()
}

pub proof fn Pacing.less_to_copy(self, less: Int, more: Int) {
  about @sectors_to_copy(less), @sectors_to_copy(more)

  claim less > more or @sectors_to_copy(less) <= @sectors_to_copy(more)
  claim if 0 <= less <= more - @pages { @sectors_to_copy(less) < @sectors_to_copy(more) }
}

pub proof fn Pacing.less_to_win(self, less: Int, more: Int, gain: Int) {
  about @sectors_to_win(less, gain), @sectors_to_win(more, gain)

  claim less > more or @sectors_to_win(less, gain) <= @sectors_to_win(more, gain)
  claim if gain >= 1 and 0 <= less <= more - gain {
    @sectors_to_win(less, gain) + @sectors <= @sectors_to_win(more, gain)
  }
}

// `least_pages`, for proofs.
spec fn pages_needed(dense_pages: Int, gain: Int) -> Int {
  opaque

  claim dense_pages < 1 or 1 <= result <= dense_pages

  dense_pages.ceil_div(max(dense_pages / max(dense_pages.ceil_div(max(gain, 1)), 1), 1))
}

proof fn no_divisor_is_zero(dense_pages: Int, gain: Int, folds: Int) {
  require 1 <= gain <= dense_pages, folds == dense_pages.ceil_div(gain)

  claim folds >= 1 and dense_pages / folds >= 1
  claim pages_needed(dense_pages, gain) == dense_pages.ceil_div(dense_pages / folds)
}

proof fn Pacing.copies_enough(self, dense_pages: Int, gain: Int) {
  require 1 <= gain <= dense_pages, @pages >= pages_needed(dense_pages, gain)
  require @sectors == dense_pages.ceil_div(@pages)

  claim @sectors == @sectors_to_copy(dense_pages)
  claim @sectors + @sectors_to_win(dense_pages - gain, gain) <= dense_pages

  folds = dense_pages.ceil_div(gain)
  share = dense_pages / folds
  prove share >= 1 and @pages >= dense_pages.ceil_div(share)
  prove @pages * share >= dense_pages
}

proof fn copies_fit(
  fixed: Duration,
  per_page: Duration,
  least: Count,
  pages: Count,
  limit: Duration,
) {
  require fixed > 0us, per_page > 0us, limit >= fixed + per_page * least
  require pages <= least + (limit - (fixed + per_page * least)) / per_page

  claim fixed + per_page * pages <= limit
}

proof fn twenty_pages_are_enough(dense_pages: Int, gain: Int) {
  require dense_pages >= 48, gain * 15 >= dense_pages

  claim pages_needed(dense_pages, gain) <= 20
}
