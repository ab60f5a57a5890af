// Forecasts how long a burst the fast area can take.

part of controller

// The number of sectors of new data that are sure to land in fast blocks with no wait for a fold.
// It doesn't count on a fold that has nothing left to copy, since the burst may give that more.
pub fn Controller.burst_room(self) -> Int {
  (counts, open_room) = (@store.counts(), @open_fast_room())
  available = counts.free_blocks - @kept_for_fold() - @reserve()
  if available < 0 { return 0 }
  if not @may_grow_by(counts, 0) {
    // Dense writes have lowered the limit, so that filling the open blocks would force a fold.
    return last_passing(
      open_room,
      count => counts.fast_blocks <= @fast_goal_at(counts.used + count),
    )
  }

  blocks = last_passing(available, count => @may_grow_by(counts, count))
  open_room + blocks * @store.chip.geometry.fast_pages
}

// The largest number from 0 to `most` that passes a test. 0 has to pass, and so does every number
// below one that does.
fn last_passing(most: Int, passes: fn(Int) -> Bool) -> Int {
  var low = 0, high = most
  while low < high {
    middle = high - (high - low) / 2
    if passes(middle) { low = middle } else { high = middle - 1 }
  }

  low
}
