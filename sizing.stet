// How much a drive may advertise, and how large its fast area may be as it fills.

import ./chip { Geometry }

// These blocks are never counted on to hold data. Two may be open for fast writes, one is kept free
// for a fold to copy into, and the last is the room that compacting wins back for new writes.
pub const working_blocks = 4

pub type Percent = Int where 0 <= it <= 100

// The most sectors that a chip can advertise. It isn't positive if the chip has too few blocks.
pub fn max_capacity(geometry: Geometry) -> Int {
  claim result == largest_capacity(geometry)

  (geometry.blocks - working_blocks) * geometry.dense_pages()
}

// `max_capacity`, for proofs.
spec fn largest_capacity(geometry: Geometry) -> Int {
  (geometry.blocks - working_blocks) * geometry.pages_when_dense()
}

// A chip can advertise that many sectors.
pub spec fn fits_on_chip(geometry: Geometry, capacity: Int) -> Bool {
  1 <= capacity <= largest_capacity(geometry)
}

// The pages that each compaction is sure to win, when there's no spare block and no fast one. All
// but three blocks are there to choose from, so the emptiest has no more than its share of the
// capacity. Counting on at most a third of a block lets a fold of fast blocks be sure of as much.
pub fn least_gain(geometry: Geometry, capacity: Int) -> Int {
  require 1 <= capacity <= max_capacity(geometry)

  claim result == sure_gain(geometry, capacity)

  min(geometry.dense_pages() - capacity / (geometry.blocks - 3), geometry.fast_pages)
}

// `least_gain`, for proofs.
pub spec fn sure_gain(geometry: Geometry, capacity: Int) -> Int {
  opaque

  spec dense_pages = geometry.pages_when_dense()
  claim 1 <= result <= geometry.fast_pages
  claim if fits_on_chip(geometry, capacity) {
    capacity < (geometry.blocks - 3) * (dense_pages - result + 1)
  }

  (geometry.pages_when_dense() - capacity / max(geometry.blocks - 3, 1)).clamp(
    1,
    geometry.fast_pages,
  )
}

// The most blocks that may be in the fast mode while `used` sectors hold data. That's a share of
// the blocks that the data wouldn't need if it were all dense.
pub fn fast_limit(geometry: Geometry, share: Percent, used: Int) -> Int {
  require 0 <= used <= max_capacity(geometry)

  spec unneeded = geometry.blocks - working_blocks - used.ceil_div(geometry.pages_when_dense())

  // The fast area gets its whole share, rounded down.
  claim result * 100 <= unneeded * share < (result + 1) * 100

  // It never takes a block that the data will need, even if none of that data is dense yet.
  claim result >= 0
  claim (geometry.blocks - working_blocks - result) * geometry.pages_when_dense() >= used

  claim every blocks in 0..=geometry.blocks {
    (blocks <= result) == (used <= most_allowed(geometry, share, blocks))
  }

  unneeded_blocks = (max_capacity(geometry) - used) / geometry.dense_pages()
  unneeded_blocks * share / 100
}

// The most sectors that can hold data while that many blocks are within the fast limit. It's
// negative if even an empty drive doesn't allow them.
pub fn sectors_allowed(geometry: Geometry, share: Percent, fast_blocks: Int) -> Int {
  require fast_blocks >= 0

  claim result == most_allowed(geometry, share, fast_blocks)

  if share == 0 {
    return if fast_blocks == 0 { max_capacity(geometry) } else { -1 }
  }

  max_capacity(geometry) - (fast_blocks * 100).ceil_div(share) * geometry.dense_pages()
}

// `sectors_allowed`, for proofs. The last claim of `fast_limit` says that it's exact.
pub spec fn most_allowed(geometry: Geometry, share: Percent, fast_blocks: Int) -> Int {
  opaque

  all = largest_capacity(geometry)
  if fast_blocks <= 0 { return all }
  if share == 0 {
    -1
  } else {
    all - (fast_blocks * 100).ceil_div(share) * geometry.pages_when_dense()
  }
}

pub proof fn fewer_blocks_allow_more(geometry: Geometry, share: Percent, fewer: Int, more: Int) {
  require geometry.blocks >= working_blocks

  about most_allowed(geometry, share, fewer), most_allowed(geometry, share, more)

  claim fewer > more or most_allowed(geometry, share, fewer) >= most_allowed(geometry, share, more)
}

pub proof fn higher_share_allows_more(
  geometry: Geometry,
  lower: Percent,
  higher: Percent,
  blocks: Int,
) {
  claim lower > higher
    or most_allowed(geometry, lower, blocks) <= most_allowed(geometry, higher, blocks)
    or most_allowed(geometry, lower, blocks) < 0
}

// With a fast block less, there's room for at least a dense block's worth of new data.
pub proof fn each_block_allows_a_dense_one(
  geometry: Geometry,
  share: Percent,
  fewer: Int,
  more: Int,
) {
  claim if 0 <= fewer < more and most_allowed(geometry, share, more) >= 0 {
    most_allowed(geometry, share, fewer)
      >= most_allowed(geometry, share, more) + geometry.pages_when_dense()
  }
}

// The fast area's limit never rises as the drive fills, and is 0 when every block is needed.
pub proof fn fast_limit_shrinks(geometry: Geometry, share: Percent, less: Int, more: Int) {
  require 0 <= less <= more <= max_capacity(geometry)

  claim fast_limit(geometry, share, more) <= fast_limit(geometry, share, less)
  claim fast_limit(geometry, share, max_capacity(geometry)) == 0
}

// A run of writes that stops at `sectors_allowed` can't take the fast area over its limit.
pub proof fn sectors_allowed_is_exact(
  geometry: Geometry,
  share: Percent,
  fast_blocks: u32,
  used: Int,
) {
  require 0 <= used <= max_capacity(geometry)

  claim (fast_blocks <= fast_limit(geometry, share, used))
    == (used <= sectors_allowed(geometry, share, fast_blocks))
}
