// Laws about several calls. This file is only here for its proofs, and can't be imported by users.

import ./mapping { SectorMap }

// A page's copy, as a fold records it.
pub data Copied { from: u32, to: u32 }

// A sector that's overwritten during a fold keeps its newer page, whatever the fold had copied and
// however many other pages it then switches. The newer page isn't one that the fold copied, since
// the fold's sources are closed to writes.
pub fn overwrite_during_fold(edit map: SectorMap, copies: [Copied], sector: u32, newer: u32) {
  require copies.all(copied => copied.from != newer)

  claim map.page_of(sector) == newer

  _ = map.bind(sector, newer)
  for copied in copies { _ = map.relocate(copied.from, copied.to) }
}
