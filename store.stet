// The chip, with the tables that say what's on it. It has no policy: its callers choose which block
// to write and when to fold.
//
// After `stage`, call `settle` before anything that edits the store, apart from `stage` and the
// reads. `page_of`, `counts` and the `_with_staged` methods give exact answers in the meantime.

import ./chip { Chip, Mode }
import ./ledger { Ledger }
import ./mapping { SectorMap }
import ./staging { Staging, max_staged }

// The number of pages that are retired together.
const batch_size = 64

// A free block is one that's erased or stale.
pub data Counts { used: Int, fast_blocks: Int, free_blocks: Int }

pub type Store {
  pub readonly chip: Chip,
  pub readonly map: SectorMap,
  pub readonly ledger: Ledger,
  // The number of sectors that hold data. This and the ledger leave out what staged writes replace.
  pub readonly used: Int = 0,
  staging: Staging = Staging(),
}

pub fn Store.new(take chip: Chip, capacity: u32) -> Store {
  Store {
    map: SectorMap(capacity, chip.blank_page),
    ledger: Ledger(u32(chip.geometry.blocks)),
    chip,
  }
}

// A closed block has at least this many live pages, so fewer writes can't free one.
pub fn Store.fewest_live_pages(self) -> Int { @ledger.census.fewest_live() }

// The counts as they'll be once the staged writes are settled.
pub inline fn Store.counts(self) -> Counts {
  (fast, dense) = @blocks_to_be_freed()
  Counts {
    used: @used_with_staged(),
    fast_blocks: @ledger.fast_blocks - fast,
    free_blocks: @ledger.erased_blocks() + @ledger.stale_blocks() + fast + dense,
  }
}

pub fn Store.fast_blocks_with_staged(self) -> Int { @ledger.fast_blocks - @blocks_to_be_freed().0 }

pub fn Store.used_with_staged(self) -> Int {
  if @is_settled() { return @used }
  var used = @used
  for at, sector in @staging.sectors() {
    if @map.page_of(sector) is none and @staging.is_latest(at) { used += 1 }
  }

  used
}

// The numbers of fast and of dense blocks in which staged writes have overwritten all that's live.
inline fn Store.blocks_to_be_freed(self) -> (Int, Int) {
  if @is_settled() or @fewest_live_pages() > @staging.size {
    (0, 0)
  } else {
    @count_emptied_blocks()
  }
}

fn Store.count_emptied_blocks(self) -> (Int, Int) {
  // This has a block once for each page that it's losing, if it has few enough to lose them all.
  var losers = List<u32>(), fast = 0, dense = 0
  for at, sector in @staging.sectors() {
    page = @map.page_of(sector) else continue
    block = @chip.block_of(page)
    live = @ledger.census.live(block)
    if live > @staging.size or not @ledger.census.is_ranked(block) or not @staging.is_latest(at) {
      continue
    }

    losers.push(block)
    if losers.count(loser => loser == block) < live { continue }
    if @chip.mode(block) is :fast { fast += 1 } else { dense += 1 }
  }

  (fast, dense)
}

// The page that has a sector's newest data, if it has any.
pub inline fn Store.page_of(self, sector: Size) -> u32? {
  if not @is_settled() and @staging.page_of(u32(sector)) is some(page) { return page }
  @map.page_of(sector)
}

// Opens a free block, and first erases one if none is ready.
pub fn Store.open(edit self, mode: Mode) -> u32 {
  if @ledger.erased_blocks() == 0 { @erase_stale(@chip.timing.erase) }
  block = @ledger.open(mode)
  @chip.open(block, mode)
  block
}

pub fn Store.close(edit self, block: u32) { @ledger.close(block, @chip.mode(block)) }
pub fn Store.close_as_hot(edit self, block: u32) { @ledger.close_as_hot(block) }
pub fn Store.cool_oldest(edit self) { @ledger.cool_oldest() }

// Works on erasing the next stale block, for no longer than the limit.
pub fn Store.erase_stale(edit self, limit: Duration) {
  block = @ledger.next_to_erase()
  if @chip.erase(block, limit) { @ledger.mark_erased(block) }
}

pub inline fn Store.read(edit self, sector: Size, edit bytes: [u8]) -> ignorable Duration {
  @settle()
  @chip.read(@map.page_to_read(sector), edit bytes)
}

pub fn Store.read_all(edit self, first: Int, count: Int, edit bytes: [u8]) -> Duration {
  @settle()
  @chip.read_all(@map.pages_to_read(first, count), edit bytes)
}

// Writes a sector to an open block.
pub fn Store.write(edit self, block: u32, sector: u32, bytes: [u8]) {
  require bytes.size == @chip.geometry.sector_size

  var replaced = [@map.bind(sector, @chip.end_page(block))]
  @used += 1 - retire(edit @chip, edit @ledger, edit replaced)
  @ledger.gain(block, 1)
  _ = @chip.program_all(block, 1, bytes)
}

// Like `write_all`, but leaves the map and the counts for `settle`.
pub inline fn Store.stage(edit self, block: u32, first: u32, count: u32, bytes: [u8]) -> Duration {
  if @staging.size + count > max_staged { @bind_staged() }
  @staging.push(first, @chip.end_page(block), count)
  @ledger.gain(block, count)
  @chip.program_all(block, count, bytes)
}

pub inline fn Store.is_settled(self) -> Bool { @staging.size == 0 }

pub inline fn Store.settle(edit self) {
  if not @is_settled() { @bind_staged() }
}

fn Store.bind_staged(edit self) {
  var replaced = [u32(0); max_staged]
  count = @staging.size
  @map.bind_each(@staging.sectors(), @staging.pages(), edit replaced[..count])
  @staging.clear()
  @used += count - retire(edit @chip, edit @ledger, edit replaced[..count])
}

// Writes some sectors in a row to an open block, from the start of the bytes. Returns the time.
pub fn Store.write_all(edit self, block: u32, first: u32, count: u32, bytes: [u8]) -> Duration {
  @used += count - retire_sectors(edit @chip, edit @ledger, @map, first, count)
  @map.bind_all(first, count, @chip.end_page(block))
  @ledger.gain(block, count)
  @chip.program_all(block, count, bytes)
}

pub fn Store.trim(edit self, first: Int, count: Int = 1) {
  @used -= retire_sectors(edit @chip, edit @ledger, @map, first, count)
  @map.unbind_all(first, count)
}

pub fn Store.take_source(edit self, mode: Mode) -> u32? {
  @ledger.take_source(mode, @chip.geometry.dense_pages())
}

pub fn Store.return_source(edit self, block: u32) {
  @ledger.return_source(block, @chip.mode(block))
}

// Copies some of a fold's source's pages to an open block. Reads still go to the originals until
// `switch_to_copies`.
pub fn Store.copy_pages(edit self, source: u32, originals: [u32], target: u32) {
  @chip.copy_pages(source, originals, target)
}

// Sends each sector's reads to its copy, unless it has been overwritten or trimmed since it was
// copied.
pub fn Store.switch_to_copies(edit self, source: u32, originals: [u32], first_copy: u32) {
  moved = u32(@map.relocate_all(originals, first_copy))
  @ledger.move_pages(source, @chip.block_of(first_copy), moved)
}

// Retires the pages of some sectors, which the caller then has to bind or unbind. Returns how many
// of them had one.
fn retire_sectors(
  edit chip: Chip,
  edit ledger: Ledger,
  map: SectorMap,
  first: Int,
  count: Int,
) -> Int {
  var pages = [u32(0); batch_size], retired = 0
  for start in first..first + count by batch_size {
    size = min(batch_size, first + count - start)
    pages[..size].copy_from(map.pages_to_read(start, size))
    retired += retire(edit chip, edit ledger, edit pages[..size])
  }

  retired
}

// Accounts for pages whose sectors have been overwritten or trimmed, and returns how many weren't
// the blank page. It uses the slice as scratch space.
fn retire(edit chip: Chip, edit ledger: Ledger, edit pages: [u32]) -> Size {
  // Blank pages come at random, so they're dropped with no branch.
  var count: Size = 0
  for at in 0..pages.size {
    page = pages[at]
    pages[count] = page
    count += Int(page != chip.blank_page)
  }

  chip.discard(pages[..count])
  for page in pages[..count] { ledger.lose_page(chip.block_of(page)) }
  count
}
