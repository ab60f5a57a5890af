// The chip, with the tables that say what's on it. It has no policy: its callers choose which block
// to write and when to fold.
//
// A block is erased, then opened and written, and then closed. Once no sector's newest data is in
// it, it's stale and waits to be erased. It's in no queue or ranking while it's open or a fold is
// reading it.
//
// After `stage`, call `settle` before anything that edits the store, apart from `stage` and the
// reads. `page_of`, `counts` and the `_with_staged` methods give exact answers in the meantime.

import ./census { Census }
import ./chip { Chip, Mode }
import ./mapping { SectorMap }
import ./queues { Queues }
import ./staging { Staging, max_staged }

// Free blocks are used in the order that they were freed, which spreads their wear.
const erased_queue: u32 = 0
const stale_queue: u32 = 1

// Closed fast blocks, in the order that they should be folded.
const cold_queue: u32 = 2

// Closed fast blocks whose data is likely to be overwritten, oldest first. Folds don't take these.
const hot_queue: u32 = 3

const queue_count: u32 = 4

// The number of pages that are retired together.
const batch_size = 64

// A free block is one that's erased or stale.
pub data Counts { used: Int, fast_blocks: Int, free_blocks: Int }

pub type Store {
  pub readonly chip: Chip,
  pub readonly map: SectorMap,
  // The number of sectors that hold data. This and the next leave out staged writes.
  pub readonly used: Int = 0,
  // The number of blocks that are open, closed or being folded in the fast mode.
  pub readonly fast_blocks: Int = 0,
  census: Census,
  queues: Queues,
  staging: Staging = Staging(),
}
  claim @census.is_valid()

pub fn Store.new(take chip: Chip, capacity: u32) -> Store {
  blocks = u32(chip.geometry.blocks)
  var queues = Queues(blocks, queue_count)
  for block in 0..blocks { queues.push_back(erased_queue, block) }
  Store { map: SectorMap(capacity, chip.blank_page), chip, census: Census(blocks), queues }
}

pub fn Store.erased_blocks(self) -> Int { @queues.size_of(erased_queue) }
pub fn Store.stale_blocks(self) -> Int { @queues.size_of(stale_queue) }
pub fn Store.cold_blocks(self) -> Int { @queues.size_of(cold_queue) }
pub fn Store.hot_blocks(self) -> Int { @queues.size_of(hot_queue) }
pub fn Store.oldest_hot_block(self) -> u32? { @queues.first(hot_queue) }

// A closed block has at least this many live pages, so fewer writes can't free one.
pub fn Store.fewest_live_pages(self) -> Int { @census.fewest_live() }

// The counts as they'll be once the staged writes are settled.
pub inline fn Store.counts(self) -> Counts {
  (fast, dense) = @blocks_to_be_freed()
  Counts {
    used: @used_with_staged(),
    fast_blocks: @fast_blocks - fast,
    free_blocks: @erased_blocks() + @stale_blocks() + fast + dense,
  }
}

pub fn Store.fast_blocks_with_staged(self) -> Int { @fast_blocks - @blocks_to_be_freed().0 }

pub fn Store.used_with_staged(self) -> Int {
  if @is_settled() { return @used }
  var used = @used
  for at, sector in @staging.sectors() {
    if @map.page_of(sector) is none and @staging.is_latest(at) { used += 1 }
  }

  used
}

// The numbers of fast and of dense blocks in which staged writes have overwritten all that's live.
inline fn Store.blocks_to_be_freed(self) -> (Int, Int) {
  if @is_settled() or @fewest_live_pages() > @staging.size {
    (0, 0)
  } else {
    @count_emptied_blocks()
  }
}

fn Store.count_emptied_blocks(self) -> (Int, Int) {
  // This has a block once for each page that it's losing, if it has few enough to lose them all.
  var losers = List<u32>(), fast = 0, dense = 0
  for at, sector in @staging.sectors() {
    page = @map.page_of(sector) else continue
    block = @chip.block_of(page)
    live = @census.live(block)
    if live > @staging.size or not @census.is_ranked(block) or not @staging.is_latest(at) {
      continue
    }

    losers.push(block)
    if losers.count(loser => loser == block) < live { continue }
    if @chip.mode(block) is :fast { fast += 1 } else { dense += 1 }
  }

  (fast, dense)
}

// The page that has a sector's newest data, if it has any.
pub inline fn Store.page_of(self, sector: Size) -> u32? {
  if not @is_settled() and @staging.page_of(u32(sector)) is some(page) { return page }
  @map.page_of(sector)
}

// Opens a free block, and first erases one if none is ready.
pub fn Store.open(edit self, mode: Mode) -> u32 {
  if @erased_blocks() == 0 { @erase_stale(@chip.timing.erase) }
  block = @queues.pop(erased_queue) else panic("a block has just been erased")
  @chip.open(block, mode)
  if mode is :fast { @fast_blocks += 1 }
  block
}

// Puts a block that was open in line to be folded.
pub fn Store.close(edit self, block: u32) {
  if @census.live(block) == 0 { return @release(block) }
  @census.rank(block, @chip.mode(block))
  if @chip.mode(block) is :fast { @queues.push_back(cold_queue, block) }
}

// Closes a fast block that has live pages, and keeps it from being folded until it's cooled.
pub fn Store.close_as_hot(edit self, block: u32) {
  @census.rank(block, :fast)
  @queues.push_back(hot_queue, block)
}

// Puts the oldest hot block in line to be folded.
pub fn Store.cool_oldest(edit self) {
  block = @queues.pop(hot_queue) else panic("there's no hot block to cool")
  @queues.push_back(cold_queue, block)
}

// Works on erasing the next stale block, for no longer than the limit.
pub fn Store.erase_stale(edit self, limit: Duration) {
  block = @queues.first(stale_queue) else panic("there's no stale block to erase")
  if @census.live(block) > 0 { panic("a block with live data was about to be erased") }
  if @chip.erase(block, limit) {
    @queues.remove(block)
    @queues.push_back(erased_queue, block)
  }
}

pub inline fn Store.read(edit self, sector: Size, edit bytes: [u8]) -> ignorable Duration {
  @settle()
  @chip.read(@map.page_to_read(sector), edit bytes)
}

pub fn Store.read_all(edit self, first: Int, count: Int, edit bytes: [u8]) -> Duration {
  @settle()
  @chip.read_all(@map.pages_to_read(first, count), edit bytes)
}

// Writes a sector to an open block.
pub fn Store.write(edit self, block: u32, sector: u32, bytes: [u8]) {
  require bytes.size == @chip.geometry.sector_size

  var replaced = [@map.bind(sector, @chip.end_page(block)) else @chip.blank_page]
  @census.gain(block, 1)
  @used += 1
  @retire(edit replaced)
  _ = @chip.program_all(block, 1, bytes)
}

// Like `write_all`, but leaves the map and the counts for `settle`.
pub inline fn Store.stage(edit self, block: u32, first: u32, count: u32, bytes: [u8]) -> Duration {
  if @staging.size + count > max_staged { @bind_staged() }
  @staging.push(first, @chip.end_page(block), count)
  @census.gain(block, count)
  @chip.program_all(block, count, bytes)
}

pub inline fn Store.is_settled(self) -> Bool { @staging.size == 0 }

pub inline fn Store.settle(edit self) {
  if not @is_settled() { @bind_staged() }
}

fn Store.bind_staged(edit self) {
  var replaced = [u32(0); max_staged]
  (pages, blank) = (@staging.pages(), @chip.blank_page)
  for at, sector in @staging.sectors() { replaced[at] = @map.bind(sector, pages[at]) else blank }

  count = @staging.size
  @staging.clear()
  @used += count
  @retire(edit replaced[..count])
}

// Writes some sectors in a row to an open block, from the start of the bytes. Returns the time.
pub fn Store.write_all(edit self, block: u32, first: u32, count: u32, bytes: [u8]) -> Duration {
  @retire_sectors(first, count)
  @map.bind_all(first, count, @chip.end_page(block))
  @census.gain(block, count)
  @used += count
  @chip.program_all(block, count, bytes)
}

pub fn Store.trim(edit self, first: Int, count: Int = 1) {
  @retire_sectors(first, count)
  @map.unbind_all(first, count)
}

// Takes the next block to fold out of its queue: the oldest fast one, or the dense one with the
// fewest live pages. A dense block that's all live is never taken, since moving it gains nothing.
pub fn Store.take_source(edit self, mode: Mode) -> u32? {
  block = try if mode is :fast { @queues.pop(cold_queue) } else { @census.emptiest(:dense) }
  if @census.live(block) == @chip.geometry.dense_pages() { return none }
  @census.unrank(block)
  block
}

// Gives back a block that a fold has finished with. If it still has live pages, it keeps its turn.
pub fn Store.return_source(edit self, block: u32) {
  if @chip.mode(block) is :fast and @census.live(block) > 0 {
    @census.rank(block, :fast)
    @queues.push_front(cold_queue, block)
  } else {
    @close(block)
  }
}

// Copies some of a fold's source's pages to an open block. Reads still go to the originals until
// `switch_to_copies`.
pub fn Store.copy_pages(edit self, source: u32, originals: [u32], target: u32) {
  @chip.copy_pages(source, originals, target)
}

// Sends each sector's reads to its copy, unless it has been overwritten or trimmed since it was
// copied.
pub fn Store.switch_to_copies(edit self, source: u32, originals: [u32], first_copy: u32) {
  moved = u32(@map.relocate_all(originals, first_copy))
  @census.gain(@chip.block_of(first_copy), moved)
  _ = @census.lose(source, moved)
}

// Retires the pages of some sectors, which the caller then has to bind or unbind.
fn Store.retire_sectors(edit self, first: Int, count: Int) {
  var pages = [u32(0); batch_size]
  for start in first..first + count by batch_size {
    size = min(batch_size, first + count - start)
    pages[..size].copy_from(@map.pages_to_read(start, size))
    @retire(edit pages[..size])
  }
}

// Accounts for pages whose sectors have been overwritten or trimmed, and skips the blank page.
// It uses the slice as scratch space.
fn Store.retire(edit self, edit pages: [u32]) {
  // Blank pages come at random, so they're dropped with no branch.
  var count: Size = 0
  for at in 0..pages.size {
    page = pages[at]
    pages[count] = page
    count += Int(page != @chip.blank_page)
  }

  @used -= count
  @chip.discard(pages[..count])
  for page in pages[..count] {
    block = @chip.block_of(page)
    if @census.lose(block, 1) { @release_closed(block) }
  }
}

fn Store.release_closed(edit self, block: u32) {
  @census.unrank(block)
  if @chip.mode(block) is :fast { @queues.remove(block) }
  @release(block)
}

fn Store.release(edit self, block: u32) {
  if @chip.mode(block) is :fast { @fast_blocks -= 1 }
  @queues.push_back(stale_queue, block)
}
