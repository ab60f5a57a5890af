// The chip, with the tables that say what's on it. It has no policy: its callers choose which block
// to write and when to fold.
//
// Staged writes have to be settled before any other edit, which each method's `proved require`
// enforces. `page_of`, `counts` and the `_with_staged` methods give exact answers in the meantime.

part proofs/store

import ./chip { Chip, Geometry, Mode, Timing, max_pages }
import ./counters { count_up }
import ./ledger { Ledger, Line, Status, with_more_live }
import ./mapping { SectorMap }
import ./proofs/lists {
  are_distinct, last_page, last_page_after_run, last_page_is_latest, piece, with_pieces, with_range,
}
import ./staging { Staging, max_staged }

// The number of pages that are retired together.
const batch_size = 64

// A free block is one that's erased or stale.
pub data Counts { used: Int, fast_blocks: Int, free_blocks: Int }

pub type Store {
  pub readonly chip: Chip,
  pub readonly map: SectorMap,
  pub readonly ledger: Ledger,
  // The number of sectors that hold data. This and the ledger leave out what staged writes replace.
  pub readonly used: Int = 0,
  staging: Staging = Staging(),
  // What was last written to each sector, or zeros. The reads are proved to give just this.
  pub readonly contents: ProofOnly<List<List<u8>>>,
  pub readonly folding: ProofOnly<Folding?> = proof_only(none),
}
  claim @map.blank_page() == @chip.blank_page and @contents.size == @map.entries().size
  claim agree(@chip, @ledger) and @chip.geometry.pages_when_dense() < max_pages
  // The chip keeps just the pages that are mapped or staged.
  claim every page in 0..@chip.blank_page {
    @chip.keeps(page) == (@map.is_live(page) or @staging.pages().has(u32(page)))
  }
  claim @staging.pages().all_distinct(page => page)
  claim every page in @staging.pages() {
    page < @chip.blank_page
      and not @map.is_live(page)
      and @ledger.blocks[@chip.home_of(page)].role is :open(_)
      and not @is_target(@chip.home_of(page))
  }
  claim every sector in @staging.sectors() { sector < @contents.size }
  // Each sector's newest page has what was last written to it.
  claim every sector, bytes in @contents { @chip.bytes_of(@newest_page(sector)) == bytes }
  claim every method { @time_since(old self) >= 0 }
  claim @used == @map.used() and @ledger.live_pages() == @used + @staging.size
  claim if @folding is some(folding) {
    folding.has_blocks(@chip, @ledger) and folding.has_copies(@chip, @ledger)
  } else {
    every status in @ledger.blocks { status.role is not :source(_) }
  }

// What proofs know of the fold that's under way.
pub spec data Folding {
  mode: Mode,
  target: u32,
  sources: List<u32> = [],
  // The pages of the last source that haven't been looked at yet.
  next_page: Int = 0,
  end_page: Int = 0,
  // The pages whose copies haven't taken over yet. Those are in a row, from `first_copy`.
  originals: List<u32> = [],
  first_copy: Int,
}

// A block that's open for the caller's writes.
pub spec data Opening { mode: Mode, room: Int }

pub spec fn Store.openings(self) -> [Opening?] {
  claim result.size == @ledger.blocks.size

  openings_of(@chip, @ledger, @folding)
}

pub spec fn Store.has_room(self, block: Int, count: Int) -> Bool {
  0 <= block < @ledger.blocks.size and @openings()[block] is some(opening) and count <= opening.room
}

// No more sectors than this hold data, even if all of the staged writes are new data.
pub spec fn Store.used_upper_bound(self) -> Int { @used + @staging.size }

// Blocks may have been freed, and none has been taken.
pub spec fn Store.has_only_freed(self, before: Store) -> Bool {
  @ledger.fast_blocks <= before.ledger.fast_blocks
    and @ledger.free_blocks() >= before.ledger.free_blocks()
}

// Some sectors in a row have been written to an open block, and no others have changed.
pub spec fn Store.has_written(
  self,
  before: Store,
  block: Int,
  first: Int,
  count: Int,
  bytes: [u8],
) -> Bool {
  @contents == with_pieces(before.contents, first, count, bytes, @chip.geometry.sector_size)
    and @used_upper_bound() <= before.used_upper_bound() + count
    and @has_only_freed(before)
    and 0 <= block < before.ledger.blocks.size
    and before.openings()[block] is some(opening)
    and @openings() == before.openings()
      .with_item_at(block, some(Opening { ..opening, room: opening.room - count }))
}

// The staged writes have been settled.
pub spec fn Store.has_settled(self, before: Store) -> Bool {
  @staging.size == 0
    and @used <= before.used_upper_bound()
    and @has_only_freed(before)
    and @openings() == before.openings()
}

pub fn Store.new(geometry: Geometry, timing: Timing, capacity: u32) -> Store {
  require geometry.dense_pages() < max_pages

  claim result.chip.geometry == geometry
    and result.folding is none
    and result.used_upper_bound() == 0
  claim result.chip.timing == timing
  claim result.ledger.fast_blocks == 0 and result.ledger.free_blocks() == geometry.blocks
  claim result.openings().all(opening => opening is none)
  claim result.contents.size == capacity
  claim result.contents.all(bytes => bytes == repeated_byte(0, geometry.sector_size))

  chip = Chip(geometry, timing)
  prove every block in 0..geometry.blocks { chip.kept_in(block) == 0 } by {
    chip.kept_pages_are_counted(block)
  }

  Store {
    map: SectorMap(capacity, chip.blank_page),
    ledger: Ledger(u32(geometry.blocks)),
    chip,
    contents: proof_only(range_list(0, capacity).map(_ => repeated_byte(0, geometry.sector_size))),
  }
}

// A closed block has at least this many live pages, so fewer writes can't free one.
pub fn Store.fewest_live_pages(self) -> Int { @ledger.census.fewest_live() }

// The counts as they'll be once the staged writes are settled.
pub inline fn Store.counts(self) -> Counts {
  claim 0 <= result.used <= 1 << 33
  claim -max_staged <= result.fast_blocks <= 1 << 32
    and 0 <= result.free_blocks <= @chip.geometry.blocks + max_staged
  claim if @is_settled() {
    result.free_blocks == @ledger.free_blocks()
      and result.fast_blocks == @ledger.fast_blocks
      and result.used == @used
  }

  (fast, dense) = @blocks_to_be_freed()
  Counts {
    used: @used_with_staged(),
    fast_blocks: @ledger.fast_blocks - fast,
    free_blocks: @ledger.erased_blocks() + @ledger.stale_blocks() + fast + dense,
  }
}

pub fn Store.fast_blocks_with_staged(self) -> Int { @ledger.fast_blocks - @blocks_to_be_freed().0 }

pub fn Store.used_with_staged(self) -> Int {
  claim @used <= result <= @used_upper_bound()

  if @is_settled() { return @used }
  var used = @used
  for at, sector in @staging.sectors() {
    if @map.page_of(sector) is none and @staging.is_latest(at) { used += 1 }
  }

  used
}

// The numbers of fast and of dense blocks in which staged writes have overwritten all that's live.
inline fn Store.blocks_to_be_freed(self) -> (Int, Int) {
  if @is_settled() or @fewest_live_pages() > @staging.size {
    (0, 0)
  } else {
    @count_emptied_blocks()
  }
}

fn Store.count_emptied_blocks(self) -> (Int, Int) {
  claim result.0 >= 0 and result.1 >= 0 and result.0 + result.1 <= @staging.size

  // This has a block once for each page that it's losing, if it has few enough to lose them all.
  var losers = List<u32>(), fast = 0, dense = 0
  for at, sector in @staging.sectors() {
    invariant fast >= 0 and dense >= 0 and fast + dense <= at and losers.size <= at

    page = @map.page_of(sector) else continue
    block = @chip.block_of(page)
    live = @ledger.census.live(block)
    if live > @staging.size or not @ledger.census.is_ranked(block) or not @staging.is_latest(at) {
      continue
    }

    losers.push(block)
    if losers.count(loser => loser == block) < live { continue }
    if @chip.mode(block) is :fast { fast += 1 } else { dense += 1 }
  }

  (fast, dense)
}

// The page that has a sector's newest data, if it has any.
pub inline fn Store.page_of(self, sector: Size) -> u32? {
  proved require sector < @contents.size

  claim (result else @chip.blank_page) == @newest_page(sector) and result != @chip.blank_page

  proof last_page_is_latest(
    @staging.sectors(),
    @staging.pages(),
    u32(sector),
    @map.entries()[sector],
  )
  if not @is_settled() and @staging.page_of(u32(sector)) is some(page) { return page }
  @map.page_of(sector)
}

// Opens a free block, and first erases one if none is ready.
pub fn Store.open(edit self, mode: Mode) -> u32 {
  proved require @is_settled() and @ledger.free_blocks() > 0

  claim never panics except [count_up]
  claim result < @ledger.blocks.size and (old self).ledger.blocks[result].mode() is none
  claim @ledger.blocks[result] == Status { role: :open(mode), live: 0 }
    and @chip.fills()[result].pages == 0
  claim (old self).openings()[result] is none
  claim @openings() == (old self).openings()
    .with_item_at(result, some(Opening { mode, room: mode.bits * @chip.geometry.fast_pages }))
  claim @ledger.fast_blocks == old @ledger.fast_blocks + Int(mode is :fast)
  claim @ledger.free_blocks() == (old self).ledger.free_blocks() - 1
  claim @has_sources_of(old self) and @has_dense_blocks_of(old self)
  claim @time_since(old self) <= @chip.timing.erase.micros()

  if @ledger.erased_blocks() == 0 { @erase_stale(@chip.timing.erase) }
  block = @ledger.open(mode)
  @chip.open(block, mode)
  block
}

// Puts a block that was open in line to be folded, or frees it if nothing in it is live.
pub fn Store.close(edit self, block: u32) {
  proved require @is_settled() and @has_room(block, 0)

  claim never panics except [count_up]
  claim @openings() == (old self).openings().with_item_at(block, none) and @has_only_freed(old self)
  claim @ledger.count_of(:hot) == (old self).ledger.count_of(:hot)
    and @has_freed_lost_blocks(old self)
  claim @is_no_worse(old self)

  @ledger.close(block, @chip.mode(block))
  proof @ledger.gets_no_worse(old @ledger)
}

// Closes a fast block that has live pages, and puts it in the hot line.
pub fn Store.close_as_hot(edit self, block: u32) {
  proved require @is_settled() and @has_room(block, 0)
  proved require @openings()[block]?.mode == Mode.fast and @ledger.blocks[block].live > 0

  claim never panics except [count_up]
  claim @openings() == (old self).openings().with_item_at(block, none) and @has_only_freed(old self)
  claim @is_no_worse(old self)

  @ledger.close_as_hot(block)
  proof @ledger.gets_no_worse(old @ledger)
}

// Moves the oldest hot block to the end of the cold line, for good.
pub fn Store.cool_oldest(edit self) {
  proved require @is_settled() and @ledger.count_of(:hot) > 0

  claim @openings() == (old self).openings() and @ledger.fast_blocks == old @ledger.fast_blocks
  claim @ledger.free_blocks() == (old self).ledger.free_blocks()
  claim @ledger.count_of(:hot) == (old self).ledger.count_of(:hot) - 1
  claim @foldable(:dense) == (old self).foldable(:dense)
  claim @foldable(:fast) == (old self).foldable(:fast) + 1
  claim @has_lost_no_copy() == (old self).has_lost_no_copy()
  claim @is_no_worse(old self)

  @ledger.cool_oldest()
  proof @ledger.gets_no_worse(old @ledger)
}

// Works on erasing the next stale block, for no longer than the limit.
pub fn Store.erase_stale(edit self, limit: Duration) {
  proved require @is_settled() and @ledger.count_of(:stale) > 0 and limit > 0us

  claim never panics except [count_up]
  claim @openings() == (old self).openings() and @ledger.fast_blocks == old @ledger.fast_blocks
  claim @ledger.free_blocks() == (old self).ledger.free_blocks()
  claim @ledger.count_of(:erased) > 0 or limit < @chip.timing.erase
  claim @is_no_worse(old self)
  claim @time_since(old self) <= @chip.timing.erase.micros()
  claim @has_sources_of(old self) and @has_dense_blocks_of(old self)
  claim every block, status in @ledger.blocks {
    status.mode() == (old @ledger.blocks)[block].mode()
  }

  block = @ledger.next_to_erase()
  if @chip.erase(block, limit) { @ledger.mark_erased(block) }
  proof @ledger.gets_no_worse(old @ledger)
}

pub inline fn Store.read(edit self, sector: Size, edit bytes: [u8]) -> ignorable Duration {
  proved require sector < @contents.size and bytes.size == @chip.geometry.sector_size

  claim bytes == @contents[sector] and @has_settled(old self)
  claim if (old self).is_settled() { @is_no_worse(old self) }

  @settle()
  @chip.read(@map.page_to_read(sector), edit bytes)
}

pub fn Store.read_all(edit self, first: Int, count: Int, edit bytes: [u8]) -> Duration {
  proved require 0 <= first <= first + count <= @contents.size
  proved require bytes.size == count * @chip.geometry.sector_size

  claim every at in 0..count {
    piece(bytes, at, @chip.geometry.sector_size) == @contents[first + at]
  }

  claim @has_settled(old self)
  claim if (old self).is_settled() { @is_no_worse(old self) }

  @settle()
  @chip.read_all(@map.pages_to_read(first, count), edit bytes)
}

// Writes a sector to an open block.
pub fn Store.write(edit self, block: u32, sector: u32, bytes: [u8]) {
  require bytes.size == @chip.geometry.sector_size
  proved require @is_settled() and @has_room(block, 1) and sector < @contents.size

  claim never panics except [count_up]
  claim @has_written(old self, block, sector, 1, bytes) and @ledger.blocks[block].live > 0
  claim @time_since(old self) <= @chip.timing.most_to_program()
  claim @is_no_worse(old self)

  proof @room_is_unused(block, 1)
  var replaced = [@map.bind(sector, @chip.end_page(block))]
  @used += 1 - retire(edit @chip, edit @ledger, edit replaced)
  program(edit @chip, edit @ledger, block, 1, bytes)

  // No other sector has changed, and nor has the fold.
  proof {
    (old self).outlasts_a_write(@chip, @ledger, block, 1)
    (old self).holds_new_data(@chip, @ledger, @map, block, sector, 1, bytes)
  }

  @contents = proof_only(with_pieces(@contents, sector, 1, bytes, @chip.geometry.sector_size))
  proof @ledger.gets_no_worse(old @ledger)
}

// Like `write_all`, but leaves the map and the counts for `settle`.
pub inline fn Store.stage(edit self, block: u32, first: u32, count: u32, bytes: [u8]) -> Duration {
  proved require count <= max_staged
  proved require @has_room(block, count) and first + count <= @contents.size
  proved require count * @chip.geometry.sector_size <= bytes.size

  claim never panics except [count_up]
  claim @has_written(old self, block, first, count, bytes)
  claim @chip.has_timed(old @chip, block, count, result)

  if @staging.size + count > max_staged { @bind_staged() }
  @add_to_staging(block, first, count, bytes)
}

inline fn Store.add_to_staging(
  edit self,
  block: u32,
  first: u32,
  count: u32,
  bytes: [u8],
) -> Duration {
  proved require @staging.size + count <= max_staged
  proved require @has_room(block, count) and first + count <= @contents.size
  proved require count * @chip.geometry.sector_size <= bytes.size

  claim @has_written(old self, block, first, count, bytes)
  claim @chip.has_timed(old @chip, block, count, result)

  proof @room_is_unused(block, count)
  @staging.push(first, @chip.end_page(block), count)
  prove every sector in 0..@contents.size {
    last_page(@staging.sectors(), @staging.pages(), sector, @map.entries()[sector])
      == if first <= sector < first + count {
        @chip.end_of(block) + sector - first
      } else {
        (old self).newest_page(sector)
      }
  } by {
    last_page_after_run(
      @staging.sectors(),
      @staging.pages(),
      old @staging.size,
      first,
      sector,
      @map.entries()[sector],
    )
  }

  @contents = proof_only(with_pieces(@contents, first, count, bytes, @chip.geometry.sector_size))
  time = program(edit @chip, edit @ledger, block, count, bytes)

  // No other sector has changed, and nor has the fold.
  proof {
    (old self).outlasts_a_write(@chip, @ledger, block, count)
    (old self).keeps_old_data(@chip, @ledger, block, count)
  }

  time
}

pub inline fn Store.is_settled(self) -> Bool { @staging.size == 0 }

pub inline fn Store.settle(edit self) {
  claim @has_settled(old self)
  claim if (old self).is_settled() { identical(self, old self) }

  if not @is_settled() { @bind_staged() }
}

fn Store.bind_staged(edit self) {
  claim never panics except [count_up]
  claim @has_settled(old self)

  var replaced = [u32(0); max_staged]
  count = @staging.size
  @map.bind_each(@staging.sectors(), @staging.pages(), edit replaced[..count])
  @staging.clear()

  // The map and the ledger lose the same number of pages.
  spec lost = @used + count - @map.used()
  prove lost == replaced[..count].count(page => page != @chip.blank_page)
  retired = retire(edit @chip, edit @ledger, edit replaced[..count])

  // That's the number that `retire` finds.
  prove retired == lost and @ledger.live_pages() == @map.used()
  @used += count - retired
}

// Writes some sectors in a row to an open block, from the start of the bytes. Returns the time.
pub fn Store.write_all(edit self, block: u32, first: u32, count: u32, bytes: [u8]) -> Duration {
  proved require @is_settled() and @has_room(block, count) and first + count <= @contents.size
  proved require count * @chip.geometry.sector_size <= bytes.size

  claim never panics except [count_up]
  claim @has_written(old self, block, first, count, bytes)
  claim @chip.has_timed(old @chip, block, count, result)

  proof @room_is_unused(block, count)
  @used += count - retire_all(edit @chip, edit @ledger, @map.pages_to_read(first, count))
  @map.bind_all(first, count, @chip.end_page(block))
  @contents = proof_only(with_pieces(@contents, first, count, bytes, @chip.geometry.sector_size))
  time = program(edit @chip, edit @ledger, block, count, bytes)

  // No other sector has changed, and nor has the fold.
  proof {
    (old self).outlasts_a_write(@chip, @ledger, block, count)
    (old self).holds_new_data(@chip, @ledger, @map, block, first, count, bytes)
  }

  time
}

pub fn Store.trim(edit self, first: Int, count: Int) {
  proved require @is_settled() and 0 <= first <= first + count <= @contents.size

  spec zeros = repeated_byte(0, old @chip.geometry.sector_size)
  claim never panics except [count_up]
  claim @contents == with_range(old @contents, first, count, zeros) and @has_settled(old self)
  claim @is_no_worse(old self)

  @used -= retire_all(edit @chip, edit @ledger, @map.pages_to_read(first, count))
  @map.unbind_all(first, count)
  @contents = proof_only(with_range(@contents, first, count, zeros))
  proof @ledger.gets_no_worse(old @ledger)
  proof @chip.keeps_no_more(old @chip, (old self).fold().next_page, (old self).fold().end_page)
}

// Opens the dense block that a fold will copy into.
pub fn Store.open_target(edit self, mode: Mode) -> u32 {
  proved require @is_settled() and @folding is none and @ledger.free_blocks() > 0

  claim @folding == some(Folding { mode, target: result, first_copy: @chip.start_of(result) })
  claim @openings() == (old self).openings() and @ledger.fast_blocks == old @ledger.fast_blocks
  claim @ledger.free_blocks() == (old self).ledger.free_blocks() - 1
  claim @has_sources_of(old self) and @has_dense_blocks_of(old self) and @has_lost_no_copy()
  claim @time_since(old self) <= @chip.timing.erase.micros()

  target = @open(:dense)
  @folding = proof_only(some(Folding { mode, target, first_copy: @chip.start_of(target) }))
  target
}

// Takes a line's next block to fold, once all of the last one has been looked at.
pub fn Store.take_source(edit self, line: Line) -> u32? {
  spec mode = line.mode
  proved require @is_settled()
  proved require @folding is some(folding)
    and folding.mode == mode
    and folding.next_page >= folding.end_page

  spec before = (old self).fold()
  claim never panics
  claim @openings() == (old self).openings() and @has_counts_of(old self)
  claim @foldable(mode) == (old self).foldable(mode) - Int(line is not :hot and result is not none)
  claim @ledger.count_of(:hot)
    == (old self).ledger.count_of(:hot) - Int(line is :hot and result is not none)
  claim @has_lost_no_copy() == (old self).has_lost_no_copy()
  claim if result is some(source) {
    source < @ledger.blocks.size
      and @chip.fills()[source].pages > 0
      and @folding == some(Folding {
        ..before,
        sources: before.sources + [source],
        next_page: @chip.start_of(source),
        end_page: @chip.end_of(source),
      })
  } else {
    @folding == old @folding and (line is :hot or @foldable(mode) == 0)
  }

  // A compaction takes the emptiest block.
  claim @ledger.count_of(:dense)
    == (old self).ledger.count_of(:dense) - Int(mode is :dense and result is not none)
  claim if result is none {
    mode is :fast or (old self).ledger.fewest_dense() >= @chip.geometry.pages_when_dense()
  } else {
    @left_to_copy()
      <= if mode is :fast { @chip.geometry.fast_pages } else { (old self).ledger.fewest_dense() }
  }

  source = try @ledger.take_source(line, @chip.geometry.dense_pages())
  proof { (old self).gains_a_source(@ledger, source) }
  @folding = proof_only(some(before.with_source(@chip, source)))
  source
}

// Copies the live pages of a fold's last source, up to `next_page`. Reads still go to the originals
// until `switch_to_copies`.
pub fn Store.copy_pages(edit self, source: u32, originals: [u32], target: u32, next_page: u32) {
  spec before = (old self).fold()
  proved require @is_settled() and @folding is not none
  proved require before.target == target and before.sources.last() == source
  proved require before.next_page < next_page <= before.end_page
    and @chip.has_room(target, originals.size)
  proved require originals.all_distinct(page => page)
  proved require every page: u32 {
    originals.has(page) == (before.next_page <= page < next_page and @map.is_live(page))
  }

  claim never panics except [count_up]
  claim @folding == some(Folding { ..before, next_page, originals: before.originals + originals })
  claim @openings() == (old self).openings()
  claim @has_lost_no_copy() or not (old self).has_lost_no_copy()
  claim @chip.fills() == (old self).chip.fills_after(target, originals.size)
  claim @time_since(old self) <= @chip.timing.most_to_copy(originals.size)
  claim @left_to_copy() + originals.size <= (old self).left_to_copy()

  proof @chip.keeps_fewer_after(originals, before.next_page, next_page, before.end_page)
  @chip.copy_pages(source, originals, target)
  proof { (old self).outlasts_copying(@chip, originals, next_page) }
  @folding =
    proof_only(some(Folding { ..before, next_page, originals: before.originals + originals }))
}

// Sends each sector's reads to its copy, unless it has been overwritten or trimmed since it was
// copied.
pub fn Store.switch_to_copies(
  edit self,
  source: u32,
  originals: [u32],
  target: u32,
  first_copy: u32,
) {
  spec before = (old self).fold()
  proved require @is_settled() and @folding is not none
  proved require before.target == target
    and before.sources.has(source)
    and before.first_copy == first_copy
  proved require originals.is_prefix_of(before.originals)
    and originals.all(page => @chip.home_of(page) == source)

  spec after = before.without_first(originals.size)
  claim never panics except [count_up]
  claim @folding == some(after)
  claim @openings() == (old self).openings()
    and @has_counts_of(old self)
    and @has_sources_of(old self)
  claim @has_lost_no_copy() or not (old self).has_lost_no_copy()
  claim @left_to_copy() <= (old self).left_to_copy()

  // The copies are within the target, so its count of live pages can't overflow.
  proof {
    @chip.unprogrammed_pages_are_free(target)
    @chip.kept_pages_are_counted(target)
  }

  moved = u32(@map.relocate_all(originals, first_copy))
  prove moved == originals.count(page => @chip.keeps(page))
  @chip.hand_over(source, originals, target, first_copy)
  proof @chip.kept_pages_are_counted(source)
  @ledger.move_pages(source, target, moved)
  proof @ledger.keeps_its_counts(
    old @ledger,
    source,
    target,
    moved,
    @chip.geometry.pages_when_dense(),
  )

  // Every sector and the rest of the fold are as they were.
  proof {
    (old self).outlasts_a_switch(@chip, @map, source, originals)
    (old self).fold_outlasts_a_switch(@chip, @ledger, source, originals)
  }

  @folding = proof_only(some(after))
}

// Gives back a fold's first source, once its copies have taken over. It's freed, unless it's the
// last one and had more live pages than there was room for.
pub fn Store.return_source(edit self, block: u32) {
  spec before = (old self).fold()
  proved require @is_settled() and @folding is not none
  proved require before.originals.is_empty() and before.sources.first() == block

  spec is_drained = before.sources.size > 1 or before.next_page >= before.end_page
  spec after = Folding {
    ..before,
    sources: before.sources[1..],
    end_page: if before.sources.size > 1 { before.end_page } else { before.next_page },
  }

  claim never panics except [count_up]
  claim @folding == some(after)
    and @openings() == (old self).openings()
    and @has_only_freed(old self)
  claim @has_lost_no_copy() == (old self).has_lost_no_copy()
  claim @foldable(:dense) <= (old self).foldable(:dense) + Int(not is_drained)
  claim if is_drained {
    @ledger.free_blocks() > (old self).ledger.free_blocks()
      and @ledger.fast_blocks == old @ledger.fast_blocks - Int(before.mode is :fast)
  }

  claim @ledger.free_blocks() > (old self).ledger.free_blocks()
    or before.mode is :fast
    or @ledger.fewest_dense() <= (old self).left_to_copy()

  proof @chip.kept_pages_are_counted(block)
  prove not is_drained or @chip.kept_in(block) == 0
  proof if not is_drained { @chip.keeps_all_in(block, before.next_page, before.end_page) }
  @ledger.return_source(block, @chip.mode(block))
  @folding = proof_only(some(after))
}

// Ends a fold, once it has given back its sources.
pub fn Store.close_target(edit self, block: u32) {
  spec before = (old self).fold()
  proved require @is_settled() and @folding is not none
  proved require before.target == block and before.sources.is_empty()

  spec copies = before.first_copy - (old self).chip.start_of(block)
  spec is_all_live =
    (old self).has_lost_no_copy() and copies == (old @chip.geometry).pages_when_dense()
  claim never panics except [count_up]
  claim @folding is none and @openings() == (old self).openings() and @has_only_freed(old self)
  claim @foldable(:dense) <= (old self).foldable(:dense) + Int(not is_all_live)
  claim copies > 0 or @ledger.free_blocks() > (old self).ledger.free_blocks()
  claim @ledger.free_blocks() > (old self).ledger.free_blocks()
    or @ledger.fewest_dense() <= min(copies, (old self).ledger.fewest_dense())

  @ledger.close(block, :dense)
  proof @ledger.gets_no_worse(old @ledger)
  @folding = proof_only(none)
}

// Programs an open block's next pages, counts them as live, and returns the time.
inline fn program(
  edit chip: Chip,
  edit ledger: Ledger,
  block: u32,
  count: u32,
  bytes: [u8],
) -> ignorable Duration {
  proved require agree(chip, ledger)
    and chip.has_room(block, count)
    and ledger.blocks[block].role is :open(_)
  proved require count * chip.geometry.sector_size <= bytes.size

  spec start = (old chip).end_of(block)
  claim agree(chip, ledger) and ledger.blocks == with_more_live(old ledger.blocks, block, count)
  claim chip.fills() == (old chip).fills_after(block, count)
  claim every page: Int {
    chip.keeps(page) == ((old chip).keeps(page) or start <= page < start + count)
  }

  claim every page in start..start + count {
    chip.bytes_of(page) == piece(bytes, page - start, chip.geometry.sector_size)
  }

  claim chip.memory().differs_within((old chip).memory(), start, count)
  claim chip.has_timed(old chip, block, count, result)
  claim has_programmed(old chip, old ledger, chip, ledger, block, count)
  claim ledger.free_blocks() == (old ledger).free_blocks()
    and ledger.live_pages() == (old ledger).live_pages() + count

  proof chip.kept_pages_are_counted(block)
  ledger.gain(block, count)
  chip.program_all(block, count, bytes)
}

// Like `retire`, but for any number of pages, which it leaves as they are.
fn retire_all(edit chip: Chip, edit ledger: Ledger, pages: [u32]) -> Int {
  proved require agree(chip, ledger) and may_retire(chip, pages)

  claim has_retired(old chip, old ledger, chip, ledger, pages, result)

  var batch = [u32(0); batch_size], retired = 0, done = 0
  while done < pages.size {
    invariant done <= pages.size
      and has_retired(old chip, old ledger, chip, ledger, pages[..done], retired)

    size = min(batch_size, pages.size - done)
    batch[..size].copy_from(pages[done..][..size])
    prove batch[..size] == pages[done..done + size]
    prove pages[..done + size] == pages[..done] + batch[..size]
    retired += retire(edit chip, edit ledger, edit batch[..size])
    done += size
  }

  retired
}

// Accounts for pages whose sectors have been overwritten or trimmed, and returns how many weren't
// the blank page. It uses the slice as scratch space.
fn retire(edit chip: Chip, edit ledger: Ledger, edit pages: [u32]) -> Size {
  proved require agree(chip, ledger) and may_retire(chip, pages)

  claim has_retired(old chip, old ledger, chip, ledger, old pages, result)

  count = drop_blanks(edit pages, chip.blank_page)
  dead = pages[..count]
  prove every page in dead { dead.has(page) and (old pages).has(page) }
  chip.discard(dead)
  for at, page in dead {
    invariant ledger.has_lost(old ledger, at)
    invariant every block, status in ledger.blocks {
      status.live == chip.kept_in(block) + dead[at..].count(other => chip.home_of(other) == block)
    }

    proof chip.kept_pages_are_counted(chip.home_of(page))
    ledger.lose_page(chip.block_of(page))
  }

  count
}

// Moves the other pages to the front, and returns how many there are.
inline fn drop_blanks(edit pages: [u32], blank: u32) -> Size {
  proved require are_distinct(pages, blank)

  claim result == (old pages).count(page => page != blank)
    and pages[..result].all_distinct(page => page)
  claim every page: u32 {
    pages[..result].has(page) == (page != blank and (old pages).has(page))
  }

  // Blank pages come at random, so they're dropped with no branch.
  var count: Size = 0
  for at in 0..pages.size {
    invariant every page: u32 {
      pages[..count].has(page) == (page != blank and (old pages)[..at].has(page))
    }

    page = pages[at]
    pages[count] = page
    count += Int(page != blank)
  }

  count
}
