// A simulated flash chip, whose blocks can each run in a fast or a dense mode.
//
// It stores real bytes, adds up the time that a real chip would take, and panics if its user breaks
// one of flash's rules: a block is programmed in order and in one mode, it's erased before it's
// used again, and only a programmed page can be read.

part proofs/chip

import ./cells { Cells }
import ./counters { count_up }
import ./proofs/lists { piece, with_range }

// A cell holds one bit in the fast mode, and three in the dense mode.
pub table Mode | bits: Int {
  fast         | 1
  dense        | 3
}

// Pages are numbered in 32 bits, which halves the size of the tables that point to them.
pub const max_pages = 0xffff_ffff

// No list can be longer than this.
const max_bytes = 1 << 48

pub type Count = Int where 1 <= it <= max_pages

// A page holds one sector, and `fast_pages` is the number of pages that a fast block has.
pub data Geometry { blocks: Count, fast_pages: Count, sector_size: Count = 4096 }

pub fn Geometry.dense_pages(self) -> Int { 3 * @fast_pages }

// `dense_pages`, for claims. They don't call the code's version, so that a slip in it can't change
// both the code and what it's checked against.
internal spec fn Geometry.pages_when_dense(self) -> Int { 3 * @fast_pages }

// Whether every page can be numbered, and every byte stored.
pub fn Geometry.is_addressable(self) -> Bool {
  pages = @blocks.checked_mul(@dense_pages()) else return false
  pages <= max_pages and pages <= max_bytes / @sector_size
}

pub type Delay = Duration where it > 0us

// The time to read or program one page, or to erase one block. The defaults are roughly one die's.
pub data Timing {
  fast_read: Delay = 10us,
  dense_read: Delay = 20us,
  fast_program: Delay = 50us,
  dense_program: Delay = 200us,
  erase: Delay = 3ms,
}

pub fn Timing.read(self, mode: Mode) -> Duration {
  match mode {
    :fast => @fast_read
    :dense => @dense_read
  }
}

pub fn Timing.program(self, mode: Mode) -> Duration {
  match mode {
    :fast => @fast_program
    :dense => @dense_program
  }
}

// The most microseconds that it takes to program a page, and to copy some.
pub spec fn Timing.most_to_program(self) -> Int {
  max(@fast_program.micros(), @dense_program.micros())
}

pub spec fn Timing.most_to_copy(self, pages: Int) -> Int {
  pages * (max(@fast_read.micros(), @dense_read.micros()) + @dense_program.micros())
}

// A sector or a fold may first have to erase its block.
pub spec fn Timing.most_to_write(self) -> Int { @erase.micros() + @most_to_program() }
pub spec fn Timing.most_to_fold(self, pages: Int) -> Int { @erase.micros() + @most_to_copy(pages) }

// The chip's clock stops here, at the end of a Duration's range, which is about 36,000 years.
pub const end_of_clock = 1us * (1 << 60)

// What a chip has done since it was made. `busy` is the simulated time that all of it took.
pub data Usage {
  busy: Duration = 0us,
  fast_reads: Int = 0,
  dense_reads: Int = 0,
  fast_programs: Int = 0,
  dense_programs: Int = 0,
  erases: Int = 0,
}

type Cost = Duration where it >= 0us
type Micros = Int where 0 <= it <= 1 << 60

// Reads of the blank page go to a counter that isn't reported.
const uncounted: u8 = 2

// The pages before `end_page` are programmed, and those from there up to `limit` can be. There are
// none of either from the start of an erase until the block is opened again.
//
// The block also has what a read of it adds to the usage, so that a read needs no branch that would
// have to wait for memory.
type Block {
  end_page: Int where 0 <= it <= max_pages + 1,
  limit: u32,
  mode: Mode = :dense,
  is_erased: Bool = true,
  counter: u8 where it <= uncounted = uncounted,
  read_time: Cost = 0us,
  erased_for: Cost = 0us,
}

fn erased_block(first_page: u32) -> Block { Block { end_page: first_page, limit: first_page } }

// Block b's pages are numbered from b * dense_pages, whichever mode it's in. After the last of them
// comes the blank page, in a block of its own. It stands for no page, and reads as zeros at no
// cost.
pub type Chip {
  pub readonly geometry: Geometry,
  pub readonly timing: Timing,
  pub readonly blank_page: u32,
  dense_pages: u32 where it > 0,
  blocks: List<Block>,
  cells: Cells,
  // The time until the clock stops. Counting down takes fewer instructions than adding Durations.
  time_left: Micros = end_of_clock.micros(),
  // These are counted by mode.
  reads: [Int; 3] = [0; 3],
  programs: [Int; 2] = [0; 2],
  erases: Int = 0,
}
  claim @dense_pages == @geometry.pages_when_dense() and @blank_page == @start_of(@geometry.blocks)
  claim @blocks.size == @geometry.blocks + 1
    and @blocks[@geometry.blocks].end_page == @blank_page + 1
  claim @cells.kept.size == @blank_page + 1 and @cells.size == @geometry.sector_size
  claim every block in 0..@geometry.blocks {
    Block { end_page, limit, is_erased, erased_for, .. } = @blocks[block]
    @start_of(block) <= end_page <= limit <= @start_of(block) + @dense_pages
      and (not is_erased or limit == @start_of(block))
      and erased_for < @timing.erase
  }
  claim every method { @clock() >= (old self).clock() }
  // A page's bytes are only kept while it's programmed.
  claim every page in 0..@blank_page { not @keeps(page) or page < @blocks[@home_of(page)].end_page }
  claim @keeps(@blank_page) and @bytes_of(@blank_page) == repeated_byte(0, @geometry.sector_size)

// The microseconds that the chip has been busy for.
pub spec fn Chip.clock(self) -> Int { (1 << 60) - @time_left }

// Programming that many of a block's pages has moved the clock on by that time.
pub spec fn Chip.has_timed(self, before: Chip, block: Int, count: Int, time: Duration) -> Bool {
  0 <= block < @geometry.blocks
    and time.micros() == @clock() - before.clock()
    and 0 <= time.micros() <= count * @timing.program(@fills()[block].mode).micros()
}

// What proofs see of a block.
pub spec data Fill { mode: Mode, is_erased: Bool, pages: Int, room: Int }

pub spec fn Chip.fills(self) -> [Fill] {
  claim result.size == @geometry.blocks

  range_list(0, @geometry.blocks).map(number => {
    Block { end_page, limit, mode, is_erased, .. } = @blocks[number]
    Fill { mode, is_erased, pages: end_page - @start_of(number), room: limit - end_page }
  })
}

// The blocks, once some more pages of one are programmed.
pub spec fn Chip.fills_after(self, block: Int, count: Int) -> [Fill] {
  require 0 <= block < @geometry.blocks

  fill = @fills()[block]
  @fills().with_item_at(block, Fill { ..fill, pages: fill.pages + count, room: fill.room - count })
}

pub spec fn Chip.start_of(self, block: Int) -> Int { block * @dense_pages }
pub spec fn Chip.home_of(self, page: Int) -> Int { page / @dense_pages }

pub spec fn Chip.end_of(self, block: Int) -> Int {
  require 0 <= block < @geometry.blocks

  @start_of(block) + @fills()[block].pages
}

pub spec fn Chip.has_room(self, block: Int, count: Int) -> Bool {
  0 <= block < @geometry.blocks and count <= @fills()[block].room
}

// A page is kept from when it's programmed until it's discarded, or its copy takes over.
pub spec fn Chip.keeps(self, page: Int) -> Bool { @cells.keeps(page) }
pub spec fn Chip.memory(self) -> Cells { @cells }

pub spec fn Chip.bytes_of(self, page: Int) -> [u8] {
  if 0 <= page < @cells.kept.size { @cells.bytes_of(page) } else { [] }
}

pub spec fn Chip.is_copy(self, page: Int, original: Int) -> Bool {
  0 <= page < @blank_page
    and 0 <= original < @blank_page
    and @cells.entry_of(page) == @cells.entry_of(original)
}

pub spec fn Chip.kept_in(self, block: Int) -> Int {
  opaque
  kept_between(@cells.kept, @start_of(block), @start_of(block) + @dense_pages)
}

pub spec fn Chip.fast_blocks_with_data(self) -> Int {
  range_list(0, @geometry.blocks)
    .count(block => @fills()[block].mode == :fast and @kept_in(block) > 0)
}

pub fn Chip.new(geometry: Geometry, timing: Timing) -> Chip {
  require geometry.is_addressable()

  claim result.geometry == geometry and result.timing == timing
  claim every page in 0..result.blank_page { not result.keeps(page) }
  claim every fill in result.fills() { fill.is_erased }

  dense_pages = u32(geometry.dense_pages())
  blank_page = u32(geometry.blocks) * dense_pages
  var blocks = List.filled_by(geometry.blocks + 1, block => erased_block(u32(block) * dense_pages))
  blocks[geometry.blocks].end_page += 1
  Chip {
    geometry,
    timing,
    blank_page,
    dense_pages,
    blocks,
    cells: Cells(Int(blank_page) + 1, u32(geometry.sector_size)),
  }
}

pub fn Chip.busy(self) -> Duration { 1us * (end_of_clock.micros() - @time_left) }

pub fn Chip.usage(self) -> Usage {
  Usage {
    busy: @busy(),
    fast_reads: @reads[Int(Mode.fast)],
    dense_reads: @reads[Int(Mode.dense)],
    fast_programs: @programs[Int(Mode.fast)],
    dense_programs: @programs[Int(Mode.dense)],
    erases: @erases,
  }
}

pub fn Chip.first_page(self, block: u32) -> u32 { block * @dense_pages }
pub fn Chip.block_of(self, page: u32) -> u32 { page / @dense_pages }
pub fn Chip.place_in_block(self, page: u32) -> u32 { page % @dense_pages }
pub fn Chip.mode(self, block: u32) -> Mode { @blocks[block].mode }

// The page after the block's last programmed one.
pub fn Chip.end_page(self, block: u32) -> u32 { u32(@blocks[block].end_page) }

// The number of pages that can still be programmed in a block.
pub fn Chip.room(self, block: u32) -> Int { @blocks[block].limit - @blocks[block].end_page }

// Chooses the mode of an erased block, which it keeps until it's erased again.
pub fn Chip.open(edit self, block: u32, mode: Mode) {
  proved require block < @geometry.blocks and @fills()[block].is_erased

  spec opened = Fill {
    mode,
    is_erased: false,
    pages: 0,
    room: mode.bits * old @geometry.fast_pages,
  }

  claim @fills() == (old self).fills().with_item_at(block, opened)

  if not @blocks[block].is_erased { panic("a block was opened before it was erased") }
  @blocks[block] = Block {
    end_page: @first_page(block),
    limit: @first_page(block) + u32(mode.bits * @geometry.fast_pages),
    mode,
    is_erased: false,
    counter: u8(Int(mode)),
    read_time: @timing.read(mode),
  }
}

// Programs a block's next pages from the start of the bytes, and returns the time that it took.
pub inline fn Chip.program_all(edit self, block: u32, count: u32, bytes: [u8]) -> Duration {
  require bytes.size >= count * @geometry.sector_size
  proved require @has_room(block, count)

  spec start = (old self).end_of(block)
  claim @fills() == (old self).fills_after(block, count)
  claim every page: Int {
    @keeps(page) == ((old self).keeps(page) or start <= page < start + count)
  }

  claim every at in 0..count {
    @bytes_of(start + at) == piece(bytes, at, @geometry.sector_size)
  }

  claim @memory().differs_within((old self).memory(), start, count)
  claim @has_timed(old self, block, count, result)
  claim every other in 0..@geometry.blocks {
    @kept_in(other) == (old self).kept_in(other) + if other == block { Int(count) } else { 0 }
  } by {
    kept_after_write(
      old @cells.kept,
      start,
      count,
      @start_of(other),
      @start_of(other) + @dense_pages,
    )
    scaling_keeps_order(other, block, @dense_pages)
  }

  proof @unprogrammed_pages_are_free(block)
  first = @end_page(block)
  time = @take_pages(block, count)
  @cells.write(first, count, bytes)
  time
}

// Returns the time that it took.
pub inline fn Chip.read(edit self, page: u32, edit bytes: [u8]) -> ignorable Duration {
  require bytes.size == @geometry.sector_size
  proved require @keeps(page)

  claim bytes == @bytes_of(page)

  block = @block_to_read(page)
  (counter, time) = (block.counter, block.read_time)
  count_up(edit @reads[counter], 1)
  spent = @spend(time)
  @cells.read(page, edit bytes)
  spent
}

pub fn Chip.read_all(edit self, pages: [u32], edit bytes: [u8]) -> ignorable Duration {
  require bytes.size == pages.size * @geometry.sector_size
  proved require pages.all(page => @keeps(page))

  claim every at, page in pages { piece(bytes, at, @geometry.sector_size) == @bytes_of(page) }

  var fast = 0, dense = 0
  for page in pages {
    counter = @block_to_read(page).counter
    fast += Int(counter == Int(Mode.fast))
    dense += Int(counter == Int(Mode.dense))
  }

  @cells.read_all(pages, edit bytes)
  @count_reads(:fast, fast) + @count_reads(:dense, dense)
}

// Reads some of one block's pages and programs them as another's next ones, without their leaving
// the chip.
pub simd fn Chip.copy_pages(edit self, source: u32, originals: [u32], target: u32) {
  proved require @has_room(target, originals.size)
  proved require originals.all(page => @keeps(page) and @home_of(page) == source)
    and source < @geometry.blocks

  spec start = (old self).end_of(target)
  claim @fills() == (old self).fills_after(target, originals.size)
  claim every at, original in originals { @is_copy(start + at, original) }
  claim @memory().differs_within((old self).memory(), start, originals.size)
  claim @memory().kept == (old self).memory().kept
  claim if @mode(target) is :dense {
    @clock() <= (old self).clock() + @timing.most_to_copy(originals.size)
  }

  proof @unprogrammed_pages_are_free(target)
  var lowest: u32 = max_pages, highest: u32 = 0
  for page in originals { (lowest, highest) = (min(lowest, page), max(highest, page)) }
  if not originals.is_empty() and (lowest < @first_page(source) or highest >= @end_page(source)) {
    panic("a page was copied that isn't programmed")
  }

  proof scaling_keeps_order(
    @timing.read(@mode(source)).micros(),
    max(@timing.fast_read.micros(), @timing.dense_read.micros()),
    originals.size,
  )
  @count_reads(@mode(source), originals.size)
  first_copy = @end_page(target)
  @take_pages(target, u32(originals.size))
  @cells.copy_pages(originals, first_copy)
}

// Keeps the copies of some of a block's pages in their place, unless they've been discarded since.
// The copies are in a row. This is only for proofs, and compiles to nothing.
pub inline fn Chip.hand_over(
  edit self,
  source: u32,
  originals: [u32],
  target: u32,
  first_copy: u32,
) {
  proved require source < @geometry.blocks and target < @geometry.blocks and source != target
  proved require @start_of(target) <= first_copy and first_copy + originals.size <= @end_of(target)
  proved require originals.all_distinct(page => page)
    and originals.all(page => @home_of(page) == source)
  proved require every at, page in originals {
    not @keeps(first_copy + at) and (not @keeps(page) or @is_copy(first_copy + at, page))
  }

  claim @has_handed_over(old self, source, originals, target, first_copy)

  for at, original in originals {
    invariant @has_handed_over(old self, source, originals[..at], target, first_copy)

    spec before = self
    @cells.hand_over(original, first_copy + at)
    prove every block in 0..@geometry.blocks {
      moved = Int(before.keeps(original))
      @kept_in(block)
        == before.kept_in(block)
          + (if block == target { moved } else { 0 })
          - if block == source { moved } else { 0 }
    } by {
      kept_after_move(
        before.cells.kept,
        original,
        first_copy + at,
        @start_of(block),
        @start_of(block) + @dense_pages,
      )
    }
  }
}

pub spec fn Chip.has_handed_over(
  self,
  before: Chip,
  source: Int,
  originals: [u32],
  target: Int,
  first_copy: Int,
) -> Bool {
  moved = originals.count(page => before.keeps(page))
  @memory().has_bytes_of(before.memory())
    and (every at, page in originals {
      @keeps(first_copy + at) == before.keeps(page)
        and (not before.keeps(page) or @bytes_of(first_copy + at) == before.bytes_of(page))
    })
    and (every page: u32 {
      first_copy <= page < first_copy + originals.size
        or @keeps(page) == (before.keeps(page) and not originals.has(page))
    })
    and every block in 0..@geometry.blocks {
      @kept_in(block)
        == before.kept_in(block)
          + (if block == target { moved } else { 0 })
          - if block == source { moved } else { 0 }
    }
}

// Tells the simulator that some pages won't be read again, so that it can reuse their memory.
pub fn Chip.discard(edit self, pages: [u32]) {
  proved require pages.all(page => @keeps(page) and page != @blank_page)
    and pages.all_distinct(page => page)

  claim @memory().has_bytes_of((old self).memory())
  claim every page: u32 {
    @keeps(page) == ((old self).keeps(page) and not pages.has(page))
  }

  claim every block in 0..@geometry.blocks {
    @kept_in(block) == (old self).kept_in(block) - pages.count(page => @home_of(page) == block)
  } by {
    kept_after_discard(old @cells.kept, @cells.kept, pages, @dense_pages, block)
  }

  @cells.discard(pages)
}

// Erases a block for no longer than the limit, and returns whether that finished it. As on a real
// chip, an erase can be suspended and resumed, but the data is gone as soon as it starts.
pub fn Chip.erase(edit self, block: u32, limit: Duration) -> Bool {
  require limit > 0us
  proved require block < @geometry.blocks and @kept_in(block) == 0

  spec erased = Fill { mode: :dense, is_erased: true, pages: 0, room: 0 }
  claim @fills() == (old self).fills().with_item_at(block, Fill { ..erased, is_erased: result })
  claim result or limit < @timing.erase
  claim @clock() <= (old self).clock() + @timing.erase.micros()

  done = @blocks[block].erased_for
  spent = min(limit, @timing.erase - done)
  @spend(spent)
  if done + spent < @timing.erase {
    @blocks[block] = Block {
      ..erased_block(@first_page(block)),
      is_erased: false,
      erased_for: done + spent,
    }

    return false
  }

  @blocks[block] = erased_block(@first_page(block))
  count_up(edit @erases, 1)
  true
}

inline fn Chip.block_to_read(self, page: u32) -> read Block {
  block = @blocks[@block_of(page)]
  if page >= block.end_page { panic("a page was read that isn't programmed") }
  block
}

fn Chip.count_reads(edit self, mode: Mode, count: Int) -> ignorable Duration {
  count_up(edit @reads[Int(mode)], count)
  @spend(@timing.read(mode) * count)
}

// Moves the clock on, and returns how far it went.
inline fn Chip.spend(edit self, time: Cost) -> ignorable Duration {
  if time.micros() > @time_left { return 1us * replace(edit @time_left, 0) }

  @time_left -= time.micros()
  time
}

// Counts a block's next pages as programmed, and returns the time that they take.
inline fn Chip.take_pages(edit self, block: u32, count: u32) -> ignorable Duration {
  proved require @has_room(block, count)

  claim @fills() == (old self).fills_after(block, count)

  if @room(block) < count { panic("a block was programmed that's full or isn't open") }
  mode = @mode(block)
  @blocks[block].end_page += count
  count_up(edit @programs[Int(mode)], count)
  @spend(@timing.program(mode) * count)
}
