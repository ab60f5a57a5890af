// A simulated flash chip, whose blocks can each run in a fast or a dense mode.
//
// It stores real bytes, adds up the time that a real chip would take, and panics if its user breaks
// one of flash's rules: a block is programmed in order and in one mode, it's erased before it's
// used again, and only a programmed page can be read.

import ./cells { Cells }

// A cell holds one bit in the fast mode, and three in the dense mode.
pub table Mode | bits: Int {
  fast         | 1
  dense        | 3
}

// Pages are numbered in 32 bits, which halves the size of the tables that point to them.
pub const max_pages = 0xffff_ffff

// No list can be longer than this.
const max_bytes = 1 << 48

pub type Count = Int where 1 <= it <= max_pages

// A page holds one sector, and `fast_pages` is the number of pages that a fast block has.
pub data Geometry { blocks: Count, fast_pages: Count, sector_size: Count = 4096 }

pub fn Geometry.dense_pages(self) -> Int { 3 * @fast_pages }

// Whether every page can be numbered, and every byte stored.
pub fn Geometry.is_addressable(self) -> Bool {
  pages = @blocks.checked_mul(@dense_pages()) else return false
  pages <= max_pages and pages <= max_bytes / @sector_size
}

pub type Delay = Duration where it > 0us

// The time to read or program one page, or to erase one block. The defaults are roughly one die's.
pub data Timing {
  fast_read: Delay = 10us,
  dense_read: Delay = 20us,
  fast_program: Delay = 50us,
  dense_program: Delay = 200us,
  erase: Delay = 3ms,
}

pub fn Timing.read(self, mode: Mode) -> Duration {
  match mode {
    :fast => @fast_read
    :dense => @dense_read
  }
}

pub fn Timing.program(self, mode: Mode) -> Duration {
  match mode {
    :fast => @fast_program
    :dense => @dense_program
  }
}

// The chip's clock stops here, at the end of a Duration's range, which is about 36,000 years.
pub const end_of_clock = 1us * (1 << 60)

// What a chip has done since it was made. `busy` is the simulated time that all of it took.
pub data Usage {
  busy: Duration = 0us,
  fast_reads: Int = 0,
  dense_reads: Int = 0,
  fast_programs: Int = 0,
  dense_programs: Int = 0,
  erases: Int = 0,
}

type Cost = Duration where it >= 0us
type Micros = Int where 0 <= it <= 1 << 60

// Reads of the blank page go to a counter that isn't reported.
const uncounted: u8 = 2

// The pages before `end_page` are programmed, and those from there up to `limit` can be. There are
// none of either from the start of an erase until the block is opened again.
//
// The block also has what a read of it adds to the usage, so that a read needs no branch that would
// have to wait for memory.
type Block {
  end_page: Int where 0 <= it <= max_pages + 1,
  limit: u32,
  mode: Mode = :dense,
  is_erased: Bool = true,
  counter: u8 where it <= uncounted = uncounted,
  read_time: Cost = 0us,
  erased_for: Duration = 0us,
}

fn erased_block(first_page: u32) -> Block { Block { end_page: first_page, limit: first_page } }

// Block b's pages are numbered from b * dense_pages, whichever mode it's in. After the last of them
// comes the blank page, in a block of its own. It stands for no page, and reads as zeros at no
// cost.
pub type Chip {
  pub readonly geometry: Geometry,
  pub readonly timing: Timing,
  pub readonly blank_page: u32,
  dense_pages: u32 where it > 0,
  blocks: List<Block>,
  cells: Cells,
  // The time until the clock stops. Counting down takes fewer instructions than adding Durations.
  time_left: Micros = end_of_clock.micros(),
  // These are counted by mode.
  reads: [Int; 3] = [0; 3],
  programs: [Int; 2] = [0; 2],
  erases: Int = 0,
}

pub fn Chip.new(geometry: Geometry, timing: Timing) -> Chip {
  require geometry.is_addressable()

  dense_pages = u32(geometry.dense_pages())
  blank_page = u32(geometry.blocks) * dense_pages
  var blocks = List.filled_by(geometry.blocks + 1, block => erased_block(u32(block) * dense_pages))
  blocks[geometry.blocks].end_page += 1
  Chip {
    geometry,
    timing,
    blank_page,
    dense_pages,
    blocks,
    cells: Cells(Int(blank_page) + 1, u32(geometry.sector_size)),
  }
}

pub fn Chip.busy(self) -> Duration { 1us * (end_of_clock.micros() - @time_left) }

pub fn Chip.usage(self) -> Usage {
  Usage {
    busy: @busy(),
    fast_reads: @reads[Int(Mode.fast)],
    dense_reads: @reads[Int(Mode.dense)],
    fast_programs: @programs[Int(Mode.fast)],
    dense_programs: @programs[Int(Mode.dense)],
    erases: @erases,
  }
}

pub fn Chip.first_page(self, block: u32) -> u32 { block * @dense_pages }
pub fn Chip.block_of(self, page: u32) -> u32 { page / @dense_pages }
pub fn Chip.place_in_block(self, page: u32) -> u32 { page % @dense_pages }
pub fn Chip.mode(self, block: u32) -> Mode { @blocks[block].mode }

// The page after the block's last programmed one.
pub fn Chip.end_page(self, block: u32) -> u32 { u32(@blocks[block].end_page) }

// The number of pages that can still be programmed in a block.
pub fn Chip.room(self, block: u32) -> Int { @blocks[block].limit - @blocks[block].end_page }

// Chooses the mode of an erased block, which it keeps until it's erased again.
pub fn Chip.open(edit self, block: u32, mode: Mode) {
  if not @blocks[block].is_erased { panic("a block was opened before it was erased") }
  @blocks[block] = Block {
    end_page: @first_page(block),
    limit: @first_page(block) + u32(mode.bits * @geometry.fast_pages),
    mode,
    is_erased: false,
    counter: u8(Int(mode)),
    read_time: @timing.read(mode),
  }
}

// Programs a block's next pages from the start of the bytes, and returns the time that it took.
pub inline fn Chip.program_all(edit self, block: u32, count: u32, bytes: [u8]) -> Duration {
  require bytes.size >= count * @geometry.sector_size

  first = @end_page(block)
  time = @take_pages(block, count)
  @cells.write(first, count, bytes)
  time
}

// Returns the time that it took.
pub inline fn Chip.read(edit self, page: u32, edit bytes: [u8]) -> ignorable Duration {
  require bytes.size == @geometry.sector_size

  block = @block_to_read(page)
  (counter, time) = (block.counter, block.read_time)
  @reads[counter] += 1
  spent = @spend(time)
  @cells.read(page, edit bytes)
  spent
}

pub fn Chip.read_all(edit self, pages: [u32], edit bytes: [u8]) -> ignorable Duration {
  require bytes.size == pages.size * @geometry.sector_size

  var fast = 0, dense = 0
  for page in pages {
    counter = @block_to_read(page).counter
    fast += Int(counter == Int(Mode.fast))
    dense += Int(counter == Int(Mode.dense))
  }

  @cells.read_all(pages, edit bytes)
  @count_reads(:fast, fast) + @count_reads(:dense, dense)
}

// Reads some of one block's pages and programs them as another's next ones, without their leaving
// the chip.
pub simd fn Chip.copy_pages(edit self, source: u32, originals: [u32], target: u32) {
  var lowest: u32 = max_pages, highest: u32 = 0
  for page in originals { (lowest, highest) = (min(lowest, page), max(highest, page)) }
  if not originals.is_empty() and (lowest < @first_page(source) or highest >= @end_page(source)) {
    panic("a page was copied that isn't programmed")
  }

  @count_reads(@mode(source), originals.size)
  first_copy = @end_page(target)
  @take_pages(target, u32(originals.size))
  @cells.copy_pages(originals, first_copy)
}

// Tells the simulator that some pages and their copies won't be read again, so that it can reuse
// their memory. It has to be called once for each page that's programmed, before the last copy is
// erased.
pub fn Chip.discard(edit self, pages: [u32]) { @cells.discard(pages) }

// Erases a block for no longer than the limit, and returns whether that finished it. As on a real
// chip, an erase can be suspended and resumed, but the data is gone as soon as it starts.
pub fn Chip.erase(edit self, block: u32, limit: Duration) -> Bool {
  require limit > 0us

  done = @blocks[block].erased_for
  spent = min(limit, @timing.erase - done)
  @spend(spent)
  if done + spent < @timing.erase {
    @blocks[block] = Block {
      ..erased_block(@first_page(block)),
      is_erased: false,
      erased_for: done + spent,
    }

    return false
  }

  @blocks[block] = erased_block(@first_page(block))
  @erases += 1
  true
}

inline fn Chip.block_to_read(self, page: u32) -> read Block {
  block = @blocks[@block_of(page)]
  if page >= block.end_page { panic("a page was read that isn't programmed") }
  block
}

fn Chip.count_reads(edit self, mode: Mode, count: Int) -> ignorable Duration {
  @reads[Int(mode)] += count
  @spend(@timing.read(mode) * count)
}

// Moves the clock on, and returns how far it went.
inline fn Chip.spend(edit self, time: Cost) -> ignorable Duration {
  if time.micros() > @time_left { return 1us * replace(edit @time_left, 0) }

  @time_left -= time.micros()
  time
}

// Counts a block's next pages as programmed, and returns the time that they take.
inline fn Chip.take_pages(edit self, block: u32, count: u32) -> ignorable Duration {
  if @room(block) < count { panic("a block was programmed that's full or isn't open") }
  mode = @mode(block)
  @blocks[block].end_page += count
  @programs[Int(mode)] += count
  @spend(@timing.program(mode) * count)
}
