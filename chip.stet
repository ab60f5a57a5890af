// A simulated flash chip, whose blocks can each run in a fast or a dense mode.
//
// It stores real bytes, adds up the time that a real chip would take, and panics if its user breaks
// one of flash's rules: a block is programmed in order and in one mode, it's erased before it's
// used again, and only a programmed page can be read.

import ./cells { Cells }

// A cell holds one bit in the fast mode, and three in the dense mode.
pub table Mode | bits: Int {
  fast         | 1
  dense        | 3
}

// Pages are numbered in 32 bits, which halves the size of the tables that point to them.
pub const max_pages = 0xffff_ffff

// No list can be longer than this.
const max_bytes = 1 << 48

pub type Count = Int where 1 <= it <= max_pages

// A page holds one sector, and `fast_pages` is the number of pages that a fast block has.
pub data Geometry { blocks: Count, fast_pages: Count, sector_size: Count = 4096 }

pub fn Geometry.dense_pages(self) -> Int { 3 * @fast_pages }

// Whether every page can be numbered, and every byte stored.
pub fn Geometry.is_addressable(self) -> Bool {
  pages = @blocks.checked_mul(@dense_pages()) else return false
  pages <= max_pages and pages <= max_bytes / @sector_size
}

pub type Delay = Duration where it > 0us

// The time to read or program one page, or to erase one block. The defaults are roughly one die's.
pub data Timing {
  fast_read: Delay = 10us,
  dense_read: Delay = 20us,
  fast_program: Delay = 50us,
  dense_program: Delay = 200us,
  erase: Delay = 3ms,
}

pub fn Timing.read(self, mode: Mode) -> Duration {
  match mode {
    :fast => @fast_read
    :dense => @dense_read
  }
}

pub fn Timing.program(self, mode: Mode) -> Duration {
  match mode {
    :fast => @fast_program
    :dense => @dense_program
  }
}

// The chip's clock stops here, at the end of a Duration's range, which is about 36,000 years.
pub const end_of_clock = 1us * (1 << 60)

// What a chip has done since it was made. `busy` is the simulated time that all of it took.
pub data Usage {
  busy: Duration = 0us,
  fast_reads: Int = 0,
  dense_reads: Int = 0,
  fast_programs: Int = 0,
  dense_programs: Int = 0,
  erases: Int = 0,
}

// `size` is the number of pages in the block's mode. It's 0 from the start of an erase until the
// block is opened again.
type Block {
  mode: Mode = :dense,
  is_erased: Bool = true,
  size: u32 = 0,
  programmed: u32 = 0,
  erased_for: Duration = 0us,
}

// Block b's pages are numbered from b * dense_pages, whichever mode it's in.
pub type Chip {
  pub readonly geometry: Geometry,
  pub readonly timing: Timing,
  pub readonly usage: Usage,
  blocks: List<Block>,
  cells: Cells,
}

pub fn Chip.new(geometry: Geometry, timing: Timing) -> Chip {
  require geometry.is_addressable()

  Chip {
    geometry,
    timing,
    usage: Usage {},
    blocks: List.filled(geometry.blocks, Block {}),
    cells: Cells(geometry.blocks * geometry.dense_pages(), u32(geometry.sector_size)),
  }
}

pub fn Chip.first_page(self, block: u32) -> u32 { block * u32(@geometry.dense_pages()) }
pub fn Chip.block_of(self, page: u32) -> u32 { page / u32(@geometry.dense_pages()) }
pub fn Chip.mode(self, block: u32) -> Mode { @blocks[block].mode }

// The page after the block's last programmed one.
pub fn Chip.end_page(self, block: u32) -> u32 { @first_page(block) + @blocks[block].programmed }

// The number of pages that can still be programmed in a block.
pub fn Chip.room(self, block: u32) -> u32 { @blocks[block].size - @blocks[block].programmed }

// Chooses the mode of an erased block, which it keeps until it's erased again.
pub fn Chip.open(edit self, block: u32, mode: Mode) {
  if not @blocks[block].is_erased { panic("a block was opened before it was erased") }
  @blocks[block] = Block { mode, is_erased: false, size: u32(mode.bits * @geometry.fast_pages) }
}

// Programs a block's next page, and returns that page's number.
pub fn Chip.program(edit self, block: u32, bytes: [u8]) -> u32 {
  require bytes.size == @geometry.sector_size

  page = @begin_program(block, 1)
  @cells.write(page, bytes)
  page
}

pub fn Chip.read(edit self, page: u32, edit bytes: [u8]) {
  require bytes.size == @geometry.sector_size

  @begin_read(page)
  @cells.read(page, edit bytes)
}

// Reads some of one block's pages and programs them as another's next ones, without their leaving
// the chip.
pub simd fn Chip.copy_pages(edit self, source: u32, originals: [u32], target: u32) {
  var lowest: u32 = max_pages, highest: u32 = 0
  for page in originals { (lowest, highest) = (min(lowest, page), max(highest, page)) }
  if not originals.is_empty() and (lowest < @first_page(source) or highest >= @end_page(source)) {
    panic("a page was copied that isn't programmed")
  }

  @count_reads(@mode(source), originals.size)
  @cells.copy_pages(originals, @begin_program(target, u32(originals.size)))
}

// Tells the simulator that a page and its copies won't be read again, so that it can reuse their
// memory. It has to be called once for each page that's programmed, before the last copy is erased.
pub fn Chip.discard(edit self, page: u32) { @cells.discard(page) }

// Erases a block for no longer than the limit, and returns whether that finished it. As on a real
// chip, an erase can be suspended and resumed, but the data is gone as soon as it starts.
pub fn Chip.erase(edit self, block: u32, limit: Duration) -> Bool {
  require limit > 0us

  done = @blocks[block].erased_for
  spent = min(limit, @timing.erase - done)
  @usage.busy += spent
  if done + spent < @timing.erase {
    @blocks[block] = Block { is_erased: false, erased_for: done + spent }
    return false
  }

  @blocks[block] = Block {}
  @usage.erases += 1
  true
}

fn Chip.begin_read(edit self, page: u32) {
  block = @block_of(page)
  if page >= @end_page(block) { panic("a page was read that isn't programmed") }
  @count_reads(@mode(block), 1)
}

inline fn Chip.count_reads(edit self, mode: Mode, count: Int) {
  @usage.busy += @timing.read(mode) * count
  match mode {
    :fast => @usage.fast_reads += count
    :dense => @usage.dense_reads += count
  }
}

// Takes a block's next pages, and returns the first.
inline fn Chip.begin_program(edit self, block: u32, count: u32) -> u32 {
  if @room(block) < count { panic("a block was programmed that's full or isn't open") }
  page = @end_page(block)
  @blocks[block].programmed += count
  @usage.busy += @timing.program(@mode(block)) * count
  match @mode(block) {
    :fast => @usage.fast_programs += count
    :dense => @usage.dense_programs += count
  }

  page
}
