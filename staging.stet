// The latest writes, whose pages are programmed but aren't in the sector map yet.
//
// A random sector's entry in the map is a cache miss, which takes longer than several whole writes.
// So writes wait here while their entries are fetched, and then go into the map together.

import masks
import ./proofs/lists { last_page }

pub const max_staged = 64

pub type Staging {
  pub readonly size: Int = 0,
  all_sectors: [u32; max_staged] = [0; max_staged],
  all_pages: [u32; max_staged] = [0; max_staged],
} where 0 <= size <= max_staged

pub fn Staging.new() -> Staging { Staging {} }

// These are oldest first, and a sector may be here more than once.
pub fn Staging.sectors(self) -> [u32] { @all_sectors[..@size] }
pub fn Staging.pages(self) -> [u32] { @all_pages[..@size] }

// Adds some sectors in a row, whose pages are in a row too.
pub inline fn Staging.push(edit self, first: u32, first_page: u32, count: u32) {
  require @size + count <= max_staged
  proved require first + count <= 1 << 32 and first_page + count <= 1 << 32

  claim @size == old @size + count
  claim @sectors()[..old @size] == (old self).sectors()
    and @pages()[..old @size] == (old self).pages()
  claim every at in old @size..@size {
    @sectors()[at] == first + at - old @size and @pages()[at] == first_page + at - old @size
  }

  claim every page: u32 {
    @pages().has(page) == ((old self).pages().has(page) or first_page <= page < first_page + count)
  }

  for at in 0..count {
    @all_sectors[@size + at] = first + at
    @all_pages[@size + at] = first_page + at
  }

  @size += count
}

pub fn Staging.clear(edit self) { @size = 0 }

// Whether no later write here is of the same sector.
pub fn Staging.is_latest(self, at: Int) -> Bool { @page_of(@sectors()[at]) == @pages()[at] }

// The page of a sector's latest write here.
pub simd fn Staging.page_of(self, sector: u32) -> u32? {
  claim (result is none) == not @sectors().has(sector)
  claim if result is some(page) { page == last_page(@sectors(), @pages(), sector, 0) }

  if @size == 0 { return none }
  matches = masks.bitmask_x64(at => @all_sectors[at] == sector)
  latest = try last_bit(matches, @size)
  @all_pages[latest]
}

// The highest of a mask's first `count` bits that's set.
inline fn last_bit(mask: u64, count: Int) -> Int? {
  proved require 1 <= count <= 64

  claim if result is some(last) { 0 <= last < count and has_bit(mask, last) }
  claim every at in 0..64 {
    at >= count or at <= (result else -1) or not has_bit(mask, at)
  }

  bits = mask <<% (64 - count)
  if bits == 0 { none } else { count - 1 - bits.leading_zeros() }
}

spec fn has_bit(mask: u64, at: Int) -> Bool { 0 <= at < 64 and (mask >> at) & 1 == 1 }
