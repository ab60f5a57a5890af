// How pages are numbered, and how many of a block's are kept.

part of chip

pub proof fn Chip.pages_of_block(self, block: Int, page: Int) {
  require page >= 0

  about @start_of(block), @home_of(page)

  claim (@home_of(page) == block) == (@start_of(block) <= page < @start_of(block) + @dense_pages)
  claim (@home_of(page) < block) == (page < @start_of(block))
}

pub proof fn Chip.unprogrammed_pages_are_free(self, block: Int) {
  require 0 <= block < @geometry.blocks

  claim @start_of(block) + @dense_pages <= @blank_page
  claim every page in @end_of(block)..@start_of(block) + @dense_pages {
    @home_of(page) == block and not @keeps(page)
  }
}

pub proof fn Chip.kept_page_is_programmed(self, page: u32) {
  require @keeps(page), page != @blank_page

  (block, place) = (@block_of(page), @place_in_block(page))
  claim block < @geometry.blocks and place < @fills()[block].pages
  claim page == @start_of(block) + place and @mode(block) == @fills()[block].mode
}

pub proof fn Chip.kept_pages_are_counted(self, block: Int) {
  require 0 <= block < @geometry.blocks

  claim 0 <= @kept_in(block) <= @fills()[block].pages
  claim (@kept_in(block) == 0)
    == every page in @start_of(block)..@start_of(block) + @dense_pages { not @keeps(page) }

  kept_in_parts(@cells.kept, @start_of(block), @end_of(block), @start_of(block) + @dense_pages)
}

pub spec fn Chip.kept_from(self, first: Int, end: Int) -> Int {
  claim 0 <= result <= max(end - first, 0)

  kept_between(@cells.kept, first, end)
}

pub proof fn Chip.keeps_no_more(self, before: Chip, first: Int, end: Int) {
  require every page in first..end { not @keeps(page) or before.keeps(page) }

  claim @kept_from(first, end) <= before.kept_from(first, end)
}

// A range of a block's pages has as many kept ones as the block, if none is outside it.
pub proof fn Chip.keeps_all_in(self, block: Int, first: Int, end: Int) {
  require every page in @start_of(block)..@start_of(block) + @dense_pages {
    not @keeps(page) or first <= page < end
  }

  require first >= end or (@start_of(block) <= first and end <= @start_of(block) + @dense_pages)

  claim @kept_in(block) == @kept_from(first, end)
}

pub proof fn Chip.keeps_fewer_after(self, pages: [u32], first: Int, middle: Int, end: Int) {
  require first <= middle <= end, pages.all_distinct(page => page)
  require every page in pages { first <= page < middle and @keeps(page) }

  claim pages.size + @kept_from(middle, end) <= @kept_from(first, end)

  kept_among(@cells.kept, pages, first, middle)
}

// The number of kept pages in a range.
spec fn kept_between(kept: [Bool], first: Int, end: Int) -> Int {
  decreases end - first

  claim 0 <= result <= max(end - first, 0)
  claim (result == 0) == every page in first..end { kept.get(page) != true }

  if end <= first {
    0
  } else {
    kept_between(kept, first, end - 1) + Int(kept.get(end - 1) == true)
  }
}

proof fn kept_in_parts(kept: [Bool], first: Int, middle: Int, end: Int) {
  require first <= middle <= end

  claim kept_between(kept, first, end)
    == kept_between(kept, first, middle) + kept_between(kept, middle, end)
}

proof fn kept_among(kept: [Bool], pages: [u32], first: Int, end: Int) {
  require pages.all_distinct(page => page)
  require every page in pages { first <= page < end and kept.get(page) == true }
  decreases pages.size

  claim pages.size <= kept_between(kept, first, end)

  if pages.last() is some(last) {
    kept_among(kept.with_item_at(last, false), pages[..pages.size - 1], first, end)
  }
}

proof fn kept_after_change(kept: [Bool], page: Int, is_kept: Bool, first: Int, end: Int) {
  require 0 <= page < kept.size

  claim kept_between(kept.with_item_at(page, is_kept), first, end)
    == kept_between(kept, first, end)
      + if first <= page < end { Int(is_kept) - Int(kept[page]) } else { 0 }
}

proof fn kept_after_move(kept: [Bool], from: Int, to: Int, first: Int, end: Int) {
  require 0 <= from < kept.size, 0 <= to < kept.size, not kept[to]

  moved = Int(kept[from])
  claim kept_between(kept.with_item_at(from, false).with_item_at(to, kept[from]), first, end)
    == kept_between(kept, first, end)
      + (if first <= to < end { moved } else { 0 })
      - if first <= from < end { moved } else { 0 }
}

proof fn kept_after_write(kept: [Bool], start: Int, count: Int, first: Int, end: Int) {
  require 0 <= start, 0 <= count, start + count <= kept.size, first <= end
  require every page in start..start + count { not kept[page] }
  decreases count

  claim kept_between(with_range(kept, start, count, true), first, end)
    == kept_between(kept, first, end) + max(min(end, start + count) - max(first, start), 0)

  if count > 0 {
    kept_after_write(kept, start, count - 1, first, end)
    kept_after_change(with_range(kept, start, count - 1, true), start + count - 1, true, first, end)
  }
}

proof fn kept_after_discard(before: [Bool], after: [Bool], pages: [u32], size: Int, block: Int) {
  require size > 0,
    after.size == before.size,
    before.size <= 1 << 32,
    pages.all_distinct(page => page)
  require every page in pages { page < before.size and before[page] }
  require every page, is_kept in after { is_kept == (before[page] and not pages.has(u32(page))) }
  decreases pages.size

  (first, end) = (block * size, block * size + size)
  claim kept_between(after, first, end)
    == kept_between(before, first, end) - pages.count(page => page / size == block)

  if pages.last() is some(last) {
    kept_after_discard(before, after.with_item_at(last, true), pages[..pages.size - 1], size, block)
    kept_after_change(after, last, true, first, end)
  }
}
