// The terms that the store's claims are stated in.

part of store

// The ledger's view of each block matches the chip's, and counts just the pages that are kept.
spec fn agree(chip: Chip, ledger: Ledger) -> Bool {
  ledger.blocks.size == chip.geometry.blocks and every block, status in ledger.blocks {
    fill = chip.fills()[block]
    status.live == chip.kept_in(block)
      and (status.role != :erased or fill.is_erased)
      and if status.mode() is some(mode) {
        fill.mode == mode and fill.pages + fill.room == mode.bits * chip.geometry.fast_pages
      } else {
        true
      }
  }
}

// The page that a sector was last written or moved to, which is the blank one if it has no data.
pub spec fn Store.newest_page(self, sector: Int) -> u32 {
  require 0 <= sector < @map.entries().size

  last_page(@staging.sectors(), @staging.pages(), sector, @map.entries()[sector])
}

spec fn Store.is_target(self, block: Int) -> Bool {
  @folding is some(folding) and folding.target == block
}

spec fn openings_of(chip: Chip, ledger: Ledger, folding: Folding?) -> [Opening?] {
  require ledger.blocks.size == chip.geometry.blocks

  claim result.size == ledger.blocks.size

  range_list(0, ledger.blocks.size).map(block => {
    is_target = folding is some(under_way) and under_way.target == block
    if ledger.blocks[block].role is :open(mode) and not is_target {
      some(Opening { mode, room: chip.fills()[block].room })
    } else {
      none
    }
  })
}

// The fold that's under way. It means nothing if there's none.
pub spec fn Store.fold(self) -> Folding {
  @folding else Folding { mode: :fast, target: 0, first_copy: 0 }
}

// A fold's blocks are its own, so none of them can be written to, freed or erased.
spec fn Folding.has_blocks(self, chip: Chip, ledger: Ledger) -> Bool {
  ledger.blocks.size == chip.geometry.blocks
    and ledger.has(@target, :open(:dense))
    and @sources.all_distinct(source => source)
    and (every source in @sources { ledger.has(source, :source(@mode)) })
    and (every block, status in ledger.blocks {
      status.role is not :source(_) or @sources.has(u32(block))
    })
    and (@next_page >= @end_page
      or (@sources.last() is some(last)
        and chip.start_of(last) <= @next_page
        and @end_page <= chip.end_of(last)))
    and @first_copy + @originals.size == chip.end_of(@target)
    and ledger.blocks[@target].live <= @first_copy - chip.start_of(@target)
}

// Each live page of a source has a true copy, or hasn't been looked at yet.
spec fn Folding.has_copies(self, chip: Chip, ledger: Ledger) -> Bool {
  @originals.all_distinct(page => page)
    and (every at, page in @originals {
      ledger.has(chip.home_of(page), :source(@mode))
        and not @next_page <= page < @end_page
        and not chip.keeps(@first_copy + at)
        and (not chip.keeps(page) or chip.is_copy(@first_copy + at, page))
    })
    and every page: u32 {
      if chip.keeps(page) and ledger.has(chip.home_of(page), :source(@mode)) {
        @originals.has(page) or @next_page <= page < @end_page
      }
    }
}

// The fold, once its first few copies have taken over.
pub spec fn Folding.without_first(self, count: Int) -> Folding {
  require 0 <= count <= @originals.size

  Folding { ..self, originals: @originals[count..], first_copy: @first_copy + count }
}

// The fold, once it has taken another block and has yet to look at any of its pages.
spec fn Folding.with_source(self, chip: Chip, source: u32) -> Folding {
  require source < chip.geometry.blocks

  Folding {
    ..self,
    sources: @sources + [source],
    next_page: chip.start_of(source),
    end_page: chip.end_of(source),
  }
}

// Whichever line a closed block waited in, taking it leaves the fold sound and the openings alone.
proof fn Store.gains_a_source(self, ledger: Ledger, source: u32) {
  fold = @fold()

  require @is_settled(), @folding is not none, fold.next_page >= fold.end_page
  require source < @ledger.blocks.size,
    @ledger.blocks[source].is_closed(),
    @ledger.blocks[source].mode() == fold.mode
  require ledger.blocks == @ledger.with_role(source, :source(fold.mode))

  after = fold.with_source(@chip, source)
  claim agree(@chip, ledger) and after.has_blocks(@chip, ledger) and after.has_copies(@chip, ledger)
  claim openings_of(@chip, ledger, after) == @openings()
  claim ledger.fast_blocks == @ledger.fast_blocks and ledger.free_blocks() == @ledger.free_blocks()

  // All of its live pages are left to copy.
  claim @chip.kept_from(after.next_page, after.end_page) == @ledger.blocks[source].live
  claim 0 < @ledger.blocks[source].live <= @chip.fills()[source].pages
  claim @chip.fills()[source].pages <= fold.mode.bits * @chip.geometry.fast_pages

  @chip.unprogrammed_pages_are_free(source)
  @chip.kept_pages_are_counted(source)
  @chip.keeps_all_in(source, @chip.start_of(source), @chip.end_of(source))
}

// When a fold's first copies take over, the others are as true and as live as they were.
proof fn Folding.keeps_other_copies(
  self,
  old_chip: Chip,
  chip: Chip,
  old_ledger: Ledger,
  ledger: Ledger,
  source: Int,
  moved: [u32],
) {
  require @has_copies(old_chip, old_ledger), ledger.has_roles_of(old_ledger)
  require chip.geometry == old_chip.geometry, moved.is_prefix_of(@originals)
  require 0 <= @first_copy, @first_copy + @originals.size <= chip.blank_page
  require every page in @first_copy..@first_copy + @originals.size {
    not ledger.has(chip.home_of(page), :source(@mode))
  }

  require chip.has_handed_over(old_chip, source, moved, @target, @first_copy)

  rest = @without_first(moved.size)
  claim rest.has_copies(chip, ledger)
  claim every page in rest.originals { chip.keeps(page) == old_chip.keeps(page) }

  prove every at, page in rest.originals {
    not chip.keeps(page) or chip.is_copy(rest.first_copy + at, page)
  }
}

// A block's next pages have been programmed, and some others may have been retired.
spec fn has_programmed(
  old_chip: Chip,
  old_ledger: Ledger,
  chip: Chip,
  ledger: Ledger,
  block: Int,
  count: Int,
) -> Bool {
  count >= 0
    and old_chip.has_room(block, count)
    and chip.geometry == old_chip.geometry
    and chip.fills() == old_chip.fills_after(block, count)
    and (every page in 0..=chip.blank_page {
      0 <= page - old_chip.end_of(block) < count
        or (chip.memory().entry_of(page) == old_chip.memory().entry_of(page)
          and (not chip.keeps(page)
            or (old_chip.keeps(page) and chip.bytes_of(page) == old_chip.bytes_of(page))))
    })
    and ledger.has_busy_blocks_of(old_ledger)
    and every other, status in old_ledger.blocks {
      other == block or ledger.blocks[other].live <= status.live
    }
}

// A write to another block adds nothing for the fold to copy, and spoils none of its copies.
proof fn Folding.outlasts_a_write(
  self,
  old_chip: Chip,
  old_ledger: Ledger,
  chip: Chip,
  ledger: Ledger,
  block: Int,
  count: Int,
) {
  require @has_blocks(old_chip, old_ledger), @has_copies(old_chip, old_ledger)
  require has_programmed(old_chip, old_ledger, chip, ledger, block, count)
  require block != @target, old_ledger.blocks[block].role is :open(_)

  claim @has_blocks(chip, ledger) and @has_copies(chip, ledger)
  claim chip.kept_from(@next_page, @end_page) <= old_chip.kept_from(@next_page, @end_page)

  old_chip.unprogrammed_pages_are_free(block)
  @keeps_to_its_blocks(old_chip, old_ledger)
  prove @has_blocks(chip, ledger)
  chip.keeps_no_more(old_chip, @next_page, @end_page)
}

// A fold's copies are in its target, and the pages that it has yet to look at are in a source.
proof fn Folding.keeps_to_its_blocks(self, chip: Chip, ledger: Ledger) {
  require @has_blocks(chip, ledger)

  claim 0 <= @first_copy and @first_copy + @originals.size <= chip.blank_page
  claim every page in @first_copy..@first_copy + @originals.size { chip.home_of(page) == @target }
  claim every page in @next_page..@end_page {
    0 <= page < chip.blank_page and ledger.has(chip.home_of(page), :source(@mode))
  }
}

// A write spoils no fold, and changes only its own block's opening.
proof fn Store.outlasts_a_write(self, chip: Chip, ledger: Ledger, block: Int, count: Int) {
  require @has_room(block, count), has_programmed(@chip, @ledger, chip, ledger, block, count)

  claim if @folding is some(folding) {
    folding.has_blocks(chip, ledger) and folding.has_copies(chip, ledger)
  }

  claim chip.kept_from(@fold().next_page, @fold().end_page) <= @left_to_copy()
  claim @openings()[block] is some(opening)
    and openings_of(chip, ledger, @folding)
      == @openings().with_item_at(block, some(Opening { ..opening, room: opening.room - count }))

  if @folding is some(folding) {
    folding.outlasts_a_write(@chip, @ledger, chip, ledger, block, count)
  }
}

// A write doesn't touch the page that any sector had.
proof fn Store.keeps_old_data(self, chip: Chip, ledger: Ledger, block: Int, count: Int) {
  require has_programmed(@chip, @ledger, chip, ledger, block, count)

  claim every sector, bytes in @contents {
    page = @newest_page(sector)
    @chip.keeps(page) and (not chip.keeps(page) or chip.bytes_of(page) == bytes)
  } by {
    @newest_page_is_kept(sector)
    @chip.unprogrammed_pages_are_free(block)
  }
}

// Once the map has a write's pages, each sector's page has its data.
proof fn Store.holds_new_data(
  self,
  chip: Chip,
  ledger: Ledger,
  map: SectorMap,
  block: Int,
  first: Int,
  count: Int,
  bytes: [u8],
) {
  require @is_settled(), 0 <= first <= first + count <= @contents.size
  require has_programmed(@chip, @ledger, chip, ledger, block, count)

  (start, size) = (@chip.end_of(block), @chip.geometry.sector_size)

  require every page in start..start + count {
    chip.bytes_of(page) == piece(bytes, page - start, size)
  }

  require every page: u32 {
    chip.keeps(page) or not @chip.keeps(page) or @map.entries()[first..first + count].has(page)
  }

  require map.entries().size == @contents.size
  require every sector, page in map.entries() {
    page
      == if first <= sector < first + count {
        start + sector - first
      } else {
        @map.entries()[sector]
      }
  }

  claim every sector, data in with_pieces(@contents, first, count, bytes, size) {
    chip.bytes_of(map.entries()[sector]) == data
  } by {
    if not first <= sector < first + count {
      @keeps_old_data(chip, ledger, block, count)
      prove map.entries()[sector] == @newest_page(sector) and chip.keeps(@newest_page(sector))
    }
  }
}

pub proof fn Store.room_is_the_chips(self, block: u32) {
  require block < @chip.geometry.blocks

  claim if @openings()[block] is some(opening) { opening.room == @chip.room(block) }
}

// An opening's room is in pages that hold nothing.
proof fn Store.room_is_unused(self, block: Int, count: Int) {
  require @has_room(block, count)

  claim @chip.has_room(block, count)
    and @ledger.blocks[block].role is :open(_)
    and not @is_target(block)
  claim @chip.end_of(block) + count <= @chip.blank_page
  claim every page in @chip.end_of(block)..@chip.end_of(block) + count {
    @chip.home_of(page) == block and not @chip.keeps(page) and not @map.is_live(page)
  }

  @chip.unprogrammed_pages_are_free(block)
}

proof fn Store.newest_page_is_kept(self, sector: Int) {
  require 0 <= sector < @contents.size

  claim @chip.keeps(@newest_page(sector))
}

// Once a fold has copied the live pages up to `next_page`, it has a true copy of each. That changes
// no sector and no opening.
proof fn Store.outlasts_copying(self, chip: Chip, originals: [u32], next_page: Int) {
  fold = @fold()

  require @is_settled(), @folding is not none, fold.next_page < next_page <= fold.end_page
  require has_copied(@chip, chip, originals, fold.target)
  require every page: u32 {
    originals.has(page) == (fold.next_page <= page < next_page and @map.is_live(page))
  }

  after = Folding { ..fold, next_page, originals: fold.originals + originals }
  claim after.has_blocks(chip, @ledger) and after.has_copies(chip, @ledger)
  claim openings_of(chip, @ledger, after) == @openings()
  claim every sector, bytes in @contents { chip.bytes_of(@newest_page(sector)) == bytes }

  // The copies land on pages that held no sector's data.
  @chip.unprogrammed_pages_are_free(fold.target)
  fold.keeps_to_its_blocks(@chip, @ledger)
  fold.gains_copies(@chip, chip, @ledger, originals, next_page)
}

// A block's next pages have been programmed with copies of some others, and aren't kept yet.
spec fn has_copied(old_chip: Chip, chip: Chip, originals: [u32], target: Int) -> Bool {
  old_chip.has_room(target, originals.size)
    and originals.all_distinct(page => page)
    and chip.geometry == old_chip.geometry
    and chip.fills() == old_chip.fills_after(target, originals.size)
    and (every at, original in originals { chip.is_copy(old_chip.end_of(target) + at, original) })
    and chip.memory().differs_within(old_chip.memory(), old_chip.end_of(target), originals.size)
    and chip.memory().kept == old_chip.memory().kept
}

proof fn Folding.gains_copies(
  self,
  old_chip: Chip,
  chip: Chip,
  ledger: Ledger,
  originals: [u32],
  next_page: Int,
) {
  require @has_blocks(old_chip, ledger), @has_copies(old_chip, ledger)
  require @next_page < next_page <= @end_page, has_copied(old_chip, chip, originals, @target)
  require every page: u32 {
    originals.has(page) == (@next_page <= page < next_page and old_chip.keeps(page))
  }

  after = Folding { ..self, next_page, originals: @originals + originals }
  claim after.has_blocks(chip, ledger) and after.has_copies(chip, ledger)

  old_chip.unprogrammed_pages_are_free(@target)
  prove every page in originals {
    originals.has(page) and ledger.has(chip.home_of(page), :source(@mode))
  }

  prove after.originals.all_distinct(page => page)
}

// When the chip and the map switch to the same copies, they still agree, and no sector changes.
proof fn Store.outlasts_a_switch(self, chip: Chip, map: SectorMap, source: Int, originals: [u32]) {
  (target, first_copy) = (@fold().target, @fold().first_copy)

  require @is_settled(), @folding is not none, originals.is_prefix_of(@fold().originals)
  require chip.has_handed_over(@chip, source, originals, target, first_copy)
  require map.has_relocated(@map, originals, first_copy)

  claim every page in 0..@chip.blank_page { chip.keeps(page) == map.is_live(page) } by {
    if originals.get(page - first_copy) is some(original) {
      prove chip.keeps(page) == @chip.keeps(original)
        and map.is_live(page) == @map.is_live(original)
    }
  }

  claim every sector, bytes in @contents { chip.bytes_of(map.entries()[sector]) == bytes }
}

// The rest of the fold is then as it was, and so are the openings.
proof fn Store.fold_outlasts_a_switch(
  self,
  chip: Chip,
  ledger: Ledger,
  source: Int,
  originals: [u32],
) {
  fold = @fold()

  require @folding is not none, originals.is_prefix_of(fold.originals)
  require chip.geometry == @chip.geometry, chip.fills() == @chip.fills()
  require chip.has_handed_over(@chip, source, originals, fold.target, fold.first_copy)
  require ledger.has_roles_of(@ledger)
  require ledger.blocks[fold.target].live <= @ledger.blocks[fold.target].live + originals.size

  rest = fold.without_first(originals.size)
  claim rest.has_blocks(chip, ledger) and rest.has_copies(chip, ledger)
  claim every page in rest.originals { chip.keeps(page) == @chip.keeps(page) }
  claim chip.kept_from(fold.next_page, fold.end_page) <= @left_to_copy()
  claim openings_of(chip, ledger, rest) == @openings()

  fold.keeps_to_its_blocks(@chip, @ledger)
  chip.keeps_no_more(@chip, fold.next_page, fold.end_page)
  fold.keeps_other_copies(@chip, chip, @ledger, ledger, source, originals)
}

// Nothing that the fold has copied has been overwritten or trimmed since.
pub spec fn Store.has_lost_no_copy(self) -> Bool {
  @folding is some(folding)
    and folding.originals.all(page => @chip.keeps(page))
    and @ledger.blocks[folding.target].live == folding.first_copy - @chip.start_of(folding.target)
}

// The number of blocks that a fold could take.
pub spec fn Store.foldable(self, mode: Mode) -> Int {
  @ledger.blocks.count(status => status.is_worth_folding(mode, @chip.geometry.pages_when_dense()))
}

pub spec fn Store.has_sources_of(self, before: Store) -> Bool {
  @foldable(:fast) == before.foldable(:fast) and @foldable(:dense) == before.foldable(:dense)
}

pub spec fn Store.has_dense_blocks_of(self, before: Store) -> Bool {
  @ledger.count_of(:dense) == before.ledger.count_of(:dense)
    and @ledger.fewest_dense() <= before.ledger.fewest_dense()
}

// Each fast block that has gone is free.
pub spec fn Store.has_freed_lost_blocks(self, before: Store) -> Bool {
  @ledger.fast_blocks + @ledger.free_blocks()
    >= before.ledger.fast_blocks + before.ledger.free_blocks()
}

pub spec fn Store.has_counts_of(self, before: Store) -> Bool {
  @ledger.fast_blocks == before.ledger.fast_blocks
    and @ledger.free_blocks() == before.ledger.free_blocks()
}

// The live pages of the fold's last source that it hasn't looked at yet.
pub spec fn Store.left_to_copy(self) -> Int { @chip.kept_from(@fold().next_page, @fold().end_page) }

// A block has been freed, or else freeing one takes no more copying than it did.
pub spec fn Store.is_no_worse(self, before: Store) -> Bool {
  @ledger.is_no_worse(before.ledger)
    and @ledger.fast_blocks <= before.ledger.fast_blocks
    and @left_to_copy() <= before.left_to_copy()
}

// The microseconds that the chip has spent since then.
pub spec fn Store.time_since(self, before: Store) -> Int { @chip.clock() - before.chip.clock() }

// Each of some pages is kept and is there once, or is the blank one.
spec fn may_retire(chip: Chip, pages: [u32]) -> Bool {
  are_distinct(pages, chip.blank_page) and pages.all(page => chip.keeps(page))
}

// Some pages are no longer kept or counted, and the closed blocks that this emptied are free.
spec fn has_retired(
  old_chip: Chip,
  old_ledger: Ledger,
  chip: Chip,
  ledger: Ledger,
  pages: [u32],
  count: Int,
) -> Bool {
  agree(chip, ledger)
    and count == pages.count(page => page != chip.blank_page)
    and ledger.has_lost(old_ledger, count)
    and chip.memory().has_bytes_of(old_chip.memory())
    and every page: u32 {
      chip.keeps(page)
        == (page == chip.blank_page or (old_chip.keeps(page) and not pages.has(page)))
    }
}

pub proof fn Store.pages_are_not_shared(self, one: Int, other: Int) {
  require 0 <= one < other < @contents.size

  about @newest_page(one), @newest_page(other)

  claim @newest_page(one) == @chip.blank_page or @newest_page(one) != @newest_page(other)
}
