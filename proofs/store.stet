// The terms that the store's claims are stated in.

part of store

// The ledger's view of each block matches the chip's, and counts just the pages that are kept.
spec fn agree(chip: Chip, ledger: Ledger) -> Bool {
  ledger.blocks.size == chip.geometry.blocks and every block, status in ledger.blocks {
    fill = chip.fills()[block]
    status.live == chip.kept_in(block)
      and (status.role != :erased or fill.is_erased)
      and if status.mode() is some(mode) {
        fill.mode == mode and fill.pages + fill.room == mode.bits * chip.geometry.fast_pages
      } else {
        true
      }
  }
}

// The page that a sector was last written or moved to, which is the blank one if it has no data.
pub spec fn Store.newest_page(self, sector: Int) -> u32 {
  require 0 <= sector < @map.entries().size

  last_page(@staging.sectors(), @staging.pages(), sector, @map.entries()[sector])
}

spec fn Store.is_target(self, block: Int) -> Bool {
  @folding is some(folding) and folding.target == block
}

// The fold that's under way. It means nothing if there's none.
pub spec fn Store.fold(self) -> Folding {
  @folding else Folding { mode: :fast, target: 0, first_copy: 0 }
}

// A fold's blocks are its own, so none of them can be written to, freed or erased.
spec fn Folding.has_blocks(self, chip: Chip, ledger: Ledger) -> Bool {
  ledger.blocks.size == chip.geometry.blocks
    and ledger.has(@target, :open(:dense))
    and @sources.all_distinct(source => source)
    and (every source in @sources { ledger.has(source, :source(@mode)) })
    and (every block, status in ledger.blocks {
      status.role is not :source(_) or @sources.has(u32(block))
    })
    and (@next_page >= @end_page
      or (@sources.last() is some(last)
        and chip.start_of(last) <= @next_page
        and @end_page <= chip.end_of(last)))
    and @first_copy + @originals.size == chip.end_of(@target)
    and ledger.blocks[@target].live <= @first_copy - chip.start_of(@target)
}

// Each live page of a source has a true copy, or hasn't been looked at yet.
spec fn Folding.has_copies(self, chip: Chip, ledger: Ledger) -> Bool {
  @originals.all_distinct(page => page)
    and (every at, page in @originals {
      ledger.has(chip.home_of(page), :source(@mode))
        and not @next_page <= page < @end_page
        and not chip.keeps(@first_copy + at)
        and (not chip.keeps(page) or chip.is_copy(@first_copy + at, page))
    })
    and every page: u32 {
      if chip.keeps(page) and ledger.has(chip.home_of(page), :source(@mode)) {
        @originals.has(page) or @next_page <= page < @end_page
      }
    }
}

// The fold, once its first few copies have taken over.
pub spec fn Folding.without_first(self, count: Int) -> Folding {
  require 0 <= count <= @originals.size

  Folding { ..self, originals: @originals[count..], first_copy: @first_copy + count }
}

// When a fold's first copies take over, the others are as true and as live as they were.
proof fn Folding.keeps_other_copies(
  self,
  old_chip: Chip,
  chip: Chip,
  old_ledger: Ledger,
  ledger: Ledger,
  source: Int,
  moved: [u32],
) {
  require @has_copies(old_chip, old_ledger), ledger.has_roles_of(old_ledger)
  require chip.geometry == old_chip.geometry, moved.is_prefix_of(@originals)
  require 0 <= @first_copy, @first_copy + @originals.size <= chip.blank_page
  require every page in @first_copy..@first_copy + @originals.size {
    not ledger.has(chip.home_of(page), :source(@mode))
  }

  require chip.has_handed_over(old_chip, source, moved, @target, @first_copy)

  rest = @without_first(moved.size)
  claim rest.has_copies(chip, ledger)
  claim every page in rest.originals { chip.keeps(page) == old_chip.keeps(page) }

  prove every at, page in rest.originals {
    not chip.keeps(page) or chip.is_copy(rest.first_copy + at, page)
  }
}

// Nothing that the fold has copied has been overwritten or trimmed since.
pub spec fn Store.has_lost_no_copy(self) -> Bool {
  @folding is some(folding)
    and folding.originals.all(page => @chip.keeps(page))
    and @ledger.blocks[folding.target].live == folding.first_copy - @chip.start_of(folding.target)
}

// The number of blocks that a fold could take.
pub spec fn Store.foldable(self, mode: Mode) -> Int {
  @ledger.blocks.count(status => status.is_worth_folding(mode, 3 * @chip.geometry.fast_pages))
}

pub spec fn Store.has_sources_of(self, before: Store) -> Bool {
  @foldable(:fast) == before.foldable(:fast) and @foldable(:dense) == before.foldable(:dense)
}

pub spec fn Store.has_dense_blocks_of(self, before: Store) -> Bool {
  @ledger.count_of(:dense) == before.ledger.count_of(:dense)
    and @ledger.fewest_dense() <= before.ledger.fewest_dense()
}

// Each fast block that has gone is free.
pub spec fn Store.has_freed_lost_blocks(self, before: Store) -> Bool {
  @ledger.fast_blocks + @ledger.free_blocks()
    >= before.ledger.fast_blocks + before.ledger.free_blocks()
}

pub spec fn Store.has_counts_of(self, before: Store) -> Bool {
  @ledger.fast_blocks == before.ledger.fast_blocks
    and @ledger.free_blocks() == before.ledger.free_blocks()
}

// The live pages of the fold's last source that it hasn't looked at yet.
pub spec fn Store.left_to_copy(self) -> Int { @chip.kept_from(@fold().next_page, @fold().end_page) }

// A block has been freed, or else freeing one takes no more copying than it did.
pub spec fn Store.is_no_worse(self, before: Store) -> Bool {
  @ledger.is_no_worse(before.ledger)
    and @ledger.fast_blocks <= before.ledger.fast_blocks
    and @left_to_copy() <= before.left_to_copy()
}

// The microseconds that the chip has spent since then.
pub spec fn Store.time_since(self, before: Store) -> Int { @chip.clock() - before.chip.clock() }

// Each of some pages is kept and is there once, or is the blank one.
spec fn may_retire(chip: Chip, pages: [u32]) -> Bool {
  are_distinct(pages, chip.blank_page) and pages.all(page => chip.keeps(page))
}

// Some pages are no longer kept or counted, and the closed blocks that this emptied are free.
spec fn has_retired(
  old_chip: Chip,
  old_ledger: Ledger,
  chip: Chip,
  ledger: Ledger,
  pages: [u32],
  count: Int,
) -> Bool {
  agree(chip, ledger)
    and count == pages.count(page => page != chip.blank_page)
    and ledger.has_lost(old_ledger, count)
    and chip.memory().has_bytes_of(old_chip.memory())
    and every page: u32 {
      chip.keeps(page)
        == (page == chip.blank_page or (old_chip.keeps(page) and not pages.has(page)))
    }
}

pub proof fn Store.pages_are_not_shared(self, one: Int, other: Int) {
  require 0 <= one < other < @contents.size

  about @newest_page(one), @newest_page(other)

  claim @newest_page(one) == @chip.blank_page or @newest_page(one) != @newest_page(other)
}
