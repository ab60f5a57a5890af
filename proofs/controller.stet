// The terms that the controller's claims are stated in, and why a write always finds a block.

part of controller

spec fn Controller.is_settled(self) -> Bool { @store.is_settled() and @plan.sectors == 0 }

// That many fast blocks are within the limit once that many sectors hold data, or all of them do.
spec fn Controller.allows(self, fast_blocks: Int, used: Int) -> Bool {
  min(used, @store.contents.size) <= most_allowed(@store.chip.geometry, @fast_share, fast_blocks)
}

spec fn Controller.has_written(
  self,
  before: Controller,
  first: Int,
  count: Int,
  bytes: [u8],
) -> Bool {
  @store.contents
    == with_pieces(before.store.contents, first, count, bytes, @store.chip.geometry.sector_size)
}

// These are just the blocks that the store has open for writes, and each has room.
spec fn are_open(fast: [u32?; 2], dense: u32?, openings: [Opening?]) -> Bool {
  [cold, hot] = fast
  is_open(cold, :fast, openings)
    and is_open(hot, :fast, openings)
    and is_open(dense, :dense, openings)
    and (cold is none or cold != hot)
    and every block, opening in openings {
      opening is none or is_at(cold, block) or is_at(hot, block) or is_at(dense, block)
    }
}

spec fn is_open(open: u32?, mode: Mode, openings: [Opening?]) -> Bool {
  block = open else return true
  block < openings.size
    and openings[block] is some(opening)
    and opening.room >= 1
    and opening.mode == mode
}

// The blocks that the controller lists as open, and those that the store has open.
spec data OpenBlocks { fast: [u32?; 2], dense: u32?, openings: List<Opening?> }

spec fn Controller.open_blocks(self) -> OpenBlocks {
  OpenBlocks { fast: @open_fast, dense: @open_dense, openings: @store.openings() }
}

// A newly opened fast block can be listed for cold or for hot data, if that had none.
proof fn are_open_with(before: OpenBlocks, after: OpenBlocks, temperature: Temperature) {
  (own, other) = (Int(temperature), Int(temperature.other()))

  require are_open(before.fast, before.dense, before.openings)
  require before.fast[own] is none,
    after.fast[other] == before.fast[other],
    after.dense == before.dense
  require after.openings.size == before.openings.size,
    is_open(after.fast[own], :fast, after.openings)
  require after.fast[own] is some(block)
    and before.openings[block] is none
    and after.openings == before.openings.with_item_at(block, after.openings[block])

  claim are_open(after.fast, after.dense, after.openings)
}

// After a write, its block still has room, or else it has been closed and is no longer listed.
proof fn are_open_after(before: OpenBlocks, after: OpenBlocks, block: u32) {
  require are_open(before.fast, before.dense, before.openings)
  require block < before.openings.size, after.openings.size == before.openings.size
  require every other, opening in after.openings {
    other == block or opening == before.openings[other]
  }

  require if after.openings[block] is some(opening) {
    opening.room >= 1
      and before.openings[block]?.mode == opening.mode
      and after.fast == before.fast
      and after.dense == before.dense
  } else {
    [cold, hot] = before.fast
    after.fast == [unless(cold, block), unless(hot, block)]
      and after.dense == unless(before.dense, block)
  }

  claim are_open(after.fast, after.dense, after.openings)
}

spec fn unless(open: u32?, closed: u32) -> u32? {
  if open == closed { none } else { open }
}

// A fold never adds a fast block. A whole new one leaves fewer of them if any were cold, or else
// fewer dense blocks with dead pages if there were two or more.
spec fn Controller.has_folded(self, before: Controller, mode: Mode) -> Bool {
  @store.ledger.fast_blocks <= before.store.ledger.fast_blocks
    and if before.fold is none and @fold is none {
      if mode is :fast {
        before.store.ledger.count_of(:cold) == 0
          or @store.ledger.fast_blocks < before.store.ledger.fast_blocks
      } else {
        @store.foldable(:dense) < max(before.store.foldable(:dense), 2)
      }
    } else {
      true
    }
}

proof fn Controller.fast_blocks_are_closed_or_open(self) {
  ledger = @store.ledger
  (cold, hot) = (@open_fast[Int(Temperature.cold)], @open_fast[Int(Temperature.hot)])
  claim if @fold is none {
    ledger.fast_blocks
      <= ledger.count_of(:cold)
        + ledger.count_of(:hot)
        + Int(cold is not none)
        + Int(hot is not none)
  }

  if @fold is none {
    prove every block, status in ledger.blocks {
      status.role != :open(:fast) or @store.openings()[block] is not none
    }

    count_fast_blocks(ledger.blocks, cold, hot)
  }
}

proof fn count_fast_blocks(blocks: [Status], cold: u32?, hot: u32?) {
  require every at, status in blocks {
    status.role is not :source(_)
      and (status.role != :open(:fast) or is_at(cold, at) or is_at(hot, at))
  }

  decreases blocks.size

  claim blocks.count(status => status.mode() == Mode.fast)
    <= blocks.count(status => status.role == :cold)
      + blocks.count(status => status.role == :hot)
      + Int(cold is some(block) and block < blocks.size)
      + Int(hot is some(block) and block < blocks.size)

  if blocks.size > 0 { count_fast_blocks(blocks[..blocks.size - 1], cold, hot) }
}

spec fn is_at(open: u32?, at: Int) -> Bool { open is some(block) and block == at }

// This is why `working_blocks` is 4. If two blocks are fast and just one is free, the others can't
// all have live pages, with only one of them short of full, since that's more than the capacity.
proof fn Controller.capacity_leaves_a_block(self) {
  require @is_settled(), @fold is none, @open_dense is none

  (ledger, dense_pages) = (@store.ledger, @store.chip.geometry.pages_when_dense())
  claim ledger.fast_blocks > 2 or @store.foldable(:dense) > 1 or ledger.free_blocks() > 1

  prove every block, status in ledger.blocks {
    status.role != :open(:dense) or @store.openings()[block]?.mode == Mode.dense
  }

  count_dense_blocks(ledger.blocks, dense_pages)
  full = ledger.blocks.size - ledger.free_blocks() - ledger.fast_blocks - @store.foldable(:dense)
  prove full * dense_pages + @store.foldable(:dense) <= @store.contents.size
  scaling_keeps_order(ledger.blocks.size - working_blocks, full, dense_pages)
}

proof fn count_dense_blocks(blocks: [Status], dense_pages: Int) {
  require every status in blocks {
    status.role is not :source(_) | :open(:dense) and status.live >= Int(status.role == :dense)
  }

  decreases blocks.size

  short = blocks.count(status => status.is_worth_folding(:dense, dense_pages))
  free =
    blocks.count(status => status.role == :erased) + blocks.count(status => status.role == :stale)
  full = blocks.size - free - blocks.count(status => status.mode() == Mode.fast) - short
  claim blocks.sum(status => status.live) >= full * dense_pages + short

  if blocks.size > 0 { count_dense_blocks(blocks[..blocks.size - 1], dense_pages) }
}
