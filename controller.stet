// Decides where each sector is written, and when blocks are folded.

import ./chip { Chip, Mode }
import ./config { Config }
import ./fold { Fold }
import ./store { Store }

pub type Controller {
  pub readonly store: Store,
  pub readonly fold: Fold? = none,
  dense_block: u32? = none,
}

pub fn Controller.new(config: Config, capacity: u32) -> Controller {
  Controller { store: Store(Chip(config.geometry, config.timing), capacity) }
}

pub fn Controller.read(edit self, sector: u32, edit bytes: [u8]) { @store.read(sector, edit bytes) }
pub fn Controller.trim(edit self, sector: u32) { @store.trim(sector) }

pub fn Controller.write(edit self, sector: u32, bytes: [u8]) { @write_dense(sector, bytes) }

fn Controller.write_dense(edit self, sector: u32, bytes: [u8]) {
  block = @dense_block else {
    @free_a_block()
    @store.open(:dense)
  }

  @store.write(block, sector, bytes)
  @dense_block = @close_if_full(block)
}

// Returns the block if it's still open.
fn Controller.close_if_full(edit self, block: u32) -> u32? {
  if @store.chip.room(block) > 0 { return block }
  @store.close(block)
  none
}

// The free blocks that writes may take. One is kept back so that a fold can always start. A fold
// that has started already has its block, and gives at least one back when it ends.
fn Controller.spare_blocks(self) -> Int {
  @store.erased_blocks() + @store.stale_blocks() - Int(@fold is none)
}

// Folds until there's a spare block.
//
// This ends because the capacity leaves at least a block's worth of dead pages in the closed blocks
// (see `working_blocks`). A compaction either empties two blocks for the one that it takes, or
// leaves a block with fewer live pages than any had before.
fn Controller.free_a_block(edit self) {
  while @spare_blocks() == 0 { @run_fold(:dense) }
}

// Finishes the fold that's under way, or else does a whole new one.
fn Controller.run_fold(edit self, source_mode: Mode) {
  while not @step_fold(source_mode) {}
}

// Takes one step of the fold that's under way, or of a new one, and returns true if that ended it.
fn Controller.step_fold(edit self, source_mode: Mode) -> Bool {
  if @fold is none { @fold = Fold.start(edit @store, source_mode) }
  edit fold = @fold else panic("a fold has been started")
  is_done = fold.step(edit @store)
  if is_done { @fold = none }
  is_done
}
