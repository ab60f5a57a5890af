// Keeps track of what each block is being used for, and of how many live pages it has.
//
// A block is erased, then opened and written, and then closed. Once no sector's newest data is in
// it, it's stale and waits to be erased. It's in no queue or ranking while it's open or a fold is
// reading it.

import ./census { Census }
import ./chip { Mode }
import ./queues { Queues }

// Free blocks are used in the order that they were freed, which spreads their wear.
const erased_queue: u32 = 0
const stale_queue: u32 = 1

// Closed fast blocks, in the order that they should be folded.
const cold_queue: u32 = 2

// Closed fast blocks whose data is likely to be overwritten, oldest first. Folds don't take these.
const hot_queue: u32 = 3

const queue_count: u32 = 4

pub type Ledger {
  // The number of blocks that are open, closed or being folded in the fast mode.
  pub readonly fast_blocks: Int = 0,
  pub readonly census: Census,
  queues: Queues,
}
  claim @census.is_valid()

pub fn Ledger.new(blocks: u32) -> Ledger {
  var queues = Queues(blocks, queue_count)
  for block in 0..blocks { queues.push_back(erased_queue, block) }
  Ledger { census: Census(blocks), queues }
}

pub fn Ledger.erased_blocks(self) -> Int { @queues.size_of(erased_queue) }
pub fn Ledger.stale_blocks(self) -> Int { @queues.size_of(stale_queue) }
pub fn Ledger.cold_blocks(self) -> Int { @queues.size_of(cold_queue) }
pub fn Ledger.hot_blocks(self) -> Int { @queues.size_of(hot_queue) }
pub fn Ledger.oldest_hot_block(self) -> u32? { @queues.first(hot_queue) }

pub fn Ledger.next_to_erase(self) -> u32 {
  block = @queues.first(stale_queue) else panic("there's no stale block to erase")
  if @census.live(block) > 0 { panic("a block with live data was about to be erased") }
  block
}

pub fn Ledger.mark_erased(edit self, block: u32) {
  @queues.remove(block)
  @queues.push_back(erased_queue, block)
}

pub fn Ledger.open(edit self, mode: Mode) -> u32 {
  block = @queues.pop(erased_queue) else panic("there's no erased block to open")
  if mode is :fast { @fast_blocks += 1 }
  block
}

// Puts a block that was open in line to be folded.
pub fn Ledger.close(edit self, block: u32, mode: Mode) {
  if @census.live(block) == 0 { return @release(block, mode) }
  @census.rank(block, mode)
  if mode is :fast { @queues.push_back(cold_queue, block) }
}

// Closes a fast block that has live pages, and keeps it from being folded until it's cooled.
pub fn Ledger.close_as_hot(edit self, block: u32) {
  @census.rank(block, :fast)
  @queues.push_back(hot_queue, block)
}

// Puts the oldest hot block in line to be folded.
pub fn Ledger.cool_oldest(edit self) {
  block = @queues.pop(hot_queue) else panic("there's no hot block to cool")
  @queues.push_back(cold_queue, block)
}

// Takes the next block to fold out of its queue: the oldest fast one, or the dense one with the
// fewest live pages. A dense block that's all live is never taken, since moving it gains nothing.
pub fn Ledger.take_source(edit self, mode: Mode, dense_pages: Int) -> u32? {
  block = try if mode is :fast { @queues.pop(cold_queue) } else { @census.emptiest(:dense) }
  if mode is :dense and @census.live(block) >= dense_pages { return none }
  @census.unrank(block)
  block
}

// Gives back a block that a fold has finished with. If it still has live pages, it keeps its turn.
pub fn Ledger.return_source(edit self, block: u32, mode: Mode) {
  if mode is :fast and @census.live(block) > 0 {
    @census.rank(block, :fast)
    @queues.push_front(cold_queue, block)
  } else {
    @close(block, mode)
  }
}

pub inline fn Ledger.gain(edit self, block: u32, pages: u32) { @census.gain(block, pages) }

// Counts some of a fold's source's live pages as its target's.
pub fn Ledger.move_pages(edit self, source: u32, target: u32, pages: u32) {
  @census.gain(target, pages)
  _ = @census.lose(source, pages)
}

// Frees a closed block if that was its last live page.
pub inline fn Ledger.lose_page(edit self, block: u32) {
  if not @census.lose(block, 1) { return }
  @census.unrank(block)
  is_fast = @queues.queue_of(block) is not none
  if is_fast { @queues.remove(block) }
  @release(block, if is_fast { :fast } else { :dense })
}

fn Ledger.release(edit self, block: u32, mode: Mode) {
  if mode is :fast { @fast_blocks -= 1 }
  @queues.push_back(stale_queue, block)
}
