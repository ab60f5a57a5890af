// Keeps track of what each block is being used for, and of how many live pages it has.
//
// A block is erased, then opened and written, and then closed. Once no sector's newest data is in
// it, it's stale and waits to be erased. It's in no queue or ranking while it's open or a fold is
// reading it.

part proofs/ledger

import ./census { Census }
import ./chip { Mode }
import ./queues { Queues, no_queue }

// Free blocks are used in the order that they were freed, which spreads their wear.
const erased_queue: u32 = 0
const stale_queue: u32 = 1

// Closed fast blocks, in the order that they should be folded.
const cold_queue: u32 = 2

// Closed fast blocks whose data is likely to be overwritten, oldest first. controller/hot.stet says
// when one is folded.
const hot_queue: u32 = 3

const queue_count: u32 = 4

// The lines in which closed blocks wait for a fold to take them.
pub table Line | mode: Mode {
  cold         | :fast
  hot          | :fast
  dense        | :dense
}

// A `source` is being read by a fold. A closed block is `cold` or `hot` if it's fast.
pub spec type Role = erased | stale | open(Mode) | cold | hot | dense | source(Mode)

pub spec data Status { role: Role, live: Int }

// A free block has no mode.
pub spec fn Status.mode(self) -> Mode? {
  match @role {
    :erased | :stale => none
    :open(mode) | :source(mode) => mode
    :cold | :hot => Mode.fast
    :dense => Mode.dense
  }
}

pub spec fn Status.is_closed(self) -> Bool { @role is :cold | :hot | :dense }

pub spec fn Status.closed(self) -> Status {
  Status {
    ..self,
    role: if @live == 0 {
      Role.stale
    } else if @mode() == Mode.fast {
      Role.cold
    } else {
      Role.dense
    },
  }
}

spec fn Status.queue(self) -> u32 {
  match @role {
    :erased => erased_queue
    :stale => stale_queue
    :cold => cold_queue
    :hot => hot_queue
    else => no_queue
  }
}

pub type Ledger {
  // The number of blocks that are open, closed or being folded in the fast mode.
  pub readonly fast_blocks: Int = 0,
  pub readonly census: Census,
  queues: Queues,
  // Where a fold's latest source came from. That's the only one that it can leave with live pages.
  source_line: Line = :cold,
  // What the other fields say of each block.
  pub readonly blocks: ProofOnly<List<Status>>,
}
  claim @census.is_valid() and @queues.queue_count() == queue_count
  claim @census.entries().size == @blocks.size and @queues.block_count == @blocks.size
  claim every block, status in @blocks {
    @queues.seats()[block] == status.queue()
      and @census.entries()[block].live == status.live
      and @census.entries()[block].ranked_as
        == if status.is_closed() { status.mode() } else { none }
  }
  // The count of fast blocks is right.
  claim @fast_blocks == @blocks.count(status => status.mode() == Mode.fast)
  // A free block has no live pages, and a closed block that has none is freed.
  claim every status in @blocks {
    status.live >= 0
      and if status.mode() is none {
        status.live == 0
      } else {
        status.live > 0 or not status.is_closed()
      }
  }

pub spec fn Ledger.count_of(self, role: Role) -> Int {
  @blocks.count(status => status.role == role)
}

pub spec fn Ledger.free_blocks(self) -> Int { @count_of(:erased) + @count_of(:stale) }
pub spec fn Ledger.live_pages(self) -> Int { @blocks.sum(status => status.live) }

pub spec fn Ledger.has_roles_of(self, before: Ledger) -> Bool {
  @blocks.size == before.blocks.size
    and every block, status in @blocks { status.role == before.blocks[block].role }
}

// The same blocks are open, and the same are a fold's sources.
pub spec fn Ledger.has_busy_blocks_of(self, before: Ledger) -> Bool {
  @blocks.size == before.blocks.size and every block, status in before.blocks {
    @blocks[block].role == status.role or (status.is_closed() and @blocks[block].role == :stale)
  }
}

// Some live pages have been lost, and no block has changed its role, unless that freed it.
pub spec fn Ledger.has_lost(self, before: Ledger, pages: Int) -> Bool {
  @blocks.size == before.blocks.size
    and @live_pages() == before.live_pages() - pages
    and @fast_blocks <= before.fast_blocks
    and @free_blocks() >= before.free_blocks()
    and every block, status in before.blocks {
      @blocks[block].live <= status.live
        and (@blocks[block].role == status.role
          or (status.is_closed() and @blocks[block].role == :stale))
    }
}

pub spec fn Ledger.has(self, block: Int, role: Role) -> Bool {
  0 <= block < @blocks.size and @blocks[block].role == role
}

// The blocks, with one in another role.
pub spec fn Ledger.with_role(self, block: Int, role: Role) -> [Status] {
  require 0 <= block < @blocks.size

  @blocks.with_item_at(block, Status { role, live: @blocks[block].live })
}

// The blocks, with more or fewer live pages in one.
pub spec fn with_more_live(blocks: [Status], block: Int, pages: Int) -> [Status] {
  require 0 <= block < blocks.size

  blocks.with_item_at(block, Status { role: blocks[block].role, live: blocks[block].live + pages })
}

pub fn Ledger.new(count: u32) -> Ledger {
  claim result.blocks.size == count
  claim every status in result.blocks { status.role == :erased }

  var queues = Queues(count, queue_count)
  for block in 0..count { queues.push_back(erased_queue, block) }

  Ledger {
    census: Census(count),
    queues,
    blocks: proof_only(range_list(0, count).map(_ => Status { role: :erased, live: 0 })),
  }
}

pub fn Ledger.erased_blocks(self) -> Int {
  claim result == @count_of(:erased)

  @queues.size_of(erased_queue)
}

pub fn Ledger.stale_blocks(self) -> Int {
  claim result == @count_of(:stale)

  @queues.size_of(stale_queue)
}

pub fn Ledger.cold_blocks(self) -> Int {
  claim result == @count_of(:cold) by { @sizes_are_right(:cold) }

  @queues.size_of(cold_queue)
}

pub fn Ledger.hot_blocks(self) -> Int {
  claim result == @count_of(:hot)

  @queues.size_of(hot_queue)
}

pub fn Ledger.oldest_hot_block(self) -> u32? {
  claim if result is some(block) { @has(block, :hot) }

  @queues.first(hot_queue)
}

pub fn Ledger.next_to_erase(self) -> u32 {
  proved require @count_of(:stale) > 0

  claim @has(result, :stale)

  block = @queues.first(stale_queue) else panic("there's no stale block to erase")
  if @census.live(block) > 0 { panic("a block with live data was about to be erased") }
  block
}

pub fn Ledger.mark_erased(edit self, block: u32) {
  proved require @has(block, :stale)

  claim @blocks == (old self).with_role(block, :erased)

  @queues.remove(block)
  @queues.push_back(erased_queue, block)
  @blocks = proof_only((old self).with_role(block, :erased))
}

pub fn Ledger.open(edit self, mode: Mode) -> u32 {
  proved require @count_of(:erased) > 0

  claim (old self).has(result, :erased) and @blocks == (old self).with_role(result, :open(mode))

  block = @queues.pop(erased_queue) else panic("there's no erased block to open")
  if mode is :fast { @fast_blocks += 1 }
  @blocks = proof_only((old self).with_role(block, :open(mode)))
  block
}

// Puts a block that was open in line to be folded.
pub fn Ledger.close(edit self, block: u32, mode: Mode) {
  proved require @has(block, :open(mode)) or @has(block, :source(mode))

  claim @blocks == (old @blocks).with_item_at(block, (old @blocks)[block].closed())

  if @census.live(block) == 0 { return @release(block, mode) }
  @census.rank(block, mode)
  if mode is :fast { @queues.push_back(cold_queue, block) }
  @blocks = proof_only(@blocks.with_item_at(block, @blocks[block].closed()))
}

// Closes a fast block that has live pages, and puts it in the hot line.
pub fn Ledger.close_as_hot(edit self, block: u32) {
  proved require @has(block, :open(:fast)) and @blocks[block].live > 0

  claim @blocks == (old self).with_role(block, :hot)

  @census.rank(block, :fast)
  @queues.push_back(hot_queue, block)
  @blocks = proof_only((old self).with_role(block, :hot))
}

// Moves the oldest hot block to the end of the cold line, for good.
pub fn Ledger.cool_oldest(edit self) {
  proved require @count_of(:hot) > 0

  claim any block in 0..@blocks.size {
    (old self).has(block, :hot) and @blocks == (old self).with_role(block, :cold)
  }

  block = @queues.pop(hot_queue) else panic("there's no hot block to cool")
  @queues.push_back(cold_queue, block)
  @blocks = proof_only((old self).with_role(block, :cold))
}

// Takes the next block of a line for a fold: the oldest fast one, or the dense one with the fewest
// live pages. A dense block that's all live is never taken, since moving it gains nothing.
pub fn Ledger.take_source(edit self, line: Line, dense_pages: Int) -> u32? {
  proved require dense_pages < 0xffff_ffff

  claim if result is some(block) {
    block < @blocks.size
      and (old @blocks)[block].waits_in(line, dense_pages)
      and @blocks == (old self).with_role(block, :source(line.mode))
      and (line is not :dense or @blocks[block].live <= (old self).fewest_dense())
      and @source_line == line
  } else {
    @blocks == old @blocks and every status in @blocks { not status.waits_in(line, dense_pages) }
  }

  block = try match line {
    :cold => @queues.pop(cold_queue)
    :hot => @queues.pop(hot_queue)
    :dense => @census.emptiest(:dense)
  }

  if line is :dense and @census.live(block) >= dense_pages { return none }
  @census.unrank(block)
  @source_line = line
  @blocks = proof_only((old self).with_role(block, :source(line.mode)))
  block
}

spec fn Status.waits_in(self, line: Line, dense_pages: Int) -> Bool {
  if line is :hot { @role == :hot } else { @is_worth_folding(line.mode, dense_pages) }
}

pub spec fn Status.is_worth_folding(self, mode: Mode, dense_pages: Int) -> Bool {
  if mode is :fast { @role == :cold } else { @role == :dense and @live < dense_pages }
}

// Gives back a block that a fold has finished with. A fast one that still has live pages goes back
// to the front of the line that it came from.
pub fn Ledger.return_source(edit self, block: u32, mode: Mode) {
  proved require @has(block, :source(mode))

  spec role = (old @blocks)[block].closed().role
  claim @blocks
    == (old self).with_role(block, if @source_line is :hot and role == :cold { :hot } else { role })

  if mode is :fast and @census.live(block) > 0 {
    @census.rank(block, :fast)
    @queues.push_front(if @source_line is :hot { hot_queue } else { cold_queue }, block)
    @blocks =
      proof_only((old self).with_role(block, if @source_line is :hot { :hot } else { :cold }))
  } else {
    @close(block, mode)
  }
}

pub inline fn Ledger.gain(edit self, block: u32, pages: u32) {
  proved require block < @blocks.size and @blocks[block].role is :open(_)
  proved require @blocks[block].live + pages <= 0xffff_ffff

  claim @blocks == with_more_live(old @blocks, block, pages)

  @census.gain(block, pages)
  @blocks = proof_only(with_more_live(@blocks, block, pages))
}

// Counts some of a fold's source's live pages as its target's.
pub fn Ledger.move_pages(edit self, source: u32, target: u32, pages: u32) {
  proved require source < @blocks.size and @blocks[source].role is :source(_)
  proved require @has(target, :open(:dense)) and pages <= @blocks[source].live
  proved require @blocks[target].live + pages <= 0xffff_ffff

  claim @blocks == with_more_live(with_more_live(old @blocks, target, pages), source, -Int(pages))

  @census.gain(target, pages)
  _ = @census.lose(source, pages)
  @blocks = proof_only(with_more_live(with_more_live(@blocks, target, pages), source, -Int(pages)))
}

// Frees a closed block if that was its last live page.
pub inline fn Ledger.lose_page(edit self, block: u32) {
  proved require block < @blocks.size and @blocks[block].live > 0

  spec status = (old @blocks)[block]
  spec role = if status.is_closed() and status.live == 1 { Role.stale } else { status.role }
  claim @blocks == (old @blocks).with_item_at(block, Status { role, live: status.live - 1 })

  @blocks = proof_only(with_more_live(@blocks, block, -1))
  if not @census.lose(block, 1) { return }
  @census.unrank(block)
  mode: Mode = if @queues.queue_of(block) is none { :dense } else { :fast }
  if mode is :fast { @queues.remove(block) }
  @blocks = proof_only(@blocks.with_item_at(block, Status { role: :source(mode), live: 0 }))
  @release(block, mode)
}

fn Ledger.release(edit self, block: u32, mode: Mode) {
  proved require @has(block, :open(mode)) or @has(block, :source(mode))
  proved require @blocks[block].live == 0

  claim @blocks == (old self).with_role(block, :stale)

  if mode is :fast { @fast_blocks -= 1 }
  @queues.push_back(stale_queue, block)
  @blocks = proof_only((old self).with_role(block, :stale))
}

proof fn Ledger.sizes_are_right(self, role: Role) {
  require role is :erased | :stale | :cold | :hot

  claim @queues.seats().count_of(Status { role, live: 0 }.queue()) == @count_of(role)
}
