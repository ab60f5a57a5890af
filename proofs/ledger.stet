// Why overwrites and trims never make a block harder to free.

part of ledger

// The live pages of the emptiest closed dense block. It's more than a block has if there's none.
pub spec fn Ledger.fewest_dense(self) -> Int { fewest_dense_of(@blocks) }

spec fn fewest_dense_of(blocks: [Status]) -> Int {
  decreases blocks.size

  claim result <= 1 << 32
    and every status in blocks { status.role != :dense or result <= status.live }
  claim result == 1 << 32
    or any status in blocks { status.role == :dense and status.live == result }

  last = blocks.last() else return 1 << 32
  others = fewest_dense_of(blocks[..blocks.size - 1])
  if last.role == :dense { min(others, last.live) } else { others }
}

// A block has been freed, or else the blocks are no worse for folding than they were.
pub spec fn Ledger.is_no_worse(self, before: Ledger) -> Bool {
  @free_blocks() > before.free_blocks()
    or (@free_blocks() == before.free_blocks()
      and @count_of(:cold) >= before.count_of(:cold)
      and @count_of(:dense) >= before.count_of(:dense)
      and @fewest_dense() <= before.fewest_dense())
}

spec fn Status.is_no_worse(self, before: Status) -> Bool {
  @role is :erased | :stale or match before.role {
    :erased | :stale => false
    :cold | :dense => @role == before.role and @live <= before.live
    :open(_) | :hot | :source(_) => true
  }
}

pub proof fn Ledger.gets_no_worse(self, before: Ledger) {
  require @blocks.size == before.blocks.size
  require every block, status in @blocks { status.is_no_worse(before.blocks[block]) }

  claim @is_no_worse(before)

  blocks_get_no_worse(@blocks, before.blocks)
}

proof fn blocks_get_no_worse(after: [Status], before: [Status]) {
  require after.size == before.size
  require every block, status in after { status.is_no_worse(before[block]) }
  decreases after.size

  freed = gained(after, before, :erased) + gained(after, before, :stale)
  claim freed >= 0
  claim freed + gained(after, before, :cold) >= 0 and freed + gained(after, before, :dense) >= 0
  claim freed > 0 or fewest_dense_of(after) <= fewest_dense_of(before)

  if after.size > 0 {
    blocks_get_no_worse(after[..after.size - 1], before[..after.size - 1])
  }
}

spec fn gained(after: [Status], before: [Status], role: Role) -> Int {
  after.count(status => status.role == role) - before.count(status => status.role == role)
}

pub proof fn Ledger.emptiest_is_at_most_average(self) {
  claim @count_of(:dense) * @fewest_dense() <= @live_pages() and @fewest_dense() >= 1

  dense_blocks_add_up(@blocks, @fewest_dense())
}

proof fn dense_blocks_add_up(blocks: [Status], least: Int) {
  require every status in blocks {
    status.live >= if status.role == :dense { least } else { 0 }
  }

  decreases blocks.size

  claim blocks.count(status => status.role == :dense) * least <= blocks.sum(status => status.live)

  if blocks.size > 0 { dense_blocks_add_up(blocks[..blocks.size - 1], least) }
}

// Moving live pages among blocks that aren't closed changes no count of blocks.
pub proof fn Ledger.keeps_its_counts(
  self,
  before: Ledger,
  source: Int,
  target: Int,
  pages: Int,
  dense_pages: Int,
) {
  require 0 <= source < before.blocks.size, before.blocks[source].role is :source(_)
  require before.has(target, :open(:dense))
  require @blocks == with_more_live(with_more_live(before.blocks, target, pages), source, -pages)

  claim @has_roles_of(before) and @live_pages() == before.live_pages()
  claim @free_blocks() == before.free_blocks()
  claim @blocks.count(status => status.is_worth_folding(:fast, dense_pages))
    == before.blocks.count(status => status.is_worth_folding(:fast, dense_pages))
  claim @blocks.count(status => status.is_worth_folding(:dense, dense_pages))
    == before.blocks.count(status => status.is_worth_folding(:dense, dense_pages))
}
