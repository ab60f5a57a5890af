// Counts each block's live pages, and ranks the closed blocks of each mode to find the emptiest. Of
// two with the same count, the one that has had it for longer comes first.
//
// The ranking is a tournament. A block that loses a page seldom takes the lead of its group, so
// that usually costs one comparison.

import ./chip { Mode }

const group_size = 16

// The fast blocks are ranked in one league, and the dense ones in another.
type League = u8 where it <= 2

const unranked: League = 2

// `since` orders the moments at which blocks were ranked or last lost a page.
type Standing { live: u32 = 0, league: League = unranked, since: Int = 0 }

type Leader { live: u32, block: u32, since: Int = 0 }

const nobody = Leader { live: 0xffff_ffff, block: 0 }

// No block ever passes this leader, so an unranked one needs no test of its own.
const unbeatable = Leader { live: 0, block: 0 }

// The tree's nodes are numbered from its root, as in a heap: first the groups, and then the blocks.
pub type Census { groups: List<[Leader; 3]>, blocks: List<Standing>, clock: Int = 0 }

pub fn Census.new(block_count: u32) -> Census {
  Census {
    groups: List.filled(block_count / (group_size - 1) + 1, [nobody, nobody, unbeatable]),
    blocks: List.filled(block_count, Standing {}),
  }
}

pub fn Census.live(self, block: u32) -> u32 { @blocks[block].live }

pub fn Census.is_ranked(self, block: u32) -> Bool { @blocks[block].league != unranked }

// No ranked block has fewer live pages than this.
pub fn Census.fewest_live(self) -> u32 { min(@groups[0][0].live, @groups[0][1].live) }

pub fn Census.emptiest(self, mode: Mode) -> u32? {
  leader = @groups[0][Int(mode)]
  if leader.live == nobody.live { none } else { leader.block }
}

pub fn Census.gain(edit self, block: u32, pages: u32) {
  require @blocks[block].league == unranked

  @blocks[block].live += pages
}

// Returns true if that leaves a ranked block with no live pages.
pub inline fn Census.lose(edit self, block: u32, pages: u32) -> Bool {
  @clock += 1
  edit standing = @blocks[block]
  standing.live -= pages
  standing.since = @clock
  if standing.live >= @groups[parent(@groups.size + block)][standing.league].live { return false }
  @promote(block)
  @live(block) == 0
}

pub fn Census.rank(edit self, block: u32, mode: Mode) {
  @clock += 1
  @blocks[block] = Standing { live: @live(block), league: u8(Int(mode)), since: @clock }
  @promote(block)
}

pub fn Census.unrank(edit self, block: u32) {
  league = replace(edit @blocks[block].league, unranked)
  if league == unranked { panic("the block isn't ranked") }
  var node = @groups.size + block
  while node > 0 {
    node = parent(node)
    if @groups[node][league].block != block { return }
    @groups[node][league] = @find_leader(node, league)
  }
}

// Makes a block that has just changed the leader of each group that it now leads. It loses a tie.
fn Census.promote(edit self, block: u32) {
  Standing { live, league, since } = @blocks[block]
  var node = @groups.size + block
  while node > 0 {
    node = parent(node)
    if live >= @groups[node][league].live { return }
    @groups[node][league] = Leader { live, block, since }
  }
}

fn Census.find_leader(self, group: Int, league: League) -> Leader {
  var best = nobody
  first = group * group_size + 1
  for node in first..min(first + group_size, @groups.size + @blocks.size) {
    rival = @leader_at(node, league)
    if (rival.live, rival.since) < (best.live, best.since) { best = rival }
  }

  best
}

fn Census.leader_at(self, node: Int, league: League) -> Leader {
  if node < @groups.size { return @groups[node][league] }
  block = u32(node - @groups.size)
  standing = @blocks[block]
  if standing.league != league { return nobody }
  Leader { live: standing.live, block, since: standing.since }
}

fn parent(node: Int) -> Int { (node - 1).floor_div(group_size) }
