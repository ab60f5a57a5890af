// Counts each block's live pages, and ranks the closed blocks of each mode to find the emptiest. Of
// two with the same count, the one that has had it for longer comes first.
//
// The ranking is a tournament. A block that loses a page seldom takes the lead of its group, so
// that usually costs one comparison.

part proofs/census

import ./chip { Mode }
import ./counters { count_up }

const group_size = 16

// The fast blocks are ranked in one league, and the dense ones in another.
type League = u8 where it <= 2

const unranked: League = 2

// `since` orders the moments at which blocks were ranked or last lost a page.
type Standing { live: u32 = 0, league: League = unranked, since: Int = 0 }

type Leader { live: u32, block: u32, since: Int = 0 }

const nobody = Leader { live: 0xffff_ffff, block: 0 }

// No block ever passes this leader, so an unranked one needs no test of its own.
const unbeatable = Leader { live: 0, block: 0 }

// The tree's nodes are numbered from its root, as in a heap: first the groups, and then the blocks.
pub type Census { groups: List<[Leader; 3]>, blocks: List<Standing>, clock: Int = 0 }
  claim every pub method {
    if (old self).is_valid() { @is_valid() }
  }

// What the census says of a block: its live pages, and its mode if it's ranked.
pub spec data Entry { live: Int, ranked_as: Mode? }

pub spec fn Census.entries(self) -> [Entry] {
  claim result.size == @blocks.size

  @blocks.map(standing => Entry {
    live: standing.live,
    ranked_as: match standing.league {
      0 => some(Mode.fast)
      1 => some(Mode.dense)
      else => none
    },
  })
}

pub fn Census.new(block_count: u32) -> Census {
  claim result.is_valid() and result.entries().size == block_count
  claim every entry in result.entries() { entry == Entry { live: 0, ranked_as: none } }

  Census {
    groups: List.filled(block_count / (group_size - 1) + 1, [nobody, nobody, unbeatable]),
    blocks: List.filled(block_count, Standing {}),
  }
}

pub fn Census.live(self, block: u32) -> u32 { @blocks[block].live }

pub fn Census.is_ranked(self, block: u32) -> Bool { @blocks[block].league != unranked }

// No ranked block has fewer live pages than this.
pub fn Census.fewest_live(self) -> u32 { min(@groups[0][0].live, @groups[0][1].live) }

pub fn Census.emptiest(self, mode: Mode) -> u32? {
  proved require @is_valid()

  claim if result is some(block) { block < @blocks.size and @entries()[block].ranked_as == mode }
  claim every entry in @entries() {
    if entry.ranked_as == mode and entry.live < nobody.live {
      result is some(block) and @entries()[block].live <= entry.live
    }
  }

  proof @leader_is_ranked(0, Int(mode))
  prove every at in 0..@blocks.size {
    @groups[0][Int(mode)].live <= @leader_of(@groups.size + at, Int(mode)).live
  } by {
    @root_leads(@groups.size + at, Int(mode))
  }

  leader = @groups[0][Int(mode)]
  if leader.live == nobody.live { none } else { leader.block }
}

pub fn Census.gain(edit self, block: u32, pages: u32) {
  require @blocks[block].league == unranked
  proved require @blocks[block].live + pages <= 0xffff_ffff

  spec entry = (old self).entries()[block]
  claim @entries()
    == (old self).entries().with_item_at(block, Entry { ..entry, live: entry.live + pages })

  @blocks[block].live += pages
}

// Returns true if that leaves a ranked block with no live pages.
pub inline fn Census.lose(edit self, block: u32, pages: u32) -> Bool {
  require block < @blocks.size
  proved require @is_valid() and pages <= @blocks[block].live

  spec entry = (old self).entries()[block]
  claim @entries()
    == (old self).entries().with_item_at(block, Entry { ..entry, live: entry.live - pages })
  claim if every other in (old self).entries() { other.ranked_as is none or other.live > 0 } {
    result == (entry.ranked_as is not none and entry.live == pages)
  }

  proof if @blocks[block].league != unranked {
    @leader_is_ranked(parent(@groups.size + block), @blocks[block].league)
  }

  count_up(edit @clock, 1)
  edit standing = @blocks[block]
  standing.live -= pages
  standing.since = @clock
  if standing.live >= @groups[parent(@groups.size + block)][standing.league].live { return false }
  @promote(block)
  @live(block) == 0
}

pub fn Census.rank(edit self, block: u32, mode: Mode) {
  require @blocks[block].league == unranked
  proved require @is_valid()

  spec entry = (old self).entries()[block]
  claim @entries() == (old self).entries().with_item_at(block, Entry { ..entry, ranked_as: mode })

  count_up(edit @clock, 1)
  @blocks[block] = Standing { live: @live(block), league: u8(Int(mode)), since: @clock }
  @promote(block)
}

pub fn Census.unrank(edit self, block: u32) {
  require block < @blocks.size
  proved require @is_valid() and @blocks[block].league != unranked

  spec entry = (old self).entries()[block]
  claim @entries() == (old self).entries().with_item_at(block, Entry { ..entry, ranked_as: none })

  league = replace(edit @blocks[block].league, unranked)
  if league == unranked { panic("the block isn't ranked") }
  var node = @groups.size + block
  while node > 0 {
    invariant @has_dropped(node, league, block)
    decreases node

    node = parent(node)
    if @groups[node][league].block != block { return }
    @groups[node][league] = @find_leader(node, league)
  }
}

// Makes a block that has just changed the leader of each group that it now leads. It loses a tie.
fn Census.promote(edit self, block: u32) {
  proved require block < @blocks.size and @blocks[block].league != unranked
  proved require @has_risen(@groups.size + block, @blocks[block].league)

  claim @is_valid()

  Standing { live, league, since } = @blocks[block]
  var node = @groups.size + block
  while node > 0 {
    invariant @has_risen(node, league)
    invariant @leader_of(node, league).live == live and @leader_of(node, league).block == block
    decreases node

    node = parent(node)
    if live >= @groups[node][league].live { return }
    @groups[node][league] = Leader { live, block, since }
  }
}

fn Census.find_leader(self, group: Int, league: League) -> Leader {
  proved require 0 <= group < @groups.size and league < unranked and @is_tree()

  claim every node in group * group_size + 1..@end_of(group) {
    result.live <= @leader_of(node, league).live
  }

  claim result.live == nobody.live
    or any node in group * group_size + 1..@end_of(group) { @is_held_by(node, league, result) }

  var best = nobody
  first = group * group_size + 1
  for node in first..min(first + group_size, @groups.size + @blocks.size) {
    rival = @leader_at(node, league)
    if (rival.live, rival.since) < (best.live, best.since) { best = rival }
  }

  best
}

fn Census.leader_at(self, node: Int, league: League) -> Leader {
  if node < @groups.size { return @groups[node][league] }
  block = u32(node - @groups.size)
  standing = @blocks[block]
  if standing.league != league { return nobody }
  Leader { live: standing.live, block, since: standing.since }
}

fn parent(node: Int) -> Int { (node - 1).floor_div(group_size) }
