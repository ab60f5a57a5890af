// Why the tournament's root is the emptiest block.

part of census

// Each group is led by one of its members' leaders, and none of those has fewer live pages.
pub spec fn Census.is_valid(self) -> Bool {
  @is_tree()
    and (every league in 0..2 {
      every node in 1..@node_count() { @is_led(node, league) }
    })
    and (every league in 0..2 {
      every group in 0..@groups.size { @is_backed(group, league) }
    })
}

spec fn Census.node_count(self) -> Int { @groups.size + @blocks.size }

// The node after a group's last member.
spec fn Census.end_of(self, group: Int) -> Int { min((group + 1) * group_size + 1, @node_count()) }

spec fn group_of(node: Int) -> Int { (node - 1) / group_size }

spec fn Census.is_tree(self) -> Bool {
  @blocks.size <= 0xffff_ffff
    and @groups.size == @blocks.size / (group_size - 1) + 1
    and every leaders in @groups { leaders[unranked].live == 0 }
}

spec fn Census.leader_of(self, node: Int, league: Int) -> Leader {
  require 0 <= node < @node_count(), 0 <= league < 2, @blocks.size <= 0xffff_ffff

  if node < @groups.size { return @groups[node][league] }
  standing = @blocks[node - @groups.size]
  if standing.league != league { return nobody }
  Leader { live: standing.live, block: u32(node - @groups.size) }
}

spec fn Census.is_held_by(self, node: Int, league: Int, leader: Leader) -> Bool {
  require 0 <= node < @node_count(), 0 <= league < 2, @blocks.size <= 0xffff_ffff

  @leader_of(node, league).live == leader.live and @leader_of(node, league).block == leader.block
}

spec fn Census.is_led(self, node: Int, league: Int) -> Bool {
  require 1 <= node < @node_count(), 0 <= league < 2, @is_tree()

  @groups[group_of(node)][league].live <= @leader_of(node, league).live
}

spec fn Census.is_backed(self, group: Int, league: Int) -> Bool {
  require 0 <= group < @groups.size, 0 <= league < 2, @is_tree()

  leader = @groups[group][league]
  leader.live == nobody.live
    or any node in group * group_size + 1..@end_of(group) { @is_held_by(node, league, leader) }
}

// It's valid, except that a node may now have fewer live pages than its group's leader.
spec fn Census.has_risen(self, changed: Int, changed_league: Int) -> Bool {
  @is_tree()
    and 0 <= changed < @node_count()
    and 0 <= changed_league < 2
    and (every league in 0..2 {
      every node in 1..@node_count() {
        @is_led(node, league) or (node == changed and league == changed_league)
      }
    })
    and every league in 0..2 {
      every group in 0..@groups.size {
        @is_backed(group, league)
          or (changed > 0
            and group == group_of(changed)
            and league == changed_league
            and not @is_led(changed, league))
      }
    }
}

// It's valid, except that a node's group may still be led by a block that the node has dropped.
spec fn Census.has_dropped(self, changed: Int, changed_league: Int, block: u32) -> Bool {
  @is_tree()
    and 0 <= changed < @node_count()
    and (every league in 0..2 {
      every node in 1..@node_count() { @is_led(node, league) }
    })
    and every league in 0..2 {
      every group in 0..@groups.size {
        @is_backed(group, league)
          or (changed > 0
            and group == group_of(changed)
            and league == changed_league
            and @groups[group][league].block == block)
      }
    }
}

proof fn Census.root_leads(self, node: Int, league: Int) {
  require @is_valid(), 0 <= node < @node_count(), 0 <= league < 2
  decreases node

  claim @groups[0][league].live <= @leader_of(node, league).live

  if node > 0 { @root_leads(group_of(node), league) }
}

proof fn Census.leader_is_ranked(self, node: Int, league: Int) {
  require @is_valid(), 0 <= node < @node_count(), 0 <= league < 2
  decreases @node_count() - node

  leader = @leader_of(node, league)
  claim leader.live == nobody.live
    or (leader.block < @blocks.size
      and @blocks[leader.block].league == league
      and @blocks[leader.block].live == leader.live)

  if node < @groups.size {
    prove every member in node * group_size + 1..@end_of(node) {
      if @is_held_by(member, league, leader) and leader.live != nobody.live {
        leader.block < @blocks.size
          and @blocks[leader.block].league == league
          and @blocks[leader.block].live == leader.live
      }
    } by {
      @leader_is_ranked(member, league)
    }
  }
}
