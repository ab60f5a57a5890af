// A fixed number of queues of blocks. A block is in at most one, and can join or leave any of them
// in constant time.

pub const no_queue: u32 = 0xffff_ffff

type Link { previous: u32, next: u32, queue: u32 = no_queue }

// A number for each link. They rise along a ring, so following the links back leads to its head.
spec data Order { ranks: List<Int> }

// Each queue is a ring of links, which starts at a head link that's stored after the blocks' links.
pub type Queues {
  pub readonly block_count: u32,
  links: List<Link>,
  sizes: List<u32>,
  order: ProofOnly<Order>,
}
  claim @links.size == @block_count + @sizes.size <= no_queue and @order.ranks.size == @links.size
  claim every at, link in @links {
    link.queue == no_queue or (at < @block_count and link.queue < @sizes.size)
  }
  claim every at in 0..@links.size { is_linked(@links, @block_count, at) }
  claim every at, link in @links {
    @order.ranks[at] >= 0
      and (link.queue == no_queue or @order.ranks[link.previous] < @order.ranks[at])
  }
  claim every queue, size in @sizes {
    size == @links[..@block_count].count(link => link.queue == queue)
  }
  claim every method {
    @block_count == old @block_count and @queue_count() == (old self).queue_count()
  }

spec fn ring_of(links: [Link], block_count: Int, at: Int) -> Int {
  require 0 <= at < links.size

  if at < block_count { links[at].queue } else { at - block_count }
}

// If a link is in a ring, so are its neighbors, and they point back to it.
spec fn is_linked(links: [Link], block_count: Int, at: Int) -> Bool {
  require 0 <= at < links.size

  (link, ring) = (links[at], ring_of(links, block_count, at))
  ring == no_queue
    or (link.previous < links.size
      and link.next < links.size
      and links[link.previous].next == at
      and links[link.next].previous == at
      and ring_of(links, block_count, link.previous) == ring
      and ring_of(links, block_count, link.next) == ring)
}

pub spec fn Queues.queue_count(self) -> Int { @sizes.size }

// The queue that each block is in, or `no_queue`.
pub spec fn Queues.seats(self) -> [u32] {
  claim result.size == @block_count

  @links[..@block_count].map(link => link.queue)
}

pub fn Queues.new(block_count: u32, queue_count: u32) -> Queues {
  require Int(block_count) + queue_count <= no_queue

  claim result.block_count == block_count and result.queue_count() == queue_count
  claim every block in 0..block_count { result.queue_of(block) is none }
  claim every queue in 0..queue_count { result.size_of(queue) == 0 }

  Queues {
    block_count,
    links: List.filled_by(block_count + queue_count, at => Link {
      previous: u32(at),
      next: u32(at),
    }),
    sizes: List.filled(queue_count, u32(0)),
    order: proof_only(Order { ranks: range_list(0, block_count + queue_count) }),
  }
}

pub fn Queues.size_of(self, queue: u32) -> Int {
  claim result == @seats().count_of(queue)

  @sizes[queue]
}

pub fn Queues.first(self, queue: u32) -> u32? {
  proved require queue < @sizes.size

  claim if result is some(block) { block < @block_count and @seats()[block] == queue }
  claim every block in 0..@block_count { result is not none or @seats()[block] != queue } by {
    @leads_to_head(block)
  }

  next = @links[@head(queue)].next
  if next < @block_count { next } else { none }
}

pub fn Queues.queue_of(self, block: u32) -> u32? {
  queue = @links[block].queue
  if queue == no_queue { none } else { queue }
}

pub fn Queues.push_back(edit self, queue: u32, block: u32) {
  proved require queue < @sizes.size and block < @block_count and @seats()[block] == no_queue

  claim @seats() == (old self).seats().with_item_at(block, queue)

  @insert_after(@links[@head(queue)].previous, queue, block)
}

pub fn Queues.push_front(edit self, queue: u32, block: u32) {
  proved require queue < @sizes.size and block < @block_count and @seats()[block] == no_queue

  claim @seats() == (old self).seats().with_item_at(block, queue)

  @insert_after(@head(queue), queue, block)
}

pub fn Queues.pop(edit self, queue: u32) -> u32? {
  proved require queue < @sizes.size

  claim if result is some(block) {
    block < @block_count
      and (old self).seats()[block] == queue
      and @seats() == (old self).seats().with_item_at(block, no_queue)
  } else {
    identical(self, old self) and not @seats().has(queue)
  }

  block = try @first(queue)
  @remove(block)
  block
}

pub fn Queues.remove(edit self, block: u32) {
  proved require block < @block_count and @seats()[block] != no_queue

  claim never panics
  claim @seats() == (old self).seats().with_item_at(block, no_queue)

  link = @links[block]
  if link.queue == no_queue { panic("the block isn't in a queue") }
  @links[link.previous].next = link.next
  @links[link.next].previous = link.previous
  @links[block].queue = no_queue
  @sizes[link.queue] -= 1
}

fn Queues.head(self, queue: u32) -> u32 { @block_count + queue }

fn Queues.insert_after(edit self, previous: u32, queue: u32, block: u32) {
  proved require block < @block_count and queue < @sizes.size
  proved require previous < @links.size and ring_of(@links, @block_count, previous) == queue
  proved require @seats()[block] == no_queue

  claim never panics
  claim @seats() == (old self).seats().with_item_at(block, queue)

  if @links[block].queue != no_queue { panic("the block is already in a queue") }
  next = @links[previous].next
  @links[block] = Link { previous, next, queue }
  @links[previous].next = block
  @links[next].previous = block
  @sizes[queue] += 1
  @order = proof_only(
    Order {
      ranks: @order.ranks.map(rank => 2 * rank).with_item_at(block, 2 * @order.ranks[previous] + 1),
    }
  )
}

// A queue that has a block has a first one.
proof fn Queues.leads_to_head(self, block: Int) {
  require 0 <= block < @block_count
  decreases @order.ranks[block]

  link = @links[block]
  claim link.queue == no_queue or @links[@block_count + link.queue].next < @block_count

  if link.queue != no_queue and link.previous < @block_count { @leads_to_head(link.previous) }
}
