// A fixed number of queues of blocks. A block is in at most one, and can join or leave any of them
// in constant time.

const no_queue: u32 = 0xffff_ffff

type Link { previous: u32, next: u32, queue: u32 = no_queue }

// Each queue is a ring of links, which starts at a head link that's stored after the blocks' links.
pub type Queues { block_count: u32, links: List<Link>, sizes: List<u32> }

pub fn Queues.new(block_count: u32, queue_count: u32) -> Queues {
  Queues {
    block_count,
    links: List.filled_by(block_count + queue_count, at => Link {
      previous: u32(at),
      next: u32(at),
    }),
    sizes: List.filled(queue_count, u32(0)),
  }
}

pub fn Queues.size_of(self, queue: u32) -> Int { @sizes[queue] }

pub fn Queues.first(self, queue: u32) -> u32? {
  next = @links[@head(queue)].next
  if next < @block_count { next } else { none }
}

pub fn Queues.queue_of(self, block: u32) -> u32? {
  queue = @links[block].queue
  if queue == no_queue { none } else { queue }
}

pub fn Queues.push_back(edit self, queue: u32, block: u32) {
  @insert_after(@links[@head(queue)].previous, queue, block)
}

pub fn Queues.push_front(edit self, queue: u32, block: u32) {
  @insert_after(@head(queue), queue, block)
}

pub fn Queues.pop(edit self, queue: u32) -> u32? {
  block = try @first(queue)
  @remove(block)
  block
}

pub fn Queues.remove(edit self, block: u32) {
  link = @links[block]
  if link.queue == no_queue { panic("the block isn't in a queue") }
  @links[link.previous].next = link.next
  @links[link.next].previous = link.previous
  @links[block].queue = no_queue
  @sizes[link.queue] -= 1
}

fn Queues.head(self, queue: u32) -> u32 { @block_count + queue }

fn Queues.insert_after(edit self, previous: u32, queue: u32, block: u32) {
  if @links[block].queue != no_queue { panic("the block is already in a queue") }
  next = @links[previous].next
  @links[block] = Link { previous, next, queue }
  @links[previous].next = block
  @links[next].previous = block
  @sizes[queue] += 1
}
