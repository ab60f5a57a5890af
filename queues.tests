type Block = u32 where it < 5
type Queue = u32 where it < 3
type Step = push_back(Queue, Block) | push_front(Queue, Block) | pop(Queue) | remove(Block)

test "the queues behave like plain lists" (steps: List<Step>) {
  var queues = Queues(5, 3), lists = List.filled(3, List<u32>())
  for step in steps {
    match step {
      :push_back(queue, block) => if queues.queue_of(block) is none {
        queues.push_back(queue, block)
        lists[queue].push(block)
      }
      :push_front(queue, block) => if queues.queue_of(block) is none {
        queues.push_front(queue, block)
        lists[queue].insert(0, block)
      }
      :pop(queue) => {
        expect queues.pop(queue) == lists[queue].first()
        if not lists[queue].is_empty() { lists[queue].remove(0) }
      }
      :remove(block) => if queues.queue_of(block) is some(queue) {
        queues.remove(block)
        lists[queue].retain(other => other != block)
      }
    }

    for queue, list in lists {
      expect queues.size_of(u32(queue)) == list.size and queues.first(u32(queue)) == list.first()
      for block in u32(0)..5 {
        expect (queues.queue_of(block) == u32(queue)) == list.has(block)
      }
    }
  }
}
