// What a copy of some bytes does to the pieces of a pool.

part of cells

spec fn is_rising(buffers: [u32]) -> Bool {
  every at in 0..buffers.size {
    every earlier in 0..at { buffers[earlier] < buffers[at] }
  }
}

// Some buffers have been given the first pieces of the bytes, and no other has changed.
spec fn is_scattered(before: [u8], after: [u8], buffers: [u32], size: Int, bytes: [u8]) -> Bool {
  after.size == before.size
    and (every at, buffer in buffers { piece(after, buffer, size) == piece(bytes, at, size) })
    and every other: u32 {
      buffers.has(other) or piece(after, other, size) == piece(before, other, size)
    }
}

proof fn after_copy(before: [u8], after: [u8], bytes: [u8], first: Int, count: Int, size: Int) {
  require size > 0,
    first >= 0,
    count >= 0,
    bytes.size == count * size,
    first * size + bytes.size <= before.size
  require after == before[..first * size] + bytes + before[first * size + bytes.size..]

  claim every at in 0..count { piece(after, first + at, size) == piece(bytes, at, size) }

  claim every other: Int {
    first <= other < first + count or piece(after, other, size) == piece(before, other, size)
  }
}
