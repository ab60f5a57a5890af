// What a copy of some bytes does to the pieces of a pool.

part of cells

spec fn is_rising(buffers: [u32]) -> Bool {
  every at in 0..buffers.size {
    every earlier in 0..at { buffers[earlier] < buffers[at] }
  }
}

// Some buffers have been given the first pieces of the bytes, and no other has changed.
spec fn is_scattered(before: [u8], after: [u8], buffers: [u32], size: Int, bytes: [u8]) -> Bool {
  after.size == before.size
    and (every at, buffer in buffers { piece(after, buffer, size) == piece(bytes, at, size) })
    and every other: u32 {
      buffers.has(other) or piece(after, other, size) == piece(before, other, size)
    }
}

proof fn after_copy(before: [u8], after: [u8], bytes: [u8], first: Int, count: Int, size: Int) {
  require size > 0,
    first >= 0,
    count >= 0,
    bytes.size == count * size,
    first * size + bytes.size <= before.size
  require after == before[..first * size] + bytes + before[first * size + bytes.size..]

  claim every at in 0..count { piece(after, first + at, size) == piece(bytes, at, size) }

  claim every other: Int {
    first <= other < first + count or piece(after, other, size) == piece(before, other, size)
  }
}

// Each page that lies before that byte has been read.
spec fn Cells.has_read(self, pages: [u32], bytes: [u8], end: Int) -> Bool {
  opaque

  claim result or end > 0

  every at in 0..min(end / @size, pages.size) {
    @keeps(pages[at]) and piece(bytes, at, @size) == @bytes_of(pages[at])
  }
}

// Each core's share of a read carries on from the last one's.
proof fn Cells.reads_another_share(
  self,
  pages: [u32],
  before: [u8],
  after: [u8],
  share: [u8],
  start: Int,
  end: Int,
) {
  (first, count) = (start / @size, share.size / @size)

  require start >= 0, start == first * @size, share.size == count * @size, end == start + share.size
  require first + count <= pages.size, before.size == pages.size * @size
  require pages.all(page => @keeps(page)), @has_read(pages, before, start)
  require every at in 0..count { piece(share, at, @size) == @bytes_of(pages[first + at]) }
  require after == before[..start] + share + before[start + share.size..]

  claim @has_read(pages, after, end)

  // The share's pages are in their places, and the earlier ones are as they were.
  after_copy(before, after, share, first, count, @size)
}

// If whole pages are cut at every `step` bytes, and that's whole pages too, so is each share.
proof fn share_is_whole_pages(total: Int, step: Int, start: Int, length: Int, size: Int) {
  require size > 0, total % size == 0, step > 0, step % size == 0
  require 0 <= start < total, start % step == 0, length == min(step, total - start)

  (first, count) = (start / size, length / size)
  claim start == first * size and length == count * size
  claim 0 <= first < first + count <= total / size

  quotient_bound(start, size, start / step * (step / size))
}
