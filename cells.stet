// Holds the bytes of a chip's pages, in the way that's quickest for their size.

import parallel

pub const word_size = 4

// Up to this size, copying a page's bytes is quicker than looking up its buffer.
const most_packed = 64

// One core can't use all of memory's bandwidth, so a copy of this many bytes is cut into shares.
const least_shared = 128 * 1024
const shares = 4

// - `word`: a page's four bytes are its item of `words`.
// - `packed`: the pages are side by side in `bytes`.
// - `pooled`: `bytes` is a pool of buffers, and a page's item of `words` is its buffer's number. A
//   copy shares the original's buffer, so memory is only touched for data that's live.
type Layout = word | packed | pooled

pub type Cells {
  size: u32,
  layout: Layout,
  words: List<u32>,
  bytes: List<u8>,
  // The buffers that have been given back, and the first that has never been used. Buffer 0 is
  // never written, so that a page that hasn't been either reads as zeros.
  free: List<u32> = [],
  unused: u32 = 1,
}

pub fn Cells.new(pages: Size, size: u32) -> Cells {
  layout: Layout = if size == word_size {
    :word
  } else if size <= most_packed {
    :packed
  } else {
    :pooled
  }

  Cells {
    size,
    layout,
    words: List.filled(if layout is :packed { 0 } else { pages }, u32(0)),
    bytes: List.filled(if layout is :word { 0 } else { pages * size }, u8(0)),
  }
}

// Writes some pages in a row, from the start of the bytes.
pub inline fn Cells.write(edit self, first: u32, count: u32, bytes: [u8]) {
  if @layout is :word {
    for at, edit word in @words[first..][..count] { word = bytes.load_le32(at * word_size) }
  } else {
    @write_bytes(first, count, bytes[..Int(count) * @size])
  }
}

fn Cells.write_bytes(edit self, first: u32, count: u32, bytes: [u8]) {
  if @layout is :packed {
    return @bytes[Int(first) * @size..][..bytes.size].copy_from(bytes)
  }

  @take_buffers(first, count)
  if bytes.size >= least_shared { return @write_on_all_cores(first, count, bytes) }
  for at, buffer in @words[first..][..count] {
    @prefetch(if at + 1 < count { @words[first + at + 1] } else { @free.last() else @unused })
    @bytes.chunk(buffer, @size).copy_from(bytes.chunk(at, @size))
  }
}

fn Cells.write_on_all_cores(edit self, first: u32, count: u32, bytes: [u8]) {
  // Once the buffers are sorted, each core's are in a part of the pool that no other's are in.
  @words[first..][..count].sort()
  (buffers, size, share) = (@words[first..][..count], Int(@size), Int(count).ceil_div(shares))
  var bounds = buffers.chunks(share).map(group => group[0] * size)
  bounds.push(@bytes.size)
  parallel.parts(edit @bytes, bounds, (number, edit part) => {
    for at in number * share..min((number + 1) * share, count) {
      part[buffers[at] * size - bounds[number]..][..size].copy_from(bytes.chunk(at, size))
    }
  })
}

// Asks for the start of a buffer, which is enough to set the processor fetching the rest.
fn Cells.prefetch(self, buffer: u32) {
  for at in 0..min(@size, 256) by 64 { @bytes.prefetch(Int(buffer) * @size + at) }
}

// The bytes are a page's size, so that tells the layout with one load fewer.
pub inline fn Cells.read(self, page: u32, edit bytes: [u8]) {
  if bytes.size == word_size {
    bytes.store_le32(0, @words[page])
  } else {
    @read_bytes(page, edit bytes)
  }
}

fn Cells.read_bytes(self, page: u32, edit bytes: [u8]) {
  bytes.copy_from(@bytes.chunk(@buffer_of(page), @size))
}

fn Cells.buffer_of(self, page: u32) -> u32 {
  if @layout is :pooled { @words[page] } else { page }
}

pub fn Cells.read_all(self, pages: [u32], edit bytes: [u8]) {
  if @layout is :word {
    for at, page in pages { bytes.store_le32(at * word_size, @words[page]) }
  } else if bytes.size < least_shared {
    @read_buffers(pages, edit bytes)
  } else {
    bytes.parallel_chunks(pages.size.ceil_div(shares) * @size, (start, edit share) => {
      @read_buffers(pages[start / @size..][..share.size / @size], edit share)
    })
  }
}

fn Cells.read_buffers(self, pages: [u32], edit bytes: [u8]) {
  for at, page in pages {
    if pages.get(at + 1) is some(next) { @prefetch(@buffer_of(next)) }
    bytes.chunk(at, @size).copy_from(@bytes.chunk(@buffer_of(page), @size))
  }
}

pub fn Cells.copy_pages(edit self, originals: [u32], first_copy: u32) {
  if @layout is :packed {
    for at, from in originals {
      @bytes.copy_items(Int(from) * @size, (first_copy + at) * @size, @size)
    }
  } else {
    edit words = @words[..]
    for at, from in originals { words[first_copy + at] = words[from] }
  }
}

// Lets go of some pages' bytes. Neither they nor their copies may be read or discarded afterward.
pub fn Cells.discard(edit self, pages: [u32]) {
  if @layout is not :pooled { return }
  for page in pages { @free.push(@words[page]) }
}

// Gives a buffer to each of some pages. Those that were freed together stay in order, since they're
// often neighbors, and memory is quickest when it's read forward.
fn Cells.take_buffers(edit self, first: u32, count: u32) {
  reused = min(count, @free.size)
  edit buffers = @words[first..][..count]
  buffers[..reused].copy_from(@free.last_items(reused))
  @free.truncate(@free.size - reused)
  for edit buffer in buffers[reused..] {
    buffer = @unused
    @unused += 1
  }
}
