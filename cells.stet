// Holds the bytes of a chip's pages, in the way that's quickest for their size.

import hint

pub const word_size = 4

// Up to this size, copying a page's bytes is quicker than looking up its buffer.
const most_packed = 64

// - `word`: a page's four bytes are its item of `words`.
// - `packed`: the pages are side by side in `bytes`.
// - `pooled`: `bytes` is a pool of buffers, and a page's item of `words` is its buffer's number. A
//   copy shares the original's buffer, so memory is only touched for data that's live.
type Layout = word | packed | pooled

pub type Cells {
  size: u32,
  layout: Layout,
  words: List<u32>,
  bytes: List<u8>,
  // The buffers that have been given back, and the first that has never been used. Buffer 0 is
  // never written, so that a page that hasn't been either reads as zeros.
  free: List<u32> = [],
  unused: u32 = 1,
}

pub fn Cells.new(pages: Size, size: u32) -> Cells {
  layout: Layout = if size == word_size {
    :word
  } else if size <= most_packed {
    :packed
  } else {
    :pooled
  }

  Cells {
    size,
    layout,
    words: List.filled(if layout is :packed { 0 } else { pages }, u32(0)),
    bytes: List.filled(if layout is :word { 0 } else { pages * size }, u8(0)),
  }
}

// Writes some pages in a row, from the start of the bytes.
pub inline fn Cells.write(edit self, first: u32, count: u32, bytes: [u8]) {
  if @layout is :word {
    for at, edit word in @words[first..][..count] { word = bytes.load_le32(at * word_size) }
  } else {
    @write_bytes(first, count, bytes[..Int(count) * @size])
  }
}

fn Cells.write_bytes(edit self, first: u32, count: u32, bytes: [u8]) {
  hint.no_inline()
  if @layout is :packed {
    return @bytes[Int(first) * @size..][..bytes.size].copy_from(bytes)
  }

  for at in 0..Int(count) {
    @words[first + at] = @take_buffer()
    @bytes.chunk(@words[first + at], @size).copy_from(bytes.chunk(at, @size))
  }
}

pub inline fn Cells.read(self, page: u32, edit bytes: [u8]) {
  if bytes.size == word_size and @layout is :word {
    bytes.store_le32(0, @words[page])
  } else {
    @read_bytes(page, edit bytes)
  }
}

fn Cells.read_bytes(self, page: u32, edit bytes: [u8]) {
  hint.no_inline()
  bytes.copy_from(@bytes.chunk(@buffer_of(page), @size))
}

fn Cells.buffer_of(self, page: u32) -> u32 {
  if @layout is :pooled { @words[page] } else { page }
}

pub fn Cells.read_all(self, pages: [u32], edit bytes: [u8]) {
  if @layout is :word {
    for at, page in pages { bytes.store_le32(at * word_size, @words[page]) }
  } else {
    for at, page in pages { @read(page, edit bytes.chunk(at, @size)) }
  }
}

pub fn Cells.copy_pages(edit self, originals: [u32], first_copy: u32) {
  if @layout is :packed {
    for at, from in originals {
      @bytes.copy_items(Int(from) * @size, (first_copy + at) * @size, @size)
    }
  } else {
    edit words = @words[..]
    for at, from in originals { words[first_copy + at] = words[from] }
  }
}

// Lets go of some pages' bytes. Neither they nor their copies may be read or discarded afterward.
pub fn Cells.discard(edit self, pages: [u32]) {
  if @layout is not :pooled { return }
  for page in pages { @free.push(@words[page]) }
}

fn Cells.take_buffer(edit self) -> u32 {
  if @free.pop() is some(buffer) { return buffer }
  @unused += 1
  @unused - 1
}
