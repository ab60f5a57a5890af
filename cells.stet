// Holds the bytes of a chip's pages, in the way that's quickest for their size.

part proofs/cells

import parallel
import ./proofs/lists { piece, with_range }

pub const word_size = 4

// Up to this size, copying a page's bytes is quicker than looking up its buffer.
const most_packed = 64

// One core can't use all of memory's bandwidth, so a copy of this many bytes is cut into shares.
const least_shared = 128 * 1024
const shares = 4

// - `word`: a page's four bytes are its item of `words`.
// - `packed`: the pages are side by side in `bytes`.
// - `pooled`: `bytes` is a pool of buffers, and a page's item of `words` is its buffer's number. A
//   copy shares the original's buffer, so memory is only touched for data that's live.
type Layout = word | packed | pooled

pub type Cells {
  pub readonly size: u32,
  layout: Layout,
  words: List<u32>,
  bytes: List<u8>,
  // The buffers that have been given back, and the first that has never been used. Buffer 0 is
  // never written, so that a page that hasn't been either reads as zeros.
  free: List<u32> = [],
  unused: Size = 1,
  // Whether each page's bytes are kept. Of the pages that share a buffer, only one's are.
  pub readonly kept: ProofOnly<List<Bool>>,
}
  claim @size > 0 and (@layout is :word) == (@size == word_size)
  claim 0 < @kept.size <= 1 << 32
  claim @layout is :packed or @words.size == @kept.size
  claim @layout is :word or @bytes.size == @kept.size * @size
  claim @layout is not :pooled or is_pool(@words, @free, @unused, @kept)

// No two kept pages share a buffer, none has a free one, and no buffer is lost or free twice.
spec fn is_pool(words: [u32], free: [u32], unused: Int, kept: [Bool]) -> Bool {
  words.size == kept.size
    and unused == free.size + kept.count_of(true)
    and unused <= kept.size
    and free.all_distinct(buffer => buffer)
    and (every buffer in free { buffer < unused })
    and (every page in 0..kept.size {
      if kept[page] { words[page] < unused and not free.has(words[page]) }
    })
    and every page in 0..kept.size {
      every other in 0..kept.size {
        if kept[page] and kept[other] and page != other { words[page] != words[other] }
      }
    }
}

pub spec fn Cells.keeps(self, page: Int) -> Bool { 0 <= page < @kept.size and @kept[page] }

// What a read of a page gives.
pub spec fn Cells.bytes_of(self, page: Int) -> [u8] {
  opaque

  require 0 <= page < @kept.size

  match @layout {
    :word => @words[page].le_bytes()
    :packed => piece(@bytes, page, @size)
    :pooled => piece(@bytes, @words[page], @size)
  }
}

// What a copy of a page is given: its bytes, or the number of the buffer that has them.
pub spec fn Cells.entry_of(self, page: Int) -> (Int, [u8]) {
  opaque

  require 0 <= page < @kept.size

  if @layout is :packed { (0, piece(@bytes, page, @size)) } else { (@words[page], []) }
}

// The pages outside a range are as they were.
pub spec fn Cells.differs_within(self, before: Cells, first: Int, count: Int) -> Bool {
  @kept.size == before.kept.size and every page in 0..@kept.size {
    first <= page < first + count
      or (@entry_of(page) == before.entry_of(page)
        and (not before.kept[page] or @bytes_of(page) == before.bytes_of(page)))
  }
}

// The last page starts out kept, and has zeros.
pub fn Cells.new(pages: Size, size: u32) -> Cells {
  require 0 < pages <= 1 << 32, size > 0

  claim result.size == size and result.kept.size == pages
  claim every page, is_kept in result.kept { is_kept == (page == pages - 1) }
  claim result.bytes_of(pages - 1) == repeated_byte(0, size)

  layout: Layout = if size == word_size {
    :word
  } else if size <= most_packed {
    :packed
  } else {
    :pooled
  }

  Cells {
    size,
    layout,
    words: List.filled(if layout is :packed { 0 } else { pages }, u32(0)),
    bytes: List.filled(if layout is :word { 0 } else { pages * size }, u8(0)),
    kept: proof_only(range_list(0, pages).map(_ => false).with_item_at(pages - 1, true)),
  }
}

// Writes some pages in a row, from the start of the bytes.
pub inline fn Cells.write(edit self, first: u32, count: u32, bytes: [u8]) {
  proved require first + count <= @kept.size and count * @size <= bytes.size
  proved require every page in first..first + count { not @kept[page] }

  claim @kept == with_range(old @kept, first, count, true)
  claim every at in 0..count { @bytes_of(first + at) == piece(bytes, at, @size) }
  claim @differs_within(old self, first, count)

  if @layout is :word {
    for at, edit word in @words[first..][..count] { word = bytes.load_le32(at * word_size) }
    @kept = proof_only(with_range(@kept, first, count, true))
  } else {
    @write_bytes(first, count, bytes[..Int(count) * @size])
  }
}

fn Cells.write_bytes(edit self, first: u32, count: u32, bytes: [u8]) {
  proved require @layout is not :word
  proved require first + count <= @kept.size and count * @size == bytes.size
  proved require every page in first..first + count { not @kept[page] }

  claim @kept == with_range(old @kept, first, count, true)
  claim every at in 0..count { @bytes_of(first + at) == piece(bytes, at, @size) }
  claim @differs_within(old self, first, count)

  if @layout is :packed {
    @kept = proof_only(with_range(@kept, first, count, true))
    @bytes[Int(first) * @size..][..bytes.size].copy_from(bytes)
    return
  }

  @take_buffers(first, count)
  if bytes.size >= least_shared {
    @sort_buffers(first, count)
    return write_on_all_cores(edit @bytes, @words[first..][..count], @size, bytes)
  }

  spec taken = @words[first..first + count]
  for at, buffer in @words[first..][..count] {
    invariant is_scattered(old @bytes, @bytes, taken[..at], @size, bytes)

    @prefetch(if at + 1 < count { @words[first + at + 1] } else { @free.last() else @unused })
    proof scaling_keeps_order(buffer, @kept.size, @size)
    put_piece(edit @bytes, buffer, @size, bytes.chunk(at, @size))
  }
}

inline fn put_piece(edit pool: [u8], buffer: Int, size: Int, bytes: [u8]) {
  proved require size > 0
    and bytes.size == size
    and 0 <= buffer
    and buffer * size + size <= pool.size

  claim never panics
  claim piece(pool, buffer, size) == bytes
  claim every other: Int {
    other == buffer or piece(pool, other, size) == piece(old pool, other, size)
  }

  pool.chunk(buffer, size).copy_from(bytes)
}

fn Cells.sort_buffers(edit self, first: u32, count: u32) {
  proved require @layout is :pooled and first + count <= @kept.size
  proved require every page in first..first + count { @kept[page] }

  claim is_rising(@words[first..first + count])
  claim every page in 0..@kept.size {
    first <= page < first + count or @words[page] == old @words[page]
  }

  @words[first..][..count].sort()
}

// The buffers are sorted, so each core's are in a part of the pool that no other's are in.
fn write_on_all_cores(edit pool: [u8], buffers: [u32], size: Int, bytes: [u8]) {
  proved require size > 0 and buffers.size > 0 and bytes.size == buffers.size * size
  proved require is_rising(buffers) and buffers.all(buffer => buffer * size + size <= pool.size)

  claim is_scattered(old pool, pool, buffers, size, bytes)
  claim never panics

  prove every at in 0..buffers.size {
    every earlier in 0..at { buffers[earlier] * size + size <= buffers[at] * size }
  }

  (count, share) = (buffers.size, buffers.size.ceil_div(shares))
  var bounds = List.filled_by(count.ceil_div(share), number => buffers[number * share] * size)
  bounds.push(pool.size)
  parallel.parts(edit pool, bounds, (number, edit part) => {
    invariant is_scattered(old pool, pool, buffers[..min(number * share, count)], size, bytes)

    spec (below, above) = (pool[..bounds[number]], pool[bounds[number + 1]..])
    for at in number * share..min((number + 1) * share, count) {
      invariant is_scattered(old pool, below + part + above, buffers[..at], size, bytes)

      part[buffers[at] * size - bounds[number]..][..size].copy_from(bytes.chunk(at, size))
    }
  })
}

// Asks for the start of a buffer, which is enough to set the processor fetching the rest.
fn Cells.prefetch(self, buffer: Size) {
  for at in 0..min(@size, 256) by 64 { @bytes.prefetch(buffer * @size + at) }
}

// The bytes are a page's size, so that tells the layout with one load fewer.
pub inline fn Cells.read(self, page: u32, edit bytes: [u8]) {
  proved require @keeps(page) and bytes.size == @size

  claim bytes == @bytes_of(page)

  if bytes.size == word_size {
    bytes.store_le32(0, @words[page])
  } else {
    @read_bytes(page, edit bytes)
  }
}

fn Cells.read_bytes(self, page: u32, edit bytes: [u8]) {
  bytes.copy_from(@bytes.chunk(@buffer_of(page), @size))
}

fn Cells.buffer_of(self, page: u32) -> u32 {
  if @layout is :pooled { @words[page] } else { page }
}

pub fn Cells.read_all(self, pages: [u32], edit bytes: [u8]) {
  proved require pages.all(page => @keeps(page)) and bytes.size == pages.size * @size

  claim every at, page in pages { piece(bytes, at, @size) == @bytes_of(page) }

  if @layout is :word {
    for at, page in pages {
      // The earlier pages have been read.
      invariant every done in 0..at { piece(bytes, done, word_size) == @bytes_of(pages[done]) }

      spec before = bytes
      bytes.store_le32(at * word_size, @words[page])

      // The word is the page's bytes, and storing it leaves the other pieces alone.
      proof {
        unfold @bytes_of(page)
        after_copy(before, bytes, @words[page].le_bytes(), at, 1, word_size)
      }
    }
  } else if bytes.size < least_shared {
    @read_buffers(pages, edit bytes)
  } else {
    @read_on_all_cores(pages, pages.size.ceil_div(shares), edit bytes)
  }
}

// Each core reads at most `per_core` of the pages.
fn Cells.read_on_all_cores(self, pages: [u32], per_core: Int, edit bytes: [u8]) {
  proved require @layout is not :word and pages.all(page => @keeps(page))
  proved require bytes.size == pages.size * @size and 0 < per_core <= pages.size

  claim every at, page in pages { piece(bytes, at, @size) == @bytes_of(page) }

  step = per_core * @size

  // The bytes and the step are both whole pages.
  proof {
    quotient_bound(bytes.size, @size, pages.size)
    quotient_bound(step, @size, per_core)
  }

  bytes.parallel_chunks(step, (start, edit share) => {
    // The earlier shares have been read.
    invariant @has_read(pages, bytes, min(start, bytes.size))

    spec before = bytes
    proof share_is_whole_pages(bytes.size, step, start, share.size, @size)
    @read_buffers(pages[start / @size..][..share.size / @size], edit share)
    proof @reads_another_share(pages, before, bytes, share, start, min(start + step, bytes.size))
  })

  prove @has_read(pages, bytes, bytes.size)
}

fn Cells.read_buffers(self, pages: [u32], edit bytes: [u8]) {
  proved require @layout is not :word and pages.all(page => @keeps(page))
  proved require bytes.size == pages.size * @size

  claim every at, page in pages { piece(bytes, at, @size) == @bytes_of(page) }

  for at, page in pages {
    invariant every done in 0..at { piece(bytes, done, @size) == @bytes_of(pages[done]) }

    if pages.get(at + 1) is some(next) { @prefetch(@buffer_of(next)) }
    put_piece(edit bytes, at, @size, @bytes.chunk(@buffer_of(page), @size))
  }
}

// The copies aren't kept until `hand_over`.
pub fn Cells.copy_pages(edit self, originals: [u32], first_copy: u32) {
  proved require originals.all(page => @keeps(page)) and first_copy + originals.size <= @kept.size
  proved require every page in first_copy..first_copy + originals.size { not @kept[page] }

  claim every at, from in originals { @entry_of(first_copy + at) == @entry_of(from) }
  claim @differs_within(old self, first_copy, originals.size)

  if @layout is :packed {
    for at, from in originals {
      invariant every done in 0..at {
        piece(@bytes, first_copy + done, @size) == piece(old @bytes, originals[done], @size)
      }

      invariant every page in 0..@kept.size {
        first_copy <= page < first_copy + at
          or piece(@bytes, page, @size) == piece(old @bytes, page, @size)
      }

      spec before = @bytes
      @bytes.copy_items(Int(from) * @size, (first_copy + at) * @size, @size)
      proof after_copy(before, @bytes, piece(before, from, @size), first_copy + at, 1, @size)
    }
  } else {
    edit words = @words[..]
    for at, from in originals {
      invariant every done in 0..at { words[first_copy + done] == (old @words)[originals[done]] }
      invariant every page in 0..words.size {
        first_copy <= page < first_copy + at or words[page] == (old @words)[page]
      }

      words[first_copy + at] = words[from]
    }
  }
}

// If a page is kept, keeps its copy in its place. This is only for proofs, and compiles to nothing.
pub inline fn Cells.hand_over(edit self, from: u32, to: Int) {
  proved require from < @kept.size and 0 <= to < @kept.size and not @kept[to]
  proved require not @kept[from] or @entry_of(to) == @entry_of(from)

  claim @kept == (old @kept).with_item_at(from, false).with_item_at(to, (old @kept)[from])
  claim not (old @kept)[from] or @bytes_of(to) == @bytes_of(from)
  claim @has_bytes_of(old self)

  @kept = proof_only(@kept.with_item_at(from, false).with_item_at(to, @kept[from]))
}

pub spec fn Cells.has_bytes_of(self, before: Cells) -> Bool {
  @kept.size == before.kept.size and every page in 0..@kept.size {
    @entry_of(page) == before.entry_of(page) and @bytes_of(page) == before.bytes_of(page)
  }
}

// Lets go of some pages' bytes. They can't be read, copied or discarded until they're written
// again.
pub fn Cells.discard(edit self, pages: [u32]) {
  proved require pages.all(page => @keeps(page)) and pages.all_distinct(page => page)

  claim @has_bytes_of(old self)
  claim every page, is_kept in @kept { is_kept == ((old @kept)[page] and not pages.has(u32(page))) }

  if @layout is not :pooled {
    @kept =
      proof_only(range_list(0, @kept.size).map(page => @kept[page] and not pages.has(u32(page))))
    return
  }

  for at, page in pages {
    invariant @kept.size == old @kept.size and is_pool(@words, @free, @unused, @kept)
    invariant every other, is_kept in @kept {
      is_kept == ((old @kept)[other] and not pages[..at].has(u32(other)))
    }

    @free.push(@words[page])
    @kept = proof_only(@kept.with_item_at(page, false))
  }
}

// Gives a buffer to each of some pages. Those that were freed together stay in order, since they're
// often neighbors, and memory is quickest when it's read forward.
fn Cells.take_buffers(edit self, first: u32, count: u32) {
  proved require @layout is :pooled and first + count <= @kept.size
  proved require every page in first..first + count { not @kept[page] }

  claim never panics
  claim @kept == with_range(old @kept, first, count, true)
  claim every page in 0..@kept.size {
    first <= page < first + count or @words[page] == old @words[page]
  }

  // There are as many buffers as pages, so the pool never runs out.
  prove with_range(@kept, first, count, true).count_of(true) == @kept.count_of(true) + count
  prove @unused + count - @free.size <= @kept.size

  reused = min(count, @free.size)
  edit buffers = @words[first..][..count]
  buffers[..reused].copy_from(@free.last_items(reused))
  @free.truncate(@free.size - reused)
  for at, edit buffer in buffers[reused..] {
    invariant @unused == old @unused + at

    buffer = u32(@unused)
    @unused += 1
  }

  @kept = proof_only(with_range(@kept, first, count, true))
  prove every page in first..first + count {
    at = page - first
    @words[page]
      == if at < reused { Int((old @free)[@free.size + at]) } else { old @unused + at - reused }
  }
}
