// The drive's policy in its plainest form: a sector and a page at a time, with lists that are
// searched. The real drive has to give exactly these answers, so don't tune this or share its code.

import burstfold { Config, Location, Mode, Pace, Percent, Receipt, Stretch, Timing, Usage }

data Page { block: Int, at: Int }
data Contents { sector: Int, bytes: List<u8> }

// A written sector, with the number of sectors that held data before it.
pub data Written { pace: Pace, used: Int, time: Duration }

data Block {
  mode: Mode = :dense,
  pages: List<Contents> = [],
  live: Int = 0,
  closed_at: Int = 0,
  erased_for: Duration = 0us,
}

data Fold {
  mode: Mode,
  target: Int,
  sources: List<Int> = [],
  next: Int = 0,
  originals: List<Page> = [],
  // The sources that it took because there were too many hot blocks.
  hot_sources: List<Int> = [],
}

pub type PlainDrive {
  config: Config,
  blocks: List<Block>,
  pages: List<Page?>,
  hot_until: List<Int>,
  erased: List<Int>,
  stale: List<Int> = [],
  cold: List<Int> = [],
  hot: List<Int> = [],
  // The closed dense blocks, in the order that they were closed or last lost a page.
  dense: List<Int> = [],
  open_fast: [Int?; 2] = [none, none],
  open_dense: Int? = none,
  fold: Fold? = none,
  // The end and the length of each write's run.
  runs: List<(Int, Int)> = [],
  now: Int = 0,
  pub readonly used: Int = 0,
  pub readonly fast_blocks: Int = 0,
  pub readonly usage: Usage = Usage {},
  // Every sector since the report began.
  pub written: List<Written> = [],
}

pub fn PlainDrive.new(config: Config, capacity: Int) -> PlainDrive {
  PlainDrive {
    config,
    blocks: List.filled(config.geometry.blocks, Block {}),
    pages: List.filled(capacity, none),
    hot_until: List.filled(capacity, 0),
    erased: List.filled_by(config.geometry.blocks, block => block),
  }
}

pub fn PlainDrive.write(edit self, first: Int, bytes: [u8]) -> Receipt {
  size = @config.geometry.sector_size
  count = bytes.size / size
  var receipt = Receipt { time: 0us, pace: :fast }, length = count
  for (end, earlier) in @runs.last_items(64) {
    if end == first { length = max(length, earlier + count) }
  }

  if count > 0 { @runs.push((first + count, length)) }
  is_stream = length >= @config.stream_sectors
  for at in 0..count {
    (before, used) = (@usage, @used)
    contents = Contents { sector: first + at, bytes: bytes[at * size..][..size] }
    if is_stream or not @write_fast(contents) { @write_dense(contents) }
    if @config.max_wait is none {
      while @fast_blocks > @fast_limit() { @shrink_fast_area() }
    } else if @urgent_fold() is some(mode) and (mode is :dense or @gather_fast_blocks()) {
      for _ in 0..@pages_per_sector() {
        if @step_fold(mode) { break }
      }
    }

    (time, pace) = (@usage.busy - before.busy, pace_of(before, @usage, is_stream))
    @written.push(Written { pace, used, time })
    receipt.time += time
    if time > receipt.longest { receipt.longest = time }
    if Int(pace) > Int(receipt.pace) { receipt.pace = pace }
  }

  receipt
}

pub fn PlainDrive.read(edit self, first: Int, count: Int) -> (List<u8>, Duration) {
  var bytes = List<u8>()
  start = @usage.busy
  for sector in first..first + count {
    match @pages[sector] {
      some(page) => bytes.append(@read_page(page).bytes)
      none => bytes.grow_by(@config.geometry.sector_size, 0)
    }
  }

  (bytes, @usage.busy - start)
}

pub fn PlainDrive.trim(edit self, first: Int, count: Int) {
  for sector in first..first + count { @point(sector, none) }
}

pub fn PlainDrive.idle(edit self, budget: Duration) -> Duration {
  (start, timing) = (@usage.busy, @config.timing)
  spell = min(budget, 1us * (1 << 60) - start)
  while @usage.busy - start < spell {
    while @hot.first() is some(block) and @now - @blocks[block].closed_at >= @config.hot_window {
      @cold.push(@hot.remove(0))
    }

    left = spell - (@usage.busy - start)
    if not @stale.is_empty() {
      @erase(left)
      continue
    }

    mode = @fold?.mode else @urgent_fold() else @due_fold() else break
    if timing.read(mode) + timing.dense_program > left { break }
    if @urgent_fold() != :fast or @gather_fast_blocks() { _ = @step_fold(mode, is_idle: true) }
  }

  @usage.busy - start
}

pub fn PlainDrive.fast_share(self) -> Percent { @config.fast_share }

pub fn PlainDrive.set_fast_share(edit self, share: Percent) -> Duration {
  (start, earlier) = (@usage.busy, @config.fast_share)
  @config.fast_share = share
  while share < earlier and @fast_blocks > @fast_limit(@lead()) { @shrink_fast_area() }
  @usage.busy - start
}

pub fn PlainDrive.locate(self, sector: Int) -> Location? {
  page = try @pages[sector]
  Location { block: page.block, page: page.at, mode: @blocks[page.block].mode }
}

pub fn PlainDrive.is_folding(self) -> Bool { @fold is not none }

pub fn PlainDrive.fast_limit(self, more: Int = 0) -> Int {
  needed = min(@used + more, @pages.size).ceil_div(3 * @config.geometry.fast_pages)
  (@config.geometry.blocks - 4 - needed) * @config.fast_share / 100
}

pub fn PlainDrive.burst_room(self) -> Int {
  if @spare_blocks() < @reserve() { return 0 }
  var count = 0
  if not @may_grow_by(0) {
    while @fast_blocks <= @fast_limit(count + 1 + @lead()) { count += 1 }
    return count
  }

  while count < @spare_blocks() - @reserve() and @may_grow_by(count + 1) { count += 1 }
  @open_fast_room() + count * @config.geometry.fast_pages
}

pub fn PlainDrive.stretches(self) -> List<Stretch> {
  stretches_of(@written, @config.recovery_sectors else (16 * @config.geometry.fast_pages))
}

// Works a whole report out afresh, by looking ahead from each sector.
pub fn stretches_of(written: [Written], recovery_sectors: Int) -> List<Stretch> {
  var stretches = List<Stretch>()
  for start, sector in written {
    begins = if stretches.last() is some(current) {
      Int(sector.pace) > Int(current.pace)
        or (written.size - start >= recovery_sectors
          and written[start..][..recovery_sectors].all(next => Int(next.pace) < Int(current.pace)))
    } else {
      true
    }

    if begins {
      stretches.push(Stretch { pace: sector.pace, start, used: sector.used })
    }

    edit last = stretches[stretches.size - 1]
    last.sectors += 1
    last.time += sector.time
    if sector.time > last.longest { last.longest = sector.time }
  }

  stretches
}

fn pace_of(before: Usage, after: Usage, is_stream: Bool) -> Pace {
  if after.dense_reads > before.dense_reads { return :compacting }
  if after.fast_reads > before.fast_reads { return :folding }
  if after.dense_programs > before.dense_programs and after.erases > before.erases {
    return :dense_erasing
  }

  if is_stream { return :streaming }
  if after.dense_programs > before.dense_programs { return :overflow }
  if after.erases > before.erases { :erasing } else { :fast }
}

fn PlainDrive.write_fast(edit self, contents: Contents) -> Bool {
  @now += 1
  var is_hot = @now <= @hot_until[contents.sector]
  @hot_until[contents.sector] = @now + @config.hot_window
  if @open_fast[Int(is_hot)] is none {
    if @spare_blocks() > @reserve() and @may_grow_by(1) {
      @open_fast[Int(is_hot)] = @open(:fast)
    } else {
      is_hot = not is_hot
    }
  }

  block = @open_fast[Int(is_hot)] else return false
  @point(contents.sector, @program(block, contents))
  if @room(block) == 0 {
    @open_fast[Int(is_hot)] = none
    @blocks[block].closed_at = @now
    if is_hot { @hot.push(block) } else { @close(block) }
  }

  true
}

fn PlainDrive.write_dense(edit self, contents: Contents) {
  while @open_dense is none and @spare_blocks() == 0 {
    expect @config.max_wait is none
    @line_up_fast_blocks()
    mode = if @cold.is_empty() { Mode.dense } else { :fast }
    while not @step_fold(mode) {}
  }

  block = @open_dense else @open(:dense)
  @point(contents.sector, @program(block, contents))
  @open_dense = block
  if @room(block) == 0 {
    @open_dense = none
    @close(block)
  }
}

fn PlainDrive.shrink_fast_area(edit self) {
  if not @gather_fast_blocks() { return }
  while not @step_fold(:fast) {}
}

// Gets fast blocks ready for a fold that can't wait. Returns false if that leaves nothing to fold.
fn PlainDrive.gather_fast_blocks(edit self) -> Bool {
  @line_up_fast_blocks()
  if @fold is none and @cold.size < 3 {
    for open in replace(edit @open_fast, [none, none]) {
      if open is some(block) { @close(block) }
    }
  }

  @fold is not none or not @cold.is_empty()
}

// What the limit leaves time for, beside a sector's own program and two erases.
fn PlainDrive.pages_per_sector(self) -> Int {
  Timing { fast_read, dense_read, fast_program, dense_program, erase } = @config.timing
  limit = @config.max_wait else panic("only a drive with a limit spreads its folds")
  left = limit - max(fast_program, dense_program) - erase - erase
  min(left / (max(fast_read, dense_read) + dense_program), 3 * @config.geometry.fast_pages)
}

fn PlainDrive.reserve(self) -> Int {
  if @config.max_wait is none { 0 } else { 1 }
}

// The sectors that it takes to do two folds.
fn PlainDrive.lead(self) -> Int {
  if @config.max_wait is none { return 0 }
  2 * (3 * @config.geometry.fast_pages).ceil_div(@pages_per_sector())
}

fn PlainDrive.urgent_fold(self) -> Mode? {
  if @spare_blocks() >= @reserve() and @fast_blocks <= @fast_limit(@lead()) { return none }
  if @fast_blocks > 0 { :fast } else { :dense }
}

fn PlainDrive.line_up_fast_blocks(edit self) {
  while @fold is none and @cold.size < 3 and @hot.size > 0 { @cold.push(@hot.remove(0)) }
}

fn PlainDrive.excess_hot_blocks(self) -> Int { max(@hot.size - @fast_limit() / 2, 0) }

fn PlainDrive.due_fold(self) -> Mode? {
  ready = @cold.size + @excess_hot_blocks()
  if ready >= 3 or (ready > 0 and not @may_grow_by(1)) { return :fast }
  unneeded = @config.geometry.blocks - 4 - @used.ceil_div(3 * @config.geometry.fast_pages)
  wanted = if @config.fast_share < 25 { unneeded / 4 } else { @fast_limit() }
  if @fast_blocks + @spare_blocks() < wanted + @reserve() { :dense } else { none }
}

fn PlainDrive.spare_blocks(self) -> Int { @erased.size + @stale.size - Int(@fold is none) }

fn PlainDrive.open_fast_room(self) -> Int {
  @open_fast.sum(open => if open is some(block) { @room(block) } else { 0 })
}

fn PlainDrive.may_grow_by(self, blocks: Int) -> Bool {
  room = @open_fast_room() + blocks * @config.geometry.fast_pages
  @fast_blocks + blocks <= @fast_limit(room + @lead())
}

// Copies at most one page, and returns true if that ended the fold.
fn PlainDrive.step_fold(edit self, mode: Mode, is_idle: Bool = false) -> Bool {
  var fold = @fold.take() else Fold { mode, target: @open(:dense) }
  if @next_live_page(edit fold, is_idle) is some(page) {
    _ = @program(fold.target, @read_page(page))
    fold.originals.push(page)
    if @room(fold.target) > 0 {
      @fold = fold
      return false
    }
  }

  for at, page in fold.originals {
    if @is_live(page) { @point(@sector_in(page), Page { block: fold.target, at }) }
  }

  for source in fold.sources {
    keeps_turn = fold.mode is :fast and @blocks[source].live > 0
    edit line = if fold.hot_sources.has(source) { @hot } else { @cold }
    if keeps_turn { line.insert(0, source) } else { @close(source) }
  }

  @close(fold.target)
  true
}

fn PlainDrive.next_live_page(edit self, edit fold: Fold, is_idle: Bool) -> Page? {
  loop {
    while fold.sources.last() is some(block) and fold.next < @blocks[block].pages.size {
      page = Page { block, at: fold.next }
      fold.next += 1
      if @is_live(page) { return page }
    }

    if is_idle and fold.mode is :fast and @cold.is_empty() and @excess_hot_blocks() > 0 {
      fold.hot_sources.push(@hot[0])
      fold.sources.push(@hot.remove(0))
    } else {
      fold.sources.push(try @take_source(fold.mode))
    }

    fold.next = 0
  }
}

fn PlainDrive.take_source(edit self, mode: Mode) -> Int? {
  if mode is :fast {
    return if @cold.is_empty() { none } else { @cold.remove(0) }
  }

  at = try @dense.find_min_by(block => @blocks[block].live)
  if @blocks[@dense[at]].live == 3 * @config.geometry.fast_pages { none } else { @dense.remove(at) }
}

fn PlainDrive.sector_in(self, page: Page) -> Int { @blocks[page.block].pages[page.at].sector }
fn PlainDrive.is_live(self, page: Page) -> Bool { @pages[@sector_in(page)] == page }

// Points a sector at a page or at nothing, and retires the page that it had.
fn PlainDrive.point(edit self, sector: Int, page: Page?) {
  if page is some(newer) {
    @blocks[newer.block].live += 1
    @used += 1
  }

  block = replace(edit @pages[sector], page)?.block else return
  @used -= 1
  @blocks[block].live -= 1
  if @dense.has(block) or (@blocks[block].live == 0 and (@cold.has(block) or @hot.has(block))) {
    @dense.retain(other => other != block)
    @cold.retain(other => other != block)
    @hot.retain(other => other != block)
    @close(block)
  }
}

fn PlainDrive.open(edit self, mode: Mode) -> Int {
  if @erased.is_empty() { @erase(@config.timing.erase) }
  block = @erased.remove(0)
  @blocks[block] = Block { mode }
  @fast_blocks += Int(mode is :fast)
  block
}

fn PlainDrive.close(edit self, block: Int) {
  is_fast = @blocks[block].mode is :fast
  if @blocks[block].live == 0 {
    @fast_blocks -= Int(is_fast)
    @stale.push(block)
  } else if is_fast {
    @cold.push(block)
  } else {
    @dense.push(block)
  }
}

fn PlainDrive.erase(edit self, limit: Duration) {
  edit block = @blocks[@stale[0]]
  spent = min(limit, @config.timing.erase - block.erased_for)
  block.erased_for += spent
  @usage.busy += spent
  if block.erased_for == @config.timing.erase {
    @usage.erases += 1
    @erased.push(@stale.remove(0))
  }
}

fn PlainDrive.room(self, block: Int) -> Int {
  @blocks[block].mode.bits * @config.geometry.fast_pages - @blocks[block].pages.size
}

fn PlainDrive.program(edit self, block: Int, contents: Contents) -> Page {
  mode = @blocks[block].mode
  @usage.busy += @config.timing.program(mode)
  if mode is :fast { @usage.fast_programs += 1 } else { @usage.dense_programs += 1 }
  @blocks[block].pages.push(contents)
  Page { block, at: @blocks[block].pages.size - 1 }
}

fn PlainDrive.read_page(edit self, page: Page) -> Contents {
  mode = @blocks[page.block].mode
  @usage.busy += @config.timing.read(mode)
  if mode is :fast { @usage.fast_reads += 1 } else { @usage.dense_reads += 1 }
  @blocks[page.block].pages[page.at]
}
