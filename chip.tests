import sim
import tasks

fn small_chip() -> Chip {
  Chip(Geometry { blocks: 2, fast_pages: 2, sector_size: 2 }, Timing {})
}

// Programs one page, and returns its number.
fn Chip.program(edit self, block: u32, bytes: [u8]) -> u32 {
  require bytes.size == @geometry.sector_size

  _ = @program_all(block, 1, bytes)
  @end_page(block) - 1
}

fn Chip.bytes_at(edit self, page: u32) -> [u8; 2] {
  var bytes = [u8(0); 2]
  @read(page, edit bytes)
  bytes
}

test "the same block holds three times as much in the dense mode" {
  var chip = small_chip()
  chip.open(1, :fast)
  expect chip.room(1) == 2
  expect chip.erase(1, 1s)
  chip.open(1, :dense)
  expect chip.room(1) == 6
}

test "a page and its copy read back, and each operation takes its mode's time" {
  var chip = small_chip()
  chip.open(0, :fast)
  chip.open(1, :dense)
  expect chip.program(0, "ab") == 0 and chip.program(0, "cd") == 1
  expect chip.usage().busy == 100us
  chip.copy_pages(0, [1], 1)
  expect chip.end_page(1) == 7
  expect chip.usage().busy == 310us
  expect chip.bytes_at(0) == ['a', 'b'] and chip.bytes_at(6) == ['c', 'd']
  expect chip.usage()
    == Usage { busy: 340us, fast_reads: 2, dense_reads: 1, fast_programs: 2, dense_programs: 1 }
}

test "a suspended erase resumes where it stopped" {
  var chip = small_chip()
  chip.open(0, :fast)
  expect not chip.erase(0, 2ms)
  expect chip.erase(0, 2ms)
  expect chip.usage() == Usage { busy: 3ms, erases: 1 }
}

type Misuse =
  | reopen
  | read_blank_page
  | copy_blank_page
  | program_unopened
  | program_past_end
  | read_while_erasing
  | open_while_erasing

fn commit(misuse: Misuse) {
  var chip = small_chip()
  chip.open(0, :fast)
  _ = chip.program(0, "ab")
  if misuse is :read_while_erasing | :open_while_erasing { _ = chip.erase(0, 1us) }
  match misuse {
    :reopen | :open_while_erasing => chip.open(0, :dense)
    :read_blank_page => _ = chip.bytes_at(1)
    :copy_blank_page => chip.copy_pages(0, [1], 0)
    :read_while_erasing => _ = chip.bytes_at(0)
    :program_unopened => _ = chip.program(1, "ab")
    :program_past_end => for _ in 0..2 { _ = chip.program(0, "cd") }
  }
}

test "breaking a rule of flash is a panic" {
  sim.allow_panics(1)
  misuse = each(Misuse.all)
  expect tasks.isolated(() => commit(misuse)) fails tasks.StopReport { .. }
}

test Geometry.is_addressable {
  Geometry { blocks: 0x5555_5555, fast_pages: 1 }                       => true
  Geometry { blocks: 0x5555_5556, fast_pages: 1 }                       => false
  Geometry { blocks: max_pages, fast_pages: max_pages }                 => false
  Geometry { blocks: 1 << 20, fast_pages: 256, sector_size: max_pages } => false
}
