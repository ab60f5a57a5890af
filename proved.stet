// Laws about several calls, stated only by what a user of the drive can see. This file is only here
// for its proofs, and can't be imported by users.

import ./burstfold { Config, Drive, Percent, Stretch }
import ./counters { count_up }

// Anything that a user can do to a drive.
pub type Step =
  | write(Int, List<u8>)
  | read(Int, Size)
  | trim(Int, Int)
  | idle(Duration)
  | set_fast_share(Percent)
  | restart_report

// A sector reads back as it was last written, whatever comes in between: writes and trims of other
// sectors, refused requests, reads, quiet spells and changes of share. The drive may start in any
// state, so this covers an overwrite in the middle of a fold.
pub fn write_and_read_back(edit drive: Drive, sector: Int, bytes: [u8], steps: [Step]) -> List<u8> {
  require 0 <= sector < drive.capacity, bytes.size == drive.sector_size
  proved require steps.all(step => not touches(step, sector, drive.sector_size))

  claim succeeds and result == bytes

  drive.write(sector, bytes)
  read_after(edit drive, sector, steps)
}

// A trimmed sector reads as zeros, until it's written again.
pub fn trim_and_read_back(edit drive: Drive, sector: Int, steps: [Step]) -> List<u8> {
  require 0 <= sector < drive.capacity
  proved require steps.all(step => not touches(step, sector, drive.sector_size))

  claim succeeds and result == repeated_byte(0, drive.sector_size)

  drive.trim(sector, 1)
  read_after(edit drive, sector, steps)
}

// Any sectors of the capacity can be written, in any order and with no quiet spell.
pub fn write_all_with_no_rest(edit drive: Drive, sectors: [Int], bytes: [u8]) {
  require sectors.all(sector => 0 <= sector < drive.capacity), bytes.size == drive.sector_size

  claim succeeds
  claim terminates
  claim never panics except [count_up]

  for sector in sectors { drive.write(sector, bytes) }
}

// A drive that was made with a limit keeps to it, after any calls. This goes by the chip's own
// clock, and not by the receipt.
pub fn time_one_sector(settings: Config, steps: [Step], sector: Int, bytes: [u8]) -> Duration {
  require bytes.size == settings.geometry.sector_size

  claim if succeeds and settings.max_wait is some(limit) { result <= limit }

  var drive = Drive(settings)
  for step in steps {
    invariant drive.max_wait == settings.max_wait and drive.sector_size == bytes.size

    take_step(edit drive, step) catch _ {}
  }

  prove bytes.size / drive.sector_size == 1
  start = drive.usage().busy
  drive.write(sector, bytes)
  drive.usage().busy - start
}

// A new drive that's set to a share is the very drive that's made with it.
pub fn set_share_of_new_drive(settings: Config, share: Percent) -> (Drive, Drive) {
  claim succeeds == (settings.is_possible() and settings.has_possible_wait())
  claim if succeeds { identical(result.0, result.1) }

  var changed = Drive(settings)
  changed.set_fast_share(share)
  made = Drive(Config { ..settings, fast_share: share })
  prove changed.capacity == made.capacity
  (changed, made)
}

pub proof fn no_share_allows_no_fast_block(drive: Drive) {
  require drive.fast_share() == 0

  claim drive.fast_limit() == 0
}

pub proof fn no_two_sectors_share_a_page(drive: Drive, one: Int, other: Int) {
  require 0 <= one < other < drive.capacity

  claim drive.locate(one) is none or drive.locate(one) != drive.locate(other)
}

pub proof fn fast_area_is_within_its_limit(drive: Drive) {
  claim drive.fast_blocks() <= drive.fast_limit()
}

pub proof fn every_sector_is_in_one_stretch(drive: Drive) {
  (stretches, paces) = (drive.report.stretches, drive.report.paces)
  claim every at, stretch in stretches {
    stretch.sectors >= 1 and stretch.start == if at == 0 { 0 } else { end_of(stretches[at - 1]) }
  }

  claim paces.size == if stretches.last() is some(last) { end_of(last) } else { 0 }
}

// A stretch has its first sector's pace, and ends just at the next sector that falls or recovers.
pub proof fn report_has_just_the_falls_and_recoveries(drive: Drive, row: Int, at: Int) {
  (stretches, paces) = (drive.report.stretches, drive.report.paces)

  require 0 <= row < stretches.size

  (stretch, recovery) = (stretches[row], drive.report.setting())
  claim paces.get(stretch.start) == stretch.pace
  claim if stretch.start < at <= end_of(stretch) and paces.get(at) is some(pace) {
    falls = Int(pace) > Int(stretch.pace)
    recovers = at + recovery <= paces.size
      and every next in at..at + recovery { Int(paces[next]) < Int(stretch.pace) }
    (at == end_of(stretch)) == (falls or recovers)
  }
}

spec fn end_of(stretch: Stretch) -> Int { stretch.start + stretch.sectors }

fn read_after(edit drive: Drive, sector: Int, steps: [Step]) -> List<u8> {
  proved require 0 <= sector < drive.capacity
  proved require steps.all(step => not touches(step, sector, drive.sector_size))

  claim succeeds and result == (old drive).contents()[sector]

  for step in steps {
    invariant drive.contents()[sector] == (old drive).contents()[sector]

    take_step(edit drive, step) catch _ {}
  }

  var bytes = List.filled(drive.sector_size, u8(1))
  drive.read(sector, edit bytes)
  bytes
}

fn take_step(edit drive: Drive, step: Step) {
  claim every sector, bytes in (old drive).contents() {
    touches(step, sector, drive.sector_size) or drive.contents()[sector] == bytes
  }

  match step {
    :write(first, bytes) => drive.write(first, bytes)
    :read(first, size) => {
      var bytes = List.filled(size, u8(0))
      drive.read(first, edit bytes)
    }
    :trim(first, count) => drive.trim(first, count)
    :idle(budget) => drive.idle(budget)
    :set_fast_share(share) => drive.set_fast_share(share)
    :restart_report => drive.restart_report()
  }
}

spec fn touches(step: Step, sector: Int, sector_size: Int) -> Bool {
  match step {
    :write(first, bytes) => sector_size > 0 and first <= sector < first + bytes.size / sector_size
    :trim(first, count) => first <= sector < first + count
    :read(_, _) | :idle(_) | :set_fast_share(_) | :restart_report => false
  }
}
