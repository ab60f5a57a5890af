// Spots runs of sequential writes, even when other writes come in between.

// The number of recent writes that a new one can continue.
const remembered = 64

const tally_bits = 12

// For each recent write, the sector after its last, and the length of the run that ended there.
pub type Streams {
  ends: [u32; remembered] = [0; remembered],
  lengths: [u32; remembered] = [0; remembered],
  oldest: Int = 0,
  // The number of ends that have each hash, which spares most writes a search.
  tallies: [u8; 1 << tally_bits] = [0; 1 << tally_bits],
} where 0 <= oldest < remembered
  claim every at, length in @lengths { length <= @ends[at] }
  claim every key, tally in @tallies { tally == @ends.count(end => hash(end) == key) }

pub fn Streams.new() -> Streams {
  var streams = Streams {}
  streams.tallies[hash(0)] = remembered
  streams
}

// Records a write, and returns the length in sectors of the run that it ends.
pub inline fn Streams.note_write(edit self, first: u32, count: u32) -> u32 {
  proved require first + count <= 0xffff_ffff

  claim never panics

  length = if @tallies[hash(first)] == 0 { count } else { @longest_run_to(first) + count }
  @tallies[hash(@ends[@oldest])] -= 1
  @tallies[hash(first + count)] += 1
  @ends[@oldest] = first + count
  @lengths[@oldest] = length
  @oldest = (@oldest + 1) % remembered
  length
}

simd fn Streams.longest_run_to(self, end: u32) -> u32 {
  claim result <= end

  var longest: u32 = 0
  for at in 0..remembered {
    longest = max(longest, if @ends[at] == end { @lengths[at] } else { 0 })
  }

  longest
}

fn hash(sector: u32) -> u32 { (sector *% 0x9e37_79b1) >> (32 - tally_bits) }
