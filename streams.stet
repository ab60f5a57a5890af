// Spots runs of sequential writes, even when other writes come in between.

// The number of recent writes that a new one can continue.
const remembered = 64

// For each recent write, the sector after its last, and the length of the run that ended there.
pub type Streams {
  ends: [u32; remembered] = [0; remembered],
  lengths: [u32; remembered] = [0; remembered],
  oldest: Int = 0,
} where 0 <= oldest < remembered

pub fn Streams.new() -> Streams { Streams {} }

// Records a write, and returns the length in sectors of the run that it ends.
pub simd fn Streams.note_write(edit self, first: u32, count: u32) -> u32 {
  var continued: u32 = 0
  for at in 0..remembered {
    continued = max(continued, if @ends[at] == first { @lengths[at] } else { 0 })
  }

  @ends[@oldest] = first + count
  @lengths[@oldest] = continued + count
  @oldest = (@oldest + 1) % remembered
  continued + count
}
