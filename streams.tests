test "interleaved runs are each followed" {
  var streams = Streams()
  for at in u32(0)..100 {
    expect streams.note_write(at * 2, 2) == at * 2 + 2
    expect streams.note_write(1000 + at, 1) == at + 1
  }
}

test "a gap or a rewrite starts a new run" {
  var streams = Streams()
  _ = streams.note_write(10, 5)
  expect streams.note_write(each(10, 14, 16), 1) == 1
}

test "a run is forgotten after 64 other writes" {
  var streams = Streams()
  _ = streams.note_write(0, 5)
  others = each(63, 64)
  for _ in 0..others { _ = streams.note_write(100, 1) }
  expect streams.note_write(5, 1) == if others == 63 { 6 } else { 1 }
}
