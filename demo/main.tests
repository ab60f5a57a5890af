import system { FakeLog, FakeStdout }

test "the demo's burst ends where the drive expected" {
  set_time_limit(120s)
  var stdout = FakeStdout.new()
  code = with Console = edit stdout, Log = FakeLog.new() { main() }
  expect code == 0
  printed = stdout.out.utf8_lossy()
  expect printed.contains("expects the first 6,992 sectors to be fast")
  expect printed.contains("6,992    200.0         200  20.5  the fast area is full")

  // README.md shows these rows.
  expect printed.contains(
    "none  27,968    44.2      46,520        160.1     455,600             2,168"
  )
  expect printed.contains(
    "12ms  27,968    44.2       8,660        161.2      11,920             2,208"
  )
}
