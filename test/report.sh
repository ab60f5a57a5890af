#!/bin/sh
# Checks that writes take no more work under a long report than under one that's just been restarted.
# The work is counted by `stet eval --cost`, so it doesn't depend on the machine or its load.
set -e

# Prints the work for a stream and 50,000 rewrites, an optional restart, and some more rewrites.
# Every other rewrite waits for an erase. So a setting of 1 gives a stretch for nearly each, and a
# very long one leaves them all in an unfinished row.
work() {
  stet eval burstfold.stet --cost <<END | sed -n 's/.*: \([0-9]*\) units of work.*/\1/p'
fn run(recovery_sectors: Int, restarts: Bool, writes: Int) -> Int {
  geometry = Geometry { blocks: 16, fast_pages: 2, sector_size: 1 }
  var drive = Drive(Config { geometry, stream_sectors: 4, recovery_sectors })
  drive.write(0, "1234")
  for _ in 0..50_000 { drive.write(0, [1]) }
  if restarts { drive.restart_report() }
  for at in 0..writes { drive.write(0, if at == 0 { "1234" } else { "1" }) }
  drive.report.stretches.size
}
run($1, $2, $3)
END
}

work_of_writes() {
  with=$(work "$@" 1000)
  without=$(work "$@" 0)
  test "$with" -gt "$without"
  echo $((with - without))
}

for setting in 1 1000000; do
  short=$(work_of_writes $setting true)
  long=$(work_of_writes $setting false)
  echo "a setting of $setting: $long, against $short"
  test "$long" -le $((short * 101 / 100))
done
