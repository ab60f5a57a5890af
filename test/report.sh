#!/bin/sh
# Checks that writes take no more work under a long report than under one that's just been restarted.
set -e

. test/helpers/work.sh

# Writes a stream and 50,000 rewrites, may restart the report, and makes some more rewrites.
# Every other rewrite waits for an erase. So a setting of 1 gives a stretch for nearly each, and a
# very long one leaves them all in an unfinished row.
program() {
  cat <<END
fn run(recovery_sectors: Int, restarts: Bool, writes: Int) -> Int {
  geometry = Geometry { blocks: 16, fast_pages: 2, sector_size: 1 }
  var drive = Drive(Config { geometry, stream_sectors: 4, recovery_sectors })
  drive.write(0, "1234")
  for _ in 0..50_000 { drive.write(0, [1]) }
  if restarts { drive.restart_report() }
  for at in 0..writes { drive.write(0, if at == 0 { "1234" } else { "1" }) }
  drive.report.stretches.size
}
run($1, $2, $3)
END
}

for setting in 1 1000000; do
  short=$(added_work $setting true)
  long=$(added_work $setting false)
  check_no_more_work "a setting of $setting" "$long" "$short"
done
