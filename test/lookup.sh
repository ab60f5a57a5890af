#!/bin/sh
# Checks that a lookup takes no more work on a large or full drive than on a small one.
set -e

. test/helpers/work.sh

# Fills some percent of a drive, writes a few more sectors, and does some lookups.
program() {
  cat <<END
fn run(blocks: Int, fast_pages: Int, percent: Int, writes: Int, lookups: Int) -> Int {
  var drive = Drive(Config { geometry: Geometry { blocks, fast_pages, sector_size: 1 } })
  drive.write(0, List.filled(drive.capacity * percent / 100, u8(1)))
  drive.restart_report()
  for at in 0..writes { drive.write(at * 2, [2]) }
  var found = 0
  for at in 0..lookups { found += Int(drive.locate(at * 7919 % drive.capacity) is not none) }
  found
}
run($1, $2, $3, $4, $5)
END
}

# After a few writes, a lookup searches the staged ones too.
for writes in 0 40; do
  small=$(added_work 16 16 50 $writes)
  for shape in "4000 16" "16 4000"; do
    for percent in 0 50 100; do
      large=$(added_work $shape $percent $writes)
      check_no_more_work "$shape, $percent% full, $writes writes" "$large" "$small"
    done
  done
done
