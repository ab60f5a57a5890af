#!/bin/sh
# Checks that a lookup takes no more work on a large or full drive than on a small one. The work is
# counted by `stet eval --cost`, so it doesn't depend on the machine or its load.
set -e

# Prints the work to fill some percent of a drive, write a few more sectors, and do some lookups.
work() {
  stet eval burstfold.stet --cost <<END | sed -n 's/.*: \([0-9]*\) units of work.*/\1/p'
fn run(blocks: Int, fast_pages: Int, percent: Int, writes: Int, lookups: Int) -> Int {
  var drive = Drive(Config { geometry: Geometry { blocks, fast_pages, sector_size: 1 } })
  drive.write(0, List.filled(drive.capacity * percent / 100, u8(1)))
  drive.restart_report()
  for at in 0..writes { drive.write(at * 2, [2]) }
  var found = 0
  for at in 0..lookups { found += Int(drive.locate(at * 7919 % drive.capacity) is not none) }
  found
}
run($1, $2, $3, $4, $5)
END
}

work_of_lookups() {
  with=$(work "$@" 1000)
  without=$(work "$@" 0)
  test "$with" -gt "$without"
  echo $((with - without))
}

# After a few writes, a lookup searches the staged ones too.
for writes in 0 40; do
  small=$(work_of_lookups 16 16 50 $writes)
  for shape in "4000 16" "16 4000"; do
    for percent in 0 50 100; do
      large=$(work_of_lookups $shape $percent $writes)
      echo "$shape, $percent% full, $writes writes: $large, against $small"
      test "$large" -le $((small * 101 / 100))
    done
  done
done
