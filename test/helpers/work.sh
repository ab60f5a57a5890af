# For scripts that compare amounts of work. It's counted by `stet eval --cost`, so it doesn't depend
# on the machine or its load. Source it in the project's folder.
#
# The script defines a shell function `program`, which prints the Stet code for some arguments. The
# last of those is the number of times to repeat what's being measured.

work() {
  program "$@" | stet eval burstfold.stet --cost | sed -n 's/.*: \([0-9]*\) units of work.*/\1/p'
}

# Prints the work that 1,000 repeats add, given the program's other arguments.
added_work() {
  with=$(work "$@" 1000)
  without=$(work "$@" 0)
  test "$with" -gt "$without"
  echo $((with - without))
}

# Takes a label and two amounts of work, and fails if the first is over 1% more than the second.
check_no_more_work() {
  echo "$1: $2, against $3"
  test "$2" -le $(($3 * 101 / 100))
}
