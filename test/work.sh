#!/bin/sh
# Checks how much work calls take once their numbers are long. `stet eval --cost` counts it in units
# of about a nanosecond, and gives the same count on every run.

status=0

# Runs SETUP, and prints the work that CALL then takes.
work() {
  output=$(printf '%s\n  _ = %s\n' "$1" "$2" | stet eval tests/measured.tests --cost 2>&1)
  printf '%s\n' "$output" | awk '
    is_done { print $2; is_found = ($1 == "cost:"); exit }
    /^  _ = .* => ok$/ { is_done = 1 }
    END { exit !is_found }
  ' || { printf '%s\n' "$output" >&2; return 1; }
}

# After SETUP, CALL takes at most LIMIT units.
at_most() {
  units=$(work "$2" "$3") || exit 1
  [ "$units" -le "$1" ] || { echo "$3 took $units units, and may take $1"; status=1; }
}

at_most 1000000000 'var curves = tariffs(100)' 'added_up(curves)'
at_most 200000000 'var sources = generators(100)' 'Pool(sources)'

exit $status
