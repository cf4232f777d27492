#!/bin/sh
# Checks how much work calls take once their numbers are long. `stet eval --cost` counts it in units
# of about a nanosecond, and gives the same count on every run.

status=0

# Runs SETUP, and prints the work that CALL then takes. The second count includes the first.
work() {
  output=$(printf '%s\n  _ = %s\n' "$1" "$2" | stet eval tests/measured.tests --cost 2>&1)
  printf '%s\n' "$output" | awk '
    / => ok$/ { passed += 1 }
    $1 == "cost:" { counts[++seen] = $2 }
    END { if (passed != 2 || seen != 2) exit 1; printf "%.0f\n", counts[2] - counts[1] }
  ' || { printf '%s\n' "$output" >&2; return 1; }
}

# After SETUP, CALL takes at most LIMIT units.
at_most() {
  units=$(work "$2" "$3") || exit 1
  [ "$units" -le "$1" ] || { echo "$3 took $units units, and may take $1"; status=1; }
}

# If `long` has 8 times the digits, CALL takes at most 10 times the work. The call can also use
# `short`, and whatever SETUP names.
is_linear() {
  setup="var short = Fraction(-355, 113); $1"
  less=$(work "var long = long_fraction(10); $setup" "$2") || exit 1
  more=$(work "var long = long_fraction(13); $setup" "$2") || exit 1
  [ "$more" -le $((10 * less)) ] || { echo "$2 grew from $less units to $more"; status=1; }
}

for call in add sub mul div compare; do
  is_linear '' "long.$call(short)"
  is_linear '' "short.$call(long)"
done

is_linear 'var a = curve_with(long), b = curve_with(short)' 'a.add(b)'
is_linear 'var curve = curve_with(short)' 'curve.slope_at(long)'
is_linear 'var curve = curve_with(short)' 'curve.supply_at(long)'

at_most 1000000000 'var curves = tariffs(100)' 'added_up(curves)'
at_most 200000000 'var sources = generators(100)' 'Pool(sources)'
at_most 20000000 'var pool = Pool(generators(100))' 'pool.split("20000")'

exit $status
