#!/bin/sh
# Checks how much work calls take once their numbers are long. `stet eval --cost` counts it in units
# of about a nanosecond, and gives the same count on every run.

status=0

# Runs SETUP, and prints the work that CALL then takes. The second count includes the first.
work() {
  output=$(printf '%s\n  _ = %s\n' "$1" "$2" | stet eval tests/workloads.tests --cost 2>&1)
  printf '%s\n' "$output" | awk '
    / => ok$/ { passed += 1 }
    $1 == "cost:" { counts[++seen] = $2 }
    END { if (passed != 2 || seen != 2) exit 1; printf "%.0f\n", counts[2] - counts[1] }
  ' || { printf '%s\n' "$output" >&2; return 1; }
}

# After SETUP, CALL takes at most LIMIT units.
at_most() {
  units=$(work "$2" "$3") || exit 1
  [ "$units" -le "$1" ] || { echo "$3 took $units units, and may take $1"; status=1; }
}

# If `long` has 8 times the digits, CALL takes at most 10 times the work, beyond what the optional
# call EXCEPT takes. Both can also use `short`, and whatever SETUP names.
is_linear() {
  less=$(extra_work 10 "$@") || exit 1
  more=$(extra_work 13 "$@") || exit 1
  [ "$more" -le $((10 * less)) ] || { echo "$2 grew from $less units to $more"; status=1; }
}

extra_work() {
  setup="var long = long_fraction($1), short = Fraction(-355, 113); $2"
  units=$(work "$setup" "$3") || return 1
  excepted=0
  if [ -n "$4" ]; then excepted=$(work "$setup" "$4") || return 1; fi
  echo $((units - excepted))
}

for call in add sub mul div compare; do
  is_linear '' "long.$call(short)"
  is_linear '' "short.$call(long)"
done

is_linear 'var a = curve_with(long), b = curve_with(short)' 'a.add(b)'
is_linear 'var curve = curve_with(short)' 'curve.slope_at(long)'
is_linear 'var curve = curve_with(short)' 'curve.supply_at(long)'

# A charge looks up the cost at the end of the range, and the rest only meets its short numbers.
is_linear 'var curve = curve_with(long)' 'curve.with_charge(short, "-1", "3")' 'curve.cost_at("2")'

# A split's cost squares the total. Apart from that one number, each source only meets a long price,
# or a long part of a tie.
is_linear 'var curved = Pool(generators(20)), curve = curved.curve(), total = long.add("3000")' \
  'curved.split(total)' 'curve.cost_at(total)'
is_linear 'var tied = Pool(tariffs(5) + tariffs(5)), curve = tied.curve(), total = long.add("3000")' \
  'tied.split(total)' 'curve.cost_at(total)'

at_most 1000000000 'var curves = tariffs(100)' 'added_up(curves)'
at_most 200000000 'var sources = generators(100)' 'Pool(sources).curve()'
at_most 20000000 'var pool = Pool(generators(100))' 'pool.split("20000")'
at_most 20000000 'var curve = Pool(generators(100)).curve()' 'curve.with_charge("2", "20000", "1e6")'

# One pool can be split many times, so a split neither sorts again nor looks at every piece.
at_most 9000000 'var pool = Pool(plain_fleet(1000))' 'pool.split("50000")'
at_most 300000 'var pool = Pool(staircases(3, 5000))' 'pool.split("7000")'

# A split in steps goes by the number of sources, and not by the number of steps.
for step in 0.1 0.000001 1e-15; do
  at_most 400000000 'var pool = Pool(rounded_generators(1000))' \
    "pool.split_in_steps(\"200000\", \"$step\")"
done

# Here the search has thousands of steps to go, and mustn't look at every source for each.
at_most 1000000000 'var pool = Pool(ragged(10000))' 'pool.split_in_steps("9000", "1")'

# Nearly every share's cost has a denominator of its own, so their sum is very long.
at_most 3000000000 'var pool = Pool(plain_fleet(20000))' 'pool.split_in_steps("1000000", "1")'

# A fleet's long sums take little work for each source, whoever asks for one and whatever it's of:
# the shares' costs, the lowest amounts' costs or a caller's own numbers.
is_quick() { at_most $((10000 * 200000)) "var fleet = plain_fleet(10000)" "$1"; }

is_quick 'share_load(fleet)'
is_quick 'share_load(cut_to(fleet, "3", "3"))'
is_quick 'Pool(cut_to(fleet, "3", "3")).curve()'
is_quick 'Fraction.sum(fleet.map(curve => curve.pieces[0].linear))'

# Overtime puts a corner inside each source, so nearly every corner of the pool has a long cost.
at_most 1000000000 'var fleet = with_overtime(plain_fleet(5000))' 'Pool(fleet).split("250000")'

exit $status
