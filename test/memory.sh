#!/bin/sh
# Checks that pooling and splitting a fleet takes memory in proportion to the fleet's own, however
# its sources were shaped. `stet eval --cost` gives the same count of bytes on every run.

status=0

# Sharing a load among FLEET takes at most 6 times the memory that making it does.
is_small() {
  output=$(printf 'var fleet = %s\n  _ = share_load(fleet)\n' "$1" \
    | stet eval tests/workloads.tests --cost 2>&1)
  printf '%s\n' "$output" | awk '
    / => ok$/ { passed += 1 }
    $1 == "cost:" { bytes[++seen] = $7 }
    END { exit !(passed == 2 && seen == 2 && bytes[1] > 0 && bytes[2] <= 6 * bytes[1]) }
  ' || { printf '%s\n' "$output"; status=1; }
}

plain='plain_fleet(3000)'
overtime="with_overtime($plain)"
rebate="charged($plain, \"-1\", \"0\", \"4\")"
tiers="charged($overtime, \"1/3\", \"7\", \"1000\")"
for fleet in "$plain" "$overtime" "$rebate" "$tiers"; do
  is_small "$fleet"
  is_small "cut_to($fleet, \"0\", \"9\")"
  is_small "cut_to($fleet, \"3\", \"1000\")"
done

is_small 'with_overtime(tariffs(1000))'
is_small 'cut_to(tariffs(1000), "60", "333")'

exit $status
