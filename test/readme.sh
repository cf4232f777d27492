#!/bin/sh
# Runs each of README's examples, and checks that each print gives what its comment says.

set -e
mkdir -p tmp
folder=$(mktemp -d tmp/readme.XXXXXX)
trap 'rm -r "$folder"' EXIT

# Inside the package's own folder, it's imported without a scope.
sed 's|energy/loadshare|loadshare|' README.md | awk -v folder="$folder" '
  /^```$/ { file = "" }
  file { print > file }
  /^```stet$/ { file = folder "/example_" (++count) ".stet" }
'

for example in "$folder"/example_*.stet; do
  sed -n 's|.*Console\.print.*  // ||p' "$example" > "$folder/expected"
  stet run "$example" > "$folder/printed"
  diff "$folder/expected" "$folder/printed"
done
