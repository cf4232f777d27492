#!/bin/sh
# Runs README's example, and checks that each print gives what its comment says.

set -e
mkdir -p tmp
folder=$(mktemp -d tmp/readme.XXXXXX)
trap 'rm -r "$folder"' EXIT

# Inside the package's own folder, it's imported without a scope.
sed -n '/^```stet$/,/^```$/p' README.md | sed '/^```/d; s|energy/loadshare|loadshare|' \
  > "$folder/main.stet"
sed -n 's|.*Console\.print.*  // ||p' "$folder/main.stet" > "$folder/expected"
stet run "$folder/main.stet" > "$folder/printed"
diff "$folder/expected" "$folder/printed"
