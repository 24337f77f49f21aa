#!/bin/sh
# Runs README.md's example that keeps a volume in a file 200 times, eight at a time, on a new site.
set -eu

site=$(mktemp -d)
trap 'rm -rf "$site"' EXIT

# The example is demo/keep.stet, but for its first comment and the package's name.
sed -n '/^import io$/,/^```$/p' README.md | sed '$d; s,local/volmap,volmap,' > "$site/example"
sed -n '/^import io$/,$p' demo/keep.stet | diff - "$site/example"

stet build demo/keep.stet --dev -o "$site/keep"
cd "$site"
for runner in $(seq 8); do
  for _ in $(seq 25); do ./keep; done > "posted.$runner" &
done
wait

seq -f 'Posted listing %g' 0 199 > expected
sort -k3n posted.* | diff expected -
test "$(./keep)" = 'Posted listing 200'
