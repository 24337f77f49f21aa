#!/bin/sh
# Follows README.md in a new program, and runs its two examples. The one that keeps a volume in a
# file is run 200 times, eight at a time, on a new site.
set -eu

package=$(pwd)
work=$(mktemp -d)
trap 'rm -rf "$work"' EXIT

# Prints README.md's block of code that starts with this line.
block() { sed -n "\\,^$1,,/^\`\`\`\$/p" "$package/README.md" | sed '/^```$/,$d'; }

cd "$work"
stet new site tool empty
cd site
stet add "$package" local/volmap

block 'import local/volmap' > src/main.stet
test "$(stet run)" = "$(printf 'Bicycle, hardly used\n30 bytes')"

# The second is demo/keep.stet, but for its first comment and the package's name.
block 'import io$' > src/main.stet
sed -n 's,import volmap,import local/volmap,; /^import io$/,$p' "$package/demo/keep.stet" |
  diff - src/main.stet

block '  may edit ' > "$work/grant"
sed "\\,^limits src/main.stet\$,r $work/grant" package.stet > "$work/package.stet"
mv "$work/package.stet" package.stet
stet build --dev -o "$work/keep"

mkdir "$work/in_turn" "$work/at_once"
cd "$work/in_turn"
test "$(../keep)" = 'Posted listing 0'
test "$(../keep)" = 'Posted listing 1'

cd "$work/at_once"
for runner in $(seq 8); do
  for _ in $(seq 25); do ../keep; done > "posted.$runner" &
done
wait

seq -f 'Posted listing %g' 0 199 > expected
sort -k3n posted.* | diff expected -
test "$(../keep)" = 'Posted listing 200'
