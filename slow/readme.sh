#!/bin/sh
# Follows README.md as a new user would. Its first program has to print what it shows, and the tests
# in its other examples have to pass.
set -eu

package=$(cd "$(dirname "$0")/.." && pwd)
work=$(mktemp -d)
trap 'rm -rf "$work"' EXIT

# It's given a language and a number from 1, and prints that block of README.md.
block() {
  awk -v fence="\`\`\`$1" -v wanted="$2" '
    /^```/ { is_inside = $0 == fence && ++count == wanted; next }
    is_inside
  ' "$package/README.md"
}

mkdir "$work/user"
cd "$work/user"
block sh 1 | sed 's|DIR|"$1"|' > "$work/set_up"
sh -e "$work/set_up" "$package"

block stet 1 > src/main.stet
block sh 2 > "$work/run"
sh -e "$work/run" > "$work/printed"
block text 1 | diff - "$work/printed"

for number in $(seq 2 "$(grep -c '^```stet' "$package/README.md")"); do
  { block stet "$number"; printf '\nfn main() {}\n'; } > src/main.stet
  stet test
done

echo "README.md's examples run as shown."
