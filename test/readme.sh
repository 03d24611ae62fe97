#!/bin/sh
# Follows the README as a newcomer would, and checks that each example prints what's shown after it.
set -eu

. test/support/importing.sh

# Prints one of the README's fenced blocks, given its language and its number among those, from 1.
block() {
  awk -v fence="\`\`\`$1" -v wanted="$2" '
    /^```/ { is_inside = ($0 == fence && ++seen == wanted); next }
    is_inside
  ' "$package/README.md"
}

# The commands make a project beside the package, so they start from a link to it.
ln -s "$package" "$scratch/rollback"
cd "$scratch/rollback"
eval "$(block sh 1)"

example_count=$(grep -c '^```stet$' "$package/README.md")
for example in $(seq "$example_count"); do
  {
    # Each later example takes the place of the first one's `main`.
    if [ "$example" -gt 1 ]; then block stet 1 | sed '/^fn main/,$d'; fi
    block stet "$example"
  } > src/main.stet

  stet prove
  stet run > "$scratch/printed"
  block text "$example" | diff - "$scratch/printed"
done
