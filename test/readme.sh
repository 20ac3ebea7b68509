#!/bin/sh
# Runs each example in README.md, and fails unless it prints the text that's shown after it.
set -e
mkdir -p tmp/readme
trap 'rm -rf tmp/readme' EXIT

# Prints one of README.md's code blocks, given its language and its number.
block() {
  awk -v fence="\`\`\`$1" -v wanted="$2" \
    '/^```/ { inside = $0 == fence && ++seen == wanted; next } inside' README.md
}

count=$(grep -c '^```stet' README.md)
for number in $(seq "$count"); do
  # Inside its own folder, the package goes by its short name.
  block stet "$number" | sed 's|^import decide/payoff|import payoff|' > tmp/readme/main.stet
  stet run tmp/readme/main.stet > tmp/readme/printed
  block text "$number" | diff - tmp/readme/printed
done
