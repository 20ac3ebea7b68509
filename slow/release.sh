#!/bin/sh
# Releases README.md's examples, each as a new program that has added the package. Run it from the
# package's folder. It takes some minutes.
set -e
package=$PWD
work=$(mktemp -d)
trap 'rm -rf "$work"' EXIT

cd "$work"
stet new app tool > /dev/null
cd app
rm src/main.tests src/rules.stet test/run.sh
stet add "$package" decide/payoff

# Releases the program on standard input.
release() {
  echo "== $1"
  cat > src/main.stet
  stet check --fix
  stet release
  out/main
}

example() {
  awk -v wanted="$1" '/^```/ { inside = /stet/ && ++seen == wanted; next } inside' "$package/README.md"
}

example 1 | release "the first example"
example 2 | release "the second example"
