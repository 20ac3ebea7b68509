#!/bin/sh
# Releases separate programs that have added the package: README.md's examples, one for each call in
# its tables, and one that makes them all. A caller proves again the claims that its calls rest on,
# without proofs/found/, so the package's own proof doesn't show that these release.
#
# Run it from the package's folder, after a change to code or proofs. It takes some minutes.
set -e
package=$PWD
work=$(mktemp -d)
trap 'rm -rf "$work"' EXIT

# A proof that this machine has kept would hide one that a caller can't find.
export STET_CACHE="$work/cache"

cd "$work"
stet new app tool > /dev/null
cd app
rm src/main.tests src/rules.stet test/run.sh
stet add "$package" decide/payoff

# Releases the program on standard input.
release() {
  echo "== $1"
  rm -rf proofs
  cat > src/main.stet
  stet check --fix
  stet release
  out/main
}

example() {
  awk -v wanted="$1" '/^```/ { inside = /stet/ && ++seen == wanted; next } inside' "$package/README.md"
}

example 1 | release "the first example"
example 2 | release "the second example"

# Each call in README.md's tables, with what to print of it.
calls='picnic().conditions
odds().list()
picnic().scores(:worst_expected_value(ranges()))
picnic().choose(:least_regret).actions
picnic().scores(:expected_value(odds()))
picnic().regrets()
picnic().without_dominated().actions.size
picnic().flips("rain", odds()).size
picnic().leeway("rain", odds()).probability
picnic().leeway_line("rain", odds())
radar().results
picnic().appraise(radar(), odds()).worth
picnic().ceiling(odds())
picnic().decide([radar()], odds()).options
picnic().decision_flips([radar()], "rain", odds()).size
picnic().decision_leeway([radar()], "rain", odds()).probability
picnic().decision_leeway_line([radar()], "rain", odds())'

# Writes a program that prints each of these lines' values.
program() {
  cat <<'END'
import decide/payoff { Action, Bounds, Fraction, Inspection, Probabilities, Ranges, Table }

pub fn picnic() -> Table {
  Table(["rain", "sun"], [
    Action("go ahead", Fraction.parse_all(["-60", "100"])),
    Action("rent a tent", Fraction.parse_all(["40", "70"])),
  ])
}

pub fn odds() -> Probabilities { Probabilities(Fraction.parse_all(["10%", "90%"])) }

pub fn ranges() -> Ranges {
  Ranges(List.filled(2, Bounds(Fraction.from_int(0), Fraction.from_int(1))))
}

pub fn radar() -> Inspection {
  Inspection("radar", Fraction.from_int(8), ["wet", "fine"], [
    Fraction.parse_all(["1", "0"]),
    Fraction.parse_all(["0", "1"]),
  ])
}

fn main() {
END
  echo "$1" | sed 's/.*/  Console.print("{&}")/'
  echo "}"
}

for name in $(sed -n 's/^| `\([A-Za-z_]*\)(.*/\1/p' "$package/README.md"); do
  program "$calls" | grep -q "[ .(]$name(" || { echo "no program calls $name"; exit 1; }
done

echo "$calls" | while read -r call; do program "$call" | release "$call"; done
program "$calls" | release "every call"
echo "All were released."
