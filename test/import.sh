#!/bin/sh
# Adds the package to a new project, as a user would. Stet mustn't warn of a panic, a guard or a loop,
# and a program that may neither panic nor hang has to be able to read labels from outside.
set -eu

package=$PWD
scratch=$(mktemp -d)
trap 'rm -rf "$scratch"' EXIT

cd "$scratch"
stet new importer tool empty
cd importer

report=$(stet add "$package" local/bands 2>&1)
if echo "$report" | grep -E 'panic|guard|terminate'; then exit 1; fi

cat > src/main.stet <<'END'
must not panic
must terminate

import local/bands { Bands, Number }

type Usd = Decimal(2)

fn main() {
  prices = Bands.read(Env.args().map(label => "{label}"), step: Number(1))
  price = Number.from_decimal(Usd.units(Env.args().size))
  if prices.classify(price) is :band(at) { Console.print("{price} is in band {at}") }
}
END
stet prove
