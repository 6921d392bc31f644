#!/bin/sh
# Adds the package to a new project, as a user would. Stet mustn't warn of a panic, a guard or a loop,
# and a program that may neither panic nor hang has to be able to read labels from outside, without
# proving any of the package again.
set -eu

package=$PWD
scratch=$(mktemp -d)
trap 'rm -rf "$scratch"' EXIT

# `stet check -v` lists each guard that it takes a claim to prove. Just one makes such a program prove
# the claims behind it, and others besides.
expect_no_guards() {
  listed=$(stet check -v "$1")
  if [ -n "$listed" ]; then
    echo "An importer would have to prove the package's claims again, because of:"
    echo "$listed"
    exit 1
  fi
}

expect_no_guards bands.stet

cd "$scratch"
stet new importer tool empty
cd importer

report=$(stet add "$package" local/bands 2>&1)
if echo "$report" | grep -E 'panic|guard|terminate'; then exit 1; fi

cat > src/main.stet <<'END'
must not panic
must terminate

import local/bands { Bands, Number }

type Usd = Decimal(2)

fn main() {
  prices = Bands.read(Env.args().map(label => "{label}"), step: Number(1))
  price = Number.from_decimal(Usd.units(Env.args().size))
  if prices.classify(price) is :band(at) { Console.print("{price} is in band {at}") }
  if price.to_decimal<Usd>() is some(dollars) { Console.print("that's {dollars} dollars") }
}
END

# The guards in generic functions are only checked where they're called.
expect_no_guards src/main.stet

report=$(stet prove 2>&1) || { echo "$report"; exit 1; }
if echo "$report" | grep '^Proved'; then exit 1; fi
