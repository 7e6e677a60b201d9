#!/bin/sh
# Adds the library to a project of its own, as a user would, and calls it from there.
set -eu

library=$(cd "$(dirname "$0")/.." && pwd)
scratch=$(mktemp -d)
trap 'rm -rf "$scratch"' EXIT
cd "$scratch"

stet new payroll tool empty
cd payroll
stet add "$library" factory/backpay
cp "$library/examples/factory.json" src/
cat > src/main.stet <<'END'
import factory/backpay { Case, correct }
import json

const example: Str = embed "factory.json"

fn main() { Console.print("{correct(json.decode_strict<Case>(example)).owed.pay}") }
END

owed=$(stet run)
[ "$owed" = 33.00 ] || { echo "expected 33.00, but got: $owed"; exit 1; }
