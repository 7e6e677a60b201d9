#!/bin/sh
# Adds the library to a project of its own, as a user would, and calls it from there.
set -eu

library=$(cd "$(dirname "$0")/.." && pwd)
scratch=$(mktemp -d)
trap 'rm -rf "$scratch"' EXIT
cd "$scratch"

stet new payroll tool empty
cd payroll
stet add "$library" factory/backpay
cp "$library/examples/factory.json" src/
cat > src/main.stet <<'END'
import factory/backpay { Case, correct, correct_by_period }
import factory/backpay/dates { LateDate }
import json
import time { Date }

const example: Str = embed "factory.json"

fn main() {
  var case = json.decode_strict<Case>(example)
  owed = correct(case).owed.pay
  years = (correct_by_period(case, :year).periods else []).map(total => total.period)
  case.as_of = Date.of(2026, 11, 16)
  _ = correct(case) catch LateDate(late) { return Console.print("{owed} in {years}, late {late.date}") }
}
END

expected='33.00 in [2026], late 2026-11-17'
printed=$(stet run)
[ "$printed" = "$expected" ] || { echo "expected $expected, but got: $printed"; exit 1; }
