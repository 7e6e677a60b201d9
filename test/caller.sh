#!/bin/sh
# Adds the library to a project of its own, as a user would, and calls it from there.
set -eu

library=$(cd "$(dirname "$0")/.." && pwd)
scratch=$(mktemp -d)
trap 'rm -rf "$scratch"' EXIT
cd "$scratch"

stet new payroll tool empty
cd payroll
stet add "$library" factory/backpay
cp "$library/examples/factory.json" src/
cat > src/main.stet <<'END'
import factory/backpay { Case, correct, correct_by_period }
import factory/backpay/dates { LateDate }
import factory/backpay/names { AlikeWorkers }
import factory/backpay/terms { Revision }
import factory/backpay/workers { Refusal }
import json
import time { Date }

const example: Str = embed "factory.json"

fn example_with(right: Str, wrong: Str) -> Case {
  json.decode_strict<Case>(example.replace(right, wrong))
}

fn print_slips() {
  _ = correct(example_with("Bo", "ANN")) catch AlikeWorkers(alike) { Console.print(alike.second) }

  var day_off = example_with(`"allowance": 0`, `"allowance": 2`)
  day_off.workers["Bo"].shifts[0].minutes = Map()
  _ = correct(day_off) catch Refusal { reason: :no_time, .. } { Console.print("no time") }

  var case = example_with(`"2026-11-17", "level": 89.5`, `"2016-11-17", "level": 89.5`)
  from = case.workers["Ann"].shifts[0].date
  case.agreement.revisions = [Revision { from, bands: [case.agreement.bands[0]] }]
  correction = correct(case)
  areas = correction.readings_before_records.map(new => new.area)
  Console.print("{correction.revisions_ending_rest} {areas.join(" ")}")
}

fn main() {
  print_slips()
  var case = json.decode_strict<Case>(example)
  owed = correct(case).owed.pay
  years = (correct_by_period(case, :year).periods else []).map(total => total.period)
  case.as_of = Date.of(2026, 11, 16)
  _ = correct(case) catch LateDate(late) { return Console.print("{owed} in {years}, late {late.date}") }
}
END

expected='ANN
no time
[2026-03-09] weld
33.00 in [2026], late 2026-11-17'
printed=$(stet run)
[ "$printed" = "$expected" ] || { echo "expected $expected, but got: $printed"; exit 1; }
