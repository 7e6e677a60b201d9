#!/bin/sh
# Adds the library to a project of its own, as a user would, and calls it from there.
set -eu

library=$(cd "$(dirname "$0")/.." && pwd)
scratch=$(mktemp -d)
trap 'rm -rf "$scratch"' EXIT
cd "$scratch"

stet new payroll tool empty
cd payroll
stet add "$library" factory/backpay
cp "$library/examples/factory.json" src/

# Callers import these types from these modules, so that has to work wherever they're declared.
cat > src/parts.stet <<'END'
import factory/backpay { Correction, NewReading, OutdatedReading, ReadingBeforeRecord }
import factory/backpay/periods { Period, PeriodTotal }
import factory/backpay/surveys { Area, Level, Reach, Reading, Readings, SurveyDays }
import factory/backpay/workers { RestDayMinutes }
import time { Date }

pub const week: SurveyDays = 7
pub const rest_day: RestDayMinutes = 480

pub fn measured_once(date: Date) -> Area {
  new: Readings = [Reading { date, level: Level.units(880) }]
  Area { recorded: [], new, machine_changes: [] }
}

pub fn describe(correction: Correction) -> Text {
  NewReading { area, reach, .. } = correction.new_readings[1]
  outdated: OutdatedReading = correction.outdated_readings[0]
  early: List<ReadingBeforeRecord> = correction.readings_before_records
  totals: List<PeriodTotal> = correction.periods else []
  "{area} {reach == Reach.unlimited} {outdated.reading.level} {early.size}"
    + " {totals[0].period == Period { year: 2026 }}"
}
END

cat > src/main.stet <<'END'
import factory/backpay { Case, correct, correct_by_period }
import factory/backpay/dates { LateDate }
import factory/backpay/names { AlikeWorkers }
import factory/backpay/terms { Revision }
import factory/backpay/workers { Refusal }
import json
import time { Date }
import ./parts

const example: Str = embed "factory.json"

fn example_with(right: Str, wrong: Str) -> Case {
  json.decode_strict<Case>(example.replace(right, wrong))
}

fn print_slips() {
  _ = correct(example_with("Bo", "ANN")) catch AlikeWorkers(alike) { Console.print(alike.second) }

  var day_off = example_with(`"allowance": 0`, `"allowance": 2`)
  day_off.workers["Bo"].shifts[0].minutes = Map()
  _ = correct(day_off) catch Refusal { reason: :no_time, .. } { Console.print("no time") }

  var case = example_with(`"2026-11-17", "level": 89.5`, `"2016-11-17", "level": 89.5`)
  from = case.workers["Ann"].shifts[0].date
  case.agreement.revisions = [Revision { from, bands: [case.agreement.bands[0]] }]
  correction = correct(case)
  areas = correction.readings_before_records.map(new => new.area)
  Console.print("{correction.revisions_ending_rest} {areas.join(" ")}")
}

fn print_parts() {
  var case = json.decode_strict<Case>(example)
  case.survey_days = parts.week
  case.agreement.rest_day_minutes = parts.rest_day
  case.areas["mill"] = parts.measured_once(case.workers["Ann"].shifts[0].date)
  Console.print(parts.describe(correct_by_period(case, :year)))
}

fn main() {
  print_slips()
  print_parts()
  var case = json.decode_strict<Case>(example)
  owed = correct(case).owed.pay
  years = (correct_by_period(case, :year).periods else []).map(total => total.period)
  case.as_of = Date.of(2026, 11, 16)
  _ = correct(case) catch LateDate(late) { return Console.print("{owed} in {years}, late {late.date}") }
}
END

expected='ANN
no time
[2026-03-09] weld
weld true 85.0 0 true
33.00 in [2026], late 2026-11-17'
printed=$(stet run)
[ "$printed" = "$expected" ] || { echo "expected $expected, but got: $printed"; exit 1; }
