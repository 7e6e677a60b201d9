#!/usr/bin/env python3
# Runs a large factory through the built program, and checks every worker, area and total against a
# calculation in floats. An argument sets the number of workers, who each have five years of shifts.
# The factory is run as it is, then by month with 60 revisions, and then with repeated readings too.
import collections
import datetime
import json
import math
import os
import random
import subprocess
import sys
import tempfile

WORKERS = int(sys.argv[1]) if len(sys.argv) > 1 else 200
DAYS = [str(datetime.date(2021, 1, 1) + datetime.timedelta(n)) for n in range(5 * 365)]
FORMULA = {"criterion_level": 90, "criterion_minutes": 480, "exchange_rate": 5, "threshold": 80}
BANDS = [(0, 0, 0), (50, 2, 0), (100, 5, 20), (200, 12, 60)]  # Dose, allowance and rest.
ALREADY_DUE = "(due on the recorded levels)"
rng = random.Random(1)


def readings(days):
    return [{"date": day, "level": rng.randrange(750, 980) / 10} for day in days]


def levels_by_day(area):
    recorded = {reading["date"]: reading["level"] for reading in area["recorded"]}
    new = {reading["date"]: reading["level"] for reading in area["new"]}
    levels, level, is_measured, unmeasured = {}, None, False, set()
    for day in DAYS:
        level = levels[day] = new.get(day, recorded.get(day, level))
        if day in area["machine_changes"]:
            is_measured = False
        if day in new or day in recorded:
            is_measured = True
        if not is_measured:
            unmeasured.add(day)

    next_new = next_record = None
    for day in reversed(DAYS):
        next_new, next_record = new.get(day, next_new), recorded.get(day, next_record)
        if next_new is not None:
            levels[day] = next_new
        elif next_record is not None and day in unmeasured:
            levels[day] = next_record
        if day in area["machine_changes"]:
            next_new = next_record = None
    return levels


# The area with each new reading as loud as the loudest of its survey.
def at_loudest(area, survey_days):
    surveys, end = [], 0
    for reading in sorted(area["new"], key=lambda reading: reading["date"]):
        at = DAYS.index(reading["date"])
        if at >= end:
            surveys.append([])
            changes = [DAYS.index(day) for day in area["machine_changes"] if day > reading["date"]]
            end = min([at + survey_days] + changes)
        surveys[-1].append(reading)

    new = [
        {**reading, "level": max(other["level"] for other in survey)}
        for survey in surveys
        for reading in survey
    ]
    return {**area, "new": new}


# The area with more new readings, in the days around each of its own and each machine change.
def with_repeats(area):
    days = [reading["date"] for reading in area["new"]] + area["machine_changes"]
    near = {day for at in map(DAYS.index, days) for day in DAYS[max(at - 6, 0) : at + 6]}
    return {**area, "new": readings(rng.sample(sorted(near), len(near) // 3))}


def recorded_by_day(area):
    return levels_by_day({**area, "new": []})


def random_shift(day):
    _, paid, rest = rng.choice(BANDS)
    minutes = {name: rng.randrange(241) for name in rng.sample(names, 3)}
    return {"date": day, "minutes": minutes, "paid": paid, "rest_credited": rest}


def random_revision():
    formula = {
        "criterion_level": rng.randrange(87, 92),
        "criterion_minutes": rng.choice([450, 480]),
        "exchange_rate": rng.choice([4, 5]),
        **rng.choice([{}, {"threshold": 80}]),
    }
    rise = rng.randrange(-1, 4)
    raised = [(dose, allowance + rise, rest + 5 * rise + 5) for dose, allowance, rest in BANDS[1:]]
    bands = BANDS[:1] + raised[rng.randrange(2) :]
    both = {"formula": formula, "bands": bands}
    return rng.choice([{"formula": formula}, {"bands": bands}, both])


def terms_by_day(revisions):
    terms, by_day = {"formula": FORMULA, "bands": BANDS}, {}
    for day in DAYS:
        terms = by_day[day] = {**terms, **revisions.get(day, {})}
    return by_day


def written(terms):
    if "bands" not in terms:
        return terms
    columns = ["from_dose", "allowance", "rest_minutes"]
    bands = [{"name": f"from {band[0]}", **dict(zip(columns, band))} for band in terms["bands"]]
    return {**terms, "bands": bands}


def doses_by_area(shift, levels, formula):
    def dose(level, minutes):
        if level < formula.get("threshold", 0):
            return 0
        doublings = (level - formula["criterion_level"]) / formula["exchange_rate"]
        return 100 * minutes / formula["criterion_minutes"] * 2**doublings

    day = shift["date"]
    return [dose(levels[name][day], minutes) for name, minutes in shift["minutes"].items()]


# The cents and the minutes of rest that a shift with these doses still lacks.
def shortfall(shift, doses, bands):
    # Rounding puts a dose that's exactly on a band's edge back there.
    dose = round(sum(doses), 9)
    _, allowance, rest = [band for band in bands if band[0] <= dose][-1]
    return max(allowance - shift["paid"], 0) * 100, max(rest - shift["rest_credited"], 0)


def split(amount, weights):
    whole = sum(weights)
    parts = [amount * weight // whole for weight in weights]
    by_remainder = sorted(range(len(weights)), key=lambda at: -(amount * weights[at] % whole))
    for at in by_remainder[: amount - sum(parts)]:
        parts[at] += 1
    return parts


# Returns a worker's cents, minutes of rest and rest days for each month, and adds the first two to
# `by_area`.
def correct(worker, terms, levels, by_area):
    by_month, rest = collections.defaultdict(lambda: [0, 0, 0]), 0
    for shift in sorted(worker["shifts"], key=lambda shift: shift["date"]):
        formula, bands = terms[shift["date"]]["formula"], terms[shift["date"]]["bands"]
        now = doses_by_area(shift, levels, formula)
        before = doses_by_area(shift, recorded_levels, formula)
        lacking = shortfall(shift, now, bands)
        month = by_month[shift["date"][:7]]
        days, rest = divmod(rest + lacking[1], 480)
        month[2] += days
        for column, (owed, due) in enumerate(zip(lacking, shortfall(shift, before, bands))):
            month[column] += owed
            by_area[ALREADY_DUE][column] += min(owed, due)
            if owed > due:
                added = [math.ceil(round((a - b) * 100, 7)) for a, b in zip(now, before)]
                louder = {name: dose for name, dose in zip(shift["minutes"], added) if dose > 0}
                for name, part in zip(louder, split(owed - due, list(louder.values()))):
                    by_area[name][column] += part
    return {month: figures for month, figures in by_month.items() if any(figures)}


def add_up(rows):
    return [sum(column) for column in zip(*rows)]


def row(label, cents, *counts):
    return label.split() + [f"{cents // 100}.{cents % 100:02}"] + [str(count) for count in counts]


def expect_section(report, title, expected):
    lines = report.split(f"\n{title}\n")[1].split("\n\n")[0].splitlines()[1:]
    assert len(lines) == len(expected), f"{title}: expected {len(expected)} rows, got {len(lines)}"
    for line, words in zip(lines, expected):
        assert line.split() == words, f"{title}: expected {words}, but got {line}"


def readings_before_records(areas):
    for name, area in areas.items():
        for new in sorted(area["new"], key=lambda reading: reading["date"]):
            later = [record["date"] for record in area["recorded"] if record["date"] > new["date"]]
            if later:
                yield [name, new["date"], f"{new['level']:.1f}", min(later)]


def check(areas, revisions, options, survey_days=None):
    agreement = {**written({"formula": FORMULA, "bands": BANDS}), "rest_day_minutes": 480}
    if revisions:
        agreement["revisions"] = [{"from": day, **written(new)} for day, new in revisions.items()]
    warned = list(readings_before_records(areas))
    case = {"agreement": agreement, "areas": areas, "workers": workers}
    if survey_days:
        case["survey_days"] = survey_days
        areas = {name: at_loudest(area, survey_days) for name, area in areas.items()}
    with tempfile.NamedTemporaryFile("w") as file:
        file.write(json.dumps(case))
        file.flush()
        report = subprocess.check_output([os.environ["PROGRAM"], *options, file.name], text=True)

    terms, by_area = terms_by_day(revisions), collections.defaultdict(lambda: [0, 0])
    levels = {name: levels_by_day(area) for name, area in areas.items()}
    by_worker = {name: correct(worker, terms, levels, by_area) for name, worker in workers.items()}
    by_worker["Total"] = {
        month: add_up(own[month] for own in by_worker.values() if month in own)
        for month in sorted(set().union(*by_worker.values()))
    }
    worker_rows = [row(name, *add_up(own.values())) for name, own in by_worker.items()]
    expect_section(report, "Owed", worker_rows)

    if options:
        period_rows = [
            row(f"{name} {month}", *own[month]) for name, own in by_worker.items() for month in own
        ]
        expect_section(report, "Owed by period", period_rows)

    already_due = row(ALREADY_DUE, *by_area.pop(ALREADY_DUE))
    largest_first = sorted(sorted(by_area), key=by_area.get, reverse=True)
    area_rows = [row(name, *by_area[name]) for name in largest_first]
    expect_section(report, "Areas responsible", area_rows + [already_due])
    expect_section(report, "Warning: new readings that are older than a record", warned)


names = [f"area-{n}" for n in range(60)]
areas = {
    name: {
        "recorded": readings(DAYS[::90]),
        "new": readings(rng.sample(DAYS, 3)),
        "machine_changes": rng.sample(DAYS, 4),
    }
    for name in names
}
recorded_levels = {name: recorded_by_day(area) for name, area in areas.items()}
workers = {
    f"worker-{n}": {"shifts": [random_shift(day) for day in rng.sample(DAYS, 1250)]}
    for n in range(WORKERS)
}
revisions = {day: random_revision() for day in rng.sample(DAYS, 60)}
check(areas, {}, [])
check(areas, revisions, ["--by", "month"])
check({name: with_repeats(area) for name, area in areas.items()}, revisions, ["--by", "month"], 7)
