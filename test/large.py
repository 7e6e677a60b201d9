#!/usr/bin/env python3
# Runs a large factory through the built program, and checks every worker, area and total against a
# calculation in floats. An argument sets the number of workers, who each have five years of shifts.
import collections
import datetime
import json
import math
import os
import random
import subprocess
import sys
import tempfile

WORKERS = int(sys.argv[1]) if len(sys.argv) > 1 else 200
DAYS = [str(datetime.date(2021, 1, 1) + datetime.timedelta(n)) for n in range(5 * 365)]
BANDS = [(0, 0, 0), (50, 2, 0), (100, 5, 20), (200, 12, 60)]  # Dose, allowance and rest.
ALREADY_DUE = "(due on the recorded levels)"
rng = random.Random(1)


def readings(days):
    return [{"date": day, "level": rng.randrange(750, 980) / 10} for day in days]


def levels_by_day(area):
    recorded = {reading["date"]: reading["level"] for reading in area["recorded"]}
    new = {reading["date"]: reading["level"] for reading in area["new"]}
    levels, level, is_measured, unmeasured = {}, None, False, set()
    for day in DAYS:
        level = levels[day] = new.get(day, recorded.get(day, level))
        if day in area["machine_changes"]:
            is_measured = False
        if day in new or day in recorded:
            is_measured = True
        if not is_measured:
            unmeasured.add(day)

    next_new = next_record = None
    for day in reversed(DAYS):
        next_new, next_record = new.get(day, next_new), recorded.get(day, next_record)
        if next_new is not None:
            levels[day] = next_new
        elif next_record is not None and day in unmeasured:
            levels[day] = next_record
        if day in area["machine_changes"]:
            next_new = next_record = None
    return levels


def recorded_by_day(area):
    return levels_by_day({**area, "new": []})


def random_shift(day):
    _, paid, rest = rng.choice(BANDS)
    minutes = {name: rng.randrange(241) for name in rng.sample(names, 3)}
    return {"date": day, "minutes": minutes, "paid": paid, "rest_credited": rest}


def doses_by_area(shift, levels):
    def dose(level, minutes):
        return 100 * minutes / 480 * 2 ** ((level - 90) / 5) if level >= 80 else 0

    day = shift["date"]
    return [dose(levels[name][day], minutes) for name, minutes in shift["minutes"].items()]


# The cents and the minutes of rest that a shift with these doses still lacks.
def shortfall(shift, doses):
    # Rounding puts a dose that's exactly on a band's edge back there.
    dose = round(sum(doses), 9)
    _, allowance, rest = [band for band in BANDS if band[0] <= dose][-1]
    return max(allowance - shift["paid"], 0) * 100, max(rest - shift["rest_credited"], 0)


def split(amount, weights):
    whole = sum(weights)
    parts = [amount * weight // whole for weight in weights]
    by_remainder = sorted(range(len(weights)), key=lambda at: -(amount * weights[at] % whole))
    for at in by_remainder[: amount - sum(parts)]:
        parts[at] += 1
    return parts


# Returns a worker's cents, minutes of rest and rest days, and adds the first two to `by_area`.
def correct(worker, by_area):
    total = [0, 0]
    for shift in worker["shifts"]:
        now, before = doses_by_area(shift, levels), doses_by_area(shift, recorded_levels)
        for column, (owed, due) in enumerate(zip(shortfall(shift, now), shortfall(shift, before))):
            total[column] += owed
            by_area[ALREADY_DUE][column] += min(owed, due)
            if owed > due:
                added = [math.ceil(round((a - b) * 100, 7)) for a, b in zip(now, before)]
                louder = {name: dose for name, dose in zip(shift["minutes"], added) if dose > 0}
                for name, part in zip(louder, split(owed - due, list(louder.values()))):
                    by_area[name][column] += part
    return total + [total[1] // 480]


def row(label, cents, *counts):
    return label.split() + [f"{cents // 100}.{cents % 100:02}"] + [str(count) for count in counts]


def expect_section(title, expected):
    lines = report.split(f"\n{title}\n")[1].split("\n\n")[0].splitlines()[1:]
    assert len(lines) == len(expected), f"{title}: expected {len(expected)} rows, got {len(lines)}"
    for line, words in zip(lines, expected):
        assert line.split() == words, f"{title}: expected {words}, but got {line}"


names = [f"area-{n}" for n in range(60)]
areas = {
    name: {
        "recorded": readings(DAYS[::90]),
        "new": readings(rng.sample(DAYS, 3)),
        "machine_changes": rng.sample(DAYS, 4),
    }
    for name in names
}
levels = {name: levels_by_day(area) for name, area in areas.items()}
recorded_levels = {name: recorded_by_day(area) for name, area in areas.items()}
workers = {
    f"worker-{n}": {"shifts": [random_shift(day) for day in rng.sample(DAYS, 1250)]}
    for n in range(WORKERS)
}
agreement = {
    "formula": {"criterion_level": 90, "criterion_minutes": 480, "exchange_rate": 5, "threshold": 80},
    "bands": [
        {"name": f"from {dose}", "from_dose": dose, "allowance": allowance, "rest_minutes": rest}
        for dose, allowance, rest in BANDS
    ],
    "rest_day_minutes": 480,
}
with tempfile.NamedTemporaryFile("w") as file:
    file.write(json.dumps({"agreement": agreement, "areas": areas, "workers": workers}))
    file.flush()
    report = subprocess.check_output([os.environ["PROGRAM"], file.name], text=True)

by_area = collections.defaultdict(lambda: [0, 0])
by_worker = {name: correct(worker, by_area) for name, worker in workers.items()}
by_worker["Total"] = [sum(column) for column in zip(*by_worker.values())]
expect_section("Owed", [row(name, *figures) for name, figures in by_worker.items()])

already_due = row(ALREADY_DUE, *by_area.pop(ALREADY_DUE))
largest_first = sorted(sorted(by_area), key=by_area.get, reverse=True)
area_rows = [row(name, *by_area[name]) for name in largest_first]
expect_section("Areas responsible", area_rows + [already_due])
