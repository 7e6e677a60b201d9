#!/usr/bin/env python3
# Runs a large factory through the built program, and checks every worker against a calculation in
# floats. An argument sets the number of workers, each of whom has five years of shifts.
import datetime
import json
import os
import random
import subprocess
import sys

WORKERS = int(sys.argv[1]) if len(sys.argv) > 1 else 200
DAYS = [str(datetime.date(2021, 1, 1) + datetime.timedelta(n)) for n in range(5 * 365)]
BANDS = [(0, 0, 0), (50, 2, 0), (100, 5, 20), (200, 12, 60)]  # Dose, allowance and rest.
rng = random.Random(1)


def readings(days):
    return [{"date": day, "level": rng.randrange(750, 980) / 10} for day in days]


def levels_by_day(area):
    recorded = {reading["date"]: reading["level"] for reading in area["recorded"]}
    new = {reading["date"]: reading["level"] for reading in area["new"]}
    levels, level = {}, None
    for day in DAYS:
        level = levels[day] = new.get(day, recorded.get(day, level))

    reaching = None
    for day in reversed(DAYS):
        reaching = new.get(day, reaching)
        if reaching is not None:
            levels[day] = reaching
        if day in area["machine_changes"]:
            reaching = None
    return levels


def random_shift(day):
    _, paid, rest = rng.choice(BANDS)
    minutes = {name: rng.randrange(241) for name in rng.sample(names, 3)}
    return {"date": day, "minutes": minutes, "paid": paid, "rest_credited": rest}


def expected(worker):
    pay = rest = 0
    for shift in worker["shifts"]:
        dose = sum(
            100 * minutes / 480 * 2 ** ((levels[name][shift["date"]] - 90) / 5)
            for name, minutes in shift["minutes"].items()
            if levels[name][shift["date"]] >= 80
        )
        # Rounding puts a dose that's exactly on a band's edge back there.
        _, allowance, rest_due = [band for band in BANDS if band[0] <= round(dose, 9)][-1]
        pay += max(allowance - shift["paid"], 0)
        rest += max(rest_due - shift["rest_credited"], 0)
    return [f"{pay}.00", str(rest), str(rest // 480)]


names = [f"area-{n}" for n in range(60)]
areas = {
    name: {
        "recorded": readings(DAYS[::90]),
        "new": readings(rng.sample(DAYS, 3)),
        "machine_changes": rng.sample(DAYS, 4),
    }
    for name in names
}
levels = {name: levels_by_day(area) for name, area in areas.items()}
workers = {
    f"worker-{n}": {"shifts": [random_shift(day) for day in rng.sample(DAYS, 1250)]}
    for n in range(WORKERS)
}
agreement = {
    "formula": {"criterion_level": 90, "criterion_minutes": 480, "exchange_rate": 5, "threshold": 80},
    "bands": [
        {"name": f"from {dose}", "from_dose": dose, "allowance": allowance, "rest_minutes": rest}
        for dose, allowance, rest in BANDS
    ],
    "rest_day_minutes": 480,
}
with open("large.json", "w") as file:
    file.write(json.dumps({"agreement": agreement, "areas": areas, "workers": workers}))

report = subprocess.check_output([os.environ["PROGRAM"], "large.json"], text=True)
rows = [line.split() for line in report.splitlines() if line.startswith("worker-")]
assert len(rows) == WORKERS, f"expected {WORKERS} workers, but got {len(rows)}"
for row, (name, worker) in zip(rows, workers.items()):
    assert row == [name] + expected(worker), f"expected {expected(worker)}, but got {row}"
