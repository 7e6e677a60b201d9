// Helpers that the tests share.
import time { Date }
import ./bands { Allowance, Band, Bands, Money, Owed }
import ./dose { Formula, Minutes }
import ./readings { Area, Level, Reading, Readings }
import ./shares { Share }
import ./shifts { Shift, Site }
import ./surveys { group_into_surveys }
import ./terms { Schedule }

// A day in March 2026.
pub fn march(day: Int) -> Date { Date.of(2026, 3, day) else panic("March has no day {day}") }

pub fn reading(day: Int, level: Level) -> Reading { Reading { date: march(day), level } }

pub fn area(recorded: Readings, new: Readings, changes: List<Int>) -> Area {
  Area { recorded, new, machine_changes: changes.map(day => march(day)) }
}

pub const three_db = Formula { criterion_level: 85, criterion_minutes: 480, exchange_rate: 3 }

pub const three_bands: Bands = [
  Band { name: "none", from_dose: 0, allowance: 0 },
  Band { name: "noisy", from_dose: 100, allowance: 5, rest_minutes: 20 },
  Band { name: "severe", from_dose: 200, allowance: 12, rest_minutes: 60 },
]

pub const higher_bands: Bands = [
  Band { name: "none", from_dose: 0, allowance: 0 },
  Band { name: "noisy", from_dose: 100, allowance: 6, rest_minutes: 20 },
  Band { name: "severe", from_dose: 200, allowance: 14, rest_minutes: 90 },
]

// The press was refitted on the 10th. The paint shop has no earlier reading.
pub fn factory() -> Map<Text, Area> {
  Map.of_pairs([
    ("press", area([reading(1, 82)], [reading(20, 88)], [10])),
    ("weld", area([reading(1, 85)], [reading(20, 88)], [])),
    ("pack", area([reading(1, 88)], [reading(20, 82)], [])),
    ("store", area([reading(1, 85)], [], [])),
    ("paint", area([], [reading(20, 85)], [10])),
  ])
}

// These areas, under `three_db` and `three_bands`.
pub fn site_of(areas: Map<Text, Area>) -> Site {
  Site { schedule: Schedule.new(three_db, three_bands), areas: group_into_surveys(areas) }
}

pub fn shift(
  day: Int,
  minutes: List<(Text, Minutes)>,
  paid: Allowance = 0,
  rest_credited: Minutes = 0,
) -> Shift {
  Shift { date: march(day), minutes: Map.of_pairs(minutes), paid, rest_credited }
}

pub fn share(name: Str, pay: Money, rest_minutes: Int) -> Share {
  Share { area: name, owed: Owed { pay, rest_minutes } }
}
