// Helpers that the tests share.
import time { Date }
import ./bands { Band, Bands }
import ./surveys { Level, Reading }

// A day in March 2026.
pub fn march(day: Int) -> Date { Date.of(2026, 3, day) else panic("March has no day {day}") }

pub fn reading(day: Int, level: Level) -> Reading { Reading { date: march(day), level } }

pub const three_bands: Bands = [
  Band { name: "none", from_dose: 0, allowance: 0 },
  Band { name: "noisy", from_dose: 100, allowance: 5, rest_minutes: 20 },
  Band { name: "severe", from_dose: 200, allowance: 12, rest_minutes: 60 },
]
