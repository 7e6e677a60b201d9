// Helpers that the tests share.
import time { Date }
import ./surveys { Level, Reading }

// A day in March 2026.
pub fn march(day: Int) -> Date { Date.of(2026, 3, day) else panic("March has no day {day}") }

pub fn reading(day: Int, level: Level) -> Reading { Reading { date: march(day), level } }
