// Decides which reading gives an area's noise level on a given day, and how far back a new one
// reaches. Each reading stands alone here, and surveys.stet then groups those that repeat another.
pub module

import time { Date }

// A time-averaged level in dB(A). The top is far above any workplace, and keeps doses in range.
pub type Level = Decimal(1) where 0 <= it <= 160

pub data Reading { date: Date, level: Level }

// In any order. Two levels for one day would leave the pay to depend on which was listed first.
pub type Readings = List<Reading>
  where every i in 0..it.size {
    every j in 0..i { it[i].date != it[j].date }
  }, "has two readings on the same date"

pub data Area {
  recorded: Readings,  // The levels on file, which may be dated before or after the new ones.
  new: Readings,
  machine_changes: List<Date>,  // The first day of each new set-up, in any order.
}

// How far back a new reading applies, by what stops it.
pub type Reach =
  | machine_change(Date)   // It applies from this day on.
  | earlier_reading(Date)  // It applies after this day, when another new reading was taken.
  | unlimited
  | replaced_by(Date)  // It never applies. Its survey's loudest does, which was taken this day.

pub spec fn Reach.includes(self, day: Date) -> Bool {
  match self {
    :machine_change(change) => change <= day
    :earlier_reading(earlier) => earlier < day
    :unlimited => true
    :replaced_by(_) => false
  }
}

// True if the machinery stayed as it was from the first day to the last.
pub spec fn Area.is_unchanged(self, first: Date, last: Date) -> Bool {
  every change in @machine_changes { change <= first or last < change }
}

// True if `reading` is the next new reading from `day` on, and it measured that day's machinery.
pub spec fn Area.reaches_back(self, reading: Reading, day: Date) -> Bool {
  @new.has(reading)
    and day <= reading.date
    and @is_unchanged(day, reading.date)
    and every other in @new { other.date < day or reading.date <= other.date }
}

// True if `reading` measured the machinery of `day`, whichever of them came first.
pub spec fn Area.is_of_machinery(self, reading: Reading, day: Date) -> Bool {
  every change in @machine_changes { (change <= reading.date) == (change <= day) }
}

// True if `reading` is a recorded one from after `day`, and the first of `taken` to measure that
// day's machinery.
pub spec fn Area.is_first_record_of_machinery(
  self,
  reading: Reading,
  day: Date,
  taken: [Reading],
) -> Bool {
  @recorded.has(reading)
    and day < reading.date
    and @is_of_machinery(reading, day)
    and every other in taken {
      reading.date <= other.date or not @is_of_machinery(other, day)
    }
}

// True if `reading` is the last of `taken` on or before `day`.
pub spec fn is_last_by(reading: Reading, day: Date, taken: [Reading]) -> Bool {
  taken.has(reading)
    and reading.date <= day
    and every other in taken { other.date <= reading.date or day < other.date }
}

pub spec fn Area.is_reach_of(self, reach: Reach, reading: Reading) -> Bool {
  every day: Date {
    if day <= reading.date { reach.includes(day) == @reaches_back(reading, day) }
  }
}

pub fn Area.reach(self, reading: Reading) -> Reach {
  claim if @new.has(reading) { @is_reach_of(result, reading) }

  // What's said to stop the reading did happen.
  claim if result is :machine_change(change) { @machine_changes.has(change) }
  claim if result is :earlier_reading(day) { @new.any(earlier => earlier.date == day) }

  last_change = @machine_changes.filter(change => change <= reading.date).max_by(change => change)
  previous = last_by(@new.filter(other => other.date < reading.date), reading.date)
  if previous is some(earlier) {
    if last_change is some(change) and earlier.date < change { return :machine_change(change) }
    return :earlier_reading(earlier.date)
  }

  if last_change is some(change) { :machine_change(change) } else { :unlimited }
}

// The reading that applies to a day, from the recorded ones alone.
pub fn Area.recorded_on(self, day: Date) -> Reading? {
  // Rule 1: it doesn't reach back past a machine change.
  claim if result is some(reading) { @is_unchanged(day, reading.date) }

  // Rule 1 too: if the day's machinery was ever recorded, no other machinery stands in for it.
  claim if @recorded.any(other => @is_of_machinery(other, day)) {
    result is some(reading) and @is_of_machinery(reading, day)
  }

  claim if result is some(reading) {
    is_last_by(reading, day, @recorded) or @is_first_record_of_machinery(reading, day, @recorded)
  }

  claim (result is none)
    == every other in @recorded { day < other.date and not @is_of_machinery(other, day) }

  @standing_on(day, last_by(@recorded, day))
}

// The reading that applies to a day, from both lists, before any are grouped into surveys.
pub fn Area.reading_on(self, day: Date) -> Reading? {
  // Rule 1: no reading is used for a day before a machine change that preceded the reading.
  claim if result is some(reading) {
    every change in @machine_changes { not (day < change and change <= reading.date) }
  }

  // Rule 1 too: if the day's machinery was ever measured, no other machinery stands in for it.
  spec taken = @new + @recorded
  claim if taken.any(other => @is_of_machinery(other, day)) {
    result is some(reading) and @is_of_machinery(reading, day)
  }

  // A new reading is used wherever it can reach.
  claim every reading in @new {
    if @reaches_back(reading, day) { result == reading }
  }

  // Any other day has the last reading taken by then, or else its machinery's first record.
  claim if result is some(reading) {
    @reaches_back(reading, day)
      or is_last_by(reading, day, taken)
      or @is_first_record_of_machinery(reading, day, taken)
  }

  // A recorded reading gives way to a new one of the same date.
  claim if result is some(reading) {
    every other in @new { other.date != reading.date or other == reading }
  }

  claim (result is none)
    == every other in taken { day < other.date and not @is_of_machinery(other, day) }

  @next_of_machinery(@new, day) else @standing_on(day, @last_of_either_kind(day))
}

// The `last` reading taken by a day stays in force, unless it's missing or of older machinery and
// the day's own machinery was recorded later.
fn Area.standing_on(self, day: Date, last: Reading?) -> Reading? {
  if last is some(reading) and not @changed_between(reading.date, day) { return reading }
  @next_of_machinery(@recorded, day) else last
}

// The first of `readings` from `day` on, unless the machinery had changed by then.
fn Area.next_of_machinery(self, readings: [Reading], day: Date) -> Reading? {
  next = try readings.filter(reading => day <= reading.date).min_by(reading => reading.date)
  if @changed_between(day, next.date) { none } else { next }
}

// The last reading of either kind that was taken by a day.
fn Area.last_of_either_kind(self, day: Date) -> Reading? {
  recorded = last_by(@recorded, day)
  new = last_by(@new, day) else return recorded
  if recorded is some(other) and new.date < other.date { other } else { new }
}

// True if the machinery on the `last` day wasn't that of the `first`.
pub fn Area.changed_between(self, first: Date, last: Date) -> Bool {
  claim result == not @is_unchanged(first, last)

  @machine_changes.any(change => first < change and change <= last)
}

fn last_by(readings: [Reading], day: Date) -> Reading? {
  claim (result is none) == every reading in readings { day < reading.date }
  claim if result is some(found) { is_last_by(found, day, readings) }

  // This runs for every stay of every shift, so it doesn't copy the readings to filter them.
  var last: Reading? = none
  for reading in readings {
    if day < reading.date { continue }
    if last is some(other) and reading.date <= other.date { continue }
    last = reading
  }

  last
}
