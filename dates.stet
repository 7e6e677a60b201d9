// Catches a mistyped date, by comparing each one with the last day that its case covers.
pub module

import time { Date }
import ./readings { Area }
import ./terms { Revision }
import ./workers { Worker }

// Something that's dated after its case's `as_of`.
pub data LateDate { entry: Entry, date: Date, as_of: Date }

// What has the date, with the name of any worker or area that it belongs to.
pub type Entry =
  | shift(Text)
  | recorded_reading(Text)
  | new_reading(Text)
  | machine_change(Text)
  | revision

LateDate is Shown {
  fn text(self) -> Text {
    entry = match @entry {
      :shift(worker) => "{worker}'s shift"
      :recorded_reading(area) => "the recorded reading of \"{area}\""
      :new_reading(area) => "the new reading of \"{area}\""
      :machine_change(area) => "the machine change in \"{area}\""
      :revision => "the agreement's revision"
    }

    "{entry} on {@date}: it's after the case's as_of date, {@as_of}"
  }
}

pub fn late_date(
  as_of: Date,
  revisions: [Revision],
  areas: Map<Text, Area>,
  workers: Map<Text, Worker>,
) -> LateDate? {
  claim (result is none) == ends_by(as_of, revisions, areas, workers)

  if revisions.first_where(revision => as_of < revision.from) is some(revision) {
    return LateDate { entry: :revision, date: revision.from, as_of }
  }

  for name, area in areas {
    if area.recorded.first_where(reading => as_of < reading.date) is some(reading) {
      return LateDate { entry: :recorded_reading(name), date: reading.date, as_of }
    }

    if area.new.first_where(reading => as_of < reading.date) is some(reading) {
      return LateDate { entry: :new_reading(name), date: reading.date, as_of }
    }

    if area.machine_changes.first_where(change => as_of < change) is some(date) {
      return LateDate { entry: :machine_change(name), date, as_of }
    }
  }

  for name, worker in workers {
    if worker.shifts.first_where(shift => as_of < shift.date) is some(shift) {
      return LateDate { entry: :shift(name), date: shift.date, as_of }
    }
  }

  none
}

// Rule 8: no shift, reading, machine change or revision is dated after `as_of`.
pub spec fn ends_by(
  as_of: Date,
  revisions: [Revision],
  areas: Map<Text, Area>,
  workers: Map<Text, Worker>,
) -> Bool {
  (every revision in revisions { revision.from <= as_of })
    and (every _, area in areas {
      (every reading in area.recorded { reading.date <= as_of })
        and (every reading in area.new { reading.date <= as_of })
        and every change in area.machine_changes { change <= as_of }
    })
    and every _, worker in workers {
      every shift in worker.shifts { shift.date <= as_of }
    }
}
