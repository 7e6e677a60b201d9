// Catches a mistyped date, by comparing each one with the last day that its case covers.
pub module

import time { Date }
import ./surveys { Area }
import ./workers { Worker }

// Rule 8: no shift, reading or machine change is dated after `as_of`.
pub spec fn ends_by(as_of: Date, areas: Map<Text, Area>, workers: Map<Text, Worker>) -> Bool {
  (every _, area in areas {
    (every reading in area.recorded { reading.date <= as_of })
      and (every reading in area.new { reading.date <= as_of })
      and every change in area.machine_changes { change <= as_of }
  })
    and every _, worker in workers {
      every shift in worker.shifts { shift.date <= as_of }
    }
}
