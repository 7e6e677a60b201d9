import ./backpay { Agreement, Case, correct }
import ./samples { area, reading, shift, three_bands, three_db }
import ./workers { Worker }

// Names that mean the same have the same number, and a blank one has 0. The claims rest on the
// library's idea of which names are alike, so this is written out by hand.
table Name   | written: Str      | means: Int {
  empty      | ""                | 0
  blank      | " \t\u{3000}"     | 0
  composed   | "Jos\u{e9}"       | 1
  decomposed | "Jose\u{301}"     | 1
  all_three  | "\nJOSE\u{301} "  | 1
  padded     | "\u{a0}Jos\u{e9}" | 1
  unaccented | "Jose"            | 2
  split      | "Jo se"           | 3
  sharp_s    | "Strau\u{df}"     | 4
  capitals   | "STRAUSS"         | 4
}

data Entered { worker: Name, shift: Name, is_next_day: Bool }

fn Entered.may_repeat(self, other: Entered) -> Bool {
  if @worker != other.worker { return @worker.means == other.worker.means }
  @is_next_day == other.is_next_day
    and (@shift.means == other.shift.means or @shift.means == 0 or other.shift.means == 0)
}

test "a timesheet is refused if an entry may repeat another, and else each is paid once" (
  entries: [Entered; 3],
  is_one_worker: Bool,
) {
  agreement = Agreement { formula: three_db, bands: three_bands, rest_day_minutes: 480 }
  var case = Case { agreement, areas: Map(), workers: Map() }, seen = List<Entered>()
  case.areas["weld"] = area([], [reading(20, 88)], [])
  var may_repeat = false
  for drawn in entries {
    entry = if is_one_worker { Entered { ..drawn, worker: entries[0].worker } } else { drawn }
    worked = shift(if entry.is_next_day { 2 } else { 1 }, [("weld", 480)])
    edit worker = case.workers.get_or_insert(entry.worker.written, Worker { shifts: [] })
    worker.shifts.push(Shift { ..worked, name: entry.shift.written })
    if seen.any(earlier => entry.may_repeat(earlier)) { may_repeat = true }
    seen.push(entry)

    if may_repeat {
      expect correct(case) fails _
    } else {
      expect correct(case).owed.rest_minutes == 60 * seen.size
    }
  }
}
