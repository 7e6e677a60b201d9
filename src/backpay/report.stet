// Lays out a correction as tables for people to read.
import backpay { Correction }
import unicode { Align, format_table }
import backpay/bands { Owed }
import backpay/periods { PeriodTotal }
import backpay/surveys { Reach }

pub fn summary(correction: Correction) -> Text {
  var sections: List<Text> = [new_readings(correction), workers(correction)]
  if correction.periods is not none { sections.push(periods(correction)) }
  sections.push(areas(correction))
  if not correction.outdated_readings.is_empty() { sections.push(outdated_readings(correction)) }
  if not correction.revisions_ending_rest.is_empty() { sections.push(ends_of_rest(correction)) }
  if not correction.readings_before_records.is_empty() {
    sections.push(readings_before_records(correction))
  }

  sections.join("\n")
}

fn new_readings(correction: Correction) -> Text {
  var rows: List<List<Text>> = [["Area", "Measured", "dB", "Reaches back"]]
  for new in correction.new_readings {
    rows.push([new.area, "{new.reading.date}", "{new.reading.level}", describe(new.reach)])
  }

  section("New readings", rows, [:left, :left, :right])
}

fn describe(reach: Reach) -> Text {
  match reach {
    :machine_change(date) => "to the machine change on {date}"
    :earlier_reading(date) => "to the day after the new reading on {date}"
    :unlimited => "to the first shift"
    :replaced_by(date) => "replaced by the reading on {date}"
  }
}

fn workers(correction: Correction) -> Text {
  var rows: List<List<Text>> = [["Worker", "Back pay", "Rest minutes", "New rest days"]]
  for worker in correction.workers {
    rows.push(owed_row(worker.name, worker.owed) + ["{worker.new_rest_days}"])
  }

  rows.push(owed_row("Total", correction.owed) + ["{correction.new_rest_days}"])
  section("Owed", rows, [:left, :right, :right, :right])
}

fn periods(correction: Correction) -> Text {
  var rows: List<List<Text>> = [["Worker", "Period", "Back pay", "Rest minutes", "New rest days"]]
  for worker in correction.workers { rows.append(period_rows(worker.name, worker.periods)) }
  rows.append(period_rows("Total", correction.periods))
  section("Owed by period", rows, [:left, :left, :right, :right, :right])
}

fn period_rows(label: Str, totals: List<PeriodTotal>?) -> List<List<Text>> {
  (totals else panic("a case that has periods has them for each worker")).map(total => {
    [label] + owed_row("{total.period}", total.owed) + ["{total.new_rest_days}"]
  })
}

fn areas(correction: Correction) -> Text {
  var rows: List<List<Text>> = [["Area", "Back pay", "Rest minutes"]]
  for share in correction.shares { rows.push(owed_row(share.area, share.owed)) }
  if correction.owed_already != Owed {} {
    rows.push(owed_row("(due on the recorded levels)", correction.owed_already))
  }

  section("Areas responsible", rows, [:left, :right, :right])
}

fn outdated_readings(correction: Correction) -> Text {
  var rows: List<List<Text>> = [["Area", "Measured", "dB", "Used for shifts"]]
  for outdated in correction.outdated_readings {
    used = "{outdated.first_shift} to {outdated.last_shift}"
    rows.push([outdated.area, "{outdated.reading.date}", "{outdated.reading.level}", used])
  }

  section("Warning: readings used after the machinery had changed", rows, [:left, :left, :right])
}

fn ends_of_rest(correction: Correction) -> Text {
  var rows: List<List<Text>> = [["From"]]
  for day in correction.revisions_ending_rest { rows.push(["{day}"]) }
  section("Warning: revisions that end all rest", rows, [:left])
}

fn readings_before_records(correction: Correction) -> Text {
  var rows: List<List<Text>> = [["Area", "Measured", "dB", "Later record"]]
  for new in correction.readings_before_records {
    rows.push([new.area, "{new.reading.date}", "{new.reading.level}", "{new.record.date}"])
  }

  section("Warning: new readings that are older than a record", rows, [:left, :left, :right])
}

// A row for every shift, so that a worker can check their own.
pub fn shifts(correction: Correction) -> Text {
  var rows: List<List<Text>> = [
    ["Worker", "Shift", "Dose was", "Dose", "Band", "Back pay", "Rest minutes", "Minutes by area"],
  ]
  for worker in correction.workers {
    for shift in worker.shifts {
      stays = shift.stays.map(stay => "{stay.area} {stay.minutes} at {stay.reading.level} dB")
      rows.push([
        worker.name,
        "{shift.date} {shift.name}".trim_end(),
        "{shift.recorded_dose}%",
        "{shift.dose}%",
        shift.band.name,
        "{shift.owed.pay}",
        "{shift.owed.rest_minutes}",
        stays.join(", "),
      ])
    }
  }

  section("Shifts", rows, [:left, :left, :right, :right, :left, :right, :right])
}

fn owed_row(label: Str, owed: Owed) -> List<Text> { [label, "{owed.pay}", "{owed.rest_minutes}"] }

fn section(title: Str, rows: [List<Text>], alignments: [Align]) -> Text {
  "{title}\n{format_table(rows, alignments)}"
}
