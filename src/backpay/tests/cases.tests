// Helpers that write cases as JSON, by making changes to the factory example.

pub const example: Str = embed "../../../examples/factory.json"

pub const example_report: Str = embed "../../../test/factory.out"

pub const weld_record = `{ "date": "2023-05-02", "level": 85 }`

pub fn example_as_of(day: Str) -> Text {
  example.replace(`"agreement"`, "\"as_of\": \"{day}\", \"agreement\"")
}

pub fn example_with_workers(workers: Str) -> Text {
  (start, _) = example.cut_text(`"workers"`)
  start + `"workers": {` + workers + "}}"
}

// Replaces all of a case's areas.
pub fn with_areas(input: Str, areas: Str) -> Text {
  (start, _) = input.cut_text(`"areas"`)
  (_, workers) = input.cut_text(`"workers"`)
  start + `"areas": {` + areas + `}, "workers"` + (workers else panic("every case has workers"))
}

// One shift, as it's written in a case. Unless it says otherwise, it's a full one in weld.
pub fn shift_json(
  date: Str,
  minutes: Str = `{ "weld": 480 }`,
  name: Str? = none,
  paid: Int = 0,
  rest_credited: Int = 0,
) -> Text {
  named: Text = if name is some(given) { " \"name\": \"{given}\"," } else { "" }
  "\{ \"date\": \"{date}\",{named} \"minutes\": {minutes},"
    + " \"paid\": {paid}, \"rest_credited\": {rest_credited} }"
}

pub fn shifts_field(shifts: [Text]) -> Text { `"shifts": [` + shifts.join(", ") + "]" }

// The example with Cy as its only worker.
pub fn cy_working(shifts: [Text]) -> Text {
  example_with_workers(`"Cy": { ` + shifts_field(shifts) + " }")
}

// Cy is the only worker, and welds on these days. Weld has these new readings as well as its own.
pub fn cy_welding(days: [Str], readings: [(Str, Str)]) -> Text {
  with_weld_readings(cy_working(days.map(day => shift_json(day))), readings)
}

// Lists more readings straight after the one that ends with `last`.
pub fn with_readings(input: Str, last: Str, readings: [(Str, Str)]) -> Text {
  written = readings.map(((date, level)) => ", \{ \"date\": \"{date}\", \"level\": {level} }")
  input.replace(last, last + written.join(""))
}

pub fn with_weld_readings(input: Str, readings: [(Str, Str)]) -> Text {
  with_readings(input, "89.5 }", readings)
}

pub const higher_bands = `[{ "name": "none", "from_dose": 0, "allowance": 0 },`
  + ` { "name": "noisy", "from_dose": 100, "allowance": 6.00, "rest_minutes": 20 },`
  + ` { "name": "severe", "from_dose": 200, "allowance": 14.00, "rest_minutes": 90 }]`

pub const rise = `{ "from": "2026-03-11", "bands": ` + higher_bands + ` }`

pub fn revision(from: Str, field: Str, value: Str) -> Text {
  "\{ \"from\": \"{from}\", \"{field}\": {value} }"
}

pub fn revised(input: Str, revisions: [Str]) -> Text {
  input.replace(
    `"rest_day_minutes"`,
    "\"revisions\": [{revisions.join(", ")}], \"rest_day_minutes\"",
  )
}
