// The warnings about likely slips.
import backpay { Case, Correction }
import json
import backpay/bands { Owed }
import server/scenarios
import ./cases {
  cy_welding, cy_working, example, example_as_of, revised, revision, shift_json, weld_record,
  with_readings,
}
import ./runs { correction_of, printed_json, report_of, with_tool }

const outdated_warning = """
  Warning: readings used after the machinery had changed
  Area   Measured      dB  Used for shifts
  pack   2026-11-17  82.0  2026-12-02 to 2026-12-02
  press  2026-11-16  88.0  2026-12-02 to 2026-12-02
  weld   2026-11-17  89.5  2026-12-02 to 2026-12-02
  """

const bands_without_rest = `[{ "name": "none", "from_dose": 0, "allowance": 0 },`
  + ` { "name": "noisy", "from_dose": 100, "allowance": 6 },`
  + ` { "name": "severe", "from_dose": 200, "allowance": 13 }]`

const rest_warning = "\nWarning: revisions that end all rest\nFrom\n2026-01-01\n"

fn with_weld_dated_2016(input: Str) -> Text {
  input.replace(`"2026-11-17", "level": 89.5`, `"2016-11-17", "level": 89.5`)
}

const record_warning = "\nWarning: new readings that are older than a record\n"
  + "Area  Measured      dB  Later record\n"

const mistyped_row = "weld  2016-11-17  89.5  2023-05-02\n"

fn cy_with_weld_records(records: [(Str, Str)]) -> Text {
  with_readings(cy_welding(["2026-11-18", "2026-11-20", "2026-12-01"], []), weld_record, records)
}

test "readings that were used after a machine change are listed by area name" with scenarios {
  with_tool(() => {
    shift = shift_json("2026-12-02", `{ "weld": 160, "press": 160, "pack": 160 }`)
    input = cy_working([shift])
      .replace(`"machine_changes": ["`, `"machine_changes": ["2026-12-01", "`)
      .replace(`"machine_changes": []`, `"machine_changes": ["2026-12-01"]`)
    correction = correction_of(input)
    expect correction.workers[0].shifts[0].dose == 177.61
    expect correction.owed == Owed { pay: 5, rest_minutes: 20 }
    expect report_of(input).ends_with(outdated_warning + "\n")
  })
}

test "revised bands that earn no rest bring a warning" with scenarios {
  with_tool(() => {
    bands = bands_without_rest.replace(" }", each(" }", `, "rest_minutes": 0 }`))
    input = revised(example, [revision("2026-01-01", "bands", bands)])
    expect correction_of(input).owed == Owed { pay: 36, rest_minutes: 0 }
    expect report_of(input).ends_with("2025-02-03 to 2025-02-03\n" + rest_warning)
    expect printed_json(input, "revisions_ending_rest") == `["2026-01-01"]`
  })
}

test "revised bands bring no warning if one of them earns rest" with scenarios {
  with_tool(() => {
    bands = bands_without_rest.replace("13 }", `13, "rest_minutes": 60 }`)
    input = revised(example, [revision("2026-01-01", "bands", bands)])
    expect correction_of(input).owed == Owed { pay: 36, rest_minutes: 160 }
    expect not report_of(input).contains("end all rest")
    expect printed_json(input, "revisions_ending_rest") == "[]"
  })
}

test "each revision that ends rest is listed by date, even with no shift under it" with scenarios {
  with_tool(() => {
    doc = json.parse(example)
    own = doc.at("agreement")
    input = revised(example, [
      revision("2026-06-01", "bands", bands_without_rest),
      revision("2026-03-11", "bands", own.at("bands").json()),
      revision("2026-04-01", "formula", own.at("formula").json()),
      revision("2026-02-01", "bands", bands_without_rest),
      revision("2026-01-01", "bands", bands_without_rest),
    ])
    expect correction_of(input).owed == Owed { pay: 34, rest_minutes: 100 }
    expect report_of(input).ends_with(rest_warning + "2026-06-01\n")
    expect printed_json(input, "revisions_ending_rest") == `["2026-01-01","2026-06-01"]`
  })
}

test "a new reading that's older than a record brings a warning" with scenarios {
  with_tool(() => {
    input = with_weld_dated_2016(each(copy example, example_as_of("2026-11-17")))
    expect correction_of(input).owed == Owed { pay: 19, rest_minutes: 80 }
    expect report_of(input).ends_with(record_warning + mistyped_row)
    expect printed_json(input, "readings_before_records")
      == `[{"area":"weld","reading":{"date":"2016-11-17","level":89.5},`
        + `"record":{"date":"2023-05-02","level":85.0}}]`
  })
}

test "the example's JSON has both lists of slips, and they're empty" with scenarios {
  with_tool(() => {
    expect printed_json(example, each("revisions_ending_rest", "readings_before_records")) == "[]"
  })
}

test "the warning gives the first later record, wherever that's listed" with scenarios {
  with_tool(() => {
    input = cy_with_weld_records([("2026-12-05", "83"), ("2026-11-19", "82")])
    expect correction_of(input).owed == Owed { pay: 12, rest_minutes: 60 }
    expect report_of(input).ends_with(record_warning + "weld  2026-11-17  89.5  2026-11-19\n")
  })
}

test "a record from the day of a new reading brings no warning" with scenarios {
  with_tool(() => {
    input = cy_with_weld_records([("2026-11-17", "82")])
    expect correction_of(input).owed == Owed { pay: 36, rest_minutes: 180 }
    expect not report_of(input).contains("Warning")
  })
}

test "the three warnings come in order, and before the shifts" with scenarios {
  with_tool(() => {
    input =
      revised(with_weld_dated_2016(example), [revision("2026-01-01", "bands", bands_without_rest)])
    expect report_of(input, "--shifts {each("", "--by year")}").contains(
      "2025-02-03 to 2025-02-03\n" + rest_warning + record_warning + mistyped_row + "\nShifts\n"
    )
  })
}

test "a correction that was saved before it had the lists of slips still reads" {
  correction = backpay.correct(json.decode_strict<Case>(example))
  saved =
    json.encode(correction).replace(`"revisions_ending_rest":[],"readings_before_records":[],`, "")
  expect not saved.contains("records")
  expect json.decode_strict<Correction>(saved) == correction
}
