// How new readings are grouped by `survey_days`, and how far back each is said to reach.
import backpay { Correction }
import json
import backpay/bands { Owed }
import server/scenarios { run_command }
import ./cases {
  cy_welding, example, example_report, weld_record, with_readings, with_weld_readings,
}
import ./runs { charges, correction_of, refusal_of, with_tool }

fn with_survey_days(input: Str, days: Str) -> Text {
  input.replace(`"agreement"`, "\"survey_days\": {days}, \"agreement\"")
}

fn readings_used(correction: Correction) -> List<Text> {
  correction.workers[0].shifts.map(shift => {
    "{shift.stays[0].reading.level} on {shift.stays[0].reading.date}"
  })
}

fn example_with_a_quiet_day() -> Text { with_weld_readings(example, [("2026-11-16", "84")]) }

fn three_readings_in_eight_days() -> Text {
  cy_welding(
    ["2026-03-11", "2026-11-16", "2026-11-17"],
    [("2026-11-16", "86"), ("2026-11-10", "84")],
  )
}

fn two_surveys() -> Text {
  readings = [("2026-11-19", "84"), ("2027-01-05", "86")]
  with_survey_days(cy_welding(["2026-11-19", "2026-11-20"], readings), "7")
}

fn tied_readings() -> Text {
  with_survey_days(cy_welding(["2026-11-17"], [("2026-11-16", "89.5")]), "7")
}

const readings_with_a_quiet_day = """
  New readings
  Area   Measured      dB  Reaches back
  press  2026-11-16  88.0  to the machine change on 2026-03-10
  weld   2026-11-16  84.0  replaced by the reading on 2026-11-17
  weld   2026-11-17  89.5  to the first shift
  pack   2026-11-17  82.0  to the machine change on 2025-09-01
  """

fn weld_reaches(input: Str) -> List<Text> {
  (readings, _) = run_command("", input: input).stdout.cut_text("\n\n")
  readings.lines().filter_map(line => line.strip_prefix("weld").map(row => copy row.trim()))
}

test "the report says when a reading stops at an earlier one" with scenarios {
  with_tool(() => {
    input = example.replace(`89.5 }`, `89.5 }, { "date": "2026-06-01", "level": 87 }`)
    expect run_command("", input: input).stdout.contains("after the new reading on 2026-06-01")
  })
}

test "a quiet day at the start of a survey changes nothing that's owed" with scenarios {
  with_tool(() => {
    input = with_survey_days(example_with_a_quiet_day(), each("7", "2"))
    report = run_command("--shifts", input: input).stdout
    expect report.contains("Total      33.00           160              1\n")
    expect report.cut_text("\n\n").1 == example_report.cut_text("\n\n").1
  })
}

test "survey_days of 1 or null is the same as none, and the quiet day reaches back" with scenarios {
  with_tool(() => {
    plain = example_with_a_quiet_day()
    correction = correction_of(plain)
    expect (correction.owed, correction.new_rest_days) == (Owed { pay: 17, rest_minutes: 80 }, 1)
    expect charges(correction) == ["press 17.00 80"]
    options = each("--shifts", "--json")
    expect run_command(options, input: with_survey_days(plain, each("1", "null")))
      == run_command(options, input: plain)
  })
}

test "a survey's loudest also applies after a quieter day at its end" with scenarios {
  with_tool(() => {
    plain = cy_welding(["2026-11-18", "2026-11-19", "2026-12-01"], [("2026-11-19", "84")])
    grouped = correction_of(with_survey_days(plain, "7"))
    expect grouped.workers[0].shifts.map(shift => shift.dose) == [282.84, 282.84, 282.84]
    expect grouped.owed == Owed { pay: 36, rest_minutes: 180 }
    expect readings_used(grouped).all(used => used == "89.5 on 2026-11-17")

    ungrouped = correction_of(plain)
    expect ungrouped.workers[0].shifts.map(shift => shift.dose) == [79.37, 79.37, 79.37]
    expect ungrouped.owed == Owed {}
  })
}

test "a survey's days count from its earliest reading, wherever that's listed" with scenarios {
  with_tool(() => {
    seven = correction_of(with_survey_days(three_readings_in_eight_days(), "7"))
    expect readings_used(seven)
      == ["86.0 on 2026-11-16", "86.0 on 2026-11-16", "89.5 on 2026-11-17"]
    expect seven.workers[0].shifts.map(shift => shift.dose) == [125.99, 125.99, 282.84]
    expect seven.owed == Owed { pay: 22, rest_minutes: 100 }

    eight = correction_of(with_survey_days(three_readings_in_eight_days(), "8"))
    expect readings_used(eight).all(used => used == "89.5 on 2026-11-17")
    expect eight.owed == Owed { pay: 36, rest_minutes: 180 }
  })
}

test "the next survey takes over the day after a survey's last reading" with scenarios {
  with_tool(() => {
    correction = correction_of(two_surveys())
    expect readings_used(correction) == ["89.5 on 2026-11-17", "86.0 on 2027-01-05"]
    expect correction.owed == Owed { pay: 17, rest_minutes: 80 }
  })
}

test "of two readings that are as loud, a shift shows the earlier" with scenarios {
  with_tool(() => {
    expect readings_used(correction_of(tied_readings())) == ["89.5 on 2026-11-16"]
  })
}

test "recorded readings are neither grouped nor replaced" with scenarios {
  with_tool(() => {
    new = cy_welding(["2026-11-19", "2026-11-20"], [("2026-11-19", "84")])
    input = with_readings(new, weld_record, [("2023-05-03", "82"), ("2026-11-20", "91")])
    correction = correction_of(with_survey_days(input, "7"))
    expect correction.workers[0].shifts.map(shift => (shift.dose, shift.recorded_dose))
      == [(282.84, 50), (400, 400)]
    expect correction.owed == Owed { pay: 24, rest_minutes: 120 }
    expect charges(correction) == ["weld 12.00 60"]
  })
}

test "with one new reading to an area, survey_days changes nothing" with scenarios {
  with_tool(() => {
    options = each("", "--shifts", "--json")
    expect run_command(options, input: with_survey_days(example, "31"))
      == run_command(options, input: example)
  })
}

test "survey_days must be a whole number from 1 to 31" with scenarios {
  with_tool(() => {
    days = each("0", "32", "2.5", "-1", `"7"`, "true")
    expect refusal_of(with_survey_days(example, days)).contains("survey_days")
  })
}

test "a reading that was replaced is still listed, in its place" with scenarios {
  with_tool(() => {
    report = run_command("", input: with_survey_days(example_with_a_quiet_day(), "7")).stdout
    expect report.cut_text("\n\n").0 == readings_with_a_quiet_day
  })
}

test "the JSON gives the date of the reading that replaced another" with scenarios {
  with_tool(() => {
    input = with_survey_days(with_weld_readings(example, [("2026-11-19", "84")]), "7")
    printed = run_command("--json", input: input).stdout
    expect json.parse(printed).at("new_readings").item(2).json()
      == `{"area":"weld","reading":{"date":"2026-11-19","level":84.0},`
        + `"reach":{"replaced_by":"2026-11-17"}}`
  })
}

test "a survey's loudest shows how far back its first reading would have reached" with scenarios {
  with_tool(() => {
    expect weld_reaches(with_survey_days(three_readings_in_eight_days(), "7")) == [
      "2026-11-10  84.0  replaced by the reading on 2026-11-16",
      "2026-11-16  86.0  to the first shift",
      "2026-11-17  89.5  to the day after the new reading on 2026-11-16",
    ]
    expect weld_reaches(two_surveys()) == [
      "2026-11-17  89.5  to the first shift",
      "2026-11-19  84.0  replaced by the reading on 2026-11-17",
      "2027-01-05  86.0  to the day after the new reading on 2026-11-19",
    ]
    expect weld_reaches(tied_readings()) == [
      "2026-11-16  89.5  to the first shift",
      "2026-11-17  89.5  replaced by the reading on 2026-11-16",
    ]
  })
}
