// These tests run the real main on a simulated machine.
import backpay/bands { Owed }
import server/scenarios { CommandResult, run_command }
import ./tests/cases {
  cy_welding, cy_working, example, example_as_of, example_report, example_with_workers,
  higher_bands, revised, revision, rise, shift_json, shifts_field, weld_record, with_readings,
  with_weld_readings,
}
import ./tests/runs { charges, correction_of, printed_json, refusal_of, report_of, with_tool }

test "the example's report lists shifts only when asked" with scenarios {
  with_tool(() => {
    (summary, _) = example_report.cut_text("\nShifts\n")
    expect run_command("factory.json") == CommandResult { stdout: summary }
    expect run_command("--shifts factory.json") == CommandResult { stdout: example_report }
  })
}

test "the report says when a reading stops at an earlier one" with scenarios {
  with_tool(() => {
    input = example.replace(`89.5 }`, `89.5 }, { "date": "2026-06-01", "level": 87 }`)
    expect run_command("", input: input).stdout.contains("after the new reading on 2026-06-01")
  })
}

test "the example's correction is printed as JSON" with scenarios {
  with_tool(() => {
    run = run_command("--json factory.json")
    expect run == run_command("--json", input: example)
    correction = json.decode_strict<Correction>(run.stdout)
    expect correction == backpay.correct(json.decode_strict<Case>(example))
    expect correction.workers.map(worker => worker.owed.pay) == [24, 9]
    expect correction.workers.map(worker => worker.new_rest_days) == [1, 0]
  })
}

test "an area that was found quieter than its later record isn't responsible" with scenarios {
  with_tool(() => {
    correction =
      correction_of(example.replace(weld_record, `{ "date": "2026-06-01", "level": 95 }`))
    expect charges(correction) == ["press 12.00 60"]
    expect correction.owed == Owed { pay: 33, rest_minutes: 160 }
    expect correction.owed_already == Owed { pay: 21, rest_minutes: 100 }
    expect correction.workers[1].shifts[2].recorded_dose == 1007.93
  })
}

test "an area with no record at all is responsible for all of its dose" with scenarios {
  with_tool(() => {
    expect charges(correction_of(example.replace(weld_record, "")))
      == ["weld 16.84 79", "press 16.16 81"]
  })
}

test "a case with a mistake is refused, and nothing is printed" with scenarios {
  with_tool(() => {
    (right, wrong, message) = each(
      (`"level": 88`, `"level": 188`, "must be 0 to 160"),
      (`"level": 88`, `"level": 88.04`, "digits after the point"),
      (`89.5 }`, `89.5 }, { "date": "2026-11-17", "level": 87 }`, "on the same date"),
      (`"threshold"`, `"treshold"`, "treshold isn't allowed here"),
      (`"allowance": 12.00`, `"allowance": 4`, "never fall in allowance"),
      (`"Bo"`, `"Ann"`, "appears twice"),
      (`"press": 240`, `"weld": 240`, "appears twice"),
      (`"press": 240`, `"press": 1201`, "more than 24 hours"),
      (`"press": 240`, `"roof": 240`, `there's no area called "roof"`),
      (`"paid": 3.00, `, "", "is needed"),
      (`"paid": 3.00`, `"paid": -3`, "must be 0 to"),
      ("2026-03-09", "2026-03-10", "Ann's shift on 2026-03-10: it's listed twice"),
      ("2023-05-03", "2025-09-01", `no reading of "pack" applies that far back`),
    )
    expect refusal_of(example.replace(right, wrong)).contains(message)
  })
}

test "a refusal says whose entry is wrong, even in JSON that's all on one line" with scenarios {
  with_tool(() => {
    (right, wrong, place) = each(
      (`"paid": 3.00`, `"paid": -3`, "workers.Bo.shifts[2].paid"),
      (`"weld": 240`, `"weld": 240.5`, "workers.Ann.shifts[2].minutes.weld"),
      (`"level": 89.5`, `"level": 895`, "areas.weld.new[0].level"),
      (`"Bo"`, `"Ann"`, "workers.Ann"),
    )
    input = example.replace(right, wrong).replace("\n", each("\n", " "))
    expect refusal_of(input).contains(place)
  })
}

test "a file that can't be read exits with 2" with scenarios {
  with_tool(() => {
    expect run_command("x")
      == CommandResult { exit_code: 2, stderr: "backpay: \"x\": no such file or folder\n" }
  })
}

test "damaged input is refused or corrected, and never panics" (position: u16, new_byte: u8?) {
  var input = copy example.bytes
  index = Int(position) % input.size
  if new_byte is some(byte) { input[index] = byte } else { input.truncate(index) }
  case = json.decode_strict<Case>(input) catch _ { return }
  _ = backpay.correct(case) catch _ { return }
}

test "a date on as_of itself is fine, and the answer is the same as without it" with scenarios {
  with_tool(() => {
    options = each("", "--shifts", "--json")
    expect run_command(options, input: example_as_of("2026-11-17"))
      == run_command(options, input: example)
  })
}

test "a new reading after as_of refuses the case" with scenarios {
  with_tool(() => {
    refusal = refusal_of(example_as_of("2026-11-16"))
    expect refusal.contains("weld") or refusal.contains("pack")
    expect refusal.contains("2026-11-17") and refusal.contains("2026-11-16")
  })
}

test "a machine change, a record or a shift after as_of refuses the case" with scenarios {
  with_tool(() => {
    (right, wrong, name, late) = each(
      (`["2026-03-10"]`, `["2062-03-10"]`, "press", "2062-03-10"),
      (weld_record, `{ "date": "2032-05-02", "level": 85 }`, "weld", "2032-05-02"),
      (`03-11", "minutes": { "weld"`, `11-18", "minutes": { "weld"`, "Bo", "2026-11-18"),
    )
    refusal = refusal_of(example_as_of("2026-11-17").replace(right, wrong))
    expect refusal.contains(name)
    expect refusal.contains(late) and refusal.contains("2026-11-17")
  })
}

test "without as_of, a date is believed however late it is" with scenarios {
  with_tool(() => {
    expect correction_of(example.replace(`["2026-03-10"]`, `["2062-03-10"]`)).owed.pay == 45
  })
}

test "a threshold above the criterion level is refused, as when they're swapped" with scenarios {
  with_tool(() => {
    (criterion, threshold) = each(("85", "85.1"), ("75", "85"))
    input = example
      .replace(`"criterion_level": 85`, "\"criterion_level\": {criterion}")
      .replace(`"threshold": 75`, "\"threshold\": {threshold}")
    expect refusal_of(input).contains("threshold")
  })
}

test "the threshold may be the criterion level" with scenarios {
  with_tool(() => {
    correction = correction_of(example.replace(`"threshold": 75`, `"threshold": 85`))
    expect (correction.owed.pay, correction.owed_already.pay) == (33, 2)
    expect correction.shares.map(share => (share.area[..], share.owed.pay))
      == [("press", 18.27), ("weld", 12.73)]
  })
}

// The example with a mill that opened in June 2026, and these minutes for Bo's shift in 2025.
fn example_with_mill(minutes: Str) -> Text {
  mill = `"mill": { "recorded": [], "new": [{ "date": "2026-11-17", "level": 91 }],`
    + ` "machine_changes": ["2026-06-01"] },`
  example
    .replace(`"areas": {`, `"areas": {` + mill)
    .replace(`"2025-02-03", "minutes": { "pack": 480 }`, `"2025-02-03", "minutes": ` + minutes)
}

test "an area with 0 minutes needs no level, brings no warning and isn't listed" with scenarios {
  with_tool(() => {
    input = example_with_mill(`{ "press": 480, "pack": 0, "mill": 0 }`)
    run = run_command("--shifts", input: input)
    expect run.stdout.contains("Total      33.00")
    expect not run.stdout.contains("Warning")
    expect run.stdout.lines().any(line => {
      line.contains("2025-02-03") and line.ends_with("  press 480 at 82.0 dB")
    })

    expect correction_of(input) == correction_of(example_with_mill(`{ "press": 480 }`))
  })
}

test "an area with 0 minutes must still be one of the case's" with scenarios {
  with_tool(() => {
    input = example_with_mill(`{ "press": 480, "pack": 0, "mill": 0, "yard": 0 }`)
    expect refusal_of(input).contains(`there's no area called "yard"`)
  })
}

fn owed_to_each(correction: Correction) -> List<Text> {
  correction.workers.map(worker => {
    "{worker.name} {worker.owed.pay} {worker.owed.rest_minutes} {worker.new_rest_days}"
  })
}

test "revised bands pay the shifts from their date on" with scenarios {
  with_tool(() => {
    correction = correction_of(revised(example, [rise]))
    expect correction.workers[0].shifts.map(shift => shift.owed)
      == [Owed {}, Owed { pay: 12, rest_minutes: 60 }, Owed { pay: 14, rest_minutes: 90 }]
    expect owed_to_each(correction) == ["Ann 26.00 150 1", "Bo 11.00 70 0"]
    expect charges(correction) == ["press 18.31 101", "weld 15.69 119"]
    expect correction.owed_already == Owed { pay: 3 }
  })
}

test "a revised formula gives both doses, and outlasts a revision of the bands" with scenarios {
  with_tool(() => {
    stricter = `{ "from": "2026-03-10", "formula":`
      + ` { "criterion_level": 82, "criterion_minutes": 480, "exchange_rate": 3 } }`
    correction = correction_of(revised(example, [rise, stricter]))
    anns = correction.workers[0].shifts
    expect anns.map(shift => shift.dose) == [50, 400, 482.84]
    expect anns.map(shift => shift.recorded_dose) == [50, 100, 150]
    expect correction.workers[1].shifts[2].dose == 565.68
    expect correction.owed == Owed { pay: 37, rest_minutes: 220 }
    expect charges(correction) == ["press 10.61 72", "weld 4.39 38"]
    expect correction.owed_already == Owed { pay: 22, rest_minutes: 110 }
  })
}

test "a revision may lower the rates, and takes nothing back" with scenarios {
  with_tool(() => {
    cut = rise
      .replace(`6.00, "rest_minutes": 20`, `1.00, "rest_minutes": 5`)
      .replace(`14.00, "rest_minutes": 90`, `2.00, "rest_minutes": 10`)
    expect owed_to_each(correction_of(revised(example, [cut]))) == ["Ann 14.00 70 0", "Bo 0.00 0 0"]
  })
}

test "a revision with a mistake is refused" with scenarios {
  with_tool(() => {
    (revisions, message) = each(
      (rise + ", " + rise, "has two revisions from the same date"),
      (rise + `, { "from": "2026-03-12" }`, "needs a formula, bands or both"),
      (
        `{ "from": "2026-03-12", "formula": null, "bands": null }`,
        "needs a formula, bands or both",
      ),
      (
        rise.replace(`"bands"`, `"rest_day_minutes": 400, "bands"`),
        "revisions[0].rest_day_minutes",
      ),
      (rise.replace("14.00", "5.99"), "never fall in allowance"),
      (rise.replace(higher_bands, "[]"), "must begin with a band from a dose of 0"),
    )
    refusal = refusal_of(revised(example, [revisions]))
    expect refusal.contains("agreement.revisions") and refusal.contains(message)
  })
}

test "a revision after every shift changes nothing, and nor does an empty list" with scenarios {
  with_tool(() => {
    options = each("", "--shifts", "--json")
    revisions = each(rise.replace("2026-03-11", "2026-11-17"), "")
    expect run_command(options, input: revised(example_as_of("2026-11-17"), [revisions]))
      == run_command(options, input: example)
  })
}

test "a revision after as_of refuses the case" with scenarios {
  with_tool(() => {
    input = revised(example_as_of("2026-11-17"), [rise.replace("2026-03-11", "2062-03-11")])
    refusal = refusal_of(input)
    expect refusal.contains("revision")
    expect refusal.contains("2062-03-11") and refusal.contains("2026-11-17")
  })
}

// Cy and Di weld on both sides of a rise at the new year.
fn welders() -> Text {
  cy = shifts_field([
    shift_json("2026-02-02", paid: 14, rest_credited: 20),
    shift_json("2025-12-31", paid: 5, rest_credited: 20),
    shift_json("2026-01-01", paid: 5, rest_credited: 20),
    shift_json("2025-06-02", paid: 12, rest_credited: 60),
  ])
  di = shifts_field([
    shift_json("2026-01-31"),
    shift_json("2025-11-03", paid: 5, rest_credited: 20),
  ])
  workers = `"Cy": { "rest_banked": 400, ` + cy + ` }, "Di": { ` + di + " }"
  revised(example_with_workers(workers), [rise.replace("2026-03-11", "2026-01-01")])
}

const welders_by_month = """
  Owed by period
  Worker  Period   Back pay  Rest minutes  New rest days
  Cy      2025-12      7.00            40              0
  Cy      2026-01      9.00            70              1
  Cy      2026-02      0.00            70              0
  Di      2025-11      7.00            40              0
  Di      2026-01     14.00            90              0
  Total   2025-11      7.00            40              0
  Total   2025-12      7.00            40              0
  Total   2026-01     23.00           160              1
  Total   2026-02      0.00            70              0
  """

test "--by adds a table straight after the totals, and changes nothing else" with scenarios {
  with_tool(() => {
    options = each("", "--shifts")
    totals = "Total      37.00           310              1\n\n"
    plain = run_command(options, input: welders()).stdout
    expect plain.contains(totals)
    expect run_command("--by month {options}", input: welders())
      == CommandResult { stdout: plain.replace(totals, totals + welders_by_month + "\n\n") }
  })
}

test "--by adds periods to the JSON, and changes nothing else" with scenarios {
  with_tool(() => {
    printed = run_command("--json --by year", input: welders()).stdout
    doc = json.parse(printed)
    expect doc.at("periods").json()
      == `[{"period":"2025","owed":{"pay":14.00,"rest_minutes":80},"new_rest_days":0,`
        + `"owed_already":{"pay":0.00,"rest_minutes":0},`
        + `"shares":[{"area":"weld","owed":{"pay":14.00,"rest_minutes":80}}]},`
        + `{"period":"2026","owed":{"pay":23.00,"rest_minutes":230},"new_rest_days":1,`
        + `"owed_already":{"pay":7.00,"rest_minutes":20},`
        + `"shares":[{"area":"weld","owed":{"pay":16.00,"rest_minutes":210}}]}]`
    expect doc.at("workers")
      .item(0)
      .at("periods")
      .item(1)
      .json()
      .starts_with(`{"period":"2026","owed":{"pay":9.00,"rest_minutes":140},"new_rest_days":1,`)

    var correction = json.decode_strict<Correction>(printed)
    correction.periods = none
    for edit worker in correction.workers { worker.periods = none }
    plain = run_command("--json", input: welders()).stdout
    expect plain == json.encode(correction) + "\n"
    expect not plain.contains("periods")
  })
}

test "--by works without revisions" with scenarios {
  with_tool(() => {
    expect run_command("--by year factory.json").stdout
      .contains("\nTotal   2026       33.00           160              1\n\nAreas responsible")
  })
}

test "with nothing owed, the periods' table has only its headings" with scenarios {
  with_tool(() => {
    paid_in_full = shift_json("2025-06-02", paid: 12, rest_credited: 60)
    input = each(example_with_workers(""), cy_working([paid_in_full]))
    expect run_command("--by year", input: input).stdout
      .contains("\nOwed by period\nWorker  Period  Back pay  Rest minutes  New rest days\n\nAreas")
    printed = run_command("--by year --json", input: input).stdout
    correction = json.decode_strict<Correction>(printed)
    expect correction.periods?.size == 0
    expect correction.workers.all(worker => worker.periods?.size == 0)
  })
}

test "any other period is a wrong option" with scenarios {
  with_tool(() => {
    run = run_command("factory.json --by {each("week", "Month", "mon", "years", "0", "")}")
    expect (run.exit_code, run.stdout[..]) == (2, "")
  })
}

fn with_survey_days(input: Str, days: Str) -> Text {
  input.replace(`"agreement"`, "\"survey_days\": {days}, \"agreement\"")
}

fn readings_used(correction: Correction) -> List<Text> {
  correction.workers[0].shifts.map(shift => {
    "{shift.stays[0].reading.level} on {shift.stays[0].reading.date}"
  })
}

fn example_with_a_quiet_day() -> Text { with_weld_readings(example, [("2026-11-16", "84")]) }

test "a quiet day at the start of a survey changes nothing that's owed" with scenarios {
  with_tool(() => {
    input = with_survey_days(example_with_a_quiet_day(), each("7", "2"))
    report = run_command("--shifts", input: input).stdout
    expect report.contains("Total      33.00           160              1\n")
    expect report.cut_text("\n\n").1 == example_report.cut_text("\n\n").1
  })
}

test "survey_days of 1 or null is the same as none, and the quiet day reaches back" with scenarios {
  with_tool(() => {
    plain = example_with_a_quiet_day()
    correction = correction_of(plain)
    expect (correction.owed, correction.new_rest_days) == (Owed { pay: 17, rest_minutes: 80 }, 1)
    expect charges(correction) == ["press 17.00 80"]
    options = each("--shifts", "--json")
    expect run_command(options, input: with_survey_days(plain, each("1", "null")))
      == run_command(options, input: plain)
  })
}

test "a survey's loudest also applies after a quieter day at its end" with scenarios {
  with_tool(() => {
    plain = cy_welding(["2026-11-18", "2026-11-19", "2026-12-01"], [("2026-11-19", "84")])
    grouped = correction_of(with_survey_days(plain, "7"))
    expect grouped.workers[0].shifts.map(shift => shift.dose) == [282.84, 282.84, 282.84]
    expect grouped.owed == Owed { pay: 36, rest_minutes: 180 }
    expect readings_used(grouped).all(used => used == "89.5 on 2026-11-17")

    ungrouped = correction_of(plain)
    expect ungrouped.workers[0].shifts.map(shift => shift.dose) == [79.37, 79.37, 79.37]
    expect ungrouped.owed == Owed {}
  })
}

fn three_readings_in_eight_days() -> Text {
  cy_welding(
    ["2026-03-11", "2026-11-16", "2026-11-17"],
    [("2026-11-16", "86"), ("2026-11-10", "84")],
  )
}

test "a survey's days count from its earliest reading, wherever that's listed" with scenarios {
  with_tool(() => {
    seven = correction_of(with_survey_days(three_readings_in_eight_days(), "7"))
    expect readings_used(seven)
      == ["86.0 on 2026-11-16", "86.0 on 2026-11-16", "89.5 on 2026-11-17"]
    expect seven.workers[0].shifts.map(shift => shift.dose) == [125.99, 125.99, 282.84]
    expect seven.owed == Owed { pay: 22, rest_minutes: 100 }

    eight = correction_of(with_survey_days(three_readings_in_eight_days(), "8"))
    expect readings_used(eight).all(used => used == "89.5 on 2026-11-17")
    expect eight.owed == Owed { pay: 36, rest_minutes: 180 }
  })
}

fn two_surveys() -> Text {
  readings = [("2026-11-19", "84"), ("2027-01-05", "86")]
  with_survey_days(cy_welding(["2026-11-19", "2026-11-20"], readings), "7")
}

test "the next survey takes over the day after a survey's last reading" with scenarios {
  with_tool(() => {
    correction = correction_of(two_surveys())
    expect readings_used(correction) == ["89.5 on 2026-11-17", "86.0 on 2027-01-05"]
    expect correction.owed == Owed { pay: 17, rest_minutes: 80 }
  })
}

fn tied_readings() -> Text {
  with_survey_days(cy_welding(["2026-11-17"], [("2026-11-16", "89.5")]), "7")
}

test "of two readings that are as loud, a shift shows the earlier" with scenarios {
  with_tool(() => {
    expect readings_used(correction_of(tied_readings())) == ["89.5 on 2026-11-16"]
  })
}

test "recorded readings are neither grouped nor replaced" with scenarios {
  with_tool(() => {
    new = cy_welding(["2026-11-19", "2026-11-20"], [("2026-11-19", "84")])
    input = with_readings(new, weld_record, [("2023-05-03", "82"), ("2026-11-20", "91")])
    correction = correction_of(with_survey_days(input, "7"))
    expect correction.workers[0].shifts.map(shift => (shift.dose, shift.recorded_dose))
      == [(282.84, 50), (400, 400)]
    expect correction.owed == Owed { pay: 24, rest_minutes: 120 }
    expect charges(correction) == ["weld 12.00 60"]
  })
}

test "with one new reading to an area, survey_days changes nothing" with scenarios {
  with_tool(() => {
    options = each("", "--shifts", "--json")
    expect run_command(options, input: with_survey_days(example, "31"))
      == run_command(options, input: example)
  })
}

test "survey_days must be a whole number from 1 to 31" with scenarios {
  with_tool(() => {
    days = each("0", "32", "2.5", "-1", `"7"`, "true")
    expect refusal_of(with_survey_days(example, days)).contains("survey_days")
  })
}

const readings_with_a_quiet_day = """
  New readings
  Area   Measured      dB  Reaches back
  press  2026-11-16  88.0  to the machine change on 2026-03-10
  weld   2026-11-16  84.0  replaced by the reading on 2026-11-17
  weld   2026-11-17  89.5  to the first shift
  pack   2026-11-17  82.0  to the machine change on 2025-09-01
  """

test "a reading that was replaced is still listed, in its place" with scenarios {
  with_tool(() => {
    report = run_command("", input: with_survey_days(example_with_a_quiet_day(), "7")).stdout
    expect report.cut_text("\n\n").0 == readings_with_a_quiet_day
  })
}

test "the JSON gives the date of the reading that replaced another" with scenarios {
  with_tool(() => {
    input = with_survey_days(with_weld_readings(example, [("2026-11-19", "84")]), "7")
    printed = run_command("--json", input: input).stdout
    expect json.parse(printed).at("new_readings").item(2).json()
      == `{"area":"weld","reading":{"date":"2026-11-19","level":84.0},`
        + `"reach":{"replaced_by":"2026-11-17"}}`
  })
}

fn weld_reaches(input: Str) -> List<Text> {
  (readings, _) = run_command("", input: input).stdout.cut_text("\n\n")
  readings.lines().filter_map(line => line.strip_prefix("weld").map(row => copy row.trim()))
}

test "a survey's loudest shows how far back its first reading would have reached" with scenarios {
  with_tool(() => {
    expect weld_reaches(with_survey_days(three_readings_in_eight_days(), "7")) == [
      "2026-11-10  84.0  replaced by the reading on 2026-11-16",
      "2026-11-16  86.0  to the first shift",
      "2026-11-17  89.5  to the day after the new reading on 2026-11-16",
    ]
    expect weld_reaches(two_surveys()) == [
      "2026-11-17  89.5  to the first shift",
      "2026-11-19  84.0  replaced by the reading on 2026-11-17",
      "2027-01-05  86.0  to the day after the new reading on 2026-11-19",
    ]
    expect weld_reaches(tied_readings()) == [
      "2026-11-16  89.5  to the first shift",
      "2026-11-17  89.5  replaced by the reading on 2026-11-16",
    ]
  })
}

fn example_with_names(ann: Str, bo: Str) -> Text {
  example.replace(`"Bo"`, json.quote(bo)).replace(`"Ann"`, json.quote(ann))
}

test "two workers with alike names refuse the case, and both are quoted" with scenarios {
  with_tool(() => {
    (first, second) = each(("Ann", "Ann "), ("Ann", "ANN"), ("Jos\u{e9}", "Jose\u{301}"))
    message = refusal_of(example_with_names(first, second))
    expect message.contains("\"{first}\"") and message.contains("\"{second}\"")
  })
}

test "workers whose names differ in another way are both paid, as they're named" with scenarios {
  with_tool(() => {
    (first, second) = each(("Ann", "Anne"), ("Ann", "bo "), ("Jose", "Jos\u{e9}"))
    correction = correction_of(example_with_names(first, second))
    expect correction.owed.pay == 33
    expect correction.workers.map(worker => worker.name[..]) == [first, second]
  })
}

// Cy is the only worker, and welds on the "night" of 2026-04-01 and in one other shift.
fn cy_on_night_and(name: Str, date: Str) -> Text {
  cy_working([shift_json("2026-04-01", name: "night"), shift_json(date, name: name)])
}

test "a shift that's entered again under an alike or a blank name is refused" with scenarios {
  with_tool(() => {
    expect refusal_of(cy_on_night_and(each("night ", "Night", " "), "2026-04-01"))
      .contains("Cy's shift on 2026-04-01: it's listed twice")
  })
}

test "a shift with another name or on another day is paid too, as it's named" with scenarios {
  with_tool(() => {
    (name, date) = each(("day", "2026-04-01"), ("Night ", "2026-04-02"))
    correction = correction_of(cy_on_night_and(name, date))
    expect correction.owed == Owed { pay: 24, rest_minutes: 120 }
    expect correction.workers[0].shifts[1].name == name
  })
}

const bands_without_rest = `[{ "name": "none", "from_dose": 0, "allowance": 0 },`
  + ` { "name": "noisy", "from_dose": 100, "allowance": 6 },`
  + ` { "name": "severe", "from_dose": 200, "allowance": 13 }]`

const rest_warning = "\nWarning: revisions that end all rest\nFrom\n2026-01-01\n"

test "revised bands that earn no rest bring a warning" with scenarios {
  with_tool(() => {
    bands = bands_without_rest.replace(" }", each(" }", `, "rest_minutes": 0 }`))
    input = revised(example, [revision("2026-01-01", "bands", bands)])
    expect correction_of(input).owed == Owed { pay: 36, rest_minutes: 0 }
    expect report_of(input).ends_with("2025-02-03 to 2025-02-03\n" + rest_warning)
    expect printed_json(input, "revisions_ending_rest") == `["2026-01-01"]`
  })
}

test "revised bands bring no warning if one of them earns rest" with scenarios {
  with_tool(() => {
    bands = bands_without_rest.replace("13 }", `13, "rest_minutes": 60 }`)
    input = revised(example, [revision("2026-01-01", "bands", bands)])
    expect correction_of(input).owed == Owed { pay: 36, rest_minutes: 160 }
    expect not report_of(input).contains("end all rest")
    expect printed_json(input, "revisions_ending_rest") == "[]"
  })
}

test "each revision that ends rest is listed by date, even with no shift under it" with scenarios {
  with_tool(() => {
    doc = json.parse(example)
    own = doc.at("agreement")
    input = revised(example, [
      revision("2026-06-01", "bands", bands_without_rest),
      revision("2026-03-11", "bands", own.at("bands").json()),
      revision("2026-04-01", "formula", own.at("formula").json()),
      revision("2026-02-01", "bands", bands_without_rest),
      revision("2026-01-01", "bands", bands_without_rest),
    ])
    expect correction_of(input).owed == Owed { pay: 34, rest_minutes: 100 }
    expect report_of(input).ends_with(rest_warning + "2026-06-01\n")
    expect printed_json(input, "revisions_ending_rest") == `["2026-01-01","2026-06-01"]`
  })
}

fn with_weld_dated_2016(input: Str) -> Text {
  input.replace(`"2026-11-17", "level": 89.5`, `"2016-11-17", "level": 89.5`)
}

const record_warning = "\nWarning: new readings that are older than a record\n"
  + "Area  Measured      dB  Later record\n"

const mistyped_row = "weld  2016-11-17  89.5  2023-05-02\n"

test "a new reading that's older than a record brings a warning" with scenarios {
  with_tool(() => {
    input = with_weld_dated_2016(each(copy example, example_as_of("2026-11-17")))
    expect correction_of(input).owed == Owed { pay: 19, rest_minutes: 80 }
    expect report_of(input).ends_with(record_warning + mistyped_row)
    expect printed_json(input, "readings_before_records")
      == `[{"area":"weld","reading":{"date":"2016-11-17","level":89.5},`
        + `"record":{"date":"2023-05-02","level":85.0}}]`
  })
}

test "the example's JSON has both lists of slips, and they're empty" with scenarios {
  with_tool(() => {
    expect printed_json(example, each("revisions_ending_rest", "readings_before_records")) == "[]"
  })
}

fn cy_with_weld_records(records: [(Str, Str)]) -> Text {
  with_readings(cy_welding(["2026-11-18", "2026-11-20", "2026-12-01"], []), weld_record, records)
}

test "the warning gives the first later record, wherever that's listed" with scenarios {
  with_tool(() => {
    input = cy_with_weld_records([("2026-12-05", "83"), ("2026-11-19", "82")])
    expect correction_of(input).owed == Owed { pay: 12, rest_minutes: 60 }
    expect report_of(input).ends_with(record_warning + "weld  2026-11-17  89.5  2026-11-19\n")
  })
}

test "a record from the day of a new reading brings no warning" with scenarios {
  with_tool(() => {
    input = cy_with_weld_records([("2026-11-17", "82")])
    expect correction_of(input).owed == Owed { pay: 36, rest_minutes: 180 }
    expect not report_of(input).contains("Warning")
  })
}

test "the three warnings come in order, and before the shifts" with scenarios {
  with_tool(() => {
    input =
      revised(with_weld_dated_2016(example), [revision("2026-01-01", "bands", bands_without_rest)])
    expect report_of(input, "--shifts {each("", "--by year")}").contains(
      "2025-02-03 to 2025-02-03\n" + rest_warning + record_warning + mistyped_row + "\nShifts\n"
    )
  })
}

test "a correction that was saved before it had the lists of slips still reads" {
  correction = backpay.correct(json.decode_strict<Case>(example))
  saved =
    json.encode(correction).replace(`"revisions_ending_rest":[],"readings_before_records":[],`, "")
  expect not saved.contains("records")
  expect json.decode_strict<Correction>(saved) == correction
}

fn cy_off_work(paid: Int = 0) -> Text {
  cy_working([shift_json("2026-04-01", each("\{}", `{ "weld": 0 }`), paid: paid)])
}

fn with_first_band(input: Str, earnings: Str) -> Text {
  input.replace(`"allowance": 0 }`, earnings + " }")
}

fn expect_no_time_refusal(input: Str) {
  message = refusal_of(input)
  expect message.contains("Cy's shift on 2026-04-01") and message.contains("no time")
}

test "a day off is accepted while the first band earns nothing" with scenarios {
  with_tool(() => { expect correction_of(cy_off_work()).owed == Owed {} })
}

test "a day off is refused if the first band earns anything, even once it's paid" with scenarios {
  with_tool(() => {
    earnings = each(`"allowance": 2`, `"allowance": 0, "rest_minutes": 5`)
    expect_no_time_refusal(with_first_band(cy_off_work(paid: each(0, 2)), earnings))
  })
}

test "a day off goes by the first band that's in force on its date" with scenarios {
  with_tool(() => {
    bands = with_first_band(higher_bands, `"allowance": 2`)
    input = cy_off_work()
    expect correction_of(revised(input, [revision("2026-04-02", "bands", bands)])).owed == Owed {}
    expect_no_time_refusal(revised(input, [revision("2026-04-01", "bands", bands)]))
  })
}

test "a minute's work earns the first band, even with no dose" with scenarios {
  with_tool(() => {
    one_minute = shift_json("2026-04-01", `{ "weld": 1 }`)
    input = with_first_band(cy_working([one_minute]), `"allowance": 2`)
    expect correction_of(input.replace("89.5", each("89.5", "70"))).owed == Owed { pay: 2 }
  })
}

// The example with Bo renamed to a JSON string's `contents`, and a mistake in Bo's last shift.
fn mistake_under(contents: Str) -> Text {
  example.replace(`"Bo"`, "\"{contents}\"").replace(`"paid": 3.00`, `"paid": -1`)
}

test "a mistake under a worker's escaped name is placed as for the plain name" with scenarios {
  with_tool(() => {
    (escaped, plain) = each((`Jos\u00e9`, "José"), (`\ud842\udfb7\u7530`, "𠮷田"))
    message = refusal_of(mistake_under(escaped))
    expect message.contains("workers.{plain}.shifts[2].paid")
    expect message == refusal_of(mistake_under(plain))
  })
}

test "a mistake under an area's escaped name is placed as for the plain name" with scenarios {
  with_tool(() => {
    added = `"areas": { "Schwei\u00dfen": { "recorded": [], "machine_changes": [],`
      + ` "new": [{ "date": "2026-11-17", "level": 161 }] },`
    input = example.replace(`"areas": {`, added)
    expect refusal_of(input).contains("areas.Schweißen.new[0].level")
    expect refusal_of(input) == refusal_of(input.replace(`\u00df`, "ß"))
  })
}

test "a control character in a name stays escaped" with scenarios {
  with_tool(() => {
    (escaped, shown) = each(
      (`\n`, `\x5cn`),
      (`\u001b`, `\x5cu001b`),
      (`\u007f`, `\x5cu007f`),
      (`\u009b`, `\xc2\x9b`),
      (`\u202e`, `\xe2\x80\xae`),
    )
    expect refusal_of(mistake_under(`Jos\u00e9` + escaped)).contains("workers.José{shown}.shifts")
  })
}

// Two ways to write the same part of a name in JSON.
table Spelling | plain: Str | escaped: Str {
  letter       | `a`        | `\u0061`
  accented     | `é`        | `\u00e9`
  cyrillic     | `Ж`        | `\u0416`
  capital_hex  | `ß`        | `\u00DF`
  pair         | `𠮷`       | `\ud842\udfb7`
  replacement  | `�`        | `\ufffd`
  apostrophe   | `'`        | `\u0027`
  slash        | `/`        | `\/`
  quote        | `\"`       | `\u0022`
  backslash    | `\\`       | `\u005c`
  no_escape    | `\\u00e9`  | `\u005cu00e9`
  line_break   | `\n`       | `\u000a`
}

// What to replace in the example, in which NAME is the name and Bo already has it.
table Mistake     | right: Str      | wrong: Str {
  out_of_range    | `"paid": 3.00`  | `"paid": -1`
  wrong_type      | `"paid": 3.00`  | `"paid": "NAME"`
  missing         | `"paid": 3.00,` | ""
  unknown_field   | `"paid": 3.00`  | "\"paid\": 3,\n\"NAME\": 1"
  half_a_pair     | `"paid": 3.00`  | `"paid": 3, "name": "\ud842\u00e9"`
  repeated_worker | `"Ann"`         | `"NAME"`
  in_minutes      | `"weld": 480`   | `"NAME": 4800`
  in_an_area      | `"pack": {`     | `"NAME": { "new": 1 }, "pack": {`
  unknown_area    | `"weld": 480`   | `"NAME": 480`
  not_json        | `"paid": 3.00`  | `"paid": \u0033`
}

// A message cuts a long name short, and escapes reach that length sooner.
type Repeats = Int where 1 <= it <= 30

test "how a name is spelled in the JSON never changes a refusal" (
  parts: [(Spelling, Bool); 3],
  repeats: Repeats,
  mistake: Mistake,
) with scenarios {
  input = example.replace(`"Bo"`, `"NAME"`).replace(mistake.right, mistake.wrong)
  plain = parts.map(((part, _)) => part.plain).join("")
  mixed = parts.map(((part, is_plain)) => if is_plain { part.plain } else { part.escaped }).join("")
  with_tool(() => {
    given = refusal_of(input.replace("NAME", mixed.repeat(repeats)))
    expected = refusal_of(input.replace("NAME", plain.repeat(repeats)))
    if mistake is :unknown_field and parts.any(((part, _)) => part is :quote) {
      // The JSON library's column is that of the last \" in such a field's name, if it has one.
      expect given.cut_text("column").0 == expected.cut_text("column").0
    } else {
      expect given == expected
    }
  })
}

test "an unknown field with a quote in its name has one path, however it's spelled" with scenarios {
  with_tool(() => {
    (field, column) = each((`aa\u0022`, 1), (`aa\"`, 5))
    expect refusal_of("\{\"workers\":\{\"Bo\":\{\n\"{field}\":1}}}")
      .contains(`"workers.Bo.aa\x5c\x22": line 2: the name at column ` + "{column} isn't")
  })
}

test "a column is the real input's, even after an escaped name on its line" with scenarios {
  with_tool(() => {
    expect refusal_of(`{"workers":{"Jos\u00e9":{"año":1}}}`)
      .contains(`"workers.José.año": line 1: the name at column 26 isn't allowed here`)
  })
}
