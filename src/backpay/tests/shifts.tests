// What a shift earns for its minutes, including areas with 0 minutes and days off.
import backpay/bands { Owed }
import server/scenarios { run_command }
import ./cases { cy_working, example, higher_bands, revised, revision, shift_json }
import ./runs { correction_of, refusal_of, report_of, with_tool }

// The example with a mill that opened in June 2026, and these minutes for Bo's shift in 2025.
fn example_with_mill(minutes: Str) -> Text {
  mill = `"mill": { "recorded": [], "new": [{ "date": "2026-11-17", "level": 91 }],`
    + ` "machine_changes": ["2026-06-01"] },`
  example
    .replace(`"areas": {`, `"areas": {` + mill)
    .replace(`"2025-02-03", "minutes": { "pack": 480 }`, `"2025-02-03", "minutes": ` + minutes)
}

fn cy_by_day_and_night(minutes: Str) -> Text {
  cy_working(["day", "night"].map(name => shift_json("2026-04-01", minutes, name)))
}

fn cy_off_work(paid: Int = 0) -> Text {
  cy_working([shift_json("2026-04-01", each("\{}", `{ "weld": 0 }`), paid: paid)])
}

fn with_first_band(input: Str, earnings: Str) -> Text {
  input.replace(`"allowance": 0 }`, earnings + " }")
}

fn expect_no_time_refusal(input: Str) {
  message = refusal_of(input)
  expect message.contains("Cy's shift on 2026-04-01") and message.contains("no time")
}

test "each shift of a date has its own dose" with scenarios {
  with_tool(() => {
    halves = cy_by_day_and_night(`{ "weld": 160 }`)
    split = correction_of(halves)
    expect split.workers[0].shifts.map(shift => shift.dose) == [94.28, 94.28]
    expect split.owed == Owed {}
    listed = report_of(halves, "--shifts")
    expect listed.contains("2026-04-01 day") and listed.contains("2026-04-01 night")

    whole = correction_of(cy_working([shift_json("2026-04-01", `{ "weld": 320 }`)]))
    expect whole.workers[0].shifts[0].dose == 188.56
    expect whole.owed == Owed { pay: 5, rest_minutes: 20 }
  })
}

test "the shifts of a date may add up to more than 24 hours, with no warning" with scenarios {
  with_tool(() => {
    input = cy_by_day_and_night(`{ "weld": 1440 }`)
    correction = correction_of(input)
    expect correction.workers[0].shifts.map(shift => shift.dose) == [848.52, 848.52]
    expect correction.owed == Owed { pay: 24, rest_minutes: 120 }
    expect not report_of(input).contains("Warning")
  })
}

test "a shift misses a band whose edge was rounded up from its own level" with scenarios {
  with_tool(() => {
    (edge, pay) = each(("1007.93", "20.00"), ("1007.94", "12.00"))
    fourth = `{ "name": "top", "from_dose": ` + edge + `, "allowance": 20, "rest_minutes": 60 }`
    input = cy_working([shift_json("2026-04-01")])
      .replace("89.5", "95")
      .replace(`"rest_minutes": 60 }`, `"rest_minutes": 60 }, ` + fourth)
    expect "{correction_of(input).owed.pay}" == pay
  })
}

test "an area with 0 minutes needs no level, brings no warning and isn't listed" with scenarios {
  with_tool(() => {
    input = example_with_mill(`{ "press": 480, "pack": 0, "mill": 0 }`)
    run = run_command("--shifts", input: input)
    expect run.stdout.contains("Total      33.00")
    expect not run.stdout.contains("Warning")
    expect run.stdout.lines().any(line => {
      line.contains("2025-02-03") and line.ends_with("  press 480 at 82.0 dB")
    })

    expect correction_of(input) == correction_of(example_with_mill(`{ "press": 480 }`))
  })
}

test "an area with 0 minutes must still be one of the case's" with scenarios {
  with_tool(() => {
    input = example_with_mill(`{ "press": 480, "pack": 0, "mill": 0, "yard": 0 }`)
    expect refusal_of(input).contains(`there's no area called "yard"`)
  })
}

test "a day off is accepted while the first band earns nothing" with scenarios {
  with_tool(() => { expect correction_of(cy_off_work()).owed == Owed {} })
}

test "a day off is refused if the first band earns anything, even once it's paid" with scenarios {
  with_tool(() => {
    earnings = each(`"allowance": 2`, `"allowance": 0, "rest_minutes": 5`)
    expect_no_time_refusal(with_first_band(cy_off_work(paid: each(0, 2)), earnings))
  })
}

test "a day off goes by the first band that's in force on its date" with scenarios {
  with_tool(() => {
    bands = with_first_band(higher_bands, `"allowance": 2`)
    input = cy_off_work()
    expect correction_of(revised(input, [revision("2026-04-02", "bands", bands)])).owed == Owed {}
    expect_no_time_refusal(revised(input, [revision("2026-04-01", "bands", bands)]))
  })
}

test "a minute's work earns the first band, even with no dose" with scenarios {
  with_tool(() => {
    one_minute = shift_json("2026-04-01", `{ "weld": 1 }`)
    input = with_first_band(cy_working([one_minute]), `"allowance": 2`)
    expect correction_of(input.replace("89.5", each("89.5", "70"))).owed == Owed { pay: 2 }
  })
}
