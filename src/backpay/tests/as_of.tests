// Dates that are on or after a case's `as_of`.
import server/scenarios { run_command }
import ./cases { example, example_as_of, revised, rise, weld_record }
import ./runs { correction_of, refusal_of, report_of, with_tool }

test "a date on as_of itself is fine, and the answer is the same as without it" with scenarios {
  with_tool(() => {
    options = each("", "--shifts", "--json")
    expect run_command(options, input: example_as_of("2026-11-17"))
      == run_command(options, input: example)
  })
}

test "a new reading after as_of refuses the case" with scenarios {
  with_tool(() => {
    refusal = refusal_of(example_as_of("2026-11-16"))
    expect refusal.contains("weld") or refusal.contains("pack")
    expect refusal.contains("2026-11-17") and refusal.contains("2026-11-16")
  })
}

test "a machine change, a record or a shift after as_of refuses the case" with scenarios {
  with_tool(() => {
    (right, wrong, name, late) = each(
      (`["2026-03-10"]`, `["2062-03-10"]`, "press", "2062-03-10"),
      (weld_record, `{ "date": "2032-05-02", "level": 85 }`, "weld", "2032-05-02"),
      (`03-11", "minutes": { "weld"`, `11-18", "minutes": { "weld"`, "Bo", "2026-11-18"),
    )
    refusal = refusal_of(example_as_of("2026-11-17").replace(right, wrong))
    expect refusal.contains(name)
    expect refusal.contains(late) and refusal.contains("2026-11-17")
  })
}

test "without as_of, a date is believed however late it is" with scenarios {
  with_tool(() => {
    expect correction_of(example.replace(`["2026-03-10"]`, `["2062-03-10"]`)).owed.pay == 45
  })
}

test "a revision after as_of refuses the case" with scenarios {
  with_tool(() => {
    input = revised(example_as_of("2026-11-17"), [rise.replace("2026-03-11", "2062-03-11")])
    refusal = refusal_of(input)
    expect refusal.contains("revision")
    expect refusal.contains("2062-03-11") and refusal.contains("2026-11-17")
  })
}

test "an as_of of null is the same as none" with scenarios {
  with_tool(() => {
    options = each("", "--shifts", "--json")
    input = example.replace(`"agreement"`, `"as_of": null, "agreement"`)
    expect report_of(input, options) == report_of(example, options)
  })
}
