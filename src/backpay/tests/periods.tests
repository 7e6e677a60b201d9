// Dividing what's owed into months or years, with --by.
import backpay { Correction }
import json
import server/scenarios { CommandResult, run_command }
import ./cases { cy_working, example_with_workers, revised, rise, shift_json, shifts_field }
import ./runs { with_tool }

// Cy and Di weld on both sides of a rise at the new year.
fn welders() -> Text {
  cy = shifts_field([
    shift_json("2026-02-02", paid: 14, rest_credited: 20),
    shift_json("2025-12-31", paid: 5, rest_credited: 20),
    shift_json("2026-01-01", paid: 5, rest_credited: 20),
    shift_json("2025-06-02", paid: 12, rest_credited: 60),
  ])
  di = shifts_field([
    shift_json("2026-01-31"),
    shift_json("2025-11-03", paid: 5, rest_credited: 20),
  ])
  workers = `"Cy": { "rest_banked": 400, ` + cy + ` }, "Di": { ` + di + " }"
  revised(example_with_workers(workers), [rise.replace("2026-03-11", "2026-01-01")])
}

const welders_by_month = """
  Owed by period
  Worker  Period   Back pay  Rest minutes  New rest days
  Cy      2025-12      7.00            40              0
  Cy      2026-01      9.00            70              1
  Cy      2026-02      0.00            70              0
  Di      2025-11      7.00            40              0
  Di      2026-01     14.00            90              0
  Total   2025-11      7.00            40              0
  Total   2025-12      7.00            40              0
  Total   2026-01     23.00           160              1
  Total   2026-02      0.00            70              0
  """

test "--by adds a table straight after the totals, and changes nothing else" with scenarios {
  with_tool(() => {
    options = each("", "--shifts")
    totals = "Total      37.00           310              1\n\n"
    plain = run_command(options, input: welders()).stdout
    expect plain.contains(totals)
    expect run_command("--by month {options}", input: welders())
      == CommandResult { stdout: plain.replace(totals, totals + welders_by_month + "\n\n") }
  })
}

test "--by adds periods to the JSON, and changes nothing else" with scenarios {
  with_tool(() => {
    printed = run_command("--json --by year", input: welders()).stdout
    doc = json.parse(printed)
    expect doc.at("periods").json()
      == `[{"period":"2025","owed":{"pay":14.00,"rest_minutes":80},"new_rest_days":0,`
        + `"owed_already":{"pay":0.00,"rest_minutes":0},`
        + `"shares":[{"area":"weld","owed":{"pay":14.00,"rest_minutes":80}}]},`
        + `{"period":"2026","owed":{"pay":23.00,"rest_minutes":230},"new_rest_days":1,`
        + `"owed_already":{"pay":7.00,"rest_minutes":20},`
        + `"shares":[{"area":"weld","owed":{"pay":16.00,"rest_minutes":210}}]}]`
    expect doc.at("workers")
      .item(0)
      .at("periods")
      .item(1)
      .json()
      .starts_with(`{"period":"2026","owed":{"pay":9.00,"rest_minutes":140},"new_rest_days":1,`)

    var correction = json.decode_strict<Correction>(printed)
    correction.periods = none
    for edit worker in correction.workers { worker.periods = none }
    plain = run_command("--json", input: welders()).stdout
    expect plain == json.encode(correction) + "\n"
    expect not plain.contains("periods")
  })
}

test "--by works without revisions" with scenarios {
  with_tool(() => {
    expect run_command("--by year factory.json").stdout
      .contains("\nTotal   2026       33.00           160              1\n\nAreas responsible")
  })
}

test "with nothing owed, the periods' table has only its headings" with scenarios {
  with_tool(() => {
    paid_in_full = shift_json("2025-06-02", paid: 12, rest_credited: 60)
    input = each(example_with_workers(""), cy_working([paid_in_full]))
    expect run_command("--by year", input: input).stdout
      .contains("\nOwed by period\nWorker  Period  Back pay  Rest minutes  New rest days\n\nAreas")
    printed = run_command("--by year --json", input: input).stdout
    correction = json.decode_strict<Correction>(printed)
    expect correction.periods?.size == 0
    expect correction.workers.all(worker => worker.periods?.size == 0)
  })
}

test "any other period is a wrong option" with scenarios {
  with_tool(() => {
    run = run_command("factory.json --by {each("week", "Month", "mon", "years", "0", "")}")
    expect (run.exit_code, run.stdout[..]) == (2, "")
  })
}
