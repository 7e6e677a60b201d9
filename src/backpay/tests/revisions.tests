// Revisions of the agreement's formula and bands.
import backpay { Correction }
import backpay/bands { Owed }
import server/scenarios { run_command }
import ./cases { example, example_as_of, higher_bands, revised, rise }
import ./runs { charges, correction_of, refusal_of, with_tool }

fn owed_to_each(correction: Correction) -> List<Text> {
  correction.workers.map(worker => {
    "{worker.name} {worker.owed.pay} {worker.owed.rest_minutes} {worker.new_rest_days}"
  })
}

test "revised bands pay the shifts from their date on" with scenarios {
  with_tool(() => {
    correction = correction_of(revised(example, [rise]))
    expect correction.workers[0].shifts.map(shift => shift.owed)
      == [Owed {}, Owed { pay: 12, rest_minutes: 60 }, Owed { pay: 14, rest_minutes: 90 }]
    expect owed_to_each(correction) == ["Ann 26.00 150 1", "Bo 11.00 70 0"]
    expect charges(correction) == ["press 18.31 101", "weld 15.69 119"]
    expect correction.owed_already == Owed { pay: 3 }
  })
}

test "a revised formula gives both doses, and outlasts a revision of the bands" with scenarios {
  with_tool(() => {
    stricter = `{ "from": "2026-03-10", "formula":`
      + ` { "criterion_level": 82, "criterion_minutes": 480, "exchange_rate": 3 } }`
    correction = correction_of(revised(example, [rise, stricter]))
    anns = correction.workers[0].shifts
    expect anns.map(shift => shift.dose) == [50, 400, 482.84]
    expect anns.map(shift => shift.recorded_dose) == [50, 100, 150]
    expect correction.workers[1].shifts[2].dose == 565.68
    expect correction.owed == Owed { pay: 37, rest_minutes: 220 }
    expect charges(correction) == ["press 10.61 72", "weld 4.39 38"]
    expect correction.owed_already == Owed { pay: 22, rest_minutes: 110 }
  })
}

test "a revision may lower the rates, and takes nothing back" with scenarios {
  with_tool(() => {
    cut = rise
      .replace(`6.00, "rest_minutes": 20`, `1.00, "rest_minutes": 5`)
      .replace(`14.00, "rest_minutes": 90`, `2.00, "rest_minutes": 10`)
    expect owed_to_each(correction_of(revised(example, [cut]))) == ["Ann 14.00 70 0", "Bo 0.00 0 0"]
  })
}

test "a revision with a mistake is refused" with scenarios {
  with_tool(() => {
    (revisions, message) = each(
      (rise + ", " + rise, "has two revisions from the same date"),
      (rise + `, { "from": "2026-03-12" }`, "needs a formula, bands or both"),
      (
        `{ "from": "2026-03-12", "formula": null, "bands": null }`,
        "needs a formula, bands or both",
      ),
      (
        rise.replace(`"bands"`, `"rest_day_minutes": 400, "bands"`),
        "revisions[0].rest_day_minutes",
      ),
      (rise.replace("14.00", "5.99"), "never fall in allowance"),
      (rise.replace(higher_bands, "[]"), "must begin with a band from a dose of 0"),
    )
    refusal = refusal_of(revised(example, [revisions]))
    expect refusal.contains("agreement.revisions") and refusal.contains(message)
  })
}

test "a revision after every shift changes nothing, and nor does an empty list" with scenarios {
  with_tool(() => {
    options = each("", "--shifts", "--json")
    revisions = each(rise.replace("2026-03-11", "2026-11-17"), "")
    expect run_command(options, input: revised(example_as_of("2026-11-17"), [revisions]))
      == run_command(options, input: example)
  })
}
