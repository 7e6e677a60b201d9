// Input that's malformed or breaks a limit, and what the refusal says.
import backpay { Case }
import json
import server/scenarios
import ./cases { example }
import ./runs { correction_of, refusal_of, with_tool }

test "a case with a mistake is refused, and nothing is printed" with scenarios {
  with_tool(() => {
    (right, wrong, message) = each(
      (`"level": 88`, `"level": 188`, "must be 0 to 160"),
      (`"level": 88`, `"level": 88.04`, "digits after the point"),
      (`89.5 }`, `89.5 }, { "date": "2026-11-17", "level": 87 }`, "on the same date"),
      (`"threshold"`, `"treshold"`, "treshold isn't allowed here"),
      (`"allowance": 12.00`, `"allowance": 4`, "never fall in allowance"),
      (`"Bo"`, `"Ann"`, "appears twice"),
      (`"press": 240`, `"weld": 240`, "appears twice"),
      (`"press": 240`, `"press": 1201`, "more than 24 hours"),
      (`"press": 240`, `"roof": 240`, `there's no area called "roof"`),
      (`"paid": 3.00, `, "", "is needed"),
      (`"paid": 3.00`, `"paid": -3`, "must be 0 to"),
      ("2026-03-09", "2026-03-10", "Ann's shift on 2026-03-10: it's listed twice"),
      ("2023-05-03", "2025-09-01", `no reading of "pack" applies that far back`),
    )
    expect refusal_of(example.replace(right, wrong)).contains(message)
  })
}

test "a refusal says whose entry is wrong, even in JSON that's all on one line" with scenarios {
  with_tool(() => {
    (right, wrong, place) = each(
      (`"paid": 3.00`, `"paid": -3`, "workers.Bo.shifts[2].paid"),
      (`"weld": 240`, `"weld": 240.5`, "workers.Ann.shifts[2].minutes.weld"),
      (`"level": 89.5`, `"level": 895`, "areas.weld.new[0].level"),
      (`"Bo"`, `"Ann"`, "workers.Ann"),
    )
    input = example.replace(right, wrong).replace("\n", each("\n", " "))
    expect refusal_of(input).contains(place)
  })
}

test "damaged input is refused or corrected, and never panics" (position: u16, new_byte: u8?) {
  var input = copy example.bytes
  index = Int(position) % input.size
  if new_byte is some(byte) { input[index] = byte } else { input.truncate(index) }
  case = json.decode_strict<Case>(input) catch _ { return }
  _ = backpay.correct(case) catch _ { return }
}

test "a threshold above the criterion level is refused, as when they're swapped" with scenarios {
  with_tool(() => {
    (criterion, threshold) = each(("85", "85.1"), ("75", "85"))
    input = example
      .replace(`"criterion_level": 85`, "\"criterion_level\": {criterion}")
      .replace(`"threshold": 75`, "\"threshold\": {threshold}")
    expect refusal_of(input).contains("threshold")
  })
}

test "the threshold may be the criterion level" with scenarios {
  with_tool(() => {
    correction = correction_of(example.replace(`"threshold": 75`, `"threshold": 85`))
    expect (correction.owed.pay, correction.owed_already.pay) == (33, 2)
    expect correction.shares.map(share => (share.area[..], share.owed.pay))
      == [("press", 18.27), ("weld", 12.73)]
  })
}

test "a late date is reported first, then alike workers, then a repeated shift" with scenarios {
  with_tool(() => {
    in_roof = example.replace(`03-09", "minutes": { "press"`, `03-09", "minutes": { "roof"`)
    repeated = in_roof.replace(`03-11", "minutes": { "press"`, `03-10", "minutes": { "press"`)
    alike = repeated.replace(`"Bo"`, `"ANN"`)
    late = alike.replace(`"agreement"`, `"as_of": "2026-11-16", "agreement"`)
    expect refusal_of(late).contains(`the new reading of "weld" on 2026-11-17`)
    expect refusal_of(alike).contains(`the workers "Ann" and "ANN"`)
    expect refusal_of(repeated).contains("Ann's shift on 2026-03-10: it's listed twice")
    expect refusal_of(in_roof).contains(`Ann's shift on 2026-03-09: there's no area called "roof"`)
  })
}

test "null is refused for the optional fields that don't accept it" with scenarios {
  with_tool(() => {
    (right, wrong, path) = each(
      (`"threshold": 75`, `"threshold": null`, "agreement.formula.threshold"),
      (`"rest_day_minutes"`, `"revisions": null, "rest_day_minutes"`, "agreement.revisions"),
      (`"rest_minutes": 20`, `"rest_minutes": null`, "agreement.bands[1].rest_minutes"),
      (`"rest_banked": 400`, `"rest_banked": null`, "workers.Ann.rest_banked"),
      (`"paid": 3.00`, `"name": null, "paid": 3.00`, "workers.Bo.shifts[2].name"),
    )
    refusal = refusal_of(example.replace(right, wrong))
    expect refusal.contains(path) and refusal.contains("is null")
  })
}
