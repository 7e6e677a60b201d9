// Workers and shifts whose names are alike.
import json
import backpay/bands { Owed }
import server/scenarios
import ./cases { cy_working, example, shift_json }
import ./runs { correction_of, refusal_of, with_tool }

fn example_with_names(ann: Str, bo: Str) -> Text {
  example.replace(`"Bo"`, json.quote(bo)).replace(`"Ann"`, json.quote(ann))
}

// Cy is the only worker, and welds on the "night" of 2026-04-01 and in one other shift.
fn cy_on_night_and(name: Str, date: Str) -> Text {
  cy_working([shift_json("2026-04-01", name: "night"), shift_json(date, name: name)])
}

test "two workers with alike names refuse the case, and both are quoted" with scenarios {
  with_tool(() => {
    (first, second) = each(("Ann", "Ann "), ("Ann", "ANN"), ("Jos\u{e9}", "Jose\u{301}"))
    message = refusal_of(example_with_names(first, second))
    expect message.contains("\"{first}\"") and message.contains("\"{second}\"")
  })
}

test "workers whose names differ in another way are both paid, as they're named" with scenarios {
  with_tool(() => {
    (first, second) = each(("Ann", "Anne"), ("Ann", "bo "), ("Jose", "Jos\u{e9}"))
    correction = correction_of(example_with_names(first, second))
    expect correction.owed.pay == 33
    expect correction.workers.map(worker => worker.name[..]) == [first, second]
  })
}

test "a shift that's entered again under an alike or a blank name is refused" with scenarios {
  with_tool(() => {
    expect refusal_of(cy_on_night_and(each("night ", "Night", " "), "2026-04-01"))
      .contains("Cy's shift on 2026-04-01: it's listed twice")
  })
}

test "a shift with another name or on another day is paid too, as it's named" with scenarios {
  with_tool(() => {
    (name, date) = each(("day", "2026-04-01"), ("Night ", "2026-04-02"))
    correction = correction_of(cy_on_night_and(name, date))
    expect correction.owed == Owed { pay: 24, rest_minutes: 120 }
    expect correction.workers[0].shifts[1].name == name
  })
}
