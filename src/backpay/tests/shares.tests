// Which areas are responsible, and for how much.
import backpay/bands { Owed }
import server/scenarios
import ./cases { example, weld_record }
import ./runs { charges, correction_of, with_tool }

test "an area that was found quieter than its later record isn't responsible" with scenarios {
  with_tool(() => {
    correction =
      correction_of(example.replace(weld_record, `{ "date": "2026-06-01", "level": 95 }`))
    expect charges(correction) == ["press 12.00 60"]
    expect correction.owed == Owed { pay: 33, rest_minutes: 160 }
    expect correction.owed_already == Owed { pay: 21, rest_minutes: 100 }
    expect correction.workers[1].shifts[2].recorded_dose == 1007.93
  })
}

test "an area with no record at all is responsible for all of its dose" with scenarios {
  with_tool(() => {
    expect charges(correction_of(example.replace(weld_record, "")))
      == ["weld 16.84 79", "press 16.16 81"]
  })
}
