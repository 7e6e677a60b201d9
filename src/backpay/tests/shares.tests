// Which areas are responsible, and for how much.
import backpay/bands { Owed }
import server/scenarios
import ./cases { cy_working, example, shift_json, weld_record, with_areas }
import ./runs { charges, correction_of, report_of, with_tool }

const tied_shares = """
  Areas responsible
  Area  Back pay  Rest minutes
  a         5.01            21
  c         5.01            21
  b         4.98            18
  """

test "an area that was found quieter than its later record isn't responsible" with scenarios {
  with_tool(() => {
    correction =
      correction_of(example.replace(weld_record, `{ "date": "2026-06-01", "level": 95 }`))
    expect charges(correction) == ["press 12.00 60"]
    expect correction.owed == Owed { pay: 33, rest_minutes: 160 }
    expect correction.owed_already == Owed { pay: 21, rest_minutes: 100 }
    expect correction.workers[1].shifts[2].recorded_dose == 1007.93
  })
}

test "an area with no record at all is responsible for all of its dose" with scenarios {
  with_tool(() => {
    expect charges(correction_of(example.replace(weld_record, "")))
      == ["weld 16.84 79", "press 16.16 81"]
  })
}

test "a tied cent or minute goes to the area that its shift lists first" with scenarios {
  with_tool(() => {
    area = `{ "recorded": [{ "date": "2023-05-02", "level": 82 }],`
      + ` "new": [{ "date": "2026-11-17", "level": 85 }], "machine_changes": [] }`
    areas = ["a", "b", "c"].map(name => "\"{name}\": {area}").join(", ")
    shifts = ["2026-04-01", "2026-04-02", "2026-04-03"].map(day => {
      shift_json(day, `{ "c": 160, "a": 160, "b": 160 }`)
    })

    input = with_areas(cy_working(shifts), areas)
    expect correction_of(input).owed == Owed { pay: 15, rest_minutes: 60 }
    expect report_of(input).ends_with(tied_shares + "\n")
  })
}
