// Calls the library for one shift in a press shop that was found 6 dB louder than recorded.
import backpay { Agreement, Case, correct }
import time { Date }
import backpay/bands { Band }
import backpay/dose { Formula }
import backpay/shifts { Shift }
import backpay/surveys { Area, Reading }
import backpay/workers { Worker }

fn date(text: Str) -> Date { Date.read(text) else panic("{text} isn't a date") }

fn main() {
  agreement = Agreement {
    formula: Formula { criterion_level: 85, criterion_minutes: 480, exchange_rate: 3 },
    bands: [
      Band { name: "none", from_dose: 0, allowance: 0 },
      Band { name: "noisy", from_dose: 100, allowance: 5, rest_minutes: 20 },
    ],
    rest_day_minutes: 480,
  }

  var case = Case { agreement, areas: Map(), workers: Map() }
  case.areas["press"] = Area {
    recorded: [Reading { date: date("2023-05-02"), level: 82 }],
    new: [Reading { date: date("2026-11-16"), level: 88 }],
    machine_changes: [date("2026-03-10")],
  }

  shift = Shift {
    date: date("2026-04-01"),
    minutes: Map.of_pairs([("press", 300)]),
    paid: 0,
    rest_credited: 0,
  }

  case.workers["Ann"] = Worker { shifts: [shift], rest_banked: 470 }

  for worker in correct(case).workers {
    Console.print(
      "{worker.name}: {worker.owed.pay} and {worker.new_rest_days.with_noun("rest day")}"
    )
  }
}
