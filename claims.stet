// Spells out what `correct` and `correct_by_period` claim.
part of backpay

// Rule 1: a stay isn't judged by a reading of later machinery, nor by other machinery at all
// if its own was ever measured.
pub spec fn Case.keeps_to_the_machinery(self, stay: Stay, day: Date) -> Bool {
  @areas.get(stay.area) is some(area)
    and area.is_unchanged(day, stay.reading.date)
    and (if stay.recorded is some(recorded) { area.is_unchanged(day, recorded.date) })
    and every reading in area.new + area.recorded {
      if area.is_of_machinery(reading, day) {
        area.is_of_machinery(stay.reading, day) and not stay.is_outdated
      }
    }
}

// A stay has the day's reading, or the loudest of that one's survey. Surveys don't come into its
// recorded reading, nor into either if they last a day.
pub spec fn Case.gives_the_readings_of(self, stay: Stay, day: Date) -> Bool {
  @areas.get(stay.area) is some(area)
    and @site().areas.get(stay.area) is some(surveyed)
    and area.reading_on(day) is some(reading)
    and surveyed.stands_in(stay.reading, reading)
    and stay.recorded == area.recorded_on(day)
    and (if (@survey_days else 1) == 1 { stay.reading == reading })
    and every next in area.new {
      if area.reaches_back(next, day) { reading == next }
    }
}

// Rule 5: a worker and a date, with a name that's alike, pick out just one shift in all the
// result.
pub spec fn has_no_shift_twice(workers: [WorkerCorrection]) -> Bool {
  every a, one in workers {
    every b, other in workers {
      if are_alike(one.name, other.name) {
        a == b and every i, first in one.shifts {
          every j, second in other.shifts {
            if first.date == second.date and are_alike(first.name, second.name) { i == j }
          }
        }
      }
    }
  }
}

pub spec fn Correction.only_adds_periods_to(self, plain: Correction) -> Bool {
  self == Correction { ..plain, periods: @periods, workers: @workers }
    and @workers.size == plain.workers.size
    and every i, worker in @workers {
      worker == WorkerCorrection { ..plain.workers[i], periods: worker.periods }
    }
}

// Each of the case's periods is the sum of the workers' own. The last part is rule 10.
pub spec fn Correction.totals_its_workers_periods(self) -> Bool {
  @periods is some(periods)
    and is_total_by_period(periods, @workers.flat_map(worker => worker.periods else []))
    and every figure: Figure {
      periods.sum(sum => sum.total().amount(figure)) == @total().amount(figure)
    }
}
