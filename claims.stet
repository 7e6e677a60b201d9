// Spells out what `correct` and `correct_by_period` claim.
part of backpay

pub spec fn Case.can_be_corrected(self) -> Bool {
  (if @as_of is some(as_of) { ends_by(as_of, @agreement.revisions, @areas, @workers) })
    and none_are_alike(@workers.keys())
    and every _, worker in @workers { worker.can_be_corrected(@site()) }
}

// Each worker's own shifts are corrected. The claim passes in the case's `site`, since a proof
// supposes that a claim's own calls return, but not those inside a spec function.
pub spec fn Case.is_corrected_by(self, workers: [WorkerCorrection], site: Site) -> Bool {
  workers.size == @workers.size and every i, entry in @workers.entry_list() {
    workers[i].name == entry.key
      and workers[i].corrects(entry.value, site, @agreement.rest_day_minutes)
  }
}

// The rules about shifts, said of what's returned and in the case's own terms.
pub spec fn Case.has_its_rules_kept_by(self, workers: [WorkerCorrection]) -> Bool {
  has_no_shift_twice(workers) and @owes_nothing_for_days_off(workers) and every worker in workers {
    every shift in worker.shifts {
      @gives_the_band_of(shift) and every stay in shift.stays {
        @keeps_to_the_machinery(stay, shift.date) and @gives_the_readings_of(stay, shift.date)
      }
    }
  }
}

// Rule 7.
pub spec fn Case.owes_nothing_for_days_off(self, workers: [WorkerCorrection]) -> Bool {
  every i, entry in @workers.entry_list() {
    every j, shift in entry.value.shifts {
      if shift.has_no_time() { workers[i].shifts[j].owed == Owed {} }
    }
  }
}

// Rule 3: a shift has the band for its dose, of those then in force.
pub spec fn Case.gives_the_band_of(self, shift: ShiftCorrection) -> Bool {
  shift.band == band_for(@agreement.bands_on(shift.date), shift.dose)
}

// Rule 1: a stay isn't judged by a reading of later machinery, nor by other machinery at all
// if its own was ever measured.
pub spec fn Case.keeps_to_the_machinery(self, stay: Stay, day: Date) -> Bool {
  @areas.get(stay.area) is some(area)
    and area.is_unchanged(day, stay.reading.date)
    and (if stay.recorded is some(recorded) { area.is_unchanged(day, recorded.date) })
    and every reading in area.new + area.recorded {
      if area.is_of_machinery(reading, day) {
        area.is_of_machinery(stay.reading, day) and not stay.is_outdated
      }
    }
}

// A stay has the day's reading, or the loudest of that one's survey. Surveys don't come into its
// recorded reading, nor into either if they last a day.
pub spec fn Case.gives_the_readings_of(self, stay: Stay, day: Date) -> Bool {
  @areas.get(stay.area) is some(area)
    and @site().areas.get(stay.area) is some(surveyed)
    and area.reading_on(day) is some(reading)
    and surveyed.stands_in(stay.reading, reading)
    and stay.recorded == area.recorded_on(day)
    and (if (@survey_days else 1) == 1 { stay.reading == reading })
    and every next in area.new {
      if area.reaches_back(next, day) { reading == next }
    }
}

// Rule 5: a worker and a date, with a name that's alike, pick out just one shift in all the
// result.
pub spec fn has_no_shift_twice(workers: [WorkerCorrection]) -> Bool {
  every a, one in workers {
    every b, other in workers {
      if are_alike(one.name, other.name) {
        a == b and every i, first in one.shifts {
          every j, second in other.shifts {
            if first.date == second.date and are_alike(first.name, second.name) { i == j }
          }
        }
      }
    }
  }
}

pub spec fn Correction.total(self) -> Total {
  Total { owed: @owed, new_rest_days: @new_rest_days, owed_already: @owed_already, shares: @shares }
}

pub spec fn Correction.totals_its_workers(self) -> Bool {
  @total().is_sum_of(@workers.map(worker => worker.total())) and @total().is_accounted_for()
}

// Rule 6: it takes a new reading to make an area responsible.
pub spec fn Case.has_new_readings_for(self, shares: [Share]) -> Bool {
  every share in shares { @areas.get(share.area) is some(area) and area.new.size > 0 }
}

// Each new reading is listed, with just the days that it reaches back to, or as replaced. Two of
// the warnings list just what they should, and the one about outdated readings is only tested.
pub spec fn Correction.lists_the_readings_and_revisions_of(self, case: Case) -> Bool {
  are_new_readings_of(@new_readings, case.site().areas)
    and are_ends_of_rest(@revisions_ending_rest, case.agreement.bands, case.agreement.revisions)
    and rest_only_stops_on(@revisions_ending_rest, case.agreement.bands, case.agreement.revisions)
    and are_readings_before_records(@readings_before_records, case.areas)
}

pub spec fn Correction.only_adds_periods_to(self, plain: Correction) -> Bool {
  self == Correction { ..plain, periods: @periods, workers: @workers }
    and @workers.size == plain.workers.size
    and every i, worker in @workers {
      worker == WorkerCorrection { ..plain.workers[i], periods: worker.periods }
    }
}

// Each of the case's periods is the sum of the workers' own. The last part is rule 10.
pub spec fn Correction.totals_its_workers_periods(self) -> Bool {
  @periods is some(periods)
    and is_total_by_period(periods, @workers.flat_map(worker => worker.periods else []))
    and every figure: Figure {
      periods.sum(sum => sum.total().amount(figure)) == @total().amount(figure)
    }
}
