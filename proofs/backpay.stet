// Shows that what holds of each corrected worker holds of the whole case.
part of backpay

proof fn corrected_workers_keep_the_rules(case: Case, site: Site, workers: [WorkerCorrection]) {
  require identical(site, case.site()), none_are_alike(case.workers.keys())
  require case.is_corrected_by(workers, site), case.owes_nothing_for_days_off(workers)

  claim case.has_its_rules_kept_by(workers)
  claim case.has_new_readings_for(
    workers.map(worker => worker.total()).flat_map(part => part.shares)
  )

  prove every i, worker in workers {
    every share in worker.shares { site.has_new_reading(share.area) }
  } by {
    only_remeasured_areas_are_responsible(
      worker,
      case.workers.entry_list()[i].value,
      site,
      case.agreement.rest_day_minutes,
    )
  }

  prove every share in workers.flat_map(worker => worker.shares) {
    site.has_new_reading(share.area)
  }

  // Each stay's readings are its own area's for the day, which the claims on readings rest on.
  prove every worker in workers {
    every shift in worker.shifts {
      every stay in shift.stays { site.has_readings_of(stay, shift.date) }
    }
  }

  prove every worker in workers {
    every shift in worker.shifts {
      every stay in shift.stays {
        case.keeps_to_the_machinery(stay, shift.date)
          and case.gives_the_readings_of(stay, shift.date)
      }
    }
  } by {
    a_stay_has_the_cases_readings(case, stay, shift.date)
  }

  distinct_shifts_are_listed_once(case.workers, workers)
}

proof fn a_stay_has_the_cases_readings(case: Case, stay: Stay, day: Date) {
  require case.site().has_readings_of(stay, day)

  claim case.keeps_to_the_machinery(stay, day)
  claim case.gives_the_readings_of(stay, day)
}

proof fn distinct_shifts_are_listed_once(given: Map<Text, Worker>, workers: [WorkerCorrection]) {
  require none_are_alike(given.keys()), workers.size == given.size
  require every i, entry in given.entry_list() {
    workers[i].name == entry.key and workers[i].settles(entry.value)
  }

  claim has_no_shift_twice(workers)
}

proof fn workers_periods_add_up(workers: [WorkerCorrection], figure: Figure) {
  require every worker in workers {
    (worker.periods else []).sum(sum => sum.total().amount(figure)) == worker.total().amount(figure)
  }

  claim workers.flat_map(worker => worker.periods else []).sum(part => part.total().amount(figure))
    == workers.sum(worker => worker.total().amount(figure))

  if workers.size > 0 { workers_periods_add_up(workers[..workers.size - 1], figure) }
}
