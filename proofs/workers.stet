// Shows which areas a corrected worker's shares can name.
part of workers

// An area that has no new reading is as loud as was recorded, so it can't be responsible.
pub proof fn only_remeasured_areas_are_responsible(
  corrected: WorkerCorrection,
  worker: Worker,
  site: Site,
  rest_day: RestDayMinutes,
) {
  require corrected.corrects(worker, site, rest_day)

  claim every share in corrected.shares { site.has_new_reading(share.area) }

  prove every i, shift in corrected.shifts {
    every share in shift.shares { site.has_new_reading(share.area) }
  } by {
    prove shift.corrects(worker.shifts[i], site)
    prove every stay in shift.stays { site.has_readings_of(stay, shift.date) }
    prove every stay in shift.stays {
      if stay.was_louder() { site.has_new_reading(stay.area) }
    }
  }
}
