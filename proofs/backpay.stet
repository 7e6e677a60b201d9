// Shows that what holds of each corrected worker holds of the whole case.
part of backpay

proof fn a_stay_has_the_cases_readings(case: Case, stay: Stay, day: Date) {
  require case.site().has_readings_of(stay, day)

  claim case.keeps_to_the_machinery(stay, day)
  claim case.gives_the_readings_of(stay, day)
}

proof fn distinct_shifts_are_listed_once(given: Map<Text, Worker>, workers: [WorkerCorrection]) {
  require none_are_alike(given.keys()), workers.size == given.size
  require every i, entry in given.entry_list() {
    workers[i].name == entry.key and workers[i].settles(entry.value)
  }

  claim has_no_shift_twice(workers)
}

proof fn workers_periods_add_up(workers: [WorkerCorrection], figure: Figure) {
  require every worker in workers {
    (worker.periods else []).sum(sum => sum.total().amount(figure)) == worker.total().amount(figure)
  }

  claim workers.flat_map(worker => worker.periods else []).sum(part => part.total().amount(figure))
    == workers.sum(worker => worker.total().amount(figure))

  if workers.size > 0 { workers_periods_add_up(workers[..workers.size - 1], figure) }
}
