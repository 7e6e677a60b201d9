// Shows that a shift's energy depends only on its minutes in each area, however they're listed.
part of shifts

spec fn Site.meter_on(self, day: Date) -> Meter { @schedule.on(day).meter }

// The energy of one minute in an area.
spec fn Site.rate(self, area: Str, day: Date) -> Int {
  claim result >= 0

  if @reading_for(area, day) is some(reading) { @meter_on(day).energy(reading.level, 1) } else { 0 }
}

spec fn time_in(stays: [Stay], area: Str) -> Int {
  stays.sum(stay => if stay.area == area { stay.minutes } else { 0 })
}

spec fn Site.energy_by_area(self, stays: [Stay], day: Date) -> Int {
  @areas.keys().sum(area => @rate(area, day) * time_in(stays, area))
}

proof fn stays_have_the_shifts_time(site: Site, shift: Shift, stays: [Stay], area: Str) {
  require site.are_stays_of(shift, stays)

  claim time_in(stays, area) == shift.minutes_in(area)

  entries = shift.minutes.entry_list()
  worked = entries.filter(entry => entry.value > 0)
  prove time_in(stays, area) == worked.sum(entry => if entry.key == area { entry.value } else { 0 })
}

proof fn energy_adds_up_by_area(site: Site, stays: [Stay], day: Date) {
  require every stay in stays { site.has_readings_of(stay, day) }

  claim stays.sum(stay => stay.energy(site.meter_on(day))) == site.energy_by_area(stays, day)

  last = stays.last() else return
  earlier = stays[..stays.size - 1]
  energy_adds_up_by_area(site, earlier, day)
  prove site.areas.keys().has(last.area)
  at = site.areas.keys().find(last.area) else return
  prove last.energy(site.meter_on(day)) == site.rate(last.area, day) * last.minutes
  prove time_in(stays, last.area) == time_in(earlier, last.area) + last.minutes
  sum_differs_at(
    site.areas.keys(),
    at,
    area => site.rate(area, day) * time_in(stays, area),
    area => site.rate(area, day) * time_in(earlier, area),
  )
}

proof fn moving_time_moves_energy(
  site: Site,
  areas: [Text],
  day: Date,
  before: [Stay],
  after: [Stay],
  move: Move,
) {
  require every area in areas {
    time_in(before, area) + move.change_in(area) <= time_in(after, area)
  }

  claim areas.sum(area => site.rate(area, day) * time_in(before, area))
      + areas.sum(area => if area == move.to { site.rate(move.to, day) * move.minutes } else { 0 })
      - areas.sum(area => if area == move.from {
        site.rate(move.from, day) * move.minutes
      } else {
        0
      })
    <= areas.sum(area => site.rate(area, day) * time_in(after, area))

  last = areas.last() else return
  moving_time_moves_energy(site, areas[..areas.size - 1], day, before, after, move)
  prove site.rate(last, day) * (time_in(before, last) + move.change_in(last))
    <= site.rate(last, day) * time_in(after, last)
}

proof fn an_area_counts_once(site: Site, name: Str, amount: Int) {
  require site.areas.has(name)

  claim site.areas.keys().sum(area => if area == name { amount } else { 0 }) == amount
}

proof fn a_louder_move_adds_energy(
  site: Site,
  day: Date,
  before: [Stay],
  after: [Stay],
  move: Move,
) {
  require every stay in before { site.has_readings_of(stay, day) }
  require every stay in after { site.has_readings_of(stay, day) }
  require site.is_toward_noise(move, day)
  require every area: Text {
    time_in(before, area) + move.change_in(area) <= time_in(after, area)
  }

  claim before.sum(stay => stay.energy(site.meter_on(day)))
    <= after.sum(stay => stay.energy(site.meter_on(day)))

  energy_adds_up_by_area(site, before, day)
  energy_adds_up_by_area(site, after, day)
  moving_time_moves_energy(site, site.areas.keys(), day, before, after, move)
  an_area_counts_once(site, move.to, site.rate(move.to, day) * move.minutes)
  an_area_counts_once(site, move.from, site.rate(move.from, day) * move.minutes)
  prove site.rate(move.from, day) <= site.rate(move.to, day)
}

spec fn Stay.is_as_loud_as(self, other: Stay) -> Bool {
  other.reading.level <= @reading.level
    and other.minutes == @minutes
    and other.recorded == @recorded
}

proof fn louder_stays_have_more_energy(meter: Meter, quiet: [Stay], loud: [Stay]) {
  require quiet.size == loud.size
  require every i, stay in quiet { loud[i].is_as_loud_as(stay) }

  claim quiet.sum(stay => stay.energy(meter)) <= loud.sum(stay => stay.energy(meter))
  claim quiet.sum(stay => stay.recorded_energy(meter))
    == loud.sum(stay => stay.recorded_energy(meter))

  if quiet.size == 0 { return }
  last = quiet.size - 1
  louder_stays_have_more_energy(meter, quiet[..last], loud[..last])
  prove meter.energy(quiet[last].reading.level, 1) <= meter.energy(loud[last].reading.level, 1)
  prove quiet[last].energy(meter) <= loud[last].energy(meter)
}
