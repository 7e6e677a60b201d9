// Rebuilds one shift's exposure, and works out what it's still owed.
pub module

part proofs/shifts

import time { Date }
import ./bands { Allowance, Band, Bands, Owed, a_higher_dose_never_earns_less, band_for }
import ./dose { Dose, Exposure, Meter, Minutes }
import ./readings { Reading }
import ./shares { Cause, Share, is_in_proportion, share_out }
import ./surveys { SurveyedArea }
import ./terms { Schedule }
import ./totals { Total }

pub type MinutesByArea = Map<Text, Minutes>
  where it.values().sum() <= 24 * 60, "adds up to more than 24 hours"

pub data Shift {
  date: Date,       // The day on which it began.
  name: Text = "",  // Tells apart two shifts that one worker began on the same day.
  minutes: MinutesByArea,
  // These have no defaults, since leaving one out would give the worker the same thing twice.
  paid: Allowance,
  rest_credited: Minutes,
}

// All that a shift is judged by.
pub data Site { schedule: Schedule, areas: Map<Text, SurveyedArea> }

// The time that a shift spent in one area, and the readings for that day.
pub data Stay {
  area: Text,
  minutes: Minutes,
  reading: Reading,
  recorded: Reading?,
  is_outdated: Bool = false,  // The machinery changed between the reading and the shift.
}

pub data ShiftCorrection {
  date: Date,
  name: Text,
  stays: List<Stay>,
  dose: Dose,
  band: Band,
  owed: Owed,
  recorded_dose: Dose,  // From the areas that have a recorded level for the day.
  owed_already: Owed,   // The part of `owed` that was due on the recorded levels too.
  shares: List<Share>,  // The rest of it, by the areas responsible.
}

// A shift completes no rest day by itself.
pub fn ShiftCorrection.total(self) -> Total {
  claim result.is_made_of(@owed, 0, @owed_already, @shares)

  Total { owed: @owed, new_rest_days: 0, owed_already: @owed_already, shares: @shares }
}

// Guessing a level would underpay without anyone noticing, so a shift that lacks one is refused.
pub type MissingLevel = unknown_area(Text) | no_reading(Text)

// A day off, on a date when even the first band earns pay or rest.
pub data NoTime {}

pub fn Site.correct_shift(self, shift: Shift) -> ShiftCorrection fails MissingLevel | NoTime {
  claim succeeds == @can_correct(shift)
  claim if succeeds { result.corrects(shift, self) }
  claim if succeeds and shift.has_no_time() { result.owed == Owed {} }  // Rule 7.

  stays = @stays(shift)
  terms = @schedule.on(shift.date)
  first = terms.bands[0]
  if stays.is_empty() and (first.allowance > 0 or first.rest_minutes > 0) { fail NoTime {} }

  dose = dose_of(terms.meter, stays)
  band = band_for(terms.bands, dose)
  owed = band.owed_after(shift.paid, shift.rest_credited)

  recorded_dose = recorded_dose_of(terms.meter, stays)

  // A band that was due on the recorded levels is only owed as far as the new levels bear it out.
  agreed_band = band_for(terms.bands, min(dose, recorded_dose))
  owed_already = agreed_band.owed_after(shift.paid, shift.rest_credited)
  shares = share_out(owed.minus(owed_already), causes_of(terms.meter, stays))

  ShiftCorrection {
    date: shift.date,
    name: shift.name,
    stays,
    dose,
    band,
    owed,
    recorded_dose,
    owed_already,
    shares,
  }
}

pub spec fn Site.can_correct(self, shift: Shift) -> Bool {
  first = @schedule.on(shift.date).bands[0]
  @has_levels_for(shift)
    and if shift.has_no_time() { first.allowance == 0 and first.rest_minutes == 0 }
}

pub spec fn Shift.has_no_time(self) -> Bool {
  every _, minutes in @minutes { minutes == 0 }
}

pub spec fn Site.has_levels_for(self, shift: Shift) -> Bool {
  every area, minutes in shift.minutes {
    @areas.has(area) and (minutes == 0 or @reading_for(area, shift.date) is not none)
  }
}

// All that holds of a corrected shift. `backpay.correct` claims it of every shift that it returns.
pub spec fn ShiftCorrection.corrects(self, shift: Shift, site: Site) -> Bool {
  terms = site.schedule.on(shift.date)
  site.are_stays_of(shift, @stays)
    and @is_measured_by(terms.meter)
    and @band == band_for(terms.bands, @dose)
    and @settles(shift)
    and @sets_apart_what_was_due(shift, terms.bands)
    and @is_accounted_for()
    and @is_shared_fairly(terms.meter)
}

// Both doses are of all the shift's stays: one at the levels that apply, and one at those recorded.
pub spec fn ShiftCorrection.is_measured_by(self, meter: Meter) -> Bool {
  @dose.units == meter.dose_units(@stays.sum(stay => stay.energy(meter)))
    and @recorded_dose.units == meter.dose_units(@stays.sum(stay => stay.recorded_energy(meter)))
}

pub spec fn Stay.energy(self, meter: Meter) -> Int { meter.energy(@reading.level, @minutes) }

pub spec fn Stay.recorded_energy(self, meter: Meter) -> Int {
  if @recorded is some(recorded) { meter.energy(recorded.level, @minutes) } else { 0 }
}

// Rules 4 and 5: the worker ends up with what they had or what the band earns, whichever is more.
pub spec fn ShiftCorrection.settles(self, shift: Shift) -> Bool {
  @date == shift.date
    and @name == shift.name
    and shift.paid + @owed.pay == max(shift.paid, @band.allowance)
    and shift.rest_credited + @owed.rest_minutes == max(shift.rest_credited, @band.rest_minutes)
}

// What was due already is the shortfall from the recorded dose's band, up to what's owed now.
pub spec fn ShiftCorrection.sets_apart_what_was_due(self, shift: Shift, bands: Bands) -> Bool {
  due = band_for(bands, @recorded_dose)
  @owed_already.pay.units == min(max(due.allowance.units - shift.paid.units, 0), @owed.pay.units)
    and @owed_already.rest_minutes
      == min(max(due.rest_minutes - shift.rest_credited, 0), @owed.rest_minutes)
}

// Rule 6: the parts add up to what's owed, and each share is for an area that was found louder.
pub spec fn ShiftCorrection.is_accounted_for(self) -> Bool {
  @total().is_accounted_for() and every share in @shares {
    @stays.any(stay => stay.area == share.area and stay.was_louder())
  }
}

pub spec fn ShiftCorrection.has_no_part_of_nothing(self) -> Bool {
  if @owed == Owed {} { @owed_already == Owed {} and @shares.is_empty() }
}

// Each area that added to the dose has one share, in proportion to what it added.
pub spec fn ShiftCorrection.is_shared_fairly(self, meter: Meter) -> Bool {
  louder = @stays.filter(stay => stay.added_units(meter) > 0)
  whole = louder.sum(stay => stay.added_units(meter))
  pay = @owed.pay.units - @owed_already.pay.units
  rest = @owed.rest_minutes - @owed_already.rest_minutes
  @shares.size == (if pay == 0 and rest == 0 { 0 } else { louder.size })
    and every i, share in @shares {
      share.area == louder[i].area
        and is_in_proportion(share.owed.pay.units, pay, louder[i].added_units(meter), whole)
        and is_in_proportion(share.owed.rest_minutes, rest, louder[i].added_units(meter), whole)
    }
}

pub spec fn Stay.added_units(self, meter: Meter) -> Int {
  meter.added_units(@reading.level, @minutes, @recorded?.level)
}

pub spec fn Stay.was_louder(self) -> Bool {
  @minutes > 0 and if @recorded is some(recorded) { recorded.level < @reading.level } else { true }
}

// There's a stay for each area that the shift spent time in, with its own readings for the day.
pub spec fn Site.are_stays_of(self, shift: Shift, stays: [Stay]) -> Bool {
  worked = shift.minutes.entry_list().filter(entry => entry.value > 0)
  stays.size == worked.size and every i, entry in worked {
    stays[i].area == entry.key
      and stays[i].minutes == entry.value
      and @has_readings_of(stays[i], shift.date)
  }
}

pub spec fn Site.has_readings_of(self, stay: Stay, day: Date) -> Bool {
  @areas.get(stay.area) is some(surveyed)
    and surveyed.grouped_reading_on(day) == stay.reading
    and surveyed.area.recorded_on(day) == stay.recorded
    and stay.is_outdated == not surveyed.area.is_unchanged(stay.reading.date, day)
}

pub spec fn Site.has_new_reading(self, name: Str) -> Bool {
  @areas.get(name) is some(surveyed) and surveyed.area.new.size > 0
}

pub spec fn Site.reading_for(self, name: Str, day: Date) -> Reading? {
  (try @areas.get(name)).grouped_reading_on(day)
}

// Timesheets have a column for every area, so an entry of 0 minutes only has its name checked.
fn Site.stays(self, shift: Shift) -> List<Stay> {
  claim succeeds == @has_levels_for(shift)
  claim if succeeds { @are_stays_of(shift, result) }

  var stays = List<Stay>()
  stays.reserve(shift.minutes.size)
  for entry in shift.minutes.entry_list() {
    if entry.value > 0 {
      stays.push(@stay(entry.key, entry.value, shift.date))
    } else if not @areas.has(entry.key) {
      fail MissingLevel.unknown_area(entry.key)
    }
  }

  stays
}

fn Site.stay(self, name: Str, minutes: Minutes, day: Date) -> Stay {
  surveyed = @areas.get(name) else fail MissingLevel.unknown_area(name)
  reading = surveyed.grouped_reading_on(day) else fail MissingLevel.no_reading(name)
  is_outdated = surveyed.area.changed_between(reading.date, day)
  Stay { area: name, minutes, reading, recorded: surveyed.area.recorded_on(day), is_outdated }
}

fn dose_of(meter: Meter, stays: [Stay]) -> Dose {
  claim result.units == meter.dose_units(stays.sum(stay => stay.energy(meter)))

  meter.dose(stays.map(stay => stay.exposure()))
}

fn Stay.exposure(self) -> Exposure { Exposure { level: @reading.level, minutes: @minutes } }

fn recorded_dose_of(meter: Meter, stays: [Stay]) -> Dose {
  claim result.units == meter.dose_units(stays.sum(stay => stay.recorded_energy(meter)))

  meter.dose(stays.filter_map(stay => stay.recorded_exposure()))
}

fn Stay.recorded_exposure(self) -> Exposure? {
  Exposure { level: (try @recorded).level, minutes: @minutes }
}

fn causes_of(meter: Meter, stays: [Stay]) -> List<Cause> {
  claim every cause in result {
    stays.any(stay => stay.area == cause.area and stay.was_louder())
  }

  spec louder = stays.filter(stay => stay.added_units(meter) > 0)
  claim result.size == louder.size and every i, stay in louder {
    result[i].area == stay.area and result[i].added_dose.units == stay.added_units(meter)
  }

  claim result.sum(cause => cause.added_dose.units) == louder.sum(stay => stay.added_units(meter))

  // A dose can't rise unless some area is a cause of it.
  spec energy = stays.sum(stay => stay.energy(meter))
  spec recorded_energy = stays.sum(stay => stay.recorded_energy(meter))
  claim if meter.dose_units(recorded_energy) < meter.dose_units(energy) {
    result.any(cause => cause.added_dose > 0)
  }

  var causes = List<Cause>()
  for stay in stays {
    added_dose = meter.added_dose(stay.exposure(), stay.recorded?.level)
    if added_dose > 0 { causes.push(Cause { area: stay.area, added_dose }) }
  }

  prove if recorded_energy < energy { causes.any(cause => cause.added_dose > 0) }
  causes
}

// Some of a shift's minutes, spent in another area instead.
pub spec data Move { from: Text, to: Text, minutes: Minutes }

pub spec fn Move.change_in(self, area: Str) -> Int {
  (if area == @to { @minutes } else { 0 }) - (if area == @from { @minutes } else { 0 })
}

pub spec fn Site.is_toward_noise(self, move: Move, day: Date) -> Bool {
  @reading_for(move.from, day) is some(quiet)
    and @reading_for(move.to, day) is some(loud)
    and quiet.level <= loud.level
}

pub spec fn Shift.minutes_in(self, area: Str) -> Int { @minutes.get(area) else 0 }

// True if this is the `other` shift after a move. It may have more time anywhere too.
pub spec fn Shift.is_after(self, move: Move, other: Shift) -> Bool {
  @date == other.date and every area: Text {
    @minutes_in(area) >= other.minutes_in(area) + move.change_in(area)
  }
}

// Rule 2, for two corrected shifts.
pub proof fn a_louder_shift_has_no_less_dose(
  site: Site,
  before: Shift,
  after: Shift,
  move: Move,
  was: ShiftCorrection,
  now: ShiftCorrection,
) {
  require was.corrects(before, site), now.corrects(after, site)
  require after.is_after(move, before), site.is_toward_noise(move, before.date)

  claim was.dose <= now.dose

  // The stays differ by the same move as the shifts do.
  prove every area: Text {
    time_in(was.stays, area) + move.change_in(area) <= time_in(now.stays, area)
  } by {
    stays_have_the_shifts_time(site, before, was.stays, area)
    stays_have_the_shifts_time(site, after, now.stays, area)  // And so for the other shift.
  }

  a_louder_move_adds_energy(site, before.date, was.stays, now.stays, move)
  meter = site.meter_on(before.date)
  prove was.is_measured_by(meter)
  prove now.is_measured_by(meter)
  prove was.stays.sum(stay => stay.energy(meter)) <= now.stays.sum(stay => stay.energy(meter))
}

// Rule 9, for two sites that agree on a shift's date.
pub proof fn only_its_days_terms_matter(first: Site, second: Site, shift: Shift) {
  require identical(first.areas, second.areas)
  require first.schedule.on(shift.date) == second.schedule.on(shift.date)

  claim if first.correct_shift(shift) returns one and second.correct_shift(shift) returns two {
    one == two
  }

  if first.correct_shift(shift) returns one and second.correct_shift(shift) returns two {
    prove first.are_stays_of(shift, one.stays) and second.are_stays_of(shift, two.stays)
    prove every i, stay in one.stays { stay == two.stays[i] }
    prove one.stays == two.stays
  }
}

pub spec fn ShiftCorrection.is_no_worse_than(self, other: ShiftCorrection) -> Bool {
  other.dose <= @dose
    and other.owed.pay <= @owed.pay
    and other.owed.rest_minutes <= @owed.rest_minutes
    and other.recorded_dose == @recorded_dose
}

// Rule 11, for two sites that differ only in how long a survey lasts.
pub proof fn grouping_never_lowers_a_shift(
  ungrouped: Site,
  grouped: Site,
  shift: Shift,
  was: ShiftCorrection,
  now: ShiftCorrection,
) {
  require was.corrects(shift, ungrouped), now.corrects(shift, grouped)
  require ungrouped.schedule.on(shift.date) == grouped.schedule.on(shift.date)
  require every name, plain in ungrouped.areas {
    plain.days == 1 and grouped.areas.get(name) is some(surveyed) and surveyed.area == plain.area
  }

  claim now.is_no_worse_than(was)

  terms = grouped.schedule.on(shift.date)
  prove ungrouped.are_stays_of(shift, was.stays) and grouped.are_stays_of(shift, now.stays)

  // A reading only gives way to one that's at least as loud.
  prove every i, stay in was.stays { now.stays[i].is_as_loud_as(stay) }
  louder_stays_have_more_energy(terms.meter, was.stays, now.stays)
  prove was.is_measured_by(terms.meter) and now.is_measured_by(terms.meter)
  a_higher_dose_never_earns_less(terms.bands, was.dose, now.dose)
}
