// Compares the library with a plain model, which walks the calendar a day at a time. The world is
// small, so that dates often tie, and its levels are 3 dB apart, so that its doses are exact.
import time { Date }
import ./backpay { Agreement, Case, ReadingBeforeRecord, correct, correct_by_period }
import ./bands { Allowance, Band, Bands, Owed }
import ./dose { Formula, Minutes }
import ./periods { PeriodLength }
import ./readings { Level, Reach, Reading }
import ./samples { area, march, reading, shift, three_bands, three_db }
import ./shifts { Shift }
import ./terms { Revision }
import ./workers { Refusal, Worker }

const day_count = 6
const names: List<Text> = ["press", "weld"]

table Loudness | level: Level | weight: Int {
  db79         | 79           | 1
  db82         | 82           | 2
  db85         | 85           | 4
  db88         | 88           | 8
  db91         | 91           | 16
}

table Paid | cents: Int | rest: Int {
  nothing  | 0          | 0
  part     | 333        | 20
  noisy    | 500        | 7
  too_much | 1500       | 90
}

// `full` is the noise that makes a dose of 100%, where eight hours at 85 dB make 32.
table Rule   | criterion: Level | threshold: Level | full: Int {
  usual      | 85               | 0                | 32
  strict     | 82               | 0                | 16
  lax        | 88               | 82               | 64
  from_85_db | 85               | 85               | 32
}

// The cents and minutes of rest for any dose, for one of 100%, and for 200%.
table Rates | quiet: (Int, Int) | noisy: (Int, Int) | severe: (Int, Int) {
  usual     | (0, 0)            | (500, 20)         | (1200, 60)
  higher    | (0, 0)            | (600, 20)         | (1400, 90)
  lower     | (0, 0)            | (100, 5)          | (200, 10)
  flat      | (0, 0)            | (700, 30)         | (700, 30)
  no_rest   | (0, 0)            | (600, 0)          | (1300, 0)
  top_rest  | (0, 0)            | (600, 0)          | (1300, 60)
  base_pay  | (1, 0)            | (500, 20)         | (1200, 60)
  base_rest | (0, 1)            | (500, 20)         | (1200, 60)
}

data Revised { rule: Rule?, rates: Rates? }

type Hours = Int where 0 <= it <= 8

type ShortSurveyDays = Int where 1 <= it <= day_count

data Day { has_change: Bool, recorded: Loudness?, new: Loudness? }

// The first day often has a recorded reading, so that few cases are refused.
data Diary { days: [Day; day_count], first: Loudness, first_is_lost: Bool }

data Worked { hours: [Hours; 2], paid: Paid }

data World {
  diaries: [Diary; 2],
  rota: [Worked?; day_count],
  rest_banked: u8,
  revised: [Revised?; day_count],
  survey_days: ShortSurveyDays?,
}

fn Diary.recorded(self, day: Int) -> Loudness? {
  if day == 0 and not @first_is_lost { @first } else { @days[day].recorded }
}

// The first reading of the day's machinery from that day on, in one of the two lists.
fn Diary.next(self, day: Int, taken_on: fn(Int) -> Loudness?) -> Loudness? {
  for later in day..day_count {
    if later > day and @days[later].has_change { break }
    if taken_on(later) is some(next) { return next }
  }

  none
}

// The reading that stands for a day, and the day on which it was taken if it's outdated.
fn Diary.standing(self, day: Int, taken_on: fn(Int) -> Loudness?) -> (Loudness, Int?)? {
  next_record = @next(day, later => @recorded(later))
  var has_changed = false
  for earlier in reverse 0..=day {
    if taken_on(earlier) is some(last) {
      if not has_changed { return (last, none) }
      if next_record is none { return (last, earlier) }
    }

    if @days[earlier].has_change { has_changed = true }
  }

  (try next_record, none)
}

// For each day with a new reading, the day on which that reading's survey began.
fn Diary.survey_starts(self, survey_days: Int?) -> List<Int?> {
  var starts = List<Int?>(), start = 0, days_left = 0
  for day, entry in @days {
    if entry.has_change { days_left = 0 }
    if entry.new is not none and days_left <= 0 {
      start = day
      days_left = survey_days else 1
    }

    starts.push(if entry.new is none { none } else { start })
    days_left -= 1
  }

  starts
}

// The day of the reading that stands in for a day's own. It's that day, unless it's in a survey.
fn Diary.loudest_day(self, day: Int, survey_days: Int?) -> Int {
  starts = @survey_starts(survey_days)
  start = starts[day] else return day
  for loudness in reverse Loudness.all {
    for other, entry in @days {
      if starts[other] == start and entry.new == loudness { return other }
    }
  }

  panic("a survey has a reading")
}

fn Diary.judged_by(self, day: Int, survey_days: Int?) -> (Loudness, Int?)? {
  new = List.filled_by(day_count, taken => @days[@loudest_day(taken, survey_days)].new)
  if @next(day, later => new[later]) is some(next) { return (next, none) }
  (last, outdated) = try @standing(day, earlier => new[earlier] else @recorded(earlier))
  (last, outdated.map(taken => @loudest_day(taken, survey_days)))
}

fn Diary.loudness(self, day: Int, survey_days: Int?) -> Loudness? {
  (try @judged_by(day, survey_days)).0
}

fn Diary.outdated_reading(self, day: Int, survey_days: Int?) -> Int? {
  (try @judged_by(day, survey_days)).1
}

// What's listed for a day's new reading, or none if it has no new reading.
fn Diary.reach(self, day: Int, survey_days: Int?) -> Reach? {
  start = try @survey_starts(survey_days)[day]
  loudest = @loudest_day(day, survey_days)
  if loudest != day { return :replaced_by(march(loudest + 1)) }
  for earlier in reverse 0..=start {
    if earlier < start and @days[earlier].new is not none {
      return :earlier_reading(march(earlier + 1))
    }

    if @days[earlier].has_change { return :machine_change(march(earlier + 1)) }
  }

  :unlimited
}

fn Diary.on_file(self, day: Int) -> Loudness? {
  (try @standing(day, earlier => @recorded(earlier))).0
}

// Whatever a day's revision leaves out stays as it was the day before.
fn World.terms(self, day: Int) -> (Rule, Rates) {
  var rule = Rule.usual, rates = Rates.usual
  for earlier in 0..=day {
    revised = @revised[earlier] else continue
    rule = revised.rule else rule
    rates = revised.rates else rates
  }

  (rule, rates)
}

fn Rule.weight(self, loudness: Loudness?) -> Int {
  if loudness is some(heard) and heard.level >= @threshold { heard.weight } else { 0 }
}

// The cents and minutes of rest that a shift earns.
fn World.earned(self, day: Int, noise: Int) -> (Int, Int) {
  (rule, rates) = @terms(day)
  if noise >= 2 * rule.full {
    rates.severe
  } else if noise >= rule.full {
    rates.noisy
  } else {
    rates.quiet
  }
}

fn World.would_pay_a_day_off(self, day: Int) -> Bool {
  @rota[day] is some(worked) and worked.hours == [0, 0] and @terms(day).1.quiet != (0, 0)
}

// Why the case is refused, if it is.
fn World.refusal(self) -> Refusal? {
  for day, entry in @rota {
    worked = entry else continue
    refusal = Refusal { worker: "Ann", date: march(day + 1), reason: :no_time }
    if @would_pay_a_day_off(day) { return refusal }
    for at, diary in @diaries {
      if worked.hours[at] > 0 and diary.loudness(day, @survey_days) is none {
        return Refusal { ..refusal, reason: :missing_level(:no_reading(names[at])) }
      }
    }
  }

  none
}

// The cents and minutes of rest that are owed, or none if the case is refused.
fn World.owed(self) -> (Int, Int)? {
  if @refusal() is not none { return none }
  var cents = 0, rest = 0
  for day, entry in @rota {
    worked = entry else continue
    rule = @terms(day).0
    var noise = 0
    for at, diary in @diaries {
      if worked.hours[at] > 0 {
        noise += worked.hours[at] * rule.weight(try diary.loudness(day, @survey_days))
      }
    }

    (due, rest_due) = @earned(day, noise)
    if due > worked.paid.cents { cents += due - worked.paid.cents }
    if rest_due > worked.paid.rest { rest += rest_due - worked.paid.rest }
  }

  (cents, rest)
}

// The cents and minutes of rest that each area is responsible for.
fn World.blame(self) -> [(Int, Int); 2]? {
  if @refusal() is not none { return none }
  var blame = [(0, 0), (0, 0)]
  for day, entry in @rota {
    worked = entry else continue
    rule = @terms(day).0
    var noise = 0, noise_on_file = 0, added = [0, 0]
    for at, diary in @diaries {
      if worked.hours[at] == 0 { continue }
      now = worked.hours[at] * rule.weight(try diary.loudness(day, @survey_days))
      before = worked.hours[at] * rule.weight(diary.on_file(day))
      noise += now
      noise_on_file += before
      if now > before { added[at] = ((now - before) * 10_000).ceil_div(rule.full) }
    }

    due = @earned(day, noise)
    due_on_file = @earned(day, noise_on_file)
    cents = max(due.0 - max(due_on_file.0, worked.paid.cents), 0)
    rest = max(due.1 - max(due_on_file.1, worked.paid.rest), 0)
    first = (first_share(cents, added), first_share(rest, added))
    blame[0] = (blame[0].0 + first.0, blame[0].1 + first.1)
    blame[1] = (blame[1].0 + cents - first.0, blame[1].1 + rest - first.1)
  }

  blame
}

// Between two areas, the largest remainder means rounding the first's share, with a half going up.
fn first_share(amount: Int, added: [Int; 2]) -> Int {
  if amount == 0 { return 0 }
  (2 * amount * added[0] + added.sum()) / (2 * added.sum())
}

fn Rule.formula(self) -> Formula {
  Formula { ..three_db, criterion_level: @criterion, threshold: @threshold }
}

fn Rates.bands(self) -> Bands {
  [quiet, noisy, severe] = three_bands else panic("there are three")
  first = Band { ..quiet, allowance: Allowance.units(@quiet.0), rest_minutes: @quiet.1 }
  lower = Band { ..noisy, allowance: Allowance.units(@noisy.0), rest_minutes: @noisy.1 }
  upper = Band { ..severe, allowance: Allowance.units(@severe.0), rest_minutes: @severe.1 }
  if self is :flat { [first, lower] } else { [first, lower, upper] }
}

fn World.case(self) -> Case {
  agreement = Agreement { formula: three_db, bands: three_bands, rest_day_minutes: 45 }
  var case = Case { survey_days: @survey_days, agreement, areas: Map(), workers: Map() }
  for at, diary in @diaries {
    var recorded = List<Reading>(), new = List<Reading>(), changes = List<Int>()
    for day in [3, 0, 5, 1, 4, 2] {  // The library takes them in any order.
      if diary.recorded(day) is some(found) { recorded.push(reading(day + 1, found.level)) }
      if diary.days[day].new is some(found) { new.push(reading(day + 1, found.level)) }
      if diary.days[day].has_change { changes.push(day + 1) }
    }

    case.areas[names[at]] = area(recorded, new, changes)
  }

  for day in [4, 1, 5, 0, 2, 3] {
    revised = @revised[day] else continue
    if revised.rule is none and revised.rates is none { continue }
    case.agreement.revisions.push(Revision {
      from: march(day + 1),
      formula: revised.rule?.formula(),
      bands: revised.rates?.bands(),
    })
  }

  var shifts = List<Shift>()
  for day, entry in @rota {
    worked = entry else continue
    minutes: List<(Text, Minutes)> = List.filled_by(2, at => (names[at], worked.hours[at] * 60))
    shifts.push(shift(day + 1, minutes, Allowance.units(worked.paid.cents), worked.paid.rest))
  }

  case.workers["Ann"] = Worker { shifts, rest_banked: @rest_banked }
  case
}

test "the library agrees with the model" (world: World) {
  (cents, rest) = world.owed() else {
    _ = correct(world.case()) catch Refusal(refusal) {
      expect refusal == world.refusal()
      return
    }

    panic("the model refuses this case")
  }

  correction = correct(world.case())
  expect (correction.owed.pay.units, correction.owed.rest_minutes) == (cents, rest)
  var days = 0
  for minute in 1..=rest {
    if (minute + world.rest_banked) % 45 == 0 { days += 1 }
  }

  expect correction.new_rest_days == days
  expect correction.shares.sum(share => share.owed.pay) + correction.owed_already.pay
    == correction.owed.pay
  expect correction.shares.sum(share => share.owed.rest_minutes)
      + correction.owed_already.rest_minutes
    == rest
}

test "each area is responsible for what the model says" (world: World) {
  blame = world.blame() else return
  shares = correct(world.case()).shares
  for at, name in names {
    owed = shares.first_where(share => share.area == name)?.owed else Owed {}
    expect (owed.pay.units, owed.rest_minutes) == blame[at]
  }

  expect shares
    .map(share => (-share.owed.pay.units, -share.owed.rest_minutes, share.area))
    .is_sorted()
}

test "the readings that are reported as outdated are the model's" (world: World) {
  if world.owed() is none { return }
  var expected = List<(Text, Date, Date, Date)>()
  for at, diary in world.diaries {
    for measured in 0..day_count {
      used = List
        .filled_by(day_count, day => day)
        .filter(day => world.rota[day] is some(worked) and worked.hours[at] > 0)
        .filter(day => diary.outdated_reading(day, world.survey_days) == measured)
      if used.first() is some(first) and used.last() is some(last) {
        expected.push((names[at], march(measured + 1), march(first + 1), march(last + 1)))
      }
    }
  }

  var case = world.case()
  if each(false, true) { case.workers["Ann"].shifts.reverse() }
  reported = correct(case).outdated_readings
  expect reported.map(use => (use.area, use.reading.date, use.first_shift, use.last_shift))
    == expected
}

test "each new reading is listed with the model's reach" (world: World) {
  var expected = List<(Text, Date, Reach)>()
  for at, diary in world.diaries {
    for day in 0..day_count {
      reach = diary.reach(day, world.survey_days) else continue
      expected.push((names[at], march(day + 1), reach))
    }
  }

  listed = correct(Case { ..world.case(), workers: Map() }).new_readings
  expect listed.map(new => (new.area, new.reading.date, new.reach)) == expected
}

test "there's a warning for just the days on which the model stops giving rest" (world: World) {
  var expected = List<Date>(), yesterday = Rates.usual
  for day in 0..day_count {
    today = world.terms(day).1
    if today is :no_rest and yesterday is not :no_rest { expected.push(march(day + 1)) }
    yesterday = today
  }

  expect correct(Case { ..world.case(), workers: Map() }).revisions_ending_rest == expected
}

test "each new reading that has a later record in the model is listed, in order" (world: World) {
  var expected = List<ReadingBeforeRecord>()
  for at, diary in world.diaries {
    for day, entry in diary.days {
      new = entry.new else continue
      for later in day + 1..day_count {
        record = diary.recorded(later) else continue
        expected.push(ReadingBeforeRecord {
          area: names[at],
          reading: reading(day + 1, new.level),
          record: reading(later + 1, record.level),
        })

        break
      }
    }
  }

  expect correct(Case { ..world.case(), workers: Map() }).readings_before_records == expected
}

test "once an area has a new reading, no shift goes by a record without a warning" (world: World) {
  if world.owed() is none { return }
  case = world.case()
  correction = correct(case)
  for worked in correction.workers[0].shifts {
    for stay in worked.stays {
      new = case.areas[stay.area].new
      if new.has(stay.reading) { continue }
      for overridden in new.filter(taken => taken.date <= worked.date) {
        expect correction.readings_before_records.any(
          entry => entry.area == stay.area and entry.reading == overridden
        )
      }
    }
  }
}

test "survey_days lowers no shift's dose, pay or rest, and leaves its recorded dose" (
  world: World,
) {
  if world.owed() is none { return }
  ungrouped = correct(Case { ..world.case(), survey_days: none }).workers[0].shifts
  for i, now in correct(world.case()).workers[0].shifts {
    was = ungrouped[i]
    expect was.dose <= now.dose and was.recorded_dose == now.recorded_dose
    expect was.owed.pay <= now.owed.pay and was.owed.rest_minutes <= now.owed.rest_minutes
  }
}

test "each shift gets what it would in a case that had only its day's terms" (world: World) {
  if world.owed() is none { return }
  for corrected in correct(world.case()).workers[0].shifts {
    var unrevised = world.case()
    unrevised.agreement.revisions = []
    (rule, rates) = world.terms(corrected.date.day - 1)
    unrevised.agreement.formula = rule.formula()
    unrevised.agreement.bands = rates.bands()

    // These terms could refuse a day off on another date.
    unrevised.workers["Ann"].shifts.retain(
      other => other.date == corrected.date or other.minutes.values().sum() > 0
    )
    expect correct(unrevised).workers[0].shifts.first_where(same => same.date == corrected.date)
      == corrected
  }
}

test "once a correction has been paid, a second one finds nothing" (world: World) {
  if world.owed() is none { return }
  var case = world.case()
  corrected = correct(case).workers[0]
  edit ann = case.workers.get("Ann") else panic("she's in every case")
  ann.rest_banked = corrected.minutes_toward_next_rest_day
  for i, corrected_shift in corrected.shifts {
    ann.shifts[i].paid += corrected_shift.owed.pay
    ann.shifts[i].rest_credited += corrected_shift.owed.rest_minutes
  }

  again = correct(case)
  expect (again.owed.pay, again.owed.rest_minutes, again.new_rest_days) == (0, 0, 0)
}

test "listing areas with 0 minutes changes nothing in a correction" (world: World) {
  if world.owed() is none { return }
  var listed = world.case()
  listed.areas["mill"] = area([], [], [])
  var unlisted = copy listed
  for edit worked in listed.workers["Ann"].shifts { worked.minutes["mill"] = 0 }
  for edit worked in unlisted.workers["Ann"].shifts {
    worked.minutes.retain((_, minutes) => minutes > 0)
  }

  expect correct(listed) == correct(unlisted)
}

test "with no new readings, no area is responsible" (world: World) {
  if List.filled_by(day_count, day => world.would_pay_a_day_off(day)).has(true) { return }
  var case = world.case()
  for (name, diary) in [("press", world.diaries[0]), ("weld", world.diaries[1])] {
    case.areas[name] = area([reading(1, diary.first.level)], [], [3])
  }

  correction = correct(case)
  expect correction.shares.is_empty()
  expect correction.owed_already == correction.owed
}

// The model's days, in the same order but on both sides of the ends of months and years.
const calendar: List<Text> = [
  "2025-11-30", "2025-12-01", "2025-12-31", "2026-01-01", "2026-01-31", "2026-12-01",
]

fn spread(day: Date) -> Date {
  Date.read(calendar[day.day - 1]) else panic("they're all dates")
}

fn World.spread_case(self) -> Case {
  var case = @case()
  for name in names {
    edit place = case.areas.get(name) else panic("it's in every case")
    place.recorded = place.recorded.map(taken => Reading { ..taken, date: spread(taken.date) })
    place.new = place.new.map(taken => Reading { ..taken, date: spread(taken.date) })
    place.machine_changes = place.machine_changes.map(day => spread(day))
  }

  case.agreement.revisions =
    case.agreement.revisions.map(revision => Revision { ..revision, from: spread(revision.from) })
  for edit worked in case.workers["Ann"].shifts { worked.date = spread(worked.date) }
  case
}

test "each period has what the model owes for its days alone" (drawn: World) {
  // The model counts a survey's days as if they followed one another, and the calendar's don't.
  world = World { ..drawn, survey_days: none }
  if world.owed() is none { return }
  (length, width) = each((PeriodLength.month, 7), (PeriodLength.year, 4))
  var expected = List<Text>(), banked: Int = world.rest_banked
  for period in Set.of(calendar.map(day => copy day[..width])) {
    var part = copy world
    for day in 0..day_count {
      if not calendar[day].starts_with(period) { part.rota[day] = none }
    }

    (cents, rest) = part.owed() else panic("all of its shifts have levels")
    blame = part.blame() else panic("all of its shifts have levels")
    var days = 0
    for _ in 0..rest {
      banked += 1
      if banked % 45 == 0 { days += 1 }
    }

    if cents > 0 or rest > 0 {
      expected.push("{period} {cents} {rest} {days} {blame[0]} {blame[1]}")
    }
  }

  var case = world.spread_case()
  if each(false, true) { case.workers["Ann"].shifts.reverse() }
  correction = correct_by_period(case, length)
  expect correction.workers[0].periods == correction.periods
  listed = (correction.periods else panic("they were asked for")).map(total => {
    blame = names.map(name => {
      owed = total.shares.first_where(share => share.area == name)?.owed else Owed {}
      "{(owed.pay.units, owed.rest_minutes)}"
    })

    figures = "{total.owed.pay.units} {total.owed.rest_minutes} {total.new_rest_days}"
    "{total.period} {figures} {blame.join(" ")}"
  })

  expect listed == expected
}
