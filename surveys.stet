// Groups an area's new readings into surveys, and has each survey's loudest apply in place of the
// reading that readings.stet chooses for a day.
pub module

import time { Date }
import ./readings

// Callers import these from here too.
pub type Area = readings.Area
pub type Level = readings.Level
pub type Reach = readings.Reach
pub type Reading = readings.Reading
pub type Readings = readings.Readings

// The most days that one survey lasts, counting its first.
pub type SurveyDays = Int where 1 <= it <= 31

// New readings of one area that repeat one another. The first may also be the loudest.
pub data Survey { first: Reading, loudest: Reading, last_day: Date }

// True if `reading` is soon enough after `first` to repeat it, and is of the same machinery.
pub spec fn is_repeat(area: Area, reading: Reading, first: Reading, days: SurveyDays) -> Bool {
  first.date <= reading.date
    and reading.date.day_number() < first.date.day_number() + days
    and area.is_unchanged(first.date, reading.date)
}

pub spec fn Survey.includes(self, day: Date) -> Bool { @first.date <= day and day <= @last_day }

// True if `survey` has just those of `new` that repeat its first, and names the earliest loudest.
pub spec fn is_survey(area: Area, survey: Survey, new: [Reading], days: SurveyDays) -> Bool {
  new.has(survey.first)
    and new.has(survey.loudest)
    and survey.includes(survey.loudest.date)
    and new.any(last => last.date == survey.last_day)
    and (every reading in new {
      survey.includes(reading.date) == is_repeat(area, reading, survey.first, days)
    })
    and every reading in new {
      if survey.includes(reading.date) {
        reading.level < survey.loudest.level
          or (reading.level == survey.loudest.level and survey.loudest.date <= reading.date)
      }
    }
}

// Each of `new` is in just one survey. So the earliest begins one, as does the first after each.
pub spec fn are_surveys(area: Area, surveys: [Survey], new: [Reading], days: SurveyDays) -> Bool {
  (every survey in surveys { is_survey(area, survey, new, days) })
    and (every reading in new { surveys.any(survey => survey.includes(reading.date)) })
    and every i in 0..surveys.size {
      every j in 0..i { surveys[j].last_day < surveys[i].first.date }
    }
}

// An area with its new readings grouped, made ready to judge many shifts.
pub type SurveyedArea {
  pub readonly area: Area,
  pub readonly days: SurveyDays,
  pub readonly surveys: List<Survey>,
}
  claim are_surveys(@area, @surveys, @area.new, @days)

pub fn SurveyedArea.new(area: Area, days: SurveyDays) -> SurveyedArea {
  claim result.area == area and result.days == days

  SurveyedArea { area, days, surveys: surveys_of(area, days) }
}

pub fn group_into_surveys(areas: Map<Text, Area>, days: SurveyDays = 1) -> Map<Text, SurveyedArea> {
  claim every name: Text { result.has(name) == areas.has(name) }
  claim every name, area in areas {
    result.get(name) is some(surveyed) and surveyed.area == area and surveyed.days == days
  }

  Map.of(areas.entry_list(), entry => (entry.key, SurveyedArea.new(entry.value, days)))
}

// True if `used` applies in place of `reading`: its survey's loudest, or itself if it's recorded.
pub spec fn SurveyedArea.stands_in(self, used: Reading, reading: Reading) -> Bool {
  if not @area.new.has(reading) { return used == reading }
  @surveys.any(survey => survey.includes(reading.date) and used == survey.loudest)
}

// The reading that a day's shifts are judged by.
pub fn SurveyedArea.grouped_reading_on(self, day: Date) -> Reading? {
  claim (result is none) == (@area.reading_on(day) is none)
  claim if result is some(used) and @area.reading_on(day) is some(reading) {
    @stands_in(used, reading)
  }

  // Rules 1 and 11: it's of the same machinery as the reading that it replaces, and no quieter.
  claim if result is some(used) and @area.reading_on(day) is some(reading) {
    @area.is_of_machinery(used, reading.date) and reading.level <= used.level
  }

  // Surveys of one day replace nothing.
  claim if @days == 1 { result == @area.reading_on(day) }

  reading = try @area.reading_on(day)
  if @days == 1 { return reading }  // This only saves the search, for every stay of every shift.

  // The date is enough, since a record that's dated within a survey always gives way to it.
  @survey_on(reading.date)?.loudest else reading
}

// True if a new reading is its survey's loudest and `reach` has just the days that the survey's
// first reaches back to, or if it's another and `reach` names the loudest.
pub spec fn SurveyedArea.is_grouped_reach_of(self, reach: Reach, reading: Reading) -> Bool {
  @area.new.has(reading) and every survey in @surveys {
    if survey.includes(reading.date) {
      if reading == survey.loudest {
        @area.is_reach_of(reach, survey.first)
      } else {
        reach == :replaced_by(survey.loudest.date)
      }
    }
  }
}

// A survey's loudest reaches back as far as its first would have.
pub fn SurveyedArea.grouped_reach(self, new_reading: Reading) -> Reach {
  require @area.new.has(new_reading)

  claim @is_grouped_reach_of(result, new_reading)
  claim if @days == 1 { result == @area.reach(new_reading) }
  claim never panics

  survey = @survey_on(new_reading.date) else panic("each new reading is in a survey")
  if new_reading != survey.loudest { return :replaced_by(survey.loudest.date) }
  @area.reach(survey.first)
}

// The survey that was under way on a day, from its first reading to its last.
fn SurveyedArea.survey_on(self, day: Date) -> Survey? {
  claim if result is some(survey) { @surveys.has(survey) and survey.includes(day) }
  claim every survey in @surveys {
    if survey.includes(day) { result == survey }
  }

  begun = @surveys.partition_point(survey => survey.first.date <= day)
  survey = try @surveys[..begun].last()
  if day <= survey.last_day { survey } else { none }
}

// From the earliest.
fn surveys_of(area: Area, days: SurveyDays) -> List<Survey> {
  claim are_surveys(area, result, area.new, days)

  by_date = area.new.sorted_by(reading => reading.date)
  var surveys = List<Survey>()
  for at, reading in by_date {
    invariant are_surveys(area, surveys, by_date[..at], days)

    if edit surveys.last() is some(survey) and repeats(area, reading, survey.first, days) {
      if survey.loudest.level < reading.level { survey.loudest = reading }
      survey.last_day = reading.date
    } else {
      surveys.push(Survey { first: reading, loudest: reading, last_day: reading.date })
    }
  }

  surveys
}

// A reading of other machinery repeats nothing. If it did, the loudest would break rule 1.
fn repeats(area: Area, reading: Reading, first: Reading, days: SurveyDays) -> Bool {
  claim if first.date <= reading.date { result == is_repeat(area, reading, first, days) }

  reading.date.day_number() - first.date.day_number() < days
    and not area.changed_between(first.date, reading.date)
}
