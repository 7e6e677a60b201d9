// Makes a correction's three lists of readings: the new ones with how far back each reaches, those
// that were used when they were outdated, and the new ones that are older than a record.
import time { Date }
import ./readings { Area, Reach, Reading }
import ./surveys { SurveyedArea }
import ./workers { WorkerCorrection }

pub data NewReading { area: Text, reading: Reading, reach: Reach }

pub fn new_readings(areas: Map<Text, SurveyedArea>) -> List<NewReading> {
  claim are_new_readings_of(result, areas)

  var readings = List<NewReading>()
  for name, surveyed in areas {
    invariant every new in readings { new.is_true_of(areas) }

    readings.append(new_readings_in(name, surveyed))
  }

  readings
}

fn new_readings_in(name: Str, surveyed: SurveyedArea) -> List<NewReading> {
  claim lists_all_of(result, name, surveyed.area)
  claim every new in result {
    new.area == name
      and surveyed.area.new.has(new.reading)
      and new.reach == surveyed.grouped_reach(new.reading)
  }

  by_date = surveyed.area.new.sorted_by(reading => reading.date)
  by_date.map(reading => NewReading { area: name, reading, reach: surveyed.grouped_reach(reading) })
}

pub spec fn are_new_readings_of(listed: [NewReading], areas: Map<Text, SurveyedArea>) -> Bool {
  (every new in listed { new.is_true_of(areas) })
    and every name, surveyed in areas { lists_all_of(listed, name, surveyed.area) }
}

spec fn lists_all_of(listed: [NewReading], name: Str, area: Area) -> Bool {
  every reading in area.new {
    listed.any(new => new.area == name and new.reading == reading)
  }
}

pub spec fn NewReading.is_true_of(self, areas: Map<Text, SurveyedArea>) -> Bool {
  areas.get(@area) is some(surveyed)
    and surveyed.is_grouped_reach_of(@reach, @reading)
    and if surveyed.days == 1 { @reach == surveyed.area.reach(@reading) }
}

// A reading that was used after its machinery had changed, for want of a later one. The shifts from
// the first to the last may have been louder or quieter than it says.
pub data OutdatedReading { area: Text, reading: Reading, first_shift: Date, last_shift: Date }

pub fn outdated_readings(workers: [WorkerCorrection]) -> List<OutdatedReading> {
  var found = Map<(Text, Date), OutdatedReading>()
  for worker in workers {
    for shift in worker.shifts {
      for stay in shift.stays {
        if not stay.is_outdated { continue }
        first_use = OutdatedReading {
          area: stay.area,
          reading: stay.reading,
          first_shift: shift.date,
          last_shift: shift.date,
        }

        edit outdated = found.get_or_insert((stay.area, stay.reading.date), first_use)
        if shift.date < outdated.first_shift { outdated.first_shift = shift.date }
        if outdated.last_shift < shift.date { outdated.last_shift = shift.date }
      }
    }
  }

  found.values().sorted_by(outdated => (outdated.area[..], outdated.first_shift))
}

// A new reading that's older than a record of its area, as when its year is mistyped. `record` is
// the first of those, and may have been used in its place.
pub data ReadingBeforeRecord { area: Text, reading: Reading, record: Reading }

pub fn readings_before_records(areas: Map<Text, Area>) -> List<ReadingBeforeRecord> {
  claim are_readings_before_records(result, areas)

  areas.entry_list().flat_map(entry => readings_before_records_in(entry.key, entry.value))
}

fn readings_before_records_in(name: Str, area: Area) -> List<ReadingBeforeRecord> {
  claim every entry in result {
    entry.area == name
      and area.new.has(entry.reading)
      and is_first_later_record(area, entry.record, entry.reading.date)
  }

  claim every reading in area.new {
    if area.recorded.any(record => reading.date < record.date) {
      result.any(entry => entry.reading == reading)
    }
  }

  records = area.recorded.sorted_by(record => record.date)
  by_date = area.new.sorted_by(reading => reading.date)
  var listed = List<ReadingBeforeRecord>()
  for at, reading in by_date {
    invariant every entry in listed {
      entry.area == name
        and area.new.has(entry.reading)
        and is_first_later_record(area, entry.record, entry.reading.date)
    }

    invariant every done in by_date[..at] {
      if area.recorded.any(record => done.date < record.date) {
        listed.any(entry => entry.reading == done)
      }
    }

    record = first_after(records, reading.date) else continue
    listed.push(ReadingBeforeRecord { area: name, reading, record })
  }

  listed
}

// The first of `by_date`, which is in that order, to be taken after a day.
fn first_after(by_date: [Reading], day: Date) -> Reading? {
  proved require every i in 0..by_date.size {
    every j in 0..i { by_date[j].date <= by_date[i].date }
  }

  claim (result is none) == every reading in by_date { reading.date <= day }
  claim if result is some(first) {
    by_date.has(first)
      and day < first.date
      and every other in by_date { other.date <= day or first.date <= other.date }
  }

  by_date.get(by_date.partition_point(reading => reading.date <= day))
}

// Just the new readings that have a later record are listed, each with the first such record.
pub spec fn are_readings_before_records(
  listed: [ReadingBeforeRecord],
  areas: Map<Text, Area>,
) -> Bool {
  (every entry in listed {
    areas.get(entry.area) is some(area)
      and area.new.has(entry.reading)
      and is_first_later_record(area, entry.record, entry.reading.date)
  })
    and every name, area in areas {
      every reading in area.new {
        if area.recorded.any(record => reading.date < record.date) {
          listed.any(entry => entry.area == name and entry.reading == reading)
        }
      }
    }
}

// True if `record` is the first of the recorded readings that were taken after `day`.
pub spec fn is_first_later_record(area: Area, record: Reading, day: Date) -> Bool {
  area.recorded.has(record)
    and day < record.date
    and every other in area.recorded { other.date <= day or record.date <= other.date }
}
