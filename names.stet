// Finds a worker or a shift that may have been entered twice, by telling when two names that people
// typed are likely to be the same one.
pub module

import time { Date }
import unicode { name_key }
import ./shifts { Shift }

// True if they differ only in case, in white space at either end, or in whether an accented letter
// is one character or two.
pub spec fn are_alike(one: Str, other: Str) -> Bool { name_key(one) == name_key(other) }

// True if it's empty, or only white space.
pub spec fn is_no_name(name: Str) -> Bool { name_key(name) == "" }

pub spec fn none_are_alike(names: [Text]) -> Bool {
  every i in 0..names.size {
    every j in 0..i { not are_alike(names[j], names[i]) }
  }
}

// Two workers who may be one person, as the case names them and in its order.
pub data AlikeWorkers { first: Text, second: Text }

AlikeWorkers is Shown {
  fn text(self) -> Text {
    "the workers \"{@first}\" and \"{@second}\" may be one person. Their names differ only in case,"
      + " in white space at either end or in how an accent is encoded"
  }
}

pub fn alike_workers(names: [Text]) -> AlikeWorkers? {
  claim (result is none) == none_are_alike(names)
  claim if result is some(pair) {
    names.has(pair.first) and names.has(pair.second) and are_alike(pair.first, pair.second)
  }

  var seen = Map<Text, Text>()
  for at, name in names {
    invariant every earlier in names[..at] { seen.has(name_key(earlier)) }
    invariant every key, first in seen { names[..at].has(first) and key == name_key(first) }

    key = name_key(name)
    if seen.get(key) is some(first) { return AlikeWorkers { first, second: name } }
    seen[key] = name
  }

  none
}

// True if no two of these could be the same shift. One with no name could be any shift of its day.
pub spec fn are_distinct(shifts: [Shift]) -> Bool {
  every i in 0..shifts.size {
    every j in 0..i {
      shifts[i].date != shifts[j].date
        or not (is_no_name(shifts[i].name)
          or is_no_name(shifts[j].name)
          or are_alike(shifts[i].name, shifts[j].name))
    }
  }
}

// The date of the first shift that may be an earlier one again.
pub fn repeated_date(shifts: [Shift]) -> Date? {
  claim (result is none) == are_distinct(shifts)

  var days = Set<Date>(), seen = Set<(Date, Text)>()
  for at, shift in shifts {
    invariant are_distinct(shifts[..at])
    invariant every earlier in shifts[..at] {
      days.has(earlier.date) and seen.has((earlier.date, name_key(earlier.name)))
    }

    invariant every day in days { shifts[..at].any(earlier => earlier.date == day) }
    invariant every key in seen {
      shifts[..at].any(earlier => key == (earlier.date, name_key(earlier.name)))
    }

    name = name_key(shift.name)
    if days.has(shift.date) {
      one_is_unnamed = name == "" or seen.has((shift.date, ""))
      if one_is_unnamed or seen.has((shift.date, name)) { return shift.date }
    }

    days.add(shift.date)
    seen.add((shift.date, name))
  }

  none
}
