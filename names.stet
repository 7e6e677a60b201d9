// Tells when two names that people typed are likely to be the same one.
pub module

import unicode { name_key }

// True if they differ only in case, in white space at either end, or in whether an accented letter
// is one character or two.
pub spec fn are_alike(one: Str, other: Str) -> Bool { name_key(one) == name_key(other) }

// True if it's empty, or only white space.
pub spec fn is_no_name(name: Str) -> Bool { name_key(name) == "" }

pub spec fn none_are_alike(names: [Text]) -> Bool {
  every i in 0..names.size {
    every j in 0..i { not are_alike(names[j], names[i]) }
  }
}

// Two workers who may be one person, as the case names them and in its order.
pub data AlikeWorkers { first: Text, second: Text }

AlikeWorkers is Shown {
  fn text(self) -> Text {
    "the workers \"{@first}\" and \"{@second}\" may be one person. Their names differ only in case,"
      + " in white space at either end or in how an accent is encoded"
  }
}

pub fn alike_workers(names: [Text]) -> AlikeWorkers? {
  claim (result is none) == none_are_alike(names)
  claim if result is some(pair) {
    names.has(pair.first) and names.has(pair.second) and are_alike(pair.first, pair.second)
  }

  var seen = Map<Text, Text>()
  for at, name in names {
    invariant every earlier in names[..at] { seen.has(name_key(earlier)) }
    invariant every key, first in seen { names[..at].has(first) and key == name_key(first) }

    key = name_key(name)
    if seen.get(key) is some(first) { return AlikeWorkers { first, second: name } }
    seen[key] = name
  }

  none
}
