// Tells when two names that people typed are likely to be the same one.
pub module

import unicode { name_key }

// True if they differ only in case, in white space at either end, or in whether an accented letter
// is one character or two.
pub spec fn are_alike(one: Str, other: Str) -> Bool { name_key(one) == name_key(other) }

// True if it's empty, or only white space.
pub spec fn is_no_name(name: Str) -> Bool { name_key(name) == "" }

pub spec fn none_are_alike(names: [Text]) -> Bool {
  every i in 0..names.size {
    every j in 0..i { not are_alike(names[j], names[i]) }
  }
}
