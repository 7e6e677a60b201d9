// Rewrites JSON so that it says the same, with its characters spelled plainly.
import json

// Keeps just the escapes of quotes, backslashes, ASCII's control characters and half pairs.
pub fn spelled_plainly(source: [u8]) -> List<u8> {
  var plain = List<u8>(), rest = source
  while rest.find('\\') is some(at) {
    (size, spelling) = first_escape(rest[at..])
    plain.extend(rest[..at])
    plain.extend(spelling)
    rest = rest[at + size..]
  }

  plain.extend(rest)
  plain
}

// The size and the plain spelling of the escape that `source` begins with.
fn first_escape(source: [u8]) -> (Size, Text) {
  // These are the sizes of \n, \u00e9 and \ud842\udfb7.
  for size in [2, 6, 12] {
    escape = source.slice(0, size)?.utf8() else break
    written = "\"{escape}\""
    character = json.unquote(written) else continue
    if json.has_lone_surrogate(written) { continue }

    // JSON allows a plain DEL, but an error's path would show it as U+FFFD.
    quoted = if character == "\u{7f}" { written } else { json.quote(character) }
    return (size, quoted[1..quoted.size - 1])
  }

  (1, "\\")  // It stands for no character, so it stays as it was written.
}
