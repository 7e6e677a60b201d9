// How a refusal shows a name that the JSON spells with escapes.
import server/scenarios
import ./cases { example }
import ./runs { refusal_of, with_tool }

// The example with Bo renamed to a JSON string's `contents`, and a mistake in Bo's last shift.
fn mistake_under(contents: Str) -> Text {
  example.replace(`"Bo"`, "\"{contents}\"").replace(`"paid": 3.00`, `"paid": -1`)
}

// Two ways to write the same part of a name in JSON.
table Spelling | plain: Str | escaped: Str {
  letter       | `a`        | `\u0061`
  accented     | `é`        | `\u00e9`
  cyrillic     | `Ж`        | `\u0416`
  capital_hex  | `ß`        | `\u00DF`
  pair         | `𠮷`       | `\ud842\udfb7`
  replacement  | `�`        | `\ufffd`
  apostrophe   | `'`        | `\u0027`
  slash        | `/`        | `\/`
  quote        | `\"`       | `\u0022`
  backslash    | `\\`       | `\u005c`
  no_escape    | `\\u00e9`  | `\u005cu00e9`
  line_break   | `\n`       | `\u000a`
}

// What to replace in the example, in which NAME is the name and Bo already has it.
table Mistake     | right: Str      | wrong: Str {
  out_of_range    | `"paid": 3.00`  | `"paid": -1`
  wrong_type      | `"paid": 3.00`  | `"paid": "NAME"`
  missing         | `"paid": 3.00,` | ""
  unknown_field   | `"paid": 3.00`  | "\"paid\": 3,\n\"NAME\": 1"
  half_a_pair     | `"paid": 3.00`  | `"paid": 3, "name": "\ud842\u00e9"`
  repeated_worker | `"Ann"`         | `"NAME"`
  in_minutes      | `"weld": 480`   | `"NAME": 4800`
  in_an_area      | `"pack": {`     | `"NAME": { "new": 1 }, "pack": {`
  unknown_area    | `"weld": 480`   | `"NAME": 480`
  not_json        | `"paid": 3.00`  | `"paid": \u0033`
}

// A message cuts a long name short, and escapes reach that length sooner.
type Repeats = Int where 1 <= it <= 30

test "a mistake under a worker's escaped name is placed as for the plain name" with scenarios {
  with_tool(() => {
    (escaped, plain) = each((`Jos\u00e9`, "José"), (`\ud842\udfb7\u7530`, "𠮷田"))
    message = refusal_of(mistake_under(escaped))
    expect message.contains("workers.{plain}.shifts[2].paid")
    expect message == refusal_of(mistake_under(plain))
  })
}

test "a mistake under an area's escaped name is placed as for the plain name" with scenarios {
  with_tool(() => {
    added = `"areas": { "Schwei\u00dfen": { "recorded": [], "machine_changes": [],`
      + ` "new": [{ "date": "2026-11-17", "level": 161 }] },`
    input = example.replace(`"areas": {`, added)
    expect refusal_of(input).contains("areas.Schweißen.new[0].level")
    expect refusal_of(input) == refusal_of(input.replace(`\u00df`, "ß"))
  })
}

test "a control character in a name stays escaped" with scenarios {
  with_tool(() => {
    (escaped, shown) = each(
      (`\n`, `\x5cn`),
      (`\u001b`, `\x5cu001b`),
      (`\u007f`, `\x5cu007f`),
      (`\u009b`, `\xc2\x9b`),
      (`\u202e`, `\xe2\x80\xae`),
    )
    expect refusal_of(mistake_under(`Jos\u00e9` + escaped)).contains("workers.José{shown}.shifts")
  })
}

test "how a name is spelled in the JSON never changes a refusal" (
  parts: [(Spelling, Bool); 3],
  repeats: Repeats,
  mistake: Mistake,
) with scenarios {
  input = example.replace(`"Bo"`, `"NAME"`).replace(mistake.right, mistake.wrong)
  plain = parts.map(((part, _)) => part.plain).join("")
  mixed = parts.map(((part, is_plain)) => if is_plain { part.plain } else { part.escaped }).join("")
  with_tool(() => {
    given = refusal_of(input.replace("NAME", mixed.repeat(repeats)))
    expected = refusal_of(input.replace("NAME", plain.repeat(repeats)))
    if mistake is :unknown_field and parts.any(((part, _)) => part is :quote) {
      // The JSON library's column is that of the last \" in such a field's name, if it has one.
      expect given.cut_text("column").0 == expected.cut_text("column").0
    } else {
      expect given == expected
    }
  })
}

test "an unknown field with a quote in its name has one path, however it's spelled" with scenarios {
  with_tool(() => {
    (field, column) = each((`aa\u0022`, 1), (`aa\"`, 5))
    expect refusal_of("\{\"workers\":\{\"Bo\":\{\n\"{field}\":1}}}")
      .contains(`"workers.Bo.aa\x5c\x22": line 2: the name at column ` + "{column} isn't")
  })
}

test "a column is the real input's, even after an escaped name on its line" with scenarios {
  with_tool(() => {
    expect refusal_of(`{"workers":{"Jos\u00e9":{"año":1}}}`)
      .contains(`"workers.José.año": line 1: the name at column 26 isn't allowed here`)
  })
}
