// Helpers that run the real main on a simulated machine, and read what it prints.
import backpay { Correction }
import json
import server/scenarios { run_command }
import ../main
import ./cases { example }

pub fn with_tool(scene: fn()) {
  scenarios.run(main.main, autostart: false, files: [("factory.json", example)], scene)
}

// Returns the message for a case that has to be refused.
pub fn refusal_of(input: Str) -> Text {
  run = run_command("", input: input)
  expect (run.exit_code, run.stdout[..]) == (1, "")
  run.stderr
}

// Returns the report for a case that has to be accepted.
pub fn report_of(input: Str, options: Str = "") -> Text {
  run = run_command(options, input: input)
  expect (run.exit_code, run.stderr[..]) == (0, "")
  run.stdout
}

pub fn correction_of(input: Str) -> Correction {
  json.decode_strict<Correction>(run_command("--json", input: input).stdout)
}

// One field of the correction, as it's printed.
pub fn printed_json(input: Str, field: Str) -> Text {
  json.parse(run_command("--json", input: input).stdout).at(field).json()
}

pub fn charges(correction: Correction) -> List<Text> {
  correction.shares.map(share => "{share.area} {share.owed.pay} {share.owed.rest_minutes}")
}
