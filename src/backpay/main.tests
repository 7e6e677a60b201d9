// What the command prints for the example, and how it exits. The tests of each other subject have a
// file in tests/, where cases.tests and runs.tests hold the helpers that they share.
import server/scenarios { CommandResult, run_command }
import ./tests/cases { example, example_report, example_with_workers, with_areas }
import ./tests/runs { report_of, with_tool }

const readme: Str = embed "../../README.md"
const readme_case: Str = embed "../../examples/ann.json"

const empty_report = """
  New readings
  Area  Measured  dB  Reaches back

  Owed
  Worker  Back pay  Rest minutes  New rest days
  Total       0.00             0              0

  Areas responsible
  Area  Back pay  Rest minutes
  """

test "the example's report lists shifts only when asked" with scenarios {
  with_tool(() => {
    (summary, _) = example_report.cut_text("\nShifts\n")
    expect run_command("factory.json") == CommandResult { stdout: summary }
    expect run_command("--shifts factory.json") == CommandResult { stdout: example_report }
  })
}

test "the example's correction is printed as JSON" with scenarios {
  with_tool(() => {
    run = run_command("--json factory.json")
    expect run == run_command("--json", input: example)
    correction = json.decode_strict<Correction>(run.stdout)
    expect correction == backpay.correct(json.decode_strict<Case>(example))
    expect correction.workers.map(worker => worker.owed.pay) == [24, 9]
    expect correction.workers.map(worker => worker.new_rest_days) == [1, 0]
  })
}

test "a file that can't be read exits with 2" with scenarios {
  with_tool(() => {
    expect run_command("x")
      == CommandResult { exit_code: 2, stderr: "backpay: \"x\": no such file or folder\n" }
  })
}

test "--shifts adds nothing to --json" with scenarios {
  with_tool(() => {
    expect report_of(example, "--shifts --json") == report_of(example, "--json")
  })
}

test "a case with no areas and no workers has a report of empty tables" with scenarios {
  with_tool(() => {
    expect report_of(with_areas(example_with_workers(""), "")) == empty_report + "\n"
  })
}

test "the README shows its example's case and report as they are" with scenarios {
  with_tool(() => {
    expect readme.contains("```json\n{readme_case}```")
    expect readme.contains("```text\n{report_of(readme_case, "--shifts")}```")
  })
}
