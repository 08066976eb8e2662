// Wrong options, files that can't be read and output that can't be written.
import server/scenarios { CommandResult, run_command, start_command }
import ../main { with_files }
import ./samples { checkouts_only, four_checkouts, usual_rules }

test "dates that make no period are refused" with scenarios {
  (options, message) = each(
    ("--from 2027-01-02 --to 2027-01-01", "--from is after --to"),
    ("--on 2027-01-02 --to 2027-01-03", "--on can't be used with --from or --to"),
    ("--on 2027-02-29", "--on"),
  )
  with_files(usual_rules, "", () => {
    outcome = run_command("rules stays {options}")
    expect outcome.exit_code == 2 and outcome.stdout == "" and outcome.stderr.contains(message)
  })
}

test "an option that's given twice is refused, even with the same value" with scenarios {
  (option, value, other) = each(
    ("--on", "2027-01-07", "2027-01-08"),
    ("--from", "2027-01-07", "2027-01-08"),
    ("--to", "2027-01-07", "2027-01-08"),
    ("--attendants", "Ana", "Bo"),
  )
  again = "{option}{each(" ", "=")}{each(other, value)}"
  with_files(checkouts_only, four_checkouts, () => {
    outcome = run_command("{option} {value} rules stays {again}")
    expect (outcome.exit_code, outcome.stdout) == (2, "")
    expect outcome.stderr.contains("{option} was given twice")
  })
}

test "a missing file or operand exits with 2" with scenarios {
  with_files(usual_rules, "", () => {
    expect run_command("rules x")
      == CommandResult { exit_code: 2, stderr: "roomservice: \"x\": no such file or folder\n" }
    expect run_command("rules").exit_code == 2
    expect run_command("--help").stdout.contains("usage")
  })
}

test "a reader that goes away ends the tool with 141" with scenarios {
  with_files(usual_rules, "", () => {
    process = start_command("rules stays")
    process.close_output()
    expect process.wait_for_exit(1m) == 141
  })
}
