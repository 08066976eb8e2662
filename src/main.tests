// These tests run the real main on a simulated machine.
import server/scenarios { CommandResult, run_command, start_command }

const usual_rules = """
  rooms 9 to 110 are standard rooms
  rooms 301, 302 are suites
  Change the sheets: every third night
  Replace towels: daily in suites
  Full cleaning: at checkout
  """

fn with_files(rules: Str, stays: Str, scene: fn()) {
  scenarios.run(main, autostart: false, files: [("rules", rules), ("stays", stays)], scene)
}

// `list` leaves out the last newline.
fn expect_list(rules: Str, stays: Str, list: Str) {
  with_files(rules, stays, () => {
    expect run_command("rules stays") == CommandResult { stdout: "{list}\n" }
  })
}

test "a decline shifts the work, a move takes it along and a new guest starts afresh"
    with scenarios {
  stays = """
    stay 2027-01-01 to 2027-01-09 in 101: Ada
      declined 2027-01-04: Change the sheets
      moved 2027-01-07 to 301
    stay 2027-01-07 to 2027-01-11 in 101: Bo
    """
  expect_list(usual_rules, stays, """
    Monday 2027-01-04
      101  [-] Change the sheets  Ada: night 3, declined

    Tuesday 2027-01-05
      101  [ ] Change the sheets  Ada: night 4, put off from yesterday

    Thursday 2027-01-07
      101  [ ] Full cleaning   Ada: moved to 301
      301  [ ] Replace towels  Ada: night 6

    Friday 2027-01-08
      301  [ ] Change the sheets  Ada: night 7
      301  [ ] Replace towels     Ada: night 7

    Saturday 2027-01-09
      301  [ ] Replace towels  Ada: night 8
      301  [ ] Full cleaning   Ada: checkout

    Sunday 2027-01-10
      101  [ ] Change the sheets  Bo: night 3

    Monday 2027-01-11
      101  [ ] Full cleaning  Bo: checkout
    """)
}

test "a job that's due for several reasons is listed once, and a decline doesn't excuse it"
    with scenarios {
  rules = "rooms 9 to 10 are small\nSheets: daily\nSheets: every 1 night\nSheets: at checkout"
  stays = """
    stay 2028-02-28 to 2028-02-29 in 10: Ada
    stay 2028-02-28 to 2028-03-01 in 9: Bo
      moved 2028-02-29 to 10
      declined 2028-03-01: everything
    """
  expect_list(rules, stays, """
    Tuesday 2028-02-29
      9   [ ] Sheets  Bo: moved to 10
      10  [ ] Sheets  Ada: night 1; Ada: checkout; Bo: night 1

    Wednesday 2028-03-01
      10  [ ] Sheets  Bo: night 2, declined; Bo: checkout
    """)
}

test "listing only some days doesn't change what's due on them" with scenarios {
  stays = "stay 2027-01-01 to 2027-01-09 in 101: Ada\ndeclined 2027-01-04: Change the sheets"
  fourth = "Monday 2027-01-04\n  101  [-] Change the sheets  Ada: night 3, declined\n"
  eighth = "Friday 2027-01-08\n  101  [ ] Change the sheets  Ada: night 7\n"
  ninth = "Saturday 2027-01-09\n  101  [ ] Full cleaning  Ada: checkout\n"
  (options, stdout) = each(
    ("--on 2027-01-08", eighth),
    ("--from 2027-01-09", ninth),
    ("--to 2027-01-04", fourth),
    ("--from 2027-01-06 --to 2027-01-08", eighth),
    ("--on 2027-01-07", "No work is due.\n"),
  )
  with_files(usual_rules, stays, () => {
    expect run_command("rules stays {options}") == CommandResult { stdout }
  })
}

test "dates that make no period are refused" with scenarios {
  (options, message) = each(
    ("--from 2027-01-02 --to 2027-01-01", "--from is after --to"),
    ("--on 2027-01-02 --to 2027-01-03", "--on can't be used with --from or --to"),
    ("--on 2027-02-29", "--on"),
  )
  with_files(usual_rules, "", () => {
    outcome = run_command("rules stays {options}")
    expect outcome.exit_code == 2 and outcome.stdout == "" and outcome.stderr.contains(message)
  })
}

test "declining a job that isn't due changes nothing, and gets a warning if that day is listed"
    with scenarios {
  stays = """
    stay 2027-01-01 to 2027-01-09 in 101: Ada
      declined 2027-01-02: everything
      declined 2027-01-03: change the sheets
    """
  stdout = "Monday 2027-01-04\n  101  [ ] Change the sheets  Ada: night 3\n"
  stderr = """
    stays, line 3: warning: "Change the sheets" isn't due that day, so this changes nothing
        declined 2027-01-03: change the sheets

    """
  with_files(usual_rules, stays, () => {
    expect run_command("rules stays --to 2027-01-04") == CommandResult { stdout, stderr }
    expect run_command("rules stays --on 2027-01-04") == CommandResult { stdout }
  })
}

test "an empty hotel has no work" with scenarios { expect_list(usual_rules, "", "No work is due.") }

test "a bad rule is reported with its line, and no list is printed" with scenarios {
  stderr = """
    rules, line 6: expected a number of nights, from 1 up, but found "thrid"
        Dust: every thrid night

    """
  rules = "{usual_rules}\nDust: every thrid night"
  with_files(rules, "stay 2027-01-01 to 2027-01-09 in 101: Ada", () => {
    expect run_command("rules stays") == CommandResult { exit_code: 1, stderr }
  })
}

test "a bad stay is reported with its line, and no list is printed" with scenarios {
  stderr = "stays, line 2: the guest is already in that room\n    moved 2027-01-02 to 101\n"
  with_files(
    usual_rules,
    "stay 2027-01-01 to 2027-01-09 in 101: Ada\nmoved 2027-01-02 to 101",
    () => {
      expect run_command("rules stays") == CommandResult { exit_code: 1, stderr }
    },
  )
}

test "a missing file or operand exits with 2" with scenarios {
  with_files(usual_rules, "", () => {
    expect run_command("rules x")
      == CommandResult { exit_code: 2, stderr: "roomservice: \"x\": no such file or folder\n" }
    expect run_command("rules").exit_code == 2
    expect run_command("--help").stdout.contains("usage")
  })
}

test "a reader that goes away ends the tool with 141" with scenarios {
  with_files(usual_rules, "", () => {
    process = start_command("rules stays")
    process.close_output()
    expect process.wait_for_exit(1m) == 141
  })
}
