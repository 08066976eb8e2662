// The warnings about the stay file. Those about types of room are in room_types.tests.
import server/scenarios { CommandResult, run_command, write_file }
import ../main { expect_refusal, with_files }
import ./samples { Ending, ada_in_101, checkouts_only, two_types, usual_rules }

const no_stays = "stays: warning: this file has no stays\n"

// Lines of a stay file that bring no work on 2027-01-07.
table Quiet     | text: Str                                  | is_stay: Bool {
  empty         | ""                                         | false
  blank         | "\u{feff} \t"                              | false
  comment       | "# this week"                              | false
  commented_out | "# stay 2027-01-04 to 2027-01-07 in 101: Ada" | false
  past          | "stay 2020-01-01 to 2020-01-01 in 101: Bo" | true
  future        | "stay 2030-01-01 to 2030-01-01 in 101: Cy" | true
  without_jobs  | "stay 2027-01-07 to 2027-01-07 in 301: Di" | true
}

type QuietLines = List<(Quiet, Ending)> where it.size <= 4

test "declining a job that isn't due changes nothing, and gets a warning if that day is listed"
    with scenarios {
  stays = """
    stay 2027-01-01 to 2027-01-09 in 101: Ada
      declined 2027-01-02: everything
      declined 2027-01-03: change the sheets
    """
  stdout = "Monday 2027-01-04\n  101  [ ] Change the sheets  Ada: night 3\n"
  stderr = """
    stays, line 3: warning: "Change the sheets" isn't due that day, so this changes nothing
        declined 2027-01-03: change the sheets

    """
  with_files(usual_rules, stays, () => {
    expect run_command("rules stays --to 2027-01-04") == CommandResult { stdout, stderr }
    expect run_command("rules stays --on 2027-01-04") == CommandResult { stdout }
  })
}

test "a warning doesn't deny a checkout job that's on the list" with scenarios {
  rules = "{usual_rules}\nChange the sheets: at checkout"
  stays = "stay 2027-01-01 to 2027-01-03 in 101: Ada\ndeclined 2027-01-03: Change the sheets"
  stdout = """
    Sunday 2027-01-03
      101  [ ] Change the sheets  Ada: checkout
      101  [ ] Full cleaning      Ada: checkout

    """
  stderr = """
    stays, line 2: warning: "Change the sheets" is a checkout job that day, so this changes nothing
        declined 2027-01-03: Change the sheets

    """
  with_files(rules, stays, () => {
    expect run_command("rules stays") == CommandResult { stdout, stderr }
  })
}

test "declining a checkout job gets a warning only if it wasn't due as a repeat too"
    with scenarios {
  rules = two_types + """
    Change the sheets: every other night
    Change the sheets: at checkout
    """
  stays = """
    stay 2027-01-04 to 2027-01-06 in 101: Ada
      declined 2027-01-06: Change the sheets
    stay 2027-01-05 to 2027-01-06 in 102: Ben
      declined 2027-01-06: Change the sheets
    """
  stdout = """
    Wednesday 2027-01-06
      101  [ ] Change the sheets  Ada: night 2, declined; Ada: checkout
      102  [ ] Change the sheets  Ben: checkout

    """
  stderr = """
    stays, line 4: warning: "Change the sheets" is a checkout job that day, so this changes nothing
        declined 2027-01-06: Change the sheets

    """
  with_files(rules, stays, () => {
    expect run_command("rules stays") == CommandResult { stdout, stderr }
  })
}

test "an empty hotel has no work, and gets a warning that names its stay file" with scenarios {
  with_files(usual_rules, ada_in_101, () => {
    write_file("this week", "")
    expect run_command(`rules "this week"`) == CommandResult {
      stdout: "No work is due.\n",
      stderr: "this week: warning: this file has no stays\n",
    }
  })
}

test "a stay file that has only comments gets a warning" with scenarios {
  with_files(checkouts_only, "# this week\n\n# stay 2027-01-04 to 2027-01-07 in 101: Ada\n", () => {
    expect run_command("rules stays --on 2027-01-07 --attendants Ana")
      == CommandResult { stdout: "No work is due.\n", stderr: no_stays }
  })
}

test "a day without work gets a warning just if the file has no stays" (
  lines: QuietLines,
  wants_sheets: Bool,
) with scenarios {
  rules = "{two_types}Mop: at checkout in standard\nMop: takes 5 minutes"
  stays = lines.map(((line, ending)) => "{line.text}{ending.text}").join("")
  stderr = if lines.any(((line, _)) => line.is_stay) { "" } else { no_stays }
  names = if wants_sheets { "--attendants Ana" } else { "" }
  with_files(rules, stays, () => {
    for days in ["--on 2027-01-07", "--from 2027-01-01 --to 2027-12-31"] {
      expect run_command("rules stays {days} {names}")
        == CommandResult { stdout: "No work is due.\n", stderr }
    }
  })
}

test "warnings about the rules come before that of an empty stay file, and a mistake stops both"
    with scenarios {
  unnamed_type = """
    rules, line 1: warning: no rule names the type "suites"; a "types are" line would check the names
        room 303 are suites

    """
  (rules, about_rules) = each(
    ("", ""),
    ("types are suites", ""),
    ("Dust: daily", ""),
    ("room 303 are suites", unnamed_type),
  )
  stderr = about_rules + no_stays
  with_files(rules, "", () => {
    expect run_command("rules stays") == CommandResult { stdout: "No work is due.\n", stderr }
  })

  expect_refusal(
    ": daily\n{rules}",
    "",
    """
      rules, line 1: expected a job before the colon
          : daily
      """,
  )
}
