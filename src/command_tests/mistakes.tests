// How mistakes in either file are reported, and which comments and joined lines count as one.
import server/scenarios { CommandResult, run_command }
import ../main { expect_output, expect_refusal, no_options, reported_lines, with_files }
import ./samples {
  Ending, ada_in_101, ada_in_303, checkouts_only, quiet_day, three_suites, two_types, usual_rules,
}

table Written | text: Str                 | is_bad: Bool {
  blank       | " "                       | false
  comment     | "# Dust: sometimes"       | false
  rule        | "Dust: daily in suites"   | false
  other_rule  | "Mop: at checkout"        | false
  day_off     | "days off are Sundays"    | false
  bad_day_off | "days off are often"      | true
  bad_timing  | "Dust: sometimes"         | true
  bad_type    | "Mop: daily in lofts"     | true
  no_colon    | "Dust daily"              | true
  no_job      | ": daily"                 | true
  bad_range   | "rooms 9 to 1 are suites" | true
}

test "a bad rule is reported with its line, and no list is printed" with scenarios {
  stderr = """
    rules, line 7: expected a number of nights, from 1 up, but found "thrid"
        Dust: every thrid night

    """
  rules = "{usual_rules}\nDust: every thrid night"
  with_files(rules, "stay 2027-01-01 to 2027-01-09 in 101: Ada", () => {
    expect run_command("rules stays") == CommandResult { exit_code: 1, stderr }
  })
}

test "a rule for every first night is refused" with scenarios {
  expect_refusal("{three_suites}Welcome basket: every first night", ada_in_303, """
    rules, line 3: a job can't be due on just the first night; for every night, write "daily"
        Welcome basket: every first night
    """)
}

test "mistakes in different kinds of line are reported together, in order" with scenarios {
  rules = "days off are weekends\n{two_types}" + """
    room 105 are suites

    # Linen
    Replace towels: daily
    Replace towels: takes 2 hours
    Change the sheets: every thrid night
    """
  stays = "stay 2027-01-04 to 2027-01-08 in 101: Ada"
  expect_refusal(rules, stays, """
    rules, line 1: expected a weekday, or a date such as 2027-01-31, but found "weekends"
        days off are weekends
    rules, line 5: a room here is already declared on line 3
        room 105 are suites
    rules, line 9: expected "minutes", but found "hours"
        Replace towels: takes 2 hours
    rules, line 10: expected a number of nights, from 1 up, but found "thrid"
        Change the sheets: every thrid night
    """)
}

test "just the bad lines of any rules file are reported, in order and with their numbers" (
  lines: List<(Written, Ending)>,
) with scenarios {
  rules = lines.map(((line, ending)) => "{line.text}{ending.text}").join("")
  var expected = List<Text>()
  for at, (line, _) in lines {
    if line.is_bad { expected.push("rules, line {at + 1}: {line.text}") }
  }

  with_files("{rules}rooms 303 are suites\ntypes are suites", ada_in_303, () => {
    outcome = run_command("rules stays {quiet_day}")
    expect reported_lines(outcome.stderr) == expected
    expect (outcome.exit_code, outcome.stdout)
      == if expected.is_empty() { (0, "No work is due.\n") } else { (1, "") }
  })
}

test "a bad stay is reported with its line, and no list is printed" with scenarios {
  stderr = "stays, line 2: the guest is already in that room\n    moved 2027-01-02 to 101\n"
  with_files(
    usual_rules,
    "stay 2027-01-01 to 2027-01-09 in 101: Ada\nmoved 2027-01-02 to 101",
    () => {
      expect run_command("rules stays") == CommandResult { exit_code: 1, stderr }
    },
  )
}

test "a move into a room that's taken is refused" with scenarios {
  rules = "{two_types}Full cleaning: at checkout"
  stays = """
    stay 2027-01-04 to 2027-01-08 in 101: Ada
    stay 2027-01-04 to 2027-01-09 in 102: Ben
      moved 2027-01-07 to 101
    """
  expect_refusal(rules, stays, """
    stays, line 3: room 101 is taken on 2027-01-07, by line 1
        moved 2027-01-07 to 101
    """)
}

test "a move that's left below a commented-out stay is refused" with scenarios {
  stays = "{ada_in_303}# stay 2027-01-04 to 2027-01-07 in 301: Bob\n  moved 2027-01-06 to 302"
  expect_refusal("{three_suites}Replace towels: daily", stays, """
    stays, line 3: this is below the stay that's commented out on line 2
        moved 2027-01-06 to 302
    """)
}

test "an ordinary comment, or a stay that's commented out whole, changes no other stay"
    with scenarios {
  stays = """
    stay 2027-01-04 to 2027-01-07 in 303: Ada
    # stay out until noon, she says
      declined 2027-01-06: Replace towels
    #stay 2027-01-04 to 2027-01-07 in 301: Bob
    #  moved 2027-01-06 to 302
    stay 2027-01-05 to 2027-01-07 in 301: Cy
      moved 2027-01-06 to 302
    """
  stdout = """
    Wednesday 2027-01-06
      302  [ ] Replace towels  Cy: night 1
      303  [-] Replace towels  Ada: night 2, declined

    """
  with_files("{three_suites}Replace towels: daily", stays, () => {
    expect run_command("rules stays --on 2027-01-06") == CommandResult { stdout }
  })
}

test "a stay, a move or a decline that's joined onto a guest's name is refused" with scenarios {
  joined = "stay 2027-01-04 to 2027-01-07 in 101: Ada" + each(
    "stay 2027-01-04 to 2027-01-07 in 102: Bo",
    "  moved 2027-01-05 to 102",
    "declined 2027-01-05: everything",
  )
  expect_refusal(
    checkouts_only,
    "stay 2027-01-04 to 2027-01-07 in 103: Eve\n{joined}\n",
    """
      stays, line 2: a guest's name can't contain a date; is a line break missing?
          {joined.replace("  ", " ")}
      """,
  )
}

test "a rule that's joined onto the days off is refused" with scenarios {
  expect_refusal("{checkouts_only}Days  off are SundaysDust: daily\n", ada_in_101, """
    rules, line 5: a job's name can't begin with "days off are"; is a line break missing?
        Days off are SundaysDust: daily
    """)
}

// The checks for joined lines look for a whole date, and for "days off are" at a name's start.
test "names that only resemble joined lines are accepted, and printed in full" with scenarios {
  rules = "{two_types}Post which days off are next: at checkout"
  stays = "stay 2027-01-04 to 2027-01-07 in 101: Stay Well #2027-01"
  expect_output(rules, stays, no_options, """
    Thursday 2027-01-07
      101  [ ] Post which days off are next  Stay Well #2027-01: checkout
    """)
}
