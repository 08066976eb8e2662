// What days off do to the lists and the sheets, and which "days off" lines are refused.
import server/scenarios { CommandResult, run_command }
import ../main { expect_output, expect_refusal, no_options, with_files }
import ./samples { three_rooms, timed_rules, two_types }

const ada_in_december = "stay 2027-12-21 to 2027-12-24 in 101: Ada"

test "a job that falls on a day off waits for a working day, and repeats count from there"
    with scenarios {
  rules = three_rooms + """
    Full cleaning: at checkout
    days off are Sundays
    """
  stays = """
    stay 2027-12-23 to 2027-12-31 in 101: Ada
    stay 2027-12-24 to 2027-12-28 in 102: Ben
    """
  expect_output(rules, stays, no_options, """
    Monday 2027-12-27
      101  [ ] Change the sheets  Ada: night 4
      102  [ ] Change the sheets  Ben: night 3

    Tuesday 2027-12-28
      102  [ ] Full cleaning  Ben: checkout

    Thursday 2027-12-30
      101  [ ] Change the sheets  Ada: night 7

    Friday 2027-12-31
      101  [ ] Full cleaning  Ada: checkout
    """)
}

test "days off add up, and a job that missed several is listed once" with scenarios {
  rules = """
    Days off are SUNDAY
    types are standard
    rooms 101 to 103 are standard
    Change the sheets: every third night
    Replace towels: daily
    days off are 2027-12-24, 2027-12-25 and sundays
    """
  stays = "stay 2027-12-21 to 2027-12-30 in 101: Ada"
  expect_output(rules, stays, no_options, """
    Wednesday 2027-12-22
      101  [ ] Replace towels  Ada: night 1

    Thursday 2027-12-23
      101  [ ] Replace towels  Ada: night 2

    Monday 2027-12-27
      101  [ ] Change the sheets  Ada: night 6
      101  [ ] Replace towels     Ada: night 6

    Tuesday 2027-12-28
      101  [ ] Replace towels  Ada: night 7

    Wednesday 2027-12-29
      101  [ ] Replace towels  Ada: night 8

    Thursday 2027-12-30
      101  [ ] Change the sheets  Ada: night 9
      101  [ ] Replace towels     Ada: night 9
    """)
}

test "a declined job waits over a day off, and declining on one changes nothing" with scenarios {
  rules = three_rooms + """
    days off are Sundays
    """
  stays = """
    stay 2027-12-22 to 2027-12-31 in 101: Ada
      declined 2027-12-25: Change the sheets
    stay 2027-12-23 to 2027-12-31 in 102: Ben
      declined 2027-12-27: Change the sheets
    stay 2027-12-23 to 2027-12-28 in 103: Cleo
      declined 2027-12-26: Change the sheets
    """
  stdout = """
    Saturday 2027-12-25
      101  [-] Change the sheets  Ada: night 3, declined

    Monday 2027-12-27
      101  [ ] Change the sheets  Ada: night 5
      102  [-] Change the sheets  Ben: night 4, declined
      103  [ ] Change the sheets  Cleo: night 4

    Tuesday 2027-12-28
      102  [ ] Change the sheets  Ben: night 5, put off from yesterday

    Thursday 2027-12-30
      101  [ ] Change the sheets  Ada: night 8

    Friday 2027-12-31
      102  [ ] Change the sheets  Ben: night 8

    """
  stderr = """
    stays, line 6: warning: "Change the sheets" isn't due that day, so this changes nothing
        declined 2027-12-26: Change the sheets

    """
  with_files(rules, stays, () => {
    expect run_command("rules stays") == CommandResult { stdout, stderr }
  })
}

test "a day off when no room is left has no list" with scenarios {
  rules = three_rooms + """
    Replace towels: daily
    Full cleaning: at checkout
    days off are Sundays
    """
  stays = "stay 2027-12-23 to 2027-12-29 in 101: Ada"
  options = "--on 2027-12-26"
  expect_output(rules, stays, options, "No work is due.")
}

test "a day off has no sheets, and the work that waited follows a move" with scenarios {
  rules = three_rooms + """
    Replace towels: daily
    Full cleaning: at checkout
    Change the sheets: takes 8 minutes
    Replace towels: takes 3 minutes
    Full cleaning: takes 30 minutes
    days off are Sundays
    """
  stays = """
    stay 2027-12-23 to 2027-12-29 in 101: Ada
      moved 2027-12-27 to 103
    stay 2027-12-26 to 2027-12-29 in 102: Ben
    """
  options = `--from 2027-12-25 --to 2027-12-27 --attendants "Ana, Bo"`
  expect_output(rules, stays, options, """
    Saturday 2027-12-25: Ana, 3 min
      101  [ ] Replace towels  3 min  Ada: night 2

    Saturday 2027-12-25: Bo, 0 min

    Monday 2027-12-27: Ana, 30 min
      101  [ ] Full cleaning  30 min  Ada: moved to 103

    Monday 2027-12-27: Bo, 14 min
      102  [ ] Replace towels     3 min  Ben: night 1
      103  [ ] Change the sheets  8 min  Ada: night 4
      103  [ ] Replace towels     3 min  Ada: night 4
    """)
}

test "a room that's left on a day off still gets its checkout jobs, and no others" with scenarios {
  rules = timed_rules + "\ndays off are Sundays"
  stays = """
    stay 2027-12-23 to 2027-12-26 in 101: Ada
    stay 2027-12-26 to 2027-12-28 in 101: Ben
    stay 2027-12-23 to 2027-12-28 in 102: Cleo
      moved 2027-12-26 to 103
    """
  expect_output(
    rules,
    stays,
    "--from 2027-12-26 --to 2027-12-27",
    """
      Sunday 2027-12-26
        101  [ ] Full cleaning  Ada: checkout
        102  [ ] Full cleaning  Cleo: moved to 103

      Monday 2027-12-27
        101  [ ] Replace towels     Ben: night 1
        103  [ ] Change the sheets  Cleo: night 4
        103  [ ] Replace towels     Cleo: night 4
      """,
  )
  expect_output(
    rules,
    stays,
    "--on 2027-12-26 --attendants Ana",
    """
      Sunday 2027-12-26: Ana, 60 min
        101 RUSH  [ ] Full cleaning  30 min  Ada: checkout
        102       [ ] Full cleaning  30 min  Cleo: moved to 103
      """,
  )
}

test "a day off's sheet has just the rooms that are left, with a rush first" with scenarios {
  rules = two_types + """
    Replace towels: daily
    Full cleaning: at checkout
    Replace towels: takes 3 minutes
    Full cleaning: takes 30 minutes
    days off are Sundays
    """
  stays = """
    stay 2027-01-07 to 2027-01-10 in 102: Ada
    stay 2027-01-10 to 2027-01-12 in 102: Ben
    stay 2027-01-07 to 2027-01-12 in 101: Cleo
      moved 2027-01-10 to 103
    """
  options = "--on 2027-01-10 --attendants Ana"
  expect_output(rules, stays, options, """
    Sunday 2027-01-10: Ana, 60 min
      102 RUSH  [ ] Full cleaning  30 min  Ada: checkout
      101       [ ] Full cleaning  30 min  Cleo: moved to 103
    """)
}

test "a job that a day off held is still owed in a room that has it less often" with scenarios {
  rules = two_types + """
    Replace towels: weekly
    Replace towels: daily in suites
    days off are Sundays
    """
  stays = """
    stay 2027-01-08 to 2027-01-19 in 301: Ada
      moved 2027-01-11 to 101
    """
  expect_output(rules, stays, no_options, """
    Saturday 2027-01-09
      301  [ ] Replace towels  Ada: night 1

    Monday 2027-01-11
      101  [ ] Replace towels  Ada: night 3

    Monday 2027-01-18
      101  [ ] Replace towels  Ada: night 10
    """)
}

test "a day off that's no date is refused" with scenarios {
  expect_refusal("{three_rooms}days off are Sundays and 2027-02-30", ada_in_december, """
    rules, line 4: expected a weekday, or a date such as 2027-01-31, but found "2027-02-30"
        days off are Sundays and 2027-02-30
    """)
}

test "the line that takes off the last weekday is refused" with scenarios {
  rules = "days off are Mondays, Tuesdays, Wednesdays and Thursdays\n"
    + "{three_rooms}days off are Fridays, Saturdays and Sundays"
  expect_refusal(rules, ada_in_december, """
    rules, line 5: this would take off all seven days of the week
        days off are Fridays, Saturdays and Sundays
    """)
}
