// The attendants' sheets: their times, their rush rooms and how the rooms are shared.
import server/scenarios { CommandResult, run_command }
import ../main { expect_output, expect_refusal, with_files }
import ./samples { ada_in_101, timed_rules, two_types }

const busy_thursday = """
  stay 2027-01-04 to 2027-01-09 in 101: Ada
    declined 2027-01-07: Replace towels
  stay 2027-01-04 to 2027-01-07 in 102: Ben
  stay 2027-01-07 to 2027-01-08 in 102: Cleo
  stay 2027-01-05 to 2027-01-07 in 301: Dev
  """

test "times and included jobs change no list" with scenarios {
  expect_output(
    timed_rules,
    busy_thursday,
    "--on 2027-01-07",
    """
      Thursday 2027-01-07
        101  [ ] Change the sheets  Ada: night 3
        101  [-] Replace towels     Ada: night 3, declined
        102  [ ] Change the sheets  Ben: night 3
        102  [ ] Replace towels     Ben: night 3
        102  [ ] Full cleaning      Ben: checkout
        301  [ ] Replace towels     Dev: night 2
        301  [ ] Full cleaning      Dev: checkout
      """,
  )
}

test "a sheet has its rush rooms first, and each row's time" with scenarios {
  expect_output(
    timed_rules,
    busy_thursday,
    `--on 2027-01-07 --attendants "Ana, Bo"`,
    """
      Thursday 2027-01-07: Ana, 41 min
        102 RUSH  [ ] Change the sheets  included  Ben: night 3
        102 RUSH  [ ] Replace towels     3 min     Ben: night 3
        102 RUSH  [ ] Full cleaning      30 min    Ben: checkout
        101       [ ] Change the sheets  8 min     Ada: night 3
        101       [-] Replace towels     0 min     Ada: night 3, declined

      Thursday 2027-01-07: Bo, 48 min
        301  [ ] Replace towels  3 min   Dev: night 2
        301  [ ] Full cleaning   45 min  Dev: checkout
      """,
  )
}

test "a move can make a rush, and a guest who stays no nights doesn't" with scenarios {
  stays = """
    stay 2027-01-05 to 2027-01-09 in 101: Ada
      moved 2027-01-07 to 302
    stay 2027-01-06 to 2027-01-07 in 302: Ben
    stay 2027-01-07 to 2027-01-07 in 103: Cleo
    stay 2027-01-06 to 2027-01-09 in 104: Dev
      moved 2027-01-07 to 105
    stay 2027-01-07 to 2027-01-09 in 104: Eve
    """
  expect_output(
    timed_rules,
    stays,
    "--on 2027-01-07 --attendants Ana",
    """
      Thursday 2027-01-07: Ana, 141 min
        104 RUSH  [ ] Full cleaning   30 min  Dev: moved to 105
        302 RUSH  [ ] Replace towels  3 min   Ada: night 2; Ben: night 1
        302 RUSH  [ ] Full cleaning   45 min  Ben: checkout
        101       [ ] Full cleaning   30 min  Ada: moved to 302
        103       [ ] Full cleaning   30 min  Cleo: checkout
        105       [ ] Replace towels  3 min   Dev: night 1
      """,
  )
}

test "a second stay under the same name is a new guest, so its room is a rush" with scenarios {
  rules = """
    types are standard
    rooms 101 to 103 are standard
    Replace towels: daily
    Full cleaning: at checkout
    Replace towels: takes 3 minutes
    Full cleaning: takes 30 minutes
    """
  stays = """
    stay 2027-12-21 to 2027-12-24 in 101: Ben
    stay 2027-12-21 to 2027-12-23 in 102: Ada
    stay 2027-12-23 to 2027-12-25 in 102: Ada
    """
  expect_output(
    rules,
    stays,
    "--on 2027-12-23 --attendants Ana",
    """
      Thursday 2027-12-23: Ana, 36 min
        102 RUSH  [ ] Replace towels  3 min   Ada: night 2
        102 RUSH  [ ] Full cleaning   30 min  Ada: checkout
        101       [ ] Replace towels  3 min   Ben: night 2
      """,
  )
}

test "nine equal rooms among four go 3, 2, 2, 2, and each day is shared by itself" with scenarios {
  rules = "{two_types}Replace towels: daily\nReplace towels: takes 1 minute"
  stays = List.filled_by(9, at => {
    "stay 2027-01-04 to 2027-01-0{if at == 4 { 6 } else { 5 }} in {101 + at}: Guest {101 + at}\n"
  })

  expect_output(
    rules,
    stays.join(""),
    `--attendants "Ana,Bo, Cy ,Di"`,
    """
      Tuesday 2027-01-05: Ana, 3 min
        101  [ ] Replace towels  1 min  Guest 101: night 1
        102  [ ] Replace towels  1 min  Guest 102: night 1
        103  [ ] Replace towels  1 min  Guest 103: night 1

      Tuesday 2027-01-05: Bo, 2 min
        104  [ ] Replace towels  1 min  Guest 104: night 1
        105  [ ] Replace towels  1 min  Guest 105: night 1

      Tuesday 2027-01-05: Cy, 2 min
        106  [ ] Replace towels  1 min  Guest 106: night 1
        107  [ ] Replace towels  1 min  Guest 107: night 1

      Tuesday 2027-01-05: Di, 2 min
        108  [ ] Replace towels  1 min  Guest 108: night 1
        109  [ ] Replace towels  1 min  Guest 109: night 1

      Wednesday 2027-01-06: Ana, 1 min
        105  [ ] Replace towels  1 min  Guest 105: night 2

      Wednesday 2027-01-06: Bo, 0 min

      Wednesday 2027-01-06: Cy, 0 min

      Wednesday 2027-01-06: Di, 0 min
      """,
  )
}

test "a job is included through one that isn't due, but not by one that's declined" with scenarios {
  rules = two_types + """
    Deep clean: weekly
    Change the sheets: every third night
    Replace towels: daily
    Deep clean: takes 60 minutes
    Change the sheets: takes 8 minutes
    Replace towels: takes 3 minutes
    Deep clean: includes Change the sheets
    Change the sheets: includes Replace towels
    """
  stays = """
    stay 2027-01-01 to 2027-01-12 in 101: Ada
    stay 2027-01-01 to 2027-01-12 in 102: Ben
      declined 2027-01-08: Deep clean
    stay 2027-01-01 to 2027-01-12 in 103: Cleo
      declined 2027-01-08: Replace towels
    stay 2027-01-01 to 2027-01-12 in 104: Dev
      declined 2027-01-08: everything
    """
  expect_output(
    rules,
    stays,
    "--on 2027-01-08 --attendants Ana,Bo",
    """
      Friday 2027-01-08: Ana, 63 min
        101  [ ] Deep clean      60 min    Ada: night 7
        101  [ ] Replace towels  included  Ada: night 7
        102  [-] Deep clean      0 min     Ben: night 7, declined
        102  [ ] Replace towels  3 min     Ben: night 7

      Friday 2027-01-08: Bo, 60 min
        103  [ ] Deep clean      60 min  Cleo: night 7
        103  [-] Replace towels  0 min   Cleo: night 7, declined
        104  [-] Deep clean      0 min   Dev: night 7, declined
        104  [-] Replace towels  0 min   Dev: night 7, declined
      """,
  )
}

test "with no work, there are no sheets" with scenarios {
  expect_output(timed_rules, ada_in_101, "--on 2027-01-04 --attendants Ana", "No work is due.")
}

test "sheets need a time wherever a rule holds, even if nothing's due there" with scenarios {
  rules = two_types + """
    Replace towels: daily in standard
    Full cleaning: at checkout
    Replace towels: takes 3 minutes in standard
    Full cleaning: takes 30 minutes in standard
    """
  stderr = """
    rules, line 5: --attendants needs a time for "Full cleaning" in suites
        Full cleaning: at checkout

    """
  with_files(rules, each(ada_in_101, ""), () => {
    expect run_command("rules stays --attendants Ana") == CommandResult { exit_code: 1, stderr }
    expect run_command("rules stays").exit_code == 0
  })
}

test "the line that makes a job include itself is refused" with scenarios {
  rules = two_types + """
    Change the sheets: every third night
    Replace towels: daily
    Full cleaning: at checkout
    Full cleaning: includes Change the sheets
    Change the sheets: includes Replace towels
    Replace towels: includes Full cleaning
    """
  expect_refusal(rules, ada_in_101, """
    rules, line 9: this would make the job include itself
        Replace towels: includes Full cleaning
    """)
}
