// The days' lists: what's due, and how it's printed.
import server/scenarios { CommandResult, run_command }
import ../main { expect_output, no_options, with_files }
import ./samples { two_types, usual_rules }

test "a decline shifts the work, a move takes it along and a new guest starts afresh"
    with scenarios {
  stays = """
    stay 2027-01-01 to 2027-01-09 in 101: Ada
      declined 2027-01-04: Change the sheets
      moved 2027-01-07 to 301
    stay 2027-01-07 to 2027-01-11 in 101: Bo
    """
  expect_output(usual_rules, stays, no_options, """
    Monday 2027-01-04
      101  [-] Change the sheets  Ada: night 3, declined

    Tuesday 2027-01-05
      101  [ ] Change the sheets  Ada: night 4, put off from yesterday

    Thursday 2027-01-07
      101  [ ] Full cleaning   Ada: moved to 301
      301  [ ] Replace towels  Ada: night 6

    Friday 2027-01-08
      301  [ ] Change the sheets  Ada: night 7
      301  [ ] Replace towels     Ada: night 7

    Saturday 2027-01-09
      301  [ ] Replace towels  Ada: night 8
      301  [ ] Full cleaning   Ada: checkout

    Sunday 2027-01-10
      101  [ ] Change the sheets  Bo: night 3

    Monday 2027-01-11
      101  [ ] Full cleaning  Bo: checkout
    """)
}

test "a job that's due for several reasons is listed once, and a decline doesn't excuse it"
    with scenarios {
  rules = """
    types are small
    rooms 9 to 10 are small
    Sheets: daily
    Sheets: every 1 night
    Sheets: at checkout
    """
  stays = """
    stay 2028-02-28 to 2028-02-29 in 10: Ada
    stay 2028-02-28 to 2028-03-01 in 9: Bo
      moved 2028-02-29 to 10
      declined 2028-03-01: everything
    """
  expect_output(rules, stays, no_options, """
    Tuesday 2028-02-29
      9   [ ] Sheets  Bo: moved to 10
      10  [ ] Sheets  Ada: night 1; Ada: checkout; Bo: night 1

    Wednesday 2028-03-01
      10  [ ] Sheets  Bo: night 2, declined; Bo: checkout
    """)
}

test "listing only some days doesn't change what's due on them" with scenarios {
  stays = "stay 2027-01-01 to 2027-01-09 in 101: Ada\ndeclined 2027-01-04: Change the sheets"
  fourth = "Monday 2027-01-04\n  101  [-] Change the sheets  Ada: night 3, declined\n"
  eighth = "Friday 2027-01-08\n  101  [ ] Change the sheets  Ada: night 7\n"
  ninth = "Saturday 2027-01-09\n  101  [ ] Full cleaning  Ada: checkout\n"
  (options, stdout) = each(
    ("--on 2027-01-08", eighth),
    ("--from 2027-01-09", ninth),
    ("--to 2027-01-04", fourth),
    ("--from 2027-01-06 --to 2027-01-08", eighth),
    ("--on 2027-01-07", "No work is due.\n"),
  )
  with_files(usual_rules, stays, () => {
    expect run_command("rules stays {options}") == CommandResult { stdout }
  })
}

// This is README.md's advice on lengthening a stay.
test "a decline on a lengthened stay's old checkout day brings back what that list left out"
    with scenarios {
  rules = two_types + """
    Change the sheets: every third night except at checkout
    Full cleaning: at checkout
    """
  booked = "stay 2027-01-04 to 2027-01-07 in 101: Ada"
  expect_output(rules, booked, no_options, """
    Thursday 2027-01-07
      101  [ ] Full cleaning  Ada: checkout
    """)

  lengthened = """
    stay 2027-01-04 to 2027-01-12 in 101: Ada
      declined 2027-01-07: Change the sheets
    """
  expect_output(rules, lengthened, no_options, """
    Thursday 2027-01-07
      101  [-] Change the sheets  Ada: night 3, declined

    Friday 2027-01-08
      101  [ ] Change the sheets  Ada: night 4, put off from yesterday

    Monday 2027-01-11
      101  [ ] Change the sheets  Ada: night 7

    Tuesday 2027-01-12
      101  [ ] Full cleaning  Ada: checkout
    """)
}

test "rooms are listed by their letters and numbers, and as the stay file spells them"
    with scenarios {
  rules = """
    types are standard
    rooms 7 to 12, 12A, A1 to A20 and Garden are standard
    Full cleaning: at checkout
    """
  stays = """
    stay 2027-01-04 to 2027-01-05 in Garden: Ada
    stay 2027-01-04 to 2027-01-05 in A10: Ben
    stay 2027-01-04 to 2027-01-05 in 12a: Cleo
    stay 2027-01-04 to 2027-01-05 in A2: Dev
    stay 2027-01-04 to 2027-01-05 in 12: Eve
    stay 2027-01-04 to 2027-01-05 in 007: Flo
    """
  expect_output(rules, stays, no_options, """
    Tuesday 2027-01-05
      007     [ ] Full cleaning  Flo: checkout
      12      [ ] Full cleaning  Eve: checkout
      12a     [ ] Full cleaning  Cleo: checkout
      A2      [ ] Full cleaning  Dev: checkout
      A10     [ ] Full cleaning  Ben: checkout
      Garden  [ ] Full cleaning  Ada: checkout
    """)
}

test "a job is due on the day of a move if the new room's interval has passed" with scenarios {
  rules = two_types + """
    Change the sheets: weekly except in suites
    Change the sheets: every third night in suites
    """
  stays = """
    stay 2027-01-04 to 2027-01-15 in 101: Ada
      moved 2027-01-08 to 301
    stay 2027-01-04 to 2027-01-12 in 102: Ben
    """
  expect_output(rules, stays, no_options, """
    Friday 2027-01-08
      301  [ ] Change the sheets  Ada: night 4

    Monday 2027-01-11
      102  [ ] Change the sheets  Ben: night 7
      301  [ ] Change the sheets  Ada: night 7

    Thursday 2027-01-14
      301  [ ] Change the sheets  Ada: night 10
    """)
}
