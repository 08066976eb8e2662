// The rules, stays and other text that the tests of several subjects share.

// These three are whole rules files.
pub const usual_rules = """
  types are standard rooms and suites
  rooms 9 to 110 are standard rooms
  rooms 301, 302 are suites
  Change the sheets: every third night
  Replace towels: daily in suites
  Full cleaning: at checkout
  """

pub const timed_rules: Text = two_types + """
  Full cleaning: takes 45 minutes in suites
  Change the sheets: every third night
  Replace towels: daily
  Full cleaning: at checkout
  Change the sheets: takes 8 minutes
  Replace towels: takes 3 minutes
  full cleaning: takes 30 minutes
  Full cleaning: includes change the sheets
  """

pub const checkouts_only = """
  types are standard
  rooms 101 to 104 are standard
  Full cleaning: at checkout
  Full cleaning: takes 30 minutes

  """

// These three end with a line break, and leave a test to add the rules that it's about.
pub const two_types = """
  types are standard and suites
  rooms 101 to 110 are standard
  rooms 301, 302 are suites

  """

pub const three_suites = "types are suites\nrooms 301 to 303 are suites\n"

pub const three_rooms = """
  types are standard
  rooms 101 to 103 are standard
  Change the sheets: every third night

  """

pub const ada_in_101 = "stay 2027-01-04 to 2027-01-06 in 101: Ada"

pub const ada_in_303 = "stay 2027-01-04 to 2027-01-07 in 303: Ada\n"

pub const four_checkouts = """
  stay 2027-01-04 to 2027-01-07 in 101: Ada
  stay 2027-01-04 to 2027-01-07 in 102: Ben
  stay 2027-01-04 to 2027-01-07 in 103: Eve
  stay 2027-01-04 to 2027-01-07 in 104: Flo
  """

// No stay in these tests is this early, so it suits a test that's only about the rules file.
pub const quiet_day = "--on 2000-01-01"

// The ways that a line can end.
pub table Ending | text: Str {
  lf             | "\n"
  cr_lf          | "\r\n"
  cr             | "\r"
  line           | "\u{2028}"
  paragraph      | "\u{2029}"
  vertical_tab   | "\u{b}"
}
