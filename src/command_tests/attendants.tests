// How the names after --attendants are parted, checked and printed.
import server/scenarios { run_command }
import ../main { expect_output, with_files }
import ./samples { ada_in_101, checkouts_only, four_checkouts, timed_rules }

table Attendant | text: Str {
  ana           | "Ana"
  sandy         | "Sandy"
  anand         | "Anand"
  andre         | "André  Rand"
  ampersand     | "Bo & Cy"
  hyphens       | "Di-and-Ed"
  accents       | "Çand andé"
}

table Separator | text: Str {
  comma         | ","
  word          | " and "
  capitals      | "\tAND\u{a0}"
  both          | ", and "
  tight         | " ,And  "
  pasted        | ", \u{200b} \u{200e}a\u{ad}nd "
}

type Roster = List<(Separator, Attendant)> where it.size <= 4

test "the word `and` parts attendants as a comma does" with scenarios {
  options = `--attendants "Sandy and Anand AND Bo & Di, and Cy"`
  expect_output(checkouts_only, four_checkouts, options, """
    Thursday 2027-01-07: Sandy, 30 min
      101  [ ] Full cleaning  30 min  Ada: checkout

    Thursday 2027-01-07: Anand, 30 min
      102  [ ] Full cleaning  30 min  Ben: checkout

    Thursday 2027-01-07: Bo & Di, 30 min
      103  [ ] Full cleaning  30 min  Eve: checkout

    Thursday 2027-01-07: Cy, 30 min
      104  [ ] Full cleaning  30 min  Flo: checkout
    """)
}

test "an empty or repeated attendant is refused" with scenarios {
  (names, message) = each(
    ("Ana, Bo, ana", "has the same name twice"),
    ("Zoë O’Neil,ZOË  O'NEIL", "has the same name twice"),
    ("Ana and ana", "has the same name twice"),
    ("", "has an empty name"),
    ("Ana,", "has an empty name"),
    ("Ana, \u{a0},Bo", "has an empty name"),
    ("\u{200b},Bo", "has an empty name"),
    ("and", "has an empty name"),
    ("and Ana", "has an empty name"),
    ("Ana and", "has an empty name"),
    ("Ana, and", "has an empty name"),
    (", and Ana", "has an empty name"),
    ("Ana and, Bo", "has an empty name"),
    ("Ana, and, Bo", "has an empty name"),
    ("Ana, and and Bo", "has an empty name"),
  )
  with_files(timed_rules, ada_in_101, () => {
    outcome = run_command("rules stays --attendants \"{names}\"")
    expect outcome.exit_code == 2 and outcome.stdout == "" and outcome.stderr.contains(message)
  })
}

test "an attendant's name is printed as it's given, but can't break its heading" with scenarios {
  options = "--on 2027-01-05 --attendants \"\u{a0}zoë  M ,B\no\""
  expect_output(timed_rules, ada_in_101, options, """
    Tuesday 2027-01-05: zoë  M, 3 min
      101  [ ] Replace towels  3 min  Ada: night 1

    Tuesday 2027-01-05: B\u{fffd}o, 0 min
    """)
}

test "each attendant gets their own sheet on each day with work, unless one is named twice" (
  first: Attendant,
  others: Roster,
) with scenarios {
  var list = "{first.text}", names: List<Text> = [list]
  for (separator, attendant) in others {
    list.add("{separator.text}{attendant.text}")
    names.push(attendant.text)
  }

  stays = "{four_checkouts}\nstay 2027-01-07 to 2027-01-09 in 101: Gus"
  with_files(checkouts_only, stays, () => {
    outcome = run_command("rules stays --attendants \"{list}\"")
    headings = outcome.stdout.lines().filter(line => line.ends_with(" min"))
    sheets = ["Thursday 2027-01-07", "Saturday 2027-01-09"].flat_map(day => {
      names.map(name => "{day}: {name}")
    })

    expect (outcome.exit_code, headings.map(line => "{line.cut_last(',').0}"))
      == if Set.of(names).size == names.size { (0, sheets) } else { (2, List<Text>()) }
  })
}
