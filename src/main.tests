// These tests run the real main on a simulated machine.
import server/scenarios { CommandResult, run_command, start_command, write_file }
import ./command_tests/samples {
  Ending, ada_in_101, ada_in_303, checkouts_only, four_checkouts, quiet_day, three_suites,
  two_types, usual_rules,
}
import ./helpers { Unseen, sprinkled }
import ./model_hotel { Kind, Kinds }

const no_stays = "stays: warning: this file has no stays\n"

pub fn with_files(rules: Str, stays: Str, scene: fn()) {
  scenarios.run(main, autostart: false, files: [("rules", rules), ("stays", stays)], scene)
}

pub const no_options = ""

// Expects a run that succeeds with no warning. `output` leaves out the last newline.
pub fn expect_output(rules: Str, stays: Str, options: Str, output: Str) {
  with_files(rules, stays, () => {
    expect run_command("rules stays {options}") == CommandResult { stdout: "{output}\n" }
  })
}

// Expects a run that finds a mistake in a file. `message` leaves out the last newline.
pub fn expect_refusal(rules: Str, stays: Str, message: Str) {
  with_files(rules, stays, () => {
    expect run_command("rules stays") == CommandResult { exit_code: 1, stderr: "{message}\n" }
  })
}

// Returns each mistake's or warning's file and line, without its message, as in
// "rules, line 4: room 303 are suite".
pub fn reported_lines(stderr: Str) -> List<Text> {
  stderr.lines().chunks(2).map(report => {
    quoted = report.get(1)?.strip_prefix("    ") else panic("a report quotes its line")
    "{report[0].cut(':').0}: {quoted}"
  })
}

pub fn unpadded_lines(text: Str) -> List<Text> {
  text.lines().map(line => line.words().list().join(" "))
}

test "dates that make no period are refused" with scenarios {
  (options, message) = each(
    ("--from 2027-01-02 --to 2027-01-01", "--from is after --to"),
    ("--on 2027-01-02 --to 2027-01-03", "--on can't be used with --from or --to"),
    ("--on 2027-02-29", "--on"),
  )
  with_files(usual_rules, "", () => {
    outcome = run_command("rules stays {options}")
    expect outcome.exit_code == 2 and outcome.stdout == "" and outcome.stderr.contains(message)
  })
}

test "declining a job that isn't due changes nothing, and gets a warning if that day is listed"
    with scenarios {
  stays = """
    stay 2027-01-01 to 2027-01-09 in 101: Ada
      declined 2027-01-02: everything
      declined 2027-01-03: change the sheets
    """
  stdout = "Monday 2027-01-04\n  101  [ ] Change the sheets  Ada: night 3\n"
  stderr = """
    stays, line 3: warning: "Change the sheets" isn't due that day, so this changes nothing
        declined 2027-01-03: change the sheets

    """
  with_files(usual_rules, stays, () => {
    expect run_command("rules stays --to 2027-01-04") == CommandResult { stdout, stderr }
    expect run_command("rules stays --on 2027-01-04") == CommandResult { stdout }
  })
}

test "a warning doesn't deny a checkout job that's on the list" with scenarios {
  rules = "{usual_rules}\nChange the sheets: at checkout"
  stays = "stay 2027-01-01 to 2027-01-03 in 101: Ada\ndeclined 2027-01-03: Change the sheets"
  stdout = """
    Sunday 2027-01-03
      101  [ ] Change the sheets  Ada: checkout
      101  [ ] Full cleaning      Ada: checkout

    """
  stderr = """
    stays, line 2: warning: "Change the sheets" is a checkout job that day, so this changes nothing
        declined 2027-01-03: Change the sheets

    """
  with_files(rules, stays, () => {
    expect run_command("rules stays") == CommandResult { stdout, stderr }
  })
}

// Joining two files can leave a byte-order mark inside one, and pasting leaves direction marks.
test "names that look the same are one job, one type or one room" with scenarios {
  rules = """
    rooms 301 are suites
    rooms 302 are suites\u{200e}
    Towels: every other night
    \u{feff}Towels: daily in suites
    """
  stays = "stay 2027-01-01 to 2027-01-03 in 302: Ada\ndeclined 2027-01-03: Towels"
  expect_output(rules, stays, no_options, """
    Saturday 2027-01-02
      302  [ ] Towels  Ada: night 1

    Sunday 2027-01-03
      302  [-] Towels  Ada: night 2, declined
    """)

  with_files("{rules}\nrooms 302\u{200b} are lofts", stays, () => {
    expect run_command("rules stays").stderr.contains("already declared on line 2")
  })
}

test "characters that can't be seen change nothing, wherever they are in either file" (
  unseen: Unseen,
  seed: u64,
) with scenarios {
  rules = "# Rules\n\n{usual_rules}\nrooms 303 are suites. \nReplace towels: every other night. "
  stays = """
    stay 2027-01-01 to 2027-01-09 in 101: Ada
      declined 2027-01-03: Replace towels
      declined 2027-01-04: everything
      moved 2027-01-07 to 303
    """
  with_files(rules, stays, () => {
    write_file("pasted_rules", sprinkled(rules, unseen, seed))
    write_file("pasted_stays", sprinkled(stays, unseen, seed))
    typed = run_command("rules stays")
    pasted = run_command("pasted_rules pasted_stays")
    expect (pasted.exit_code, pasted.stderr) == (0, "")
    seen = pasted.stdout.replace(unseen.text, "")
    if unseen is :soft_hyphen {
      // A terminal gives it a column, so the table is padded for it.
      expect unpadded_lines(seen) == unpadded_lines(typed.stdout)
    } else {
      expect seen == typed.stdout
    }
  })
}

test "a line that follows a word processor's line break isn't lost" with scenarios {
  rules = "types are small\nrooms 1 to 2 are small\n# Linen\u{2028}Sheets: daily"
  stays = "stay 2027-01-01 to 2027-01-02 in 1: Ada\u{2028}stay 2027-01-01 to 2027-01-02 in 2: Bo"
  expect_output(rules, stays, no_options, """
    Saturday 2027-01-02
      1  [ ] Sheets  Ada: night 1
      2  [ ] Sheets  Bo: night 1
    """)
}

test "a mistyped room type is refused if the file lists its types" with scenarios {
  rules = """
    types are standard rooms, suites
    rooms 101 to 110 are standard rooms
    rooms 301, 302 are suites
    room 303 are suite
    Replace towels: daily in suites
    """
  expect_refusal(rules, ada_in_303, """
    rules, line 4: "suite" isn't among the types on line 1
        room 303 are suite
    """)
}

test "a rule that reads as a rooms line is refused if the file lists its types" with scenarios {
  rules = """
    rooms 301 to 303 are suites
    Room carpets are vacuumed on Mondays
    Replace towels: daily in suites
    types are suites
    """
  expect_refusal(rules, ada_in_303, """
    rules, line 2: "vacuumed on mondays" isn't among the types on line 4
        Room carpets are vacuumed on Mondays
    """)
}

test "with no list of types, a type that no rule names gets a warning" with scenarios {
  rules = """
    rooms 301, 302 are suites
    room 303 are suite
    Replace towels: daily in suites
    Change the sheets: every third night
    """
  stdout = "Thursday 2027-01-07\n  303  [ ] Change the sheets  Ada: night 3\n"
  stderr = """
    rules, line 2: warning: no rule names the type "suite"; a "types are" line would check the names
        room 303 are suite

    """
  with_files(rules, ada_in_303, () => {
    expect run_command("rules stays") == CommandResult { stdout, stderr }
  })
}

test "a type that a time names gets no warning" with scenarios {
  rules = "rooms 303 are suites\nDust: daily\nDust: takes 5 minutes in suites"
  expect_output(rules, ada_in_303, quiet_day, "No work is due.")
}

test "warnings about the rules come before that of an empty stay file, and a mistake stops both"
    with scenarios {
  unnamed_type = """
    rules, line 1: warning: no rule names the type "suites"; a "types are" line would check the names
        room 303 are suites

    """
  (rules, about_rules) = each(
    ("", ""),
    ("types are suites", ""),
    ("Dust: daily", ""),
    ("room 303 are suites", unnamed_type),
  )
  stderr = about_rules + no_stays
  with_files(rules, "", () => {
    expect run_command("rules stays") == CommandResult { stdout: "No work is due.\n", stderr }
  })

  expect_refusal(
    ": daily\n{rules}",
    "",
    """
      rules, line 1: expected a job before the colon
          : daily
      """,
  )
}

test "a listed type needs neither rooms nor a rule" with scenarios {
  rules = """
    rooms 101 to 110 are standard rooms
    rooms 301 to 303 are suites
    Types are Standard Rooms, SUITES and lofts
    Replace towels: every 1 night in suites
    Full cleaning: at checkout
    """
  stdout = """
    Tuesday 2027-01-05
      101  [ ] Full cleaning   Bob: checkout
      303  [ ] Replace towels  Ada: night 1

    """
  with_files(rules, "{ada_in_303}stay 2027-01-04 to 2027-01-05 in 101: Bob", () => {
    expect run_command("rules stays --on 2027-01-05") == CommandResult { stdout }
  })
}

// A line of a rules file that has types in it.
type Mention = types(Kinds) | room(Kind) | rule_in(Kind) | rule_except_in(Kind)
type Mentions = List<Mention> where it.size <= 6

fn Mention.line(self, number: Int) -> Text {
  match self {
    :types(kinds) => "types are {kinds.map(kind => "{kind.name}").join(" and ")} and annexes"
    :room(kind) => "room {number} are {kind.name}"
    :rule_in(kind) => "Dust: daily in {kind.name}"
    :rule_except_in(kind) => "Mop: at checkout except in {kind.name}"
  }
}

test "each type is checked against the list, or is named by a rule, or gets one warning" (
  mentions: Mentions,
) with scenarios {
  list_at = mentions.find_where(mention => mention is :types(_))
  allowed = Kind.all.filter(kind => {
    if list_at is some(at) and mentions[at] is :types(listed) { listed.has(kind) } else { true }
  })

  var rules = "", mistakes = List<Text>(), warned = List<Text>()
  for at, mention in mentions {
    rules.add("{mention.line(at)}\n")
    report = "rules, line {at + 1}: {mention.line(at)}"
    is_mistake = match mention {
      :types(_) => list_at != at
      :room(kind) => not allowed.has(kind)
      :rule_in(kind) | :rule_except_in(kind) =>
        not (allowed.has(kind) and mentions.has(:room(kind)))
    }

    if is_mistake { mistakes.push(report) }
    if list_at is none and mention is :room(kind) and mentions.find(mention) == at {
      is_named = mentions.has(:rule_in(kind)) or mentions.has(:rule_except_in(kind))
      if not is_named { warned.push(report) }
    }
  }

  // Ada's room has a type of its own, which every list has and a rule names.
  with_files("{rules}room 303 are annexes\nAir: daily in annexes", ada_in_303, () => {
    outcome = run_command("rules stays {quiet_day}")
    expect (outcome.exit_code, outcome.stdout, reported_lines(outcome.stderr))
      == if mistakes.is_empty() { (0, "No work is due.\n", warned) } else { (1, "", mistakes) }
  })
}

test "a move that's left below a commented-out stay is refused" with scenarios {
  stays = "{ada_in_303}# stay 2027-01-04 to 2027-01-07 in 301: Bob\n  moved 2027-01-06 to 302"
  expect_refusal("{three_suites}Replace towels: daily", stays, """
    stays, line 3: this is below the stay that's commented out on line 2
        moved 2027-01-06 to 302
    """)
}

test "an ordinary comment, or a stay that's commented out whole, changes no other stay"
    with scenarios {
  stays = """
    stay 2027-01-04 to 2027-01-07 in 303: Ada
    # stay out until noon, she says
      declined 2027-01-06: Replace towels
    #stay 2027-01-04 to 2027-01-07 in 301: Bob
    #  moved 2027-01-06 to 302
    stay 2027-01-05 to 2027-01-07 in 301: Cy
      moved 2027-01-06 to 302
    """
  stdout = """
    Wednesday 2027-01-06
      302  [ ] Replace towels  Cy: night 1
      303  [-] Replace towels  Ada: night 2, declined

    """
  with_files("{three_suites}Replace towels: daily", stays, () => {
    expect run_command("rules stays --on 2027-01-06") == CommandResult { stdout }
  })
}

test "a rule for every first night is refused" with scenarios {
  expect_refusal("{three_suites}Welcome basket: every first night", ada_in_303, """
    rules, line 3: a job can't be due on just the first night; for every night, write "daily"
        Welcome basket: every first night
    """)
}

test "a curly apostrophe doesn't make a second job" with scenarios {
  rules = "{three_suites}Wash guest's robe: daily\nWash guest’s robe: every other night"
  stays = """
    stay 2027-01-04 to 2027-01-07 in 303: Ada O’Neil
      declined 2027-01-06: Wash guest’s robe
    """
  expect_output(rules, stays, no_options, """
    Tuesday 2027-01-05
      303  [ ] Wash guest's robe  Ada O’Neil: night 1

    Wednesday 2027-01-06
      303  [-] Wash guest's robe  Ada O’Neil: night 2, declined

    Thursday 2027-01-07
      303  [ ] Wash guest's robe  Ada O’Neil: night 3, put off from yesterday
    """)
}

table Apostrophe | text: Str {
  straight       | "'"
  closing        | "’"
  opening        | "‘"
}

test "any apostrophe is the same in every name, and is printed as it was written" (
  marks: [Apostrophe; 16],
) with scenarios {
  a = marks.map(mark => "{mark.text}")
  rules = """
    types are captain{a[0]}s cabins
    rooms King{a[1]}s1 to King{a[2]}s2, 3{a[3]} are captain{a[4]}s cabins
    Wash guest{a[5]}s robe: daily in captain{a[6]}s cabins
    Wash guest{a[7]}s robe: at checkout
    """
  stays = """
    stay 2027-01-04 to 2027-01-05 in King{a[8]}s2: O{a[9]}Neil
      declined 2027-01-05: Wash guest{a[10]}s robe
    stay 2027-01-04 to 2027-01-05 in 3{a[11]}: Bo
      moved 2027-01-05 to King{a[12]}s2
    """
  job = "Wash guest{a[5]}s robe"
  neil = "O{a[9]}Neil: night 1, declined; O{a[9]}Neil: checkout"
  expect_output(rules, stays, no_options, """
    Tuesday 2027-01-05
      3{a[11]}       [ ] {job}  Bo: moved to King{a[12]}s2
      King{a[8]}s2  [ ] {job}  {neil}; Bo: night 1; Bo: checkout
    """)

  // Nor does another apostrophe let a room be declared twice, or booked twice.
  with_files(rules, stays, () => {
    write_file("more_rules", "{rules}\nroom 3{a[13]} are captain{a[14]}s cabins")
    expect run_command("more_rules stays").stderr.contains("already declared on line 2")
    write_file("more_stays", "{stays}\nstay 2027-01-04 to 2027-01-05 in 3{a[15]}: Cy")
    expect run_command("rules more_stays").stderr.contains("is taken on 2027-01-04, by line 3")
  })
}

test "an empty hotel has no work, and gets a warning that names its stay file" with scenarios {
  with_files(usual_rules, ada_in_101, () => {
    write_file("this week", "")
    expect run_command(`rules "this week"`) == CommandResult {
      stdout: "No work is due.\n",
      stderr: "this week: warning: this file has no stays\n",
    }
  })
}

test "a bad rule is reported with its line, and no list is printed" with scenarios {
  stderr = """
    rules, line 7: expected a number of nights, from 1 up, but found "thrid"
        Dust: every thrid night

    """
  rules = "{usual_rules}\nDust: every thrid night"
  with_files(rules, "stay 2027-01-01 to 2027-01-09 in 101: Ada", () => {
    expect run_command("rules stays") == CommandResult { exit_code: 1, stderr }
  })
}

table Written | text: Str                 | is_bad: Bool {
  blank       | " "                       | false
  comment     | "# Dust: sometimes"       | false
  rule        | "Dust: daily in suites"   | false
  other_rule  | "Mop: at checkout"        | false
  day_off     | "days off are Sundays"    | false
  bad_day_off | "days off are often"      | true
  bad_timing  | "Dust: sometimes"         | true
  bad_type    | "Mop: daily in lofts"     | true
  no_colon    | "Dust daily"              | true
  no_job      | ": daily"                 | true
  bad_range   | "rooms 9 to 1 are suites" | true
}

test "just the bad lines of any rules file are reported, in order and with their numbers" (
  lines: List<(Written, Ending)>,
) with scenarios {
  rules = lines.map(((line, ending)) => "{line.text}{ending.text}").join("")
  var expected = List<Text>()
  for at, (line, _) in lines {
    if line.is_bad { expected.push("rules, line {at + 1}: {line.text}") }
  }

  with_files("{rules}rooms 303 are suites\ntypes are suites", ada_in_303, () => {
    outcome = run_command("rules stays {quiet_day}")
    expect reported_lines(outcome.stderr) == expected
    expect (outcome.exit_code, outcome.stdout)
      == if expected.is_empty() { (0, "No work is due.\n") } else { (1, "") }
  })
}

test "a bad stay is reported with its line, and no list is printed" with scenarios {
  stderr = "stays, line 2: the guest is already in that room\n    moved 2027-01-02 to 101\n"
  with_files(
    usual_rules,
    "stay 2027-01-01 to 2027-01-09 in 101: Ada\nmoved 2027-01-02 to 101",
    () => {
      expect run_command("rules stays") == CommandResult { exit_code: 1, stderr }
    },
  )
}

test "a missing file or operand exits with 2" with scenarios {
  with_files(usual_rules, "", () => {
    expect run_command("rules x")
      == CommandResult { exit_code: 2, stderr: "roomservice: \"x\": no such file or folder\n" }
    expect run_command("rules").exit_code == 2
    expect run_command("--help").stdout.contains("usage")
  })
}

test "a reader that goes away ends the tool with 141" with scenarios {
  with_files(usual_rules, "", () => {
    process = start_command("rules stays")
    process.close_output()
    expect process.wait_for_exit(1m) == 141
  })
}

test "a stay, a move or a decline that's joined onto a guest's name is refused" with scenarios {
  joined = "stay 2027-01-04 to 2027-01-07 in 101: Ada" + each(
    "stay 2027-01-04 to 2027-01-07 in 102: Bo",
    "  moved 2027-01-05 to 102",
    "declined 2027-01-05: everything",
  )
  expect_refusal(
    checkouts_only,
    "stay 2027-01-04 to 2027-01-07 in 103: Eve\n{joined}\n",
    """
      stays, line 2: a guest's name can't contain a date; is a line break missing?
          {joined.replace("  ", " ")}
      """,
  )
}

test "a rule that's joined onto the days off is refused" with scenarios {
  expect_refusal("{checkouts_only}Days  off are SundaysDust: daily\n", ada_in_101, """
    rules, line 5: a job's name can't begin with "days off are"; is a line break missing?
        Days off are SundaysDust: daily
    """)
}

test "a stay file that has only comments gets a warning" with scenarios {
  with_files(checkouts_only, "# this week\n\n# stay 2027-01-04 to 2027-01-07 in 101: Ada\n", () => {
    expect run_command("rules stays --on 2027-01-07 --attendants Ana")
      == CommandResult { stdout: "No work is due.\n", stderr: no_stays }
  })
}

// Lines of a stay file that bring no work on 2027-01-07.
table Quiet     | text: Str                                  | is_stay: Bool {
  empty         | ""                                         | false
  blank         | "\u{feff} \t"                              | false
  comment       | "# this week"                              | false
  commented_out | "# stay 2027-01-04 to 2027-01-07 in 101: Ada" | false
  past          | "stay 2020-01-01 to 2020-01-01 in 101: Bo" | true
  future        | "stay 2030-01-01 to 2030-01-01 in 101: Cy" | true
  without_jobs  | "stay 2027-01-07 to 2027-01-07 in 301: Di" | true
}

type QuietLines = List<(Quiet, Ending)> where it.size <= 4

test "a day without work gets a warning just if the file has no stays" (
  lines: QuietLines,
  wants_sheets: Bool,
) with scenarios {
  rules = "{two_types}Mop: at checkout in standard\nMop: takes 5 minutes"
  stays = lines.map(((line, ending)) => "{line.text}{ending.text}").join("")
  stderr = if lines.any(((line, _)) => line.is_stay) { "" } else { no_stays }
  names = if wants_sheets { "--attendants Ana" } else { "" }
  with_files(rules, stays, () => {
    for days in ["--on 2027-01-07", "--from 2027-01-01 --to 2027-12-31"] {
      expect run_command("rules stays {days} {names}")
        == CommandResult { stdout: "No work is due.\n", stderr }
    }
  })
}

test "an option that's given twice is refused, even with the same value" with scenarios {
  (option, value, other) = each(
    ("--on", "2027-01-07", "2027-01-08"),
    ("--from", "2027-01-07", "2027-01-08"),
    ("--to", "2027-01-07", "2027-01-08"),
    ("--attendants", "Ana", "Bo"),
  )
  again = "{option}{each(" ", "=")}{each(other, value)}"
  with_files(checkouts_only, four_checkouts, () => {
    outcome = run_command("{option} {value} rules stays {again}")
    expect (outcome.exit_code, outcome.stdout) == (2, "")
    expect outcome.stderr.contains("{option} was given twice")
  })
}

// The checks for joined lines look for a whole date, and for "days off are" at a name's start.
test "names that only resemble joined lines are accepted, and printed in full" with scenarios {
  rules = "{two_types}Post which days off are next: at checkout"
  stays = "stay 2027-01-04 to 2027-01-07 in 101: Stay Well #2027-01"
  expect_output(rules, stays, no_options, """
    Thursday 2027-01-07
      101  [ ] Post which days off are next  Stay Well #2027-01: checkout
    """)
}
