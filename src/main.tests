// These tests run the real main on a simulated machine.
import server/scenarios { CommandResult, run_command, start_command, write_file }
import ./command_tests/samples { checkouts_only, four_checkouts, three_suites, usual_rules }
import ./helpers { Unseen, sprinkled }

pub fn with_files(rules: Str, stays: Str, scene: fn()) {
  scenarios.run(main, autostart: false, files: [("rules", rules), ("stays", stays)], scene)
}

pub const no_options = ""

// Expects a run that succeeds with no warning. `output` leaves out the last newline.
pub fn expect_output(rules: Str, stays: Str, options: Str, output: Str) {
  with_files(rules, stays, () => {
    expect run_command("rules stays {options}") == CommandResult { stdout: "{output}\n" }
  })
}

// Expects a run that finds a mistake in a file. `message` leaves out the last newline.
pub fn expect_refusal(rules: Str, stays: Str, message: Str) {
  with_files(rules, stays, () => {
    expect run_command("rules stays") == CommandResult { exit_code: 1, stderr: "{message}\n" }
  })
}

// Returns each mistake's or warning's file and line, without its message, as in
// "rules, line 4: room 303 are suite".
pub fn reported_lines(stderr: Str) -> List<Text> {
  stderr.lines().chunks(2).map(report => {
    quoted = report.get(1)?.strip_prefix("    ") else panic("a report quotes its line")
    "{report[0].cut(':').0}: {quoted}"
  })
}

pub fn unpadded_lines(text: Str) -> List<Text> {
  text.lines().map(line => line.words().list().join(" "))
}

test "dates that make no period are refused" with scenarios {
  (options, message) = each(
    ("--from 2027-01-02 --to 2027-01-01", "--from is after --to"),
    ("--on 2027-01-02 --to 2027-01-03", "--on can't be used with --from or --to"),
    ("--on 2027-02-29", "--on"),
  )
  with_files(usual_rules, "", () => {
    outcome = run_command("rules stays {options}")
    expect outcome.exit_code == 2 and outcome.stdout == "" and outcome.stderr.contains(message)
  })
}

// Joining two files can leave a byte-order mark inside one, and pasting leaves direction marks.
test "names that look the same are one job, one type or one room" with scenarios {
  rules = """
    rooms 301 are suites
    rooms 302 are suites\u{200e}
    Towels: every other night
    \u{feff}Towels: daily in suites
    """
  stays = "stay 2027-01-01 to 2027-01-03 in 302: Ada\ndeclined 2027-01-03: Towels"
  expect_output(rules, stays, no_options, """
    Saturday 2027-01-02
      302  [ ] Towels  Ada: night 1

    Sunday 2027-01-03
      302  [-] Towels  Ada: night 2, declined
    """)

  with_files("{rules}\nrooms 302\u{200b} are lofts", stays, () => {
    expect run_command("rules stays").stderr.contains("already declared on line 2")
  })
}

test "characters that can't be seen change nothing, wherever they are in either file" (
  unseen: Unseen,
  seed: u64,
) with scenarios {
  rules = "# Rules\n\n{usual_rules}\nrooms 303 are suites. \nReplace towels: every other night. "
  stays = """
    stay 2027-01-01 to 2027-01-09 in 101: Ada
      declined 2027-01-03: Replace towels
      declined 2027-01-04: everything
      moved 2027-01-07 to 303
    """
  with_files(rules, stays, () => {
    write_file("pasted_rules", sprinkled(rules, unseen, seed))
    write_file("pasted_stays", sprinkled(stays, unseen, seed))
    typed = run_command("rules stays")
    pasted = run_command("pasted_rules pasted_stays")
    expect (pasted.exit_code, pasted.stderr) == (0, "")
    seen = pasted.stdout.replace(unseen.text, "")
    if unseen is :soft_hyphen {
      // A terminal gives it a column, so the table is padded for it.
      expect unpadded_lines(seen) == unpadded_lines(typed.stdout)
    } else {
      expect seen == typed.stdout
    }
  })
}

test "a line that follows a word processor's line break isn't lost" with scenarios {
  rules = "types are small\nrooms 1 to 2 are small\n# Linen\u{2028}Sheets: daily"
  stays = "stay 2027-01-01 to 2027-01-02 in 1: Ada\u{2028}stay 2027-01-01 to 2027-01-02 in 2: Bo"
  expect_output(rules, stays, no_options, """
    Saturday 2027-01-02
      1  [ ] Sheets  Ada: night 1
      2  [ ] Sheets  Bo: night 1
    """)
}

test "a curly apostrophe doesn't make a second job" with scenarios {
  rules = "{three_suites}Wash guest's robe: daily\nWash guest’s robe: every other night"
  stays = """
    stay 2027-01-04 to 2027-01-07 in 303: Ada O’Neil
      declined 2027-01-06: Wash guest’s robe
    """
  expect_output(rules, stays, no_options, """
    Tuesday 2027-01-05
      303  [ ] Wash guest's robe  Ada O’Neil: night 1

    Wednesday 2027-01-06
      303  [-] Wash guest's robe  Ada O’Neil: night 2, declined

    Thursday 2027-01-07
      303  [ ] Wash guest's robe  Ada O’Neil: night 3, put off from yesterday
    """)
}

table Apostrophe | text: Str {
  straight       | "'"
  closing        | "’"
  opening        | "‘"
}

test "any apostrophe is the same in every name, and is printed as it was written" (
  marks: [Apostrophe; 16],
) with scenarios {
  a = marks.map(mark => "{mark.text}")
  rules = """
    types are captain{a[0]}s cabins
    rooms King{a[1]}s1 to King{a[2]}s2, 3{a[3]} are captain{a[4]}s cabins
    Wash guest{a[5]}s robe: daily in captain{a[6]}s cabins
    Wash guest{a[7]}s robe: at checkout
    """
  stays = """
    stay 2027-01-04 to 2027-01-05 in King{a[8]}s2: O{a[9]}Neil
      declined 2027-01-05: Wash guest{a[10]}s robe
    stay 2027-01-04 to 2027-01-05 in 3{a[11]}: Bo
      moved 2027-01-05 to King{a[12]}s2
    """
  job = "Wash guest{a[5]}s robe"
  neil = "O{a[9]}Neil: night 1, declined; O{a[9]}Neil: checkout"
  expect_output(rules, stays, no_options, """
    Tuesday 2027-01-05
      3{a[11]}       [ ] {job}  Bo: moved to King{a[12]}s2
      King{a[8]}s2  [ ] {job}  {neil}; Bo: night 1; Bo: checkout
    """)

  // Nor does another apostrophe let a room be declared twice, or booked twice.
  with_files(rules, stays, () => {
    write_file("more_rules", "{rules}\nroom 3{a[13]} are captain{a[14]}s cabins")
    expect run_command("more_rules stays").stderr.contains("already declared on line 2")
    write_file("more_stays", "{stays}\nstay 2027-01-04 to 2027-01-05 in 3{a[15]}: Cy")
    expect run_command("rules more_stays").stderr.contains("is taken on 2027-01-04, by line 3")
  })
}

test "a missing file or operand exits with 2" with scenarios {
  with_files(usual_rules, "", () => {
    expect run_command("rules x")
      == CommandResult { exit_code: 2, stderr: "roomservice: \"x\": no such file or folder\n" }
    expect run_command("rules").exit_code == 2
    expect run_command("--help").stdout.contains("usage")
  })
}

test "a reader that goes away ends the tool with 141" with scenarios {
  with_files(usual_rules, "", () => {
    process = start_command("rules stays")
    process.close_output()
    expect process.wait_for_exit(1m) == 141
  })
}

test "an option that's given twice is refused, even with the same value" with scenarios {
  (option, value, other) = each(
    ("--on", "2027-01-07", "2027-01-08"),
    ("--from", "2027-01-07", "2027-01-08"),
    ("--to", "2027-01-07", "2027-01-08"),
    ("--attendants", "Ana", "Bo"),
  )
  again = "{option}{each(" ", "=")}{each(other, value)}"
  with_files(checkouts_only, four_checkouts, () => {
    outcome = run_command("{option} {value} rules stays {again}")
    expect (outcome.exit_code, outcome.stdout) == (2, "")
    expect outcome.stderr.contains("{option} was given twice")
  })
}
