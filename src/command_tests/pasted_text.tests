// Text that comes from a word processor or another file reads as it looks.
import server/scenarios { run_command, write_file }
import ../helpers { Unseen, sprinkled }
import ../main { expect_output, no_options, unpadded_lines, with_files }
import ./samples { three_suites, two_types, usual_rules }

table Apostrophe | text: Str {
  straight       | "'"
  closing        | "’"
  opening        | "‘"
}

// Joining two files can leave a byte-order mark inside one, and pasting leaves direction marks.
test "names that look the same are one job, one type or one room" with scenarios {
  rules = """
    rooms 301 are suites
    rooms 302 are suites\u{200e}
    Towels: every other night
    \u{feff}Towels: daily in suites
    """
  stays = "stay 2027-01-01 to 2027-01-03 in 302: Ada\ndeclined 2027-01-03: Towels"
  expect_output(rules, stays, no_options, """
    Saturday 2027-01-02
      302  [ ] Towels  Ada: night 1

    Sunday 2027-01-03
      302  [-] Towels  Ada: night 2, declined
    """)

  with_files("{rules}\nrooms 302\u{200b} are lofts", stays, () => {
    expect run_command("rules stays").stderr.contains("already declared on line 2")
  })
}

test "characters that can't be seen change nothing, wherever they are in either file" (
  unseen: Unseen,
  seed: u64,
) with scenarios {
  rules = "# Rules\n\n{usual_rules}\nrooms 303 are suites. \nReplace towels: every other night. "
  stays = """
    stay 2027-01-01 to 2027-01-09 in 101: Ada
      declined 2027-01-03: Replace towels
      declined 2027-01-04: everything
      moved 2027-01-07 to 303
    """
  with_files(rules, stays, () => {
    write_file("pasted_rules", sprinkled(rules, unseen, seed))
    write_file("pasted_stays", sprinkled(stays, unseen, seed))
    typed = run_command("rules stays")
    pasted = run_command("pasted_rules pasted_stays")
    expect (pasted.exit_code, pasted.stderr) == (0, "")
    seen = pasted.stdout.replace(unseen.text, "")
    if unseen is :soft_hyphen {
      // A terminal gives it a column, so the table is padded for it.
      expect unpadded_lines(seen) == unpadded_lines(typed.stdout)
    } else {
      expect seen == typed.stdout
    }
  })
}

test "a line that follows a word processor's line break isn't lost" with scenarios {
  rules = "types are small\nrooms 1 to 2 are small\n# Linen\u{2028}Sheets: daily"
  stays = "stay 2027-01-01 to 2027-01-02 in 1: Ada\u{2028}stay 2027-01-01 to 2027-01-02 in 2: Bo"
  expect_output(rules, stays, no_options, """
    Saturday 2027-01-02
      1  [ ] Sheets  Ada: night 1
      2  [ ] Sheets  Bo: night 1
    """)
}

test "a curly apostrophe doesn't make a second job" with scenarios {
  rules = "{three_suites}Wash guest's robe: daily\nWash guest’s robe: every other night"
  stays = """
    stay 2027-01-04 to 2027-01-07 in 303: Ada O’Neil
      declined 2027-01-06: Wash guest’s robe
    """
  expect_output(rules, stays, no_options, """
    Tuesday 2027-01-05
      303  [ ] Wash guest's robe  Ada O’Neil: night 1

    Wednesday 2027-01-06
      303  [-] Wash guest's robe  Ada O’Neil: night 2, declined

    Thursday 2027-01-07
      303  [ ] Wash guest's robe  Ada O’Neil: night 3, put off from yesterday
    """)
}

test "any apostrophe is the same in every name, and is printed as it was written" (
  marks: [Apostrophe; 16],
) with scenarios {
  a = marks.map(mark => "{mark.text}")
  rules = """
    types are captain{a[0]}s cabins
    rooms King{a[1]}s1 to King{a[2]}s2, 3{a[3]} are captain{a[4]}s cabins
    Wash guest{a[5]}s robe: daily in captain{a[6]}s cabins
    Wash guest{a[7]}s robe: at checkout
    """
  stays = """
    stay 2027-01-04 to 2027-01-05 in King{a[8]}s2: O{a[9]}Neil
      declined 2027-01-05: Wash guest{a[10]}s robe
    stay 2027-01-04 to 2027-01-05 in 3{a[11]}: Bo
      moved 2027-01-05 to King{a[12]}s2
    """
  job = "Wash guest{a[5]}s robe"
  neil = "O{a[9]}Neil: night 1, declined; O{a[9]}Neil: checkout"
  expect_output(rules, stays, no_options, """
    Tuesday 2027-01-05
      3{a[11]}       [ ] {job}  Bo: moved to King{a[12]}s2
      King{a[8]}s2  [ ] {job}  {neil}; Bo: night 1; Bo: checkout
    """)

  // Nor does another apostrophe let a room be declared twice, or booked twice.
  with_files(rules, stays, () => {
    write_file("more_rules", "{rules}\nroom 3{a[13]} are captain{a[14]}s cabins")
    expect run_command("more_rules stays").stderr.contains("already declared on line 2")
    write_file("more_stays", "{stays}\nstay 2027-01-04 to 2027-01-05 in 3{a[15]}: Cy")
    expect run_command("rules more_stays").stderr.contains("is taken on 2027-01-04, by line 3")
  })
}

test "files with a byte-order mark, CR LF and full stops give the usual sheets" with scenarios {
  typed_rules = two_types + """
    Restock tea, coffee and milk: nightly.
    Full cleaning: at checkout.
    Restock tea, coffee and milk: takes two minutes.
    Full cleaning: takes 30 minutes.
    Full cleaning: includes restock tea, coffee and milk.

    """
  rules = "\u{feff}" + typed_rules.replace("\n", "\r\n")
  stays = "stay 2027-01-04 to 2027-01-05 in 101: Ada\r\n"
    + "stay 2027-01-04 to 9999-12-31 in 102: Ben\r\n"
  options = "--to 2027-01-05 --attendants Ana"
  expect_output(rules, stays, options, """
    Tuesday 2027-01-05: Ana, 32 min
      101  [ ] Restock tea, coffee and milk  included  Ada: night 1
      101  [ ] Full cleaning                 30 min    Ada: checkout
      102  [ ] Restock tea, coffee and milk  2 min     Ben: night 1
    """)
}
