// How types of room are checked against a "types are" line, or get a warning if there's none.
import server/scenarios { CommandResult, run_command }
import ../main { expect_output, expect_refusal, reported_lines, with_files }
import ../model_hotel { Kind, Kinds }
import ./samples { ada_in_303, quiet_day }

// A line of a rules file that has types in it.
type Mention = types(Kinds) | room(Kind) | rule_in(Kind) | rule_except_in(Kind)
type Mentions = List<Mention> where it.size <= 6

fn Mention.line(self, number: Int) -> Text {
  match self {
    :types(kinds) => "types are {kinds.map(kind => "{kind.name}").join(" and ")} and annexes"
    :room(kind) => "room {number} are {kind.name}"
    :rule_in(kind) => "Dust: daily in {kind.name}"
    :rule_except_in(kind) => "Mop: at checkout except in {kind.name}"
  }
}

test "a mistyped room type is refused if the file lists its types" with scenarios {
  rules = """
    types are standard rooms, suites
    rooms 101 to 110 are standard rooms
    rooms 301, 302 are suites
    room 303 are suite
    Replace towels: daily in suites
    """
  expect_refusal(rules, ada_in_303, """
    rules, line 4: "suite" isn't among the types on line 1
        room 303 are suite
    """)
}

test "a rule that reads as a rooms line is refused if the file lists its types" with scenarios {
  rules = """
    rooms 301 to 303 are suites
    Room carpets are vacuumed on Mondays
    Replace towels: daily in suites
    types are suites
    """
  expect_refusal(rules, ada_in_303, """
    rules, line 2: "vacuumed on mondays" isn't among the types on line 4
        Room carpets are vacuumed on Mondays
    """)
}

test "a listed type needs neither rooms nor a rule" with scenarios {
  rules = """
    rooms 101 to 110 are standard rooms
    rooms 301 to 303 are suites
    Types are Standard Rooms, SUITES and lofts
    Replace towels: every 1 night in suites
    Full cleaning: at checkout
    """
  stdout = """
    Tuesday 2027-01-05
      101  [ ] Full cleaning   Bob: checkout
      303  [ ] Replace towels  Ada: night 1

    """
  with_files(rules, "{ada_in_303}stay 2027-01-04 to 2027-01-05 in 101: Bob", () => {
    expect run_command("rules stays --on 2027-01-05") == CommandResult { stdout }
  })
}

test "with no list of types, a type that no rule names gets a warning" with scenarios {
  rules = """
    rooms 301, 302 are suites
    room 303 are suite
    Replace towels: daily in suites
    Change the sheets: every third night
    """
  stdout = "Thursday 2027-01-07\n  303  [ ] Change the sheets  Ada: night 3\n"
  stderr = """
    rules, line 2: warning: no rule names the type "suite"; a "types are" line would check the names
        room 303 are suite

    """
  with_files(rules, ada_in_303, () => {
    expect run_command("rules stays") == CommandResult { stdout, stderr }
  })
}

test "a type that a time names gets no warning" with scenarios {
  rules = "rooms 303 are suites\nDust: daily\nDust: takes 5 minutes in suites"
  expect_output(rules, ada_in_303, quiet_day, "No work is due.")
}

test "each type is checked against the list, or is named by a rule, or gets one warning" (
  mentions: Mentions,
) with scenarios {
  list_at = mentions.find_where(mention => mention is :types(_))
  allowed = Kind.all.filter(kind => {
    if list_at is some(at) and mentions[at] is :types(listed) { listed.has(kind) } else { true }
  })

  var rules = "", mistakes = List<Text>(), warned = List<Text>()
  for at, mention in mentions {
    rules.add("{mention.line(at)}\n")
    report = "rules, line {at + 1}: {mention.line(at)}"
    is_mistake = match mention {
      :types(_) => list_at != at
      :room(kind) => not allowed.has(kind)
      :rule_in(kind) | :rule_except_in(kind) =>
        not (allowed.has(kind) and mentions.has(:room(kind)))
    }

    if is_mistake { mistakes.push(report) }
    if list_at is none and mention is :room(kind) and mentions.find(mention) == at {
      is_named = mentions.has(:rule_in(kind)) or mentions.has(:rule_except_in(kind))
      if not is_named { warned.push(report) }
    }
  }

  // Ada's room has a type of its own, which every list has and a rule names.
  with_files("{rules}room 303 are annexes\nAir: daily in annexes", ada_in_303, () => {
    outcome = run_command("rules stays {quiet_day}")
    expect (outcome.exit_code, outcome.stdout, reported_lines(outcome.stderr))
      == if mistakes.is_empty() { (0, "No work is due.\n", warned) } else { (1, "", mistakes) }
  })
}
