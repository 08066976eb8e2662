import ./helpers { standard, suite }

fn repeat(nights: Interval, take scope: Scope = :everywhere) -> Rule {
  Rule { timing: :repeating(Repeat { nights }), scope }
}

test "the most frequent rule that covers the room wins, in either order" {
  var towels = Job { id: 0, name: "Towels", rules: [repeat(3), repeat(1, :only([suite]))] }
  if each(false, true) { towels.rules.reverse() }
  expect towels.interval(standard, false) == 3
  expect towels.interval(suite, false) == 1
}

test "a rule can leave out a type of room" {
  sheets = Job { id: 0, name: "Sheets", rules: [repeat(3, :except([suite]))] }
  expect sheets.interval(standard, false) == 3
  expect sheets.interval(suite, false) is none
}

test "a rule holds on the day of checkout unless it says otherwise" {
  daily = Rule { timing: :repeating(Repeat { nights: 1, skips_checkout: true }) }
  tidy = Job { id: 0, name: "Tidy", rules: [daily, repeat(4)] }
  expect tidy.interval(standard, false) == 1
  expect tidy.interval(standard, true) == 4
}

test "a checkout job doesn't repeat" {
  cleaning = Job {
    id: 0,
    name: "Clean",
    rules: [Rule { timing: :at_checkout, scope: :only([suite]) }],
  }

  expect cleaning.is_done_at_checkout(suite) and not cleaning.is_done_at_checkout(standard)
  expect not cleaning.repeats() and cleaning.interval(suite, true) is none
}
