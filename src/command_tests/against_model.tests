// Compares the whole command with the model in model_hotel.tests, on generated rules and stays.
import random
import sim
import server/scenarios { CommandResult, run_command }
import ../main { reported_lines, unpadded_lines, with_files }
import ../model_hotel {
  Chore, Closure, Closures, Estimate, Hotel, Place, Policy, Step, Where, Workload, date,
}
import ./samples { quiet_day }

type FewSteps = List<Step> where it.size <= 16

type FewAttendants = Int where 1 <= it <= 4

// Expects these options to give the model's lists and warnings for the days from `first` to `last`.
fn expect_days(hotel: Hotel, order: [Int], options: Str, first: Int, last: Int) {
  outcome = run_command("rules stays {options}")
  expect (outcome.exit_code, unpadded_lines(outcome.stdout), outcome.stderr)
    == (0, hotel.lists(order, first, last), hotel.warnings(order, first, last))
}

fn expect_same_lists(hotel: Hotel, order: [Int]) {
  with_files(hotel.rules_file(), hotel.stay_file(order), () => {
    expect_days(hotel, order, "", 0, hotel.today)
  })
}

fn expect_same_periods(hotel: Hotel, order: [Int]) {
  with_files(hotel.rules_file(), hotel.stay_file(order), () => {
    // These include a day before the first arrival, and one after the last checkout.
    for day in -1..=hotel.today { expect_days(hotel, order, "--on {date(day)}", day, day) }

    first = Sim.below(hotel.today + 2) - 1
    last = first + Sim.below(hotel.today - first + 1)
    expect_days(hotel, order, "--from {date(first)}", first, hotel.today)
    expect_days(hotel, order, "--to {date(last)}", -1, last)
    expect_days(hotel, order, "--from {date(first)} --to {date(last)}", first, last)
  })
}

fn expect_same_sheets(hotel: Hotel, order: [Int], take given: Workload, attendants: Int) {
  for chore in Chore.all { given.times.push(Estimate { chore, kind: none, minutes: 5 }) }
  workload = hotel.allowed(given)
  names = List.filled_by(attendants, at => "A{at}").join(",")
  with_files(workload.lines() + hotel.rules_file(), hotel.stay_file(order), () => {
    expect_days(hotel, order, "", 0, hotel.today)

    day = hotel.today / 2
    periods: List<(Text, Int, Int)> = [("", 0, hotel.today), ("--on {date(day)}", day, day)]
    for (options, first, last) in periods {
      outcome = run_command("rules stays --attendants {names} {options}")
      expect (outcome.exit_code, outcome.stderr) == (0, hotel.warnings(order, first, last))
      expect unpadded_lines(outcome.stdout)
        == hotel.sheets(order, first, last, workload, attendants)
    }
  })
}

// Generated steps seldom fill the hotel, or have a room change hands within a day.
fn busy_hotel(seed: u64, closures: [Closure] = []) -> Hotel {
  policies = [
    Policy { chore: :towels, when: :repeating(1, false), rooms: :anywhere },
    Policy { chore: :sheets, when: :repeating(2, false), rooms: :anywhere },
    Policy { chore: :sheets, when: :at_checkout, rooms: :except([:lofts]) },
  ]
  var rng = random.new(seed), steps = Place.all.map(place => Step.arrive(place))
  for _ in 0..40 {
    (here, there) = (Place.all[rng.below(5)], Place.all[rng.below(5)])
    chore = Chore.all[rng.below(2)]
    choices = [Step.wait(1), :arrive(here), :leave(here), :move(here, there), :decline(here, chore)]
    steps.push(choices[rng.below(5)])
  }

  Hotel.after(policies, steps, closures)
}

test "the lists match a hotel that's run a day at a time" (
  policies: [Policy; 4],
  steps: List<Step>,
  seed: u64,
) with scenarios {
  hotel = Hotel.after(policies, steps)
  expect_same_lists(hotel, hotel.shuffled_guests(seed))
}

test "any day or range of days has just its part of the model's lists" (
  policies: [Policy; 4],
  steps: FewSteps,
  seed: u64,
) with scenarios {
  hotel = Hotel.after(policies, steps)
  expect_same_periods(hotel, hotel.shuffled_guests(seed))
}

// Generated steps seldom decline a job that's due and then move to a room with other rules.
test "the lists match the model's for every timing of a decline and a move between types"
    with scenarios {
  elsewhere: Where = if each(true, false) { :except([:suites]) } else { :only([:suites]) }
  policies = [
    Policy { chore: :towels, when: :repeating(each(1, 2), false), rooms: :only([:suites]) },
    Policy { chore: :towels, when: :repeating(4, false), rooms: elsewhere },
  ]
  (from, to) = each((Place.nine, Place.upper_suite), (Place.lower_suite, Place.ten))
  hotel = Hotel.after(policies, [
    :wait(each(1, 2, 3, 4)),
    each(Step.decline(from, :towels), Step.do_not_disturb(from)),
    :wait(each(1, 2)),
    :move(from, to),
    :wait(4),
    :move(to, from),
    :wait(4),
  ])
  expect_same_lists(hotel, [0, 1])
}

test "with days off, any day or range of days has the model's lists" (
  policies: [Policy; 4],
  steps: FewSteps,
  closures: Closures,
  seed: u64,
) with scenarios {
  hotel = Hotel.after(policies, steps, closures)
  expect_same_periods(hotel, hotel.shuffled_guests(seed))
}

// Generated steps seldom hold a job over a day off and then move to a room with other rules.
test "the lists match the model's for every timing of a day off around a decline and a move"
    with scenarios {
  elsewhere: Where = if each(true, false) { :except([:suites]) } else { :only([:suites]) }
  policies = [
    Policy { chore: :towels, when: :repeating(each(1, 2), false), rooms: :only([:suites]) },
    Policy { chore: :towels, when: :repeating(4, true), rooms: elsewhere },
  ]
  steps = [
    Step.wait(2),
    :decline(:lower_suite, :towels),
    :wait(each(1, 2, 3)),
    :move(:lower_suite, :ten),
    :wait(3),
    :move(:ten, :lower_suite),
    :wait(2),
  ]
  expect_same_lists(Hotel.after(policies, steps, [:weekly(each(0..7))]), [0, 1])
}

test "the sheets match the model's, and its times change no list" (
  policies: [Policy; 4],
  steps: List<Step>,
  workload: Workload,
  attendants: FewAttendants,
  seed: u64,
) with scenarios {
  hotel = Hotel.after(policies, steps)
  expect_same_sheets(hotel, hotel.shuffled_guests(seed), workload, attendants)
}

test "a busy hotel has the model's lists and sheets" (
  workload: Workload,
  attendants: FewAttendants,
  seed: u64,
) with scenarios {
  hotel = busy_hotel(seed)
  expect_same_sheets(hotel, hotel.shuffled_guests(seed), workload, attendants)
}

test "with days off, a busy hotel has the model's lists and sheets" (
  closures: Closures,
  workload: Workload,
  attendants: FewAttendants,
  seed: u64,
) with scenarios {
  hotel = busy_hotel(seed, closures)
  expect_same_sheets(hotel, hotel.shuffled_guests(seed), workload, attendants)
}

test "just the rules that lack a time somewhere are reported, and only for sheets" (
  policies: [Policy; 4],
  given: Workload,
) with scenarios {
  hotel = Hotel.after(policies, [])
  workload = hotel.allowed(given)
  rules = hotel.rules_file() + workload.lines()
  lines = rules.lines()
  expected = hotel.untimed_lines(workload).map(at => "rules, line {at}: {lines[at - 1]}")
  with_files(rules, hotel.stay_file([0, 1]), () => {
    expect run_command("rules stays {quiet_day}") == CommandResult { stdout: "No work is due.\n" }

    outcome = run_command("rules stays {quiet_day} --attendants Ana")
    expect reported_lines(outcome.stderr) == expected
    expect (outcome.exit_code, outcome.stdout)
      == if expected.is_empty() { (0, "No work is due.\n") } else { (1, "") }
  })
}
