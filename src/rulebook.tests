import time
import ./days_off { Weekday }
import ./helpers { Seam, Unseen, sprinkled, standard, suite }
import ./jobs { Interval, Repeat, Rule, Scope, Timing }
import ./workload { Minutes }

const hotel = "rooms 101 to 110 are standard rooms\nRooms 301, 302, and 12A are Suites.\n"

fn rule_for(text: Str) -> Rule { parse("{hotel}Job: {text}").jobs.all[0].rules[0] }

fn repeating(nights: Interval) -> Timing { :repeating(Repeat { nights }) }

// Returns each problem's line number and message.
fn problems_in(text: Str) -> List<(Int, Text)> {
  _ = parse(text) catch problems { return problems.found.map(p => (p.line.number, p.message)) }
  []
}

test "an interval can be written in several ways" {
  (text, nights) = each(
    ("daily", 1),
    ("nightly", 1),
    ("every day", 1),
    ("every night", 1),
    ("every other day", 2),
    ("every third night", 3),
    ("Every Three Nights.", 3),
    ("every 3 days", 3),
    ("every 3rd night", 3),
    ("weekly", 7),
    ("every tenth day", 10),
    ("every 21st night", 21),
  )
  expect rule_for(text) == Rule { timing: repeating(Interval(nights)) }
}

// Nobody who writes "first" means every night, but any other ordinal is a count.
test "a count in any spelling is that many nights, except that none is the first" {
  counts: List<(Text, Interval?)> = [
    ("", 1),
    ("one", 1),
    ("1", 1),
    ("01", 1),
    ("first", none),
    ("FIRST", none),
    ("1st", none),
    ("1ST", none),
    ("01st", none),
    ("1th", none),
    ("second", 2),
    ("2nd", 2),
    ("11th", 11),
    ("21st", 21),
    ("101st", 101),
  ]
  unit = each("night", "day", "nights", "days")
  rest = each("", " in suites", ", except at checkout")
  for (count, nights) in counts {
    if count.is_empty() and unit.ends_with("s") { continue }
    text = "every {count} {unit}{rest}"
    if nights is some(meant) {
      expect rule_for(text).timing is :repeating(repeat) and repeat.nights == meant
    } else {
      found = problems_in("{hotel}Job: {text}")
      expect (text, found.map(p => (p.0, p.1.contains(`"daily"`)))) == (text, [(3, true)])
    }

    // Without its colon, it mustn't become the name of a type.
    expect problems_in("{hotel}Room carpets are vacuumed {text}").map(p => p.0) == [3]
  }
}

test "a rule can name room types, or leave them out" {
  expect rule_for("at checkout") == Rule { timing: :at_checkout }
  expect rule_for("at checkout in SUITES").scope == :only([suite])
  expect rule_for("daily in suites and standard  rooms").scope == :only([suite, standard])
  expect rule_for(each("daily except in suites", "daily, except in suites")).scope
    == :except([suite])
}

test "a repeating rule can skip the day of checkout" {
  timing: Timing = :repeating(Repeat { nights: 1, skips_checkout: true })
  comma = each("", ",")
  expect rule_for("daily{comma} except at checkout") == Rule { timing }
  expect rule_for("daily in suites{comma} except at checkout")
    == Rule { timing, scope: :only([suite]) }
}

test "rules for one job are gathered under its first spelling" {
  book = parse("Change  sheets: weekly\nDust: daily\nCHANGE SHEETS: daily in suites\n{hotel}")
  expect book.jobs.all.map(job => "{job.id} {job.name} {job.rules.size}")
    == ["0 Change sheets 2", "1 Dust 1"]
  expect book.jobs.find(" dust")?.id == 1
  expect book.hotel.find_room("12a")?.room_type == suite
}

test "a line that can't be understood is reported" {
  (line, message) = each(
    ("Dust daily", `expected a job, a colon and when it's due, as in "Change sheets: daily"`),
    (": daily", "expected a job before the colon"),
    ("Everything: daily", `a job can't be called "everything"`),
    ("Dust:", `expected "daily", "weekly", "every", "at checkout", "takes" or "includes"`),
    (
      "Dust: often",
      `expected "daily", "weekly", "every", "at checkout", "takes" or "includes", but found "often"`,
    ),
    ("Dust: every 0 nights", `expected a number of nights, from 1 up, but found "0"`),
    ("Dust: every -2 nights", `expected a number of nights, from 1 up, but found "-2"`),
    ("Dust: every 3 weeks", `expected "nights" or "days", but found "weeks"`),
    ("Dust: daily suites", `expected nothing more, but found "suites"`),
    ("Dust: daily in", "expected a type of room"),
    ("Dust: daily in suites and", "expected a type of room"),
    (
      "Dust: daily in suits",
      `no rooms are declared as "suits" (the types are: standard rooms, suites)`,
    ),
    ("rooms are lofts", `expected a room, but found "are"`),
    ("rooms 401 402 are lofts", `expected "are", but found "402"`),
    ("rooms 401 are bed and breakfast", `expected nothing more, but found "and"`),
    ("rooms 410 to 401 are lofts", "can't count up from 410 to 401"),
    ("rooms 110 to 120 are lofts", "a room here is already declared on line 1"),
    ("types are", "expected a type of room"),
    ("types are suites and", "expected a type of room"),
    ("types are suites except lofts", `expected nothing more, but found "except"`),
  )
  expect problems_in("{hotel}{line}") == [(3, "{message}")]
}

test "a comment or a rule isn't taken for the name of a type" {
  (line, message) = each(
    ("rooms 303 are suites  # renovated", "a comment has to be on a line of its own"),
    (
      "Room carpets are vacuumed daily",
      `expected a job, a colon and when it's due, as in "Change sheets: daily"`,
    ),
  )
  expect problems_in("{hotel}{line}") == [(3, "{message}")]
}

test "the types are listed as they are after `in`, and only once" {
  types = "TYPES are  lofts{each(",", " and", ", and")} Standard Rooms, suites."
  expect problems_in("{hotel}{types}") == []
  expect problems_in("{hotel}{types}\n{types}") == [(4, "the types are already listed on line 3")]
  expect problems_in("{hotel}types are\n{types}").map(problem => problem.0) == [3, 4]
}

test "a rule can't name a listed type that has no rooms" {
  expect problems_in("types are lofts\nDust: daily in lofts")
    == [(2, `no rooms are declared as "lofts"`)]
}

test "a job's name can't begin as a list of types or of days off does" {
  (name, opening) = each(
    ("Types are checked", "types are"),
    ("types are", "types are"),
    ("Days off are Sundays", "days off are"),
    ("DAYS\u{a0}off are, alas, few", "days off are"),
  )
  expect problems_in("{hotel}{name}: daily")
    == [(3, "a job's name can't begin with \"{opening}\"; is a line break missing?")]
}

test "a job's name can have those words later, or begin with words like them" {
  name = each("Post which days off are next", "Days off area", "Types aren't mixed", "Days off")
  expect parse("{hotel}{name}: daily").jobs.all[0].name == name
}

test "every bad line is reported, in order" {
  found = problems_in(
    "Dust: often\n\n# fine\nrooms 1 are\nMop: daily\nAir: every 99999999999999999999 days"
  )
  expect found.map(problem => problem.0) == [1, 4, 6]
}

// Lists the rules that README.md's table of parts can make, for a few of its choices.
fn readme_rules() -> Map<Text, Rule> {
  whens: List<(Text, Interval)> = [
    ("daily", 1),
    ("weekly", 7),
    ("every night", 1),
    ("every third night", 3),
  ]
  wheres: List<(Text, Scope)> = [
    ("", :everywhere),
    (" in suites", :only([suite])),
    (" in suites and standard rooms", :only([suite, standard])),
    (" except in suites", :except([suite])),
    (" except in suites and standard rooms", :except([suite, standard])),
  ]

  var rules = Map<Text, Rule>()
  for (rooms, scope) in wheres {
    rules["at checkout{rooms}"] = Rule { timing: :at_checkout, scope }
    for (when, nights) in whens {
      rules["{when}{rooms}"] = Rule { timing: repeating(nights), scope }
      timing: Timing = :repeating(Repeat { nights, skips_checkout: true })
      rules["{when}{rooms} except at checkout"] = Rule { timing, scope }
    }
  }

  rules
}

// A reader that passed over a word would follow a rule that nobody wrote.
test "a rule with a word added, dropped or changed is refused, unless that makes another rule" {
  rules = readme_rules()
  for text, rule in rules {
    expect rule_for(text) == rule
    words = text.words().map(word => "{word}")
    for at in 0..=words.size {
      (before, after) = (words[..at].join(" "), words[min(at + 1, words.size)..].join(" "))
      added = "{before} never {words[at..].join(" ")}"
      for slip in [added, "{before} {after}", "{before} never {after}"] {
        if rules.has(source.single_spaced(slip)) { continue }
        expect (slip, problems_in("{hotel}Job: {slip}").map(problem => problem.0)) == (slip, [3])
      }
    }
  }
}

test "any rule that has lost its colon is refused, even if it starts as a rooms line does" {
  job = each(
    "Towels",
    "Room checks are",
    "Room carpets are vacuumed",
    "rooms 401 are aired out",
    "Types are checked",
    "Days off are checked",
  )
  for text, _ in readme_rules() {
    for line in ["{job} {text}", "{job} {text.upper_ascii()}."] {
      expect (line, problems_in("{hotel}{line}").map(problem => problem.0)) == (line, [3])
    }
  }
}

test "a comment at the end of any line is refused" {
  comment = each(" # new", " #new", "# new", " #2 is new", " #")
  lines: List<Text> = [
    "rooms 401 are suites",
    "rooms 401 are big lofts.",
    "types are standard rooms, suites",
    "days off are Sundays",
  ]
  for line in lines + readme_rules().keys().map(text => "Job: {text}") {
    expect (line, problems_in("{hotel}{line}{comment}").map(problem => problem.0)) == (line, [3])
  }
}

test "two lines that are joined are reported, or else leave their rooms undeclared" (
  seam: Seam,
  unseen: Unseen,
  is_in_capitals: Bool,
  seed: u64,
) {
  rooms_line = "rooms 401 are suites"
  lines = [
    rooms_line,
    "types are standard rooms and suites",
    "days off are Sundays",
    "days  off are Monday, 2027-12-24.",
    "Air: weekly in suites",
    "Dust: takes 5 minutes",
    "Mop: includes Dust",
  ]
  expect problems_in(two_jobs + lines.join("\n")) == []

  for first in lines {
    for second in lines {
      pasted = sprinkled(first, unseen, seed) + seam.text + sprinkled(second, unseen, seed)
      joined = if is_in_capitals { pasted.upper_ascii() } else { pasted }
      if first == rooms_line and second.starts_with("Air") {
        // A job's name may begin as a rooms line does, but then no stay can have that room.
        expect parse(two_jobs + joined).hotel.find_room("401") is none
      } else {
        expect (joined, problems_in(two_jobs + joined).map(problem => problem.0)) == (joined, [5])
      }
    }
  }
}

test "a type's name can have a rule's words, if it doesn't end as a rule does" {
  name = each("weekly rentals", "long weekly lets", "late checkout", "day rooms", "rooms in town")
  book = parse("{hotel}rooms #401 to #402 are {name}\nJob: daily in {name}")
  expect book.hotel.find_room("#402") is some(room)
    and book.jobs.all[0].rules[0].scope == :only([room.room_type])
}

expect problems_in("Dust: daily in suites") == [(1, `no rooms are declared as "suites"`)]

const two_jobs = "{hotel}Dust: daily\nMop: at checkout\n"

// Returns the time for dusting a standard room, and a suite.
fn dusting_times(text: Str) -> (Minutes?, Minutes?) {
  workload = parse("{two_jobs}{text}").workload
  (workload.minutes(0, standard), workload.minutes(0, suite))
}

test dusting_times {
  "Mop: takes 5 minutes"                                   => (none, none)
  "Dust: takes 1 minute"                                   => (1, 1)
  "DUST : Takes  600 Minutes."                             => (600, 600)
  "Dust: takes Ten minutes"                                => (10, 10)
  "Dust: takes 9 minutes in suites"                        => (none, 9)
  "Dust: takes 9 minutes in suites and suites"             => (none, 9)
  "Dust: takes 9 minutes in suites, standard rooms"        => (9, 9)
  "Dust: takes 9 minutes in suites\nDust: takes 5 minutes" => (5, 9)
  "Dust: takes 5 minutes\nDust: takes 9 minutes in suites" => (5, 9)
}

test "a time can be above its job and its type, and changes no job's order or spelling" {
  book = parse("MOP: takes 5 minutes in suites\n{two_jobs}")
  expect book.jobs.all == parse(two_jobs).jobs.all and book.workload.minutes(1, suite) == 5
}

test "a time that can't be understood is reported" {
  (line, message) = each(
    ("Dust: takes", "expected a number of minutes, from 1 to 600"),
    ("Dust: takes 0 minutes", `expected a number of minutes, from 1 to 600, but found "0"`),
    ("Dust: takes 601 minutes", `expected a number of minutes, from 1 to 600, but found "601"`),
    ("Dust: takes 2.5 minutes", `expected a number of minutes, from 1 to 600, but found "2.5"`),
    ("Dust: takes 3rd minute", `expected a number of minutes, from 1 to 600, but found "3rd"`),
    ("Dust: takes 5", `expected "minutes"`),
    ("Dust: takes 2 hours", `expected "minutes", but found "hours"`),
    ("Dust: takes 5 minutes in", "expected a type of room"),
    ("Dust: takes 5 minutes except in suites", `expected nothing more, but found "except"`),
    ("Dust: takes 5 minutes # or so", `expected nothing more, but found "#"`),
    (
      "Dust: takes 5 minutes in lofts",
      `no rooms are declared as "lofts" (the types are: standard rooms, suites)`,
    ),
    ("Sweep: takes 5 minutes", `no rule says when "Sweep" is due`),
    (": takes 5 minutes", "expected a job before the colon"),
  )
  expect problems_in("{two_jobs}{line}") == [(5, "{message}")]
}

test "a job's second plain time, or second for one type, is a mistake that counts for nothing" {
  lines = """
    Dust: takes 5 minutes
    Dust: takes 9 minutes in suites
    Mop: takes 9 minutes in suites
    dust: takes 5 minutes
    Dust: takes 7 minutes in standard rooms and suites
    Dust: takes 6 minutes in standard rooms
    """
  expect problems_in("{two_jobs}{lines}") == [
    (8, "this job already has a time, on line 5"),
    (9, "this job already has a time for a type here, on line 6"),
  ]
}

test "the rest of the line names the job that's included, however it's punctuated" {
  name = each("Tea", "Tea, coffee and milk", "Restock misc.", "Bin #2", "Guest’s robe in suites")
  ending = each("", ".")
  book = parse("DUST: Includes  {name.upper_ascii()}{ending}\n{two_jobs}{name}: daily")
  expect book.workload.included_by([0]).keys() == [2]
  expect book.jobs.all.map(job => "{job.name}") == ["Dust", "Mop", "{name}"]
}

test "an includes line that can't be followed is reported" {
  (line, message) = each(
    ("Dust: includes", `expected a job after "includes"`),
    ("Dust: includes.", `expected a job after "includes"`),
    ("Dust: includes Sweep.", `no rule says when "Sweep" is due`),
    ("Dust: includes Mop and Dust", `no rule says when "Mop and Dust" is due`),
    ("Dust: includes Mop # really", `no rule says when "Mop # really" is due`),
    ("Dust: includes everything", `no rule says when "everything" is due`),
    ("Sweep: includes Dust", `no rule says when "Sweep" is due`),
    ("Dust: includes dust", "this would make the job include itself"),
  )
  expect problems_in("{two_jobs}{line}") == [(5, "{message}")]
}

type JobNumber = Int where 0 <= it <= 4

test "jobs include others through any chain, and just the lines that close a circle are reported" (
  pairs: List<(JobNumber, JobNumber)>,
) {
  rules = List.filled_by(5, job => "Job {job}: daily\n").join("")
  var includes = Set<(Int, Int)>(), all_lines = "", good_lines = "", circular = List<Int>()
  for at, (job, part) in pairs {
    line = "Job {job}: includes Job {part}\n"
    all_lines.add(line)
    if job == part or includes.has((part, job)) {
      circular.push(at + 1)
      continue
    }

    good_lines.add(line)
    for above in 0..5 {
      for below in 0..5 {
        is_above = above == job or includes.has((above, job))
        is_below = below == part or includes.has((part, below))
        if is_above and is_below { includes.add((above, below)) }
      }
    }
  }

  expect problems_in(all_lines + rules).map(problem => problem.0) == circular
  workload = parse(good_lines + rules).workload
  for job in 0..5 {
    for part in 0..5 {
      expect workload.included_by([job]).has(part) == includes.has((job, part))
    }
  }
}

// Takes a rules file, and returns its days off in the two weeks from Monday 2027-12-20, as x.
fn fortnight(text: Str) -> Text {
  days_off = parse(text).days_off
  monday = time.Date { year: 2027, month: 12, day: 20 }.day_number()
  List.filled_by(14, at => if days_off.has(monday + at) { "x" } else { "." }).join("")
}

test fortnight {
  ""                        => ".............."
  "days off are Sundays"    => "......x......x"
  "DAYS  Off are monday."   => "x......x......"
  "days off are Saturday, 2027-12-24 and 2027-12-28" => "....xx..x...x."
  "days off are Tuesdays,WEDNESDAYS, and 2027-12-20." => "xxx.....xx...."
  "days off are Fridays and Friday, 2027-12-24" => "....x......x.."
  "days off are Thursday\nMop: daily\ndays off are Sunday" => "...x..x...x..x"
  "days off are 2026-12-24" => ".............."
}

test "days off that can't be understood are reported" {
  item = each("Sun", "Sundayss", "Sunday's", "weekends", "2027-02-30", "2027-1-1", "12-25", ",")
  expected = "expected a weekday, or a date such as 2027-01-31"
  (items, message) = each(
    ("", "{expected}"),
    ("Sundays and", "{expected}"),
    ("{item}", "{expected}, but found \"{item}\""),
    ("Mondays, {item} and Fridays", "{expected}, but found \"{item}\""),
    ("Saturdays Sundays", "expected nothing more, but found \"Sundays\""),
    ("2027-12-24 to 2027-12-26", "expected nothing more, but found \"to\""),
  )
  expect problems_in("{hotel}days off are {items}") == [(3, message)]
}

type Weekdays = List<Weekday> where it.size > 0

test "weekdays add up, and just the lines that would take off all seven are reported" (
  lines: List<Weekdays>,
) {
  var off = Set<Weekday>(), all_lines = "", good_lines = "", refused = List<Int>()
  for at, weekdays in lines {
    line = "days off are {weekdays.map(weekday => "{weekday.name}").join(", ")}\n"
    all_lines.add(line)
    if off.union(Set.of(weekdays)).size == 7 {
      refused.push(at + 1)
    } else {
      off.extend(weekdays)
      good_lines.add(line)
    }
  }

  expect problems_in(all_lines).map(problem => problem.0) == refused
  week = Weekday.all.map(weekday => if off.has(weekday) { "x" } else { "." }).join("")
  expect fortnight(good_lines) == week.repeat(2)
}

test "dates don't count toward the seven weekdays" {
  six = "days off are Mondays, Tuesdays, Wednesdays, Thursdays, Fridays and Saturdays"
  expect fortnight("{six}\ndays off are 2027-12-26") == "xxxxxxxxxxxxx."
}
