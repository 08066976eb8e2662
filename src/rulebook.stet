// Reads the rules file. README.md has its grammar.
import ./days_off { DaysOff }
import ./jobs { Interval, Job, JobId, JobIds, Repeat, Rule, Scope }
import ./rules_file/days_off_lines
import ./rules_file/line_kind { LinesByKind, kind_of, reserved_openings }
import ./rules_file/phrases { is_at_every_first, missing_colon, read_interval, words_of }
import ./rules_file/rooms_lines { Hotel }
import ./rules_file/type_list_lines
import ./rules_file/type_names { RoomTypes, read_room_types }
import ./rules_file/workload_lines
import ./source { Line, Mistake, Problem, Problems, Words, is_reported }
import ./workload { Workload }

// Where a rule holds, and the line that says so.
data RuleLine { job: JobId, scope: Scope, line: Line }

pub type Rulebook {
  pub readonly jobs: List<Job> = [],  // in the order of their first rules
  job_ids: JobIds = Map(),
  rule_lines: List<RuleLine> = [],
  pub readonly hotel: Hotel,
  pub readonly workload: Workload = Workload(),
  pub readonly days_off: DaysOff = DaysOff(),
}
  // Each job has its own id and its own name, so the lists can't have one job under two ids.
  claim every at, job in @jobs {
    job.id == at and @job_ids.get(source.name_key(job.name)) == at
  }
  claim every key, id in @job_ids { id < @jobs.size and source.name_key(@jobs[id].name) == key }

// In the stay file, this stands for all the repeating jobs.
pub const every_job = "everything"

// Whether this line's rule is among those of the job that it names.
spec fn Rulebook.follows(self, line: Line) -> Bool {
  read_named_rule(line.text, @hotel.room_types) returns named and @has_rule(named)
}

spec fn Rulebook.has_rule(self, named: NamedRule) -> Bool {
  @job_ids.get(source.name_key(named.name)) is some(id)
    and @jobs.get(id) is some(job)
    and job.rules.has(named.rule)
}

// Whether each of a job's rules was read from one of these lines, which names that job.
spec fn Rulebook.comes_from(self, lines: [Line]) -> Bool {
  every job in @jobs {
    every rule in job.rules {
      any line in lines {
        read_named_rule(line.text, @hotel.room_types) returns named
          and named.rule == rule
          and source.name_key(named.name) == source.name_key(job.name)
      }
    }
  }
}

// Whether each of its rules is this new one, or was the same job's before.
spec fn Rulebook.adds_only(self, named: NamedRule, before: Rulebook) -> Bool {
  every at, job in @jobs {
    every rule in job.rules {
      (rule == named.rule and source.name_key(job.name) == source.name_key(named.name))
        or (before.jobs.get(at) is some(was) and was.name == job.name and was.rules.has(rule))
    }
  }
}

// Fails with every line that can't be understood.
pub fn parse(bytes: [u8]) -> Rulebook {
  // If the file is accepted, then every line was understood and is in force.
  claim if succeeds {
    source.lines(bytes) returns lines and every line in lines {
      match kind_of(line) {
        :type_list => type_list_lines.is_in_force(line, result.hotel.type_list)
        :rooms => rooms_lines.is_in_force(line, result.hotel)
        :rule => result.follows(line)
        :workload =>
          workload_lines.is_in_force(line, result.workload, result.job_ids, result.hotel.room_types)
        :days_off => days_off_lines.is_in_force(line, result.days_off)
        :unknown => false
      }
    }
  }

  // No other rule is, and no other day is off.
  claim if succeeds {
    source.lines(bytes) returns lines
      and result.comes_from(LinesByKind(lines).get(:rule))
      and days_off_lines.account_for(LinesByKind(lines).get(:days_off), result.days_off)
  }

  // If the file is refused, then the rules that are reported are just those that can't be
  // understood. No bad line of types, rooms or days off is passed over, nor any of no known kind.
  claim if fails Problems { found }
      and source.lines(bytes) returns lines
      and read_hotel(LinesByKind(lines)) returns (hotel, _) {
    found.size > 0
      and (every problem in found { lines.has(problem.line) })
      and every line in lines {
        reported = is_reported(line, found)
        match kind_of(line) {
          :type_list => reported or type_list_lines.is_in_force(line, hotel.type_list)
          :rooms => reported or rooms_lines.is_in_force(line, hotel)
          :rule => reported == (read_named_rule(line.text, hotel.room_types) fails)
          :workload => true
          :days_off => if days_off_lines.read_line(line.text) fails { reported }
          :unknown => reported
        }
      }
  }

  // The kinds are read in this order so that a line can name a type or a job that's below it.
  by_kind = LinesByKind(source.lines(bytes))
  (hotel, hotel_problems) = read_hotel(by_kind)
  var book = Rulebook { hotel }
  rule_problems = book.add_rules(by_kind.get(:rule))
  (workload, workload_problems) =
    workload_lines.read_all(by_kind.get(:workload), book.job_ids, book.hotel.room_types)
  book.workload = workload
  (days_off, day_problems) = days_off_lines.read_all(by_kind.get(:days_off))
  book.days_off = days_off
  unknown = by_kind.get(:unknown).map(line => Problem { line, message: missing_colon().message })

  source.fail_if_any(hotel_problems + rule_problems + workload_problems + day_problems + unknown)
  book
}

fn read_hotel(by_kind: LinesByKind) -> (Hotel, List<Problem>) {
  // The list is read first, since it holds for the rooms above it too.
  (type_list, list_problems) = type_list_lines.read_all(by_kind.get(:type_list))
  (hotel, room_problems) = rooms_lines.read_all(by_kind.get(:rooms), type_list)
  (hotel, list_problems + room_problems)
}

fn Rulebook.add_rules(edit self, lines: [Line]) -> List<Problem> {
  claim identical(@hotel, old @hotel)
  claim if (old self).comes_from(lines) { @comes_from(lines) }
  claim every line in lines { @follows(line) or is_reported(line, result) }

  claim every line in lines {
    if read_named_rule(line.text, @hotel.room_types) fails { is_reported(line, result) }
  }

  claim every problem in result {
    lines.has(problem.line) and read_named_rule(problem.line.text, @hotel.room_types) fails
  }

  var problems = List<Problem>()
  for done, line in lines {
    invariant if (old self).comes_from(lines) { @comes_from(lines) }
    invariant every earlier in lines[..done] { @follows(earlier) or is_reported(earlier, problems) }

    named = read_named_rule(line.text, @hotel.room_types) catch mistake {
      problems.push(Problem { line, message: mistake.message })
      continue
    }

    // These steps keep the proof of the invariant quick.
    spec before = self
    @add_rule(named, line)
    prove @follows(line)

    prove every earlier in lines[..done] {
      if before.follows(earlier) { @follows(earlier) }
    }
  }

  problems
}

pub fn Rulebook.find_job(self, name: Str) -> read Job? {
  @jobs[try @job_ids.get(source.name_key(name))]
}

// Fails with every rule that covers a room where its job has no time.
pub fn Rulebook.check_times(self) {
  var problems = List<Problem>()
  for rule in @rule_lines {
    untimed = @hotel.declared_types.filter(declared => {
      rule.scope.covers(declared.id) and @workload.minutes(rule.job, declared.id) is none
    })

    if untimed.is_empty() { continue }
    types = untimed.map(declared => "{declared.name}").join(", ")
    message = "--attendants needs a time for \"{@jobs[rule.job].name}\" in {types}"
    problems.push(Problem { line: rule.line, message })
  }

  source.fail_if_any(problems)
}

data NamedRule { name: Text, rule: Rule }

// Reads a rule such as "Replace towels: daily in suites".
fn read_named_rule(text: Str, room_types: RoomTypes) -> NamedRule {
  (name, some(rest)) = text.cut(':') else panic("a rule has a colon")
  key = source.name_key(name)
  if key.is_empty() { fail Mistake { message: "expected a job before the colon" } }
  if key == every_job {
    fail Mistake { message: "a job can't be called \"{every_job}\"" }
  }

  var name_words = Words(name)
  for opening in reserved_openings {
    if name_words.eat(opening) {
      fail Mistake {
        message: "a job's name can't begin with \"{opening}\"; is a line break missing?",
      }
    }
  }

  var words = words_of(rest)
  rule = read_rule(edit words, room_types)
  words.need_end()
  NamedRule { name: source.single_spaced(name), rule }
}

fn Rulebook.add_rule(edit self, named: NamedRule, line: Line) {
  claim identical(@hotel, old @hotel)
  claim @has_rule(named)
  claim @adds_only(named, old self)
  claim every other: NamedRule {
    if (old self).has_rule(other) { @has_rule(other) }
  }

  next_id = @jobs.size
  id = @job_ids.get_or_insert(source.name_key(named.name), next_id)
  if id == next_id { @jobs.push(Job { id, name: named.name, rules: [] }) }
  @jobs[id].rules.push(named.rule)
  @rule_lines.push(RuleLine { job: id, scope: named.rule.scope, line })
}

fn read_rule(edit words: Words, room_types: RoomTypes) -> Rule {
  if words.eat("at checkout") {
    return Rule { timing: :at_checkout, scope: read_scope(edit words, room_types) }
  }

  // This isn't part of read_interval, since ends_as_a_rule has to recognize such a rule too.
  is_first = is_at_every_first(words)
  nights = read_interval(edit words)
  if is_first {
    fail Mistake {
      message: `a job can't be due on just the first night; for every night, write "daily"`,
    }
  }

  scope = read_scope(edit words, room_types)
  skips_checkout = words.eat(", except at checkout") or words.eat("except at checkout")
  Rule { timing: :repeating(Repeat { nights, skips_checkout }), scope }
}

fn read_scope(edit words: Words, room_types: RoomTypes) -> Scope {
  if words.eat("in") { return :only(read_room_types(edit words, room_types)) }
  if words.eat(", except in") or words.eat("except in") {
    return :except(read_room_types(edit words, room_types))
  }

  :everywhere
}
