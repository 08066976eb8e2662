// Reads the rules that say when a job is due, and gathers them by job.
import ../jobs { Job, JobId, JobIds, Repeat, Rule, Scope }
import ../source { Line, Mistake, Problem, Words, is_reported }
import ./line_kind { reserved_openings }
import ./phrases { is_at_every_first, read_interval, words_of }
import ./type_names { RoomTypes, read_room_types }

// In the stay file, this stands for all the repeating jobs.
pub const every_job = "everything"

// Where a rule holds, and the line that says so.
pub data RuleLine { job: JobId, scope: Scope, line: Line }

pub type JobTable {
  pub readonly all: List<Job> = [],  // in the order of their first rules
  pub readonly ids: JobIds = Map(),
  pub readonly rule_lines: List<RuleLine> = [],
}
  // Each job has its own id and its own name, so the lists can't have one job under two ids.
  claim every at, job in @all { job.id == at and @ids.get(source.name_key(job.name)) == at }
  claim every key, id in @ids { id < @all.size and source.name_key(@all[id].name) == key }

pub fn JobTable.find(self, name: Str) -> read Job? { @all[try @ids.get(source.name_key(name))] }

// What one line says.
pub data NamedRule { name: Text, rule: Rule }

// Whether this line's rule is among those of the job that it names.
pub spec fn is_in_force(line: Line, table: JobTable, room_types: RoomTypes) -> Bool {
  read_line(line.text, room_types) returns named and table.has_rule(named)
}

spec fn JobTable.has_rule(self, named: NamedRule) -> Bool {
  opaque  // This keeps the proof of read_all quick.

  @ids.get(source.name_key(named.name)) is some(id)
    and @all.get(id) is some(job)
    and job.rules.has(named.rule)
}

// Whether each of a job's rules was read from one of these lines, which names that job.
pub spec fn account_for(lines: [Line], table: JobTable, room_types: RoomTypes) -> Bool {
  every job in table.all {
    every rule in job.rules {
      any line in lines {
        read_line(line.text, room_types) returns named
          and named.rule == rule
          and source.name_key(named.name) == source.name_key(job.name)
      }
    }
  }
}

pub fn read_all(lines: [Line], room_types: RoomTypes) -> (JobTable, List<Problem>) {
  claim every line in lines {
    is_in_force(line, result.0, room_types) or is_reported(line, result.1)
  }

  claim account_for(lines, result.0, room_types)

  // The lines that are reported are just those that can't be understood.
  claim every line in lines {
    if read_line(line.text, room_types) fails { is_reported(line, result.1) }
  }

  claim every problem in result.1 {
    lines.has(problem.line) and read_line(problem.line.text, room_types) fails
  }

  var table = JobTable {}, problems = List<Problem>()
  for line in lines {
    invariant account_for(lines, table, room_types)

    named = read_line(line.text, room_types) catch mistake {
      problems.push(Problem { line, message: mistake.message })
      continue
    }

    table.add_rule(named, line)
  }

  (table, problems)
}

// Reads a rule such as "Replace towels: daily in suites".
pub fn read_line(text: Str, room_types: RoomTypes) -> NamedRule {
  (before_colon, some(rest)) = text.cut(':') else panic("a rule has a colon")
  name = read_job_name(before_colon)
  var words = words_of(rest)
  rule = read_rule(edit words, room_types)
  words.need_end()
  NamedRule { name, rule }
}

fn read_job_name(text: Str) -> Text {
  key = source.name_key(text)
  if key.is_empty() { fail Mistake { message: "expected a job before the colon" } }
  if key == every_job {
    fail Mistake { message: "a job can't be called \"{every_job}\"" }
  }

  var words = Words(text)
  for opening in reserved_openings {
    if words.eat(opening) {
      fail Mistake {
        message: "a job's name can't begin with \"{opening}\"; is a line break missing?",
      }
    }
  }

  source.single_spaced(text)
}

fn read_rule(edit words: Words, room_types: RoomTypes) -> Rule {
  if words.eat("at checkout") {
    return Rule { timing: :at_checkout, scope: read_scope(edit words, room_types) }
  }

  // This isn't part of read_interval, since ends_as_a_rule has to recognize such a rule too.
  is_first = is_at_every_first(words)
  nights = read_interval(edit words)
  if is_first {
    fail Mistake {
      message: `a job can't be due on just the first night; for every night, write "daily"`,
    }
  }

  scope = read_scope(edit words, room_types)
  skips_checkout = words.eat(", except at checkout") or words.eat("except at checkout")
  Rule { timing: :repeating(Repeat { nights, skips_checkout }), scope }
}

fn read_scope(edit words: Words, room_types: RoomTypes) -> Scope {
  if words.eat("in") { return :only(read_room_types(edit words, room_types)) }
  if words.eat(", except in") or words.eat("except in") {
    return :except(read_room_types(edit words, room_types))
  }

  :everywhere
}

// Whether each of its rules is this new one, or was the same job's before.
spec fn JobTable.adds_only(self, named: NamedRule, before: JobTable) -> Bool {
  every at, job in @all {
    every rule in job.rules {
      (rule == named.rule and source.name_key(job.name) == source.name_key(named.name))
        or (before.all.get(at) is some(was) and was.name == job.name and was.rules.has(rule))
    }
  }
}

fn JobTable.add_rule(edit self, named: NamedRule, line: Line) {
  claim @has_rule(named)
  claim @adds_only(named, old self)
  claim every other: NamedRule {
    if (old self).has_rule(other) { @has_rule(other) }
  }

  next_id = @all.size
  id = @ids.get_or_insert(source.name_key(named.name), next_id)
  if id == next_id { @all.push(Job { id, name: named.name, rules: [] }) }
  @all[id].rules.push(named.rule)
  @rule_lines.push(RuleLine { job: id, scope: named.rule.scope, line })
}
