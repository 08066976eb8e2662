// Reads the rules file, whose grammar is in README.md. Each kind of line has its own reader in
// rules_file/, whose `read_all` takes all the lines of that kind, and `read_line` just one.
import ./days_off { DaysOff }
import ./rules_file/days_off_lines
import ./rules_file/line_kind { LineKind, LinesByKind, kind_of }
import ./rules_file/phrases { missing_colon }
import ./rules_file/rooms_lines { Hotel }
import ./rules_file/rule_lines { JobTable }
import ./rules_file/type_list_lines
import ./rules_file/workload_lines
import ./source { Line, Problem, Problems, is_reported }
import ./workload { Workload }

pub type Rulebook {
  pub readonly hotel: Hotel,
  pub readonly jobs: JobTable,
  pub readonly workload: Workload,
  pub readonly days_off: DaysOff,
}

// Whether the line was understood, and the book has all that it says.
spec fn Rulebook.follows(self, line: Line) -> Bool {
  match kind_of(line) {
    :type_list => type_list_lines.is_in_force(line, @hotel.type_list)
    :rooms => rooms_lines.is_in_force(line, @hotel)
    :rule => rule_lines.is_in_force(line, @jobs, @hotel.room_types)
    :workload => workload_lines.is_in_force(line, @workload, @jobs.ids, @hotel.room_types)
    :days_off => days_off_lines.is_in_force(line, @days_off)
    :unknown => false
  }
}

// Whether each of its rules and days off was read from one of these lines.
spec fn Rulebook.comes_from(self, by_kind: LinesByKind) -> Bool {
  rule_lines.account_for(by_kind.get(:rule), @jobs, @hotel.room_types)
    and days_off_lines.account_for(by_kind.get(:days_off), @days_off)
}

// Whether the line is in force or reported. A rule is reported just if it can't be understood, and
// days off that can't be understood always are.
spec fn Rulebook.has_dealt_with(self, line: Line, is_among_problems: Bool) -> Bool {
  (is_among_problems or @follows(line))
    and (if kind_of(line) is :rule {
      is_among_problems == (rule_lines.read_line(line.text, @hotel.room_types) fails)
    })
    and if kind_of(line) is :days_off and days_off_lines.read_line(line.text) fails {
      is_among_problems
    }
}

// Fails with every line that can't be understood.
pub fn parse(bytes: [u8]) -> Rulebook {
  // If the file is accepted, then every line is in force, and no other rule or day off is.
  claim if succeeds {
    source.lines(bytes) returns lines
      and (every line in lines { result.follows(line) })
      and result.comes_from(LinesByKind(lines))
  }

  // If it's refused, then that's for its own lines, and no bad one is passed over.
  claim if fails Problems { found }
      and source.lines(bytes) returns lines
      and read_all(lines) returns (book, _) {
    found.size > 0
      and (every problem in found { lines.has(problem.line) })
      and every line in lines { book.has_dealt_with(line, is_reported(line, found)) }
  }

  lines = source.lines(bytes)
  (book, problems) = read_all(lines)
  source.fail_if_any(problems)
  book
}

spec fn are_all_about(problems: [Problem], lines: [Line], kind: LineKind) -> Bool {
  every problem in problems { lines.has(problem.line) and kind_of(problem.line) == kind }
}

fn read_all(lines: [Line]) -> (Rulebook, List<Problem>) {
  claim every line in lines { result.0.has_dealt_with(line, is_reported(line, result.1)) }
  claim result.0.comes_from(LinesByKind(lines))
  claim every problem in result.1 { lines.has(problem.line) }

  // The kinds are read in this order so that a line can name a type or a job that's below it.
  by_kind = LinesByKind(lines)
  (type_list, list_problems) = type_list_lines.read_all(by_kind.get(:type_list))
  (hotel, room_problems) = rooms_lines.read_all(by_kind.get(:rooms), type_list)
  (jobs, rule_problems) = rule_lines.read_all(by_kind.get(:rule), hotel.room_types)
  (workload, workload_problems) =
    workload_lines.read_all(by_kind.get(:workload), jobs.ids, hotel.room_types)
  (days_off, day_problems) = days_off_lines.read_all(by_kind.get(:days_off))
  unknown = by_kind.get(:unknown).map(line => Problem { line, message: missing_colon().message })

  // Each kind of line is reported just by its own reader.
  prove are_all_about(list_problems, lines, :type_list)
  prove are_all_about(room_problems, lines, :rooms)
  prove are_all_about(rule_problems, lines, :rule)
  prove are_all_about(workload_problems, lines, :workload)
  prove are_all_about(day_problems, lines, :days_off)
  prove are_all_about(unknown, lines, :unknown)

  spec problems =
    list_problems + room_problems + rule_problems + workload_problems + day_problems + unknown
  prove every line in lines {
    is_reported(line, problems) == match kind_of(line) {
      :type_list => is_reported(line, list_problems)
      :rooms => is_reported(line, room_problems)
      :rule => is_reported(line, rule_problems)
      :workload => is_reported(line, workload_problems)
      :days_off => is_reported(line, day_problems)
      :unknown => is_reported(line, unknown)
    }
  }

  book = Rulebook { hotel, jobs, workload, days_off }
  prove every line in by_kind.get(:type_list) {
    book.has_dealt_with(line, is_reported(line, list_problems))
  }

  prove every line in by_kind.get(:rooms) {
    book.has_dealt_with(line, is_reported(line, room_problems))
  }

  prove every line in by_kind.get(:rule) {
    book.has_dealt_with(line, is_reported(line, rule_problems))
  }

  prove every line in by_kind.get(:workload) {
    book.has_dealt_with(line, is_reported(line, workload_problems))
  }

  prove every line in by_kind.get(:days_off) {
    book.has_dealt_with(line, is_reported(line, day_problems))
  }

  prove every line in by_kind.get(:unknown) {
    book.has_dealt_with(line, is_reported(line, unknown))
  }

  (book, list_problems + room_problems + rule_problems + workload_problems + day_problems + unknown)
}

// Fails with every rule that covers a room where its job has no time.
pub fn Rulebook.check_times(self) {
  var problems = List<Problem>()
  for rule in @jobs.rule_lines {
    untimed = @hotel.declared_types.filter(declared => {
      rule.scope.covers(declared.id) and @workload.minutes(rule.job, declared.id) is none
    })

    if untimed.is_empty() { continue }
    types = untimed.map(declared => "{declared.name}").join(", ")
    message = "--attendants needs a time for \"{@jobs.all[rule.job].name}\" in {types}"
    problems.push(Problem { line: rule.line, message })
  }

  source.fail_if_any(problems)
}
