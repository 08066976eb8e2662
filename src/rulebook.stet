// Reads the rules file, whose grammar is in README.md. Each kind of line has its own reader in
// rules_file/. A reader's `read_all` takes all the lines of its kind, and its `read_line` takes
// one.
import ./days_off { DaysOff }
import ./rules_file/days_off_lines
import ./rules_file/line_kind { LinesByKind, kind_of }
import ./rules_file/phrases { missing_colon }
import ./rules_file/rooms_lines { Hotel }
import ./rules_file/rule_lines { JobTable }
import ./rules_file/type_list_lines
import ./rules_file/workload_lines
import ./source { Line, Problem, Problems, is_reported }
import ./workload { Workload }

pub type Rulebook {
  pub readonly hotel: Hotel,
  pub readonly jobs: JobTable,
  pub readonly workload: Workload,
  pub readonly days_off: DaysOff,
}

// Whether the line was understood, and the book has all that it says.
spec fn Rulebook.follows(self, line: Line) -> Bool {
  match kind_of(line) {
    :type_list => type_list_lines.is_in_force(line, @hotel.type_list)
    :rooms => rooms_lines.is_in_force(line, @hotel)
    :rule => rule_lines.is_in_force(line, @jobs, @hotel.room_types)
    :workload => workload_lines.is_in_force(line, @workload, @jobs.ids, @hotel.room_types)
    :days_off => days_off_lines.is_in_force(line, @days_off)
    :unknown => false
  }
}

// Fails with every line that can't be understood.
pub fn parse(bytes: [u8]) -> Rulebook {
  // If the file is accepted, then every line was understood and is in force.
  claim if succeeds {
    source.lines(bytes) returns lines and every line in lines { result.follows(line) }
  }

  // No other rule is, and no other day is off.
  claim if succeeds {
    source.lines(bytes) returns lines
      and rule_lines.account_for(
        LinesByKind(lines).get(:rule),
        result.jobs,
        result.hotel.room_types,
      )
      and days_off_lines.account_for(LinesByKind(lines).get(:days_off), result.days_off)
  }

  // If the file is refused, then the rules that are reported are just those that can't be
  // understood. No bad line of types, rooms or days off is passed over, nor any of no known kind.
  claim if fails Problems { found }
      and source.lines(bytes) returns lines
      and read_hotel(LinesByKind(lines)) returns (hotel, _) {
    found.size > 0
      and (every problem in found { lines.has(problem.line) })
      and every line in lines {
        reported = is_reported(line, found)
        match kind_of(line) {
          :type_list => reported or type_list_lines.is_in_force(line, hotel.type_list)
          :rooms => reported or rooms_lines.is_in_force(line, hotel)
          :rule => reported == (rule_lines.read_line(line.text, hotel.room_types) fails)
          :workload => true
          :days_off => if days_off_lines.read_line(line.text) fails { reported }
          :unknown => reported
        }
      }
  }

  // The kinds are read in this order so that a line can name a type or a job that's below it.
  by_kind = LinesByKind(source.lines(bytes))
  (hotel, hotel_problems) = read_hotel(by_kind)
  (jobs, rule_problems) = rule_lines.read_all(by_kind.get(:rule), hotel.room_types)
  (workload, workload_problems) =
    workload_lines.read_all(by_kind.get(:workload), jobs.ids, hotel.room_types)
  (days_off, day_problems) = days_off_lines.read_all(by_kind.get(:days_off))
  unknown = by_kind.get(:unknown).map(line => Problem { line, message: missing_colon().message })

  source.fail_if_any(hotel_problems + rule_problems + workload_problems + day_problems + unknown)
  Rulebook { hotel, jobs, workload, days_off }
}

fn read_hotel(by_kind: LinesByKind) -> (Hotel, List<Problem>) {
  // The list is read first, since it holds for the rooms above it too.
  (type_list, list_problems) = type_list_lines.read_all(by_kind.get(:type_list))
  (hotel, room_problems) = rooms_lines.read_all(by_kind.get(:rooms), type_list)
  (hotel, list_problems + room_problems)
}

// Fails with every rule that covers a room where its job has no time.
pub fn Rulebook.check_times(self) {
  var problems = List<Problem>()
  for rule in @jobs.rule_lines {
    untimed = @hotel.declared_types.filter(declared => {
      rule.scope.covers(declared.id) and @workload.minutes(rule.job, declared.id) is none
    })

    if untimed.is_empty() { continue }
    types = untimed.map(declared => "{declared.name}").join(", ")
    message = "--attendants needs a time for \"{@jobs.all[rule.job].name}\" in {types}"
    problems.push(Problem { line: rule.line, message })
  }

  source.fail_if_any(problems)
}
