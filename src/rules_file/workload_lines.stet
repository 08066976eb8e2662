// Reads the "takes" and "includes" lines.
import ../jobs { JobId, JobIds }
import ../source { Line, Mistake, Problem, is_reported }
import ../workload { Estimate, Minutes, TimeScope, Workload }
import ./phrases { parse_cardinal, words_of }
import ./type_names { RoomTypes, read_room_types }

// What one line says.
type Statement = takes(job: JobId, Minutes, List<TimeScope>) | includes(job: JobId, part: JobId)

// Whether what this line says of a job's time or parts is in the workload.
pub spec fn is_in_force(
  line: Line,
  workload: Workload,
  job_ids: JobIds,
  room_types: RoomTypes,
) -> Bool {
  read_line(line.text, job_ids, room_types) returns statement
    and statement.is_in(workload, line.number)
}

spec fn Statement.is_in(self, workload: Workload, line_number: Int) -> Bool {
  match self {
    :takes(job, minutes, scopes) => every scope in scopes {
      workload.has_time(job, scope, Estimate { minutes, line_number })
    }
    :includes(job, part) => workload.has_part(job, part)
  }
}

pub fn read_all(
  lines: [Line],
  job_ids: JobIds,
  room_types: RoomTypes,
) -> (Workload, List<Problem>) {
  claim every line in lines {
    is_in_force(line, result.0, job_ids, room_types) or is_reported(line, result.1)
  }

  claim every problem in result.1 { lines.has(problem.line) }

  var workload = Workload(), problems = List<Problem>()
  for done, line in lines {
    invariant every earlier in lines[..done] {
      is_in_force(earlier, workload, job_ids, room_types) or is_reported(earlier, problems)
    }

    add_statement(
      edit workload,
      read_line(line.text, job_ids, room_types),
      line.number,
    ) catch mistake {
      problems.push(Problem { line, message: mistake.message })
    }
  }

  (workload, problems)
}

// Reads a line such as "Full cleaning: takes 45 minutes in suites" or "Deep clean: includes Dust".
fn read_line(text: Str, job_ids: JobIds, room_types: RoomTypes) -> Statement {
  (name, some(rest)) = text.cut(':') else panic("a line about the workload has a colon")
  job = job_ids.get(source.name_key(name)) else fail unknown_job(name, "before the colon")
  var words = words_of(rest)

  // The name isn't read from the words, since they would set its commas apart.
  if words.eat("includes") {
    return :includes(job, find_part(source.as_seen(rest)["includes".size..], job_ids))
  }

  words.need("takes")
  minutes = words.read("a number of minutes, from 1 to 600", word => parse_minutes(word))
  if not (words.eat("minutes") or words.eat("minute")) { fail words.expected(`"minutes"`) }

  scopes: List<TimeScope> = if words.eat("in") {
    read_room_types(edit words, room_types).map(room_type => TimeScope.of_type(room_type))
  } else {
    [:all_others]
  }

  words.need_end()
  :takes(job, minutes, scopes)
}

// A full stop may be the end of the line, or of the job's name.
fn find_part(name: Str, job_ids: JobIds) -> JobId {
  if job_ids.get(source.name_key(name)) is some(id) { return id }
  bare = name.trim_suffix(".")
  job_ids.get(source.name_key(bare)) else fail unknown_job(bare, `after "includes"`)
}

fn parse_minutes(word: Str) -> Minutes? { Minutes.of(try parse_cardinal(word.lower_ascii())) }

fn unknown_job(name: Str, place: Str) -> Mistake {
  shown = source.single_spaced(name)
  if shown.is_empty() { return Mistake { message: "expected a job {place}" } }
  Mistake { message: "no rule says when \"{shown}\" is due" }
}

fn add_statement(edit workload: Workload, statement: Statement, line_number: Int) {
  claim if succeeds { statement.is_in(workload, line_number) }
  claim workload.keeps(old workload)

  match statement {
    :takes(job, minutes, scopes) => {
      workload.add_time(job, scopes, Estimate { minutes, line_number }) catch earlier {
        what = if scopes.has(:all_others) { "a time" } else { "a time for a type here" }
        fail Mistake { message: "this job already has {what}, on line {earlier.line_number}" }
      }
    }
    :includes(job, part) => {
      workload.add_part(job, part) catch _ {
        fail Mistake { message: "this would make the job include itself" }
      }
    }
  }
}
