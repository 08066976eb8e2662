// Finds what's allowed in either file, but is likely to be a slip.
import printf
import ./period { Period }
import ./rulebook { Rulebook }
import ./source { Line, Problem }
import ./stay_file { StayFile }
import ./work

// `line` is none if the warning is about the whole file.
pub data Warning { line: Line?, message: Text }

pub fn Warning.describe(self, file: Str) -> Text {
  message = "warning: {@message}"
  line = @line else return printf.replace_control_chars("{file}: {message}")
  Problem { line, message }.describe(file)
}

pub fn about_rules(book: Rulebook) -> List<Warning> { unnamed_types(book) }

// One about the whole file comes first, and the others are in the order of their lines.
pub fn about_stays(file: StayFile, book: Rulebook, period: Period) -> List<Warning> {
  found = no_stays(file) + idle_declines(file, book, period)
  found.sorted_by(warning => warning.line?.number else 0)
}

// A type that no rule or time names may be a mistyped name, or a rule that was read as a rooms
// line.
fn unnamed_types(book: Rulebook) -> List<Warning> {
  var named = Set.of(book.workload.named_types())
  for job in book.jobs.all {
    for rule in job.rules {
      if rule.scope is :only(types) | :except(types) { named.extend(types) }
    }
  }

  hint = `a "types are" line would check the names`
  book.hotel.unchecked_types()
    .filter(declared => not named.has(declared.id))
    .map(declared => Warning {
      line: declared.line,
      message: "no rule names the type \"{declared.name}\"; {hint}",
    })
}

// A file with no stays may have been emptied by accident, so it mustn't look like a quiet day.
fn no_stays(file: StayFile) -> List<Warning> {
  if not file.stays.is_empty() { return [] }
  [Warning { line: none, message: "this file has no stays" }]
}

// Declining a job that isn't due may be a wrong date. It isn't an error, since a change to the
// rules can make it true of old lines, and that mustn't stop today's list.
fn idle_declines(file: StayFile, book: Rulebook, period: Period) -> List<Warning> {
  listed = file.named_declines.filter(decline => period.has(decline.day))
  var found = List<Warning>()
  for (stay_at, job_id), declines in listed.group_by(decline => (decline.stay, decline.job)) {
    stay = file.stays[stay_at]
    job = book.jobs.all[job_id]
    statuses = work.statuses_until(stay, job, book.days_off, period.last_day_of(stay))
    for decline in declines {
      if not statuses[decline.day - stay.arrival()].is_due() {
        is_at_checkout = work.checkouts(stay, job).any(task => task.day == decline.day)
        why = if is_at_checkout { "is a checkout job" } else { "isn't due" }
        message = "\"{job.name}\" {why} that day, so this changes nothing"
        found.push(Warning { line: decline.line, message })
      }
    }
  }

  found
}
