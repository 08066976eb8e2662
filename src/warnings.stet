// Finds what's allowed in either file, but is likely to be a slip.
import printf
import ./period { Period }
import ./rulebook { Rulebook }
import ./source { Problem }
import ./stay_file { StayFile }
import ./work

// A type that no rule or time names may be a mistyped name, or a rule that was read as a rooms
// line.
pub fn unnamed_types(book: Rulebook) -> List<Problem> {
  var named = Set.of(book.efforts.named_types())
  for job in book.jobs {
    for rule in job.rules {
      if rule.scope is :only(types) | :except(types) { named.extend(types) }
    }
  }

  hint = `a "types are" line would check the names`
  book.unchecked_types().filter(declared => not named.has(declared.id)).map(declared => Problem {
    line: declared.line,
    message: "warning: no rule names the type \"{declared.name}\"; {hint}",
  })
}

// A file with no stays may have been emptied by accident, so it mustn't look like a quiet day.
pub fn no_stays(file: StayFile, file_name: Str) -> Text? {
  if not file.stays.is_empty() { return none }
  printf.replace_control_chars("{file_name}: warning: this file has no stays")
}

// Declining a job that isn't due may be a wrong date. It isn't an error, since a change to the
// rules can make it true of old lines, and that mustn't stop today's list.
pub fn idle_declines(file: StayFile, book: Rulebook, period: Period) -> List<Problem> {
  listed = file.named_declines.filter(decline => period.has(decline.day))
  var found = List<Problem>()
  for (stay_at, job_id), declines in listed.group_by(decline => (decline.stay, decline.job)) {
    stay = file.stays[stay_at]
    job = book.jobs[job_id]
    statuses = work.statuses_until(stay, job, book.days_off, period.last_day_of(stay))
    for decline in declines {
      if not statuses[decline.day - stay.arrival()].is_due() {
        is_at_checkout = work.checkouts(stay, job).any(task => task.day == decline.day)
        why = if is_at_checkout { "is a checkout job" } else { "isn't due" }
        message = "warning: \"{job.name}\" {why} that day, so this changes nothing"
        found.push(Problem { line: decline.line, message })
      }
    }
  }

  found.sorted_by(problem => problem.line.number)
}
