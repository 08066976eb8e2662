// Reads the "days off are" lines.
import time
import ../days_off { DayOff, DaysOff, NoWeekdayLeft, Weekday }
import ../source { Line, Mistake, Problem, is_reported }
import ./line_kind { days_off_opening }
import ./phrases { eat_separator, words_of }

// Whether all the days that this line names are off.
pub spec fn is_in_force(line: Line, days_off: DaysOff) -> Bool {
  read_line(line.text) returns named and every day_off in named { days_off.names(day_off) }
}

// Whether each day off is named by one of these lines.
pub spec fn account_for(lines: [Line], days_off: DaysOff) -> Bool {
  every day_off: DayOff {
    if days_off.names(day_off) {
      any line in lines { read_line(line.text) returns named and named.has(day_off) }
    }
  }
}

pub fn read_all(lines: [Line]) -> (DaysOff, List<Problem>) {
  claim every line in lines { is_in_force(line, result.0) or is_reported(line, result.1) }
  claim every line in lines {
    if read_line(line.text) fails { is_reported(line, result.1) }
  }

  claim account_for(lines, result.0)
  claim every problem in result.1 { lines.has(problem.line) }

  var days_off = DaysOff(), problems = List<Problem>()
  for line in lines {
    days_off.add(read_line(line.text)) catch e {
      message: Text = match e {
        Mistake(mistake) => mistake.message
        NoWeekdayLeft(_) => "this would take off all seven days of the week"
      }

      problems.push(Problem { line, message })
    }
  }

  (days_off, problems)
}

// Reads a line such as "days off are Sundays, 2027-12-24 and 2028-01-01".
pub fn read_line(text: Str) -> List<DayOff> {
  var words = words_of(text), found = List<DayOff>()
  words.need(days_off_opening)
  loop {
    found.push(words.read("a weekday, or a date such as 2027-01-31", word => parse_day_off(word)))
    if not eat_separator(edit words) { break }
  }

  words.need_end()
  found
}

// Reads "Sunday", "Sundays" or "2027-12-24".
fn parse_day_off(word: Str) -> DayOff? {
  if time.Date.parse(word) is some(date) { return :once(date.day_number()) }
  :weekly(try Weekday.from_name(word.lower_ascii().trim_suffix("s")))
}
