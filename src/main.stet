// roomservice RULES STAYS [--on DATE] [--from DATE] [--to DATE] [--attendants NAMES]
//
// Reads a hotel's housekeeping rules and its guests' stays, and lists each day's work.
import cli
import io
import time
import ./attendants
import ./day_list
import ./period { Period }
import ./rulebook { Rulebook }
import ./rush
import ./sheets
import ./source { Problems }
import ./stay_file { StayFile }
import ./stays { Day, Stay }
import ./warnings { Warning }
import ./work

type Names = Text
  where not attendants.has_empty_name(it), "has an empty name",
    not attendants.has_repeated_name(it), "has the same name twice"

// Lists the housekeeping work that's due in each room on each day.
data Options {
  rules: cli.File,     // the hotel's rooms, and rules such as "Change sheets: every third night"
  stays: cli.File,     // the guests' stays, room moves and declined jobs
  on: time.Date?,      // list only this day, such as 2027-01-31
  first: time.Date?,   // the first day to list
  last: time.Date?,    // the last day to list
  attendants: Names?,  // print a sheet for each of these, as in "Ana, Bo, Cy"
}
  where on is none or (first is none and last is none), "--on can't be used with --from or --to",
    not (first is some(a) and last is some(b) and a > b), "--from is after --to"

Options is cli.Cli {
  rules as "RULES",
  stays as "STAYS",
  on as "--on DATE",
  first as "--from DATE",
  last as "--to DATE",
  attendants as "--attendants NAMES"
}

fn Options.period(self) -> Period {
  claim every day: Int {
    result.includes(day)
      == ((if @on is some(date) { day == date.day_number() })
        and (if @first is some(date) { day >= date.day_number() })
        and (if @last is some(date) { day <= date.day_number() }))
  }

  Period { first: (@on else @first)?.day_number(), last: (@on else @last)?.day_number() }
}

data Failure { exit_code: u8, message: Text }

fn read(file: cli.File) -> List<u8> {
  io.read(file.path()) catch e { fail Failure { exit_code: 2, message: "roomservice: {e}" } }
}

fn rejection(file: cli.File, problems: Problems) -> Failure {
  described = problems.found.map(problem => problem.describe(file.text()))
  Failure { exit_code: 1, message: described.join("\n") }
}

fn warn(file: cli.File, found: [Warning]) {
  for warning in found { io.print_error(warning.describe(file.text())) }
}

fn load_rules(options: Options) -> Rulebook {
  bytes = read(options.rules)
  book = rulebook.parse(bytes) catch e { fail rejection(options.rules, e) }
  if options.attendants is not none {
    book.check_times() catch e { fail rejection(options.rules, e) }
  }

  book
}

fn load_stays(options: Options, book: Rulebook) -> StayFile {
  bytes = read(options.stays)
  stay_file.parse(bytes, book) catch e { fail rejection(options.stays, e) }
}

fn print_lists(days: [Day], by_day: day_list.ByDay) fails io.Error {
  claim if succeeds { io.printed() == day_list.printout(days, by_day) }

  io.with_stdout(add => day_list.write(days, by_day, add))
}

fn print_sheets(days: [Day], by_day: day_list.ByDay, plan: sheets.Plan) fails io.Error {
  claim if succeeds { io.printed() == sheets.printout(days, by_day, plan) }

  io.with_stdout(add => sheets.write(days, by_day, plan, add))
}

fn print_work(options: Options, book: Rulebook, stays: [Stay]) fails io.Error {
  period = options.period()
  by_day = day_list.gather(book.jobs, book.days_off, stays, period)
  days = day_list.listed_days(by_day)
  if options.attendants is some(list) {
    print_sheets(days, by_day, sheets.Plan {
      names: attendants.names(list),
      workload: book.workload,
      rushes: rush.find(stays, period),
    })
  } else {
    print_lists(days, by_day)
  }
}

fn run(options: Options) {
  // No list is printed unless both files were accepted.
  claim before io.with_stdout(_) { rulebook.parse returned _ and stay_file.parse returned _ }
  claim before print_sheets(_, _, _) { rulebook.Rulebook.check_times returned _ }
  claim never uses Stdout except [io.with_stdout]

  // If the rules file is refused, the run ends with its problems.
  claim every rulebook.parse(_) failed problems {
    fails failure and failure.exit_code == 1 and failure == rejection(options.rules, problems)
  }

  // Each reader gets the whole of its own file.
  claim before rulebook.parse(bytes) {
    any read(file) returned contents { identical(file, options.rules) and contents == bytes }
  }

  claim before stay_file.parse(bytes, _) {
    any read(file) returned contents { identical(file, options.stays) and contents == bytes }
  }

  // What's printed is the work that those files call for, on the days that were asked for.
  claim if succeeds {
    any rulebook.parse(_) returned book {
      any stay_file.parse(_, _) returned guests {
        by_day = day_list.gather(book.jobs, book.days_off, guests.stays, options.period())
        days = day_list.listed_days(by_day)
        if options.attendants is some(list) {
          any print_sheets(plan: plan) returned _ {
            plan.names == attendants.names(list)
              and identical(plan.workload, book.workload)
              and identical(plan.rushes, rush.find(guests.stays, options.period()))
              and io.printed() == sheets.printout(days, by_day, plan)
          }
        } else {
          io.printed() == day_list.printout(days, by_day)
        }
      }
    }
  }

  // No day after those is worked out, so a far-off checkout costs nothing.
  claim before work.conditions_on(_, _, _, day) {
    if options.period().last is some(last) { day <= last }
  }

  book = load_rules(options)
  warn(options.rules, warnings.about_rules(book))

  guests = load_stays(options, book)
  warn(options.stays, warnings.about_stays(guests, book, options.period()))

  print_work(options, book, guests.stays) catch e {
    fail Failure { exit_code: 3, message: "roomservice: the list is incomplete: {e}" }
  }
}

fn main() -> u8 {
  options = cli.read<Options>("roomservice", reject_repeats: true) catch e { return cli.report(e) }
  run(options) catch failure {
    io.print_error(failure.message)
    return failure.exit_code
  }

  0
}
