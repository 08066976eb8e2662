// roomservice RULES STAYS [--on DATE] [--from DATE] [--to DATE] [--attendants NAMES]
//
// Reads a hotel's housekeeping rules and its guests' stays, and lists each day's work.
import cli
import io
import time
import ./attendants
import ./day_list
import ./period { Period }
import ./report { Layout }
import ./rulebook { Rulebook }
import ./rush
import ./sheets
import ./source { Problems }
import ./stay_file { StayFile }
import ./stays { Day, Stay }
import ./warnings { Warning }
import ./work

type Names = Text
  where not attendants.has_empty_name(it), "has an empty name",
    not attendants.has_repeated_name(it), "has the same name twice"

// Lists the housekeeping work that's due in each room on each day.
data Options {
  rules: cli.File,     // the hotel's rooms, and rules such as "Change sheets: every third night"
  stays: cli.File,     // the guests' stays, room moves and declined jobs
  on: time.Date?,      // list only this day, such as 2027-01-31
  first: time.Date?,   // the first day to list
  last: time.Date?,    // the last day to list
  attendants: Names?,  // print a sheet for each of these, as in "Ana, Bo, Cy"
}
  where on is none or (first is none and last is none), "--on can't be used with --from or --to",
    not (first is some(a) and last is some(b) and a > b), "--from is after --to"

Options is cli.Cli {
  rules as "RULES",
  stays as "STAYS",
  on as "--on DATE",
  first as "--from DATE",
  last as "--to DATE",
  attendants as "--attendants NAMES"
}

fn Options.period(self) -> Period {
  claim every day: Int {
    result.includes(day)
      == ((if @on is some(date) { day == date.day_number() })
        and (if @first is some(date) { day >= date.day_number() })
        and (if @last is some(date) { day <= date.day_number() }))
  }

  Period { first: (@on else @first)?.day_number(), last: (@on else @last)?.day_number() }
}

data Failure { exit_code: u8, message: Text }

fn read(file: cli.File) -> List<u8> {
  io.read(file.path()) catch e { fail Failure { exit_code: 2, message: "roomservice: {e}" } }
}

fn rejection(file: cli.File, problems: Problems) -> Failure {
  described = problems.found.map(problem => problem.describe(file.text()))
  Failure { exit_code: 1, message: described.join("\n") }
}

fn warn(file: cli.File, found: [Warning]) {
  for warning in found { io.print_error(warning.describe(file.text())) }
}

fn load_rules(options: Options) -> Rulebook {
  bytes = read(options.rules)
  book = rulebook.parse(bytes) catch e { fail rejection(options.rules, e) }
  if options.attendants is not none {
    book.check_times() catch e { fail rejection(options.rules, e) }
  }

  book
}

fn load_stays(options: Options, book: Rulebook) -> StayFile {
  bytes = read(options.stays)
  stay_file.parse(bytes, book) catch e { fail rejection(options.stays, e) }
}

fn layout_for(options: Options, book: Rulebook, stays: [Stay]) -> Layout {
  from book

  list = options.attendants else return :lists
  :sheets(sheets.Plan {
    names: attendants.names(list),
    workload: book.workload,
    rushes: rush.find(stays, options.period()),
  })
}

fn print_report(days: [Day], by_day: day_list.ByDay, layout: Layout) fails io.Error {
  claim if succeeds { io.printed() == report.printout(days, by_day, layout) }

  io.with_stdout(add => report.write(days, by_day, layout, add))
}

fn run(options: Options) {
  // No list is printed unless both files were accepted.
  claim before io.with_stdout(_) { rulebook.parse returned _ and stay_file.parse returned _ }
  claim never uses Stdout except [io.with_stdout]
  claim before print_report(_, _, layout) {
    layout is :lists or rulebook.Rulebook.check_times returned _
  }

  // If the rules file is refused, the run ends with its problems.
  claim every rulebook.parse(_) failed problems {
    fails failure and failure.exit_code == 1 and failure == rejection(options.rules, problems)
  }

  // Each reader gets the whole of its own file.
  claim before rulebook.parse(bytes) {
    any read(file) returned contents { identical(file, options.rules) and contents == bytes }
  }

  claim before stay_file.parse(bytes, _) {
    any read(file) returned contents { identical(file, options.stays) and contents == bytes }
  }

  // What's printed is the work that those files call for, on the days that were asked for.
  claim if succeeds {
    any rulebook.parse(_) returned book {
      any stay_file.parse(_, _) returned guests {
        by_day = day_list.gather(book.jobs.all, book.days_off, guests.stays, options.period())
        days = day_list.listed_days(by_day)
        any print_report(layout: layout) returned _ {
          io.printed() == report.printout(days, by_day, layout)
            and if options.attendants is some(list) {
              layout is :sheets(plan)
                and plan.names == attendants.names(list)
                and identical(plan.workload, book.workload)
                and identical(plan.rushes, rush.find(guests.stays, options.period()))
            } else {
              layout is :lists
            }
        }
      }
    }
  }

  // No day after those is worked out, so a far-off checkout costs nothing.
  claim before work.conditions_on(_, _, _, day) {
    if options.period().last is some(last) { day <= last }
  }

  book = load_rules(options)
  warn(options.rules, warnings.about_rules(book))

  guests = load_stays(options, book)
  warn(options.stays, warnings.about_stays(guests, book, options.period()))

  by_day = day_list.gather(book.jobs.all, book.days_off, guests.stays, options.period())
  layout = layout_for(options, book, guests.stays)
  print_report(day_list.listed_days(by_day), by_day, layout) catch e {
    fail Failure { exit_code: 3, message: "roomservice: the list is incomplete: {e}" }
  }
}

fn main() -> u8 {
  options = cli.read<Options>("roomservice", reject_repeats: true) catch e { return cli.report(e) }
  run(options) catch failure {
    io.print_error(failure.message)
    return failure.exit_code
  }

  0
}
