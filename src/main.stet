// roomservice RULES STAYS
//
// Reads a hotel's housekeeping rules and its guests' stays, and lists each day's work.
import cli
import io
import ./day_list
import ./rulebook
import ./source { Problems }
import ./stay_file

// Lists the housekeeping work that's due in each room on each day.
data Options {
  rules: cli.File,  // the hotel's rooms, and rules such as "Change sheets: every third night"
  stays: cli.File,  // the guests' stays, room moves and declined jobs
}

Options is cli.Cli { rules as "RULES", stays as "STAYS" }

data Failure { exit_code: u8, message: Text }

fn read(file: cli.File) -> List<u8> {
  io.read(file.path()) catch e { fail Failure { exit_code: 2, message: "roomservice: {e}" } }
}

fn rejection(file: cli.File, problems: Problems) -> Failure {
  described = problems.found.map(problem => problem.describe(file.text()))
  Failure { exit_code: 1, message: described.join("\n") }
}

fn run(options: Options) {
  // No list is printed unless both files were accepted.
  claim before io.with_stdout(_) { rulebook.parse returned _ and stay_file.parse returned _ }
  claim never uses Stdout except [io.with_stdout]

  rules_bytes = read(options.rules)
  book = rulebook.parse(rules_bytes) catch e { fail rejection(options.rules, e) }
  stays_bytes = read(options.stays)
  stays = stay_file.parse(stays_bytes, book) catch e { fail rejection(options.stays, e) }

  io.with_stdout(add => day_list.write(book.jobs, stays, add)) catch e {
    fail Failure { exit_code: 3, message: "roomservice: the list is incomplete: {e}" }
  }
}

fn main() -> u8 {
  options = cli.read<Options>("roomservice") catch e { return cli.report(e) }
  run(options) catch failure {
    io.print_error(failure.message)
    return failure.exit_code
  }

  0
}
