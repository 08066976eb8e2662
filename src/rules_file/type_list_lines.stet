// Reads the "types are" line. A file can have only one.
import ../source { Line, Problem, Words, is_reported }
import ./line_kind { types_opening }
import ./phrases { eat_separator }
import ./type_names { read_new_type_name }

// The types that the line allows, by name key.
pub data TypeList { names: Set<Text>, line_number: Int }

// Whether there's a list, and it's the one on this line.
pub spec fn is_in_force(line: Line, type_list: TypeList?) -> Bool {
  type_list is some(list)
    and list.line_number == line.number
    and read_line(line.text) returns names
    and identical(list.names, names)
}

pub fn read_all(lines: [Line]) -> (TypeList?, List<Problem>) {
  claim every line in lines { is_in_force(line, result.0) or is_reported(line, result.1) }
  claim every problem in result.1 { lines.has(problem.line) }

  first = lines.first() else return (none, [])
  repeated = "the types are already listed on line {first.number}"
  problems = lines[1..].map(line => Problem { line, message: repeated })
  names = read_line(first.text) catch mistake {
    return (none, problems + [Problem { line: first, message: mistake.message }])
  }

  (TypeList { names, line_number: first.number }, problems)
}

// Reads a line such as "types are standard rooms, suites and lofts".
fn read_line(text: Str) -> Set<Text> {
  var words = Words(text)
  words.need(types_opening)
  var names: List<Text> = [read_new_type_name(edit words)]
  while eat_separator(edit words) { names.push(read_new_type_name(edit words)) }
  words.need_end()
  Set.of(names)
}
