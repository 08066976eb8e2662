// Tells what kind each line of the rules file is, so that a reader is given only its own lines.
import ../source { Line, Words }
import ./phrases { words_of }

// A `:rule` says when a job is due, and a `:workload` line says what it takes or includes.
pub type LineKind = type_list | rooms | rule | workload | days_off | unknown

pub const types_opening = "types are"
pub const days_off_opening = "days off are"

// No job's name begins with these, or a rule that's joined onto such a line would swallow it.
pub const reserved_openings: List<Text> = [days_off_opening, types_opening]

pub fn kind_of(line: Line) -> LineKind {
  if line.text.cut(':').1 is some(after_colon) {
    rest = words_of(after_colon)
    return if rest.next_is("takes") or rest.next_is("includes") { :workload } else { :rule }
  }

  var words = Words(line.text)
  if words.eat(types_opening) { return :type_list }
  if words.eat(days_off_opening) { return :days_off }
  if words.eat("rooms") or words.eat("room") { return :rooms }
  :unknown
}

pub type LinesByKind { groups: Map<LineKind, List<Line>> }

pub fn LinesByKind.new(lines: [Line]) -> LinesByKind {
  // Each line is under its own kind, and nothing else is.
  claim every line in lines { result.get(kind_of(line)).has(line) }
  claim every kind: LineKind {
    every line in result.get(kind) { lines.has(line) and kind_of(line) == kind }
  }

  LinesByKind { groups: lines.group_by(line => kind_of(line)) }
}

// Returns the lines of this kind, in the file's order.
pub fn LinesByKind.get(self, kind: LineKind) -> [Line] {
  if @groups.get(kind) is some(lines) { lines } else { [] }
}
