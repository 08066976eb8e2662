// Reads the rules file. README.md has its grammar.
import ./days_off { DaysOff }
import ./jobs { Interval, Job, JobId, JobIds, Repeat, RoomType, Rule, Scope }
import ./rooms { Declaration, Directory, Range, Room }
import ./rules_file/days_off_lines
import ./rules_file/line_kind { LinesByKind, kind_of, reserved_openings, types_opening }
import ./rules_file/phrases {
  eat_separator, is_at_every_first, missing_colon, read_interval, read_word, words_of,
}
import ./rules_file/type_names { RoomTypes, read_new_type_name, read_room_types }
import ./rules_file/workload_lines
import ./source { Line, Mistake, Problem, Problems, Words, is_reported }
import ./workload { Workload }

// What the file's "types are" line allows, by name key.
data TypeList { names: Set<Text>, line_number: Int }

// A type that has rooms, with the first line that gives it any.
pub data DeclaredType { id: RoomType, name: Text, line: Line }

type Hotel {
  type_list: TypeList?,
  room_types: RoomTypes = Map(),
  declared_types: List<DeclaredType> = [],
  directory: Directory = Directory(),
}
  // Every room has one of the named types, and with a list, every such name is on it.
  claim every known: Declaration {
    if @directory.has(known) {
      any _, room_type in @room_types { room_type == known.room_type }
    }
  }
  claim if @type_list is some(list) {
    every name, _ in @room_types { list.names.has(name) }
  }

// Where a rule holds, and the line that says so.
data RuleLine { job: JobId, scope: Scope, line: Line }

pub type Rulebook {
  pub readonly jobs: List<Job> = [],  // in the order of their first rules
  job_ids: JobIds = Map(),
  rule_lines: List<RuleLine> = [],
  hotel: Hotel,
  pub readonly workload: Workload = Workload(),
  pub readonly days_off: DaysOff = DaysOff(),
}
  // Each job has its own id and its own name, so the lists can't have one job under two ids.
  claim every at, job in @jobs {
    job.id == at and @job_ids.get(source.name_key(job.name)) == at
  }
  claim every key, id in @job_ids { id < @jobs.size and source.name_key(@jobs[id].name) == key }

// In the stay file, this stands for all the repeating jobs.
pub const every_job = "everything"

spec fn Hotel.has_type_list(self, line: Line) -> Bool {
  @type_list is some(list) and list.comes_from(line)
}

// Whether the hotel has all the rooms that this line declares, with their type.
spec fn Hotel.follows(self, line: Line) -> Bool {
  read_rooms(line.text) returns rooms and @has_rooms(rooms, line.number)
}

spec fn TypeList.comes_from(self, line: Line) -> Bool {
  @line_number == line.number
    and read_type_list(line.text) returns names
    and identical(@names, names)
}

spec fn Hotel.has_rooms(self, rooms: RoomsLine, line_number: Int) -> Bool {
  @room_types.get(rooms.type_name) is some(room_type) and every range in rooms.ranges {
    @directory.has(Declaration { rooms: range, room_type, line_number })
  }
}

// Whether this line's rule is among those of the job that it names.
spec fn Rulebook.follows(self, line: Line) -> Bool {
  read_named_rule(line.text, @hotel.room_types) returns named and @has_rule(named)
}

spec fn Rulebook.has_rule(self, named: NamedRule) -> Bool {
  @job_ids.get(source.name_key(named.name)) is some(id)
    and @jobs.get(id) is some(job)
    and job.rules.has(named.rule)
}

// Whether each of a job's rules was read from one of these lines, which names that job.
spec fn Rulebook.comes_from(self, lines: [Line]) -> Bool {
  every job in @jobs {
    every rule in job.rules {
      any line in lines {
        read_named_rule(line.text, @hotel.room_types) returns named
          and named.rule == rule
          and source.name_key(named.name) == source.name_key(job.name)
      }
    }
  }
}

// Whether each of its rules is this new one, or was the same job's before.
spec fn Rulebook.adds_only(self, named: NamedRule, before: Rulebook) -> Bool {
  every at, job in @jobs {
    every rule in job.rules {
      (rule == named.rule and source.name_key(job.name) == source.name_key(named.name))
        or (before.jobs.get(at) is some(was) and was.name == job.name and was.rules.has(rule))
    }
  }
}

// Fails with every line that can't be understood.
pub fn parse(bytes: [u8]) -> Rulebook {
  // If the file is accepted, then every line was understood and is in force.
  claim if succeeds {
    source.lines(bytes) returns lines and every line in lines {
      match kind_of(line) {
        :type_list => result.hotel.has_type_list(line)
        :rooms => result.hotel.follows(line)
        :rule => result.follows(line)
        :workload =>
          workload_lines.is_in_force(line, result.workload, result.job_ids, result.hotel.room_types)
        :days_off => days_off_lines.is_in_force(line, result.days_off)
        :unknown => false
      }
    }
  }

  // No other rule is, and no other day is off.
  claim if succeeds {
    source.lines(bytes) returns lines
      and result.comes_from(LinesByKind(lines).get(:rule))
      and days_off_lines.account_for(LinesByKind(lines).get(:days_off), result.days_off)
  }

  // If the file is refused, then the rules that are reported are just those that can't be
  // understood. No bad line of types, rooms or days off is passed over, nor any of no known kind.
  claim if fails Problems { found }
      and source.lines(bytes) returns lines
      and read_hotel(LinesByKind(lines)) returns (hotel, _) {
    found.size > 0
      and (every problem in found { lines.has(problem.line) })
      and every line in lines {
        reported = is_reported(line, found)
        match kind_of(line) {
          :type_list => reported or hotel.has_type_list(line)
          :rooms => reported or hotel.follows(line)
          :rule => reported == (read_named_rule(line.text, hotel.room_types) fails)
          :workload => true
          :days_off => if days_off_lines.read_line(line.text) fails { reported }
          :unknown => reported
        }
      }
  }

  // The kinds are read in this order so that a line can name a type or a job that's below it.
  by_kind = LinesByKind(source.lines(bytes))
  (hotel, hotel_problems) = read_hotel(by_kind)
  var book = Rulebook { hotel }
  rule_problems = book.add_rules(by_kind.get(:rule))
  (workload, workload_problems) =
    workload_lines.read_all(by_kind.get(:workload), book.job_ids, book.hotel.room_types)
  book.workload = workload
  (days_off, day_problems) = days_off_lines.read_all(by_kind.get(:days_off))
  book.days_off = days_off
  unknown = by_kind.get(:unknown).map(line => Problem { line, message: missing_colon().message })

  source.fail_if_any(hotel_problems + rule_problems + workload_problems + day_problems + unknown)
  book
}

fn read_hotel(by_kind: LinesByKind) -> (Hotel, List<Problem>) {
  claim every line in by_kind.get(:type_list) {
    result.0.has_type_list(line) or is_reported(line, result.1)
  }

  claim every line in by_kind.get(:rooms) { result.0.follows(line) or is_reported(line, result.1) }
  claim every problem in result.1 {
    by_kind.get(:type_list).has(problem.line) or by_kind.get(:rooms).has(problem.line)
  }

  // The list is read first, since it holds for the rooms above it too.
  (type_list, list_problems) = find_type_list(by_kind.get(:type_list))
  (hotel, room_problems) = read_all_rooms(by_kind.get(:rooms), type_list)
  (hotel, list_problems + room_problems)
}

fn read_all_rooms(lines: [Line], take type_list: TypeList?) -> (Hotel, List<Problem>) {
  claim identical(result.0.type_list, old type_list)
  claim every line in lines { result.0.follows(line) or is_reported(line, result.1) }
  claim every problem in result.1 { lines.has(problem.line) }

  var hotel = Hotel { type_list }, problems = List<Problem>()
  for line in lines {
    hotel.add_rooms(read_rooms(line.text), line) catch mistake {
      problems.push(Problem { line, message: mistake.message })
    }
  }

  (hotel, problems)
}

fn find_type_list(lines: [Line]) -> (TypeList?, List<Problem>) {
  claim every line in lines {
    (result.0 is some(list) and list.comes_from(line)) or is_reported(line, result.1)
  }

  claim every problem in result.1 { lines.has(problem.line) }

  first = lines.first() else return (none, [])
  repeated = "the types are already listed on line {first.number}"
  problems = lines[1..].map(line => Problem { line, message: repeated })
  names = read_type_list(first.text) catch mistake {
    return (none, problems + [Problem { line: first, message: mistake.message }])
  }

  (TypeList { names, line_number: first.number }, problems)
}

fn Rulebook.add_rules(edit self, lines: [Line]) -> List<Problem> {
  claim identical(@hotel, old @hotel)
  claim if (old self).comes_from(lines) { @comes_from(lines) }
  claim every line in lines { @follows(line) or is_reported(line, result) }

  claim every line in lines {
    if read_named_rule(line.text, @hotel.room_types) fails { is_reported(line, result) }
  }

  claim every problem in result {
    lines.has(problem.line) and read_named_rule(problem.line.text, @hotel.room_types) fails
  }

  var problems = List<Problem>()
  for done, line in lines {
    invariant if (old self).comes_from(lines) { @comes_from(lines) }
    invariant every earlier in lines[..done] { @follows(earlier) or is_reported(earlier, problems) }

    named = read_named_rule(line.text, @hotel.room_types) catch mistake {
      problems.push(Problem { line, message: mistake.message })
      continue
    }

    // These steps keep the proof of the invariant quick.
    spec before = self
    @add_rule(named, line)
    prove @follows(line)

    prove every earlier in lines[..done] {
      if before.follows(earlier) { @follows(earlier) }
    }
  }

  problems
}

pub fn Rulebook.find_room(self, name: Str) -> Room? {
  // If the file lists its types, no room has a type outside that list.
  claim if result is some(room) and @hotel.type_list is some(list) {
    any listed in list.names { @hotel.room_types.get(listed) == room.room_type }
  }

  @hotel.directory.find(name)
}

pub fn Rulebook.find_job(self, name: Str) -> read Job? {
  @jobs[try @job_ids.get(source.name_key(name))]
}

// Returns the types whose names were taken on trust, which is all of them if the file has no list.
pub fn Rulebook.unchecked_types(self) -> [DeclaredType] {
  if @hotel.type_list is none { @hotel.declared_types } else { [] }
}

// Fails with every rule that covers a room where its job has no time.
pub fn Rulebook.check_times(self) {
  var problems = List<Problem>()
  for rule in @rule_lines {
    untimed = @hotel.declared_types.filter(declared => {
      rule.scope.covers(declared.id) and @workload.minutes(rule.job, declared.id) is none
    })

    if untimed.is_empty() { continue }
    types = untimed.map(declared => "{declared.name}").join(", ")
    message = "--attendants needs a time for \"{@jobs[rule.job].name}\" in {types}"
    problems.push(Problem { line: rule.line, message })
  }

  source.fail_if_any(problems)
}

// Reads a line such as "types are standard rooms, suites and lofts".
fn read_type_list(text: Str) -> Set<Text> {
  var words = Words(text)
  words.need(types_opening)
  var names: List<Text> = [read_new_type_name(edit words)]
  while eat_separator(edit words) { names.push(read_new_type_name(edit words)) }
  words.need_end()
  Set.of(names)
}

data RoomsLine { ranges: List<Range>, type_name: Text }

// Reads a line such as "rooms 101 to 110, 12A are standard rooms".
fn read_rooms(text: Str) -> RoomsLine {
  var words = Words(text)
  _ = words.skip()  // This is "rooms" or "room", which gave the line its kind.
  var ranges: List<Range> = [read_range(edit words)]
  while eat_separator(edit words) { ranges.push(read_range(edit words)) }
  words.need("are")
  type_name = read_new_type_name(edit words)
  words.need_end()
  RoomsLine { ranges, type_name }
}

fn Hotel.add_rooms(edit self, rooms: RoomsLine, line: Line) {
  claim if succeeds { @has_rooms(rooms, line.number) }
  claim identical(@type_list, old @type_list)
  claim every name, room_type in old @room_types { @room_types.get(name) == room_type }
  claim every known: Declaration {
    if (old @directory).has(known) { @directory.has(known) }
  }

  name = rooms.type_name
  if @type_list is some(list) and not list.names.has(name) {
    fail Mistake { message: "\"{name}\" isn't among the types on line {list.line_number}" }
  }

  next_type = @room_types.size
  room_type = @room_types.get_or_insert(name, next_type)
  if room_type == next_type {
    @declared_types.push(DeclaredType { id: room_type, name, line })
  }

  for range in rooms.ranges {
    @directory.add(Declaration {
      rooms: range,
      room_type,
      line_number: line.number,
    }) catch earlier {
      fail Mistake { message: "a room here is already declared on line {earlier.line_number}" }
    }
  }
}

fn read_range(edit words: Words) -> Range {
  first = read_word(edit words, "a room")
  last = if words.eat("to") { read_word(edit words, "a room") } else { first }
  Range.between(first, last) else fail Mistake { message: "can't count up from {first} to {last}" }
}

data NamedRule { name: Text, rule: Rule }

// Reads a rule such as "Replace towels: daily in suites".
fn read_named_rule(text: Str, room_types: RoomTypes) -> NamedRule {
  (name, some(rest)) = text.cut(':') else panic("a rule has a colon")
  key = source.name_key(name)
  if key.is_empty() { fail Mistake { message: "expected a job before the colon" } }
  if key == every_job {
    fail Mistake { message: "a job can't be called \"{every_job}\"" }
  }

  var name_words = Words(name)
  for opening in reserved_openings {
    if name_words.eat(opening) {
      fail Mistake {
        message: "a job's name can't begin with \"{opening}\"; is a line break missing?",
      }
    }
  }

  var words = words_of(rest)
  rule = read_rule(edit words, room_types)
  words.need_end()
  NamedRule { name: source.single_spaced(name), rule }
}

fn Rulebook.add_rule(edit self, named: NamedRule, line: Line) {
  claim identical(@hotel, old @hotel)
  claim @has_rule(named)
  claim @adds_only(named, old self)
  claim every other: NamedRule {
    if (old self).has_rule(other) { @has_rule(other) }
  }

  next_id = @jobs.size
  id = @job_ids.get_or_insert(source.name_key(named.name), next_id)
  if id == next_id { @jobs.push(Job { id, name: named.name, rules: [] }) }
  @jobs[id].rules.push(named.rule)
  @rule_lines.push(RuleLine { job: id, scope: named.rule.scope, line })
}

fn read_rule(edit words: Words, room_types: RoomTypes) -> Rule {
  if words.eat("at checkout") {
    return Rule { timing: :at_checkout, scope: read_scope(edit words, room_types) }
  }

  // This isn't part of read_interval, since ends_as_a_rule has to recognize such a rule too.
  is_first = is_at_every_first(words)
  nights = read_interval(edit words)
  if is_first {
    fail Mistake {
      message: `a job can't be due on just the first night; for every night, write "daily"`,
    }
  }

  scope = read_scope(edit words, room_types)
  skips_checkout = words.eat(", except at checkout") or words.eat("except at checkout")
  Rule { timing: :repeating(Repeat { nights, skips_checkout }), scope }
}

fn read_scope(edit words: Words, room_types: RoomTypes) -> Scope {
  if words.eat("in") { return :only(read_room_types(edit words, room_types)) }
  if words.eat(", except in") or words.eat("except in") {
    return :except(read_room_types(edit words, room_types))
  }

  :everywhere
}
