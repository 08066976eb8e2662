// Shares each day's list among the attendants, with a sheet for each.
import printf
import unicode
import ./day_list { ByDay, Item }
import ./effort { Efforts, Minutes }
import ./rush { Rushes }
import ./sharing
import ./stays { Day }

// All that the sheets need, apart from the lists.
pub data Plan { names: List<Text>, efforts: read Efforts, rushes: Rushes } where names.size > 0

// What a line of the list counts for.
type Cost = declined | included | takes(Minutes)

fn Cost.minutes(self) -> Size {
  if self is :takes(minutes) { minutes } else { 0 }
}

fn Cost.label(self) -> Text {
  if self is :included { "included" } else { "{@minutes()} min" }
}

// One room's lines on one day, with the cost of each.
type Visit { lines: [[Item]], costs: List<Cost>, is_rush: Bool } where costs.size == lines.size

fn Visit.minutes(self) -> Size { @costs.sum(cost => cost.minutes()) }

// All that's printed: the sheets of each of these days, with a blank line between them.
pub spec fn printout(days: [Day], by_day: ByDay, plan: Plan) -> [u8] {
  if days.is_empty() { return day_list.no_work.bytes }
  days.flat_map(day => section(day, day == days[0], by_day, plan).bytes)
}

pub fn write<E>(days: [Day], by_day: ByDay, plan: Plan, add: fn([u8]) fails E) {
  if days.is_empty() { return add(day_list.no_work) }
  for day in days { add(section(day, day == days[0], by_day, plan)) }
}

fn section(day: Day, is_first: Bool, by_day: ByDay, plan: Plan) -> Text {
  claim result == sheets_for(day, by_day[day], plan)
    or result == "\n{sheets_for(day, by_day[day], plan)}"

  sheets = sheets_for(day, by_day[day], plan)
  if is_first { sheets } else { "\n{sheets}" }
}

fn sheets_for(day: Day, items: [Item], plan: Plan) -> Text {
  // The lines are made from all of the day's items, as they are for its list.
  claim before day_list.lines(listed) { identical(listed, day_list.in_order(items)) }

  // Each attendant's sheet is printed, in the order of their names.
  claim any deal(_, _) returned shares { result == sheets_of(day, plan.names, shares) }

  ordered = day_list.in_order(items)
  lines = day_list.lines(ordered)
  rooms = by_room(lines)
  visits = rooms.map(room => visit(day, room, plan))
  sheets_of(day, plan.names, deal(visits, plan.names.size))
}

fn sheets_of(day: Day, names: [Text], shares: [List<Visit>]) -> Text {
  date = day_list.heading(day)
  List.filled_by(shares.size, at => sheet(date, names[at], shares[at])).join("\n")
}

fn by_room(lines: [[Item]]) -> List<[[Item]]> { lines.chunks_by(line => line[0].room().key) }

fn visit(day: Day, lines: [[Item]], plan: Plan) -> Visit {
  from lines

  is_rush = plan.rushes.has((day, lines[0][0].room().key))
  Visit { lines, costs: costs(lines, plan.efforts), is_rush }
}

// Returns the cost of each of one room's lines. A job that was declined includes nothing.
fn costs(lines: [[Item]], efforts: Efforts) -> List<Cost> {
  to_do = lines.filter(line => not day_list.is_declined(line)).map(line => line[0].job.id)
  included = efforts.included_by(to_do)
  lines.map(line => cost(line, included, efforts))
}

fn cost(line: [Item], included: Set<Size>, efforts: Efforts) -> Cost {
  if day_list.is_declined(line) { return :declined }
  job = line[0].job.id
  if included.has(job) { return :included }
  minutes = efforts.minutes(job, line[0].room().room_type)
  :takes(minutes else panic("a job has a time wherever its rules hold"))
}

// Returns each attendant's rooms, in the order of their sheet.
fn deal(rooms: [Visit], attendants: Size) -> List<List<Visit>> {
  cuts = sharing.share(rooms.map(room => room.minutes()), attendants)
  List.filled_by(attendants, at => rushes_first(rooms[cuts[at]..cuts[at + 1]]))
}

fn rushes_first(run: [Visit]) -> List<Visit> {
  run.filter(room => room.is_rush) + run.filter(room => not room.is_rush)
}

fn sheet(date: Str, name: Str, rooms: [Visit]) -> Text {
  total = rooms.sum(room => room.minutes())
  lines = unicode.format_table(rooms.flat_map(room => room.rows()), [])
  "{date}: {printf.replace_control_chars(name)}, {total} min\n{lines}"
}

fn Visit.rows(self) -> List<List<Text>> {
  List.filled_by(@lines.size, at => row(@lines[at], @costs[at], @is_rush))
}

fn row(line: [Item], cost: Cost, is_rush: Bool) -> List<Text> {
  var cells = day_list.row(line)
  if is_rush { cells[0].add(" RUSH") }
  cells.insert(2, cost.label())
  cells
}
