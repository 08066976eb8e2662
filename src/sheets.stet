// Shares each day's list among the attendants, with a sheet for each.
import printf
import unicode
import ./day_list { ByDay, Cells, Item, Row }
import ./jobs { JobId }
import ./rooms { RoomKey }
import ./rush { Rushes }
import ./sharing
import ./sorted_runs
import ./stays { Day }
import ./workload { Workload, Minutes }

// All that the sheets need, apart from the lists.
pub data Plan { names: List<Text>, workload: read Workload, rushes: Rushes } where names.size > 0

// What a row of the list counts for.
type Cost = declined | included | takes(Minutes)

fn Cost.minutes(self) -> Size {
  if self is :takes(minutes) { minutes } else { 0 }
}

fn Cost.label(self) -> Text {
  if self is :included { "included" } else { "{@minutes()} min" }
}

// One room's rows on one day.
type RoomRows = [Row]

// A room's rows, with the cost of each.
type Visit { rows: RoomRows, costs: List<Cost>, minutes: Size, is_rush: Bool }
  where costs.size == rows.size
  claim @minutes == @costs.sum(cost => cost.minutes())

pub fn sheets_for(day: Day, items: [Item], plan: Plan) -> Text {
  // The rows are made from all of the day's items, as they are for its list.
  claim before day_list.rows_of(listed) { identical(listed, day_list.in_order(items)) }

  // What's dealt is those rows and no others, with each room's in one piece.
  claim before deal(dealt, attendants) {
    attendants == plan.names.size and any day_list.rows_of(_) returned listed {
      identical(dealt.flat_map(room => room.rows), listed)
        and are_whole_rooms(dealt.map(room => room.rows))
    }
  }

  // Each attendant's sheet is printed, in the order of their names.
  claim any deal(_, _) returned shares { result == sheets_of(day, plan.names, shares) }

  ordered = day_list.in_order(items)
  rows = day_list.rows_of(ordered)
  rooms = by_room(rows)
  visits = rooms.map(room => visit(day, room, plan))
  proof flat_map_same(visits, room => room.rows, rooms, room => room)
  sheets_of(day, plan.names, deal(visits, plan.names.size))
}

fn sheets_of(day: Day, names: [Text], shares: [List<Visit>]) -> Text {
  date = day_list.heading(day)
  List.filled_by(shares.size, at => sheet(date, names[at], shares[at])).join("\n")
}

spec fn room_of(row: Row) -> RoomKey { row.room().key }

// Whether each of these has rows for just one room, and no other has any for that room.
spec fn are_whole_rooms(rooms: [RoomRows]) -> Bool {
  (every room in rooms {
    room.size > 0 and every row in room { room_of(row) == room_of(room[0]) }
  })
    and every later in 0..rooms.size {
      every earlier in 0..later { room_of(rooms[earlier][0]) < room_of(rooms[later][0]) }
    }
}

fn by_room(rows: [Row]) -> List<RoomRows> {
  proved require day_list.are_in_room_order(rows)
  claim identical(result.flat_map(room => room), rows) and are_whole_rooms(result)

  proof sorted_runs.are_in_order(rows, row => row.room().key)
  rows.chunks_by(row => row.room().key)
}

fn visit(day: Day, rows: RoomRows, plan: Plan) -> Visit {
  from rows
  claim identical(result.rows, rows)

  is_rush = plan.rushes.has((day, rows[0].room().key))
  costs = costs_of(rows, plan.workload)
  Visit { rows, costs, minutes: costs.sum(cost => cost.minutes()), is_rush }
}

// Returns the cost of each of one room's rows. A job that was declined includes nothing.
fn costs_of(rows: RoomRows, workload: Workload) -> List<Cost> {
  to_do = rows.filter(row => not row.is_declined()).map(row => row.job().id)
  included = workload.included_by(to_do)
  rows.map(row => cost_of(row, included, workload))
}

fn cost_of(row: Row, included: Set<JobId>, workload: Workload) -> Cost {
  if row.is_declined() { return :declined }
  job = row.job().id
  if included.has(job) { return :included }
  minutes = workload.minutes(job, row.room().room_type)
  :takes(minutes else panic("a job has a time wherever its rules hold"))
}

// Returns each attendant's rooms, in the order of their sheet.
fn deal(rooms: [Visit], attendants: Size) -> List<List<Visit>> {
  // Every room is on exactly one sheet.
  claim result.size == attendants and is_permutation(result.flat_map(share => share), rooms)

  // The sheets have runs of the rooms, and no other runs give the busiest attendant fewer minutes.
  claim any sharing.share(_, _) returned cuts {
    sharing.are_cuts(cuts, rooms.size, attendants)
      and sharing.are_best(cuts, rooms.map(room => room.minutes))
      and every at, share in result { is_permutation(share, rooms[cuts[at]..cuts[at + 1]]) }
  }

  cuts = sharing.share(rooms.map(room => room.minutes), attendants)
  var shares = List<List<Visit>>()
  for at in 0..attendants {
    invariant shares.size == at
      and is_permutation(shares.flat_map(share => share), rooms[..cuts[at]])

    shares.push(rushes_first(rooms[cuts[at]..cuts[at + 1]]))
  }

  shares
}

fn rushes_first(run: [Visit]) -> List<Visit> {
  claim is_permutation(result, run)

  run.filter(room => room.is_rush) + run.filter(room => not room.is_rush)
}

fn sheet(date: Str, name: Str, rooms: [Visit]) -> Text {
  total = rooms.sum(room => room.minutes)
  body = unicode.format_table(rooms.flat_map(room => room.table_rows()), [])
  "{date}: {printf.replace_control_chars(name)}, {total} min\n{body}"
}

fn Visit.table_rows(self) -> List<List<Text>> {
  List.filled_by(@rows.size, at => columns(@rows[at], @costs[at], @is_rush))
}

fn columns(row: Row, cost: Cost, is_rush: Bool) -> List<Text> {
  Cells { room, job, reasons } = day_list.cells(row)
  [if is_rush { "{room} RUSH" } else { room }, job, cost.label(), reasons]
}
