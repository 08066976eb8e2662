// Reads the "rooms" lines, which give the hotel its rooms and their types.
import ../jobs { RoomType }
import ../rooms { Declaration, Directory, Range, Room }
import ../source { Line, Mistake, Problem, Words, is_reported }
import ./phrases { eat_separator, read_word }
import ./type_list_lines { TypeList }
import ./type_names { RoomTypes, read_new_type_name }

// A type that has rooms, with the first line that gives it any.
pub data DeclaredType { id: RoomType, name: Text, line: Line }

pub type Hotel {
  pub readonly type_list: TypeList?,
  pub readonly room_types: RoomTypes = Map(),
  pub readonly declared_types: List<DeclaredType> = [],
  directory: Directory = Directory(),
}
  // Every room has one of the named types, and with a list, every such name is on it.
  claim every known: Declaration {
    if @directory.has(known) {
      any _, room_type in @room_types { room_type == known.room_type }
    }
  }
  claim if @type_list is some(list) {
    every name, _ in @room_types { list.names.has(name) }
  }

pub fn Hotel.find_room(self, name: Str) -> Room? {
  // If the file lists its types, no room has a type outside that list.
  claim if result is some(room) and @type_list is some(list) {
    any listed in list.names { @room_types.get(listed) == room.room_type }
  }

  @directory.find(name)
}

// Returns the types whose names were taken on trust, which is all of them if the file has no list.
pub fn Hotel.unchecked_types(self) -> [DeclaredType] {
  if @type_list is none { @declared_types } else { [] }
}

// What one line says.
data RoomsLine { ranges: List<Range>, type_name: Text }

// Whether the hotel has all the rooms that this line declares, with their type.
pub spec fn is_in_force(line: Line, hotel: Hotel) -> Bool {
  read_line(line.text) returns rooms and hotel.has_rooms(rooms, line.number)
}

spec fn Hotel.has_rooms(self, rooms: RoomsLine, line_number: Int) -> Bool {
  @room_types.get(rooms.type_name) is some(room_type) and every range in rooms.ranges {
    @directory.has(Declaration { rooms: range, room_type, line_number })
  }
}

pub fn read_all(lines: [Line], take type_list: TypeList?) -> (Hotel, List<Problem>) {
  claim identical(result.0.type_list, old type_list)
  claim every line in lines { is_in_force(line, result.0) or is_reported(line, result.1) }
  claim every problem in result.1 { lines.has(problem.line) }

  var hotel = Hotel { type_list }, problems = List<Problem>()
  for line in lines {
    hotel.add_rooms(read_line(line.text), line) catch mistake {
      problems.push(Problem { line, message: mistake.message })
    }
  }

  (hotel, problems)
}

// Reads a line such as "rooms 101 to 110, 12A are standard rooms".
fn read_line(text: Str) -> RoomsLine {
  var words = Words(text)
  _ = words.skip()  // This is "rooms" or "room", which gave the line its kind.
  var ranges: List<Range> = [read_range(edit words)]
  while eat_separator(edit words) { ranges.push(read_range(edit words)) }
  words.need("are")
  type_name = read_new_type_name(edit words)
  words.need_end()
  RoomsLine { ranges, type_name }
}

fn read_range(edit words: Words) -> Range {
  first = read_word(edit words, "a room")
  last = if words.eat("to") { read_word(edit words, "a room") } else { first }
  Range.between(first, last) else fail Mistake { message: "can't count up from {first} to {last}" }
}

fn Hotel.add_rooms(edit self, rooms: RoomsLine, line: Line) {
  claim if succeeds { @has_rooms(rooms, line.number) }
  claim identical(@type_list, old @type_list)
  claim every name, room_type in old @room_types { @room_types.get(name) == room_type }
  claim every known: Declaration {
    if (old @directory).has(known) { @directory.has(known) }
  }

  name = rooms.type_name
  if @type_list is some(list) and not list.names.has(name) {
    fail Mistake { message: "\"{name}\" isn't among the types on line {list.line_number}" }
  }

  next_type = @room_types.size
  room_type = @room_types.get_or_insert(name, next_type)
  if room_type == next_type {
    @declared_types.push(DeclaredType { id: room_type, name, line })
  }

  for range in rooms.ranges {
    @directory.add(Declaration {
      rooms: range,
      room_type,
      line_number: line.number,
    }) catch earlier {
      fail Mistake { message: "a room here is already declared on line {earlier.line_number}" }
    }
  }
}
