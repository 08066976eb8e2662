// Reads the names of room types, where they're given and where they're used.
import ../jobs { RoomType }
import ../source { Mistake, Words }
import ./phrases { eat_separator, is_at_name_end, missing_colon, read_interval, read_word }

pub type RoomTypes = Map<Text, RoomType>  // by name key

fn read_type_name(edit words: Words) -> Text {
  var name = read_word(edit words, "a type of room")
  while not is_at_name_end(words) { name.add(" {read_word(edit words, "a type of room")}") }
  source.name_key(name.trim_suffix("."))
}

// Reads a name that's being given to a type.
pub fn read_new_type_name(edit words: Words) -> Text {
  name = read_type_name(edit words)
  if name.has('#') {
    fail Mistake { message: "a comment has to be on a line of its own" }
  }

  if ends_as_a_rule(name) { fail missing_colon() }
  name
}

// "Room carpets are vacuumed daily" is meant as a rule, though it has the shape of a rooms line.
fn ends_as_a_rule(type_name: Str) -> Bool {
  var words = Words(type_name)
  loop {
    if words.eat("at checkout") or eat_interval(edit words) {
      if words.peek() is none or words.next_is("in") { return true }
    } else if not words.skip() {
      return false
    }
  }
}

fn eat_interval(edit words: Words) -> Bool {
  var ahead = copy words
  _ = read_interval(edit ahead) catch _ { return false }
  words = ahead
  true
}

pub fn read_room_types(edit words: Words, room_types: RoomTypes) -> List<RoomType> {
  var found = List<RoomType>()
  loop {
    name = read_type_name(edit words)
    found.push(room_types.get(name) else fail unknown_room_type(name, room_types))
    if not eat_separator(edit words) or words.next_is("except") { return found }
  }
}

fn unknown_room_type(name: Str, room_types: RoomTypes) -> Mistake {
  known = room_types.keys().join(", ")
  hint = if known.is_empty() { "" } else { " (the types are: {known})" }
  Mistake { message: "no rooms are declared as \"{name}\"{hint}" }
}
