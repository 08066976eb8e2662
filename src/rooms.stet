// The hotel's rooms, and the type of each.
import unicode
import ./jobs { RoomType }
import ./source

// What identifies a room and orders it: its name, cut around the first number in it. So 12a and
// 012A are one room, which comes after 9 and 12. A name with no number is all prefix.
pub data RoomKey { prefix: Text, has_number: Bool = false, number: Int = 0, suffix: Text = "" }

RoomKey is Ordered

pub fn RoomKey.new(name: Str) -> RoomKey {
  folded = source.seen_name_key(name)
  (prefix, rest) = unicode.split_prefix_where(folded, c => c is not '0'..='9')
  (digits, suffix) = unicode.split_prefix_where(rest, c => c is '0'..='9')
  number = digits.to_int() else return RoomKey { prefix: folded }
  RoomKey { prefix, has_number: true, number, suffix }
}

pub data Room { name: Text, key: RoomKey, room_type: RoomType }

// Rooms whose names differ only in their number, such as A1 to A20. It may be a single room.
pub type Range { first: RoomKey, last: RoomKey }

// Returns none unless counting up from the first name leads to the last.
pub fn Range.between(first_name: Str, last_name: Str) -> Range? {
  first = RoomKey(first_name)
  last = RoomKey(last_name)
  is_one_series = RoomKey { ..first, number: last.number } == last
  if is_one_series and first <= last { Range { first, last } } else { none }
}

fn Range.has(self, key: RoomKey) -> Bool {
  key.suffix == @first.suffix and @first <= key and key <= @last
}

fn Range.overlaps(self, other: Range) -> Bool { @has(other.first) or other.has(@first) }

pub data Declaration { rooms: Range, room_type: RoomType, line_number: Int }

// Ranges are kept as they're written, so a huge one costs no more than a small one. They're in the
// order of `series_order`, for a binary search.
pub type Directory { declarations: List<Declaration> = [] }

pub fn Directory.new() -> Directory { Directory {} }

pub data AlreadyDeclared { line_number: Int }

pub spec fn Directory.has(self, declaration: Declaration) -> Bool { @declarations.has(declaration) }

pub fn Directory.add(edit self, take declaration: Declaration) {
  claim every other: Declaration {
    @has(other) == ((old self).has(other) or (succeeds and other == old declaration))
  }

  if @declarations.first_where(known => known.rooms.overlaps(declaration.rooms)) is some(earlier) {
    fail AlreadyDeclared { line_number: earlier.line_number }
  }

  at = @count_starting_by(declaration.rooms.first)
  @declarations.insert(at, declaration)
}

// In this order, unlike RoomKey's own, the rooms of a range have no others between them.
fn series_order(key: RoomKey) -> (Str, Str, Bool, Int) {
  (key.prefix, key.suffix, key.has_number, key.number)
}

fn Directory.count_starting_by(self, key: RoomKey) -> Size {
  @declarations.partition_point(known => series_order(known.rooms.first) <= series_order(key))
}

pub fn Directory.find(self, name: Str) -> Room? {
  claim if result is some(room) {
    any known: Declaration { @has(known) and known.room_type == room.room_type }
  }

  key = RoomKey(name)
  declaration = try @declarations.get(@count_starting_by(key) - 1)
  if not declaration.rooms.has(key) { return none }
  Room { name, key, room_type: declaration.room_type }
}
