fn declare(
  edit directory: Directory,
  first: Str,
  last: Str,
  room_type: RoomType,
  line_number: Int = 1,
) {
  rooms = Range.between(first, last) else panic("the test gives a range")
  directory.add(Declaration { rooms, room_type, line_number })
}

test "rooms are ordered by their numbers, and not by their digits" {
  names = ["9", "12", "12A", "12b", "101", "A2", "A10", "Garden"]
  expect names.reversed().sorted_by(name => RoomKey(name)) == names[..]
}

expect RoomKey("012A") == RoomKey("12a")
expect RoomKey("99999999999999999998") != RoomKey("99999999999999999999")

test "a range counts up through one series of names" {
  expect Range.between("A1", "a20") is not none
  expect Range.between("Garden", "Garden") is not none
  (first, last) = each(("110", "101"), ("A1", "B9"), ("1A", "9B"), ("A", "A9"), ("Garden", "Loft"))
  expect Range.between(first, last) is none
}

test "a room is found in the range that holds it" {
  var directory = Directory()
  declare(edit directory, "Garden", "Garden", 2)
  declare(edit directory, "101", "110", 0)
  declare(edit directory, "105A", "105A", 1)
  declare(edit directory, "1", "20", 3)
  expect directory.find("9")?.room_type == 3
  for name in ["101", "105", "110"] { expect directory.find(name)?.room_type == 0 }
  expect directory.find("105a")?.room_type == 1
  expect directory.find("GARDEN")?.room_type == 2
  for name in ["100", "111", "106A", "A105", "Garden1", ""] { expect directory.find(name) is none }
}

test "a room can't be declared twice" {
  var directory = Directory()
  declare(edit directory, "101", "110", 0, line_number: 7)
  (first, last) = each(("90", "101"), ("110", "120"), ("105", "105"), ("1", "999"))
  expect declare(edit directory, first, last, 1) fails AlreadyDeclared { line_number: 7 }
}

table Series | prefix: Str | suffix: Str {
  plain      | ""          | ""
  wing       | "A"         | ""
  annex      | ""          | "A"
}

type Small = Int where 0 <= it <= 12

fn Series.room(self, number: Int) -> Text { "{@prefix}{number}{@suffix}" }

// A wrong type would give a room another room's rules.
test "the directory agrees with a map of every room" (ranges: List<(Series, Small, Small)>) {
  var directory = Directory(), types = Map<Text, RoomType>()
  for room_type, (series, a, b) in ranges {
    names = List.filled_by((a - b).abs() + 1, at => series.room(min(a, b) + at))
    (first, last) = (names[0], names[names.size - 1])
    if names.any(name => types.has(name)) {
      expect declare(edit directory, first, last, room_type) fails AlreadyDeclared { .. }
    } else {
      declare(edit directory, first, last, room_type)
      for name in names { types[name] = room_type }
    }
  }

  for series in Series.all {
    for number in 0..=13 {
      expect directory.find(series.room(number))?.room_type == types.get(series.room(number))
    }
  }
}
