import ./helpers { Seam, Unseen, sprinkled }
import ./stays { Decline }

const rules = """
  rooms 101 to 110 are standard rooms
  Change sheets: every third night
  Full cleaning: at checkout
  Replace towels: daily
  """

const ada = "stay 1970-01-04 to 1970-01-11 in 101: Ada Lovelace\n"

fn read(text: Str) -> List<Stay> { parse(text, rulebook.parse(rules)).stays }

// Returns each problem's line number and message.
fn problems_in(text: Str) -> List<(Int, Text)> {
  _ = read(text) catch problems { return problems.found.map(p => (p.line.number, p.message)) }
  []
}

test "moves and declines belong to the stay above them" {
  found = read("""
    stay 1970-01-04 to 1970-01-11 in 101: Ada Lovelace
      moved 1970-01-08 to 102
      declined 1970-01-07: change SHEETS
    Stay 1970-01-01 to 1970-01-03 in 103: Group: Smith, J.
      declined 1970-01-02: Everything
    """)
  expect found.map(stay => "{stay.guest}") == ["Ada Lovelace", "Group: Smith, J."]
  expect found[0].legs.map(leg => "{leg.room.name} {leg.first_day} {leg.last_day}")
    == ["101 3 7", "102 7 10"]
  expect found[0].declines.keys() == [Decline { job: 0, day: 6 }]
  expect found[1].declines.keys() == [Decline { job: 0, day: 1 }, Decline { job: 2, day: 1 }]
}

test "a line that can't be understood, or can't have happened, is reported" {
  outside = "this is outside the stay, which is from 1970-01-04 to 1970-01-11"
  (line, message) = each(
    ("left 1970-01-05", `expected "stay", "moved" or "declined", but found "left"`),
    ("stay 1970-02-30", `expected a date such as 2027-01-31, but found "1970-02-30"`),
    ("stay 1970-02-02 to 1970-02-01 in 102: Bo", "the stay ends before it begins"),
    ("stay 1970-02-01 to 1970-02-02 in 102:", "expected a colon and the guest's name"),
    (
      "stay 1970-02-01 to 1970-02-02 in 102 103: Bo",
      `expected a colon and the guest's name, but found "103"`,
    ),
    ("moved 1970-01-05 to 111", `expected a room that the rules file declares, but found "111"`),
    ("moved 1970-01-05 to 102 : noisy", `expected nothing more, but found ":"`),
    ("moved 1970-01-05 to 101", "the guest is already in that room"),
    ("moved 1970-01-12 to 102", outside),
    ("declined 1970-01-03: Change sheets", outside),
    ("declined 1970-01-05", "expected a colon and a job"),
    ("declined 1970-01-05: Sheets", `no rule has a job called "Sheets"`),
    (
      "declined 1970-01-11: Full cleaning",
      `"Full cleaning" is only done at checkout, so it can't be declined`,
    ),
  )
  expect problems_in("{ada}{line}") == [(2, "{message}")]
}

test "lines have to be in order" {
  expect problems_in(
    "moved 1970-01-05 to 102\n{ada}moved 1970-01-07 to 102\nmoved 1970-01-06 to 103"
  )
    == [
      (1, "this has to come below the stay that it belongs to"),
      (4, "this is earlier than the move above it"),
    ]
}

test "the lines below a bad stay aren't held against the stay before it" {
  expect problems_in("{ada}sty 1970-02-01\nmoved 1970-02-02 to 102").map(p => p.0) == [2]
}

// The ways to make a line a comment.
table Mark | text: Str {
  spaced   | "# "
  tight    | "#"
  indented | " \t#\u{a0} "
  doubled  | "## "
  twice    | "# # "
  pasted   | "\u{feff}#\u{200e} "
}

table Remark | text: Str {
  blank      | ""
  bare       | "#"
  no_date    | "# stay out until noon"
  late_date  | "# stay until 1970-01-05"
  other_word | "# stays 1970-01-05 to 1970-01-06"
  old_move   | "# moved 1970-01-05 to 102"
}

type Entry = stay | commented_out(Mark) | move | decline | do_not_disturb | remark(Remark)
type Entries = List<Entry> where it.size <= 10

// Each line has its own room, and all have the same dates, so an event would fit any of the stays.
fn Entry.line(self, at: Int) -> Text {
  stay = "Stay 1970-01-04 to 1970-01-11 in {101 + at}: Guest"
  match self {
    :stay => stay
    :commented_out(mark) => "{mark.text}{stay}"
    :move => "moved 1970-01-06 to {101 + at}"
    :decline => "declined 1970-01-07: Change sheets"
    :do_not_disturb => "declined 1970-01-08: everything"
    :remark(remark) => remark.text
  }
}

test "a move or a decline goes to the stay that it was written for, or else is reported" (
  entries: Entries,
) {
  var text = "", mended = "", orphans = List<Int>()
  for at, entry in entries {
    is_event = entry is :move | :decline | :do_not_disturb
    owner = entries[..at].last_where(above => above is :stay | :commented_out(_))
    text.add("{entry.line(at)}\n")
    if is_event and owner is not some(:stay) { orphans.push(at + 1) }
    is_kept = entry is :stay or (is_event and owner is some(:stay))
    mended.add(if is_kept { "{entry.line(at)}\n" } else { "\n" })
  }

  expect problems_in(text).map(problem => problem.0) == orphans
  if orphans.is_empty() { expect read(text) == read(mended) }
}

test "a stay, a move or a decline that's joined onto another is reported, however it's pasted" (
  day: Day,
  seam: Seam,
  unseen: Unseen,
  seed: u64,
) {
  date = time.Date.from_day_number(day)
  above = "stay {date} to {date} in 101: Ada\n"
  lines = [
    "stay {date} to {date} in 102: Bo",
    "STAY {date} to {date} in 102: Group: #12-3",
    "moved {date} to 102",
    "declined {date}: Change sheets",
    "declined {date}: everything",
  ].map(line => sprinkled(line, unseen, seed))

  for first in lines {
    expect problems_in("{above}{first}") == []
    for second in lines {
      joined = "{first}{seam.text}{second}"
      expect (joined, problems_in("{above}{joined}").map(problem => problem.0)) == (joined, [2])
    }
  }
}

fn is_a_name(name: Str) -> Bool {
  problems_in("stay 1970-01-04 to 1970-01-11 in 101: {name}").is_empty()
}

test is_a_name {
  "2027-01-04"                        => false
  "Ada (until 2027-01-04)"            => false
  "Booking 123456-99-001"             => false
  "Ada 2027-\u{ad}01-04"              => false
  "Stay Well #2027-01"                => true
  "Ada # cancelled"                   => true
  "Ada moved to 102"                  => true
  "Ada 555-123-4567"                  => true
  "027-01-04 2027-1-04 2027-01-4"     => true
  "2027/01/04 2027-01 -04 2027-O1-04" => true
}

test "a commented-out stay counts even if the rest of it couldn't be read" {
  latin_1: [u8] = [0xe9]
  start = each("stay 1970-01-05 to 1970-01-06 in 999: Ren", "stay 1970-01-05: Ren")
  text = concat(["{ada}# {start}", latin_1, "\nmoved 1970-01-05 to 102"])
  expect parse(text, rulebook.parse(rules)) fails Problems {
    found: [Problem { line: Line { number: 3, .. }, .. }],
  }
}

test "two stays can't have one room on the same night" {
  others = """
    # Neither of these overlaps the other, but both overlap Ada.
    stay 1970-01-05 to 1970-01-05 in 101: Bo
    stay 1970-01-01 to 1970-01-20 in 102: Cy
      moved 1970-01-10 to 101
    """
  expect problems_in("{ada}{others}") == [
    (3, "room 101 is taken on 1970-01-05, by line 1"),
    (5, "room 101 is taken on 1970-01-10, by line 1"),
  ]
}

test "a room can change hands in a day, and two guests can swap rooms" {
  others = """
      moved 1970-01-06 to 102
    stay 1970-01-04 to 1970-01-07 in 102: Bo
      moved 1970-01-06 to 101
    stay 1970-01-04 to 1970-01-04 in 101: Cy
    stay 1970-01-01 to 1970-01-04 in 101: Di
    """
  expect read("{ada}{others}").size == 4
}

type Early = Int where 0 <= it <= 6
type Length = Int where 0 <= it <= 3
data Booking { is_in_101: Bool, arrival: Early, nights: Length }
type Bookings = List<Booking> where it.size <= 5

// The two can share a room if either has left it by the day that the other arrives.
fn Booking.clashes(self, other: Booking) -> Bool {
  @is_in_101 == other.is_in_101
    and not (@arrival + @nights <= other.arrival or other.arrival + other.nights <= @arrival)
}

test "stays in any order are refused just if two of them clash" (bookings: Bookings) {
  var text = "", clashes = List<(Int, Int)>()
  for at, booking in bookings {
    dates = "1970-01-1{booking.arrival} to 1970-01-1{booking.arrival + booking.nights}"
    text.add("stay {dates} in {if booking.is_in_101 { 101 } else { 102 }}: Guest\n")
    for earlier in 0..at {
      if booking.clashes(bookings[earlier]) { clashes.push((earlier + 1, at + 1)) }
    }
  }

  // One line of each clash is reported, and no line that has none.
  reported = problems_in(text).map(problem => problem.0)
  expect clashes.all(((a, b)) => reported.has(a) or reported.has(b))
  expect reported.all(line => clashes.any(((a, b)) => line == a or line == b))
}

expect problems_in("{ada}moved") == [(2, "expected a date such as 2027-01-31")]
