// Reads the stay file. README.md has its grammar.
import time
import ./jobs { JobId }
import ./rooms { Room }
import ./rulebook { Rulebook }
import ./rules_file/rule_lines { every_job }
import ./source { Line, Mistake, Problem, Problems, Words, is_reported }
import ./stays { Day, Leg, Refusal, Stay }

// A line that declines one job by its name. `stay` is a position in the list of stays.
pub data NamedDecline { stay: Size, job: JobId, day: Day, line: Line }

pub data StayFile { stays: List<Stay>, named_declines: List<NamedDecline> }

// Whether the line with this number has been read as a stay, a move or a decline.
spec fn was_read(number: Int) -> Bool {
  (any read_stay(line_number: at) returned _ { at == number })
    or (any read_move(line_number: at) returned _ { at == number })
    or (any Reader.read_decline(line: line) returned _ { line.number == number })
}

// Whether the line with this number is below the stay's own, with no commented-out stay between.
spec fn is_directly_below(number: Int, stay: Stay, lines: [Line]) -> Bool {
  stay.legs[0].line_number < number and every line in lines {
    not (stay.legs[0].line_number < line.number < number and is_commented_out_stay(line))
  }
}

// Whether a date can be read from any part of this text.
spec fn has_date(text: [u8]) -> Bool {
  any start in 0..text.size {
    any end in start..=text.size { time.Date.parse(text[start..end]) is not none }
  }
}

// Fails with every line that can't be understood, or that can't have happened.
pub fn parse(bytes: [u8], book: Rulebook) -> StayFile {
  // If the file is accepted, then no line was skipped.
  claim if succeeds {
    source.lines_and_comments(bytes) returns lines
      and every line in lines { line.is_comment() or was_read(line.number) }
  }

  // Every stay, move and decline has a date, so none can be part of a guest's name.
  claim if succeeds {
    every stay in result.stays { not has_date(source.as_seen(stay.guest)) }
  }

  // A line that's refused is reported.
  claim every Reader.read_line(line: refused) failed _ {
    fails Problems { found } and is_reported(refused, found)
  }

  // A move or a decline below a commented-out stay never goes to a guest above that comment.
  claim never uses Stay.decline except [Reader.read_decline]
  claim before Stay.move(stay, _, _, number) {
    source.lines_and_comments(bytes) returns lines and is_directly_below(number, stay, lines)
  }

  claim before Reader.read_decline(reader, _, _, line, _) {
    source.lines_and_comments(bytes) returns lines
      and reader.stays.last() is some(stay)
      and is_directly_below(line.number, stay, lines)
  }

  lines = source.lines_and_comments(bytes)
  var reader = Reader {}, problems = List<Problem>()
  for done, line in lines {
    invariant if problems.is_empty() {
      reader.current is not :unknown
        and every earlier in lines[..done] { earlier.is_comment() or was_read(earlier.number) }
    }

    invariant every Reader.read_line(line: refused) failed _ { is_reported(refused, problems) }

    // A name is checked as it's read, and no later line changes it. This keeps the proof quick.
    invariant every stay in reader.stays { not has_date(source.as_seen(stay.guest)) }

    invariant if reader.current is :last_stay and done < lines.size {
      reader.stays.last() is some(stay) and is_directly_below(lines[done].number, stay, lines)
    }

    reader.read_line(line, book) catch mistake {
      problems.push(Problem { line, message: mistake.message })
    }
  }

  // A move that couldn't be read could look like a double booking, so those are reported first.
  source.fail_if_any(problems)
  source.fail_if_any(double_bookings(reader.stays, lines))
  StayFile { stays: take reader.stays, named_declines: take reader.named_declines }
}

// Finds where a guest is put in a room before the last guest's final day there.
fn double_bookings(stays: [Stay], lines: [Line]) -> List<Problem> {
  var legs = stays.flat_map(stay => stay.legs), problems = List<Problem>()
  legs.sort_by(leg => (leg.room.key, leg.first_day, leg.last_day))
  for in_room in legs.chunks_by(leg => leg.room.key) {
    var holder = 0  // Of the legs so far, the one that ends last.
    for at in 1..in_room.size {
      leg = in_room[at]
      if leg.first_day < in_room[holder].last_day {
        date = time.Date.from_day_number(leg.first_day)
        taken_by = in_room[holder].line_number
        problems.push(Problem {
          line: lines[lines.partition_point(line => line.number < leg.line_number)],
          message: "room {leg.room.name} is taken on {date}, by line {taken_by}",
        })
      }

      if leg.last_day > in_room[holder].last_day { holder = at }
    }
  }

  problems
}

// Which stay a move or a decline belongs to. After a line that may have been meant to begin a stay,
// it's `:unknown`, and they're skipped so that one mistake isn't reported many times.
// `:commented_out` has the comment's line number.
type Current = no_stay | last_stay | commented_out(Int) | unknown

type Reader {
  stays: List<Stay> = [],
  named_declines: List<NamedDecline> = [],
  current: Current = :no_stay,
}

fn Reader.read_line(edit self, line: Line, book: Rulebook) {
  claim if succeeds and old @current is not :unknown {
    @current is not :unknown and (line.is_comment() or was_read(line.number))
  }

  if line.is_comment() {
    if is_commented_out_stay(line) { @current = :commented_out(line.number) }
    return
  }

  (head, name) = line.text.cut(':')
  var words = Words(head)
  if not words.next_is("moved") and not words.next_is("declined") {
    @current = :unknown
    if not words.eat("stay") { fail words.expected(`"stay", "moved" or "declined"`) }
    @stays.push(read_stay(edit words, name, line.number, book))
    @current = :last_stay
    return
  }

  match @current {
    :no_stay => fail Mistake { message: "this has to come below the stay that it belongs to" }
    :commented_out(number) => fail Mistake {
      message: "this is below the stay that's commented out on line {number}",
    }
    :unknown => {}
    :last_stay if words.next_is("declined") => @read_decline(edit words, name, line, book)
    :last_stay => read_move(edit @stays[@stays.size - 1], Words(line.text), line.number, book)
  }
}

// Whether it's a comment whose first word is "stay" and whose second is a date.
fn is_commented_out_stay(line: Line) -> Bool {
  var words = Words(line.uncommented().cut(':').0)
  line.is_comment()
    and words.eat("stay")
    and words.peek() is some(word)
    and time.Date.parse(word) is not none
}

// Reads "stay 2027-01-04 to 2027-01-11 in 101: Ada Lovelace", after its first word.
fn read_stay(edit words: Words, after_colon: Str?, line_number: Int, book: Rulebook) -> Stay {
  first_day = read_day(edit words)
  words.need("to")
  last_day = read_day(edit words)
  words.need("in")
  room = read_room(edit words, book)
  guest = read_name(words, after_colon, "the guest's name")
  if last_day < first_day { fail Mistake { message: "the stay ends before it begins" } }
  if has_date_shape(source.as_seen(guest)) {
    fail Mistake { message: "a guest's name can't contain a date; is a line break missing?" }
  }

  Stay(guest, Leg { room, first_day, last_day, line_number })
}

// Whether any part of the text looks like 2027-01-31, even if there's no such day.
fn has_date_shape(text: [u8]) -> Bool {
  claim if has_date(text) { result }

  for start in 0..text.size {
    if text[start..] is [y1, y2, y3, y4, '-', m1, m2, '-', d1, d2, ..]
        and [y1, y2, y3, y4, m1, m2, d1, d2].all(byte => byte.is_digit()) {
      return true
    }
  }

  false
}

// Reads "moved 2027-01-08 to 301".
fn read_move(edit stay: Stay, take words: Words, line_number: Int, book: Rulebook) {
  words.need("moved")
  day = read_day(edit words)
  words.need("to")
  room = read_room(edit words, book)
  words.need_end()
  stay.move(day, room, line_number) catch refusal { fail explain(refusal, stay) }
}

// Reads "declined 2027-01-07: Change sheets".
fn Reader.read_decline(
  edit self,
  edit words: Words,
  after_colon: Str?,
  line: Line,
  book: Rulebook,
) {
  // It changes no stay but the last.
  claim @stays.size == old @stays.size
  claim every at in 0..@stays.size - 1 { identical(@stays[at], (old @stays)[at]) }

  words.need("declined")
  day = read_day(edit words)
  name = read_name(words, after_colon, "a job")
  stay = @stays.size - 1
  if source.name_key(name) == every_job {
    for job in book.jobs.all {
      if job.repeats() { decline(edit @stays[stay], job.id, day) }
    }
  } else {
    job = find_repeating_job(name, book)
    decline(edit @stays[stay], job, day)
    @named_declines.push(NamedDecline { stay, job, day, line })
  }
}

fn decline(edit stay: Stay, job: JobId, day: Day) {
  stay.decline(job, day) catch refusal { fail explain(refusal, stay) }
}

fn find_repeating_job(name: Str, book: Rulebook) -> JobId {
  job = book.jobs.find(name) else fail Mistake { message: "no rule has a job called \"{name}\"" }
  if not job.repeats() {
    fail Mistake { message: "\"{job.name}\" is only done at checkout, so it can't be declined" }
  }

  job.id
}

fn read_day(edit words: Words) -> Day {
  words.read("a date such as 2027-01-31", word => time.Date.parse(word)).day_number()
}

fn read_room(edit words: Words, book: Rulebook) -> Room {
  words.read("a room that the rules file declares", word => book.hotel.find_room(word))
}

// Returns the name that ends a line, which has to be all that's left of it.
fn read_name(words: Words, after_colon: Str?, what: Str) -> Text {
  name = source.single_spaced(after_colon else "")
  if words.peek() is not none or name.is_empty() { fail words.expected("a colon and {what}") }
  name
}

fn explain(refusal: Refusal, stay: Stay) -> Mistake {
  arrival = time.Date.from_day_number(stay.arrival())
  departure = time.Date.from_day_number(stay.departure())
  message: Text = match refusal {
    :outside_stay => "this is outside the stay, which is from {arrival} to {departure}"
    :before_last_move => "this is earlier than the move above it"
    :same_room => "the guest is already in that room"
  }

  Mistake { message }
}
