// Builds rooms, stays and pasted text for the tests of several modules.
import random
import ./jobs { RoomType }
import ./rooms { Room, RoomKey }
import ./stays { Day, Leg, Stay }

pub const standard: RoomType = 0
pub const suite: RoomType = 1

// Rooms from 300 up are suites.
pub fn room(number: Int) -> Room {
  room_type = if number >= 300 { suite } else { standard }
  Room { name: "{number}", key: RoomKey("{number}"), room_type }
}

pub fn stay_in(number: Int, arrival: Day, departure: Day) -> Stay {
  Stay("Ada", Leg { room: room(number), first_day: arrival, last_day: departure, line_number: 1 })
}

pub table Unseen   | text: Str {
  byte_order_mark  | "\u{feff}"
  zero_width_space | "\u{200b}"
  joiner           | "\u{200d}"
  left_to_right    | "\u{200e}"
  soft_hyphen      | "\u{ad}"
  emoji_style      | "\u{fe0f}"
}

// Puts this character between some of the characters of an ASCII text, and at its ends.
pub fn sprinkled(text: Str, unseen: Unseen, seed: u64) -> Text {
  var rng = random.new(seed)
  gaps = List.filled_by(text.size + 1, _ => if rng.below(8) == 0 { unseen.text } else { "" })
  List.filled_by(text.size, at => "{gaps[at]}{text[at..at + 1]}").join("") + gaps[text.size]
}

// What may be left between two lines that are joined without a line break.
pub table Seam    | text: Str {
  nothing         | ""
  indent          | "  "
  byte_order_mark | "\u{feff}"
  page_break      | "\u{c}"
  next_line       | "\u{85}"
}
