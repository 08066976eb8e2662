// Reads the words, numbers and intervals that several kinds of line have.
import ../jobs { Interval }
import ../source { Mistake, Words }

pub fn eat_separator(edit words: Words) -> Bool {
  words.eat(", and") or words.eat(",") or words.eat("and")
}

// Returns the words of a line, or of what follows its colon. It may end with a full stop.
pub fn words_of(text: Str) -> Words { Words(source.as_seen(text).trim_suffix(".")) }

// These end a name, so they can't be part of a room's or a room type's.
pub fn is_at_name_end(words: Words) -> Bool {
  words.peek() is none or [",", "and", "are", "except"].any(keyword => words.next_is(keyword))
}

pub fn read_word(edit words: Words, what: Str) -> Text {
  if is_at_name_end(words) { fail words.expected(what) }
  words.read(what, word => "{word}")
}

pub fn missing_colon() -> Mistake {
  Mistake { message: `expected a job, a colon and when it's due, as in "Change sheets: daily"` }
}

pub fn is_at_every_first(take words: Words) -> Bool {
  words.eat("every") and words.peek() is some(word) and parse_ordinal(word.lower_ascii()) == 1
}

pub fn read_interval(edit words: Words) -> Interval {
  if words.eat("daily") or words.eat("nightly") { return 1 }
  if words.eat("weekly") { return 7 }
  if not words.eat("every") {
    fail words.expected(`"daily", "weekly", "every", "at checkout", "takes" or "includes"`)
  }

  if words.eat("night") or words.eat("day") { return 1 }

  nights = words.read("a number of nights, from 1 up", word => parse_count(word.lower_ascii()))
  if not ["night", "nights", "day", "days"].any(unit => words.eat(unit)) {
    fail words.expected(`"nights" or "days"`)
  }

  nights
}

const cardinals: List<Text> = [
  "one", "two", "three", "four", "five", "six", "seven", "eight", "nine", "ten",
]

const ordinals: List<Text> = [
  "first", "second", "third", "fourth", "fifth", "sixth", "seventh", "eighth", "ninth", "tenth",
]

// Reads "3", "3rd", "three" or "third".
fn parse_count(word: Str) -> Interval? {
  if word == "other" { return 2 }
  parse_ordinal(word) else Interval.of(try parse_cardinal(word))
}

// Reads "3" or "three".
pub fn parse_cardinal(word: Str) -> Int? {
  if cardinals.find(word) is some(at) { return at + 1 }
  try word.parse_digits(10)
}

// Reads "3rd" or "third".
fn parse_ordinal(word: Str) -> Interval? {
  if ordinals.find(word) is some(at) { return at + 1 }
  digits = try ["st", "nd", "rd", "th"].filter_map(ending => word.strip_suffix(ending)).first()
  Interval.of(try digits.parse_digits(10))
}
