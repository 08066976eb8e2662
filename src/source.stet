// What the rules file and the stay file share: their lines, their words and their mistakes.
import printf
import unicode

pub data Line { number: Int, text: Text }

// What's wrong with the line that's being read.
pub data Mistake { message: Text }

pub data Problem { line: Line, message: Text }

// All that's wrong with a file.
pub data Problems { found: List<Problem> }

// The file's lines as an editor shows them, including blank ones. They may end with LF, CR LF or
// CR, or as a word processor ends them, with a line or paragraph separator or a vertical tab.
spec fn raw_lines(bytes: [u8]) -> List<List<u8>> {
  (bytes.strip_prefix("\u{feff}") else bytes)
    .replace("\r\n", "\n")
    .replace("\r", "\n")
    .replace("\u{2028}", "\n")
    .replace("\u{2029}", "\n")
    .replace("\u{b}", "\n")
    .parts('\n')
}

// Whether the file has this text on the line with this number, counting from 1.
spec fn Line.is_in(self, raws: [List<u8>]) -> Bool {
  1 <= @number <= raws.size and @text == trimmed(raws[@number - 1])
}

spec fn is_blank_or_comment(text: [u8]) -> Bool { text.size == 0 or text[0] == '#' }

pub spec fn are_in_order(lines: [Line]) -> Bool {
  every later in 0..lines.size {
    every earlier in 0..later { lines[earlier].number < lines[later].number }
  }
}

pub fn Line.is_comment(self) -> Bool { @text.starts_with("#") }

// Returns what a comment says. It may have several marks, if it was made a comment twice.
pub fn Line.uncommented(self) -> Str {
  unicode.split_prefix_where(@text, c => c == '#' or c.is_space() or is_unseen(c)).1
}

// The result starts with a character that can be seen, if there is one.
fn trimmed(raw: [u8]) -> Text {
  decoded = raw.utf8_lossy()
  (_, rest) = unicode.split_prefix_where(decoded, c => c.is_space() or is_unseen(c))
  unicode.trim(rest)
}

// These include byte-order marks, direction marks and soft hyphens, which come with pasted text.
// Some of them shape the letters around them, so a guest's or a job's name is printed with them.
fn is_unseen(c: Char) -> Bool { unicode.is_default_ignorable(c) }

// Returns the text as a reader takes it: only what can be seen, with single spaces between words.
pub fn as_seen(text: Str) -> Text {
  single_spaced(unicode.split_where(text, c => is_unseen(c)).join(""))
}

// Returns the lines that aren't blank or comments.
pub fn lines(bytes: [u8]) -> List<Line> {
  // Each of them has its own number, and none is left out.
  spec raws = raw_lines(bytes)
  claim if succeeds {
    every line in result { line.is_in(raws) and not is_blank_or_comment(line.text) }
  }

  claim if succeeds {
    every at, raw in raws {
      is_blank_or_comment(trimmed(raw)) or any line in result { line.number == at + 1 }
    }
  }

  // It only fails with lines that aren't UTF-8.
  claim if fails Problems { found } {
    found.size > 0 and every problem in found {
      problem.line.is_in(raws) and not is_utf8(raws[problem.line.number - 1])
    }
  }

  lines_and_comments(bytes).filter(line => not line.is_comment())
}

// Returns the lines that aren't blank. A comment needn't be UTF-8.
pub fn lines_and_comments(bytes: [u8]) -> List<Line> {
  // They're in order, each with its own number, and none is left out.
  spec raws = raw_lines(bytes)
  claim if succeeds {
    every line in result { line.is_in(raws) and line.text.size > 0 }
  }

  claim if succeeds { are_in_order(result) }
  claim if succeeds {
    every at, raw in raws {
      trimmed(raw).size == 0 or any line in result { line.number == at + 1 }
    }
  }

  // It only fails with lines that aren't UTF-8.
  claim if fails Problems { found } {
    found.size > 0 and every problem in found {
      problem.line.is_in(raws) and not is_utf8(raws[problem.line.number - 1])
    }
  }

  body = (bytes.strip_prefix("\u{feff}") else bytes)
    .replace("\r\n", "\n")
    .replace("\r", "\n")
    .replace("\u{2028}", "\n")
    .replace("\u{2029}", "\n")
    .replace("\u{b}", "\n")
  var kept = List<Line>(), problems = List<Problem>(), number = 0
  for raw in body.split('\n') {
    invariant 0 <= number <= raws.size and _rest.remaining() == raws[number..]
    invariant every at in 0..number {
      problems.size > 0 or trimmed(raws[at]).size == 0 or any line in kept { line.number == at + 1 }
    }

    number += 1
    line = Line { number, text: trimmed(raw) }
    if line.text.is_empty() { continue }
    if raw.utf8() is none and not line.is_comment() {
      problems.push(Problem { line, message: "this isn't UTF-8 text, so save the file as UTF-8" })
    } else {
      kept.push(line)
    }
  }

  fail_if_any(problems)
  kept
}

pub spec fn is_reported(line: Line, problems: [Problem]) -> Bool {
  any problem in problems { problem.line == line }
}

pub fn fail_if_any(problems: [Problem]) {
  claim succeeds == problems.is_empty()
  claim if fails Problems { found } { is_permutation(found, problems) }

  if not problems.is_empty() {
    fail Problems { found: problems.sorted_by(p => p.line.number) }
  }
}

// Returns the file's name, the line's number and the message, and below them the line itself.
pub fn Problem.describe(self, file: Str) -> Text {
  heading = printf.replace_control_chars("{file}, line {@line.number}: {@message}")
  "{heading}\n    {printf.replace_control_chars(single_spaced(@line.text))}"
}

pub fn single_spaced(text: Str) -> Text {
  unicode.words(text).filter(word => word.chars.any(c => not is_unseen(c))).join(" ")
}

// Names with the same key are the same name, whatever their capitals, spacing, unseen
// characters and style of apostrophe.
pub fn name_key(name: Str) -> Text { seen_name_key(as_seen(name)) }

// Returns the same key for a name that's already as it's seen, such as one of a line's Words.
pub fn seen_name_key(name: Str) -> Text {
  key = unicode.name_key(name)
  if key.is_ascii() { key } else { key.replace("’", "'").replace("‘", "'") }
}

// Reads part of a line, a word at a time. A comma counts as a word, and keywords ignore capitals.
pub type Words { all: List<Text>, at: Size = 0 }

pub fn Words.new(text: Str) -> Words {
  spaced = as_seen(text.replace(",", " , "))
  Words { all: spaced.words().map(word => "{word}") }
}

pub fn Words.peek(self) -> Str? { try @all.get(@at) }

pub fn Words.next_is(self, keyword: Str) -> Bool {
  @peek() is some(word) and word.equals_no_case_ascii(keyword)
}

// Skips these keywords, if all of them come next.
pub fn Words.eat(edit self, phrase: Str) -> Bool {
  start = @at
  for keyword in phrase.words() {
    if not @next_is(keyword) {
      @at = start
      return false
    }

    @at += 1
  }

  true
}

// Skips the next word, if there is one.
pub fn Words.skip(edit self) -> Bool {
  if @peek() is none { return false }
  @at += 1
  true
}

pub fn Words.expected(self, what: Str) -> Mistake {
  found = if @peek() is some(word) { ", but found \"{word}\"" } else { "" }
  Mistake { message: "expected {what}{found}" }
}

pub fn Words.need(edit self, keyword: Str) {
  if not @eat(keyword) { fail @expected("\"{keyword}\"") }
}

pub fn Words.need_end(self) {
  if @peek() is not none { fail @expected("nothing more") }
}

// Takes the next word, if `convert` accepts it. Otherwise the mistake says that `what` was
// expected.
pub fn Words.read<T: Owned>(edit self, what: Str, convert: fn(Str) -> T?) -> T {
  word = @peek() else fail @expected(what)
  value = convert(word) else fail @expected(what)
  @at += 1
  value
}
