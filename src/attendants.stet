// Reads the names that are given with --attendants.
import unicode
import ./source

// A comma or the word "and" parts two names, and a comma that's followed by "and" parts them once.
pub fn names(list: Str) -> List<Text> {
  var found = List<Text>()
  for between_commas in list.split(',') {
    parts = split_at_and(between_commas)
    begins_with_and = parts.size > 1 and source.name_key(parts[0]).is_empty()
    follows_comma = not found.is_empty()
    found.extend(if follows_comma and begins_with_and { parts[1..] } else { parts })
  }

  found.map(name => "{unicode.trim(name)}")
}

// The parts keep their own spacing, and may be empty.
fn split_at_and(text: Str) -> List<Text> {
  var parts: List<Text> = [""], rest = text
  while not rest.is_empty() {
    (spaces, from_word) = unicode.split_prefix_where(rest, c => c.is_space())
    (word, after) = unicode.split_prefix_where(from_word, c => not c.is_space())
    if source.name_key(word) == "and" {
      parts.push("")
    } else {
      parts[parts.size - 1].add("{spaces}{word}")
    }

    rest = after
  }

  parts
}

fn keys(list: Str) -> List<Text> { names(list).map(name => source.name_key(name)) }

pub fn has_empty_name(list: Str) -> Bool { keys(list).any(key => key.is_empty()) }

pub fn has_repeated_name(list: Str) -> Bool {
  all = keys(list)
  Set.of(all).size < all.size
}
