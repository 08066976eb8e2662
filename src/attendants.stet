// Reads the names that are given with --attendants.
import unicode
import ./source

pub fn names(list: Str) -> List<Text> { list.split(',').map(name => "{unicode.trim(name)}") }

fn keys(list: Str) -> List<Text> { names(list).map(name => source.name_key(name)) }

pub fn has_empty_name(list: Str) -> Bool { keys(list).any(key => key.is_empty()) }

pub fn has_repeated_name(list: Str) -> Bool {
  all = keys(list)
  Set.of(all).size < all.size
}
