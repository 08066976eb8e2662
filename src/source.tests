test "lines keep their numbers, whatever ends them" {
  text = ["\u{feff}one", "", "  # a comment", "\ttwo  "].join(each("\n", "\r\n", "\r"))
  expect lines(text) == [Line { number: 1, text: "one" }, Line { number: 4, text: "two" }]
}

test "a line that isn't UTF-8 is reported, unless it's a comment" {
  latin_1: [u8] = ['#', 0xe9, '\n', 'a', 0xe9]
  expect lines(latin_1) fails Problems { found: [Problem { line: Line { number: 2, .. }, .. }] }
}

test "a problem shows its line, and can't send codes to the terminal" {
  problem = Problem { line: Line { number: 3, text: "a\t\u{1b}[2J" }, message: "found \u{1b}" }
  expect problem.describe("rules") == "rules, line 3: found \u{fffd}\n    a \u{fffd}[2J"
}

expect single_spaced("\u{200e} Ada  Love\u{ad}lace ") == "Ada Love\u{ad}lace"
expect name_key(" Change\u{a0} SHEETS") == name_key("change sheets")

test "a phrase is taken whole or not at all" {
  var words = Words("Except in 3,4")
  expect not words.eat("except at") and words.eat("except in")
  expect words.read("a number", word => word.to_int()) == 3
  expect words.need_end() fails Mistake { message: `expected nothing more, but found ","` }
  expect words.eat(", 4")
  expect words.need("to") fails Mistake { message: `expected "to"` }
}
