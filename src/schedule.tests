// Takes a character for each day, from arrival: its interval, or - for none. Returns one too: x for
// done, d for declined, h for held and . for not due.
fn chart(intervals: Str, declined: [Int] = [], off: [Int] = []) -> Text {
  days = List.filled_by(intervals.size, night => Conditions {
    interval: Interval.of(intervals[night..night + 1].to_int() else 0),
    is_declined: declined.has(night),
    is_day_off: off.has(night),
  })

  statuses(days).map(status => symbol(status)).join("")
}

table symbol(status: Status) -> Str {
  :not_due  => "."
  :done     => "x"
  :declined => "d"
  :held     => "h"
}

test "a job repeats from arrival" {
  expect chart("3333333333") == "...x..x..x"
  expect chart("1111") == ".xxx"
  expect chart("1") == "."
  expect chart("") == ""
}

test "a declined job is due the next day, and repeats count from when it's done" {
  expect chart("33333333333", [3]) == "...dx..x..x"
  expect chart("33333333333", [3, 4, 8]) == "...ddx..dx."
  expect chart("11111", [2]) == ".xdxx"
}

test "declining a job that isn't due changes nothing" {
  expect chart("3333333", [0, 2, 4]) == "...x..x"
}

test "a new interval is applied to the nights since the job was done" {
  expect chart("111333333") == ".xx..x..x"
  expect chart("444433333") == "....x..x."
  expect chart("----33333") == "....x..x."
}

test "a declined job stays owed, even under a longer interval or none" {
  expect chart("1113333", [2]) == ".xdx..x"
  expect chart("111--555", [2]) == ".xd..x.."
}

test "a job waits out the days off, and repeats count from when it's done" {
  expect chart("33333333333", off: [3]) == "...hx..x..x"
  expect chart("2222222222", off: [2, 3, 4, 5, 6]) == "..hhhhhx.x"
  expect chart("3333333", off: [0, 1, 2, 4]) == "...x..x"
  expect chart("3333", off: [3]) == "...h"
}

test "a declined job waits over a day off, and none can be declined on one" {
  expect chart("333333333", [3], off: [4]) == "...dhx..x"
  expect chart("333333333", [4], off: [3]) == "...hdx..x"
  expect chart("33333333", [3], off: [3]) == "...hx..x"
}

test "a held job stays owed, even under a longer interval or none" {
  expect chart("1113333", off: [2]) == ".xhx..x"
  expect chart("111--555", off: [2]) == ".xh..x.."
  expect chart("11-3333", off: [2]) == ".x..x.."
}
