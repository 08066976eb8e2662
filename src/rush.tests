import ./helpers { room, stay_in }

fn rushes(stays: [Stay]) -> Text {
  found = find(stays, Period { first: none, last: none })
  found.keys().sorted().map(((day, key)) => "{key.number} on {day}").join(", ")
}

test "a room that changes hands within a day is a rush, even between guests of one name" {
  expect rushes([stay_in(101, 5, 7), stay_in(101, 3, 5)]) == "101 on 5"
  expect rushes([stay_in(101, 3, 5), stay_in(101, 6, 7), stay_in(102, 5, 7)]) == ""
}

test "guests who swap rooms make both a rush" {
  var up = stay_in(101, 3, 9), down = stay_in(301, 3, 9)
  up.move(5, room(301), 2)
  down.move(5, room(101), 4)
  expect rushes([up, down]) == "101 on 5, 301 on 5"
}

test "a guest who passes through a room, or comes back to it, needs another to make it a rush" {
  var restless = stay_in(101, 3, 9)
  restless.move(5, room(102), 2)
  restless.move(5, room(101), 3)
  expect rushes([restless, stay_in(103, 5, 5)]) == ""
  (arrival, departure) = each((3, 5), (5, 5), (5, 7))
  expect rushes([restless, stay_in(102, Day(arrival), Day(departure))]) == "102 on 5"
}
