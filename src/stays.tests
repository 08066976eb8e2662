import ./helpers { room, stay_in }

test "the guest is in the new room from the day of a move" {
  var stay = stay_in(101, 10, 15)
  stay.move(12, room(102), 2)
  expect [10, 11, 12, 15].map(day => stay.leg_on(day)) == [0, 0, 1, 1]
  expect (stay.arrival(), stay.departure()) == (10, 15)
}

test "a guest can move on the first day, twice in a day, and on the last day" {
  var stay = stay_in(101, 10, 15)
  for (day, number) in [(10, 102), (12, 103), (12, 104), (15, 101)] {
    stay.move(day, room(number), 2)
  }

  expect [10, 11, 12, 14, 15].map(day => stay.leg_on(day)) == [1, 1, 3, 3, 4]
}

test "a move or a decline that can't have happened is refused" {
  var stay = stay_in(101, 10, 15)
  stay.move(12, room(102), 2)
  expect stay.move(each(9, 16), room(103), 3) fails :outside_stay
  expect stay.move(11, room(103), 3) fails :before_last_move
  expect stay.move(13, room(102), 3) fails :same_room
  expect stay.decline(0, each(9, 16)) fails :outside_stay
  expect stay.legs.size == 2 and stay.declines.is_empty()
}
