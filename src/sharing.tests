import ./model_sharing

fn run_lengths(minutes: [Size], attendants: Size) -> List<Int> {
  cuts = share(minutes, attendants)
  List.filled_by(attendants, at => cuts[at + 1] - cuts[at])
}

test run_lengths {
  [5, 5, 5, 5, 5, 5, 5, 5, 5], 4 => [3, 2, 2, 2]
  [1, 1, 1, 1, 9], 3             => [4, 1, 0]
  [9, 1, 1, 1, 1], 3             => [1, 2, 2]
  [0, 5, 0, 0, 5, 0], 2          => [4, 2]
  [0, 0, 0], 2                   => [3, 0]
  [7], 3                         => [1, 0, 0]
  [], 2                          => [0, 0]
}

fn expect_the_models_runs(minutes: [Size], attendants: Size) {
  expect run_lengths(minutes, attendants)
    == model_sharing.run_lengths(minutes.map(room => Int(room)), attendants)
}

type RoomMinutes = Int where 0 <= it <= 2000
type FewRooms = List<RoomMinutes> where it.size <= 10
type FewAttendants = Int where 1 <= it <= 6

test "the runs are those that trying every cut finds" (rooms: FewRooms, attendants: FewAttendants) {
  expect_the_models_runs(rooms.map(room => Size(room)), attendants)
}

// Generated minutes seldom tie.
test "any six rooms of up to three minutes get the runs that trying every cut finds" {
  for digits in 0..4.pow(6) {
    minutes = List.filled_by(6, at => Size(digits / 4.pow(at) % 4))
    for attendants in 1..=4 { expect_the_models_runs(minutes, attendants) }
  }
}
