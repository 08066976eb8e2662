// Builds rooms and stays for the tests of several modules.
import ./jobs { RoomType }
import ./rooms { Room, RoomKey }
import ./stays { Day, Leg, Stay }

pub const standard: RoomType = 0
pub const suite: RoomType = 1

// Rooms from 300 up are suites.
pub fn room(number: Int) -> Room {
  room_type = if number >= 300 { suite } else { standard }
  Room { name: "{number}", key: RoomKey("{number}"), room_type }
}

pub fn stay_in(number: Int, arrival: Day, departure: Day) -> Stay {
  Stay("Ada", Leg { room: room(number), first_day: arrival, last_day: departure, line: 1 })
}
