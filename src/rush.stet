// Finds the rooms that one guest leaves and another enters on the same day. Each stay is its own
// guest, whatever its name.
import ./period { Period }
import ./rooms { RoomKey }
import ./stays { Day, Stay }

pub type Rushes = Set<(Day, RoomKey)>

// Who leaves a room on a day. A guest is a position in the list of stays.
type Leavers = only(Size) | several

pub fn find(stays: [Stay], period: Period) -> Rushes {
  left = leavers(stays, period)
  var found = Rushes()
  for guest, stay in stays {
    for leg in stay.legs {
      if left.get((leg.first_day, leg.room.key)) is some(who) and who != :only(guest) {
        found.add((leg.first_day, leg.room.key))
      }
    }
  }

  found
}

fn leavers(stays: [Stay], period: Period) -> Map<(Day, RoomKey), Leavers> {
  var left = Map<(Day, RoomKey), Leavers>()
  for guest, stay in stays {
    for leg in stay.legs {
      if not period.has(leg.last_day) { continue }
      edit who = left.get_or_insert((leg.last_day, leg.room.key), :only(guest))
      if who != :only(guest) { who = :several }
    }
  }

  left
}
