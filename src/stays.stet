// A guest's stay: its dates, the rooms that it moves through and the jobs that the guest declined.
import time
import ./jobs { JobId }
import ./rooms { Room }

pub type Day = time.DayNumber

// The part of a stay that's spent in one room. It may have no nights, if the guest leaves the room
// on the day that they got it. `line_number` is where the stay file puts the guest there.
pub data Leg { room: Room, first_day: Day, last_day: Day, line_number: Int }
  where first_day <= last_day

pub data Decline { job: JobId, day: Day }

pub type Stay {
  pub readonly guest: Text,
  pub readonly legs: List<Leg>,
  pub readonly declines: Set<Decline> = Set(),
} where legs.size > 0
  // The guest is never between rooms, or in two for one night.
  claim every at in 1..@legs.size { @legs[at - 1].last_day == @legs[at].first_day }

pub fn Stay.new(guest: Str, take leg: Leg) -> Stay { Stay { guest, legs: [leg] } }

pub fn Stay.arrival(self) -> Day { @legs[0].first_day }

pub fn Stay.departure(self) -> Day { @legs[@legs.size - 1].last_day }

// Whether the guest has this leg's room that night, or checks out of it that day.
pub spec fn Stay.is_in(self, leg: Int, day: Int) -> Bool {
  @legs.get(leg) is some(part)
    and part.first_day <= day
    and (day < part.last_day or (day == part.last_day and leg == @legs.size - 1))
}

// Returns the position of the leg that the day ends in, which is the new room on the day of a move.
// On the day of checkout it's the last leg.
pub fn Stay.leg_on(self, day: Day) -> Size {
  require @arrival() <= day <= @departure()
  claim result < @legs.size and @legs[result].first_day <= day
  claim day < @legs[result].last_day or result == @legs.size - 1
  claim every leg in 0..@legs.size { @is_in(leg, day) == (leg == result) }

  @legs.partition_point(leg => leg.first_day <= day) - 1
}

pub type Refusal = outside_stay | before_last_move | same_room

pub fn Stay.move(edit self, day: Day, take room: Room, line_number: Int) {
  // A move changes neither the stay's night count nor what was declined.
  claim @arrival() == old @arrival() and @departure() == old @departure()
  claim identical(@declines, old @declines)
  claim if succeeds {
    @legs.last() is some(leg) and leg.room == old room and leg.first_day == day
  }

  // The guest is still in the rooms that they had before it, from the same days.
  claim if succeeds { @legs.size == old @legs.size + 1 }
  claim every at, was in old @legs {
    @legs[at].room == was.room and @legs[at].first_day == was.first_day
  }

  // It's accepted on any day in the guest's last room, if it's to another one.
  spec leaving = (old @legs)[old @legs.size - 1]
  claim succeeds
    == (leaving.first_day <= day <= leaving.last_day and (old room).key != leaving.room.key)

  last = @legs.size - 1
  departure = @departure()
  if day < @arrival() or day > departure { fail Refusal.outside_stay }
  if day < @legs[last].first_day { fail Refusal.before_last_move }
  if room.key == @legs[last].room.key { fail Refusal.same_room }

  @legs[last].last_day = day
  @legs.push(Leg { room, first_day: day, last_day: departure, line_number })
}

pub fn Stay.decline(edit self, job: JobId, day: Day) {
  // Any day of the stay can be declined, and that records this job on this day and nothing else.
  claim succeeds == (@arrival() <= day <= @departure()) and @legs == old @legs
  claim every other: Decline {
    @declines.has(other)
      == ((old @declines).has(other) or (succeeds and other == Decline { job, day }))
  }

  if day < @arrival() or day > @departure() { fail Refusal.outside_stay }
  _ = @declines.add(Decline { job, day })
}
