// The days that a run was asked to list.
import ./stays { Day, Stay }

// Both ends are included. An end that's none is open.
pub data Period { first: Day?, last: Day? }

pub spec fn Period.includes(self, day: Int) -> Bool {
  (if @first is some(first) { first <= day }) and (if @last is some(last) { day <= last })
}

pub fn Period.touches(self, first: Day, last: Day) -> Bool {
  (@first else last) <= last and first <= (@last else first)
}

pub fn Period.has(self, day: Day) -> Bool {
  claim result == @includes(day)

  @touches(day, day)
}

// Returns the last day of the stay that has to be worked out, which may be long before its
// checkout.
pub fn Period.last_day_of(self, stay: Stay) -> Day {
  min(@last else stay.departure(), stay.departure())
}
