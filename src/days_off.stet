// The days when guests' rooms aren't serviced.
import time
import ./stays { Day }

pub type Weekday = monday | tuesday | wednesday | thursday | friday | saturday | sunday

pub type DayOff = weekly(Weekday) | once(Day)

pub type DaysOff { named: Set<DayOff> = Set() }
  // Some weekday is left, so work that waits for a working day doesn't wait forever.
  claim any weekday in Weekday.all { not @named.has(:weekly(weekday)) }

pub fn DaysOff.new() -> DaysOff { DaysOff {} }

pub spec fn DaysOff.names(self, day_off: DayOff) -> Bool { @named.has(day_off) }

// Whether the day is named by its date or by its weekday.
pub spec fn DaysOff.includes(self, day: Day) -> Bool {
  @names(:once(day)) or any at, weekday in Weekday.all {
    time.Date.from_day_number(day).weekday() == at + 1 and @names(:weekly(weekday))
  }
}

pub data NoWeekdayLeft {}

// If these would take off the last weekday, none of them is added.
pub fn DaysOff.add(edit self, more: [DayOff]) {
  claim succeeds == any weekday in Weekday.all {
    not (old self).names(:weekly(weekday)) and not more.has(:weekly(weekday))
  }

  claim every day_off: DayOff {
    @names(day_off) == ((old self).names(day_off) or (succeeds and more.has(day_off)))
  }

  if Weekday.all.all(weekday => @named.has(:weekly(weekday)) or more.has(:weekly(weekday))) {
    fail NoWeekdayLeft {}
  }

  @named.extend(more)
}

pub fn DaysOff.has(self, day: Day) -> Bool {
  claim result == @includes(day)

  // This is asked for every job on every day of a stay, and finding the weekday takes a while.
  if @named.is_empty() { return false }

  weekday = Weekday.all[time.Date.from_day_number(day).weekday() - 1]
  @named.has(:weekly(weekday)) or @named.has(:once(day))
}
