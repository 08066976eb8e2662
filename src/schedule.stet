// When a repeating job is due in a stay. A stay's days are numbered by the nights that have passed,
// so the day of arrival is 0.
import ./jobs { Interval }

// All that the schedule knows about one job on one day. It doesn't know the room or the date, so
// neither a move nor an earlier guest can disturb the count. `interval` is none if no rule asks for
// the job in that day's room.
pub data Conditions { interval: Interval?, is_declined: Bool = false, is_day_off: Bool = false }

// `:done` means that the job is due and wasn't declined, so it's taken to be done that day. `:held`
// means that it would be due, but it's a day off, so it's neither listed nor declined.
pub type Status = not_due | done | declined | held

pub fn Status.is_due(self) -> Bool { self is :done | :declined }

// The nights from arrival, or from when the job was last done, to the day after these days.
pub spec fn nights_waited(days: [Status]) -> Int {
  claim result == days.size or (0 < result < days.size and days[days.size - result] is :done)

  last = days.last() else return 0
  if last is :done { 1 } else { nights_waited(days[..days.size - 1]) + 1 }
}

// Whether the job was declined or held the last time that it fell due.
pub spec fn is_owed(days: [Status]) -> Bool {
  last = days.last() else return false
  last is :declined | :held or (last is :not_due and is_owed(days[..days.size - 1]))
}

pub spec fn status_after(earlier: [Status], today: Conditions) -> Status {
  interval = today.interval else return :not_due
  if not is_owed(earlier) and nights_waited(earlier) < interval { return :not_due }
  if today.is_day_off { return :held }
  if today.is_declined { :declined } else { :done }
}

pub spec fn is_schedule(statuses: [Status], days: [Conditions]) -> Bool {
  statuses.size == days.size and every night in 0..days.size {
    statuses[night] == status_after(statuses[..night], days[night])
  }
}

// Returns the job's status on each of a stay's days.
pub fn statuses(days: [Conditions]) -> List<Status> {
  claim is_schedule(result, days)

  var found = List<Status>(), waited = 0, was_put_off = false
  for today in days {
    invariant waited == nights_waited(found) and was_put_off == is_owed(found)

    falls_due = today.interval is some(interval) and (was_put_off or waited >= interval)
    status: Status = if not falls_due {
      :not_due
    } else if today.is_day_off {
      :held
    } else if today.is_declined {
      :declined
    } else {
      :done
    }

    found.push(status)
    if falls_due { was_put_off = status is not :done }
    waited = if status is :done { 1 } else { waited + 1 }
  }

  found
}

// A day's status depends on nothing after it.
pub proof fn same_days_have_the_same_statuses(
  short: [Status],
  short_days: [Conditions],
  long: [Status],
  long_days: [Conditions],
  count: Int,
) {
  require is_schedule(short, short_days), is_schedule(long, long_days)
  require 0 <= count <= short_days.size <= long_days.size
  require every night in 0..count { short_days[night] == long_days[night] }
  claim short[..count] == long[..count]

  if count > 0 {
    same_days_have_the_same_statuses(short, short_days, long, long_days, count - 1)
  }
}

// The rest of this file says what that means for a guest.

pub proof fn a_declined_job_is_due_the_next_day(found: [Status], days: [Conditions], night: Int) {
  require is_schedule(found, days), 0 < night < days.size
  require found[night - 1] is :declined, days[night].interval is not none
  claim if days[night].is_day_off { found[night] is :held } else { found[night].is_due() }
}

// However many days off follow the one that held a job, it's due on the first working day, whatever
// the interval is by then.
pub proof fn a_held_job_is_due_the_next_working_day(
  found: [Status],
  days: [Conditions],
  start: Int,
  night: Int,
) {
  require is_schedule(found, days), 0 <= start < night < days.size
  require found[start] is :held | :declined
  require every at in start + 1..night { days[at].is_day_off }
  require not days[night].is_day_off, days[night].interval is not none
  claim found[night].is_due()
}

// A day off holds just the jobs that would be due if it were a working day, declined or not.
pub proof fn a_day_off_holds_what_would_be_due(found: [Status], days: [Conditions], night: Int) {
  require is_schedule(found, days), 0 <= night < days.size

  spec if_working = status_after(found[..night], Conditions { ..days[night], is_day_off: false })
  claim (found[night] is :held) == (days[night].is_day_off and if_working.is_due())
  claim if days[night].is_day_off { not found[night].is_due() }
}

// If a job isn't due on a working day, then the guest arrived or had it done more recently than the
// rule asks. Days off count among the nights.
pub proof fn nobody_waits_too_long(
  found: [Status],
  days: [Conditions],
  night: Int,
  interval: Interval,
) {
  require is_schedule(found, days), interval <= night < days.size
  require days[night].interval == interval, not days[night].is_day_off, not found[night].is_due()
  claim any earlier in night - interval + 1..night { found[earlier] is :done }
}

// From arrival, or from a day when the job was done, it falls due at exactly each multiple of the
// interval, for as long as the interval is the same and it's neither declined nor held.
pub proof fn repeats_count_from_when_it_was_done(
  found: [Status],
  days: [Conditions],
  start: Int,
  night: Int,
  interval: Interval,
) {
  require is_schedule(found, days), 0 <= start < night < days.size
  require start == 0 or found[start] is :done
  require every at in start + 1..=night { days[at].interval == interval }
  require every at in start + 1..night { found[at] is :not_due | :done }
  claim (found[night] is not :not_due) == ((night - start) % interval == 0)
  claim if not days[night].is_day_off { found[night] is not :held }

  count_wraps(found, days, start, night, interval)
}

proof fn count_wraps(
  found: [Status],
  days: [Conditions],
  start: Int,
  night: Int,
  interval: Interval,
) {
  require is_schedule(found, days), 0 <= start < night < days.size
  require start == 0 or found[start] is :done
  require every at in start + 1..night { days[at].interval == interval }
  require every at in start + 1..night { found[at] is :not_due | :done }
  claim not is_owed(found[..night])
  claim nights_waited(found[..night]) == (night - start - 1) % interval + 1

  if night > start + 1 { count_wraps(found, days, start, night - 1, interval) }
}
