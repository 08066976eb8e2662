// The work that one job calls for in one stay.
import ./days_off { DaysOff }
import ./jobs { Job }
import ./schedule { Conditions, Status }
import ./stays { Day, Decline, Stay }

// `:catch_up` is a repeat that was declined the day before.
pub type Reason = repeat | catch_up | declined | checkout | move_out

// `leg` is the part of the stay whose room the work is in.
pub data Task { day: Day, leg: Size, reason: Reason }

pub fn conditions_on(stay: Stay, job: Job, days_off: DaysOff, day: Day) -> Conditions {
  require stay.arrival() <= day <= stay.departure()

  // A day follows the rules for the room that the guest has then, and their declines of this job.
  claim any at, leg in stay.legs {
    stay.is_in(at, day)
      and job.has_interval(
        result.interval,
        leg.room.room_type,
        day == stay.legs[stay.legs.size - 1].last_day,
      )
  }

  claim result.is_declined
    == any decline in stay.declines { decline.job == job.id and decline.day == day }

  claim result.is_day_off == days_off.includes(day)

  room = stay.legs[stay.leg_on(day)].room
  Conditions {
    interval: job.interval(room.room_type, is_checkout_day: day == stay.departure()),
    is_declined: stay.declines.has(Decline { job: job.id, day }),
    is_day_off: days_off.has(day),
  }
}

fn conditions(stay: Stay, job: Job, days_off: DaysOff, last: Day) -> List<Conditions> {
  require stay.arrival() <= last <= stay.departure()
  claim result.size == last - stay.arrival() + 1
  claim every night, today in result {
    today == conditions_on(stay, job, days_off, stay.arrival() + night)
  }

  days = last - stay.arrival() + 1
  List.filled_by(days, night => conditions_on(stay, job, days_off, stay.arrival() + night))
}

// Returns the job's status on each day from arrival to `last`.
pub fn statuses_until(stay: Stay, job: Job, days_off: DaysOff, last: Day) -> List<Status> {
  require stay.arrival() <= last <= stay.departure()
  claim schedule.is_schedule(result, conditions(stay, job, days_off, last))

  schedule.statuses(conditions(stay, job, days_off, last))
}

// The job's status on each day from arrival to checkout.
spec fn statuses(stay: Stay, job: Job, days_off: DaysOff) -> List<Status> {
  statuses_until(stay, job, days_off, stay.departure())
}

// Stopping before checkout doesn't change the days up to there.
proof fn later_days_change_nothing(stay: Stay, job: Job, days_off: DaysOff, last: Day) {
  require stay.arrival() <= last <= stay.departure()
  claim statuses_until(stay, job, days_off, last).is_prefix_of(statuses(stay, job, days_off))

  schedule.same_days_have_the_same_statuses(
    statuses_until(stay, job, days_off, last),
    conditions(stay, job, days_off, last),
    statuses(stay, job, days_off),
    conditions(stay, job, days_off, stay.departure()),
    last - stay.arrival() + 1,
  )
}

// Among rooms that have the same rules for a job, it makes no difference where or when a guest
// moves.
pub proof fn a_move_keeps_the_schedule(moved: Stay, settled: Stay, job: Job, days_off: DaysOff) {
  require settled.legs.size == 1, moved.declines == settled.declines
  require moved.arrival() == settled.arrival(), moved.departure() == settled.departure()
  require every leg in moved.legs {
    every is_checkout_day: Bool {
      job.interval(leg.room.room_type, is_checkout_day)
        == job.interval(settled.legs[0].room.room_type, is_checkout_day)
    }
  }

  claim statuses(moved, job, days_off) == statuses(settled, job, days_off)

  prove every day in moved.arrival()..=moved.departure() {
    conditions_on(moved, job, days_off, day) == conditions_on(settled, job, days_off, day)
  }
}

// Whether the task is one of the repeats in this schedule, in the room that the guest has that day.
spec fn is_repeat(task: Task, stay: Stay, found: [Status]) -> Bool {
  night = task.day - stay.legs[0].first_day
  stay.is_in(task.leg, task.day) and match task.reason {
    :declined => found.get(night) == :declined
    :catch_up => found.get(night) == :done and found.get(night - 1) == :declined
    :repeat => found.get(night) == :done and found.get(night - 1) != :declined
    :checkout | :move_out => false
  }
}

// Whether the task is one of a room's checkout jobs, on the day that the guest leaves that room.
spec fn is_checkout(task: Task, stay: Stay, job: Job) -> Bool {
  stay.legs.get(task.leg) is some(leg)
    and task.day == leg.last_day
    and job.has_checkout_rule(leg.room.room_type)
    and if task.leg == stay.legs.size - 1 {
      task.reason is :checkout
    } else {
      task.reason is :move_out
    }
}

// Whether the job calls for this task in this stay. No other stay has a say in it.
pub spec fn is_due(task: Task, stay: Stay, job: Job, days_off: DaysOff) -> Bool {
  is_repeat(task, stay, statuses(stay, job, days_off)) or is_checkout(task, stay, job)
}

// A day off has no work but the checkout jobs of rooms that are left that day, and it has those.
pub proof fn a_day_off_has_just_checkout_jobs(task: Task, stay: Stay, job: Job, days_off: DaysOff) {
  require days_off.includes(task.day)
  claim is_due(task, stay, job, days_off) == is_checkout(task, stay, job)
}

// Returns all the work that the job calls for in the stay, from arrival to `last`.
pub fn tasks_until(stay: Stay, job: Job, days_off: DaysOff, last: Day) -> List<Task> {
  require stay.arrival() <= last <= stay.departure()
  claim every task: Task {
    result.has(task) == (is_due(task, stay, job, days_off) and task.day <= last)
  }

  proof later_days_change_nothing(stay, job, days_off, last)
  repeats(stay, job, days_off, last) + checkouts(stay, job).filter(task => task.day <= last)
}

fn repeats(stay: Stay, job: Job, days_off: DaysOff, last: Day) -> List<Task> {
  require stay.arrival() <= last <= stay.departure()

  // There's a task for just the days when the job is due, in the room that the guest has then.
  claim every task: Task {
    result.has(task) == is_repeat(task, stay, statuses_until(stay, job, days_off, last))
  }

  // That claim takes the schedule's word for what was declined. This one goes by the stay itself.
  claim every task in result {
    (task.reason is :declined) == stay.declines.has(Decline { job: job.id, day: task.day })
  }

  found = statuses_until(stay, job, days_off, last)
  var tasks = List<Task>()
  for night, status in found {
    invariant every earlier in 0..night {
      if found[earlier].is_due() { tasks.any(task => task.day == stay.arrival() + earlier) }
    }

    invariant every task: Task {
      tasks.has(task) == (is_repeat(task, stay, found) and task.day < stay.arrival() + night)
    }

    if not status.is_due() { continue }
    day: Day = stay.arrival() + night
    reason: Reason = if status is :declined {
      :declined
    } else if found.get(night - 1) == :declined {
      :catch_up
    } else {
      :repeat
    }

    tasks.push(Task { day, leg: stay.leg_on(day), reason })
  }

  tasks
}

// A room that's left in a move needs its checkout jobs too, before another guest can have it.
// That's so even on a day off.
pub fn checkouts(stay: Stay, job: Job) -> List<Task> {
  claim every task: Task { result.has(task) == is_checkout(task, stay, job) }

  var tasks = List<Task>()
  for at, leg in stay.legs {
    invariant every task: Task {
      tasks.has(task) == (is_checkout(task, stay, job) and task.leg < at)
    }

    if not job.is_done_at_checkout(leg.room.room_type) { continue }
    reason: Reason = if at == stay.legs.size - 1 { :checkout } else { :move_out }
    tasks.push(Task { day: leg.last_day, leg: at, reason })
  }

  tasks
}
