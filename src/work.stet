// The work that one job calls for in one stay.
import ./jobs { Job }
import ./schedule { Conditions, Status }
import ./stays { Day, Decline, Stay }

// `:catch_up` is a repeat that was declined the day before.
pub type Reason = repeat | catch_up | declined | checkout | move_out

// `leg` is the part of the stay whose room the work is in.
pub data Task { day: Day, leg: Size, reason: Reason }

pub fn conditions_on(stay: Stay, job: Job, day: Day) -> Conditions {
  require stay.arrival() <= day <= stay.departure()

  // A day follows the rules for the room that the guest has then, and their declines of this job.
  claim any at, leg in stay.legs {
    stay.is_in(at, day)
      and job.has_interval(
        result.interval,
        leg.room.room_type,
        day == stay.legs[stay.legs.size - 1].last_day,
      )
  }

  claim result.is_declined
    == any decline in stay.declines { decline.job == job.id and decline.day == day }

  room = stay.legs[stay.leg_on(day)].room
  Conditions {
    interval: job.interval(room.room_type, is_checkout_day: day == stay.departure()),
    is_declined: stay.declines.has(Decline { job: job.id, day }),
  }
}

fn conditions(stay: Stay, job: Job) -> List<Conditions> {
  claim result.size == stay.nights() + 1
  claim every night, today in result { today == conditions_on(stay, job, stay.arrival() + night) }

  List.filled_by(stay.nights() + 1, night => conditions_on(stay, job, stay.arrival() + night))
}

// Returns the job's status on each day from arrival to checkout.
pub fn statuses(stay: Stay, job: Job) -> List<Status> {
  claim schedule.is_schedule(result, conditions(stay, job))

  schedule.statuses(conditions(stay, job))
}

// Among rooms that have the same rules for a job, it makes no difference where or when a guest
// moves.
pub proof fn a_move_keeps_the_schedule(moved: Stay, settled: Stay, job: Job) {
  require settled.legs.size == 1, moved.declines == settled.declines
  require moved.arrival() == settled.arrival(), moved.departure() == settled.departure()
  require every leg in moved.legs {
    every is_checkout_day: Bool {
      job.interval(leg.room.room_type, is_checkout_day)
        == job.interval(settled.legs[0].room.room_type, is_checkout_day)
    }
  }

  claim statuses(moved, job) == statuses(settled, job)

  prove conditions(moved, job) == conditions(settled, job)
}

// Whether the task is one of the repeats in this schedule, in the room that the guest has that day.
spec fn is_repeat(task: Task, stay: Stay, found: [Status]) -> Bool {
  night = task.day - stay.legs[0].first_day
  stay.is_in(task.leg, task.day) and match task.reason {
    :declined => found.get(night) == :declined
    :catch_up => found.get(night) == :done and found.get(night - 1) == :declined
    :repeat => found.get(night) == :done and found.get(night - 1) != :declined
    :checkout | :move_out => false
  }
}

// Whether the task is one of a room's checkout jobs, on the day that the guest leaves that room.
spec fn is_checkout(task: Task, stay: Stay, job: Job) -> Bool {
  stay.legs.get(task.leg) is some(leg)
    and task.day == leg.last_day
    and job.has_checkout_rule(leg.room.room_type)
    and if task.leg == stay.legs.size - 1 {
      task.reason is :checkout
    } else {
      task.reason is :move_out
    }
}

// Whether the job calls for this task in this stay. No other stay has a say in it.
pub spec fn is_due(task: Task, stay: Stay, job: Job) -> Bool {
  is_repeat(task, stay, statuses(stay, job)) or is_checkout(task, stay, job)
}

// Returns all the work that the job calls for in the stay.
pub fn all_tasks(stay: Stay, job: Job) -> List<Task> {
  claim every task: Task { result.has(task) == is_due(task, stay, job) }

  repeats(stay, job) + checkouts(stay, job)
}

fn repeats(stay: Stay, job: Job) -> List<Task> {
  // There's a task for just the days when the job is due, in the room that the guest has then.
  claim every night, status in statuses(stay, job) {
    (status is not :not_due) == result.any(task => task.day == stay.arrival() + night)
  }

  claim every task in result {
    task.leg == stay.leg_on(task.day)
      and (task.reason is :declined) == stay.declines.has(Decline { job: job.id, day: task.day })
  }

  claim every task: Task {
    result.has(task) == is_repeat(task, stay, statuses(stay, job))
  }

  found = statuses(stay, job)
  var tasks = List<Task>()
  for night, status in found {
    invariant every earlier in 0..night {
      if found[earlier] is not :not_due { tasks.any(task => task.day == stay.arrival() + earlier) }
    }

    invariant every task: Task {
      tasks.has(task) == (is_repeat(task, stay, found) and task.day < stay.arrival() + night)
    }

    if status is :not_due { continue }
    day: Day = stay.arrival() + night
    reason: Reason = if status is :declined {
      :declined
    } else if found.get(night - 1) == :declined {
      :catch_up
    } else {
      :repeat
    }

    tasks.push(Task { day, leg: stay.leg_on(day), reason })
  }

  tasks
}

// A room that's left in a move needs its checkout jobs too, before another guest can have it.
fn checkouts(stay: Stay, job: Job) -> List<Task> {
  claim every at, leg in stay.legs {
    job.has_checkout_rule(leg.room.room_type) == result.any(task => task.leg == at)
  }

  claim every task in result {
    task.day == stay.legs[task.leg].last_day and task.reason is :checkout | :move_out
  }

  claim every task: Task { result.has(task) == is_checkout(task, stay, job) }

  var tasks = List<Task>()
  for at, leg in stay.legs {
    invariant every task: Task {
      tasks.has(task) == (is_checkout(task, stay, job) and task.leg < at)
    }

    if not job.is_done_at_checkout(leg.room.room_type) { continue }
    reason: Reason = if at == stay.legs.size - 1 { :checkout } else { :move_out }
    tasks.push(Task { day: leg.last_day, leg: at, reason })
  }

  tasks
}
