// Gathers the work of all the stays into a list for each day.
import time
import unicode
import zone
import ./jobs { Job }
import ./rooms { Room }
import ./stays { Day, Stay }
import ./work { Task }

// The days to list, including both ends. An end that's none is open.
pub data Period { first: Day?, last: Day? }

pub spec fn Period.includes(self, day: Int) -> Bool {
  (if @first is some(first) { first <= day }) and (if @last is some(last) { day <= last })
}

fn Period.touches(self, first: Day, last: Day) -> Bool {
  (@first else last) <= last and first <= (@last else first)
}

pub fn Period.has(self, day: Day) -> Bool {
  claim result == @includes(day)

  @touches(day, day)
}

data Item { stay: read Stay, job: read Job, task: Task }

fn Item.room(self) -> read Room { @stay.legs[@task.leg].room }

type ByDay = Map<Day, List<Item>>

spec fn has_task(by_day: ByDay, stay: Stay, job: Job, task: Task) -> Bool {
  by_day.get(task.day) is some(items) and any item in items {
    identical(item.stay, stay) and identical(item.job, job) and item.task == task
  }
}

// Whether it has all the work that the job calls for in the stay, on the period's days.
spec fn has_work(by_day: ByDay, stay: Stay, job: Job, period: Period) -> Bool {
  every task: Task {
    if work.is_due(task, stay, job) and period.includes(task.day) {
      has_task(by_day, stay, job, task)
    }
  }
}

// Whether the item is work that one of the jobs calls for in one of the stays.
spec fn Item.is_called_for(self, jobs: [Job], stays: [Stay]) -> Bool {
  (any stay in stays { identical(stay, @stay) })
    and (any job in jobs { identical(job, @job) })
    and work.is_due(@task, @stay, @job)
}

fn gather(jobs: [Job], stays: [Stay], period: Period) -> ByDay {
  // Every item is work that's due, and is under its own day, which is in the period.
  claim every day, items in result {
    period.includes(day)
      and items.size > 0
      and every item in items { item.task.day == day and item.is_called_for(jobs, stays) }
  }

  // No work in the period is left out.
  claim every stay in stays {
    every job in jobs { has_work(result, stay, job, period) }
  }

  var by_day = ByDay()
  for done, stay in stays {
    invariant every earlier in stays[..done] {
      every job in jobs { has_work(by_day, earlier, job, period) }
    }

    if not period.touches(stay.arrival(), stay.departure()) { continue }
    for jobs_done, job in jobs {
      invariant every earlier in stays[..done] {
        every other in jobs { has_work(by_day, earlier, other, period) }
      }

      invariant every other in jobs[..jobs_done] { has_work(by_day, stay, other, period) }

      add_work(edit by_day, stay, job, period)
    }
  }

  by_day
}

fn add_work(edit by_day: ByDay, stay: Stay, job: Job, period: Period) {
  from stay, job
  claim has_work(by_day, stay, job, period)
  claim every day, items in old by_day { by_day.get(day) is some(now) and items.is_prefix_of(now) }

  tasks = work.all_tasks(stay, job)
  for done, task in tasks {
    invariant every earlier in tasks[..done] {
      if period.includes(earlier.day) { has_task(by_day, stay, job, earlier) }
    }

    if period.has(task.day) {
      by_day.get_or_insert(task.day, []).push(Item { stay, job, task })
    }
  }
}

// A stay gets the same work on a day, whatever other stays there are, whatever order they're in,
// and whatever other days are listed.
pub proof fn work_ignores_other_stays_and_days(
  jobs: [Job],
  stays: [Stay],
  period: Period,
  at: Size,
  job: Size,
  task: Task,
) {
  require at < stays.size, job < jobs.size, period.includes(task.day)
  claim has_task(gather(jobs, stays, period), stays[at], jobs[job], task) == has_task(
    gather(jobs, [stays[at]], Period { first: none, last: none }),
    stays[at],
    jobs[job],
    task,
  )
}

// Passes `add` the lists in order of date. A day with no work has no list.
pub fn write<E>(jobs: [Job], stays: [Stay], period: Period, add: fn([u8]) fails E) {
  by_day = gather(jobs, stays, period)
  if by_day.is_empty() { add("No work is due.\n") }
  for at, day in by_day.keys().sorted() {
    if at > 0 { add("\n") }
    add(list_for(day, by_day[day]))
  }
}

// A job has one line for a room, even if it's due for two reasons or two guests.
fn list_for(day: Day, items: [Item]) -> Text {
  ordered = items.sorted_by(item => (item.room().key, item.job.id))
  rows = ordered.chunks_by(item => (item.room().key, item.job.id)).map(same => row(same))
  heading = zone.format("%A %F", time.Date.from_day_number(day).start_of_day())
  "{heading}\n{unicode.format_table(rows, [])}"
}

// One guest's declining doesn't excuse a job that's also due for another reason.
fn row(items: [Item]) -> List<Text> {
  box = if items.all(item => item.task.reason is :declined) { "[-]" } else { "[ ]" }
  [
    "  {items[0].room().name}",
    "{box} {items[0].job.name}",
    items.map(item => item.note()).join("; "),
  ]
}

fn Item.note(self) -> Text {
  night = @task.day - @stay.arrival()
  why: Text = match @task.reason {
    :repeat => "night {night}"
    :catch_up => "night {night}, put off from yesterday"
    :declined => "night {night}, declined"
    :checkout => "checkout"
    :move_out => "moved to {@stay.legs[@task.leg + 1].room.name}"
  }

  "{@stay.guest}: {why}"
}
