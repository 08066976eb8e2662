// Gathers the work of all the stays into a list for each day.
import time
import unicode
import zone
import ./days_off { DaysOff }
import ./jobs { Job, JobId }
import ./period { Period }
import ./rooms { Room, RoomKey }
import ./sorted_runs
import ./stays { Day, Stay }
import ./work { Task }

pub type Item { stay: read Stay, pub readonly job: read Job, task: Task }
  where task.leg < stay.legs.size

pub fn Item.room(self) -> read Room { @stay.legs[@task.leg].room }

// Where the item goes in its day's list.
fn Item.place(self) -> (read RoomKey, JobId) { (@room().key, @job.id) }

// The items that are printed together, since they're for one job in one room on one day.
pub data Row { items: [Item] } where items.size > 0

pub fn Row.room(self) -> read Room { @items[0].room() }

pub fn Row.job(self) -> read Job { @items[0].job }

// One guest's declining doesn't excuse a job that's also due for another reason.
pub fn Row.is_declined(self) -> Bool { @items.all(item => item.task.reason is :declined) }

pub type ByDay = Map<Day, List<Item>>

spec fn has_task(by_day: ByDay, stay: Stay, job: Job, task: Task) -> Bool {
  by_day.get(task.day) is some(items) and any item in items {
    identical(item.stay, stay) and identical(item.job, job) and item.task == task
  }
}

// Whether it has all the work that the job calls for in the stay, on the period's days.
spec fn has_work(by_day: ByDay, stay: Stay, job: Job, days_off: DaysOff, period: Period) -> Bool {
  every task: Task {
    if work.is_due(task, stay, job, days_off) and period.includes(task.day) {
      has_task(by_day, stay, job, task)
    }
  }
}

// Whether the item is work that one of the jobs calls for in one of the stays.
spec fn Item.is_called_for(self, jobs: [Job], days_off: DaysOff, stays: [Stay]) -> Bool {
  (any stay in stays { identical(stay, @stay) })
    and (any job in jobs { identical(job, @job) })
    and work.is_due(@task, @stay, @job, days_off)
}

pub fn gather(jobs: [Job], days_off: DaysOff, stays: [Stay], period: Period) -> ByDay {
  // Every item is work that's due, and is under its own day, which is in the period.
  claim every day, items in result {
    period.includes(day) and items.size > 0 and every item in items {
      item.task.day == day and item.is_called_for(jobs, days_off, stays)
    }
  }

  // No work in the period is left out.
  claim every stay in stays {
    every job in jobs { has_work(result, stay, job, days_off, period) }
  }

  var by_day = ByDay()
  for done, stay in stays {
    // Work that has been gathered stays there, since add_work only adds to a day's items.
    invariant every earlier in stays[..done] {
      every job in jobs { has_work(by_day, earlier, job, days_off, period) }
    }

    if not period.touches(stay.arrival(), stay.departure()) { continue }
    for jobs_done, job in jobs {
      invariant every earlier in stays[..done] {
        every other in jobs { has_work(by_day, earlier, other, days_off, period) }
      }

      invariant every other in jobs[..jobs_done] { has_work(by_day, stay, other, days_off, period) }

      add_work(edit by_day, stay, job, days_off, period)
    }
  }

  by_day
}

fn add_work(edit by_day: ByDay, stay: Stay, job: Job, days_off: DaysOff, period: Period) {
  from stay, job
  require period.touches(stay.arrival(), stay.departure())
  claim has_work(by_day, stay, job, days_off, period)
  claim every day, items in old by_day { by_day.get(day) is some(now) and items.is_prefix_of(now) }

  tasks = work.tasks_until(stay, job, days_off, period.last_day_of(stay))
  for done, task in tasks {
    invariant every earlier in tasks[..done] {
      if period.includes(earlier.day) { has_task(by_day, stay, job, earlier) }
    }

    if period.has(task.day) {
      by_day.get_or_insert(task.day, []).push(Item { stay, job, task })
    }
  }
}

// A stay gets the same work on a day, whatever other stays there are, whatever order they're in,
// and whatever other days are listed.
pub proof fn work_ignores_other_stays_and_days(
  jobs: [Job],
  days_off: DaysOff,
  stays: [Stay],
  period: Period,
  at: Size,
  job: Size,
  task: Task,
) {
  require at < stays.size, job < jobs.size, period.includes(task.day)
  claim has_task(gather(jobs, days_off, stays, period), stays[at], jobs[job], task) == has_task(
    gather(jobs, days_off, [stays[at]], Period { first: none, last: none }),
    stays[at],
    jobs[job],
    task,
  )
}

// Returns the days that have lists. A day with no work has none.
pub fn listed_days(by_day: ByDay) -> List<Day> {
  claim every day: Day { result.has(day) == by_day.has(day) }
  claim every at in 1..result.size { result[at - 1] < result[at] }

  by_day.keys().sorted()
}

pub fn list_for(day: Day, items: [Item]) -> Text {
  // The rows are made from all of the day's items, and from no others.
  claim before rows_of(listed) { is_permutation(listed, items) }

  // Each of them is a row of the table under the day's heading.
  claim any rows_of(_) returned found { result == "{heading(day)}\n{table_of(found)}" }

  ordered = in_order(items)
  "{heading(day)}\n{table_of(rows_of(ordered))}"
}

pub fn in_order(items: [Item]) -> List<Item> {
  claim is_permutation(result, items) and is_in_order(result)

  prove is_strict_weak_order(items, (a, b) => a.place() < b.place())
  items.sorted_by(item => item.place())
}

pub fn heading(day: Day) -> Text {
  zone.format("%A %F", time.Date.from_day_number(day).start_of_day())
}

fn table_of(listed: [Row]) -> Text {
  claim any unicode.format_table(table, _) returned text {
    result == text
      and table.size == listed.size
      and every at, row in listed { table[at] == columns(row) }
  }

  unicode.format_table(listed.map(row => columns(row)), [])
}

fn columns(row: Row) -> List<Text> {
  spec shown = cells(row)
  claim result == [shown.room, shown.job, shown.reasons]

  Cells { room, job, reasons } = cells(row)
  [room, job, reasons]
}

spec fn is_same_job_and_room(a: Item, b: Item) -> Bool {
  a.job.id == b.job.id and a.stay.legs[a.task.leg].room.key == b.stay.legs[b.task.leg].room.key
}

spec fn is_in_order(items: [Item]) -> Bool {
  every later in 0..items.size {
    every earlier in 0..later { not items[later].place() < items[earlier].place() }
  }
}

pub spec fn are_in_room_order(rows: [Row]) -> Bool {
  every later in 0..rows.size {
    every earlier in 0..later { not rows[later].room().key < rows[earlier].room().key }
  }
}

// Groups a day's items into the rows of its list.
pub fn rows_of(items: [Item]) -> List<Row> {
  proved require is_in_order(items)

  // The rows have the day's items between them, and no others.
  claim identical(result.flat_map(row => row.items), items)
  claim every row in result {
    every item in row.items { is_same_job_and_room(item, row.items[0]) }
  }

  // A job has one row for a room, even if it's due for two reasons or two guests.
  claim every later in 0..result.size {
    every earlier in 0..later {
      not is_same_job_and_room(result[earlier].items[0], result[later].items[0])
    }
  }

  claim are_in_room_order(result)

  proof sorted_runs.are_in_order(items, item => item.place())
  runs = items.chunks_by(item => item.place())
  rows = runs.map(run => Row { items: run })
  proof flat_map_same(rows, row => row.items, runs, run => run)
  rows
}

// What's printed for a row, on a list or a sheet.
pub data Cells { room: Text, job: Text, reasons: Text }

pub fn cells(row: Row) -> Cells {
  spec first = row.items[0]
  claim result.room == "  {first.stay.legs[first.task.leg].room.name}"
  claim if any item in row.items { item.task.reason is not :declined } {
    result.job == "[ ] {first.job.name}"
  } else {
    result.job == "[-] {first.job.name}"
  }

  box = if row.is_declined() { "[-]" } else { "[ ]" }
  Cells {
    room: "  {row.room().name}",
    job: "{box} {row.job().name}",
    reasons: row.items.map(item => item.note()).join("; "),
  }
}

fn Item.note(self) -> Text {
  night = @task.day - @stay.arrival()
  why: Text = match @task.reason {
    :repeat => "night {night}"
    :catch_up => "night {night}, put off from yesterday"
    :declined => "night {night}, declined"
    :checkout => "checkout"
    :move_out => "moved to {@stay.legs[@task.leg + 1].room.name}"
  }

  "{@stay.guest}: {why}"
}
