// Gathers the work of all the stays into a list for each day.
import time
import unicode
import zone
import ./jobs { Job }
import ./rooms { Room }
import ./stays { Day, Stay }
import ./work { Task }

// The days to list, including both ends. An end that's none is open.
pub data Period { first: Day?, last: Day? }

fn Period.touches(self, first: Day, last: Day) -> Bool {
  (@first else last) <= last and first <= (@last else first)
}

pub fn Period.has(self, day: Day) -> Bool { @touches(day, day) }

data Item { stay: read Stay, job: read Job, task: Task }

fn Item.room(self) -> read Room { @stay.legs[@task.leg].room }

// Passes `add` the lists in order of date. A day with no work has no list.
pub fn write<E>(jobs: [Job], stays: [Stay], period: Period, add: fn([u8]) fails E) {
  var by_day = Map<Day, List<Item>>()
  for stay in stays {
    if not period.touches(stay.arrival(), stay.departure()) { continue }
    for job in jobs {
      for task in work.all_tasks(stay, job) {
        if period.has(task.day) {
          by_day.get_or_insert(task.day, []).push(Item { stay, job, task })
        }
      }
    }
  }

  if by_day.is_empty() { add("No work is due.\n") }
  for at, day in by_day.keys().sorted() {
    if at > 0 { add("\n") }
    add(list_for(day, by_day[day]))
  }
}

// A job has one line for a room, even if it's due for two reasons or two guests.
fn list_for(day: Day, items: [Item]) -> Text {
  ordered = items.sorted_by(item => (item.room().key, item.job.id))
  rows = ordered.chunks_by(item => (item.room().key, item.job.id)).map(same => row(same))
  heading = zone.format("%A %F", time.Date.from_day_number(day).start_of_day())
  "{heading}\n{unicode.format_table(rows, [])}"
}

// One guest's declining doesn't excuse a job that's also due for another reason.
fn row(items: [Item]) -> List<Text> {
  box = if items.all(item => item.task.reason is :declined) { "[-]" } else { "[ ]" }
  [
    "  {items[0].room().name}",
    "{box} {items[0].job.name}",
    items.map(item => item.note()).join("; "),
  ]
}

fn Item.note(self) -> Text {
  night = @task.day - @stay.arrival()
  why: Text = match @task.reason {
    :repeat => "night {night}"
    :catch_up => "night {night}, put off from yesterday"
    :declined => "night {night}, declined"
    :checkout => "checkout"
    :move_out => "moved to {@stay.legs[@task.leg + 1].room.name}"
  }

  "{@stay.guest}: {why}"
}
