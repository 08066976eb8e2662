// Puts the days' lists, or their sheets, one after another.
import ./day_list { ByDay }
import ./sheets { Plan }
import ./stays { Day }

pub type Layout = lists | sheets(Plan)

const no_work = "No work is due.\n"

// All that's printed: the list or the sheets of each of these days, with a blank line between them.
pub spec fn printout(days: [Day], by_day: ByDay, layout: Layout) -> [u8] {
  if days.is_empty() { return no_work.bytes }
  days.flat_map(day => section(day, day == days[0], by_day, layout).bytes)
}

pub fn write<E>(days: [Day], by_day: ByDay, layout: Layout, add: fn([u8]) fails E) {
  if days.is_empty() { return add(no_work) }
  for day in days { add(section(day, day == days[0], by_day, layout)) }
}

fn section(day: Day, is_first: Bool, by_day: ByDay, layout: Layout) -> Text {
  claim if layout is :lists {
    list = day_list.list_for(day, by_day[day])
    result == list or result == "\n{list}"
  }

  claim if layout is :sheets(plan) {
    dealt = sheets.sheets_for(day, by_day[day], plan)
    result == dealt or result == "\n{dealt}"
  }

  text = match layout {
    :lists => day_list.list_for(day, by_day[day])
    :sheets(plan) => sheets.sheets_for(day, by_day[day], plan)
  }

  if is_first { text } else { "\n{text}" }
}
