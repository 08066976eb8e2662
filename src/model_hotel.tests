// Runs a small hotel a day at a time, from the README's words, and writes its two files as it goes.
// The program has to reach the same lists from those files.
import random
import time
import ./model_sharing

pub type Kind = singles | suites | lofts

pub table Place | number: Int | kind: Kind {
  nine          | 9           | :singles
  ten           | 10          | :singles
  lower_suite   | 30          | :suites
  loft          | 41          | :lofts
  upper_suite   | 200         | :suites
}

const rooms_lines = """
  types are singles, suites and lofts
  rooms 9 to 10 are singles
  rooms 30, 200 are suites
  room 41 are lofts

  """

pub type Chore = sheets | towels
pub type Nights = Int where 1 <= it <= 4
pub type When = repeating(Nights, Bool) | at_checkout
pub type Kinds = List<Kind> where 1 <= it.size <= 3
pub type Where = anywhere | only(Kinds) | except(Kinds)
pub data Policy { chore: Chore, when: When, rooms: Where }

// Days are numbered as they are for `date`. Six of these can't take off the whole week.
pub type Closure = weekly(DayOfWeek) | once(EarlyDay)
pub type Closures = List<Closure> where it.size <= 6
pub type DayOfWeek = Int where 0 <= it <= 6
pub type EarlyDay = Int where 0 <= it <= 15

fn weekday(day: Int) -> Text {
  "{["Sun", "Mon", "Tues", "Wednes", "Thurs", "Fri", "Satur"][day % 7]}day"
}

fn Closure.line(self) -> Text {
  match self {
    :weekly(day) => "days off are {weekday(day)}s\n"
    :once(day) => "days off are {date(day)}\n"
  }
}

// A guest is named by the room that they're in. A step that isn't possible is skipped.
pub type Step =
  | wait(Nights)
  | arrive(Place)
  | leave(Place)
  | move(Place, Place)
  | decline(Place, Chore)
  | do_not_disturb(Place)

fn Policy.line(self) -> Text {
  rooms = match @rooms {
    :anywhere => ""
    :only(kinds) => " in {kinds.map(kind => "{kind.name}").join(" and ")}"
    :except(kinds) => " except in {kinds.map(kind => "{kind.name}").join(", ")}"
  }

  match @when {
    :repeating(nights, false) => "{@chore.name}: every {nights} nights{rooms}\n"
    :repeating(nights, true) => "{@chore.name}: every {nights} nights{rooms} except at checkout\n"
    :at_checkout => "{@chore.name}: at checkout{rooms}\n"
  }
}

fn Policy.covers(self, chore: Chore, place: Place) -> Bool {
  @chore == chore and match @rooms {
    :anywhere => true
    :only(kinds) => kinds.any(kind => kind == place.kind)
    :except(kinds) => kinds.all(kind => kind != place.kind)
  }
}

// A line below a stay. `named_decline` has the day and the chore, if it declines one by name.
data Event { line: Text, named_decline: (Int, Chore)? = none }

data Guest {
  first_place: Place,
  place: Place,
  arrived: Int,
  left: Int? = none,
  events: List<Event> = [],
  last_done: Map<Chore, Int> = Map(),
  declined_on: Set<(Chore, Int)> = Set(),
  put_off_on: Map<Chore, Int> = Map(),
  waiting: Set<Chore> = Set(),  // for the next working day
  vacated_today: List<(Place, Text)> = [],
}

// `guest` is a position among the guests, who are in the order of their arrival.
data Note { guest: Int, why: Text }
data Entry { day: Int, place: Place, chore: Chore, notes: List<Note> }

// A guest's coming to a room, or going from it.
data Passage { day: Int, place: Place, guest: Int }

pub type Hotel {
  policies: List<Policy>,
  closures: List<Closure>,
  pub readonly today: Int = 0,
  guests: List<Guest> = [],
  entries: List<Entry> = [],
  comings: List<Passage> = [],
  goings: List<Passage> = [],
}

// Day 0 is Sunday 2028-02-20, so that runs cross a leap day.
pub fn date(day: Int) -> time.Date {
  time.Date.of(2028, 2, 20)?.plus_days(day) else panic("a run is short")
}

fn Hotel.guest_in(self, place: Place) -> Int? {
  @guests.find_where(guest => guest.left is none and guest.place == place)
}

fn Hotel.take_step(edit self, step: Step) {
  match step {
    :wait(nights) => for _ in 0..nights { @end_day() }
    :arrive(place) => if @guest_in(place) is none {
      @comings.push(Passage { day: @today, place, guest: @guests.size })
      @guests.push(Guest { first_place: place, place, arrived: @today })
    }
    :leave(place) => if @guest_in(place) is some(at) {
      @goings.push(Passage { day: @today, place, guest: at })
      @guests[at].left = @today
      @guests[at].vacated_today.push((place, "checkout"))
    }
    :move(from, to) => if @guest_in(from) is some(at) and @guest_in(to) is none {
      @goings.push(Passage { day: @today, place: from, guest: at })
      @comings.push(Passage { day: @today, place: to, guest: at })
      @guests[at].place = to
      @guests[at].vacated_today.push((from, "moved to {to.number}"))
      @guests[at].events.push(Event { line: "moved {date(@today)} to {to.number}" })
    }
    :decline(place, chore) => {
      repeats = @policies.any(policy => policy.chore == chore and policy.when is not :at_checkout)
      if repeats and @guest_in(place) is some(at) {
        _ = @guests[at].declined_on.add((chore, @today))
        line = "declined {date(@today)}: {chore.name}"
        @guests[at].events.push(Event { line, named_decline: (@today, chore) })
      }
    }
    :do_not_disturb(place) => if @guest_in(place) is some(at) {
      for chore in Chore.all { _ = @guests[at].declined_on.add((chore, @today)) }
      @guests[at].events.push(Event { line: "declined {date(@today)}: everything" })
    }
  }
}

// Does or puts off the chore if any rule makes it due, and returns the list's note for it.
fn Guest.serve(edit self, chore: Chore, today: Int, policies: [Policy], is_off: Bool) -> Text? {
  since = @last_done.get(chore) else @arrived
  is_due = policies.any(policy => {
    policy.covers(chore, @place)
      and policy.when is :repeating(nights, skips_checkout)
      and not (skips_checkout and @left == today)
      and (today - since >= nights or @put_off_on.has(chore) or @waiting.has(chore))
  })

  if not is_due { return none }
  if is_off {
    @waiting.add(chore)
    return none
  }

  _ = @waiting.swap_remove(chore)
  night = "night {today - @arrived}"
  if @declined_on.has((chore, today)) {
    @put_off_on[chore] = today
    return "{night}, declined"
  }

  @last_done[chore] = today
  if @put_off_on.swap_remove(chore) == today - 1 {
    "{night}, put off from yesterday"
  } else {
    night
  }
}

fn Hotel.notes_for(edit self, place: Place, chore: Chore) -> List<Note> {
  at_checkout = @policies.any(policy => policy.covers(chore, place) and policy.when is :at_checkout)
  is_off = @closures.any(closure => match closure {
    :weekly(day) => day == @today % 7
    :once(day) => day == @today
  })

  var notes = List<Note>()
  for at in 0..@guests.size {
    edit guest = @guests[at]
    is_here = guest.place == place and (guest.left is none or guest.left == @today)
    if is_here and guest.serve(chore, @today, @policies, is_off) is some(why) {
      notes.push(Note { guest: at, why })
    }

    for (vacated, why) in guest.vacated_today {
      if at_checkout and vacated == place { notes.push(Note { guest: at, why }) }
    }
  }

  notes
}

fn Hotel.end_day(edit self) {
  var chores = List<Chore>()
  for policy in @policies { chores.push_unique(policy.chore) }
  for place in Place.all {
    for chore in chores {
      notes = @notes_for(place, chore)
      if not notes.is_empty() { @entries.push(Entry { day: @today, place, chore, notes }) }
    }
  }

  for edit guest in @guests { guest.vacated_today.clear() }
  @today += 1
}

// Starts with two guests, and ends by checking everyone out.
pub fn Hotel.after(policies: [Policy], steps: [Step], closures: [Closure] = []) -> Hotel {
  var hotel = Hotel { policies: copy policies[..], closures: copy closures[..] }
  for step in [Step.arrive(:nine), :arrive(:lower_suite)] { hotel.take_step(step) }
  for step in steps { hotel.take_step(step) }
  for place in Place.all { hotel.take_step(:leave(place)) }
  hotel.end_day()
  hotel
}

pub fn Hotel.rules_file(self) -> Text {
  rooms_lines
    + @policies.map(policy => policy.line()).join("")
    + @closures.map(closure => closure.line()).join("")
}

// Returns the guests in an order for the stay file, which needn't be the order of their dates.
pub fn Hotel.shuffled_guests(self, seed: u64) -> List<Int> {
  var order = List.filled_by(@guests.size, at => Int(at)), rng = random.new(seed)
  rng.shuffle(edit order)
  order
}

pub fn Hotel.stay_file(self, order: [Int]) -> Text {
  var text = ""
  for at in order {
    guest = @guests[at]
    left = guest.left else panic("everyone has left")
    text.add("stay {date(guest.arrived)} to {date(left)} in {guest.first_place.number}: G{at}\n")
    for event in guest.events { text.add("{event.line}\n") }
  }

  text
}

fn Entry.is_declined(self) -> Bool { @notes.all(note => note.why.ends_with("declined")) }

fn heading(day: Int) -> Text { "{weekday(day)} {date(day)}" }

// The guests on one line are in the stay file's order. A sheet adds `rush` and `takes`.
fn Entry.line(self, order: [Int], rush: Str = "", takes: Str = "") -> Text {
  notes = order.flat_map(guest => @notes.filter(note => note.guest == guest))
  box = if @is_declined() { "[-]" } else { "[ ]" }
  reasons = notes.map(note => "G{note.guest}: {note.why}").join("; ")
  "{@place.number}{rush} {box} {@chore.name}{takes} {reasons}"
}

// Returns the lines of these days' lists, with single spaces between their columns.
pub fn Hotel.lists(self, order: [Int], first: Int, last: Int) -> List<Text> {
  var lines = List<Text>()
  for day in first..=last {
    entries = @entries.filter(entry => entry.day == day)
    if entries.is_empty() { continue }
    if not lines.is_empty() { lines.push("") }
    lines.push(heading(day))
    for entry in entries { lines.push(entry.line(order)) }
  }

  if lines.is_empty() { ["No work is due."] } else { lines }
}

// Returns the warning for each line that declines a job by name, on one of these days, when the
// guest had no such job to decline. It only says that a job isn't due if the lists agree.
pub fn Hotel.warnings(self, order: [Int], first: Int, last: Int) -> Text {
  var text = "", line_number = 0
  for guest in order {
    line_number += 1
    for event in @guests[guest].events {
      line_number += 1
      (day, chore) = event.named_decline else continue
      notes = @entries
        .filter(entry => entry.day == day and entry.chore == chore)
        .flat_map(entry => entry.notes.filter(note => note.guest == guest))
      if notes.any(note => note.why.ends_with("declined")) or day < first or day > last { continue }
      why = if notes.is_empty() { "isn't due" } else { "is a checkout job" }
      text.add("stays, line {line_number}: warning: \"{chore.name}\" {why} that day, ")
      text.add("so this changes nothing\n    {event.line}\n")
    }
  }

  text
}

pub type Minutes = Int where 1 <= it <= 600

// A chore's time in one kind of room, or with no kind, in all the others.
pub data Estimate { chore: Chore, kind: Kind?, minutes: Minutes }

// `includer` is the chore that includes the other one.
pub data Workload { times: List<Estimate>, includer: Chore? }

fn Hotel.has_rule_for(self, chore: Chore) -> Bool { @policies.any(policy => policy.chore == chore) }

// Leaves out what would be a mistake: a second time, or a chore that has no rule.
pub fn Hotel.allowed(self, workload: Workload) -> Workload {
  var times = List<Estimate>()
  for given in workload.times {
    is_second = times.any(other => other.chore == given.chore and other.kind == given.kind)
    if @has_rule_for(given.chore) and not is_second { times.push(given) }
  }

  has_both = Chore.all.all(chore => @has_rule_for(chore))
  Workload { times, includer: if has_both { workload.includer } else { none } }
}

pub fn Workload.lines(self) -> Text {
  var text = ""
  for given in @times {
    rooms = if given.kind is some(kind) { " in {kind.name}" } else { "" }
    text.add("{given.chore.name}: takes {given.minutes} minutes{rooms}\n")
  }

  match @includer {
    none => text
    some(:sheets) => "{text}sheets: includes towels\n"
    some(:towels) => "{text}towels: includes sheets\n"
  }
}

fn Workload.minutes(self, chore: Chore, place: Place) -> Int? {
  for kind in [some(place.kind), none] {
    for given in @times {
      if given.chore == chore and given.kind == kind { return given.minutes }
    }
  }

  none
}

// Returns the numbers of the lines of `rules_file` that cover a room where their chore has no time.
pub fn Hotel.untimed_lines(self, workload: Workload) -> List<Int> {
  var found = List<Int>()
  for at, policy in @policies {
    is_untimed = Place.all.any(place => {
      policy.covers(policy.chore, place) and workload.minutes(policy.chore, place) is none
    })

    if is_untimed { found.push(rooms_lines.lines().size + at + 1) }
  }

  found
}

fn Hotel.is_rush(self, day: Int, place: Place) -> Bool {
  @goings.any(going => @comings.any(coming => {
    going.day == day
      and coming.day == day
      and going.place == place
      and coming.place == place
      and coming.guest != going.guest
  }))
}

// Returns the minutes that an entry counts, or none if it's included in another.
fn Hotel.counted(self, entry: Entry, workload: Workload) -> Int? {
  if entry.is_declined() { return 0 }
  is_included = @entries.any(other => {
    other.day == entry.day
      and other.place == entry.place
      and other.chore != entry.chore
      and workload.includer == other.chore
      and not other.is_declined()
  })

  if is_included { return none }
  workload.minutes(entry.chore, entry.place) else panic("the test gives every chore a time")
}

fn Hotel.room_minutes(self, day: Int, place: Place, workload: Workload) -> Int {
  here = @entries.filter(entry => entry.day == day and entry.place == place)
  here.sum(entry => @counted(entry, workload) else 0)
}

// Returns the lines below the heading of the sheet for these rooms.
fn Hotel.sheet(self, order: [Int], day: Int, run: [Place], workload: Workload) -> List<Text> {
  var lines = List<Text>()
  for is_rush in [true, false] {
    for entry in @entries {
      if entry.day != day or not run.has(entry.place) { continue }
      if @is_rush(day, entry.place) != is_rush { continue }
      takes = if @counted(entry, workload) is some(minutes) {
        " {minutes} min"
      } else {
        " included"
      }

      lines.push(entry.line(order, if is_rush { " RUSH" } else { "" }, takes))
    }
  }

  lines
}

// Returns the lines of these days' sheets, for attendants called A0, A1 and so on.
pub fn Hotel.sheets(
  self,
  order: [Int],
  first: Int,
  last: Int,
  workload: Workload,
  attendants: Int,
) -> List<Text> {
  var lines = List<Text>()
  for day in first..=last {
    places = Place.all.filter(place => @entries.any(e => e.day == day and e.place == place))
    if places.is_empty() { continue }

    minutes = places.map(place => @room_minutes(day, place, workload))
    var start = 0
    for attendant, length in model_sharing.run_lengths(minutes, attendants) {
      if not lines.is_empty() { lines.push("") }
      lines.push("{heading(day)}: A{attendant}, {minutes[start..start + length].sum()} min")
      lines.append(@sheet(order, day, places[start..start + length], workload))
      start += length
    }
  }

  if lines.is_empty() { ["No work is due."] } else { lines }
}
