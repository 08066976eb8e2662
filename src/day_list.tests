// Runs a small hotel a day at a time, from the README's words, and writes its two files as it goes.
// The program has to reach the same lists from those files.
import ./rulebook
import ./stay_file

table Place   | number: Int | is_suite: Bool {
  nine        | 9           | false
  ten         | 10          | false
  lower_suite | 30          | true
  upper_suite | 200         | true
}

type Chore = sheets | towels
type Nights = Int where 1 <= it <= 4
type When = repeating(Nights, Bool) | at_checkout
type Where = anywhere | suites | not_suites
data Policy { chore: Chore, when: When, rooms: Where }

// A guest is named by the room that they're in. A step that isn't possible is skipped.
type Step = wait(Nights) | arrive(Place) | leave(Place) | move(Place, Place) | decline(Place, Chore)

fn Policy.line(self) -> Text {
  rooms = match @rooms {
    :anywhere => ""
    :suites => " in suites"
    :not_suites => " except in suites"
  }

  match @when {
    :repeating(nights, false) => "{@chore.name}: every {nights} nights{rooms}\n"
    :repeating(nights, true) => "{@chore.name}: every {nights} nights{rooms} except at checkout\n"
    :at_checkout => "{@chore.name}: at checkout{rooms}\n"
  }
}

fn Policy.covers(self, chore: Chore, place: Place) -> Bool {
  @chore == chore and (@rooms is :anywhere or (@rooms is :suites) == place.is_suite)
}

data Guest {
  first_place: Place,
  place: Place,
  arrived: Int,
  left: Int? = none,
  events: Text = "",
  last_done: Map<Chore, Int> = Map(),
  declined_on: Set<(Chore, Int)> = Set(),
  put_off_on: Map<Chore, Int> = Map(),
  vacated_today: List<(Place, Text)> = [],
}

data Hotel {
  policies: List<Policy>,
  today: Int = 0,
  guests: List<Guest> = [],
  lines: List<Text> = [],
}

// Day 0 is Sunday 2028-02-20, so that runs cross a leap day.
fn date(day: Int) -> time.Date {
  time.Date.of(2028, 2, 20)?.plus_days(day) else panic("a run is short")
}

fn Hotel.guest_in(self, place: Place) -> Int? {
  @guests.find_where(guest => guest.left is none and guest.place == place)
}

fn Hotel.take_step(edit self, step: Step) {
  match step {
    :wait(nights) => for _ in 0..nights { @end_day() }
    :arrive(place) => if @guest_in(place) is none {
      @guests.push(Guest { first_place: place, place, arrived: @today })
    }
    :leave(place) => if @guest_in(place) is some(at) {
      @guests[at].left = @today
      @guests[at].vacated_today.push((place, "checkout"))
    }
    :move(from, to) => if @guest_in(from) is some(at) and @guest_in(to) is none {
      @guests[at].place = to
      @guests[at].vacated_today.push((from, "moved to {to.number}"))
      @guests[at].events.add("moved {date(@today)} to {to.number}\n")
    }
    :decline(place, chore) => {
      repeats = @policies.any(policy => policy.chore == chore and policy.when is not :at_checkout)
      if repeats and @guest_in(place) is some(at) {
        _ = @guests[at].declined_on.add((chore, @today))
        @guests[at].events.add("declined {date(@today)}: {chore.name}\n")
      }
    }
  }
}

// Does or puts off the chore if any rule makes it due, and returns the list's note for it.
fn Guest.serve(edit self, chore: Chore, today: Int, policies: [Policy]) -> Text? {
  since = @last_done.get(chore) else @arrived
  is_due = policies.any(policy => {
    policy.covers(chore, @place)
      and policy.when is :repeating(nights, skips_checkout)
      and not (skips_checkout and @left == today)
      and (today - since >= nights or @put_off_on.has(chore))
  })

  if not is_due { return none }

  night = "night {today - @arrived}"
  if @declined_on.has((chore, today)) {
    @put_off_on[chore] = today
    return "{night}, declined"
  }

  @last_done[chore] = today
  if @put_off_on.swap_remove(chore) == today - 1 {
    "{night}, put off from yesterday"
  } else {
    night
  }
}

fn Hotel.notes_for(edit self, place: Place, chore: Chore) -> List<Text> {
  at_checkout = @policies.any(policy => policy.covers(chore, place) and policy.when is :at_checkout)
  var notes = List<Text>()
  for at in 0..@guests.size {
    edit guest = @guests[at]
    is_here = guest.place == place and (guest.left is none or guest.left == @today)
    if is_here and guest.serve(chore, @today, @policies) is some(note) {
      notes.push("G{at}: {note}")
    }

    for (vacated, note) in guest.vacated_today {
      if at_checkout and vacated == place { notes.push("G{at}: {note}") }
    }
  }

  notes
}

fn Hotel.end_day(edit self) {
  var chores = List<Chore>(), rows = List<Text>()
  for policy in @policies { chores.push_unique(policy.chore) }
  for place in Place.all {
    for chore in chores {
      notes = @notes_for(place, chore)
      if notes.is_empty() { continue }
      box = if notes.all(note => note.ends_with("declined")) { "[-]" } else { "[ ]" }
      rows.push("{place.number} {box} {chore.name} {notes.join("; ")}")
    }
  }

  if not rows.is_empty() {
    if not @lines.is_empty() { @lines.push("") }
    weekday = ["Sun", "Mon", "Tues", "Wednes", "Thurs", "Fri", "Satur"][@today % 7]
    @lines.push("{weekday}day {date(@today)}")
    @lines.append(rows)
  }

  for edit guest in @guests { guest.vacated_today.clear() }
  @today += 1
}

fn Hotel.stay_file(self) -> Text {
  var text = ""
  for at, guest in @guests {
    left = guest.left else panic("everyone has left")
    text.add("stay {date(guest.arrived)} to {date(left)} in {guest.first_place.number}: G{at}\n")
    text.add(guest.events)
  }

  text
}

fn expect_same_lists(policies: [Policy], steps: [Step]) {
  var hotel = Hotel { policies: copy policies[..] }
  for step in [Step.arrive(:nine), :arrive(:lower_suite)] { hotel.take_step(step) }
  for step in steps { hotel.take_step(step) }
  for place in Place.all { hotel.take_step(:leave(place)) }
  hotel.end_day()
  if hotel.lines.is_empty() { hotel.lines.push("No work is due.") }

  rules = policies.map(policy => policy.line()).join("")
  book = rulebook.parse("rooms 9 to 10 are small\nrooms 30, 200 are suites\n{rules}")
  stays = stay_file.parse(hotel.stay_file(), book).stays
  var printed = List<u8>()
  write(book.jobs, stays, Period { first: none, last: none }, piece => printed.extend(piece))

  text = printed.into_text() else panic("the list is text")
  expect text.lines().map(line => line.words().list().join(" ")) == hotel.lines
}

test "the lists match a hotel that's run a day at a time" (
  policies: [Policy; 4],
  steps: List<Step>,
) {
  expect_same_lists(policies, steps)
}

// Generated steps seldom decline a job that's due and then move to a room with other rules.
test "they match for every timing of a decline and a move between types of room" {
  policies = [
    Policy { chore: :towels, when: :repeating(each(1, 2), false), rooms: :suites },
    Policy { chore: :towels, when: :repeating(4, false), rooms: each(:not_suites, :suites) },
  ]
  (from, to) = each((Place.nine, Place.upper_suite), (Place.lower_suite, Place.ten))
  expect_same_lists(policies, [
    :wait(each(1, 2, 3, 4)),
    :decline(from, :towels),
    :wait(each(1, 2)),
    :move(from, to),
    :wait(4),
    :move(to, from),
    :wait(4),
  ])
}
