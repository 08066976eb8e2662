// Cuts a day's rooms into a run for each attendant. It knows only the minutes of each room.

// Returns the cuts, from 0 to the number of rooms. The first attendant has the rooms between the
// first two cuts, and so on.
pub fn share(minutes: [Size], attendants: Size) -> List<Size> {
  require attendants > 0

  totals = running_totals(minutes)
  var cuts: List<Size> = [0], start: Size = 0, limit = totals[minutes.size]
  for done in 0..attendants {
    // The last limit is enough for the rooms that are left, but they may need less.
    limit = fewest_minutes(totals, start, attendants - done, limit)
    start = run_end(totals, start, limit)
    cuts.push(start)
  }

  cuts
}

// Returns the minutes that come before each room, and then those of all the rooms.
fn running_totals(minutes: [Size]) -> List<Size> {
  var totals: List<Size> = [0]
  for at, room in minutes { totals.push(totals[at] + room) }
  totals
}

// Returns the end of the longest run from `start` that doesn't go over the limit.
fn run_end(totals: [Size], start: Size, limit: Size) -> Size {
  totals.partition_point(total => total - totals[start] <= limit) - 1
}

// Whether the attendants can do the rooms from `start` on, with nobody going over the limit.
fn can_finish(totals: [Size], start: Size, attendants: Size, limit: Size) -> Bool {
  var reached = start
  for _ in 0..attendants { reached = run_end(totals, reached, limit) }
  reached == totals.size - 1
}

// Returns the least limit that they can finish within, given one that's known to be enough. The
// answer is seldom far below that, so the search steps down from there before it bisects.
fn fewest_minutes(totals: [Size], start: Size, attendants: Size, known: Size) -> Size {
  var too_few = -1, enough = known
  while enough - too_few > 1 {
    step = min(known - enough + 1, (enough - too_few) / 2)
    tried = enough - step
    if can_finish(totals, start, attendants, tried) { enough = tried } else { too_few = tried }
  }

  enough
}
