// Cuts a day's rooms into a run for each attendant. It knows only the minutes of each room.

// Whether these cuts give each attendant the next run of rooms, and leave none over. The first
// attendant has the rooms between the first two cuts, and so on.
pub spec fn are_cuts(cuts: [Size], rooms: Int, attendants: Int) -> Bool {
  0 < attendants == cuts.size - 1
    and cuts[0] == 0
    and cuts[attendants] == rooms
    and every at in 0..attendants { cuts[at] <= cuts[at + 1] <= rooms }
}

// Whether nobody's run has more minutes than the limit.
pub spec fn are_within(cuts: [Size], minutes: [Size], limit: Int) -> Bool {
  every at in 0..cuts.size - 1 {
    cuts[at] <= cuts[at + 1] <= minutes.size and minutes[cuts[at]..cuts[at + 1]].sum() <= limit
  }
}

// Whether no other cuts give the busiest attendant fewer minutes.
pub spec fn are_best(cuts: [Size], minutes: [Size]) -> Bool {
  every other: List<Size> {
    every limit: Int {
      if are_cuts(other, minutes.size, cuts.size - 1) and are_within(other, minutes, limit) {
        are_within(cuts, minutes, limit)
      }
    }
  }
}

pub fn share(minutes: [Size], attendants: Size) -> List<Size> {
  require attendants > 0
  claim are_cuts(result, minutes.size, attendants)
  claim are_best(result, minutes)

  totals = running_totals(minutes)
  fewest = fewest_minutes(totals, 0, attendants, totals[minutes.size])
  var cuts: List<Size> = [0], start: Size = 0, limit = fewest
  for done in 0..attendants {
    invariant cuts.size == done + 1 and cuts[0] == 0 and cuts[done] == start
    invariant start <= minutes.size and limit <= fewest

    // The rooms that are left can always be done within the limit, and no run so far has gone over
    // the first limit.
    invariant finishes(totals, start, attendants - done, limit)
    invariant every at in 0..done {
      cuts[at] <= cuts[at + 1] <= minutes.size and totals[cuts[at + 1]] - totals[cuts[at]] <= fewest
    }

    start = run_end(totals, start, limit)
    cuts.push(start)

    // This limit is enough for the rooms that are left, but they may need less.
    limit = fewest_minutes(totals, start, attendants - done - 1, limit)
  }

  prove are_within(cuts, minutes, fewest)
  prove every other: List<Size> {
    every lower: Int {
      if are_cuts(other, minutes.size, attendants) and are_within(other, minutes, lower) {
        fewest <= lower
      }
    }
  } by {
    no_cuts_do_better(minutes, totals, other, lower, fewest)
  }

  cuts
}

spec fn are_totals(totals: [Size], minutes: [Size]) -> Bool {
  totals.size == minutes.size + 1 and every end in 0..totals.size {
    every start in 0..=end { minutes[start..end].sum() == totals[end] - totals[start] }
  }
}

spec fn is_rising(totals: [Size]) -> Bool {
  every later in 0..totals.size {
    every earlier in 0..later { totals[earlier] <= totals[later] }
  }
}

// Returns the minutes that come before each room, and then those of all the rooms.
fn running_totals(minutes: [Size]) -> List<Size> {
  claim are_totals(result, minutes) and is_rising(result) and result[0] == 0

  var totals: List<Size> = [0]
  for at, room in minutes { totals.push(totals[at] + room) }

  totals
}

// The end of the longest run from `start` that doesn't go over the limit.
spec fn farthest(totals: [Size], start: Int, limit: Int) -> Int {
  require 0 <= start < totals.size, limit >= 0
  claim start <= result < totals.size and totals[result] - totals[start] <= limit
  claim every end in result + 1..totals.size { totals[end] - totals[start] > limit }

  last = totals.size - 1
  if totals[last] - totals[start] <= limit { last } else { farthest(totals[..last], start, limit) }
}

// Whether no room is left once each attendant has taken the longest run that they can.
spec fn finishes(totals: [Size], start: Int, attendants: Int, limit: Int) -> Bool {
  require 0 <= start < totals.size, limit >= 0
  claim if start == totals.size - 1 { result }
  decreases attendants

  if attendants <= 0 { return start == totals.size - 1 }
  finishes(totals, farthest(totals, start, limit), attendants - 1, limit)
}

fn run_end(totals: [Size], start: Size, limit: Size) -> Size {
  proved require start < totals.size and is_rising(totals)
  claim result == farthest(totals, start, limit)

  totals.partition_point(total => total - totals[start] <= limit) - 1
}

fn can_finish(totals: [Size], start: Size, attendants: Size, limit: Size) -> Bool {
  proved require start < totals.size and is_rising(totals)
  claim result == finishes(totals, start, attendants, limit)

  var reached = start
  for done in 0..attendants {
    invariant finishes(totals, reached, attendants - done, limit)
      == finishes(totals, start, attendants, limit)

    reached = run_end(totals, reached, limit)
  }

  reached == totals.size - 1
}

// Returns the least limit that they can finish within, given one that's known to be enough. The
// answer is seldom far below that, so the search steps down from there before it bisects.
fn fewest_minutes(totals: [Size], start: Size, attendants: Size, known: Size) -> Size {
  proved require start < totals.size and is_rising(totals)
  proved require finishes(totals, start, attendants, known)
  claim result <= known and finishes(totals, start, attendants, result)
  claim result == 0 or not finishes(totals, start, attendants, result - 1)

  var too_few = -1, enough = known
  while enough - too_few > 1 {
    invariant -1 <= too_few < enough <= known and finishes(totals, start, attendants, enough)

    step = min(known - enough + 1, (enough - too_few) / 2)
    tried = enough - step
    if can_finish(totals, start, attendants, tried) { enough = tried } else { too_few = tried }
  }

  enough
}

// If the longest runs need this many minutes, then so do any others.
proof fn no_cuts_do_better(minutes: [Size], totals: [Size], cuts: [Size], limit: Int, fewest: Int) {
  require are_totals(totals, minutes), is_rising(totals), fewest >= 0
  require fewest == 0 or not finishes(totals, 0, cuts.size - 1, fewest - 1)
  claim if are_cuts(cuts, minutes.size, cuts.size - 1) and are_within(cuts, minutes, limit) {
    fewest <= limit
  }

  if are_cuts(cuts, minutes.size, cuts.size - 1)
      and are_within(cuts, minutes, limit)
      and limit < fewest {
    longest_runs_stay_ahead(totals, cuts, 0, 0, fewest - 1)
  }
}

// Attendants who take the longest runs never fall behind any cuts that are within the same limit.
proof fn longest_runs_stay_ahead(totals: [Size], cuts: [Size], done: Int, start: Int, limit: Int) {
  require is_rising(totals), limit >= 0, are_cuts(cuts, totals.size - 1, cuts.size - 1)
  require every at in 0..cuts.size - 1 { totals[cuts[at + 1]] - totals[cuts[at]] <= limit }
  require 0 <= done < cuts.size, cuts[done] <= start < totals.size
  claim finishes(totals, start, cuts.size - 1 - done, limit)
  decreases cuts.size - done

  if done < cuts.size - 1 {
    longest_runs_stay_ahead(totals, cuts, done + 1, farthest(totals, start, limit), limit)
  }
}
