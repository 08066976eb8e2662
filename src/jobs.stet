// The housekeeping jobs, and which of their rules holds in a room.

// A room type's position among those that the rules file declares.
pub type RoomType = Size

// The number of nights between two repeats of a job.
pub type Interval = Int where it >= 1

pub type Scope = everywhere | only(List<RoomType>) | except(List<RoomType>)
pub data Repeat { nights: Interval, skips_checkout: Bool = false }
pub type Timing = repeating(Repeat) | at_checkout
pub data Rule { timing: Timing, scope: Scope = :everywhere }

// A job, with every rule that calls for it. `id` is its position in the list of jobs.
pub data Job { id: Size, name: Text, rules: List<Rule> }

fn Scope.covers(self, room_type: RoomType) -> Bool {
  match self {
    :everywhere => true
    :only(types) => types.has(room_type)
    :except(types) => not types.has(room_type)
  }
}

// Returns none if the rule doesn't ask for repeats in this type of room on such a day.
fn Rule.interval(self, room_type: RoomType, is_checkout_day: Bool) -> Interval? {
  :repeating(repeat) = @timing else return none
  if not @scope.covers(room_type) or (is_checkout_day and repeat.skips_checkout) { return none }
  repeat.nights
}

// When several rules repeat a job in one room, the most frequent wins, since that satisfies them
// all.
pub fn Job.interval(self, room_type: RoomType, is_checkout_day: Bool) -> Interval? {
  claim every rule in @rules {
    if rule.interval(room_type, is_checkout_day) is some(asked) {
      result is some(nights) and nights <= asked
    }
  }

  claim if result is not none {
    any rule in @rules { rule.interval(room_type, is_checkout_day) == result }
  }

  @rules.filter_map(rule => rule.interval(room_type, is_checkout_day)).min()
}

pub fn Job.is_done_at_checkout(self, room_type: RoomType) -> Bool {
  @rules.any(rule => rule.timing is :at_checkout and rule.scope.covers(room_type))
}

pub fn Job.repeats(self) -> Bool { @rules.any(rule => rule.timing is :repeating(_)) }
