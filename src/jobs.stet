// The housekeeping jobs, and which of their rules holds in a room.

// A room type's position among those that the rules file declares.
pub type RoomType = Size

// A job's position in the list of jobs.
pub type JobId = Size

pub type JobIds = Map<Text, JobId>  // by name key

// The number of nights between two repeats of a job.
pub type Interval = Int where it >= 1

pub type Scope = everywhere | only(List<RoomType>) | except(List<RoomType>)
pub data Repeat { nights: Interval, skips_checkout: Bool = false }
pub type Timing = repeating(Repeat) | at_checkout
pub data Rule { timing: Timing, scope: Scope = :everywhere }

// A job, with every rule that calls for it.
pub data Job { id: JobId, name: Text, rules: List<Rule> }

// These say what a rule asks for. They're for claims, so they share nothing with the code below.
spec fn Rule.holds_in(self, room_type: RoomType) -> Bool {
  match @scope {
    :everywhere => true
    :only(types) => any named in types { named == room_type }
    :except(types) => every named in types { named != room_type }
  }
}

pub spec fn Rule.asks_every(self, nights: Int, room_type: RoomType, is_checkout_day: Bool) -> Bool {
  @timing is :repeating(repeat)
    and repeat.nights == nights
    and @holds_in(room_type)
    and if is_checkout_day { not repeat.skips_checkout }
}

// Whether `interval` is the shortest that a rule asks for, or is none and no rule asks for any.
pub spec fn Job.has_interval(
  self,
  interval: Interval?,
  room_type: RoomType,
  is_checkout_day: Bool,
) -> Bool {
  is_asked_for = if interval is some(nights) {
    any rule in @rules { rule.asks_every(nights, room_type, is_checkout_day) }
  }

  is_asked_for and every rule in @rules {
    if rule.timing is :repeating(asked)
        and rule.asks_every(asked.nights, room_type, is_checkout_day) {
      interval is some(nights) and nights <= asked.nights
    }
  }
}

pub spec fn Job.has_checkout_rule(self, room_type: RoomType) -> Bool {
  any rule in @rules { rule.timing is :at_checkout and rule.holds_in(room_type) }
}

pub fn Scope.covers(self, room_type: RoomType) -> Bool {
  match self {
    :everywhere => true
    :only(types) => types.has(room_type)
    :except(types) => not types.has(room_type)
  }
}

// Returns none if the rule doesn't ask for repeats in this type of room on such a day.
fn Rule.interval(self, room_type: RoomType, is_checkout_day: Bool) -> Interval? {
  :repeating(repeat) = @timing else return none
  if not @scope.covers(room_type) or (is_checkout_day and repeat.skips_checkout) { return none }
  repeat.nights
}

// When several rules repeat a job in one room, the most frequent wins, since that satisfies them
// all.
pub fn Job.interval(self, room_type: RoomType, is_checkout_day: Bool) -> Interval? {
  claim @has_interval(result, room_type, is_checkout_day)

  @rules.filter_map(rule => rule.interval(room_type, is_checkout_day)).min()
}

pub fn Job.is_done_at_checkout(self, room_type: RoomType) -> Bool {
  claim result == @has_checkout_rule(room_type)

  @rules.any(rule => rule.timing is :at_checkout and rule.scope.covers(room_type))
}

pub fn Job.repeats(self) -> Bool { @rules.any(rule => rule.timing is :repeating(_)) }
