// How long the jobs take, and which jobs include others. It's kept apart from their rules, since it
// has no say in when they're due. A job is given by its id.
import graph
import ./jobs { RoomType }

pub type Minutes = Int where 1 <= it <= 600

pub data Time { minutes: Minutes, line: Int }

// The rooms that a time is given for.
pub type Rooms = of_type(RoomType) | all_others

pub type Efforts {
  times: Map<(Size, Rooms), Time> = Map(),
  parts: Map<Size, List<Size>> = Map(),  // the jobs that each is said to include
}

pub fn Efforts.new() -> Efforts { Efforts {} }

pub spec fn Efforts.has_time(self, job: Size, rooms: Rooms, time: Time) -> Bool {
  @times.get((job, rooms)) == time
}

pub spec fn Efforts.has_part(self, job: Size, part: Size) -> Bool {
  @parts.get(job) is some(parts) and parts.has(part)
}

// Whether it still has all that it had before.
pub spec fn Efforts.keeps(self, before: Efforts) -> Bool {
  (every key, time in before.times { @times.get(key) == time })
    and every job, parts in before.parts {
      every part in parts { @has_part(job, part) }
    }
}

pub data AlreadyTimed { line: Int }

// If any of these rooms has a time for the job, none of them gets this one.
pub fn Efforts.add_time(edit self, job: Size, places: [Rooms], time: Time) {
  claim if succeeds {
    every rooms in places { @has_time(job, rooms, time) }
  }

  claim @keeps(old self)

  for rooms in places {
    if @times.get((job, rooms)) is some(earlier) { fail AlreadyTimed { line: earlier.line } }
  }

  prove every rooms in places { not @times.has((job, rooms)) }
  for rooms in places { @times[(job, rooms)] = time }
}

pub fn Efforts.minutes(self, job: Size, room_type: RoomType) -> Minutes? {
  (@times.get((job, :of_type(room_type))) else @times.get((job, :all_others)))?.minutes
}

// Returns the types that some job has a time of its own for.
pub fn Efforts.named_types(self) -> List<RoomType> {
  @times.keys().filter_map(((_, rooms)) => if rooms is :of_type(named) { named } else { none })
}

pub data IncludesItself {}

pub fn Efforts.add_part(edit self, job: Size, part: Size) {
  claim if succeeds { @has_part(job, part) }
  claim @keeps(old self)

  if part == job or @included_by([part]).has(job) { fail IncludesItself {} }
  @parts.get_or_insert(job, []).push(part)
}

fn Efforts.parts_of(self, job: Size) -> List<Size> { @parts.get(job) else [] }

// Returns all that these jobs include, directly or through other jobs.
pub fn Efforts.included_by(self, jobs: [Size]) -> Set<Size> {
  graph.reachable(jobs.flat_map(job => @parts_of(job)), job => @parts_of(job))
}
