// How long the jobs take, and which jobs include others. It's kept apart from their rules, since it
// has no say in when they're due.
import graph
import ./jobs { JobId, RoomType }

pub type Minutes = Int where 1 <= it <= 600

// How long a job takes, and the line that says so.
pub data Estimate { minutes: Minutes, line_number: Int }

// Where a time holds: in one type of room, or in all the types that have no time of their own.
pub type TimeScope = of_type(RoomType) | all_others

pub type Workload {
  times: Map<(JobId, TimeScope), Estimate> = Map(),
  parts: Map<JobId, List<JobId>> = Map(),  // the jobs that each is said to include
}

pub fn Workload.new() -> Workload { Workload {} }

pub spec fn Workload.has_time(self, job: JobId, scope: TimeScope, estimate: Estimate) -> Bool {
  @times.get((job, scope)) == estimate
}

pub spec fn Workload.has_part(self, job: JobId, part: JobId) -> Bool {
  @parts.get(job) is some(parts) and parts.has(part)
}

// Whether it still has all that it had before.
pub spec fn Workload.keeps(self, before: Workload) -> Bool {
  (every key, estimate in before.times { @times.get(key) == estimate })
    and every job, parts in before.parts {
      every part in parts { @has_part(job, part) }
    }
}

pub data AlreadyTimed { line_number: Int }

// If any of these scopes has a time for the job, none of them gets this one.
pub fn Workload.add_time(edit self, job: JobId, scopes: [TimeScope], estimate: Estimate) {
  claim if succeeds {
    every scope in scopes { @has_time(job, scope, estimate) }
  }

  claim @keeps(old self)

  for scope in scopes {
    if @times.get((job, scope)) is some(earlier) {
      fail AlreadyTimed { line_number: earlier.line_number }
    }
  }

  prove every scope in scopes { not @times.has((job, scope)) }
  for scope in scopes { @times[(job, scope)] = estimate }
}

pub fn Workload.minutes(self, job: JobId, room_type: RoomType) -> Minutes? {
  (@times.get((job, :of_type(room_type))) else @times.get((job, :all_others)))?.minutes
}

// Returns the types that some job has a time of its own for.
pub fn Workload.named_types(self) -> List<RoomType> {
  @times.keys().filter_map(((_, scope)) => if scope is :of_type(named) { named } else { none })
}

pub data IncludesItself {}

pub fn Workload.add_part(edit self, job: JobId, part: JobId) {
  claim if succeeds { @has_part(job, part) }
  claim @keeps(old self)

  if part == job or @included_by([part]).has(job) { fail IncludesItself {} }
  @parts.get_or_insert(job, []).push(part)
}

fn Workload.parts_of(self, job: JobId) -> List<JobId> { @parts.get(job) else [] }

// Returns all that these jobs include, directly or through other jobs.
pub fn Workload.included_by(self, jobs: [JobId]) -> Set<JobId> {
  graph.reachable(jobs.flat_map(job => @parts_of(job)), job => @parts_of(job))
}
