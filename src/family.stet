// Follows a job of many processes from one reading to the next, with a history for each.
import ./history { History, Problem }
import ./ids { Id }
import ./layout { Spare }
import ./readings { Job, ProcessReading, TreeReading }
import ./threads { Ticks }

pub type Member {
  pub readonly history: History,  // as if a watch of it alone had begun at its first reading
  pub readonly rank: Id?,
  first_ms: Size,
}

// A process's part in one reading.
pub data Presence { member: Size }

pub type Family {
  pub readonly job: Job,
  pub readonly members: List<Member> = [],           // in the order that they were first seen
  pub readonly timeline: List<List<Presence>> = [],  // by reading
  pub readonly watched_ms: Size = 0,
  positions: Map<(Id, Ticks), Size> = Map(),  // in `members`, by pid and start time
}

// A worker did at least this much of the busiest process's work.
const worker_percent = 10

pub fn Family.new(take job: Job, take first: TreeReading) -> Family {
  var family = Family { job }
  family.add(first)
  family
}

// After a failure the family may hold part of the reading, so don't go on with it.
pub fn Family.add(edit self, take reading: TreeReading) {
  TreeReading { after_ms, spare, processes } = take reading
  if after_ms < @watched_ms { fail Problem.out_of_order }
  if processes.is_empty() { fail Problem.no_process }
  if Set.of(processes.map(process => process.pid)).size < processes.size {
    fail Problem.repeated_pid
  }

  @watched_ms = after_ms
  var present = List<Presence>()
  for process in take processes { present.push(Presence { member: @follow(process, spare) }) }
  @timeline.push(present)
}

// Returns the process's position in `members`.
fn Family.follow(edit self, take process: ProcessReading, spare: [Spare]) -> Size {
  key = (process.pid, process.started)
  rank = process.rank
  if @positions.get(key) is some(at) {
    edit member = @members[at]
    member.rank = rank
    member.history.rename(process.name)
    member.history.add(process.alone(@watched_ms - member.first_ms, spare))
    return at
  }

  job = Job { ..@job, pid: process.pid, name: process.name, tree: none }
  history = History(job, process.alone(0, spare))
  @positions[key] = @members.size
  @members.push(Member { history, rank, first_ms: @watched_ms })
  @members.size - 1
}

// Returns the workers' positions in `members`, in order of pid.
pub fn Family.workers(self) -> List<Size> {
  work = @members.map(member => member.history.ticks().sum())
  most = work.max() else 0
  List
    .filled_by(work.size, at => Size(at))
    .filter(at => work[at] > 0 and work[at] * 100 >= most * worker_percent)
    .sorted_by(at => @members[at].history.job.pid)
}

// Returns the process that the watch was given, or the first of the rest if that was farside.
pub fn Family.root(self) -> read Member {
  @members[@members.find_where(member => member.history.job.pid == @job.pid) else 0]
}

pub fn Family.latest_with(self, pid: Id) -> read Member? {
  @members.last_where(member => member.history.job.pid == pid)
}
