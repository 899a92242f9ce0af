// Follows a job of many processes from one reading to the next, with a history for each.
import ./history { History }
import ./holding { Holding }
import ./ids { Id }
import ./layout { Spare }
import ./readings { Job, Problem, ProcessReading, TreeReading }
import ./room { Room }
import ./snapshot { Snapshot }
import ./tally
import ./threads { Ticks }
import ./window { Window }

pub type Member {
  pub readonly history: History,  // as if a watch of it alone had begun at its first reading
  pub readonly rank: Id?,
  // The most of each part that any reading had, and that no launch would move.
  pub readonly staying: Holding = Holding {},
  // Where its first, fullest and last readings are in the family's timeline.
  pub readonly first_at: Size,
  pub readonly fullest_at: Size = 0,
  pub readonly last_at: Size = 0,
  last_holding: Holding = Holding {},
  first_ms: Size,
}

// True if the process is in any of the window's readings.
pub fn Member.is_shown(self) -> Bool { not @history.window.is_empty() }

// A process's part in one reading. It may map hundreds of files, so a long watch keeps only how its
// holding differs from the last.
pub data Presence { member: Size, changes: Holding }

// The members, the timeline and the room are those of the whole watch, wherever the window begins.
pub type Family {
  pub readonly job: Job,
  pub readonly window: Window,
  pub readonly members: List<Member> = [],           // in the order that they were first seen
  pub readonly timeline: List<List<Presence>> = [],  // by reading
  pub readonly watched_ms: Size = 0,
  pub readonly room: List<Room> = [],  // by node, when the whole job was fullest
  fullest_bytes: i128 = 0,
  positions: Map<(Id, Ticks), Size> = Map(),  // in `members`, by pid and start time
}
  claim @room.size <= @job.layout.nodes.size
  claim every node, room in @room { room.ordinary <= @job.layout.nodes[node].bytes }

// A worker did at least this much of the busiest process's work.
const worker_percent = 10

pub fn Family.new(take job: Job, take first: TreeReading, from_ms: Size = 0) -> Family {
  var family = Family { job, window: Window(from_ms) }
  family.add(first)
  family
}

// After a failure the family may hold part of the reading, so don't go on with it.
pub fn Family.add(edit self, take reading: TreeReading) {
  TreeReading { after_ms, spare, processes } = take reading
  if after_ms < @watched_ms { fail Problem.out_of_order }
  if processes.is_empty() { fail Problem.no_process }
  if Set.of(processes.map(process => process.pid)).size < processes.size {
    fail Problem.repeated_pid
  }

  @watched_ms = after_ms
  @window.note(after_ms)
  var present = List<Presence>(), snapshots = List<Frozen<Snapshot>>()
  var tallies = tally.by_node(@job.layout.size())
  for process in take processes {
    (at, snapshot) = @follow(process, spare)
    edit member = @members[at]
    now = holding.of(snapshot)
    tally.add(edit tallies, now)
    present.push(Presence { member: at, changes: member.last_holding.changes_to(now) })
    member.last_at = @timeline.size
    member.last_holding = now
    member.staying.raise_to(holding.staying(snapshot))
    if snapshot.bytes.sum() == member.history.fullest.bytes.sum() {
      member.fullest_at = @timeline.size
    }

    snapshots.push(snapshot)
  }

  @timeline.push(present)
  total = tallies.sum(on_node => on_node.amounts().total())
  if total >= @fullest_bytes {
    @fullest_bytes = total
    @room = room.of_plan(@job.layout, spare, snapshots, tallies)
  }
}

// Adds to the process's history, and returns its position in `members` and its memory.
fn Family.follow(
  edit self,
  take process: ProcessReading,
  spare: [Spare],
) -> (Size, Frozen<Snapshot>) {
  key = (process.pid, process.started)
  rank = process.rank
  if @positions.get(key) is some(at) {
    edit member = @members[at]
    member.rank = rank
    member.history.rename(process.name)
    return (at, member.history.add(process.alone(@watched_ms - member.first_ms, spare)))
  }

  job = Job { ..@job, pid: process.pid, name: process.name, tree: none }
  at = @members.size
  @members.push(Member {
    history: History(job, process.alone(0, spare), max(@window.from_ms - @watched_ms, 0)),
    rank,
    first_at: @timeline.size,
    first_ms: @watched_ms,
  })

  @positions[key] = at
  (at, @members[at].history.fullest)
}

// Plays back the first `count` readings, for just the members that `is_followed` picks. After each,
// `visit` is given its position and every member's latest holding. Returns the last of those.
pub fn Family.replay(
  self,
  count: Size,
  is_followed: fn(Size) -> Bool,
  visit: fn(Int, [Holding]),
) -> ignorable List<Holding> {
  var holdings = List.filled(@members.size, Holding {})
  for reading, present in @timeline[..count] {
    for process in present {
      if is_followed(process.member) { holdings[process.member].apply(process.changes) }
    }

    visit(reading, holdings)
  }

  holdings
}

// Returns the positions in `members` of the reading's processes.
pub fn Family.present_at(self, reading: Size) -> List<Size> {
  @timeline[reading].map(process => process.member)
}

// Returns what each of a reading's processes has, by its position in `members`.
pub fn Family.holdings_at(self, reading: Size) -> Map<Size, Holding> {
  present = Set.of(@present_at(reading))
  var holdings = Map<Size, Holding>()
  for member, held in @replay(reading + 1, member => present.has(member), (_, _) => {}) {
    if present.has(member) { holdings[member] = held }
  }

  holdings
}

// Returns the workers' positions in `members`, in order of pid, and then as they were first seen.
pub fn Family.workers(self) -> List<Size> {
  work = @members.map(member => member.history.ticks().sum())
  most = work.max() else 0
  List
    .filled_by(work.size, at => Size(at))
    .filter(at => work[at] > 0 and work[at] * 100 >= most * worker_percent)
    .sorted_by(at => @members[at].history.job.pid)
}

// Returns the position of the process that the watch was given, and not of a later one with its
// pid. There's none if that was farside.
pub fn Family.root_at(self) -> Size? {
  @members.find_where(member => member.history.job.pid == @job.pid)
}

// Returns that process, or else the first of the rest.
pub fn Family.root(self) -> read Member { @members[@root_at() else 0] }

// Returns the root, or the process with the lowest pid if the root has ended before the window.
pub fn Family.root_or_survivor(self) -> read Member {
  require not @window.is_empty()

  if @root().is_shown() { return @root() }
  @members.min_by(member => (not member.is_shown(), member.history.job.pid))
    else panic("a reading has a process")
}

pub fn Family.latest_with(self, pid: Id) -> read Member? {
  @members.last_where(member => member.history.job.pid == pid and member.is_shown())
}
