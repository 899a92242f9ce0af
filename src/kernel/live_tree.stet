// Finds a live process's descendants in /proc, and reads them all.
import io
import ../ids { Id }
import ../layout { Layout }
import ../readings { Job, ProcessReading, TreeReading }
import ../threads { Summary, Thread, Ticks }
import ./live_process { read_process, read_rank, read_summary, read_threads, require_summary }
import ./machine
import ./reads { Unexpected, read_if_alive }

// A process and its descendants.
pub type Tree {
  pub readonly job: Job,
  own_pid: Id?,
  followed: Map<Id, Ticks>,          // each one's start time, by its pid
  warned: Set<(Id, Ticks)> = Set(),  // those that may not be read
  has_begun: Bool = false,
}

// Returns none if there's no such process.
pub fn find(pid: Id, take layout: Layout) -> Tree? {
  summary = try require_summary(pid)
  own_pid = if read_if_alive("/proc/self", "stat") is some(stat) {
    ids.parse_id(stat.cut(' ').0) else fail Unexpected { file: "/proc/self/stat" }
  } else {
    none  // This /proc belongs to a namespace that farside isn't in.
  }

  Tree {
    job: Job { pid, name: summary.name, layout, tree: true },
    own_pid,
    followed: Map.of_pairs([(pid, summary.started)]),
  }
}

// Returns none if there's no process left to read.
pub fn Tree.read(edit self, system: Path, after_ms: Size) -> TreeReading? {
  // Counting pages is slow. If that came between one process's CPU time and the next's, a process
  // could seem to have used more cores than it did.
  var timed = List<(Summary, List<Thread>)>()
  for summary in @find_members() {
    found = read_threads(summary.pid) catch io.Error(error) {
      @leave_out(summary.pid, summary.started, error)
      none
    }

    timed.push((summary, found else continue))
  }

  var processes = List<ProcessReading>()
  for (summary, found) in timed {
    process = read_process(summary, found, read_rank(summary.pid, found)) catch io.Error(error) {
      @leave_out(summary.pid, summary.started, error)
      none
    }

    processes.push(process else continue)
  }

  @has_begun = true
  if processes.is_empty() { return none }
  TreeReading { after_ms, spare: machine.read_spare(system, @job.layout), processes }
}

// Returns those that were already followed and their descendants, in order of pid.
fn Tree.find_members(edit self) -> List<Summary> {
  var members = List<Summary>(), children = Map<Size, List<Summary>>()
  for pid in Set.of(
    io.list_names("/proc").filter_map(name => ids.parse_id(name)) + @followed.keys()
  ) {
    summary = @look_up(pid) else continue
    if @followed.get(pid) == summary.started {
      members.push(summary)
    } else {
      children.get_or_insert(summary.parent, []).push(summary)
    }
  }

  var at = 0
  while at < members.size {
    members.append(children.swap_remove(members[at].pid) else [])
    at += 1
  }

  @followed = Map.of(members, member => (member.pid, member.started))
  members.filter(member => member.pid != @own_pid).sorted_by(member => member.pid)
}

// A server may hide other users' processes, and then nothing says whose children they are.
fn Tree.look_up(edit self, pid: Id) -> Summary? {
  read_summary(pid) catch io.Error(error) {
    if error.reason is not :denied { fail error }
    if @followed.get(pid) is some(started) { @leave_out(pid, started, error) }
    none
  }
}

// Warns once of a process that may not be read. Any other error ends the watch, and so does being
// denied the very process that was asked for, at the start.
fn Tree.leave_out(edit self, pid: Id, started: Ticks, take error: io.Error) {
  if error.reason is not :denied or (pid == @job.pid and not @has_begun) { fail error }
  if @warned.has((pid, started)) { return }
  @warned.add((pid, started))
  Log.line("farside: process {pid} may not be read, and was left out")
}
