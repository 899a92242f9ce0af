// Reads one live process from /proc.
import io
import ../environment
import ../ids { Id, IdSet }
import ../layout { Layout }
import ../readings { Job, ProcessReading, Reading }
import ../regions { ByteCount }
import ../threads { Summary, Thread, Ticks }
import ./machine
import ./policy_search
import ./reads { Unexpected, has_ended, read_if_alive }

pub type Process { pub readonly job: Job, started: Ticks }

// Returns none if there's no such process.
pub fn find(pid: Id, take layout: Layout) -> Process? {
  summary = try require_summary(pid)
  Process { job: Job { pid, name: summary.name, layout }, started: summary.started }
}

// Returns none if the process has ended, or is a part of the kernel with no memory of its own.
pub fn Process.read(self, system: Path, after_ms: Size) -> Reading? {
  summary = Summary { ..try require_summary(@job.pid), started: @started }
  found = try read_process(summary, try read_threads(@job.pid), rank: none)
  found.alone(after_ms, machine.read_spare(system, @job.layout))
}

// Returns none if the process has ended, or is a part of the kernel with no memory of its own.
internal fn read_process(summary: Summary, take alive: List<Thread>, rank: Id?) -> ProcessReading? {
  Summary { pid, started, name, ticks, .. } = summary
  (numa_maps, high_water, allowed_nodes) = try read_memory(pid, alive)

  // Another process may have been given the same id.
  if require_summary(pid)?.started != started { return none }

  ProcessReading {
    pid,
    started,
    name,
    rank,
    allowed_nodes,
    high_water,
    ticks,
    threads: alive,
    numa_maps,
  }
}

// As with its memory, only a thread that's alive shows the process's environment. If they've all
// ended, there's no rank, but then there's no memory to read after this either.
internal fn read_rank(pid: Id, alive: [Thread]) -> Id? {
  for thread in alive {
    folder: Path = "/proc/{pid}/task/{thread.id}"
    rank = environment.rank_in(io.read("{folder}/environ")) catch e {
      if e.reason is not :denied | :missing and has_memory(folder) { fail e }
      none
    }

    if has_memory(folder) { return rank }
  }

  none
}

fn has_memory(thread_folder: Path) -> Bool {
  status = read_if_alive(thread_folder, "status") else return false
  threads.status_bytes(status, "VmHWM") is not none
}

// Returns none if there's no such process.
internal fn read_summary(pid: Id) -> Summary? {
  stat = try read_if_alive("/proc/{pid}", "stat")
  threads.summary(stat) catch _ { fail unexpected_stat(pid) }
}

// The same for a process that has to be readable. Any error is reported as a file that makes no
// sense.
internal fn require_summary(pid: Id) -> Summary? {
  read_summary(pid) catch io.Error(_) { fail unexpected_stat(pid) }
}

fn unexpected_stat(pid: Id) -> Unexpected { Unexpected { file: "/proc/{pid}/stat" } }

// Returns the threads that are alive, with the main one first.
internal fn read_threads(pid: Id) -> List<Thread>? {
  names = io.list_names("/proc/{pid}/task") catch e {
    if has_ended("/proc/{pid}", e) { return none }
    fail e
  }

  var found = List<Thread>()
  for name in names {
    folder: Path = "/proc/{pid}/task/{name}"
    stat = read_if_alive(folder, "stat") else continue
    status = read_if_alive(folder, "status") else continue
    thread = threads.parse(stat, status) catch _ {
      fail Unexpected { file: "/proc/{pid}/task/{name}" }
    }

    found.push(thread else continue)
  }

  found.sorted_by(thread => (thread.id != pid, thread.id))
}

// A process's own numa_maps is empty once its main thread has ended, even if others carry on. So
// this asks each thread in turn, beginning with any that interleaves.
fn read_memory(pid: Id, alive: [Thread]) -> (List<Text>, ByteCount, IdSet?)? {
  var in_turn = alive.map(thread => thread.id)
  if policy_search.find_interleaver(pid, alive) is some(id) { in_turn.insert(0, id) }
  for id in in_turn {
    folder: Path = "/proc/{pid}/task/{id}"
    numa_maps = read_if_alive(folder, "numa_maps") else continue

    // The list just stops if the thread ends meanwhile. It's whole if the thread still has memory.
    status = read_if_alive(folder, "status") else continue
    high_water = threads.status_bytes(status, "VmHWM") else continue

    lines = numa_maps.lines().map(line => copy line)
    return (lines, high_water, threads.status_ids(status, "Mems_allowed_list"))
  }

  none
}
