// Reads the machine's layout from /sys, and live processes from /proc.
import io
import ./environment
import ./ids { Id, IdSet }
import ./layout { HugePool, Layout, Node, Spare }
import ./readings { Job, ProcessReading, Reading, TreeReading }
import ./regions { ByteCount }
import ./threads { Summary, Thread, Ticks }

// A file that doesn't say what the kernel documents.
pub data Unexpected { file: Text }

// `system` is /sys/devices/system, or a copy of it.
pub fn read_layout(system: Path) -> Layout {
  node_ids = io.list_names("{system}/node")
    .filter_map(name => { ids.parse_id(try name.strip_prefix("node")) })

  // Each file of distances has them in the order of the nodes' numbers.
  nodes = node_ids.sorted().map(id => read_node(system, id))
  layout.of(nodes) else fail Unexpected { file: "the layout of the nodes" }
}

fn read_node(system: Path, id: Id) -> Node {
  folder: Path = "{system}/node/node{id}"
  cpus = ids.parse(io.read_text("{folder}/cpulist").trim())
    else fail Unexpected { file: "node{id}/cpulist" }

  Node {
    id,
    cpus,
    cores: count_cores(system, cpus),
    bytes: layout.meminfo_bytes(io.read_text("{folder}/meminfo"), "MemTotal")
      else fail Unexpected { file: "node{id}/meminfo" },
    distances: layout.parse_distances(io.read_text("{folder}/distance"))
      else fail Unexpected { file: "node{id}/distance" },
  }
}

// The CPUs of one core all have the same list of siblings.
fn count_cores(system: Path, cpus: IdSet) -> u16 {
  var cores = Set<Text>()
  for range in cpus.ranges {
    for cpu in range.first..=range.last {
      cores.add(io.read_text("{system}/cpu/cpu{cpu}/topology/thread_siblings_list"))
    }
  }

  u16.of(cores.size) else fail Unexpected { file: "the list of CPUs" }
}

fn read_spare(system: Path, id: Id) -> Spare {
  folder: Path = "{system}/node/node{id}"
  names = io.list_names("{folder}/hugepages") catch io.Error { reason: :missing, .. } { [] }
  var pools = List<HugePool>()
  for name in names {
    total = io.read_text("{folder}/hugepages/{name}/nr_hugepages")
    free = io.read_text("{folder}/hugepages/{name}/free_hugepages")
    pools.push(layout.parse_huge_pool(name, total, free)
      else fail Unexpected { file: "node{id}/{name}" })
  }

  layout.parse_spare(io.read_text("{folder}/meminfo"), pools)
    else fail Unexpected { file: "node{id}/meminfo" }
}

pub type Process { pub readonly job: Job, started: Ticks }

// Returns none if there's no such process.
pub fn find_process(pid: Id, take machine: Layout) -> Process? {
  summary = try read_summary(pid)
  Process { job: Job { pid, name: summary.name, layout: machine }, started: summary.started }
}

// Returns none if the process has ended, or is a part of the kernel with no memory of its own.
pub fn Process.read(self, system: Path, after_ms: Size) -> Reading? {
  summary = Summary { ..try read_summary(@job.pid), started: @started }
  found = try read_process(summary, try read_threads(@job.pid), rank: none)
  found.alone(after_ms, @job.layout.nodes.map(node => read_spare(system, node.id)))
}

// A process and its descendants.
pub type Tree {
  pub readonly job: Job,
  own_pid: Id?,
  followed: Map<Id, Ticks>,          // each one's start time, by its pid
  warned: Set<(Id, Ticks)> = Set(),  // those that may not be read
  has_begun: Bool = false,
}

// Returns none if there's no such process.
pub fn find_tree(pid: Id, take machine: Layout) -> Tree? {
  summary = try read_summary(pid)
  own_pid = if read_if_alive("/proc/self", "stat") is some(stat) {
    ids.parse_id(stat.cut(' ').0) else fail Unexpected { file: "/proc/self/stat" }
  } else {
    none  // This /proc belongs to a namespace that farside isn't in.
  }

  Tree {
    job: Job { pid, name: summary.name, layout: machine, tree: true },
    own_pid,
    followed: Map.of_pairs([(pid, summary.started)]),
  }
}

// Returns none if there's no process left to read.
pub fn Tree.read(edit self, system: Path, after_ms: Size) -> TreeReading? {
  // Counting pages is slow. If that came between one process's CPU time and the next's, a process
  // could seem to have used more cores than it did.
  var timed = List<(Summary, List<Thread>)>()
  for summary in @find_members() {
    found = read_threads(summary.pid) catch io.Error(error) {
      @leave_out(summary.pid, summary.started, error)
      none
    }

    timed.push((summary, found else continue))
  }

  var processes = List<ProcessReading>()
  for (summary, found) in timed {
    process = read_process(summary, found, read_rank(summary.pid, found)) catch io.Error(error) {
      @leave_out(summary.pid, summary.started, error)
      none
    }

    processes.push(process else continue)
  }

  @has_begun = true
  if processes.is_empty() { return none }
  TreeReading {
    after_ms,
    spare: @job.layout.nodes.map(node => read_spare(system, node.id)),
    processes,
  }
}

// Returns those that were already followed and their descendants, in order of pid.
fn Tree.find_members(edit self) -> List<Summary> {
  var members = List<Summary>(), children = Map<Size, List<Summary>>()
  for pid in Set.of(
    io.list_names("/proc").filter_map(name => ids.parse_id(name)) + @followed.keys()
  ) {
    summary = @look_up(pid) else continue
    if @followed.get(pid) == summary.started {
      members.push(summary)
    } else {
      children.get_or_insert(summary.parent, []).push(summary)
    }
  }

  var at = 0
  while at < members.size {
    members.append(children.swap_remove(members[at].pid) else [])
    at += 1
  }

  @followed = Map.of(members, member => (member.pid, member.started))
  members.filter(member => member.pid != @own_pid).sorted_by(member => member.pid)
}

// A server may hide other users' processes, and then nothing says whose children they are.
fn Tree.look_up(edit self, pid: Id) -> Summary? {
  stat = read_if_alive("/proc/{pid}", "stat") catch e {
    if e.reason is not :denied { fail e }
    if @followed.get(pid) is some(started) { @leave_out(pid, started, e) }
    return none
  }

  threads.summary(try stat) catch _ { fail Unexpected { file: "/proc/{pid}/stat" } }
}

// Warns once of a process that may not be read. Any other error ends the watch, and so does being
// denied the very process that was asked for, at the start.
fn Tree.leave_out(edit self, pid: Id, started: Ticks, take error: io.Error) {
  if error.reason is not :denied or (pid == @job.pid and not @has_begun) { fail error }
  if @warned.has((pid, started)) { return }
  @warned.add((pid, started))
  Log.line("farside: process {pid} may not be read, and was left out")
}

// Returns none if the process has ended, or is a part of the kernel with no memory of its own.
fn read_process(summary: Summary, take alive: List<Thread>, rank: Id?) -> ProcessReading? {
  Summary { pid, started, name, ticks, .. } = summary
  (numa_maps, high_water, allowed_nodes) = try read_memory(pid, alive)

  // Another process may have been given the same id.
  if read_summary(pid)?.started != started { return none }

  ProcessReading {
    pid,
    started,
    name,
    rank,
    allowed_nodes,
    high_water,
    ticks,
    threads: alive,
    numa_maps,
  }
}

// As with its memory, only a thread that's alive shows the process's environment. If they've all
// ended, there's no rank, but then there's no memory to read after this either.
fn read_rank(pid: Id, alive: [Thread]) -> Id? {
  for thread in alive {
    folder: Path = "/proc/{pid}/task/{thread.id}"
    rank = environment.rank_in(io.read("{folder}/environ")) catch e {
      if e.reason is not :denied | :missing and has_memory(folder) { fail e }
      none
    }

    if has_memory(folder) { return rank }
  }

  none
}

fn has_memory(thread_folder: Path) -> Bool {
  status = read_if_alive(thread_folder, "status") else return false
  threads.status_bytes(status, "VmHWM") is not none
}

fn read_summary(pid: Id) -> Summary? {
  threads.summary(try read_if_alive("/proc/{pid}", "stat")) catch _ {
    fail Unexpected { file: "/proc/{pid}/stat" }
  }
}

// Returns the threads that are alive, with the main one first.
fn read_threads(pid: Id) -> List<Thread>? {
  names = io.list_names("/proc/{pid}/task") catch e {
    if has_ended("/proc/{pid}", e) { return none }
    fail e
  }

  var found = List<Thread>()
  for name in names {
    folder: Path = "/proc/{pid}/task/{name}"
    stat = read_if_alive(folder, "stat") else continue
    status = read_if_alive(folder, "status") else continue
    thread = threads.parse(stat, status) catch _ {
      fail Unexpected { file: "/proc/{pid}/task/{name}" }
    }

    found.push(thread else continue)
  }

  found.sorted_by(thread => (thread.id != pid, thread.id))
}

// A process's own numa_maps is empty once its main thread has ended, even if others carry on. So
// this asks each thread in turn, beginning with any that interleaves.
fn read_memory(pid: Id, alive: [Thread]) -> (List<Text>, ByteCount, IdSet?)? {
  var in_turn = alive.map(thread => thread.id)
  if find_interleaver(pid, alive) is some(id) { in_turn.insert(0, id) }
  for id in in_turn {
    folder: Path = "/proc/{pid}/task/{id}"
    numa_maps = read_if_alive(folder, "numa_maps") else continue

    // The list just stops if the thread ends meanwhile. It's whole if the thread still has memory.
    status = read_if_alive(folder, "status") else continue
    high_water = threads.status_bytes(status, "VmHWM") else continue

    lines = numa_maps.lines().map(line => copy line)
    return (lines, high_water, threads.status_ids(status, "Mems_allowed_list"))
  }

  none
}

// The kernel counts the lowest region's pages each time that a thread's policy is read. Counting
// this much takes it about 10 ms.
const search_bytes = 2 << 30

// A policy belongs to a thread, and only that thread's numa_maps shows it. Returns a thread that
// interleaves, if the first doesn't. One that has filled memory has used CPU time, so the busiest
// are asked first.
fn find_interleaver(pid: Id, alive: [Thread]) -> Id? {
  [first, _, ..] = alive else return none
  (address, size) = try lowest_region(pid, first.id)
  busiest = alive[1..].sorted_by(thread => -thread.ticks)
  for thread in busiest.first_items(max(search_bytes / size, 1)) {
    if interleaves(pid, thread.id, address) {
      return if interleaves(pid, first.id, address) { none } else { thread.id }
    }
  }

  none
}

// Returns its address and its size, which maps has without counting any pages.
fn lowest_region(pid: Id, thread: Id) -> (Text, Int)? {
  start =
    try read_start("/proc/{pid}/task/{thread}", "maps", "ffffffffffffffff-ffffffffffffffff".size)
  (from, to) = start.cut(' ').0.cut('-')
  size = (try to?.parse_digits(16)) - (try from.parse_digits(16))
  if size <= 0 { fail Unexpected { file: "/proc/{pid}/task/{thread}/maps" } }
  (from, size)
}

// The kernel only walks as many regions as it takes to fill a read, so this asks for no more than
// the line of an empty region with the default policy.
fn interleaves(pid: Id, thread: Id, address: Str) -> Bool {
  start = read_start("/proc/{pid}/task/{thread}", "numa_maps", "{address} default\n".size) else ""
  start.ends_with(" interlea") or start.ends_with(" weighted")
}

fn read_start(folder: Path, name: Str, size: Size) -> Text? {
  var start = List.filled(size, u8(0))
  found = io.open("{folder}/{name}").read_at(0, edit start) catch e {
    if has_ended(folder, e) { return none }
    fail e
  }

  start[..found].utf8_lossy()
}

// The names of files and threads needn't be UTF-8.
fn read_if_alive(folder: Path, name: Str) -> Text? {
  contents = io.read("{folder}/{name}") catch e {
    if has_ended(folder, e) { return none }
    fail e
  }

  contents.utf8_lossy()
}

// A thread that ends between an open and a read gives ESRCH, which has no reason of its own. So
// does a process that ends while its folder is being looked for, and after that it's missing.
fn has_ended(folder: Path, error: io.Error) -> Bool {
  error.reason is :missing
    or not (io.exists(folder) catch io.Error { reason: :other, .. } { io.exists(folder) })
}
