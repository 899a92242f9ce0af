// Reads the machine's layout from /sys, and a live process from /proc.
import io
import ./ids { Id, IdSet }
import ./layout { HugePool, Layout, Node, Spare }
import ./readings { Job, Reading }
import ./regions { ByteCount }
import ./threads { Summary, Thread, Ticks }

// A file that doesn't say what the kernel documents.
pub data Unexpected { file: Text }

// `system` is /sys/devices/system, or a copy of it.
pub fn read_layout(system: Path) -> Layout {
  node_ids = io.list_names("{system}/node")
    .filter_map(name => { ids.parse_id(try name.strip_prefix("node")) })

  // Each file of distances has them in the order of the nodes' numbers.
  nodes = node_ids.sorted().map(id => read_node(system, id))
  layout.of(nodes) else fail Unexpected { file: "the layout of the nodes" }
}

fn read_node(system: Path, id: Id) -> Node {
  folder: Path = "{system}/node/node{id}"
  cpus = ids.parse(io.read_text("{folder}/cpulist").trim())
    else fail Unexpected { file: "node{id}/cpulist" }

  Node {
    id,
    cpus,
    cores: count_cores(system, cpus),
    bytes: layout.meminfo_bytes(io.read_text("{folder}/meminfo"), "MemTotal")
      else fail Unexpected { file: "node{id}/meminfo" },
    distances: layout.parse_distances(io.read_text("{folder}/distance"))
      else fail Unexpected { file: "node{id}/distance" },
  }
}

// The CPUs of one core all have the same list of siblings.
fn count_cores(system: Path, cpus: IdSet) -> u16 {
  var cores = Set<Text>()
  for range in cpus.ranges {
    for cpu in range.first..=range.last {
      cores.add(io.read_text("{system}/cpu/cpu{cpu}/topology/thread_siblings_list"))
    }
  }

  u16.of(cores.size) else fail Unexpected { file: "the list of CPUs" }
}

fn read_spare(system: Path, id: Id) -> Spare {
  folder: Path = "{system}/node/node{id}"
  names = io.list_names("{folder}/hugepages") catch io.Error { reason: :missing, .. } { [] }
  var pools = List<HugePool>()
  for name in names {
    total = io.read_text("{folder}/hugepages/{name}/nr_hugepages")
    free = io.read_text("{folder}/hugepages/{name}/free_hugepages")
    pools.push(layout.parse_huge_pool(name, total, free)
      else fail Unexpected { file: "node{id}/{name}" })
  }

  layout.parse_spare(io.read_text("{folder}/meminfo"), pools)
    else fail Unexpected { file: "node{id}/meminfo" }
}

pub type Process { pub readonly job: Job, started: Ticks }

// Returns none if there's no such process.
pub fn find_process(pid: Id, take machine: Layout) -> Process? {
  summary = try read_summary(pid)
  Process { job: Job { pid, name: summary.name, layout: machine }, started: summary.started }
}

// Returns none if the process has ended, or is a part of the kernel with no memory of its own.
pub fn Process.read(self, system: Path, after_ms: Size) -> Reading? {
  pid = @job.pid
  ticks = (try read_summary(pid)).ticks
  found = try read_threads(pid)
  (numa_maps, high_water, allowed_nodes) = try read_memory(pid, found)

  // Another process may have been given the same id.
  if read_summary(pid)?.started != @started { return none }

  spare = @job.layout.nodes.map(node => read_spare(system, node.id))
  Reading { after_ms, spare, allowed_nodes, high_water, ticks, threads: found, numa_maps }
}

fn read_summary(pid: Id) -> Summary? {
  threads.summary(try read_if_alive("/proc/{pid}", "stat")) catch _ {
    fail Unexpected { file: "/proc/{pid}/stat" }
  }
}

// Returns the threads that are alive, with the main one first.
fn read_threads(pid: Id) -> List<Thread>? {
  names = io.list_names("/proc/{pid}/task") catch e {
    if has_ended("/proc/{pid}", e) { return none }
    fail e
  }

  var found = List<Thread>()
  for name in names {
    folder: Path = "/proc/{pid}/task/{name}"
    stat = read_if_alive(folder, "stat") else continue
    status = read_if_alive(folder, "status") else continue
    thread = threads.parse(stat, status) catch _ {
      fail Unexpected { file: "/proc/{pid}/task/{name}" }
    }

    found.push(thread else continue)
  }

  found.sorted_by(thread => (thread.id != pid, thread.id))
}

// A process's own numa_maps is empty once its main thread has ended, even if others carry on. So
// this asks each thread in turn.
fn read_memory(pid: Id, alive: [Thread]) -> (List<Text>, ByteCount, IdSet?)? {
  for thread in alive {
    folder: Path = "/proc/{pid}/task/{thread.id}"
    numa_maps = read_if_alive(folder, "numa_maps") else continue

    // The list just stops if the thread ends meanwhile. It's whole if the thread still has memory.
    status = read_if_alive(folder, "status") else continue
    high_water = threads.status_bytes(status, "VmHWM") else continue

    lines = numa_maps.lines().map(line => copy line)
    return (lines, high_water, threads.status_ids(status, "Mems_allowed_list"))
  }

  none
}

// The names of files and threads needn't be UTF-8.
fn read_if_alive(folder: Path, name: Str) -> Text? {
  contents = io.read("{folder}/{name}") catch e {
    if has_ended(folder, e) { return none }
    fail e
  }

  contents.utf8_lossy()
}

// A thread that ends between an open and a read gives ESRCH, which has no reason of its own.
fn has_ended(folder: Path, error: io.Error) -> Bool {
  error.reason is :missing or not io.exists(folder)
}
