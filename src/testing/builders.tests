// Builds machines, regions, threads and readings by hand, and follows them as a watch would. Most
// tests need nothing else.
import ../family { Family }
import ../history { History }
import ../ids { Id, IdSet }
import ../layout { Distance, Layout, Node, Spare }
import ../readings { Job, ProcessReading, Reading, TreeReading }
import ../regions { ByteCount, Region }
import ../threads { Thread, Ticks }

const mib = 1 << 20
pub const gib = 1 << 30
pub const cores_per_node = 4

pub fn id_set(text: Str) -> IdSet { ids.parse(text) else panic("it's a list") }

// Returns a machine whose nodes have these sizes in GiB, and four cores each. Two nodes are 20
// apart.
pub fn machine(sizes: [Int]) -> Layout {
  Layout {
    nodes: List.filled_by(sizes.size, at => Node {
      id: at,
      cpus: id_set("{at * cores_per_node}-{(at + 1) * cores_per_node - 1}"),
      cores: cores_per_node,
      bytes: sizes[at] * gib,
      distances: List.filled_by(sizes.size, to => Distance(if to == at { 10 } else { 20 })),
    }),
  }
}

pub const two_nodes = machine([16, 16])
pub const all_cpus: List<Id> = [0, 1, 2, 3, 4, 5, 6, 7]

// Returns a machine whose nodes have 8 and 16 GiB, and whose numbers aren't their positions.
pub fn nodes_3_and_8() -> Layout {
  var nodes = machine([8, 16]).nodes
  nodes[0].id = 3
  nodes[1].id = 8
  Layout { nodes }
}

pub fn job(take layout: Layout) -> Job { Job { pid: 100, name: "solver", layout } }

// Returns a line of numa_maps for anonymous memory, with this many GiB on each node.
pub fn region(sizes: [Int], policy: Str = "default", address: Str = "7f0000000000") -> Text {
  region_in_mib(sizes.map(size => size * 1024), policy, address)
}

pub fn region_in_mib(sizes: [Int], policy: Str = "default", address: Str = "7f0000000000") -> Text {
  var line = "{address} {policy} anon={sizes.sum() * mib / 4096}"
  for node, size in sizes {
    if size > 0 { line.add(" N{node}={size * mib / 4096}") }
  }

  line + " kernelpagesize_kB=4"
}

pub fn parsed(layout: Layout, numa_maps: [Text]) -> List<Region> {
  regions.parse(numa_maps, layout.node_ids()) catch e { panic("{e}") }
}

// Returns a running thread. Unless it's pinned to its CPU, it may run anywhere.
pub fn thread(id: Id, cpu: Id, ticks: Ticks, is_pinned: Bool = false) -> Thread {
  allowed_cpus = if is_pinned { ids.of([cpu]) } else { id_set("0-1023") }
  Thread { id, started: 7, name: "solver", is_running: true, cpu, ticks, allowed_cpus }
}

// Returns a reading of a job that has the machine to itself.
pub fn reading(layout: Layout, second: Size, threads: [Thread], numa_maps: [Text]) -> Reading {
  used = regions.bytes_by_node(parsed(layout, numa_maps), layout.size())
  Reading {
    after_ms: second * 1000,
    spare: layout.all().map(node => {
      Spare { free: ByteCount(max(layout.nodes[node].bytes - used[node], 0)), file_cache: 0 }
    }),
    allowed_nodes: none,
    high_water: 0,
    threads,
    numa_maps,
  }
}

// Returns the history of a job whose memory stays as it is. Each row of `cpus` is a reading, with
// the CPU of each thread. Every thread is busy all the time.
pub fn watch(
  layout: Layout,
  numa_maps: [Text],
  cpus: [List<Id>],
  are_pinned: Bool = false,
) -> History {
  follow(layout, List.filled_by(cpus.size, second => {
    seen = List.filled_by(cpus[second].size, at => {
      thread(100 + at, cpus[second][at], second * 100, are_pinned)
    })

    reading(layout, second, seen, numa_maps)
  }))
}

pub fn follow(layout: Layout, taken: [Reading], from_ms: Size = 0) -> History {
  {
    var history = History(job(layout), taken[0], from_ms)
    for next in taken[1..] { history.add(next) }
    history
  } catch e {
    panic("{e}")
  }
}

// Each item is one reading's threads.
pub fn follow_threads(sightings: [List<Thread>], from_ms: Size = 0) -> History {
  follow(
    two_nodes,
    List.filled_by(sightings.size, at => reading(two_nodes, at, sightings[at], [])),
    from_ms,
  )
}

// Each item has the whole job's CPU time at a reading, its threads, and its GiB on node 0.
pub fn follow_whole(steps: [(Ticks?, List<Thread>, Int)], from_ms: Size = 0) -> History {
  taken = List.filled_by(steps.size, at => {
    (ticks, seen, size) = steps[at]
    Reading { ..reading(two_nodes, at, seen, [region([size, 0])]), ticks }
  })

  follow(two_nodes, taken, from_ms)
}

pub fn tree_job(take layout: Layout) -> Job { Job { pid: 100, name: "mpirun", layout, tree: true } }

// Returns a process with a thread on each of these CPUs, each of which has used `ticks`.
pub fn process(
  pid: Id,
  cpus: [Id],
  ticks: Ticks,
  numa_maps: [Text],
  rank: Id? = none,
) -> ProcessReading {
  ProcessReading {
    pid,
    started: 7,
    name: if pid == 100 { "mpirun" } else { "solver" },
    rank,
    allowed_nodes: none,
    high_water: 0,
    threads: List.filled_by(cpus.size, at => thread(pid + 1000 * at, cpus[at], ticks)),
    numa_maps,
  }
}

// Returns a reading of processes that have the machine to themselves, and share no memory.
pub fn tree_reading(layout: Layout, second: Size, processes: [ProcessReading]) -> TreeReading {
  whole = reading(layout, second, [], processes.flat_map(one => one.numa_maps))
  found = parsed(layout, whole.numa_maps)
  spare = layout.all().map(node => {
    Spare { ..whole.spare[node], file_cache: found.sum(region => region.cached_on(node)) }
  })

  TreeReading { after_ms: whole.after_ms, spare, processes }
}

// Returns the family whose processes are these, at each second.
pub fn watch_tree(
  layout: Layout,
  seconds: Size,
  processes_at: fn(Size) -> List<ProcessReading>,
  from_ms: Size = 0,
) -> Family {
  taken = List.filled_by(seconds, at => tree_reading(layout, at, processes_at(at)))
  follow_tree(layout, taken, from_ms)
}

pub fn follow_tree(layout: Layout, taken: [TreeReading], from_ms: Size = 0) -> Family {
  {
    var family = Family(tree_job(layout), taken[0], from_ms)
    for next in taken[1..] { family.add(next) }
    family
  } catch e {
    panic("{e}")
  }
}
