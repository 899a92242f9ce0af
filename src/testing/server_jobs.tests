// Builds processes that look real, with a stack and a recorded peak, for tests of whole reports.
// Their server has two nodes that are 21 apart, each with 4 cores and 16 GiB.
import ../ids { Id }
import ../layout { Layout, Node, Spare }
import ../readings { Job, ProcessReading, Reading, TreeReading }
import ../report
import ../threads { Thread }
import ./builders {
  follow_tree, id_set, job, parsed, process, reading, region_in_mib, thread, two_nodes,
}

pub const server = Layout {
  nodes: two_nodes.nodes.map(node => Node {
    ..node,
    distances: if node.id == 0 { [10, 21] } else { [21, 10] },
  }),
}

pub fn stack(node: Int, policy: Str = "default") -> Text {
  "7ffd00000000 {policy} stack anon=9 N{node}=9 kernelpagesize_kB=4"
}

// Returns PID, which is idle and has its memory on node 0.
pub fn launcher(name: Str, mib: Int = 4) -> ProcessReading {
  ProcessReading { ..solver(100, [], 0, [region_in_mib([mib])]), name }
}

// Returns a process with these regions, and a stack on the lowest node that the first of them uses.
pub fn solver(
  pid: Id,
  cpus: [Id],
  ticks: Size,
  numa_maps: [Text],
  rank: Id? = none,
  launch_policy: Str = "default",
) -> ProcessReading {
  node = parsed(server, numa_maps).first()?.pages.find_where(count => count > 0) else 0
  lines = numa_maps + [stack(node, launch_policy)]
  ProcessReading {
    ..process(pid, cpus, ticks, lines, rank),
    high_water: recorded_peak(server, lines),
  }
}

// That's all that the process has, apart from huge pages.
fn recorded_peak(layout: Layout, numa_maps: [Text]) -> Int {
  parsed(layout, numa_maps).sum(one => if one.backing == :huge_pool { 0 } else { one.bytes() })
}

pub fn held_to(cpus: Str, take one: ProcessReading) -> ProcessReading {
  threads = one.threads.map(thread => Thread { ..thread, allowed_cpus: id_set(cpus) })
  ProcessReading { ..one, threads }
}

// Returns what each node has to spare.
pub fn free(bytes: [Int], file_cache: Int = 0) -> List<Spare> {
  bytes.map(amount => Spare { free: amount, file_cache })
}

// Each stage lasts for two readings, in which every thread is busy.
pub fn report_on_stages(stages: [(List<Spare>, List<ProcessReading>)]) -> Text {
  report.of_family(follow_tree(server, List.filled_by(stages.size * 2, second => {
    (spare, processes) = stages[second / 2]
    busy = processes.map(one => ProcessReading {
      ..one,
      threads: one.threads.map(thread => Thread { ..thread, ticks: second % 2 * 100 }),
    })

    TreeReading { after_ms: second * 1000, spare, processes: busy }
  })))
}

// Returns a reading of one process called sim, with a thread on each of these CPUs. `ticks` is
// given a thread's position.
pub fn sim_reading(
  second: Size,
  cpus: [Id],
  ticks: fn(Size) -> Size,
  numa_maps: [Text],
  layout: Layout = server,
) -> Reading {
  seen = List.filled_by(cpus.size, at => {
    Thread { ..thread(100 + at, cpus[at], ticks(at)), name: "sim" }
  })

  Reading {
    ..reading(layout, second, seen, numa_maps),
    high_water: recorded_peak(layout, numa_maps),
  }
}

// Returns the file that a watch of sim would save.
pub fn saved_sim(taken: [Reading], layout: Layout = server) -> Text {
  Job { ..job(layout), name: "sim" }.line() + taken.map(one => one.line()).join("")
}
