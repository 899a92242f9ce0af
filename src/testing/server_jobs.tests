// Builds processes that look real, with a stack and a recorded peak, for tests of whole reports.
// Their server has two nodes that are 21 apart, each with 4 cores and 16 GiB.
import ../ids { Id }
import ../layout { Layout, Node }
import ../readings { ProcessReading }
import ../regions
import ./builders { machine, process, region }

pub const server = Layout {
  nodes: machine([16, 16]).nodes
    .map(node => Node { ..node, distances: if node.id == 0 { [10, 21] } else { [21, 10] } }),
}

pub fn stack(node: Int) -> Text {
  "7ffd00000000 default stack anon=9 N{node}=9 kernelpagesize_kB=4"
}

// Returns PID, which is idle and has 4 MiB.
pub fn launcher(name: Str) -> ProcessReading {
  own = "7f0000000000 default anon=1024 N0=1024 kernelpagesize_kB=4"
  ProcessReading { ..process(100, [], 0, [own, stack(0)]), name }
}

// Returns a process with a stack, this many GiB on each node, and these other regions. Its recorded
// peak is all that it has.
pub fn solver(
  pid: Id,
  cpus: [Id],
  ticks: Size,
  sizes: [Int],
  rank: Id? = none,
  others: [Text] = [],
) -> ProcessReading {
  numa_maps = [region(sizes)] + others + [stack(if sizes[0] > 0 { 0 } else { 1 })]
  found = regions.parse(numa_maps, [0, 1]) catch e { panic("{e}") }
  ProcessReading {
    ..process(pid, cpus, ticks, numa_maps, rank),
    high_water: found.sum(one => one.bytes()),
  }
}
