// Reads the machine's layout, and what its nodes have to spare, from /sys.
import io
import ../ids { Id, IdSet }
import ../layout { HugePool, Layout, Node, Spare }
import ./reads { Unexpected }

// `system` is /sys/devices/system, or a copy of it.
pub fn read_layout(system: Path) -> Layout {
  node_ids = io.list_names("{system}/node")
    .filter_map(name => { ids.parse_id(try name.strip_prefix("node")) })

  // Each file of distances has them in the order of the nodes' numbers.
  nodes = node_ids.sorted().map(id => read_node(system, id))
  layout.of(nodes) else fail Unexpected { file: "the layout of the nodes" }
}

fn read_node(system: Path, id: Id) -> Node {
  folder: Path = "{system}/node/node{id}"
  cpus = ids.parse(io.read_text("{folder}/cpulist").trim())
    else fail Unexpected { file: "node{id}/cpulist" }

  Node {
    id,
    cpus,
    cores: count_cores(system, cpus),
    bytes: layout.meminfo_bytes(io.read_text("{folder}/meminfo"), "MemTotal")
      else fail Unexpected { file: "node{id}/meminfo" },
    distances: layout.parse_distances(io.read_text("{folder}/distance"))
      else fail Unexpected { file: "node{id}/distance" },
  }
}

// The CPUs of one core all have the same list of siblings.
fn count_cores(system: Path, cpus: IdSet) -> u16 {
  var cores = Set<Text>()
  for range in cpus.ranges {
    for cpu in range.first..=range.last {
      cores.add(io.read_text("{system}/cpu/cpu{cpu}/topology/thread_siblings_list"))
    }
  }

  u16.of(cores.size) else fail Unexpected { file: "the list of CPUs" }
}

// Returns what each node has to spare now.
internal fn read_spare(system: Path, machine: Layout) -> List<Spare> {
  machine.nodes.map(node => read_node_spare(system, node.id))
}

fn read_node_spare(system: Path, id: Id) -> Spare {
  folder: Path = "{system}/node/node{id}"
  names = io.list_names("{folder}/hugepages") catch io.Error { reason: :missing, .. } { [] }
  var pools = List<HugePool>()
  for name in names {
    total = io.read_text("{folder}/hugepages/{name}/nr_hugepages")
    free = io.read_text("{folder}/hugepages/{name}/free_hugepages")
    pools.push(layout.parse_huge_pool(name, total, free)
      else fail Unexpected { file: "node{id}/{name}" })
  }

  layout.parse_spare(io.read_text("{folder}/meminfo"), pools)
    else fail Unexpected { file: "node{id}/meminfo" }
}
