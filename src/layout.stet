// The machine: its nodes, their processors and memory, and the distances between them.
import ./ids { Id, IdSet }
import ./regions { ByteCount, PageSize }

// The firmware's relative cost of reaching a node's memory, which is 10 for a node's own.
pub type Distance = Int where 1 <= it <= 255

pub data Node {
  id: Id,
  cpus: IdSet,
  cores: u16,                 // hardware threads that share a core count once
  bytes: ByteCount,           // all that the node holds, including its pools of huge pages
  distances: List<Distance>,  // by node
} where cpus.is_empty() == (cores == 0), "a node has cores only if it has CPUs"

// Returns how many of the node's cores these CPUs amount to, since nothing says which share one.
pub fn Node.cores_among(self, cpus: IdSet) -> Int {
  if @cpus.is_empty() { return 0 }
  @cpus.intersection(cpus).size() * @cores / @cpus.size()
}

pub data Layout { nodes: List<Node> }
  where is_consistent(nodes), "needs distinct nodes and CPUs, and a distance between each pair"

fn is_consistent(nodes: [Node]) -> Bool {
  for at, node in nodes {
    if node.distances.size != nodes.size { return false }
    if nodes[..at].any(other => other.id == node.id or other.cpus.overlaps(node.cpus)) {
      return false
    }
  }

  nodes.any(node => node.cores > 0)
}

pub fn of(take nodes: List<Node>) -> Layout? {
  if is_consistent(nodes) { Layout { nodes } } else { none }
}

pub fn Layout.size(self) -> Size { @nodes.size }

// Returns each node's position in a list by node.
pub fn Layout.all(self) -> List<Size> { List.filled_by(@nodes.size, node => node) }

pub fn Layout.node_ids(self) -> List<Int> { @nodes.map(node => Int(node.id)) }

pub fn Layout.node_of_cpu(self, cpu: Int) -> Size? { @nodes.find_where(node => node.cpus.has(cpu)) }

pub fn Layout.distance(self, from: Size, to: Size) -> Distance { @nodes[from].distances[to] }

// Returns the kernel's numbers for these nodes, as numactl takes them.
pub fn Layout.ids_of(self, nodes: [Size]) -> IdSet {
  claim every id: Id {
    result.has(id) == any node in nodes { @nodes[node].id == id }
  }

  ids.of(nodes.map(node => @nodes[node].id))
}

// Huge pages that were reserved on a node. Only regions of that page size can use them.
pub data HugePool { page_size: PageSize, bytes: ByteCount, free: ByteCount }

// What a node has to spare at one moment.
pub data Spare {
  free: ByteCount,
  file_cache: ByteCount,  // the kernel gives this up when it needs room
  huge_pools: List<HugePool> = [],
}

// A job's deleted files count as its own memory, so this takes them out of the cache. Those in a
// tmpfs were never in it, but nothing says which they are. The job's `cached` files surely are.
pub fn Spare.cache_without(self, deleted: i128, cached: i128) -> ByteCount {
  ByteCount(max(@file_cache - deleted, min(@file_cache, cached)))
}

pub fn parse_distances(text: Str) -> List<Distance>? {
  var distances = List<Distance>()
  for word in text.words() { distances.push(try Distance.of(try word.parse_digits(10))) }
  distances
}

// Finds a line such as "Node 0 MemTotal:  24679664 kB" in a node's meminfo.
pub fn meminfo_bytes(meminfo: Str, name: Str) -> ByteCount? {
  for line in meminfo.lines() {
    if line.words().list() is [_, _, label, kilobytes, "kB"] and label == "{name}:" {
      return ByteCount.of(i128(try kilobytes.parse_digits(10)) * 1024)
    }
  }

  none
}

// Shared memory is on the kernel's anonymous lists, so it isn't counted as cache here.
pub fn parse_spare(meminfo: Str, take huge_pools: List<HugePool>) -> Spare? {
  active = try meminfo_bytes(meminfo, "Active(file)")
  inactive = try meminfo_bytes(meminfo, "Inactive(file)")
  Spare {
    free: try meminfo_bytes(meminfo, "MemFree"),
    file_cache: try ByteCount.of(active + inactive),
    huge_pools,
  }
}

// Reads a folder such as hugepages-2048kB, given its nr_hugepages and free_hugepages.
pub fn parse_huge_pool(folder: Str, total: Str, free: Str) -> HugePool? {
  kilobytes = try folder.strip_prefix("hugepages-")?.strip_suffix("kB")?.parse_digits(10)
  page_size = try PageSize.of(i128(kilobytes) * 1024)
  HugePool {
    page_size,
    bytes: try ByteCount.of(i128(try total.trim().parse_digits(10)) * page_size),
    free: try ByteCount.of(i128(try free.trim().parse_digits(10)) * page_size),
  }
}
