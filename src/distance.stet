// Estimates how far a placement keeps threads from their memory.
//
// Nothing says which thread uses which page, so there are two estimates, for two opposite kinds of
// job. Both suppose that every byte is used as often as any other.
import graph
import ./layout { Layout }

// The threads that have one home, and where they work.
pub data Team { home: Size, work: List<Int> } where work.all(amount => amount >= 0)

// Where a job's memory is, by node.
pub data Memory {
  bytes: List<Int>,
  mixed: List<Int>,  // the part that no thread can keep to itself: interleaved pages, and files
}

pub data Estimate {
  // the mean distance if each thread keeps to its own data, as near home as it can be
  private: F64,
  shared: F64,  // the mean distance if every thread uses all of the data
  load: F64,    // the demand on the busiest node's memory, where 1 is what a node's own cores make
}

// The parts that work and memory are divided into, to match them up.
const parts = 1_000_000

pub fn estimate(layout: Layout, teams: [Team], memory: Memory, busy_cores: Int) -> Estimate {
  require not teams.is_empty(), teams.all(team => team.work.sum() > 0), memory.bytes.sum() > 0

  total = F64(memory.bytes.sum())
  work = layout.all().map(node => teams.sum(team => team.work[node]))
  divided = layout.all().map(node => memory.bytes[node] - memory.mixed[node])

  var private = 0.0
  if memory.mixed.sum() > 0 {
    private += mean_distance(layout, work, memory.mixed) * F64(memory.mixed.sum()) / total
  }

  if divided.sum() > 0 {
    private += matched_distance(layout, teams, divided) * F64(divided.sum()) / total
  }

  most_bytes = memory.bytes.max() else panic("there's a node")
  most_cores = layout.nodes.map(node => node.cores).max() else panic("there's a node")
  Estimate {
    private,
    shared: mean_distance(layout, work, memory.bytes),
    load: F64(busy_cores) * F64(most_bytes) / total / F64(most_cores),
  }
}

// The mean distance when all of this work uses all of this memory alike.
fn mean_distance(layout: Layout, work: [Int], bytes: [Int]) -> F64 {
  var sum = 0.0
  for from, amount in work {
    if amount == 0 { continue }
    for to, count in bytes {
      sum += F64(amount) * F64(count) * F64(layout.distance(from, to))
    }
  }

  sum / F64(work.sum()) / F64(bytes.sum())
}

// Gives each team a share of the memory that matches its share of the work, as near to its home as
// all the teams' shares allow. Returns the mean distance from where the teams really work.
fn matched_distance(layout: Layout, teams: [Team], bytes: [Int]) -> F64 {
  // The graph's vertices are the nodes, then the teams, then these two.
  source = layout.size() + teams.size
  sink = source + 1
  var edges = List<(Int, Int)>(), capacities = List<u32>(), costs = List<u32>()

  holders = layout.all().filter(node => bytes[node] > 0)
  for at, team in teams {
    for node in holders {
      edges.push((layout.size() + at, node))
      capacities.push(parts)
      costs.push(u32(layout.distance(team.home, node)))
    }
  }

  all_work = teams.sum(team => team.work.sum())
  for at, team in teams {
    edges.push((source, layout.size() + at))
    capacities.push(share(team.work.sum(), all_work))
    costs.push(0)
  }

  for node in holders {
    edges.push((node, sink))
    capacities.push(share(bytes[node], bytes.sum()))
    costs.push(0)
  }

  network = graph.Network.from_edges(sink + 1, edges) else panic("every edge joins two vertices")
  flow = network.min_cost_flow(source, sink, capacities, costs, parts)

  var sum = 0.0
  for at, team in teams {
    var own = List.filled(layout.size(), 0)
    for index, node in holders { own[node] = flow.edge_flows[at * holders.size + index] }
    if own.sum() > 0 {
      sum += mean_distance(layout, team.work, own) * F64(own.sum())
    }
  }

  sum / F64(flow.total)
}

fn share(part: Int, whole: Int) -> u32 {
  u32(part.mul_div(parts, whole, :half_even) else panic("a part is at most the whole"))
}
