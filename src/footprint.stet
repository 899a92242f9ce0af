// What the next launch needs room for, what room there is, and ways to divide the one among the
// other.
import ./distance { Memory }
import ./history { History, Snapshot }
import ./layout { Layout }
import ./regions { Policy, Region }

// Pages that compete for the same room: ordinary memory, or huge pages of one size. The amounts are
// in units, so that a huge page is never split between nodes.
data Pool {
  unit: Int,         // in bytes
  room: List<Int>,   // by node
  fixed: List<Int>,  // by node, what would be there however the job was launched
  movable: Size,
}

pub type Footprint {
  pub readonly now: Memory,
  // What numactl, or whatever started the job, gave it as a policy.
  pub readonly launch_policy: Policy,
  // How far the kernel's record of the job's peak is above anything that the watch saw.
  pub readonly unseen_bytes: Size,
  // Room beyond the fullest reading, for the job's copies of files' pages, and for the huge pages
  // that it had at other times.
  pub readonly allowance: Int,
  fixed_mixed: List<Int>,
  pools: List<Pool>,
}

// A way to place the memory that can be moved.
pub type Division =
  | interleave(List<Size>)  // page by page, over these nodes
  | blocks(List<Size>)      // an equal block on each of these nodes
  | fill(List<Size>)        // filling each of these nodes before going on to the next

pub data Divided {
  memory: Memory,
  overfull: Size?,  // a node that hasn't the room for its part
}

// The kernel needs some of each node for itself, and for the job's page tables.
const reserved_percent = 2

pub fn of(history: History) -> Footprint {
  layout = history.job.layout
  snapshot = history.fullest

  // A region without a policy of its own shows the process's, and nobody gives the stack one.
  launch_policy = snapshot.regions.first_where(region => region.is_main_stack)?.policy
    else Policy { mode: :first_touch, text: "default" }

  ordinary = snapshot.regions.filter(region => region.backing != :huge_pool)
  unseen_bytes = Size(max(history.high_water - ordinary.sum(region => region.bytes()), 0))
  var first = pool_of(layout, ordinary, launch_policy, 1, ordinary_room(layout, snapshot, ordinary))

  // A cached file stays where it is, but the job's copies of its pages go where the job is sent.
  // Nothing says which nodes they're on now, so they're counted in both places.
  var allowance = ordinary.sum(region => region.copied_pages * region.page_size)
  first.movable += unseen_bytes + allowance

  var pools: List<Pool> = [first]
  huge = snapshot.regions.filter(region => region.backing == :huge_pool)
  for page_size, peak in history.huge_peaks {
    members = huge.filter(region => region.page_size == page_size)
    room = huge_room(layout, snapshot, members, page_size)
    var pool = pool_of(layout, members, launch_policy, page_size, room)
    missing_pages = (peak - members.sum(region => region.bytes())) / page_size
    pool.movable += missing_pages
    allowance += missing_pages * page_size
    pools.push(pool)
  }

  mixed = snapshot.regions.filter(region => {
    region.policy.mode == :interleaved or region.backing == :file_cache
  })

  Footprint {
    now: Memory { bytes: snapshot.bytes, mixed: regions.bytes_by_node(mixed, layout.size()) },
    launch_policy,
    unseen_bytes,
    allowance,
    fixed_mixed: regions.bytes_by_node(
      mixed.filter(region => not is_movable(region, launch_policy)),
      layout.size(),
    ),
    pools,
  }
}

// A policy that the program sets for a region wins over the one that it's launched with.
fn is_movable(region: Region, launch_policy: Policy) -> Bool {
  region.backing != :file_cache
    and (region.policy.mode == :first_touch or region.policy == launch_policy)
}

fn pool_of(
  layout: Layout,
  members: [Region],
  launch_policy: Policy,
  unit: Int,
  room: [Int],
) -> Pool {
  fixed = members.filter(region => not is_movable(region, launch_policy))
  movable = members.filter(region => is_movable(region, launch_policy))
  Pool {
    unit,
    room: room.map(bytes => bytes / unit),
    fixed: regions.bytes_by_node(fixed, layout.size()).map(bytes => bytes / unit),
    movable: movable.sum(region => region.bytes()) / unit,
  }
}

// This run will have ended by the next launch, so what it has now is room too. Its file pages are
// already in the node's count of cached files.
fn ordinary_room(layout: Layout, snapshot: Snapshot, ordinary: [Region]) -> List<Int> {
  held = regions.bytes_by_node(ordinary, layout.size())
  own = regions.bytes_by_node(
    ordinary.filter(region => region.backing == :anonymous),
    layout.size(),
  )
  layout.all().map(node => {
    spare = snapshot.spare[node]
    reserved = layout.nodes[node].bytes * reserved_percent / 100
    max(held[node], own[node] + spare.free + spare.file_cache - reserved)
  })
}

fn huge_room(layout: Layout, snapshot: Snapshot, members: [Region], page_size: Int) -> List<Int> {
  held = regions.bytes_by_node(members, layout.size())
  layout.all().map(node => {
    pool = snapshot.spare[node].huge_pools.first_where(pool => pool.page_size == page_size)
    held[node] + (pool?.free else 0)
  })
}

pub fn Footprint.divide(self, division: Division) -> Divided {
  var bytes = List.filled(@now.bytes.size, 0), mixed = @fixed_mixed, overfull: Size? = none
  for pool in @pools {
    moved = match division {
      :interleave(nodes) | :blocks(nodes) => spread(pool.movable, nodes, bytes.size)
      :fill(nodes) => {
        fill(pool.movable, nodes, List.filled_by(bytes.size, at => pool.room[at] - pool.fixed[at]))
      }
    }

    for node, amount in moved {
      bytes[node] += (pool.fixed[node] + amount) * pool.unit
      if division is :interleave(_) { mixed[node] += amount * pool.unit }
      if pool.fixed[node] + amount > pool.room[node] { overfull = overfull else node }
    }
  }

  // A placement mustn't fit by leaving memory out.
  if bytes.sum() != @now.bytes.sum() + @unseen_bytes + @allowance {
    panic("the division lost count of memory")
  }

  Divided { memory: Memory { bytes, mixed }, overfull }
}

pub spec fn has_no_repeats(nodes: [Size]) -> Bool { nodes.all_distinct(node => node) }

// Divides `total` as evenly as it goes among `nodes`, and returns the amounts by node.
fn spread(total: Size, nodes: [Size], node_count: Size) -> List<Int> {
  require not nodes.is_empty(), nodes.all(node => node < node_count)
  claim result.size == node_count and result.sum() == total
  claim every node, amount in result { amount >= 0 and (nodes.has(node) or amount == 0) }

  // No node gets more than one unit above another.
  claim if has_no_repeats(nodes) {
    every node in nodes { total / nodes.size <= result[node] <= total / nodes.size + 1 }
  }

  spec share = total / nodes.size
  var amounts = List.filled(node_count, 0), left: Int = total
  for at, node in nodes {
    invariant share * (nodes.size - at) <= left <= (share + 1) * (nodes.size - at)
    invariant every other, given in amounts {
      given >= 0 and (nodes[..at].has(other) or given == 0)
    }

    invariant if has_no_repeats(nodes) {
      every other in nodes[..at] { share <= amounts[other] <= share + 1 }
    }

    invariant amounts.sum() + left == total and (at < nodes.size or left == 0)

    amount = left / (nodes.size - at)
    amounts[node] += amount
    left -= amount
  }

  amounts
}

// Fills each of `nodes` in turn, and returns the amounts by node. The last takes whatever is left,
// even if that's more than its room.
fn fill(total: Size, nodes: [Size], room: [Int]) -> List<Int> {
  require not nodes.is_empty(), nodes.all(node => node < room.size), room.all(amount => amount >= 0)
  claim result.size == room.size and result.sum() == total
  claim every node, amount in result { amount >= 0 and (nodes.has(node) or amount == 0) }

  // Only the last node can get more than its room, and none gets any until those before are full.
  claim if has_no_repeats(nodes) {
    every at in 0..nodes.size - 1 {
      result[nodes[at]] == room[nodes[at]]
        or (result[nodes[at]] < room[nodes[at]]
          and every later in at + 1..nodes.size { result[nodes[later]] == 0 })
    }
  }

  var amounts = List.filled(room.size, 0), left: Int = total
  for at, node in nodes[..nodes.size - 1] {
    invariant left >= 0
    invariant every other, given in amounts {
      given >= 0 and (nodes[..at].has(other) or given == 0)
    }

    invariant if has_no_repeats(nodes) {
      every done in 0..at {
        amounts[nodes[done]] == room[nodes[done]]
          or (amounts[nodes[done]] < room[nodes[done]]
            and left == 0
            and every later in done + 1..nodes.size { amounts[nodes[later]] == 0 })
      }
    }

    amount = min(left, room[node])
    amounts[node] += amount
    left -= amount
  }

  amounts[nodes[nodes.size - 1]] += left
  amounts
}
