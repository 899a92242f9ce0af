// What the next launch needs room for, what room there is, and ways to divide the one among the
// other.
part proofs/footprint

import ./distance { Memory }
import ./history { History, Snapshot }
import ./layout { Layout }
import ./regions { Policy, Region }

// Pages that compete for the same room: ordinary memory, or huge pages of one size. The amounts are
// in units, so that a huge page is never split between nodes.
data Pool {
  unit: Int,         // in bytes
  room: List<Int>,   // by node
  fixed: List<Int>,  // by node, what would be there however the job was launched
  movable: Size,
}

pub type Footprint {
  pub readonly now: Memory,
  // What numactl, or whatever started the job, gave it as a policy.
  pub readonly launch_policy: Policy,
  // How far the kernel's record of the job's peak is above anything that the watch saw.
  pub readonly unseen_bytes: Size,
  // Room beyond the fullest reading, for the job's copies of files' pages, and for the huge pages
  // that it had at other times.
  pub readonly allowance: Int,
  fixed_mixed: List<Int>,
  pools: List<Pool>,
}
  claim every pool in @pools { pool.unit >= 1 and pool.fixed.size == @now.bytes.size }
  claim @allowance >= 0
  claim @pools.sum(pool => pool.total()) == @now.bytes.sum() + @unseen_bytes + @allowance

// A way to place the memory that can be moved.
pub type Division =
  | interleave(List<Size>)  // page by page, over these nodes
  | blocks(List<Size>)      // an equal block on each of these nodes
  | fill(List<Size>)        // filling each of these nodes before going on to the next

pub fn Division.nodes(self) -> [Size] {
  match self {
    :interleave(nodes) | :blocks(nodes) | :fill(nodes) => nodes
  }
}

pub data Divided {
  memory: Memory,
  overfull: Size?,  // a node that hasn't the room for its part
}

// The kernel needs some of each node for itself, and for the job's page tables.
const reserved_percent = 2

spec fn Pool.total(self) -> Int { (@fixed.sum() + @movable) * @unit }

spec fn Pool.staying(self, node: Int) -> Int { (@fixed.get(node) else 0) * @unit }

// The bytes that would be on this node however the job was launched.
pub spec fn Footprint.staying(self, node: Int) -> Int { @pools.sum(pool => pool.staying(node)) }

// No option of numactl moves a cached file, or a region with a policy that the program gave it.
spec fn staying_on(found: [Region], launch_policy: Policy, node: Int) -> Int {
  found.sum(region => {
    has_own_policy = region.policy.mode != :first_touch and region.policy != launch_policy
    if region.backing == :file_cache or has_own_policy {
      (region.pages.get(node) else 0) * region.page_size
    } else {
      0
    }
  })
}

// True if this is the footprint of the job's fullest reading, and of the peak that the kernel saw.
pub spec fn Footprint.is_of(self, history: History) -> Bool {
  found = history.fullest.regions
  huge_bytes = regions.total_bytes(found.filter(region => region.backing == :huge_pool))
  @now.bytes == history.fullest.bytes
    and @now.bytes.sum() - huge_bytes + @unseen_bytes >= history.high_water
    and @pools.sum(pool => pool.unit) == 1 + history.huge_peaks.keys().sum()
    and every node in 0..@now.bytes.size {
      @staying(node) == staying_on(found, @launch_policy, node)
    }
}

pub fn of(history: History) -> Footprint {
  claim result.is_of(history)

  layout = history.job.layout
  snapshot = history.fullest

  // A region without a policy of its own shows the process's, and nobody gives the stack one.
  launch_policy = snapshot.regions.first_where(region => region.is_main_stack)?.policy
    else Policy { mode: :first_touch, text: "default" }

  ordinary = snapshot.regions.filter(region => region.backing != :huge_pool)
  unseen_bytes = Size(max(history.high_water - ordinary.sum(region => region.bytes()), 0))
  var first = pool_of(layout, ordinary, launch_policy, 1, ordinary_room(layout, snapshot, ordinary))

  // A cached file stays where it is, but the job's copies of its pages go where the job is sent.
  // Nothing says which nodes they're on now, so they're counted in both places.
  copied_bytes = ordinary.sum(region => region.copied_pages * region.page_size)
  first.movable += unseen_bytes + copied_bytes

  proof splits(snapshot.regions, region => region.backing == :huge_pool, launch_policy)
  (huge, missing_bytes) = huge_pools(history, launch_policy)

  mixed = snapshot.regions.filter(region => {
    region.policy.mode == :interleaved or region.backing == :file_cache
  })

  Footprint {
    now: Memory { bytes: snapshot.bytes, mixed: regions.bytes_by_node(mixed, layout.size()) },
    launch_policy,
    unseen_bytes,
    allowance: copied_bytes + missing_bytes,
    fixed_mixed: regions.bytes_by_node(
      mixed.filter(region => not is_movable(region, launch_policy)),
      layout.size(),
    ),
    pools: [first] + huge,
  }
}

// Returns a pool for each size of huge page, with room for the most that the job ever had. Also
// returns how many bytes that adds to the fullest reading.
fn huge_pools(history: History, launch_policy: Policy) -> (List<Pool>, Int) {
  spec huge = history.fullest.regions.filter(region => region.backing == :huge_pool)
  claim result.1 >= 0
  claim result.0.sum(pool => pool.unit) == history.huge_peaks.keys().sum()
  claim result.0.sum(pool => pool.total()) == regions.total_bytes(huge) + result.1
  claim every pool in result.0 {
    pool.unit >= 1 and pool.fixed.size == history.job.layout.nodes.size
  }

  claim every node in 0..history.job.layout.nodes.size {
    result.0.sum(pool => pool.staying(node)) == staying_on(huge, launch_policy, node)
  }

  layout = history.job.layout
  var left = history.fullest.regions.filter(region => region.backing == :huge_pool)
  var pools = List<Pool>(), missing_bytes = 0
  for page_size, peak in history.huge_peaks {
    invariant missing_bytes >= 0
    invariant every region in left { _rest.has(region.page_size) }
    invariant every pool in pools { pool.unit >= 1 and pool.fixed.size == layout.nodes.size }
    invariant pools.sum(pool => pool.total()) + regions.total_bytes(left)
      == regions.total_bytes(huge) + missing_bytes
    invariant every node in 0..layout.nodes.size {
      pools.sum(pool => pool.staying(node)) + staying_on(left, launch_policy, node)
        == staying_on(huge, launch_policy, node)
    }

    proof splits(left, region => region.page_size == page_size, launch_policy)
    members = left.filter(region => region.page_size == page_size)
    left = left.filter(region => region.page_size != page_size)
    room = huge_room(layout, history.fullest, members, page_size)
    var pool = pool_of(layout, members, launch_policy, page_size, room)
    missing_pages = Size((peak - members.sum(region => region.bytes())) / page_size)
    pool.movable += missing_pages
    missing_bytes += missing_pages * page_size
    pools.push(pool)
  }

  (pools, missing_bytes)
}

// A policy that the program sets for a region wins over the one that it's launched with.
fn is_movable(region: Region, launch_policy: Policy) -> Bool {
  region.backing != :file_cache
    and (region.policy.mode == :first_touch or region.policy == launch_policy)
}

fn pool_of(
  layout: Layout,
  members: [Region],
  launch_policy: Policy,
  unit: Int,
  room: [Int],
) -> Pool {
  proved require unit == 1 or (unit > 1 and every region in members { region.page_size == unit })
  claim result.unit == unit and result.fixed.size == layout.nodes.size
  claim result.total() == regions.total_bytes(members)
  claim every node in 0..layout.nodes.size {
    result.staying(node) == staying_on(members, launch_policy, node)
  }

  fixed = members.filter(region => not is_movable(region, launch_policy))
  movable = members.filter(region => is_movable(region, launch_policy))
  proof whole_units(fixed, unit)
  proof whole_units(movable, unit)
  proof splits(members, region => is_movable(region, launch_policy), launch_policy)
  prove every node in 0..layout.nodes.size {
    regions.total_on(fixed, node) == staying_on(members, launch_policy, node)
  }

  fixed_bytes = regions.bytes_by_node(fixed, layout.size())
  proof sum_scaled(fixed_bytes, unit, amount => amount / unit, amount => amount)
  Pool {
    unit,
    room: room.map(bytes => bytes / unit),
    fixed: fixed_bytes.map(bytes => bytes / unit),
    movable: movable.sum(region => region.bytes()) / unit,
  }
}

// This run will have ended by the next launch, so what it has now is room too. Its file pages are
// already in the node's count of cached files.
fn ordinary_room(layout: Layout, snapshot: Snapshot, ordinary: [Region]) -> List<Int> {
  held = regions.bytes_by_node(ordinary, layout.size())
  own = regions.bytes_by_node(
    ordinary.filter(region => region.backing == :anonymous),
    layout.size(),
  )
  layout.all().map(node => {
    spare = snapshot.spare[node]
    reserved = layout.nodes[node].bytes * reserved_percent / 100
    max(held[node], own[node] + spare.free + spare.file_cache - reserved)
  })
}

fn huge_room(layout: Layout, snapshot: Snapshot, members: [Region], page_size: Int) -> List<Int> {
  held = regions.bytes_by_node(members, layout.size())
  layout.all().map(node => {
    pool = snapshot.spare[node].huge_pools.first_where(pool => pool.page_size == page_size)
    held[node] + (pool?.free else 0)
  })
}

// True if `bytes` has all of the job, and is what each node would have after this division.
pub spec fn Footprint.is_divided(self, division: Division, bytes: [Int]) -> Bool {
  bytes.size == @now.bytes.size
    and bytes.sum() == @now.bytes.sum() + @unseen_bytes + @allowance
    and only_moves_to(division.nodes(), @pools, bytes)
    and (division is :fill(_) or is_even_over(division.nodes(), @pools, bytes))
}

// What a node has beyond the memory that stays on it.
spec fn moved_to(node: Int, pools: [Pool], bytes: [Int]) -> Int {
  (bytes.get(node) else 0) - pools.sum(pool => pool.staying(node))
}

spec fn only_moves_to(nodes: [Size], pools: [Pool], bytes: [Int]) -> Bool {
  every node in 0..bytes.size {
    moved_to(node, pools, bytes) == 0 or (moved_to(node, pools, bytes) > 0 and nodes.has(node))
  }
}

// No share is above another by more than a byte, and one huge page of each size.
spec fn is_even_over(nodes: [Size], pools: [Pool], bytes: [Int]) -> Bool {
  every one in nodes {
    every other in nodes {
      moved_to(one, pools, bytes) <= moved_to(other, pools, bytes) + pools.sum(pool => pool.unit)
    }
  }
}

pub fn Footprint.divide(self, division: Division) -> Divided {
  proved require has_no_repeats(division.nodes())
  claim @is_divided(division, result.memory.bytes)

  var bytes = List.filled(@now.bytes.size, 0), mixed = @fixed_mixed, overfull: Size? = none
  for index, pool in @pools {
    invariant bytes.sum() == @pools[..index].sum(done => done.total())
    invariant division is :fill(_) or is_even_over(division.nodes(), @pools[..index], bytes)

    spec before = bytes
    moved = match division {
      :interleave(nodes) | :blocks(nodes) => spread(pool.movable, nodes, bytes.size)
      :fill(nodes) => {
        fill(pool.movable, nodes, List.filled_by(bytes.size, at => pool.room[at] - pool.fixed[at]))
      }
    }

    add_units(edit bytes, pool.fixed, pool.unit)
    add_units(edit bytes, moved, pool.unit)
    prove every node in 0..bytes.size {
      moved_to(node, @pools[..index + 1], bytes)
        == moved_to(node, @pools[..index], before) + moved[node] * pool.unit
    }

    if division is :interleave(_) { add_units(edit mixed, moved, pool.unit) }
    for node, amount in moved {
      if pool.fixed[node] + amount > pool.room[node] { overfull = overfull else node }
    }
  }

  Divided { memory: Memory { bytes, mixed }, overfull }
}

fn add_units(edit bytes: [Int], amounts: [Int], unit: Int) {
  require amounts.size == bytes.size
  claim every node, amount in amounts { bytes[node] == (old bytes)[node] + amount * unit }
  claim bytes.sum() == (old bytes).sum() + amounts.sum() * unit

  for node, amount in amounts { bytes[node] += amount * unit }
}

pub spec fn has_no_repeats(nodes: [Size]) -> Bool { nodes.all_distinct(node => node) }

// Divides `total` as evenly as it goes among `nodes`, and returns the amounts by node.
fn spread(total: Size, nodes: [Size], node_count: Size) -> List<Int> {
  require not nodes.is_empty(), nodes.all(node => node < node_count)
  claim result.size == node_count and result.sum() == total
  claim every node, amount in result { amount >= 0 and (nodes.has(node) or amount == 0) }

  // No node gets more than one unit above another.
  claim if has_no_repeats(nodes) {
    every node in nodes { total / nodes.size <= result[node] <= total / nodes.size + 1 }
  }

  spec share = total / nodes.size
  var amounts = List.filled(node_count, 0), left: Int = total
  for at, node in nodes {
    invariant share * (nodes.size - at) <= left <= (share + 1) * (nodes.size - at)
    invariant every other, given in amounts {
      given >= 0 and (nodes[..at].has(other) or given == 0)
    }

    invariant amounts.sum() + left == total and (at < nodes.size or left == 0)

    amount = left / (nodes.size - at)
    amounts[node] += amount
    left -= amount
  }

  amounts
}

// Fills each of `nodes` in turn, and returns the amounts by node. The last takes whatever is left,
// even if that's more than its room.
fn fill(total: Size, nodes: [Size], room: [Int]) -> List<Int> {
  require not nodes.is_empty(), nodes.all(node => node < room.size), room.all(amount => amount >= 0)
  claim result.size == room.size and result.sum() == total
  claim every node, amount in result { amount >= 0 and (nodes.has(node) or amount == 0) }

  // Only the last node can get more than its room, and none gets any until those before are full.
  claim if has_no_repeats(nodes) {
    every at in 0..nodes.size - 1 {
      result[nodes[at]] == room[nodes[at]]
        or (result[nodes[at]] < room[nodes[at]]
          and every later in at + 1..nodes.size { result[nodes[later]] == 0 })
    }
  }

  var amounts = List.filled(room.size, 0), left: Int = total
  for at, node in nodes[..nodes.size - 1] {
    invariant left >= 0
    invariant every other, given in amounts {
      given >= 0 and (nodes[..at].has(other) or given == 0)
    }

    amount = min(left, room[node])
    amounts[node] += amount
    left -= amount
  }

  amounts[nodes[nodes.size - 1]] += left
  amounts
}
