// What the next launch needs room for, what room there is, and ways to divide the one among the
// other.
import ./demand { Pool }
import ./distance { Memory }
import ./history { History }
import ./layout { Layout }
import ./regions { PageKind, Policy, Region }
import ./room { Room }
import ./snapshot { Snapshot }

// A pool, and the room for it. Counting in units keeps a huge page from being split between nodes.
data Lot {
  kind: PageKind,
  staying: List<Int>,  // by node, in bytes
  movable: Size,       // in units
  room: List<Int>,     // by node, in units, beside what's staying
}

pub type Footprint {
  pub readonly now: Memory,  // while the job is at work
  pub readonly launch_policy: Policy,
  // How far the kernel's record of the job's peak is above anything that the watch saw.
  pub readonly unseen_bytes: Size,
  // The rest of the room beyond the fullest reading, for what's counted in two places, and for what
  // the job had at other times.
  pub readonly allowance: Int,
  // By node, all the room, including what's taken by the pages that stay.
  pub readonly whole_room: List<Room>,
  lots: List<Lot>,      // all that needs room
  lots_now: List<Lot>,  // just what's in `now`, with nothing counted twice
  fixed_mixed: List<Int>,
}
  claim every lot in @lots {
    lot.staying.size == @now.bytes.size and lot.room.size == @now.bytes.size
  }

// A way to place the memory that can be moved.
pub type Division =
  | interleave(List<Size>)  // page by page, over these nodes
  | blocks(List<Size>)      // an equal block on each of these nodes
  | fill(List<Size>)        // filling each of these nodes before going on to the next

pub fn Division.nodes(self) -> [Size] {
  match self {
    :interleave(nodes) | :blocks(nodes) | :fill(nodes) => nodes
  }
}

pub data Divided {
  bytes: List<Int>,  // by node
  overfull: Size?,   // a node that hasn't the room for its part
}

spec fn Lot.total(self) -> Int { @staying.sum() + @movable * @kind.unit() }

// True if this has room for all that the job was seen to ask for, and for the peak that the kernel
// saw, and says just how far that is above the fullest reading.
pub spec fn Footprint.is_of(self, history: History) -> Bool {
  peak = history.peak
  @now.bytes == history.settled().bytes
    and @unseen_bytes == max(history.high_water - peak.ordinary.bytes, 0)
    and @lots.sum(lot => lot.movable * lot.kind.unit()) >= peak.moving() + @unseen_bytes
    and @lots.sum(lot => lot.total()) == peak.total() + @unseen_bytes
    and history.fullest.bytes.sum() + @allowance == peak.total()
    and @lots.sum(lot => lot.kind.unit()) == 1 + peak.huge.sum(pool => pool.kind.unit())
    and every node in 0..@now.bytes.size {
      @lots.sum(lot => lot.staying.get(node) else 0) == peak.staying(node)
    }
}

pub fn of(history: History) -> Footprint {
  claim result.is_of(history)

  within(history, room.of_process(history.job.layout, history.fullest))
}

// `room` is by node.
pub fn within(history: History, room: [Room]) -> Footprint {
  claim result.is_of(history)

  layout = history.job.layout
  snapshot = history.settled()
  peak = history.peak

  unseen_bytes = history.unseen_bytes()
  lots = [lot_of(layout, room, peak.ordinary, peak.ordinary.moving + unseen_bytes)]
    + peak.huge.map(pool => lot_of(layout, room, pool, pool.moving))

  prove lots.sum(lot => lot.movable * lot.kind.unit()) == peak.moving() + unseen_bytes
  prove lots.sum(lot => lot.total()) == peak.total() + unseen_bytes
  Footprint {
    now: Memory { bytes: snapshot.bytes, mixed: mixed_bytes(layout, snapshot, _ => true) },
    launch_policy: snapshot.launch_policy,
    unseen_bytes,
    allowance: peak.bytes_needed() - history.fullest.bytes.sum(),
    whole_room: room,
    lots,
    lots_now: snapshot.demand.pools()
      .map(pool => lot_of(layout, room, pool, pool.bytes - pool.staying.sum())),
    fixed_mixed: mixed_bytes(layout, snapshot, region => {
      demand.has_own_policy(region, snapshot.launch_policy)
    }),
  }
}

// Returns the cached files on each node, and the interleaved regions that count.
fn mixed_bytes(layout: Layout, snapshot: Snapshot, counts: fn(Region) -> Bool) -> List<Int> {
  var bytes = List.filled(layout.size(), 0)
  for region in snapshot.regions {
    is_whole = region.policy.mode == :interleaved and counts(region)
    for node in 0..bytes.size {
      bytes[node] += if is_whole { region.bytes_on(node) } else { region.cached_on(node) }
    }
  }

  bytes
}

fn lot_of(layout: Layout, room: [Room], pool: Pool, moving: Int) -> Lot {
  claim result.kind == pool.kind and result.staying == pool.staying
  claim if moving % pool.kind.unit() == 0 { result.movable * result.kind.unit() == moving }
  claim result.movable * result.kind.unit() >= moving and result.room.size == layout.nodes.size

  unit = pool.kind.unit()
  Lot {
    kind: pool.kind,
    staying: pool.staying,
    movable: moving.ceil_div(unit),
    room: layout.all()
      .map(node => max(Int(room[node].of(pool.kind)) - pool.staying[node], 0) / unit),
  }
}

// True if `bytes` has all of the job, and is what each node would have after this division.
pub spec fn Footprint.is_divided(self, division: Division, bytes: [Int]) -> Bool {
  bytes.size == @now.bytes.size
    and bytes.sum() == @lots.sum(lot => lot.total())
    and only_moves_to(division.nodes(), @lots, bytes)
    and (division is :fill(_) or is_even_over(division.nodes(), @lots, bytes))
}

// What a node has beyond the memory that stays on it.
spec fn moved_to(node: Int, lots: [Lot], bytes: [Int]) -> Int {
  (bytes.get(node) else 0) - lots.sum(lot => lot.staying.get(node) else 0)
}

spec fn only_moves_to(nodes: [Size], lots: [Lot], bytes: [Int]) -> Bool {
  every node in 0..bytes.size {
    moved_to(node, lots, bytes) == 0 or (moved_to(node, lots, bytes) > 0 and nodes.has(node))
  }
}

// No share is above another by more than a byte, and one huge page of each size.
spec fn is_even_over(nodes: [Size], lots: [Lot], bytes: [Int]) -> Bool {
  every one in nodes {
    every other in nodes {
      moved_to(one, lots, bytes) <= moved_to(other, lots, bytes) + lots.sum(lot => lot.kind.unit())
    }
  }
}

// Returns the most that each node would need to have.
pub fn Footprint.divide(self, division: Division) -> Divided {
  proved require has_no_repeats(division.nodes())
  claim @is_divided(division, result.bytes)

  var bytes = List.filled(@now.bytes.size, 0), overfull: Size? = none
  for index, lot in @lots {
    invariant division is :fill(_) or is_even_over(division.nodes(), @lots[..index], bytes)

    spec before = bytes
    moved = lot.moved(division)
    add_units(edit bytes, lot.staying, 1)
    add_units(edit bytes, moved, lot.kind.unit())
    prove every node in 0..bytes.size {
      moved_to(node, @lots[..index + 1], bytes)
        == moved_to(node, @lots[..index], before) + moved[node] * lot.kind.unit()
    }

    for node, amount in moved {
      if amount > lot.room[node] { overfull = overfull else node }
    }
  }

  Divided { bytes, overfull }
}

// Returns where the memory in `now` would be, to compare with where it is.
pub fn Footprint.rearranged(self, division: Division) -> Memory {
  var bytes = List.filled(@now.bytes.size, 0), mixed = @fixed_mixed
  for lot in @lots_now {
    moved = lot.moved(division)
    add_units(edit bytes, lot.staying, 1)
    add_units(edit bytes, moved, lot.kind.unit())
    if division is :interleave(_) { add_units(edit mixed, moved, lot.kind.unit()) }
  }

  Memory { bytes, mixed }
}

// Returns the units that go to each node.
fn Lot.moved(self, division: Division) -> List<Int> {
  match division {
    :interleave(nodes) | :blocks(nodes) => spread(@movable, nodes, @room.size)
    :fill(nodes) => fill(@movable, nodes, @room)
  }
}

fn add_units(edit bytes: [Int], amounts: [Int], unit: Int) {
  require amounts.size == bytes.size
  claim every node, amount in amounts { bytes[node] == (old bytes)[node] + amount * unit }
  claim bytes.sum() == (old bytes).sum() + amounts.sum() * unit

  for node, amount in amounts { bytes[node] += amount * unit }
}

pub spec fn has_no_repeats(nodes: [Size]) -> Bool { nodes.all_distinct(node => node) }

// Divides `total` as evenly as it goes among `nodes`, and returns the amounts by node.
fn spread(total: Size, nodes: [Size], node_count: Size) -> List<Int> {
  require not nodes.is_empty(), nodes.all(node => node < node_count)
  claim result.size == node_count and result.sum() == total
  claim every node, amount in result { amount >= 0 and (nodes.has(node) or amount == 0) }

  // No node gets more than one unit above another.
  claim if has_no_repeats(nodes) {
    every node in nodes { total / nodes.size <= result[node] <= total / nodes.size + 1 }
  }

  spec share = total / nodes.size
  var amounts = List.filled(node_count, 0), left: Int = total
  for at, node in nodes {
    invariant share * (nodes.size - at) <= left <= (share + 1) * (nodes.size - at)
    invariant every other, given in amounts {
      given >= 0 and (nodes[..at].has(other) or given == 0)
    }

    invariant amounts.sum() + left == total and (at < nodes.size or left == 0)

    amount = left / (nodes.size - at)
    amounts[node] += amount
    left -= amount
  }

  amounts
}

// Fills each of `nodes` in turn, and returns the amounts by node. The last takes whatever is left,
// even if that's more than its room.
fn fill(total: Size, nodes: [Size], room: [Int]) -> List<Int> {
  require not nodes.is_empty(), nodes.all(node => node < room.size), room.all(amount => amount >= 0)
  claim result.size == room.size and result.sum() == total
  claim every node, amount in result { amount >= 0 and (nodes.has(node) or amount == 0) }

  // Only the last node can get more than its room, and none gets any until those before are full.
  claim if has_no_repeats(nodes) {
    every at in 0..nodes.size - 1 {
      result[nodes[at]] == room[nodes[at]]
        or (result[nodes[at]] < room[nodes[at]]
          and every later in at + 1..nodes.size { result[nodes[later]] == 0 })
    }
  }

  var amounts = List.filled(room.size, 0), left: Int = total
  for at, node in nodes[..nodes.size - 1] {
    invariant left >= 0
    invariant every other, given in amounts {
      given >= 0 and (nodes[..at].has(other) or given == 0)
    }

    amount = min(left, room[node])
    amounts[node] += amount
    left -= amount
  }

  amounts[nodes[nodes.size - 1]] += left
  amounts
}
