// The room that a job would have on each node at its next launch. That's what the node had to spare
// at one reading, and what the job gives back by ending.
//
// The readings can't say who shares a page, so each kind of job has its own rule for how much of
// its shared memory it gives back. The rest is the same for all of them, and is in `after_ending`.
import ./amounts { Amounts }
import ./holding { Holding }
import ./layout { Layout, Node, Spare }
import ./regions { Region }
import ./snapshot { Snapshot }
import ./tally { Tally }

pub type Room = Amounts

// What a job gives back to one node. Its cached files aren't here, since they outlive it.
data Freed {
  own: Amounts = Amounts {},
  deleted: i128 = 0,  // the deleted files, which the node may count as cached too
}

// The kernel needs some of each node for itself, and for the job's page tables.
const reserved_percent = 2

// A process that's watched alone gives back all that it maps. Its room isn't capped, so a placement
// that fills a node beyond its size is refused, and doesn't overflow sooner.
pub fn of_process(layout: Layout, process: Snapshot) -> List<Room> {
  var freed = List.filled(layout.size(), Freed {}), cached = List.filled(layout.size(), 0)
  for region in process.regions {
    give_back(edit freed, region, among: 1)
    if region.cached_pages == 0 { continue }
    for node in 0..layout.size() { cached[node] += region.cached_on(node) }
  }

  layout.all().map(at => after_ending(layout.nodes[at], process.spare[at], freed[at], cached[at]))
}

// The processes of a plan each give back an Nth of a region that N of them map. `tallies` is what
// they add up to.
pub fn of_plan(
  layout: Layout,
  spare: [Spare],
  processes: [Frozen<Snapshot>],
  tallies: [Tally],
) -> List<Room> {
  claim result.size == layout.nodes.size
  claim every at, node in layout.nodes { result[at].ordinary <= node.bytes }

  var freed = List.filled(layout.size(), Freed {})
  for process in processes {
    for region in process.regions { give_back(edit freed, region, among: region.sharers) }
  }

  capped_rooms(layout, spare, freed, tallies)
}

// A lone worker gives back all that it maps, and each of the others just what it doesn't share.
// `holdings` has them all, by position. What the others will need again is still to be taken off.
pub fn of_lone_worker(
  layout: Layout,
  spare: [Spare],
  holdings: Map<Size, Holding>,
  worker: Size,
) -> List<Room> {
  claim result.size == layout.nodes.size
  claim every at, node in layout.nodes { result[at].ordinary <= node.bytes }

  var freed = List.filled(layout.size(), Freed {}), tallies = tally.by_node(layout.size())
  for member, held in holdings {
    tally.add(edit tallies, held)
    for (node, part), bytes in held.bytes {
      match part {
        :ordinary => freed[node].own.add(:ordinary, bytes)
        :file(_) => freed[node].own.add(:ordinary, -bytes)
        :huge(page_size) => freed[node].own.add(:huge(page_size), bytes)
        :shared(kind) if member != worker => freed[node].own.add(kind, -bytes)
        :deleted => freed[node].deleted += bytes
        :shared(_) | :own => {}
      }
    }
  }

  capped_rooms(layout, spare, freed, tallies)
}

// Readings that don't agree with each other can show more room on a node than it holds.
pub fn capped(take room: Room, node: Node) -> Room {
  Room { ..room, ordinary: min(room.ordinary, node.bytes) }
}

fn capped_rooms(layout: Layout, spare: [Spare], freed: [Freed], tallies: [Tally]) -> List<Room> {
  layout.all().map(at => {
    node = layout.nodes[at]
    capped(after_ending(node, spare[at], freed[at], tallies[at].cached), node)
  })
}

// `freed` is by node, and gets one process's share of the region.
fn give_back(edit freed: [Freed], region: Region, among: Int) {
  for node, pages in region.pages {
    if pages == 0 { continue }
    own = region.bytes_on(node) - region.cached_on(node)
    freed[node].own.add(region.page_kind(), own / among)
    freed[node].deleted += region.deleted_on(node) / among
  }
}

// `cached` is the job's cached files. They're already in `spare`, and are room even on a full node.
fn after_ending(node: Node, spare: Spare, freed: Freed, cached: i128) -> Room {
  unused = spare.free + spare.cache_without(freed.deleted, cached)
  var room = Room { ordinary: max(unused - node.bytes * reserved_percent / 100, cached) }
  for pool in spare.huge_pools { _ = room.huge.get_or_insert(pool.page_size, pool.free) }
  room.plus(freed.own)
}
