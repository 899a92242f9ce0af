// The room that a job of many processes would have on a node at its next launch.
import ./amounts { Amounts }
import ./history { Snapshot }
import ./layout { Layout, Spare }
import ./regions { PageSize }
import ./tally { Tally }

pub type Room = Amounts

// Returns the room by node, given one reading's processes and what they add up to.
pub fn of(
  layout: Layout,
  spare: [Spare],
  processes: [Frozen<Snapshot>],
  tallies: [Tally],
) -> List<Room> {
  claim result.size == layout.nodes.size
  claim every at, node in layout.nodes { result[at].ordinary <= node.bytes }

  layout.all().map(node => {
    var own: i128 = 0, deleted: i128 = 0, huge = Map<PageSize, i128>()
    for pool in spare[node].huge_pools { _ = huge.get_or_insert(pool.page_size, pool.free) }
    for snapshot in processes {
      for region in snapshot.regions {
        if region.pages[node] == 0 { continue }

        // Pages that several processes map are only freed once. A file's are in the node's cache.
        freed = (region.bytes_on(node) - region.cached_on(node)) / region.sharers
        if region.backing == :huge_pool {
          huge.get_or_insert(region.page_size, 0) += freed
        } else {
          own += freed
          deleted += region.deleted_on(node) / region.sharers
        }
      }
    }

    cached = tallies[node].cached
    ordinary = layout.nodes[node].room_for(own, cached, spare[node].without(deleted, cached))

    // Readings that don't agree with each other can show more room on a node than it holds.
    Room { ordinary: min(ordinary, layout.nodes[node].bytes), huge }
  })
}
