// A process's memory at one reading.
import ./demand { Demand }
import ./ids { IdSet }
import ./interleaving { Interleavings }
import ./layout { Layout, Spare }
import ./readings { Problem, Reading }
import ./regions { ByteCount, Policy, Region }

pub type Snapshot {
  pub readonly regions: List<Region>,
  pub readonly bytes: List<Int>,    // by node
  pub readonly spare: List<Spare>,  // by node
  pub readonly allowed_nodes: IdSet?,
  pub readonly launch_policy: Policy,
  pub readonly demand: Demand,
}
  claim every node, amount in @bytes { amount == regions.total_on(@regions, node) }
  claim @bytes.sum() == regions.total_bytes(@regions)
  claim @demand.has_nodes(@bytes.size) and @demand.is_of(@regions, @launch_policy)

// Returns all of the node's cached files, apart from this process's deleted ones.
pub fn Snapshot.file_cache_on(self, node: Size) -> ByteCount {
  @spare[node].cache_without(
    deleted: @regions.sum(region => region.deleted_on(node)),
    cached: @regions.sum(region => region.cached_on(node)),
  )
}

pub fn Snapshot.may_use_memory_of(self, layout: Layout, node: Size) -> Bool {
  layout.nodes[node].bytes > 0 and (@allowed_nodes?.has(layout.nodes[node].id) else true)
}

pub fn of(layout: Layout, reading: Reading, earlier: Interleavings) -> Frozen<Snapshot> {
  if reading.spare.size != layout.size() { fail Problem.wrong_nodes }
  node_ids = layout.node_ids()
  found = earlier.restored(regions.parse(reading.numa_maps, node_ids), node_ids)
  bytes = regions.bytes_by_node(found, layout.size())
  launch_policy = regions.launch_policy(reading.numa_maps)
  Frozen.of(Snapshot {
    launch_policy,
    demand: demand.of(found, launch_policy, layout.size()),
    regions: found,
    bytes,
    spare: reading.spare,
    allowed_nodes: reading.allowed_nodes,
  })
}
