// Remembers which regions were seen interleaved. A program may interleave only while it fills its
// data, and the kernel then shows the thread's new policy, though the pages stay where they are.
import ./regions { Policy, Region }

pub type Interleavings { latest: Map<Text, Policy> = Map() }  // by address
  claim every _, policy in @latest { policy.mode == :interleaved }

// A region is evenly spread if each of the policy's nodes has this much of an equal share.
const even_percent = 90

pub fn Interleavings.new() -> Interleavings { Interleavings {} }

// A region counts even if it has no pages yet.
pub fn Interleavings.note(edit self, numa_maps: [Text]) {
  for line in numa_maps {
    policy = regions.policy_of(line)
    if policy.mode == :interleaved { @latest[line.cut(' ').0] = policy }
  }
}

// Returns the regions, with their interleaving given back to those that are still spread by it.
pub fn Interleavings.restored(self, take found: List<Region>, node_ids: [Int]) -> List<Region> {
  claim result.size == (old found).size
  claim every at, region in old found { is_restored(result[at], region) }
  claim if @latest.is_empty() { result == old found }
  claim regions.total_bytes(result) == regions.total_bytes(old found)
  claim every node: Int {
    regions.total_on(result, node) == regions.total_on(old found, node)
  }

  for edit region in found {
    if region.policy.mode != :first_touch { continue }
    policy = @latest.get(region.address) else continue
    if is_spread_by(policy, region, node_ids) { region.policy = policy }
  }

  found
}

// True if all that has changed, if anything, is that first-touch memory counts as interleaved.
spec fn is_restored(now: Region, read: Region) -> Bool {
  now == read
    or (read.policy.mode == :first_touch
      and now.policy.mode == :interleaved
      and now == Region { ..read, policy: now.policy })
}

fn is_spread_by(policy: Policy, region: Region, node_ids: [Int]) -> Bool {
  named = policy.nodes() else return false
  count = named.size()
  total = region.pages.sum(pages => i128(pages))

  var even_nodes = 0
  for node, id in node_ids {
    if named.has(id) and i128(region.pages[node]) * count * 100 >= total * even_percent {
      even_nodes += 1
    }
  }

  count > 0 and even_nodes == count
}
