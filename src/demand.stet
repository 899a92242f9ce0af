// What a job asks of the nodes, sorted by what numactl could do about it.
import ./regions { PageSize, Policy, Region }

// Pages that compete for the same room: ordinary memory, or huge pages of one size. The amounts are
// in bytes. What could be either staying or moving is counted as both.
pub type Pool {
  pub readonly unit: PageSize,      // what can't be split between nodes: a byte, or a huge page
  pub readonly bytes: Int,          // all of it
  pub readonly staying: List<Int>,  // by node, what would be there however the job was launched
  pub readonly moving: Int,         // what goes where the launch sends it
}
  claim @bytes <= @staying.sum() + @moving

pub data Demand { ordinary: Pool, huge: List<Pool> }

pub fn Demand.pools(self) -> List<Pool> { [@ordinary] + @huge }

pub fn Pool.total(self) -> Int { @staying.sum() + @moving }

pub fn of(found: [Region], launch_policy: Policy, node_count: Size) -> Demand {
  var huge = List<Pool>()
  for region in found {
    unit = unit_of(region)
    if unit > 1 and not huge.any(pool => pool.unit == unit) {
      huge.push(pool_of(found, launch_policy, node_count, unit))
    }
  }

  Demand { ordinary: pool_of(found, launch_policy, node_count, 1), huge }
}

pub fn unit_of(region: Region) -> PageSize {
  if region.backing == :huge_pool { region.page_size } else { 1 }
}

// A policy that the program sets for a region wins over the one that it's launched with.
pub fn has_own_policy(region: Region, launch_policy: Policy) -> Bool {
  region.policy.text != "default" and region.policy != launch_policy
}

fn pool_of(found: [Region], launch_policy: Policy, node_count: Size, unit: PageSize) -> Pool {
  var bytes = 0, staying = List.filled(node_count, 0), moving = 0
  for region in found {
    if unit_of(region) != unit { continue }
    bytes += region.bytes()

    // What stays near its threads may end up where they're sent, so it's counted in both places.
    is_set = has_own_policy(region, launch_policy)
    if not is_set or region.policy.follows_threads() {
      moving += region.bytes() - region.cached_pages * region.page_size
    }

    for node in 0..node_count {
      staying[node] += if is_set { region.bytes_on(node) } else { region.cached_on(node) }
    }
  }

  Pool { unit, bytes, staying, moving }
}

// Returns a demand with the most of everything in these two, which has room for either.
pub fn Demand.raised_to(self, other: Demand) -> Demand {
  var huge = List<Pool>(), left = other.huge
  for pool in @huge {
    if left.find_where(theirs => theirs.unit == pool.unit) is some(at) {
      huge.push(pool.raised_to(left.remove(at)))
    } else {
      huge.push(pool)
    }
  }

  Demand { ordinary: @ordinary.raised_to(other.ordinary), huge: huge + left }
}

fn Pool.raised_to(self, other: Pool) -> Pool {
  Pool {
    unit: @unit,
    bytes: max(@bytes, other.bytes),
    staying: List.filled_by(@staying.size, node => max(@staying[node], other.staying[node])),
    moving: max(@moving, other.moving),
  }
}
