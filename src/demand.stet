// What a job asks of the nodes, sorted by what numactl could do about it.
import ./regions { PageKind, Policy, Region }

// A job's pages of one kind, in bytes. What could be either staying or moving is counted as both.
pub type Pool {
  pub readonly kind: PageKind,
  pub readonly bytes: Int,          // all of it
  pub readonly staying: List<Int>,  // by node, what would be there however the job was launched
  pub readonly moving: Int,         // what goes where the launch sends it
}
  claim @bytes <= @staying.sum() + @moving
  claim @moving >= 0 and every amount in @staying { amount >= 0 }
  claim @moving % @kind.unit() == 0

pub data Demand { ordinary: Pool, huge: List<Pool> } where ordinary.kind == :ordinary

pub fn Demand.pools(self) -> List<Pool> { [@ordinary] + @huge }

pub fn Pool.total(self) -> Int { @staying.sum() + @moving }

pub fn Demand.bytes_needed(self) -> Int {
  claim result == @total()

  @ordinary.total() + @huge.sum(pool => pool.total())
}

pub spec fn Demand.staying(self, node: Int) -> Int {
  (@ordinary.staying.get(node) else 0) + @huge.sum(pool => pool.staying.get(node) else 0)
}

pub spec fn Demand.moving(self) -> Int { @ordinary.moving + @huge.sum(pool => pool.moving) }

pub spec fn Demand.total(self) -> Int {
  @ordinary.staying.sum() + @huge.sum(pool => pool.staying.sum()) + @moving()
}

pub spec fn Demand.has_nodes(self, node_count: Size) -> Bool {
  @ordinary.staying.size == node_count and every pool in @huge { pool.staying.size == node_count }
}

// True if this has room for the other, both where it stays and wherever it's sent.
pub spec fn Demand.covers(self, other: Demand) -> Bool {
  @moving() >= other.moving()
    and @total() >= other.total()
    and every node in 0..@ordinary.staying.size { @staying(node) >= other.staying(node) }
}

// No option of numactl moves a cached file, or a region with a policy that the program gave it.
spec fn staying_on(region: Region, launch_policy: Policy, node: Int) -> Int {
  pages = region.pages.get(node) else 0
  is_unset = region.policy.text == "default" or region.policy == launch_policy
  (if is_unset { min(pages, region.cached_pages) } else { pages }) * region.page_size
}

// All of the job's own memory goes along, unless its policy names the place for it.
spec fn moving_in(region: Region, launch_policy: Policy) -> Int {
  is_unset = region.policy.text == "default" or region.policy == launch_policy
  if is_unset or region.policy.follows_threads() {
    (region.pages.sum() - region.cached_pages) * region.page_size
  } else {
    0
  }
}

// True if this is just what these regions ask for, and leaves none of them out.
pub spec fn Demand.is_of(self, found: [Region], launch_policy: Policy) -> Bool {
  @total() >= regions.total_bytes(found)
    and @ordinary.bytes == found.sum(region => bytes_in(region, :ordinary))
    and @moving() == found.sum(region => moving_in(region, launch_policy))
    and every node in 0..@ordinary.staying.size {
      @staying(node) == found.sum(region => staying_on(region, launch_policy, node))
    }
}

pub spec fn Demand.has_room_for(self, found: [Region], launch_policy: Policy) -> Bool {
  @moving() >= found.sum(region => moving_in(region, launch_policy))
    and every node in 0..@ordinary.staying.size {
      @staying(node) >= found.sum(region => staying_on(region, launch_policy, node))
    }
}

pub fn of(found: [Region], launch_policy: Policy, node_count: Size) -> Demand {
  require found.all(region => region.pages.size == node_count)
  claim result.has_nodes(node_count) and result.is_of(found, launch_policy)

  var huge = List<Pool>()
  for at, region in found {
    invariant every pool in huge { pool.kind != :ordinary and pool.staying.size == node_count }
    invariant every done in found[..at] { done.page_kind() == :ordinary or is_in(huge, done) }
    invariant huge.sum(pool => pool.bytes)
      == found.sum(one => if is_in(huge, one) { one.pages.sum() * one.page_size } else { 0 })
    invariant huge.sum(pool => pool.moving)
      == found.sum(one => if is_in(huge, one) { moving_in(one, launch_policy) } else { 0 })
    invariant every node in 0..node_count {
      huge.sum(pool => pool.staying.get(node) else 0)
        == found.sum(one => if is_in(huge, one) { staying_on(one, launch_policy, node) } else { 0 })
    }

    kind = region.page_kind()
    if kind != :ordinary and not huge.any(pool => pool.kind == kind) {
      huge.push(pool_of(found, launch_policy, node_count, kind))
    }
  }

  ordinary = pool_of(found, launch_policy, node_count, :ordinary)
  prove ordinary.bytes + huge.sum(pool => pool.bytes) == regions.total_bytes(found)
  proof sum_le(huge, pool => pool.bytes, pool => pool.staying.sum() + pool.moving)
  Demand { ordinary, huge }
}

spec fn bytes_in(region: Region, kind: PageKind) -> Int {
  if region.page_kind() == kind { region.pages.sum() * region.page_size } else { 0 }
}

spec fn is_in(pools: [Pool], region: Region) -> Bool {
  any pool in pools { pool.kind == region.page_kind() }
}

// A policy that the program sets for a region wins over the one that it's launched with.
pub fn has_own_policy(region: Region, launch_policy: Policy) -> Bool {
  region.policy.text != "default" and region.policy != launch_policy
}

fn pool_of(found: [Region], launch_policy: Policy, node_count: Size, kind: PageKind) -> Pool {
  proved require every region in found { region.pages.size == node_count }
  claim result.kind == kind and result.staying.size == node_count
  claim result.bytes == found.sum(one => bytes_in(one, kind))
  claim result.moving
    == found.sum(one => if one.page_kind() == kind { moving_in(one, launch_policy) } else { 0 })
  claim every node in 0..node_count {
    result.staying[node] == found.sum(one => if one.page_kind() == kind {
      staying_on(one, launch_policy, node)
    } else {
      0
    })
  }

  var bytes = 0, staying = List.filled(node_count, 0), moving = 0
  for region in found {
    invariant bytes <= staying.sum() + moving
    invariant moving % kind.unit() == 0

    if region.page_kind() != kind { continue }
    pages = region.pages.sum(count => Int(count))
    bytes += pages * region.page_size

    // What stays near its threads may end up where they're sent, so it's counted in both places.
    is_set = has_own_policy(region, launch_policy)
    add_staying(edit staying, region, if is_set { pages } else { region.cached_pages })
    if not is_set or region.policy.follows_threads() {
      moving += (pages - region.cached_pages) * region.page_size
    }
  }

  Pool { kind, bytes, staying, moving }
}

// Adds `count` of the region's pages. Nothing says which of its nodes have those, so each gets as
// many as it could have.
fn add_staying(edit staying: [Int], region: Region, count: Int) {
  proved require staying.size == region.pages.size, 0 <= count <= region.pages.sum()
  claim staying.sum() >= (old staying).sum() + count * region.page_size
  claim every node, pages in region.pages {
    staying[node] == (old staying)[node] + min(count, pages) * region.page_size
  }

  for node, pages in region.pages {
    invariant staying.sum()
      >= (old staying).sum() + min(count, region.pages[..node].sum()) * region.page_size

    staying[node] += min(count, pages) * region.page_size
  }
}

// Returns a demand with the most of everything in these two, which has room for either.
pub fn Demand.raised_to(self, other: Demand) -> Demand {
  spec node_count = @ordinary.staying.size
  proved require @has_nodes(node_count), other.has_nodes(node_count)
  claim result.has_nodes(node_count) and result.covers(self) and result.covers(other)

  var huge = List<Pool>(), left = other.huge
  for index, pool in @huge {
    invariant every one in huge { one.staying.size == node_count }
    invariant every one in left { one.staying.size == node_count }
    invariant are_above(huge, @huge[..index], node_count)
    invariant are_above(huge + left, other.huge, node_count)

    if left.find_where(theirs => theirs.kind == pool.kind) is some(at) {
      huge.push(pool.raised_to(left.remove(at)))
    } else {
      huge.push(pool)
    }
  }

  Demand { ordinary: @ordinary.raised_to(other.ordinary), huge: huge + left }
}

spec fn are_above(ours: [Pool], theirs: [Pool], node_count: Size) -> Bool {
  ours.sum(pool => pool.moving) >= theirs.sum(pool => pool.moving)
    and ours.sum(pool => pool.staying.sum()) >= theirs.sum(pool => pool.staying.sum())
    and every node in 0..node_count {
      ours.sum(pool => pool.staying.get(node) else 0)
        >= theirs.sum(pool => pool.staying.get(node) else 0)
    }
}

fn Pool.raised_to(self, other: Pool) -> Pool {
  proved require @kind == other.kind, @staying.size == other.staying.size
  claim result.staying.sum() >= max(@staying.sum(), other.staying.sum())

  Pool {
    kind: @kind,
    bytes: max(@bytes, other.bytes),
    staying: List.filled_by(@staying.size, node => max(@staying[node], other.staying[node])),
    moving: max(@moving, other.moving),
  }
}
