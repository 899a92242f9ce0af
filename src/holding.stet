// What one process has on the nodes, in the parts that add up differently for several processes.
import ./demand
import ./regions { ByteCount, PageKind, PageSize, Region }
import ./snapshot { Snapshot }

// `own` and `file` overlap where the kernel doesn't say which of a mapping's nodes have the pages
// that the process wrote. Each has the most that it could.
pub type Part =
  | ordinary    // all but huge pages
  | own         // those of them that aren't a cached file's
  | deleted     // those of `own` that are a deleted file's
  | file(Text)  // those of `ordinary` that are this cached file's
  | huge(PageSize)
  | shared(PageKind)  // those of `own` or `huge` that another process may map too

pub data Holding { bytes: Map<(Size, Part), ByteCount> = Map() }  // by node and part

pub fn of(snapshot: Snapshot) -> Holding { count(snapshot, _ => true) }

// Returns what would stay where it is, however the process was launched.
pub fn staying(snapshot: Snapshot) -> Holding {
  count(snapshot, region => demand.has_own_policy(region, snapshot.launch_policy))
}

// Counts the cached files, and the rest of the regions that `is_counted` picks.
fn count(snapshot: Snapshot, is_counted: fn(Region) -> Bool) -> Holding {
  var holding = Holding {}
  for region in snapshot.regions {
    is_whole = is_counted(region)
    own_bytes = region.bytes() - region.cached_pages * region.page_size
    for node in 0..region.pages.size {
      cached = region.cached_on(node)
      bytes = if is_whole { region.bytes_on(node) } else { cached }
      if bytes == 0 { continue }
      if is_whole and region.sharers > 1 {
        holding.add(node, :shared(region.page_kind()), bytes - cached)
      }

      if region.backing == :huge_pool {
        holding.add(node, :huge(region.page_size), bytes)
        continue
      }

      holding.add(node, :ordinary, bytes)
      holding.add(node, :file(region.label), cached)
      if is_whole {
        holding.add(node, :own, min(own_bytes, bytes))
        holding.add(node, :deleted, region.deleted_on(node))
      }
    }
  }

  holding
}

fn Holding.add(edit self, node: Size, take part: Part, bytes: Int) {
  if bytes > 0 { @bytes.get_or_insert((node, part), 0) += bytes }
}

// Keeps the most of each part.
pub fn Holding.raise_to(edit self, other: Holding) {
  for key, bytes in other.bytes {
    edit most = @bytes.get_or_insert(key, 0)
    most = max(most, bytes)
  }
}

// Returns just the parts that differ, with 0 for those that have gone.
pub fn Holding.changes_to(self, next: Holding) -> Holding {
  var changes = next.bytes.filter((key, bytes) => @bytes.get(key) != bytes)
  for key, _ in @bytes {
    if not next.bytes.has(key) { changes[key] = 0 }
  }

  Holding { bytes: changes }
}

pub fn Holding.apply(edit self, changes: Holding) {
  for key, bytes in changes.bytes {
    if bytes == 0 { @bytes.swap_remove(key) } else { @bytes[key] = bytes }
  }
}
