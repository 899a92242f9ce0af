// Looks for a thread that interleaves, without having the kernel count all the pages for each one.
import ../ids { Id }
import ../regions
import ../threads { Thread }
import ./reads { Unexpected, read_start }

// The kernel counts the lowest region's pages each time that a thread's policy is read. Counting
// this much takes it about 10 ms.
const search_bytes = 2 << 30

// A policy belongs to a thread, and only that thread's numa_maps shows it. Returns a thread that
// interleaves, if the first doesn't. One that has filled memory has used CPU time, so the busiest
// are asked first.
internal fn find_interleaver(pid: Id, alive: [Thread]) -> Id? {
  [first, _, ..] = alive else return none
  (address, size) = try lowest_region(pid, first.id)
  busiest = alive[1..].sorted_by(thread => -thread.ticks)
  for thread in busiest.first_items(max(search_bytes / size, 1)) {
    if interleaves(pid, thread.id, address) {
      return if interleaves(pid, first.id, address) { none } else { thread.id }
    }
  }

  none
}

// Returns its address and its size, which maps has without counting any pages.
fn lowest_region(pid: Id, thread: Id) -> (Text, Int)? {
  start =
    try read_start("/proc/{pid}/task/{thread}", "maps", "ffffffffffffffff-ffffffffffffffff".size)
  (from, to) = start.cut(' ').0.cut('-')
  size = (try to?.parse_digits(16)) - (try from.parse_digits(16))
  if size <= 0 { fail Unexpected { file: "/proc/{pid}/task/{thread}/maps" } }
  (from, size)
}

// The kernel only walks as many regions as it takes to fill a read. So a read stops where the line
// of an empty region with the default policy would, and has just this much of the policy's name.
const policy_bytes = "default\n".size

fn interleaves(pid: Id, thread: Id, address: Str) -> Bool {
  folder: Path = "/proc/{pid}/task/{thread}"
  start = read_start(folder, "numa_maps", "{address} ".size + policy_bytes) else return false
  regions.interleaving_names.any(name => start.ends_with(" {name.first_bytes(policy_bytes)}"))
}
