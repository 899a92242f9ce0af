import ./ids { Id }
import ./layout { Spare }
import ./readings { Reading }
import ./testing/builders {
  follow, gib, id_set, machine, reading, region, thread, two_nodes, watch,
}

fn summary(placement: Placement) -> Text {
  sizes = placement.bytes.map(bytes => bytes / gib)
  obstacle = if placement.obstacle is some(found) { " {found}" } else { "" }
  "{placement.kind} {placement.thread_nodes} {sizes}{obstacle}"
}

fn with_planner<R: Owned>(history: History, use: fn(Planner) -> R) -> R {
  needs = footprint.of(history)
  use(planner(history, needs) else panic("the job has work and memory"))
}

fn alternatives(history: History) -> List<Text> {
  with_planner(history, plan => plan.alternatives().map(placement => summary(placement)))
}

fn steady(layout: Layout, sizes: [Int], cpus: [Id]) -> History {
  watch(layout, [region(sizes)], [copy cpus, copy cpus])
}

test "a small job fits anywhere" {
  expect alternatives(steady(two_nodes, [8, 0], [0, 4])) == [
    "one_node [0] [8, 0]",
    "one_node [1] [0, 8]",
    "interleaved [0, 1] [4, 4]",
    "own_data [0, 1] [4, 4]",
  ]
}

test "busy threads need a core each" {
  found = alternatives(steady(two_nodes, [8, 0], [0, 1, 2, 4, 5]))
  expect found[0] == "one_node [0] [8, 0] too_few_cores(4)"
    and found[2] == "interleaved [0, 1] [4, 4]"
}

test "memory overflows to the nearest node, and an even share may not fit a small one" {
  var nodes = machine([16, 32, 8]).nodes
  nodes[0].distances[2] = 12
  found = alternatives(steady(Layout { nodes }, [10, 20, 0], [0]))
  expect found.has("one_node [0] [30, 0, 0] no_room(0)") and found.has("one_node [1] [0, 30, 0]")
  expect found.has("overflow [0] [15, 6, 7]")
  expect found.has("interleaved [0, 1] [15, 15, 0]")
  expect found.has("interleaved [0, 1, 2] [10, 10, 10] no_room(2)")
}

test "nodes outside the job's cpuset aren't offered" {
  three = machine([16, 16, 16])
  history = follow(three, List.filled_by(2, at => {
    Reading {
      ..reading(three, at, [thread(1, 0, at)], [region([8, 0, 0])]),
      allowed_nodes: id_set("0"),
    }
  }))

  expect alternatives(history) == ["one_node [0] [8, 0, 0]"]
}

test "a node without memory lends its cores" {
  found = alternatives(steady(machine([16, 0, 16]), [8, 0, 0], [0, 1, 2, 3, 4, 5, 6, 7, 8]))
  expect found.has("interleaved [0, 1, 2] [4, 0, 4]")
}

test "pinning keeps the memory, and brings threads home" {
  with_planner(watch(two_nodes, [region([4, 4])], [[0, 4], [4, 0]]), plan => {
    expect summary(plan.pinned()) == "pinned [0, 1] [4, 4]"
    expect plan.as_now().estimate.private == 20.0 and plan.pinned().estimate.private == 10.0
  })
}

test "threads aren't pinned to fewer cores than they need" {
  with_planner(watch(two_nodes, [region([8, 0])], [[0, 0, 1, 2, 3], [4, 0, 1, 2, 3]]), plan => {
    expect summary(plan.pinned()) == "pinned [0] [8, 0] too_few_cores(4)"
  })
}

// The job has 2 GiB of its own on node 0, and a file of 6 GiB on node 1. Node 0 has `free` bytes.
fn after_peak(high_water: Int, free: Int, allowed: Str = "0-1", threads: Size = 1) -> List<Text> {
  mesh = "7e00 default file=/mesh N1={6 * gib / 4096} kernelpagesize_kB=4"
  spare = [Spare { free, file_cache: 0 }, Spare { free: 10 * gib, file_cache: 6 * gib }]
  alternatives(follow(two_nodes, List.filled_by(2, at => {
    seen = List.filled_by(threads, cpu => thread(cpu, cpu, at * 100))
    Reading {
      ..reading(two_nodes, at, seen, [region([2, 0]), mesh]),
      spare,
      high_water,
      allowed_nodes: id_set(allowed),
    }
  })))
}

test "a binding needs room for the whole peak, to the byte, whatever stays on the node" {
  (room_0, room_1) = (10 * gib - 16 * gib / 50, 16 * gib - 16 * gib / 50)
  expect after_peak(room_0, 8 * gib)[..2] == ["one_node [0] [3, 6]", "one_node [1] [0, 9]"]
  expect after_peak(room_0 + 1, 8 * gib)[..3]
    == ["overflow [0] [3, 6]", "one_node [0] [3, 6] no_room(0)", "one_node [1] [0, 9]"]

  // The file is on node 1 now, but it may be part of the peak, so it isn't counted again.
  expect after_peak(room_1, 8 * gib).has("one_node [1] [0, 15]")
}

test "a node never has room for a peak that's above its size, whatever it says is free" {
  expect after_peak(16 * gib, 20 * gib).has("one_node [0] [10, 6]")
  expect after_peak(16 * gib + 1, 20 * gib).has("one_node [0] [10, 6] no_room(0)")
}

test "the peak doesn't rule out the only node that the job may use" {
  expect after_peak(12 * gib, 8 * gib, allowed: "0") == ["one_node [0] [6, 6]"]
}

test "too few cores are named before too little room, for a peak as for any memory" {
  expect after_peak(12 * gib, 8 * gib, threads: 5)[0] == "one_node [0] [6, 6] too_few_cores(4)"
}

test "a process's room isn't capped, so overflowing can be refused for the node's size" {
  spare = [Spare { free: 10 * gib, file_cache: 0 }, Spare { free: 6 * gib, file_cache: 0 }]
  history = follow(two_nodes, List.filled_by(2, at => {
    Reading { ..reading(two_nodes, at, [thread(1, 0, at * 100)], [region([10, 10])]), spare }
  }))

  expect alternatives(history)[0] == "overflow [0] [19, 0] no_room(0)"
}
