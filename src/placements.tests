import ./ids { Id }
import ./readings { Reading }
import ./samples { follow, gib, id_set, machine, reading, region, thread, watch }

const two = machine([16, 16])

fn summary(placement: Placement) -> Text {
  sizes = placement.bytes.map(bytes => bytes / gib)
  obstacle = if placement.obstacle is some(found) { " {found}" } else { "" }
  "{placement.kind} {placement.thread_nodes} {sizes}{obstacle}"
}

fn with_planner<R: Owned>(history: History, use: fn(Planner) -> R) -> R {
  needs = footprint.of(history)
  use(planner(history, needs) else panic("the job has work and memory"))
}

fn alternatives(history: History) -> List<Text> {
  with_planner(history, plan => plan.alternatives().map(placement => summary(placement)))
}

fn steady(layout: Layout, sizes: [Int], cpus: [Id]) -> History {
  watch(layout, [region(sizes)], [copy cpus, copy cpus])
}

test "a small job fits anywhere" {
  expect alternatives(steady(two, [8, 0], [0, 4])) == [
    "one_node [0] [8, 0]",
    "one_node [1] [0, 8]",
    "interleaved [0, 1] [4, 4]",
    "own_data [0, 1] [4, 4]",
  ]
}

test "busy threads need a core each" {
  found = alternatives(steady(two, [8, 0], [0, 1, 2, 4, 5]))
  expect found[0] == "one_node [0] [8, 0] too_few_cores(4)"
    and found[2] == "interleaved [0, 1] [4, 4]"
}

test "memory overflows to the nearest node, and an even share may not fit a small one" {
  var nodes = machine([16, 32, 8]).nodes
  nodes[0].distances[2] = 12
  found = alternatives(steady(Layout { nodes }, [10, 20, 0], [0]))
  expect found.has("one_node [0] [30, 0, 0] no_room(0)") and found.has("one_node [1] [0, 30, 0]")
  expect found.has("overflow [0] [15, 6, 7]")
  expect found.has("interleaved [0, 1] [15, 15, 0]")
  expect found.has("interleaved [0, 1, 2] [10, 10, 10] no_room(2)")
}

test "nodes outside the job's cpuset aren't offered" {
  three = machine([16, 16, 16])
  history = follow(three, List.filled_by(2, at => {
    Reading {
      ..reading(three, at, [thread(1, 0, at)], [region([8, 0, 0])]),
      allowed_nodes: id_set("0"),
    }
  }))

  expect alternatives(history) == ["one_node [0] [8, 0, 0]"]
}

test "a node without memory lends its cores" {
  found = alternatives(steady(machine([16, 0, 16]), [8, 0, 0], [0, 1, 2, 3, 4, 5, 6, 7, 8]))
  expect found.has("interleaved [0, 1, 2] [4, 0, 4]")
}

test "pinning keeps the memory, and brings threads home" {
  with_planner(watch(two, [region([4, 4])], [[0, 4], [4, 0]]), plan => {
    expect summary(plan.pinned()) == "pinned [0, 1] [4, 4]"
    expect plan.as_now().estimate.private == 20.0 and plan.pinned().estimate.private == 10.0
  })
}

test "threads aren't pinned to fewer cores than they need" {
  with_planner(watch(two, [region([8, 0])], [[0, 0, 1, 2, 3], [4, 0, 1, 2, 3]]), plan => {
    expect summary(plan.pinned()) == "pinned [0] [8, 0] too_few_cores(4)"
  })
}
