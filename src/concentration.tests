import ./ids { Id, IdSet }
import ./layout { HugePool, Layout, Node, Spare }
import ./readings { Reading }
import ./testing/builders {
  follow, gib, id_set, machine, reading, region, thread, two_nodes, watch,
}

fn verdict(history: History) -> (Int, Cause)? {
  found = history.settled().regions
  wanderers = wandering.find(history, history.settled().bytes)
  find(history, found, wanderers).map(piled => (Int(piled.node), piled.cause))
}

fn steady(layout: Layout, sizes: [Int], cpus: [Id], are_pinned: Bool = false) -> (Int, Cause)? {
  verdict(watch(layout, [region(sizes)], [copy cpus, copy cpus], are_pinned))
}

// Watches one thread on each node, with each reading changed as given.
fn spread_out(numa_maps: [Text], change: fn(Reading) -> Reading) -> (Int, Cause)? {
  verdict(follow(two_nodes, List.filled_by(2, at => {
    change(reading(two_nodes, at, [thread(1, 0, at * 100), thread(2, 4, at * 100)], numa_maps))
  })))
}

test "memory on one node, with workers on both, was claimed at startup" {
  expect steady(two_nodes, [8, 0], [0, 1, 4, 5], each(true, false)) == (0, :startup_thread)
  expect steady(two_nodes, [2, 6], [0, 4]) == (1, :startup_thread)
}

test "memory that's where the work is, or nearly, isn't piled up" {
  expect steady(two_nodes, [8, 0], [0, 1, 2, 3]) is none
  expect steady(two_nodes, [4, 4], [0, 4]) is none
  expect steady(two_nodes, [7, 3], [0, 4]) is none
  expect steady(two_nodes, [8, 0], [0, 1, 2, 3, 4]) is none
}

test "a startup thread may fill its node and spill over" {
  four = machine([8, 8, 8, 8])
  expect steady(four, [8, 5, 0, 0], [0, 4, 8, 12]) == (0, :startup_thread)
}

test "threads that are all elsewhere left it behind, unless they can't have been there" {
  expect steady(two_nodes, [8, 0], [4, 5]) == (0, :left_behind)
  expect steady(two_nodes, [8, 0], [4, 5], are_pinned: true) == (0, :startup_thread)
  expect verdict(watch(two_nodes, [region([8, 0])], [[4], [4], [0], [0]])) == (0, :left_behind)
}

test "growth under one thread points to startup, wherever the workers are" {
  workers = [thread(2, 4, 900), thread(3, 5, 900)]
  history = follow(two_nodes, [
    reading(two_nodes, 0, [thread(1, 0, 0)], []),
    reading(two_nodes, 1, [thread(1, 0, 100)], [region([8, 0])]),
    reading(two_nodes, 10, workers, [region([8, 0])]),
  ])

  expect verdict(history) == (0, :startup_thread)
}

test "what wandering explains isn't blamed on startup" {
  expect verdict(watch(two_nodes, [region([8, 0])], [[0, 1], [0, 4], [0, 4]])) is none
}

test "an idle job gets no verdict" {
  expect verdict(watch(two_nodes, [region([8, 0])], [[4]])) is none
}

test "memory that had nowhere else to go isn't a mistake" {
  roomy = Spare { free: 8 * gib, file_cache: 0 }
  taken = Spare { free: 0, file_cache: 0 }
  cached = Spare { free: 0, file_cache: 8 * gib }
  piled = [region([8, 0])]
  expect spread_out(piled, seen => Reading { ..seen, spare: [roomy, taken] }) == (0, :no_room)
  expect spread_out(piled, seen => Reading { ..seen, spare: [roomy, cached] }) == (0, :no_room)
  expect spread_out(piled, seen => Reading { ..seen, allowed_nodes: id_set("0") }) == (0, :no_room)
  expect spread_out(piled, seen => Reading { ..seen, spare: [cached, cached] })
    == (0, :startup_thread)
}

test "huge pages need room in a pool of their own size" {
  piled: List<Text> = ["7f00 default file=/huge/grid huge N0=512 kernelpagesize_kB=2048"]
  for (page_size, cause) in [(2 << 20, Cause.startup_thread), (gib, Cause.no_room)] {
    pool = HugePool { page_size, bytes: gib, free: gib }
    spare = Spare { free: 8 * gib, file_cache: 0, huge_pools: [pool] }
    expect spread_out(piled, seen => Reading { ..seen, spare: [spare, spare] }) == (0, cause)
  }
}

test "no thread claimed the memory of a node without CPUs" {
  expander = Node { ..two_nodes.nodes[1], cpus: IdSet { ranges: [] }, cores: 0 }
  expect steady(Layout { nodes: [two_nodes.nodes[0], expander] }, [1, 8], [0, 1]) == (1, :no_room)
}
