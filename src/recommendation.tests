import ./ids { Id }
import ./layout { HugePool, Spare }
import ./readings { Reading }
import ./testing/builders {
  all_cpus, follow, gib, machine, reading, region, thread, two_nodes, watch,
}

fn recommend(history: History) -> Placement? {
  try compare(history, footprint.of(history), diagnosis.of(history))?.recommended
}

fn advice(layout: Layout, numa_maps: [Text], before: [Id], after: [Id]) -> Text {
  chosen = recommend(watch(layout, numa_maps, [copy before, copy after])) else return "nothing"
  "{chosen.kind} {chosen.thread_nodes}"
}

test "a wide job that started on one node is interleaved" {
  expect advice(two_nodes, [region([8, 0])], all_cpus, all_cpus) == "interleaved [0, 1]"
}

test "a job that fits on one node is bound to the one with its memory" {
  expect advice(two_nodes, [region([0, 8])], [0, 4], [0, 4]) == "one_node [1]"
  expect advice(two_nodes, [region([8, 0])], [0, 1], [4, 5]) == "one_node [0]"
}

test "a job isn't bound to a node that's too small for it" {
  expect advice(machine([4, 16]), [region([0, 8])], [0], [0]) == "one_node [1]"
  expect advice(two_nodes, [region([4, 15])], [0], [0]) == "overflow [1]"
}

test "a job takes no more nodes than it needs" {
  cpus: List<Id> = [0, 1, 4, 5, 8, 9, 12, 13]
  expect advice(machine([16, 16, 16, 16]), [region([0, 0, 8, 0])], cpus, cpus)
    == "interleaved [0, 2]"
}

test "wide jobs are pinned if even two threads swapped nodes" {
  expect advice(two_nodes, [region([4, 4])], all_cpus, [4, 1, 2, 3, 0, 5, 6, 7]) == "pinned [0, 1]"
}

test "a job that's well placed is left alone" {
  expect advice(two_nodes, [region([4, 4])], all_cpus, all_cpus) == "as_now [0, 1]"
  expect advice(two_nodes, [region([0, 8])], [4, 5], [6, 7]) == "as_now [1]"
}

test "so is one that was launched interleaved" {
  stack = "7ffc interleave:0-1 stack anon=2 N0=1 N1=1 kernelpagesize_kB=4"
  expect advice(two_nodes, [region([4, 4], "interleave:0-1"), stack], [0], [0]) == "as_now [0]"
}

test "but one that was launched bound to the wrong node isn't" {
  stack = "7ffc bind:0 stack anon=1 N0=1 kernelpagesize_kB=4"
  expect advice(two_nodes, [region([8, 0], "bind:0"), stack], [4], [4]) == "one_node [0]"
}

// Returns true if a change to these distances is worth it, from 20 for both kinds of job.
fn is_gain(kind: Kind, private: F64, shared: F64, load: F64 = 1.0) -> Bool {
  estimate = Estimate { private: 20.0, shared: 20.0, load: 0.5 }
  as_now = Placement {
    kind: :as_now,
    thread_nodes: [],
    division: none,
    bytes: [],
    at_work: [],
    estimate,
    obstacle: none,
  }

  is_worth_it(Placement { ..as_now, kind, estimate: Estimate { private, shared, load } }, as_now)
}

test "a change has to be over 5% better on average, and no more than 5% worse for either kind" {
  expect is_gain(:one_node, 18.9, 18.9) and not is_gain(:one_node, 19.1, 19.1)
  expect is_gain(:one_node, 10.0, 20.9) and not is_gain(:one_node, 10.0, 21.1)
  expect is_gain(:one_node, 20.9, 10.0) and not is_gain(:one_node, 21.1, 10.0)
  expect not is_gain(:one_node, 10.0, 10.0, load: 2.0)
  expect is_gain(:pinned, 19.9, 20.0) and not is_gain(:pinned, 20.0, 20.0)
}

test "readings that overfill a node aren't recommended as they are" {
  expect advice(two_nodes, [region([20, 0])], all_cpus, all_cpus) == "interleaved [0, 1]"
  expect advice(two_nodes, [region([20, 20])], all_cpus, all_cpus) == "nothing"
  expect advice(two_nodes, [region([20, 0], "bind:0"), region([0, 1])], [0], [0]) == "nothing"
}

// Returns a reading in which two threads work on node 1.
fn on_node_1(layout: Layout, second: Size, numa_maps: [Text]) -> Reading {
  reading(layout, second, [thread(1, 4, second * 100), thread(2, 5, second * 100)], numa_maps)
}

test "a job isn't bound to a node that lacks the huge pages that it used earlier" {
  huge = "7e00 default file=/huge/grid huge N0=2 kernelpagesize_kB=1048576"
  pool = HugePool { page_size: gib, bytes: 2 * gib, free: 2 * gib }
  roomy = Spare { free: 8 * gib, file_cache: 0 }
  spare = [Spare { ..roomy, huge_pools: [pool] }, roomy]
  history = follow(two_nodes, [
    on_node_1(two_nodes, 0, [huge]),
    Reading { ..on_node_1(two_nodes, 1, [region([2, 4])]), spare },
  ])

  expect recommend(history).map(chosen => (chosen.kind, chosen.bytes)) == (:one_node, [8 * gib, 0])
}

test "a job isn't bound to a node with no room for its copies of a file's pages" {
  layout = machine([10, 16])
  for (copied, kind) in [(0, Kind.one_node), (2 * gib, Kind.overflow)] {
    mesh = "7e00 default file=/mesh anon={copied / 4096} N0={4 * gib / 4096} kernelpagesize_kB=4"
    history =
      follow(layout, List.filled_by(2, at => on_node_1(layout, at, [mesh, region([5, 10])])))
    expect recommend(history).map(chosen => (chosen.kind, chosen.thread_nodes)) == (kind, [1])
  }
}

test "a job isn't bound to a node that only has room for it while its memory is mostly a file" {
  mesh = "7e00 default file=/mesh N0={6 * gib / 4096} N1={14 * gib / 4096} kernelpagesize_kB=4"
  spare = [
    Spare { free: 9 * gib, file_cache: 6 * gib },
    Spare { free: 2 * gib, file_cache: 14 * gib },
  ]
  history = follow(two_nodes, [
    Reading { ..reading(two_nodes, 0, [thread(1, 0, 0)], [mesh, region([1, 0])]), spare },
    reading(two_nodes, 1, [thread(1, 0, 100)], [region([6, 13])]),
  ])

  expect recommend(history).map(chosen => chosen.kind) == :as_now
}

test "a job isn't interleaved over a node that it nearly filled by itself in an earlier phase" {
  layout = machine([16, 24])
  phases: List<List<Text>> = [[region([14, 0], "bind:0"), region([0, 6])], [region([0, 21])]]
  history = follow(layout, List.filled_by(2, at => {
    reading(layout, at, all_cpus.map(cpu => thread(cpu, cpu, at * 100)), phases[at])
  }))

  expect recommend(history).map(chosen => chosen.kind) == :as_now
}

test "a job isn't bound to a node that its own binding to several nodes would then overfill" {
  numa_maps = [region([0, 6], "bind:0-1"), region([12, 0])]
  expect advice(machine([16, 8]), numa_maps, [4, 5], [4, 5]) == "as_now [1]"
}

test "interleaving isn't recommended for memory that the program keeps local" {
  stack = "7ffc default stack anon=1 N0=1 kernelpagesize_kB=4"
  expect advice(two_nodes, [region([8, 0], "local"), stack], all_cpus, all_cpus) == "as_now [0, 1]"
}

test "the launch's policy is known even if the main thread's stack has been swapped out" {
  numa_maps: List<Text> = [region([4, 13], "prefer:1"), "7ffc prefer:1 stack"]
  expect advice(two_nodes, numa_maps, [0, 1], [0, 1]) == "overflow [1]"
}

test "the unwritten pages of a mostly written file aren't counted as room twice" {
  // Other programs have 6 GiB of node 0 and 8 GiB of node 1, so the job's 13 GiB fit on neither.
  mesh = "7e00 default file=/mesh anon={5 * gib / 4096} N0={9 * gib / 4096} kernelpagesize_kB=4"
  spare = [Spare { free: gib, file_cache: 4 * gib }, Spare { free: 4 * gib, file_cache: 0 }]
  history = follow(two_nodes, List.filled_by(2, at => {
    Reading { ..on_node_1(two_nodes, at, [mesh, region([0, 4])]), spare }
  }))

  chosen = recommend(history) else panic("it fits as it is")
  expect chosen.bytes[0] <= 10 * gib and chosen.bytes[1] <= 8 * gib
}

type Gib = Int where 0 <= it <= 12
type Cpu = Int where 0 <= it <= 11

// One node of a generated machine, and what's on it in GiB.
data Contents { touched: Gib, interleaved: Gib, huge: Gib, others: Gib, free: Gib, free_huge: Gib }

test "a recommendation has all of the job, and fits beside the other programs" (
  nodes: [Contents; 3],
  moves: List<(Cpu, Cpu)>,
) {
  layout = machine(nodes.map(node => {
    node.touched + node.interleaved + node.huge + node.others + node.free + node.free_huge
  }))

  numa_maps: List<Text> = [
    region(nodes.map(node => Int(node.touched))),
    region(nodes.map(node => Int(node.interleaved)), "interleave:0-2", "7a00"),
    "7e00 default huge N0={nodes[0].huge} N1={nodes[1].huge} N2={nodes[2].huge} "
      + "kernelpagesize_kB=1048576",
  ]

  spare = nodes.map(node => Spare {
    free: node.free * gib,
    file_cache: 0,
    huge_pools: [
      HugePool {
        page_size: gib,
        bytes: (node.huge + node.free_huge) * gib,
        free: node.free_huge * gib,
      },
    ],
  })

  history = follow(layout, List.filled_by(2, second => {
    seen = List.filled_by(moves.size, at => {
      thread(at, if second == 0 { moves[at].0 } else { moves[at].1 }, second * 100)
    })

    Reading { ..reading(layout, second, seen, numa_maps), spare }
  }))

  total = nodes.sum(node => node.touched + node.interleaved + node.huge) * gib
  chosen = recommend(history) else {
    expect total == 0 or moves.is_empty()
    return
  }

  expect chosen.bytes.sum() == total
  for at, node in nodes {
    expect node.interleaved * gib <= chosen.bytes[at] <= layout.nodes[at].bytes - node.others * gib
  }
}
