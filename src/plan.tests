import ./ids { Id }
import ./layout { Layout }
import ./readings { ProcessReading }
import ./testing/builders { gib, id_set, process, region, two_nodes, watch_tree }
import ./threads { Thread }

// Returns the outcome for processes that are there for two readings, with every thread busy.
fn outcome(processes: [ProcessReading], layout: Layout = two_nodes) -> Outcome {
  in_stages([copy processes], layout)
}

fn in_stages(stages: [List<ProcessReading>], layout: Layout = two_nodes) -> Outcome {
  family = watch_tree(layout, stages.size * 2, second => stages[second / 2].map(one => {
    ProcessReading {
      ..one,
      threads: one.threads.map(seen => Thread { ..seen, ticks: second * 100 }),
    }
  }))

  of(family, family.workers())
}

// A process without threads is a helper.
fn sized(pid: Id, cpus: [Id], sizes: [Int]) -> ProcessReading {
  process(pid, cpus, 0, [region(sizes)])
}

// Returns each member's position and its node, in the order that they were placed.
fn bound(found: Outcome) -> List<(Int, Int)> {
  :bind(plan) = found else return []
  plan.bindings.map(binding => (Int(binding.member), Int(binding.node)))
}

fn in_gib(found: Outcome) -> List<Int> {
  :bind(plan) = found else return []
  plan.bytes.map(bytes => bytes / gib)
}

test "workers go by most cores, then most memory, then lowest pid" {
  found = outcome([
    sized(104, [0], [1, 0]),
    sized(103, [0], [1, 0]),
    sized(102, [0], [2, 0]),
    sized(101, [0, 1], [1, 0]),
  ])

  expect bound(found) == [(3, 0), (2, 0), (1, 0), (0, 1)]
}

test "a worker stays where it did 75% of its work, or else goes where most cores are left" {
  expect bound(outcome([sized(101, [0, 4, 5, 6], [1, 0])])) == [(0, 1)]
  expect bound(outcome([sized(101, [0, 4, 5], [1, 0]), sized(102, [0, 4], [1, 0])]))
    == [(0, 0), (1, 1)]
}

test "of equal nodes, the one with the lowest number is taken" {
  var nodes = two_nodes.nodes
  nodes[0].id = 7
  expect bound(outcome([process(101, [0, 4], 0, [])], Layout { nodes })) == [(0, 1)]
}

test "stages that never overlap don't compete, but a worker that's in both does" {
  (first, second) = (sized(101, [0, 1, 2], [9, 0]), sized(102, [0, 1, 2], [9, 0]))
  expect bound(in_stages([[first], [second]])) == [(0, 0), (1, 0)]
  expect bound(in_stages([[first], [first, second], [second]])) == [(0, 0), (1, 1)]
}

test "a helper's memory stays put, in just the readings that have it" {
  (helper, worker) = (sized(100, [], [9, 0]), sized(101, [0], [0, 8]))
  expect in_gib(outcome([helper, worker])) == [9, 8]
  expect in_gib(in_stages([[helper], [sized(100, [], [1, 0]), worker]])) == [9, 0]
}

test "what a worker leaves on another node has to fit there too" {
  fixed = process(102, [4], 0, [region([4, 0], "bind:0")])
  expect in_gib(outcome([sized(101, [0, 1], [0, 11]), fixed])) == [15, 0]
  expect outcome([sized(101, [0, 1], [0, 12]), fixed]) == :no_node_for(1)
}

test "a file that workers share counts once, though it's in each one's recorded peak" {
  numa_maps = [region([2, 2]), "7e00 default file=/mesh N0=4 N1=4 kernelpagesize_kB=1048576"]
  workers = [101, 102].map(pid => ProcessReading {
    ..process(pid, [0], 0, numa_maps),
    high_water: 12 * gib,
  })

  expect in_gib(outcome(workers)) == [12, 4]
}

test "two peaks that the watch missed aren't sent to a node that has room for just one" {
  numa_maps = [region([2, 0]), "7e00 default file=/mesh N1=4 kernelpagesize_kB=1048576"]
  workers =
    [101, 102].map(pid => ProcessReading { ..process(pid, [0], 0, numa_maps), high_water: 9 * gib })
  expect bound(outcome(workers)) == [(0, 0), (1, 1)]
}

test "a worker isn't given fewer cores than it has busy threads, even if it has no more now" {
  crowded = sized(101, [0, 1, 2, 3, 3], [1, 0])
  threads = crowded.threads.map(seen => Thread { ..seen, allowed_cpus: id_set("0-3") })
  expect outcome([ProcessReading { ..crowded, threads }]) == :no_node_for(0)
}

test "there's no plan that shows more on a node than it holds, even if that's only helpers" {
  helpers = [100, 101].map(pid => sized(pid, [], [0, 9]))
  expect in_stages([helpers, [sized(102, [0], [1, 0])]]) == :overfull(1)
}

test "one worker that was launched interleaved is enough, even if another fits nowhere" {
  interleaved = process(102, [0], 0, ["7ffc interleave:0-1 stack"])
  expect outcome([sized(101, [0], [10, 10]), interleaved]) == :as_before
  expect bound(outcome([sized(101, [0], [1, 0]), ProcessReading { ..interleaved, threads: [] }]))
    == [(0, 0)]
}
