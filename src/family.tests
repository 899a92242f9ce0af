import ./testing/builders { gib, process, region, tree_job, tree_reading, two_nodes, watch_tree }

fn Family.worker_pids(self) -> List<Int> { @workers().map(at => Int(@members[at].history.job.pid)) }

test "each process has a history of its own, which begins when it's first seen" {
  family = watch_tree(two_nodes, 4, second => {
    early = process(100, [0], second * 100, [region([1, 0])])
    late = process(101, [4, 5], second * 50, [region([0, 2])])
    if second < 2 { [early] } else { [early, late] }
  })

  expect family.watched_ms == 3000
  expect family.timeline.map(present => present.size) == [1, 1, 2, 2]
  expect family.members.map(member => {
    (Int(member.history.watched_ms()), member.history.ticks(), member.history.settled().bytes)
  }) == [(3000, [300, 0], [gib, 0]), (1000, [0, 100], [0, 2 * gib])]
}

test "a process has its latest name and rank" {
  (earlier, later) = each<(Id?, Id?)>((none, 3), (3, 4), (3, none))
  family = watch_tree(two_nodes, 2, second => {
    (name, rank) = if second == 0 { ("sh", earlier) } else { ("solver", later) }
    [ProcessReading { ..process(101, [0], 0, [], rank), name }]
  })

  expect family.members.size == 1
  expect family.members[0].history.job.name == "solver" and family.members[0].rank == later
}

test "a pid that's used again is another process, and the first is the root" {
  family = watch_tree(two_nodes, 2, second => {
    again = ProcessReading { ..process(100, [0], 0, []), started: second, name: "run {second}" }
    [process(99, [0], 0, []), again]
  })

  expect family.members.size == 3
  expect family.root().history.job.name == "run 0"
  expect family.latest_with(100)?.history.job.name == "run 1"
  expect family.latest_with(101) is none
}

test "a worker did a tenth of the busiest one's work, and workers come in order of pid" {
  used: List<(Id, Ticks)> = [(100, 0), (104, 1000), (103, 99), (102, 100)]
  family = watch_tree(two_nodes, 2, second => used.map(((pid, ticks)) => {
    process(pid, [0], 5000 + second * ticks, [])
  }))

  expect family.worker_pids() == [102, 104]
}

test "an idle job has no workers" {
  expect watch_tree(two_nodes, 2, _ => [process(100, [0], 5, [])]).worker_pids() == []
}

test "a reading that doesn't fit the job is refused" {
  one = process(100, [0], 0, [])
  start = tree_reading(two_nodes, 5, [one])
  var family = Family(tree_job(two_nodes), start)
  expect family.add(tree_reading(two_nodes, 4, [
    process(101, [0], 0, []),
  ])) fails Problem.out_of_order
  expect family.add(tree_reading(two_nodes, 6, [])) fails Problem.no_process
  expect family.add(tree_reading(two_nodes, 6, [one, one])) fails Problem.repeated_pid
  expect family.add(TreeReading { ..start, spare: [] }) fails Problem.wrong_nodes
}

test "each process counts from its first reading in the window, which is on the watch's clock" {
  // The seconds at which each process is seen. The last is missed as the window begins.
  seen: List<(Id, List<Size>)> = [
    (100, [0, 1]),
    (101, [1, 2, 3, 4]),
    (102, [3, 4]),
    (103, [0, 1, 3, 4]),
  ]

  family = watch_tree(
    two_nodes,
    5,
    second => seen.filter_map(((pid, seconds)) => {
      if seconds.has(second) { process(pid, [0], second * 100, []) } else { none }
    }),
    from_ms: 2000,
  )

  expect family.window.readings == 3 and family.worker_pids() == [101, 102, 103]
  expect family.latest_with(100) is none
  expect [101, 102, 103].map(pid => {
    history = family.latest_with(pid)?.history else panic("it's in the window")
    (Int(history.window.span_ms()), history.ticks().sum())
  }) == [(2000, 200), (1000, 100), (1000, 100)]
}

test "a replay has each followed member's latest holding, even in a reading that missed it" {
  family = watch_tree(two_nodes, 4, second => {
    growing = [100, 101].map(pid => process(pid, [], 0, [region([second + 1, 0])]))
    if second == 1 { [growing[0]] } else { growing }
  })

  var seen = List<List<Int>>()
  family.replay(
    3,
    member => member == 1,
    (_, holdings) => {
      seen.push(holdings.map(held => (held.bytes.get((0, :ordinary)) else 0) / gib))
    },
  )

  expect seen == [[0, 1], [0, 1], [0, 3]]
  expect family.holdings_at(1).keys() == [0]
}
