import ./testing/builders { follow_threads, thread, two_nodes, watch }

test "CPU time counts on the node where the thread is seen" {
  history = watch(two_nodes, [], [[0, 4], [0, 4], [5, 4], [6, 4]])
  expect history.ticks() == [100, 500]
  expect history.tracker.tracks.map(track => (track.home, track.ticks))
    == [(0, [100, 200]), (1, [0, 300])]
  expect history.watched_ms() == 3000 and history.busy.most() == 2
}

test "a new thread with an old id has its own track" {
  history = follow_threads([[thread(1, 0, 500)], [Thread { ..thread(1, 4, 20), started: 8 }]])
  expect history.tracker.tracks.map(track => (track.home, track.ticks))
    == [(0, [0, 0]), (1, [0, 20])]
}

test "a thread that's pinned to another node has a new home" {
  history = watch(two_nodes, [], [[0], [0], [4]], are_pinned: true)
  expect history.tracker.tracks.map(track => (track.home, track.ticks))
    == [(0, [100, 0]), (1, [0, 100])]
}

test "a thread that has ended still counts toward the job's CPUs, even if its id is used again" {
  history = follow_threads([
    [thread(1, 0, 0, is_pinned: true)],
    [thread(1, 0, 50, is_pinned: true)],
    [Thread { ..thread(1, 4, 20, is_pinned: true), started: 8 }],
  ])

  expect "{history.tracker.allowed_cpus()}" == "0,4"
}
