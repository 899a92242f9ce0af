import ./testing/builders { follow_threads, follow_whole, gib, thread }

test "time from before the watch doesn't count, but all of a new thread's does" {
  history = follow_threads([[thread(1, 0, 9000)], [thread(1, 0, 9010), thread(2, 4, 30)]])
  expect history.ticks() == [10, 30]
}

test "a sleeping thread's last CPU says nothing" {
  asleep = Thread { ..thread(1, 999, 50), is_running: false }
  history = follow_threads([[asleep], [asleep], [thread(1, 4, 60)]])
  expect history.tracker.tracks.map(track => (track.home, track.ticks)) == [(1, [0, 10])]
}

test "a thread that one reading missed isn't counted twice" {
  expect follow_threads([[thread(1, 0, 500)], [], [thread(1, 0, 520)]]).ticks() == [20, 0]
}

test "new threads share the time of those that came and went, even at earlier readings" {
  history = follow_whole([
    (9000, [thread(1, 0, 50)], 1),
    (9210, [thread(1, 0, 60)], 1),
    (9420, [thread(1, 0, 70), thread(2, 1, 2), thread(3, 4, 0)], 1),
  ])

  expect history.tracker.tracks.map(track => track.ticks) == [[20, 0], [201, 0], [0, 199]]
  expect history.ticks() == [221, 199] and history.busy.most() == 2
}

test "a thread isn't alone if others ran, seen or not" {
  for (ticks, others, growth) in [(100, 0, 6), (300, 0, 0), (100, 1, 0)] {
    seen = [thread(1, 0, 100)] + List.filled(others, thread(2, 4, 0))
    history = follow_whole([(0, [thread(1, 0, 0)], 1), (ticks, seen, 7)])
    expect history.solo_growth() == [growth * gib, 0]
  }
}

test "a thread that the window's first reading missed brings no earlier work into it" {
  sightings: List<List<Thread>> = [
    [thread(1, 0, 500)],
    [],
    [thread(1, 0, 700), thread(2, 4, 30)],
    [thread(1, 0, 720)],
  ]

  expect follow_threads(sightings, from_ms: 1000).ticks() == [20, 30]
}

test "nor do threads that came and went unseen, even if that reading lacks the job's count" {
  (at_first, shared, busy) = each<(Ticks?, Int, Int)>((900, 190, 1), (none, 90, 2))
  steps: List<(Ticks?, List<Thread>, Int)> = [
    (0, [thread(1, 0, 0)], 1),
    (800, [thread(1, 0, 10)], 1),
    (at_first, [thread(1, 0, 20)], 1),
    (1000, [thread(1, 0, 20)], 1),
    (1100, [thread(1, 0, 30), thread(2, 4, 0)], 1),
  ]

  history = follow_whole(steps, from_ms: 2000)
  expect history.ticks() == [10, shared] and history.busy.most() == busy
}
