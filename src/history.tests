import ./testing/builders { follow, gib, job, reading, region, thread, two_nodes, watch }

// Each item is one reading's threads.
fn follow_threads(sightings: [List<Thread>], from_ms: Size = 0) -> History {
  follow(
    two_nodes,
    List.filled_by(sightings.size, at => reading(two_nodes, at, sightings[at], [])),
    from_ms,
  )
}

test "CPU time counts on the node where the thread is seen" {
  history = watch(two_nodes, [], [[0, 4], [0, 4], [5, 4], [6, 4]])
  expect history.ticks() == [100, 500]
  expect history.tracks.map(track => (track.home, track.ticks)) == [(0, [100, 200]), (1, [0, 300])]
  expect history.watched_ms() == 3000 and history.busy.most() == 2
}

test "time from before the watch doesn't count, but all of a new thread's does" {
  history = follow_threads([[thread(1, 0, 9000)], [thread(1, 0, 9010), thread(2, 4, 30)]])
  expect history.ticks() == [10, 30]
}

test "a sleeping thread's last CPU says nothing" {
  asleep = Thread { ..thread(1, 999, 50), is_running: false }
  history = follow_threads([[asleep], [asleep], [thread(1, 4, 60)]])
  expect history.tracks.map(track => (track.home, track.ticks)) == [(1, [0, 10])]
}

test "a thread that one reading missed isn't counted twice" {
  expect follow_threads([[thread(1, 0, 500)], [], [thread(1, 0, 520)]]).ticks() == [20, 0]
}

test "a new thread with an old id has its own track" {
  history = follow_threads([[thread(1, 0, 500)], [Thread { ..thread(1, 4, 20), started: 8 }]])
  expect history.tracks.map(track => (track.home, track.ticks)) == [(0, [0, 0]), (1, [0, 20])]
}

test "a thread that's pinned to another node has a new home" {
  history = watch(two_nodes, [], [[0], [0], [4]], are_pinned: true)
  expect history.tracks.map(track => (track.home, track.ticks)) == [(0, [100, 0]), (1, [0, 100])]
}

test "a thread that has ended still counts toward the job's CPUs, even if its id is used again" {
  history = follow_threads([
    [thread(1, 0, 0, is_pinned: true)],
    [thread(1, 0, 50, is_pinned: true)],
    [Thread { ..thread(1, 4, 20, is_pinned: true), started: 8 }],
  ])

  expect "{history.allowed_cpus()}" == "0,4"
}

// Each item has the whole job's CPU time at a reading, its threads, and its GiB on node 0.
fn follow_whole(steps: [(Ticks?, List<Thread>, Int)], from_ms: Size = 0) -> History {
  taken = List.filled_by(steps.size, at => {
    (ticks, seen, size) = steps[at]
    Reading { ..reading(two_nodes, at, seen, [region([size, 0])]), ticks }
  })

  follow(two_nodes, taken, from_ms)
}

test "new threads share the time of those that came and went, even at earlier readings" {
  history = follow_whole([
    (9000, [thread(1, 0, 50)], 1),
    (9210, [thread(1, 0, 60)], 1),
    (9420, [thread(1, 0, 70), thread(2, 1, 2), thread(3, 4, 0)], 1),
  ])

  expect history.tracks.map(track => track.ticks) == [[20, 0], [201, 0], [0, 199]]
  expect history.ticks() == [221, 199] and history.busy.most() == 2
}

test "a thread isn't alone if others ran, seen or not" {
  for (ticks, others, growth) in [(100, 0, 6), (300, 0, 0), (100, 1, 0)] {
    seen = [thread(1, 0, 100)] + List.filled(others, thread(2, 4, 0))
    history = follow_whole([(0, [thread(1, 0, 0)], 1), (ticks, seen, 7)])
    expect history.solo_growth() == [growth * gib, 0]
  }
}

test "the fullest reading is kept, and so is the last one before the job frees its memory" {
  sizes: List<List<Int>> = [[1, 0], [11, 0], [5, 5], [1, 0]]
  history =
    follow(two_nodes, List.filled_by(4, at => reading(two_nodes, at, [], [region(sizes[at])])))
  expect history.fullest.bytes == [11 * gib, 0]
  expect history.settled().bytes == [5 * gib, 5 * gib]
  expect history.timeline.map(point => point.bytes[0] / gib) == [1, 11, 5, 1]
}

test "the job has settled where most work was done on most memory, by most threads" {
  // Each phase lasts for a reading, and has its GiB and the ticks that each thread has by then.
  phases: List<(Int, List<Ticks>)> = [(1, [0, 0]), (12, [300, 0]), (6, [500, 200]), (9, [700, 200])]
  history = follow(two_nodes, List.filled_by(4, at => {
    (size, ticks) = phases[at]
    reading(two_nodes, at, [thread(1, 0, ticks[0]), thread(2, 4, ticks[1])], [region([size, 0])])
  }))

  expect history.settled().bytes == [6 * gib, 0]
}

test "growth is noted while just one thread runs" {
  history = follow(two_nodes, [
    reading(two_nodes, 0, [thread(1, 0, 0)], [region([1, 0])]),
    reading(two_nodes, 1, [thread(1, 0, 100)], [region([7, 0])]),
    reading(two_nodes, 2, [thread(1, 0, 200), thread(2, 4, 100)], [region([8, 1])]),
  ])

  expect history.solo_growth() == [6 * gib, 0]
}

test "growth that was later freed no longer counts" {
  history = follow(two_nodes, [
    reading(two_nodes, 0, [thread(1, 0, 0)], []),
    reading(two_nodes, 1, [thread(1, 0, 100)], [region([7, 0])]),
    reading(two_nodes, 2, [thread(1, 0, 200), thread(2, 4, 100)], [region([2, 0])]),
  ])

  expect history.solo_growth() == [2 * gib, 0]
}

test "a reading that doesn't fit the job is refused" {
  start = reading(two_nodes, 5, [], [])
  var history = History(job(two_nodes), start)
  expect history.add(reading(two_nodes, 4, [], [])) fails Problem.out_of_order
  expect history.add(Reading { ..start, spare: [] }) fails Problem.wrong_nodes
  expect history.add(reading(two_nodes, 6, [thread(1, 8, 1)], [])) fails Problem.unknown_cpu

  endless = reading(two_nodes, 6, [thread(2, 0, 1 << 56), thread(3, 0, 1)], [])
  expect history.add(endless) fails Problem.too_many_ticks
}

test "huge pages that no machine could have reserved are refused" {
  var history = History(job(two_nodes), reading(two_nodes, 0, [], []))
  history.add(
    reading(two_nodes, 1, [], ["7f00 default huge N0={1 << 26} kernelpagesize_kB=1048576"])
  )
  expect history.add(
    reading(two_nodes, 2, [], ["7f00 default huge N0=1 kernelpagesize_kB=2048"])
  ) fails regions.Problem.too_large
}

test "work, busy threads and homes count from the window's first reading" {
  sightings: List<List<Thread>> = [
    [thread(1, 0, 0), thread(2, 1, 0), thread(3, 2, 0)],
    [thread(1, 0, 100), thread(2, 1, 100), thread(3, 2, 100)],
    [thread(1, 4, 200), thread(4, 5, 90)],
    [thread(1, 4, 210), thread(4, 5, 110)],
  ]

  history = follow_threads(sightings, from_ms: each(1001, 2000))
  expect history.tracks.map(track => (track.home, track.ticks)) == [(1, [0, 10]), (1, [0, 20])]
  expect history.shown().map(point => point.ticks) == [[0, 0], [0, 30]]
  expect history.ticks() == [0, 30] and history.busy.most() == 2
}

test "a thread that the window's first reading missed brings no earlier work into it" {
  sightings: List<List<Thread>> = [
    [thread(1, 0, 500)],
    [],
    [thread(1, 0, 700), thread(2, 4, 30)],
    [thread(1, 0, 720)],
  ]

  expect follow_threads(sightings, from_ms: 1000).ticks() == [20, 30]
}

test "nor do threads that came and went unseen, even if that reading lacks the job's count" {
  (at_first, shared, busy) = each<(Ticks?, Int, Int)>((900, 190, 1), (none, 90, 2))
  steps: List<(Ticks?, List<Thread>, Int)> = [
    (0, [thread(1, 0, 0)], 1),
    (800, [thread(1, 0, 10)], 1),
    (at_first, [thread(1, 0, 20)], 1),
    (1000, [thread(1, 0, 20)], 1),
    (1100, [thread(1, 0, 30), thread(2, 4, 0)], 1),
  ]

  history = follow_whole(steps, from_ms: 2000)
  expect history.ticks() == [10, shared] and history.busy.most() == busy
}

test "growth and the settled reading are the window's, but the fullest is the whole watch's" {
  sizes = [1, 12, 5, 7]
  history = follow_whole(
    List.filled_by(4, at => (some(Ticks(at * 100)), [thread(1, 0, at * 100)], sizes[at])),
    from_ms: 2000,
  )

  expect history.solo_growth() == [2 * gib, 0] and history.settled().bytes == [7 * gib, 0]
  expect history.fullest.bytes == [12 * gib, 0] and history.peak.bytes_needed() == 12 * gib
}

test "a reading that doesn't fit the job is refused wherever the window begins" {
  from_ms = each<Size>(1000, 2000, 3000)
  var history = History(job(two_nodes), reading(two_nodes, 0, [], []), from_ms)
  history.add(reading(two_nodes, 1, [thread(1, 0, 1 << 56)], []))

  asleep = Thread { ..thread(2, 8, 1), is_running: false }
  expect history.add(reading(two_nodes, 0, [], [])) fails Problem.out_of_order
  expect history.add(reading(two_nodes, 2, [asleep], [])) fails Problem.unknown_cpu
  expect history.add(reading(two_nodes, 2, [thread(3, 0, 1)], [])) fails Problem.too_many_ticks
}
