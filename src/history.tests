import ./testing/builders { follow_threads, follow_whole, gib, job, reading, thread, two_nodes }
import ./threads { Thread, Ticks }

test "a reading that doesn't fit the job is refused" {
  start = reading(two_nodes, 5, [], [])
  var history = History(job(two_nodes), start)
  expect history.add(reading(two_nodes, 4, [], [])) fails Problem.out_of_order
  expect history.add(Reading { ..start, spare: [] }) fails Problem.wrong_nodes
  expect history.add(reading(two_nodes, 6, [thread(1, 8, 1)], [])) fails Problem.unknown_cpu

  endless = reading(two_nodes, 6, [thread(2, 0, 1 << 56), thread(3, 0, 1)], [])
  expect history.add(endless) fails Problem.too_many_ticks
}

test "huge pages that no machine could have reserved are refused" {
  var history = History(job(two_nodes), reading(two_nodes, 0, [], []))
  history.add(
    reading(two_nodes, 1, [], ["7f00 default huge N0={1 << 26} kernelpagesize_kB=1048576"])
  )
  expect history.add(
    reading(two_nodes, 2, [], ["7f00 default huge N0=1 kernelpagesize_kB=2048"])
  ) fails regions.Problem.too_large
}

test "work, busy threads and homes count from the window's first reading" {
  sightings: List<List<Thread>> = [
    [thread(1, 0, 0), thread(2, 1, 0), thread(3, 2, 0)],
    [thread(1, 0, 100), thread(2, 1, 100), thread(3, 2, 100)],
    [thread(1, 4, 200), thread(4, 5, 90)],
    [thread(1, 4, 210), thread(4, 5, 110)],
  ]

  history = follow_threads(sightings, from_ms: each(1001, 2000))
  expect history.tracker.tracks.map(track => (track.home, track.ticks))
    == [(1, [0, 10]), (1, [0, 20])]
  expect history.shown().map(point => point.ticks) == [[0, 0], [0, 30]]
  expect history.ticks() == [0, 30] and history.busy.most() == 2
}

test "growth and the settled reading are the window's, but the fullest is the whole watch's" {
  sizes = [1, 12, 5, 7]
  history = follow_whole(
    List.filled_by(4, at => (some(Ticks(at * 100)), [thread(1, 0, at * 100)], sizes[at])),
    from_ms: 2000,
  )

  expect history.solo_growth() == [2 * gib, 0] and history.settled().bytes == [7 * gib, 0]
  expect history.fullest.bytes == [12 * gib, 0] and history.peak.bytes_needed() == 12 * gib
}

test "a reading that doesn't fit the job is refused wherever the window begins" {
  from_ms = each<Size>(1000, 2000, 3000)
  var history = History(job(two_nodes), reading(two_nodes, 0, [], []), from_ms)
  history.add(reading(two_nodes, 1, [thread(1, 0, 1 << 56)], []))

  asleep = Thread { ..thread(2, 8, 1), is_running: false }
  expect history.add(reading(two_nodes, 0, [], [])) fails Problem.out_of_order
  expect history.add(reading(two_nodes, 2, [asleep], [])) fails Problem.unknown_cpu
  expect history.add(reading(two_nodes, 2, [thread(3, 0, 1)], [])) fails Problem.too_many_ticks
}
