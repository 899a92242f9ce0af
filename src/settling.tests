import ./testing/builders { follow, gib, reading, region, thread, two_nodes }
import ./threads { Ticks }

test "the fullest reading is kept, and so is the last one before the job frees its memory" {
  sizes: List<List<Int>> = [[1, 0], [11, 0], [5, 5], [1, 0]]
  history =
    follow(two_nodes, List.filled_by(4, at => reading(two_nodes, at, [], [region(sizes[at])])))
  expect history.fullest.bytes == [11 * gib, 0]
  expect history.settled().bytes == [5 * gib, 5 * gib]
  expect history.timeline.map(point => point.bytes[0] / gib) == [1, 11, 5, 1]
}

test "the job has settled where most work was done on most memory, by most threads" {
  // Each phase lasts for a reading, and has its GiB and the ticks that each thread has by then.
  phases: List<(Int, List<Ticks>)> = [(1, [0, 0]), (12, [300, 0]), (6, [500, 200]), (9, [700, 200])]
  history = follow(two_nodes, List.filled_by(4, at => {
    (size, ticks) = phases[at]
    reading(two_nodes, at, [thread(1, 0, ticks[0]), thread(2, 4, ticks[1])], [region([size, 0])])
  }))

  expect history.settled().bytes == [6 * gib, 0]
}
