import ./testing/builders { follow, gib, reading, region, thread, two_nodes }

test "growth is noted while just one thread runs" {
  history = follow(two_nodes, [
    reading(two_nodes, 0, [thread(1, 0, 0)], [region([1, 0])]),
    reading(two_nodes, 1, [thread(1, 0, 100)], [region([7, 0])]),
    reading(two_nodes, 2, [thread(1, 0, 200), thread(2, 4, 100)], [region([8, 1])]),
  ])

  expect history.solo_growth() == [6 * gib, 0]
}

test "growth that was later freed no longer counts" {
  history = follow(two_nodes, [
    reading(two_nodes, 0, [thread(1, 0, 0)], []),
    reading(two_nodes, 1, [thread(1, 0, 100)], [region([7, 0])]),
    reading(two_nodes, 2, [thread(1, 0, 200), thread(2, 4, 100)], [region([2, 0])]),
  ])

  expect history.solo_growth() == [2 * gib, 0]
}
