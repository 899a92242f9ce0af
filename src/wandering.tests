import ./ids { Id }
import ./testing/builders { follow, reading, thread, two_nodes, watch }

fn wanderers(bytes: [Int], cpus: [List<Id>]) -> List<Int> {
  find(watch(two_nodes, [], cpus), bytes).map(wanderer => Int(wanderer.track.thread))
}

test "a thread that leaves its memory has wandered" {
  found = find(watch(two_nodes, [], [[0, 1], [0, 1], [4, 1], [5, 2]]), [8, 0])
  expect found.map(wanderer => (Int(wanderer.track.thread), wanderer.away)) == [(100, [0, 200])]
}

test "threads that swap nodes have wandered, though the totals still match" {
  expect wanderers([4, 4], [[0, 4], [0, 0], [4, 0], [4, 0]]) == [101, 100]
}

test "moving within a node, or toward the memory, isn't wandering" {
  expect wanderers([8, 0], [[0], [1], [2], [3]]) == []
  expect wanderers([8, 0], [[4], [4], [0], [0]]) == []
}

test "nor is moving with the memory, or with none to leave" {
  expect wanderers([1, 7], [[0], [0], [4], [4]]) == []
  expect wanderers([0, 0], [[0], [0], [4], [4]]) == []
}

test "a fifth of the time away is wandering, and less isn't" {
  expect wanderers([8, 0], [[0], [0], [4], [0], [0], [0]]) == [100]
  expect wanderers([8, 0], [[0], [0], [4], [0], [0], [0], [0]]) == []
}

test "a helper that hardly runs may go where it likes" {
  history = follow(two_nodes, [
    reading(two_nodes, 0, [thread(1, 0, 0), thread(2, 1, 0)], []),
    reading(two_nodes, 1, [thread(1, 0, 100), thread(2, 4, 9)], []),
  ])

  expect find(history, [8, 0]) == []
}

type Cpu = Int where 0 <= it <= 7

test "a pinned thread never wanders" (path: List<Cpu>, bytes: [u8; 2]) {
  history = watch(two_nodes, [], [[0]] + path.map(cpu => [Id(cpu)]), are_pinned: true)
  expect find(history, bytes.map(count => Int(count))) == []
}
