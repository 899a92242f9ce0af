const meminfo = """
  Node 1 MemTotal:       24679664 kB
  Node 1 MemFree:            1000 kB
  Node 1 Active:           203696 kB
  Node 1 Active(file):         20 kB
  Node 1 Inactive(file):        3 kB
  Node 1 HugePages_Total:     0
  """

fn node(id: Id, cpu_list: Str, distances: [Distance]) -> Node {
  cpus = ids.parse(cpu_list) else panic("it's a list")
  Node { id, cpus, cores: if cpus.is_empty() { 0 } else { 4 }, bytes: 1 << 30, distances }
}

test "a node's size and spare memory come from its meminfo" {
  expect meminfo_bytes(meminfo, "MemTotal") == 25_271_975_936
  expect meminfo_bytes(meminfo, "HugePages_Total") is none
  expect parse_spare(meminfo, []) == Spare { free: 1_024_000, file_cache: 23_552 }
  expect parse_spare("Node 1 MemFree: 5 kB", []) is none
}

test "a pool's pages count at the pool's size" {
  expect parse_huge_pool("hugepages-2048kB", "3\n", "1\n")
    == HugePool { page_size: 2 << 20, bytes: 6 << 20, free: 2 << 20 }
  expect parse_huge_pool("hugepages-0kB", "3", "1") is none
}

test "distances are checked" {
  expect parse_distances("10 21\n") == [10, 21]
  expect parse_distances(each("10 0", "10 256", "10 x")) is none
}

test "nodes may have gaps in their numbers, and no CPUs" {
  layout = of([
    node(0, "0-3,8-11", [10, 20, 30]),
    node(8, "4-7", [21, 10, 30]),
    node(9, "", [30, 30, 10]),
  ]) else panic("it's consistent")

  expect [9, 4, 12].map(cpu => layout.node_of_cpu(cpu)) == [0, 1, none]
  expect layout.distance(1, 0) == 21
  expect "{layout.ids_of([2, 0, 1])}" == "0,8-9"
}

test "a layout that contradicts itself is refused" {
  expect of([]) is none
  expect of([node(0, "", [10])]) is none
  expect of([node(0, "0-3", [10, 20])]) is none
  expect of([node(0, "0-3", [10, 20]), node(0, "4-7", [20, 10])]) is none
  expect of([node(0, "0-4", [10, 20]), node(1, "4-7", [20, 10])]) is none
}
