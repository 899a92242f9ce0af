import ./testing/builders { two_nodes, watch }

// Returns the pages on node 0, of processes that each have these regions.
fn pages_of(processes: [List<Text>]) -> i128 {
  var tallies = by_node(2)
  for regions in processes {
    numa_maps = regions.map(fields => "7f00 default {fields} kernelpagesize_kB=4")
    add(edit tallies, holding.of(watch(two_nodes, numa_maps, [[]]).fullest))
  }

  tallies[0].amounts().total() / 4096
}

test "a cached file counts once, at the most that any one process has on the node" {
  expect pages_of([["file=/mesh N0=3 N1=9"], ["file=/mesh N0=5"], ["file=/mesh N0=4"]]) == 5
  expect pages_of([["file=/mesh N0=3", "file=/mesh N0=3"], ["file=/mesh N0=5"]]) == 6
  expect pages_of([["file=/mesh N0=3"], ["file=/grid N0=5"]]) == 8
}

test "all other memory counts in full" {
  fields = each("anon=4", "file=/dev/shm/halo", "file=/huge/grid huge", "file=/mesh anon=4")
  expect pages_of(List.filled(2, ["{fields} mapmax=2 N0=4"])) == 8
}

test "written pages aren't lost in a shared file, or counted twice in one that isn't shared" {
  written = "file=/mesh anon=4 N0=4 N1=4"
  expect pages_of([[written], ["file=/mesh N0=4"]]) == 8
  expect pages_of([[written]]) == 4
}
