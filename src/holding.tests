import ./testing/builders { two_nodes, watch }
import ./testing/random_process { draw_process }

fn holding(numa_maps: [Text]) -> Holding { of(watch(two_nodes, numa_maps, [[]]).fullest) }

test "a file's mappings are added up, and written pages may be on any of their nodes" {
  expect holding([
    "1000 default file=/mesh N0=2 kernelpagesize_kB=4",
    "2000 default file=/mesh anon=3 N0=1 N1=4 kernelpagesize_kB=4",
    "3000 default file=/dev/shm/halo mapmax=2 N1=10 kernelpagesize_kB=4",
    "4000 default file=/huge/grid huge N1=1 kernelpagesize_kB=2048",
  ]).bytes
    == Map.of_pairs<(Size, Part), ByteCount>([
      ((0, :ordinary), 3 * 4096),
      ((0, :file("/mesh")), 3 * 4096),
      ((0, :own), 4096),
      ((1, :ordinary), 14 * 4096),
      ((1, :file("/mesh")), 2 * 4096),
      ((1, :own), 13 * 4096),
      ((1, :shared(:ordinary)), 10 * 4096),
      ((1, :huge(2 << 20)), 2 << 20),
    ])
}

test "what stays is what stays in a placement of that process alone" (seed: u64) {
  snapshot = draw_process(seed).history().fullest
  stays = staying(snapshot).bytes
  for pool in snapshot.demand.pools() {
    part: Part = if pool.kind is :huge(page_size) { :huge(page_size) } else { :ordinary }
    for node, bytes in pool.staying { expect (stays.get((node, part)) else 0) == bytes }
  }
}

test "changes lead from one holding to the next" (seed: u64) {
  history = draw_process(seed).history()
  (before, after) = (of(history.fullest), staying(history.settled()))
  for (from, to) in [(before, after), (after, before)] {
    var now = copy from
    now.apply(from.changes_to(to))
    expect now == to and to.changes_to(to).bytes.is_empty()
  }
}
