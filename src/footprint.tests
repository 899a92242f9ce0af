import ./layout { HugePool, Spare }
import ./readings { Reading }
import ./testing/builders { follow, gib, reading, region, two_nodes, watch }

fn footprint(numa_maps: [Text]) -> Footprint { of(watch(two_nodes, numa_maps, [[]])) }

fn in_gib(divided: Divided) -> (List<Int>, Size?) {
  (divided.bytes.map(bytes => bytes / gib), divided.overfull)
}

test "first-touch memory goes where it's told" {
  job = footprint([region([8, 0])])
  expect in_gib(job.divide(:fill([1]))) == ([0, 8], none)
  expect job.rearranged(:blocks([0, 1])) == Memory { bytes: [4 * gib, 4 * gib], mixed: [0, 0] }
  expect job.rearranged(:interleave([0, 1])).mixed == [4 * gib, 4 * gib]
}

test "files, and regions with policies of their own, stay and take up room" {
  file = "7e00 default file=/mesh N0=262144 kernelpagesize_kB=4"
  job = footprint([
    region([8, 0]),
    region([2, 2], "interleave:0-1"),
    region([0, 6], "bind:1"),
    file,
  ])
  expect in_gib(job.divide(:fill([0]))) == ([11, 8], none)
  expect in_gib(job.divide(:fill([1]))) == ([3, 16], 1)
  expect job.rearranged(:fill([0])).mixed == [3 * gib, 2 * gib]
}

test "a policy that came from the launch can be changed by the next" {
  job = footprint([region([8, 0], "bind:0"), "7ffc bind:0 stack anon=1 N0=1 kernelpagesize_kB=4"])
  expect job.launch_policy.text == "bind:0"
  expect job.divide(:fill([1])).bytes == [0, 8 * gib + 4096]
}

test "a node is filled up to its reserve, and the rest goes on" {
  divided = footprint([region([10, 10])]).divide(:fill([1, 0]))
  reserve = 16 * gib / 50
  expect divided.bytes == [4 * gib + reserve, 16 * gib - reserve]
  expect divided.overfull is none
}

test "other programs' memory isn't room, but cached files are" {
  seen = reading(two_nodes, 0, [], [region([8, 0])])
  for (file_cache, overfull) in [(0, Size.of(1)), (5 * gib, none)] {
    spare = [seen.spare[0], Spare { free: 4 * gib, file_cache }]
    expect of(follow(two_nodes, [Reading { ..seen, spare }])).divide(:fill([1])).overfull
      == overfull
  }
}

test "room is left for a peak that the watch missed" {
  seen = Reading { ..reading(two_nodes, 0, [], [region([8, 0])]), high_water: 20 * gib }
  job = of(follow(two_nodes, [seen]))
  expect job.unseen_bytes == 12 * gib
  expect in_gib(job.divide(:fill([0]))) == ([20, 0], 0)
}

test "huge pages stay whole, and only fit in a pool of their size" {
  seen =
    reading(two_nodes, 0, [], ["7f00 default file=/huge/grid huge N0=3 kernelpagesize_kB=1048576"])
  huge_pools = [
    HugePool { page_size: 2 << 20, bytes: 4 * gib, free: 4 * gib },
    HugePool { page_size: gib, bytes: 4 * gib, free: 2 * gib },
  ]

  spare = [seen.spare[0], Spare { free: 8 * gib, file_cache: 0, huge_pools }]
  job = of(follow(two_nodes, [Reading { ..seen, spare }]))
  expect job.divide(:interleave([0, 1])).bytes == [gib, 2 * gib]
  expect job.divide(:interleave([0, 1])).overfull is none
  expect job.divide(:fill([1])).overfull == 1
}

test "room is left for the most huge pages of each size, whenever the job had them" {
  large = "7d00 default huge N0=3 kernelpagesize_kB=1048576"
  small = "7e00 default huge N0=512 kernelpagesize_kB=2048"
  job = of(follow(two_nodes, [
    reading(two_nodes, 0, [], [large]),
    reading(two_nodes, 1, [], [small, small]),
    reading(two_nodes, 2, [], [small, region([8, 0])]),
  ]))

  expect job.allowance == 4 * gib
  expect in_gib(job.divide(:fill([0]))) == ([13, 0], 0)
}

test "and for the most that stayed on each node, and the most that could move" {
  job = of(follow(two_nodes, [
    reading(two_nodes, 0, [], [region([9, 0], "bind:0"), region([0, 1])]),
    reading(two_nodes, 1, [], [region([0, 2], "bind:1"), region([4, 5])]),
    reading(two_nodes, 2, [], [region([10, 0])]),
  ]))

  expect job.allowance == 10 * gib
  expect in_gib(job.divide(:interleave([0, 1]))) == ([14, 7], none)
  expect in_gib(job.divide(:fill([0]))) == ([19, 2], 0)

  // That caution doesn't count in the estimates.
  expect job.rearranged(:fill([0])).bytes == [10 * gib, 0]
}

test "odd units go to the last nodes, and a node that isn't named gets none" {
  expect spread(11, [0, 1, 3], 4) == [3, 4, 0, 4]
  expect spread(1, [2, 0], 3) == [1, 0, 0]
}

test "nodes are filled in the order given" {
  expect fill(6, [2, 0, 3], [4, 9, 3, 1]) == [3, 0, 3, 0]
  expect fill(10, [2, 0, 3], [4, 9, 3, 1]) == [4, 0, 3, 3]
}
