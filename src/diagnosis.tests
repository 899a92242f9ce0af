import ./ids { Id }
import ./testing/builders { gib, machine, region, watch }

const roomy_nodes = machine([64, 64])

type Cpu = Int where 0 <= it <= 7
type Gib = Int where 0 <= it <= 20

test "interleaved memory is no mistake, however it lies and wherever threads go" (
  sizes: [Gib; 2],
  paths: List<[Cpu; 3]>,
  is_weighted: Bool,
) {
  policy = if is_weighted { "weighted interleave:0-1" } else { "interleave:0-1" }
  heap = "5500 default heap anon=900 N0=900 kernelpagesize_kB=4"
  numa_maps = [region([sizes[0] + 1, sizes[1]], policy), heap]
  cpus: List<List<Id>> = [[0, 1, 2]] + paths.map(path => path.map(cpu => Id(cpu)))
  expect not of(watch(roomy_nodes, numa_maps, cpus)).has_mistake()
}

test "an interleaved region neither hides a mistake nor shares the blame" {
  numa_maps = [region([20, 20], "interleave:0-1", "7a00"), region([8, 0], "default", "7b00")]
  found = of(watch(roomy_nodes, numa_maps, [[0, 4], [0, 4]]))
  expect found.has_mistake() and found.touched == [8 * gib, 0]
  expect found.concentration?.regions.map(blamed => blamed.address) == ["7b00"]
}

test "bound memory and cached files aren't judged" {
  line = each(region([8, 0], "bind:0"), "7f00 default file=/mesh N0=999999 kernelpagesize_kB=4")
  expect not of(watch(roomy_nodes, [line], [[0, 4], [4, 4]])).has_mistake()
}

test "first-touch memory is judged once it's a tenth of the job" {
  for (interleaved, is_judged) in [([4, 5], true), ([5, 5], false)] {
    numa_maps = [region(interleaved, "interleave:0-1"), region([1, 0])]
    expect of(watch(roomy_nodes, numa_maps, [[0, 4], [0, 4]])).has_mistake() == is_judged
  }
}
