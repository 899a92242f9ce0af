import ./ids { Id }
import ./testing/builders { follow, nodes_3_and_8, reading, region, thread, two_nodes, watch }

test "the overview follows each node's memory and work" {
  huge = "7e0000000000 bind:1 file=/huge/grid huge N1=512 kernelpagesize_kB=2048"
  history = follow(two_nodes, [
    reading(two_nodes, 0, [thread(1, 0, 0)], []),
    reading(two_nodes, 1, [thread(1, 0, 100)], [region([4, 0])]),
    reading(two_nodes, 2, [thread(1, 0, 200), thread(2, 4, 50)], [huge, region([8, 1])]),
  ])

  expect text(history) == """
    solver (pid 100): 3 readings over 2.0 s, with up to 2 busy threads

    Nodes
      Node  CPUs     Holds  Job's memory       Over time  Job's work  Over time
      0     0-3   16.0 GiB       8.0 GiB  80%  ▄█                80%  ██
      1     4-7   16.0 GiB       2.0 GiB  20%  ·▂                20%  ·▄

    Largest regions
      Address          Size   Page  Policy   Where               What
      7f0000000000  9.0 GiB  4 KiB  default  89% on 0, 11% on 1  anonymous
      7e0000000000  1.0 GiB  2 MiB  bind:1   100% on 1           /huge/grid

    """
}

test "each node has its own number and size, and the memory is shown as it settled" {
  layout = nodes_3_and_8()
  history = follow(layout, [
    reading(layout, 0, [], ["7e00 default huge N3=7 N8=4 kernelpagesize_kB=1048576"]),
    reading(layout, 1, [], ["7f00 default huge N3=1 N8=9 kernelpagesize_kB=1048576"]),
  ])

  expect text(history).cut_text("\nNodes\n").1 == """
      Node  CPUs     Holds  Job's memory       Over time  Job's work  Over time
      3     0-3    8.0 GiB       1.0 GiB  10%  ▁                  0%  ·
      8     4-7   16.0 GiB       9.0 GiB  90%  █                  0%  ·

    Largest regions
      Address      Size   Page  Policy   Where               What
      7f00     10.0 GiB  1 GiB  default  10% on 3, 90% on 8  anonymous

    """
}

test "a long watch is drawn in a few bars" {
  history = watch(two_nodes, [region([1, 0])], List.filled_by(161, at => [
    Id(if at <= 80 { 0 } else { 4 }),
  ]))
  expect text(history).contains("  ████████········\n")
}

test "a single reading of nothing has an overview" {
  expect text(watch(two_nodes, [], [[]])).contains("1 reading over 0.0 s")
}
