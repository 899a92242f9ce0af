import ./ids { Id }
import ./testing/builders {
  follow, machine, nodes_3_and_8, reading, region, thread, two_nodes, watch,
}
import ./threads { Thread }

fn findings(history: History) -> Text { text(history, diagnosis.of(history)) }

// One thread fills node 0, and then works beside another on node 1.
fn startup(first: Thread, second: Thread) -> History {
  follow(two_nodes, [
    reading(two_nodes, 0, [first], []),
    reading(two_nodes, 1, [Thread { ..first, ticks: 100 }], [region([8, 0])]),
    reading(
      two_nodes,
      9,
      [Thread { ..first, ticks: 900 }, Thread { ..second, ticks: 900 }],
      [region([8, 0])],
    ),
  ])
}

test "a startup thread is an inference" {
  expect findings(startup(thread(1, 0, 0), thread(2, 4, 0))) == """

    Findings
      MISTAKE: memory looks claimed by one startup thread
        Node 0 has 8.0 GiB, or 100% of the memory that goes wherever it's first touched, and did
        50% of the work. It gained 8.0 GiB while only one thread was seen running. Largest
        there: 7f0000000000 (8.0 GiB). That's the pattern when one thread fills the data before
        the workers start. It's an inference: the kernel doesn't say which thread touched a
        page.

    """
}

test "what's said of memory doesn't depend on who the threads are" (id: u16, name: Text) {
  usual = findings(startup(thread(1, 0, 0), thread(2, 4, 0)))
  first = Thread { ..thread(Int(id) + 1, 0, 0), name }
  expect findings(startup(first, Thread { ..thread(id, 4, 0), name })) == usual
}

test "a pile's largest regions are ranked and shown at their own page sizes" {
  numa_maps: List<Text> = [
    "7a00 default anon=262144 N0=262144 kernelpagesize_kB=4",
    "7b00 default anon=32768 N0=32768 kernelpagesize_kB=64",
    "7c00 default file=/huge/mesh huge N0=1536 kernelpagesize_kB=2048",
    "7d00 default file=/huge/grid huge N0=4 N1=1 kernelpagesize_kB=1048576",
  ]

  written = findings(watch(two_nodes, numa_maps, [[0, 4], [0, 4]])).words().list().join(" ")
  expect written.contains("Node 0 has 10.0 GiB, or 91% of the memory")
  expect written.contains("Largest there: 7d00 (4.0 GiB), 7c00 (3.0 GiB), 7b00 (2.0 GiB).")
}

test "a region is too small to list by its bytes, and not by its pages" {
  numa_maps: List<Text> = [
    "7a00 default anon=100 N0=100 kernelpagesize_kB=4",
    "7d00 default file=/huge/grid huge N0=4 kernelpagesize_kB=1048576",
  ]

  written = findings(watch(two_nodes, numa_maps, [[0, 4], [0, 4]])).words().list().join(" ")
  expect written.contains("Largest there: 7d00 (4.0 GiB).")
}

test "interleaved memory that grew under one thread is no evidence of a mistake" {
  small = region([2, 0])
  grown = [small, region([6, 6], "interleave:0-1", "7a00")]
  history = follow(two_nodes, [
    reading(two_nodes, 0, [thread(1, 4, 0)], [small]),
    reading(two_nodes, 1, [thread(1, 4, 100)], grown),
    reading(two_nodes, 2, [thread(1, 4, 200), thread(2, 5, 100)], grown),
  ])

  expect not findings(history).contains("It gained")
  expect findings(history).contains("MISTAKE: threads seem to have wandered away before")
}

test "nor does interleaved memory hide the growth that is evidence" {
  striped = region([6, 6], "interleave:0-1", "7a00")
  grown = [region([2, 0]), striped]
  history = follow(two_nodes, [
    reading(two_nodes, 0, [thread(1, 4, 0)], [striped]),
    reading(two_nodes, 1, [thread(1, 4, 100)], grown),
    reading(two_nodes, 2, [thread(1, 4, 200), thread(2, 5, 100)], grown),
  ])

  expect findings(history).contains("It gained 2.0 GiB")
  expect findings(history).contains("MISTAKE: memory looks claimed by one startup thread")
}

test "wanderers are named, and their pages aren't" {
  expect findings(watch(two_nodes, [region([8, 0])], [[0, 1], [0, 1], [0, 5]])) == """

    Findings
      MISTAKE: 1 thread wandered away
        25% of the job's work was done by threads that had left the node where they were first
        seen, while memory stayed there.
          thread 101 (solver) left node 0, and did 50% of its work on node 1

    """
}

test "a wanderer's nodes have the kernel's numbers" {
  history = watch(nodes_3_and_8(), ["7f00 default N3=9999 kernelpagesize_kB=4"], [[0], [0], [4]])
  expect findings(history).contains("left node 3, and did 50% of its work on node 8")
}

test "only the first few wanderers are listed" {
  history = watch(two_nodes, [region([8, 0])], [List.filled(7, Id(0)), List.filled(7, Id(4))])
  expect findings(history).ends_with("100% of its work on node 1\n      and 2 more\n")
}

test "policies are notes" {
  numa_maps = [region([4, 4], "interleave:0-1"), region([0, 2], "bind:1")]
  expect findings(watch(two_nodes, numa_maps, [[0], [0]])) == """

    Findings
      No placement mistake was recognized.

      Note: deliberate interleaving
        8.0 GiB in 1 region is on nodes 0-1 by request (interleave:0-1), so it isn't counted as
        a mistake.

      Note: deliberate placement
        2.0 GiB in 1 region is on node 1 by request (bind:1), so it isn't counted as a mistake.
        Other nodes did 100% of the work.

    """
}

test "memory that was interleaved after the fullest reading gets its note, and no blame" {
  history = follow(two_nodes, List.filled_by(2, at => {
    line = if at == 0 { region([11, 0]) } else { region([5, 5], "interleave:0-1") }
    reading(two_nodes, at, [thread(1, 0, at * 100), thread(2, 4, at * 100)], [line])
  }))

  expect findings(history).contains("10.0 GiB in 1 region is on nodes 0-1 by request")
  expect not findings(history).contains("MISTAKE")
}

test "the other causes, and an idle job" {
  expect findings(watch(two_nodes, [region([8, 0])], [[4], [4]]))
    .contains("MISTAKE: threads seem to")
  expect findings(watch(two_nodes, [region([8, 0])], [[4]])).contains("No thread was seen working")

  overflowed = findings(watch(machine([2, 16]), [region([2, 8])], [[0], [0]]))
  expect overflowed.contains("Note: memory seems to have had no room")
  expect not overflowed.contains("MISTAKE")
}
