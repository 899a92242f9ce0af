// Reports on a job of one process.
import server/scenarios { CommandResult, run_command }
import ../history { History }
import ../ids { Id }
import ../layout { HugePool, Layout, Spare }
import ../main { refusal, with_file }
import ../readings { Reading }
import ../report
import ../testing/builders { all_cpus, follow, gib, id_set, reading, region, thread }
import ../testing/server_jobs { saved_sim, server, sim_reading, stack }
import ../threads { Thread }
import ./expected { expected_report }

// Each step is a reading, with its regions and the CPU of each thread. `adjust` has the last word
// on each reading.
fn on_server(
  steps: [(List<Text>, List<Id>)],
  adjust: fn(Reading) -> Reading,
  layout: Layout = server,
) -> History {
  follow(layout, List.filled_by(steps.size, second => {
    (numa_maps, cpus) = steps[second]
    seen = List.filled_by(cpus.size, at => thread(100 + at, cpus[at], second * 100))
    adjust(reading(layout, second, seen, numa_maps))
  }))
}

// The job has 6 GiB of its own, and a file of 6 GiB.
fn after_peak(high_water: Int) -> Text {
  mesh = "7f1000000000 default file=/data/mesh N0=786432 N1=786432 kernelpagesize_kB=4"
  spare = [
    Spare { free: 7 * gib - 9 * 4096, file_cache: 3 * gib },
    Spare { free: 13 * gib, file_cache: 3 * gib },
  ]

  step: (List<Text>, List<Id>) = ([region([6, 0]), mesh, stack(0)], [0, 1, 4, 5])
  report.of_process(on_server([step, step], seen => Reading { ..seen, spare, high_water }))
}

test "a job isn't bound to a node that's smaller than its peak, though it now maps a large file" {
  written = after_peak(18 * gib)
  expect written.contains("""
      As it runs now         0-1         0-1           15.5    15.5  0.75
      Bound to one node      0           0-1           12.7    12.7  0.75  no room on node 0
      One node, overflowing  0           0-1           12.7    12.7  0.75  <- recommended
      Interleaved            0-1         0-1           15.5    15.5  0.50

    """)
  expect written.ends_with("""
        numactl --cpunodebind=0 --preferred=0 COMMAND

      At its peak, which was 6.0 GiB above anything in the readings, it would use:
        node 0  15.0 GiB  of  16.0 GiB
        node 1   3.0 GiB  of  16.0 GiB

    """)
}

test "it is if its peak fits there" {
  written = after_peak(15 * gib)
  expect not written.contains("overflowing")
  expect written.ends_with("""
        numactl --cpunodebind=0 --membind=0 COMMAND

      At its peak, which was 3.0 GiB above anything in the readings, it would use:
        node 0  12.0 GiB  of  16.0 GiB
        node 1   3.0 GiB  of  16.0 GiB

    """)
}

// One thread interleaves while it fills 8 GiB, and then stops. Eight work on it, and end on `cpus`.
fn after_interleaving(sizes: [Int], cpus: [Id]) -> Text {
  filling = [region(sizes, "interleave:0-1"), stack(0, "interleave:0-1")]
  filled: List<Text> = [region(sizes), stack(0)]
  steps: List<(List<Text>, List<Id>)> = [(filling, [0]), (filled, all_cpus), (filled, copy cpus)]
  report.of_process(on_server(steps, seen => Reading { ..seen, high_water: 8 * gib + 9 * 4096 }))
}

test "an array that was interleaved while it was filled isn't judged afterward" {
  written = after_interleaving([4, 4], [4, 5, 6, 7, 0, 1, 2, 3])
  expect written.contains("""
      7f0000000000   8.0 GiB  4 KiB  interleave:0-1  50% on 0, 50% on 1  anonymous
      7ffd00000000  36.0 KiB  4 KiB  default         100% on 0           stack

    Findings
      No placement mistake was recognized.

      Note: deliberate interleaving
        8.0 GiB in 1 region is on nodes 0-1 by request (interleave:0-1), so it isn't counted as
        a mistake.

    Placements
                             Threads on  Memory on  Private  Shared  Load
      As it runs now         0-1         0-1           15.5    15.5  1.00  <- recommended
      Bound to one node      0           0-1           15.5    15.5  1.00  has 4 of the 8 cores needed
      Interleaved            0-1         0-1           15.5    15.5  1.00
      Threads fill own data  0-1         0-1           15.5    15.5  1.00  needs a change to the code

    """)
  expect written.ends_with("No other way to launch it both fits and is clearly better.\n")
}

test "it's judged if it's all on one node, since it must have been filled before" {
  written = after_interleaving([8, 0], all_cpus)
  expect written.contains("7f0000000000   8.0 GiB  4 KiB  default  100% on 0  anonymous")
  expect written.contains("MISTAKE: memory looks claimed by one startup thread")
  expect written.contains("numactl --cpunodebind=0-1 --interleave=0-1 COMMAND")
  expect not written.contains("deliberate")
}

// The job has 4 GiB on each node, and threads on `cpus`, which are all held to the same ones.
fn report_held_to(allowed: Str, cpus: [Id], layout: Layout = server) -> Text {
  step: (List<Text>, List<Id>) = ([region([4, 4]), stack(0)], copy cpus)
  history = on_server([step, step], seen => {
    threads = seen.threads.map(one => Thread { ..one, allowed_cpus: id_set(allowed) })
    Reading { ..seen, threads }
  }, layout)

  report.of_process(history)
}

test "a command that needs more cores than the job may use there comes with a warning" {
  expect report_held_to("0-1,4-5", [0, 1, 4, 5]).ends_with("""
        numactl --cpunodebind=0 --membind=0 COMMAND

      At its fullest, it would use:
        node 0  8.0 GiB  of  16.0 GiB

      This needs 4 cores on node 0, where the job's threads may now use CPUs 0-1. If a scheduler
      or a container sets that limit, ask it for the cores first.

    """)
}

test "hardware threads don't make up for those cores" {
  var nodes = server.nodes
  nodes[0].cpus = id_set("0-3,8-11")
  nodes[1].cpus = id_set("4-7,12-15")
  expect report_held_to("0-1,4-5,8-9,12-13", [0, 1, 4, 5], Layout { nodes }).ends_with("""
        node 0  8.0 GiB  of  16.0 GiB

      This needs 4 cores on node 0, where the job's threads may now use CPUs 0-1,8-9. If a
      scheduler or a container sets that limit, ask it for the cores first.

    """)
}

test "there's no warning if the job may use as many cores there as it needs" {
  expect report_held_to("0-1,4-5", [0, 4]).ends_with(
    "--membind=0 COMMAND\n\n  At its fullest, it would use:\n    node 0  8.0 GiB  of  16.0 GiB\n"
  )
}

test "huge pages that were bound to each node in turn are allowed for, and the report says so" {
  steps = [0, 1].map(node => {
    huge = "7f1000000000 bind:{node} huge anon=1024 N{node}=1024 kernelpagesize_kB=2048"
    step: (List<Text>, List<Id>) = ([region([6, 0]), huge, stack(0)], all_cpus)
    step
  })

  history = on_server(steps, seen => {
    spare = [0, 1].map(node => Spare {
      free: [8 * gib - 9 * 4096, 14 * gib][node],
      file_cache: 0,
      huge_pools: [
        HugePool {
          page_size: 2 << 20,
          bytes: 2 * gib,
          free: if node == seen.after_ms / 1000 { 0 } else { 2 * gib },
        },
      ],
    })

    Reading { ..seen, spare, high_water: 6 * gib + 9 * 4096 }
  })

  expect report.of_process(history).contains("""
        numactl --cpunodebind=0-1 --interleave=0-1 COMMAND

      At its fullest, it would use:
        node 0  5.0 GiB  of  16.0 GiB
        node 1  5.0 GiB  of  16.0 GiB
      That allows 2.0 GiB for memory from other times, or that could be in two places.

    """)
}

fn check_saved(contents: Str, report_name: Str) {
  with_file(contents, () => {
    expect run_command("report in") == CommandResult { stdout: expected_report(report_name) }
  })
}

// Two of the four threads on each node change places after the first reading.
fn swapping() -> List<Reading> {
  List.filled_by(3, second => {
    cpus: List<Id> = if second == 0 { all_cpus } else { [4, 5, 2, 3, 0, 1, 6, 7] }
    sim_reading(second, cpus, _ => second * 100, [region([5, 5]), stack(0)])
  })
}

test "threads that swapped nodes are told to stay where they start" with scenarios {
  check_saved(saved_sim(swapping()), "swapped_threads")
}

test "there's no report if a region has no page size" with scenarios {
  var taken = swapping()
  taken[1].numa_maps[0] = taken[1].numa_maps[0].replace(" kernelpagesize_kB=4", "")
  with_file(saved_sim(taken), () => {
    expect run_command("report in") == refusal(
      "line 3: a region has pages but no page size, which Linux reports from version 4.0"
    )
  })
}

test "a deleted file isn't room twice, so the job is sent to the other node" with scenarios {
  grid = `7f1000000000 default file=/tmp/grid\040(deleted) N0=1310720 kernelpagesize_kB=4`
  spare = [
    Spare { free: 4 * gib - 9 * 4096, file_cache: 5 * gib },
    Spare { free: 12 * gib, file_cache: 0 },
  ]

  taken = List.filled_by(3, second => Reading {
    ..sim_reading(second, [0, 1], _ => second * 100, [region([3, 4]), grid, stack(0)]),
    spare,
  })

  check_saved(saved_sim(taken), "deleted_file_of_one_process")
}

test "memory that may be on just one node is no mistake, and the threads are sent to it"
    with scenarios {
  var nodes = server.nodes
  nodes[0].id = 3
  nodes[1].id = 8
  layout = Layout { nodes }
  numa_maps = [region([0, 0, 0, 6]), stack(3)]
  taken = List.filled_by(3, second => Reading {
    ..sim_reading(second, [0, 4, 5, 6], _ => second * 100, numa_maps, layout),
    allowed_nodes: id_set("3"),
  })

  check_saved(saved_sim(taken, layout), "closed_node")
}
