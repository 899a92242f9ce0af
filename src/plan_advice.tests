import ./ids { Id }
import ./readings { ProcessReading }
import ./report
import ./testing/builders { gib, process, region, region_in_mib, watch_tree }
import ./testing/server_jobs { free, held_to, launcher, report_on_stages, server, solver }

fn next_launch(processes: [ProcessReading]) -> Text {
  written = report_on_stages([(free([8 * gib, 8 * gib]), copy processes)])
  written.cut_text("Next launch").1?.words().list().join(" ") else panic("it's there")
}

test "commands are for pids unless every worker has a rank of its own" {
  written = next_launch([
    solver(101, [0], 0, [], rank: 0),
    solver(102, [4], 0, [], rank: each<Id?>(0, none)),
  ])
  expect written.contains("pid 101 numactl --cpunodebind=0 --membind=0 COMMAND pid 102 numactl")
}

test "each node that's short of cores is warned of, counting any worker's CPUs" {
  crowded = [
    held_to("0", solver(101, [0, 0], 0, [], rank: 0)),
    held_to("4", solver(102, [4, 4], 0, [], rank: 1)),
  ]
  written = next_launch(crowded + [held_to("0-7", launcher("mpirun", mib: 512))])
  expect written.contains(
    "This needs 2 cores on node 0, where the job's threads may now use CPU 0."
  )
  expect written.contains(
    "This needs 2 cores on node 1, where the job's threads may now use CPU 4."
  )
  expect not next_launch([crowded[0], held_to("0-7", crowded[1])]).contains("This needs")
}

test "helpers that overfill a node by themselves get no plan" {
  helpers = [100, 101].map(pid => solver(pid, [], 0, [region([0, 9])]))
  workers = [102, 103].map(pid => solver(pid, [0], 0, []))
  expect report_on_stages([(free([gib, gib]), helpers), (free([gib, gib]), workers)])
    .ends_with("Node 1 has no room for all of the helpers' memory, so there's no plan.\n")
}

// Each rank has 4 GiB and four busy threads on its own node, and the window begins at second 2.
fn plan_after_startup(mesher_gib: Int, is_beside_ranks: Bool) -> Text {
  family = watch_tree(server, 4, second => {
    mesher = process(101, [0], second * 100, [region([mesher_gib, 0])])
    growing = region_in_mib([if second < 2 { 512 } else { 4096 }, 0])
    ranks = [
      process(102, [0, 1, 2, 3], second * 100, [growing], 0),
      process(103, [4, 5, 6, 7], second * 100, [region([0, 4])], 1),
    ]

    if second >= 2 { ranks } else if is_beside_ranks { [mesher] + ranks } else { [mesher] }
  }, from_ms: 2000)

  report.of_family(family).words().list().join(" ")
}

test "a process that ended before the window has no command, but its memory still needs room" {
  written = plan_after_startup(13, is_beside_ranks: false)
  expect written.contains("rank 0 numactl --cpunodebind=0") and not written.contains("101")
  expect written.ends_with("node 0 13.0 GiB of 16.0 GiB node 1 4.0 GiB of 16.0 GiB")
  expect plan_after_startup(10, is_beside_ranks: true).contains("node 0 14.0 GiB of 16.0 GiB")
  expect plan_after_startup(13, is_beside_ranks: true).ends_with("so there's no plan.")
}
