// Whole reports on jobs of many processes. The first six are cases from the owner.
import ./ids { Id }
import ./layout { HugePool, Spare }
import ./readings { ProcessReading, TreeReading }
import ./report
import ./reports/expected { expected_report }
import ./testing/builders { follow_tree, gib, id_set, process, region, region_in_mib, watch_tree }
import ./testing/server_jobs { launcher, server, solver }
import ./threads { Thread }

fn held_to(cpus: Str, take one: ProcessReading) -> ProcessReading {
  threads = one.threads.map(thread => Thread { ..thread, allowed_cpus: id_set(cpus) })
  ProcessReading { ..one, threads }
}

fn free(bytes: [Int], file_cache: Int = 0) -> List<Spare> {
  bytes.map(amount => Spare { free: amount, file_cache })
}

// Each stage lasts for two readings, in which every thread is busy.
fn report_on(stages: [(List<Spare>, List<ProcessReading>)]) -> Text {
  report.of_family(follow_tree(server, List.filled_by(stages.size * 2, second => {
    (spare, processes) = stages[second / 2]
    busy = processes.map(one => ProcessReading {
      ..one,
      threads: one.threads.map(thread => Thread { ..thread, ticks: second % 2 * 100 }),
    })

    TreeReading { after_ms: second * 1000, spare, processes: busy }
  })))
}

test "a script's one worker gets all of its own report" {
  worker = solver(101, [0, 1, 2, 3, 4, 5, 6, 7], 0, [region([10, 0])])
  expect report_on([(free([5_905_506_304, 16 * gib]), [launcher("run.sh", mib: 512), worker])])
    == expected_report("lone_worker_of_script")
}

test "a file that two workers map counts once on each node" {
  mesh = "7f1000000000 default file=/data/mesh mapmax=2 N0=1048576 N1=1048576 kernelpagesize_kB=4"
  processes = [
    launcher("run.sh", mib: 512),
    solver(101, [0, 4], 0, [region_in_mib([1536, 1536]), mesh]),
    solver(102, [1, 5], 0, [region_in_mib([2560, 2560]), mesh]),
  ]

  expect report_on([(free([8_052_953_088, 8 * gib], file_cache: 4 * gib), processes)])
    == expected_report("shared_file")
}

test "stages that never overlap share a node" {
  mesher = ProcessReading { ..solver(101, [0, 1, 2, 3], 0, [region([12, 0])]), name: "mesher" }
  solvers = [
    solver(102, [0, 1, 2, 3], 0, [region([10, 0])], rank: 0),
    solver(103, [4, 5, 6, 7], 0, [region([0, 10])], rank: 1),
  ]

  expect report_on([
    (free([3_758_022_656, 16 * gib]), [launcher("run.sh", mib: 512), mesher]),
    (free([5_905_506_304, 6_442_414_080]), [launcher("run.sh", mib: 512)] + solvers),
  ]) == expected_report("separate_stages")
}

test "shared memory is needed by each worker, and given back once" {
  halo = "7f1000000000 default file=/dev/shm/halo mapmax=2 N0=1835008 kernelpagesize_kB=4"
  processes = [
    launcher("mpirun", mib: 512),
    solver(101, [4], 0, [region_in_mib([512, 0]), halo], rank: 0),
    solver(102, [5], 0, [region_in_mib([512, 0]), halo], rank: 1),
    solver(103, [0], 0, [region([0, 12])], rank: 2),
  ]

  expect report_on([(free([1_610_502_144, 4_294_930_432]), processes)])
    == expected_report("shared_memory")
}

test "a job that was launched interleaved is launched as before" {
  policy = "interleave:0-1"
  numa_maps = [region([3, 3], policy)]
  processes = [
    solver(100, [], 0, [region_in_mib([512, 0], policy)], launch_policy: policy),
    solver(101, [0, 1, 2, 3], 0, numa_maps, rank: 0, launch_policy: policy),
    solver(102, [4, 5, 6, 7], 0, numa_maps, rank: 1, launch_policy: policy),
  ]

  expect report_on([(free([10_200_436_736, 10 * gib]), processes)])
    == expected_report("launched_interleaved")
}

test "huge pages draw a worker to their pool, where the job is short of cores" {
  huge = `7f1000000000 default file=/anon_hugepage\040(deleted) huge N1=1024 kernelpagesize_kB=2048`
  processes = [
    launcher("mpirun", mib: 512),
    held_to("0-1,4-5", solver(101, [0, 1, 4], 0, [region([2, 0]), huge], rank: 0)),
    held_to("0-1,4-5", solver(102, [5], 0, [region([0, 3])], rank: 1)),
  ]

  var spare = free([14_495_440_896, 9_663_639_552])
  spare[1].huge_pools = [HugePool { page_size: 2 << 20, bytes: 4 * gib, free: 2 * gib }]
  expect report_on([(spare, processes)]) == expected_report("huge_pages")
}

fn next_launch(processes: [ProcessReading]) -> Text {
  written = report_on([(free([8 * gib, 8 * gib]), copy processes)])
  written.cut_text("Next launch").1?.words().list().join(" ") else panic("it's there")
}

test "commands are for pids unless every worker has a rank of its own" {
  written = next_launch([
    solver(101, [0], 0, [], rank: 0),
    solver(102, [4], 0, [], rank: each<Id?>(0, none)),
  ])
  expect written.contains("pid 101 numactl --cpunodebind=0 --membind=0 COMMAND pid 102 numactl")
}

test "each node that's short of cores is warned of, counting any worker's CPUs" {
  crowded = [
    held_to("0", solver(101, [0, 0], 0, [], rank: 0)),
    held_to("4", solver(102, [4, 4], 0, [], rank: 1)),
  ]
  written = next_launch(crowded + [held_to("0-7", launcher("mpirun", mib: 512))])
  expect written.contains(
    "This needs 2 cores on node 0, where the job's threads may now use CPU 0."
  )
  expect written.contains(
    "This needs 2 cores on node 1, where the job's threads may now use CPU 4."
  )
  expect not next_launch([crowded[0], held_to("0-7", crowded[1])]).contains("This needs")
}

test "helpers that overfill a node by themselves get no plan" {
  helpers = [100, 101].map(pid => solver(pid, [], 0, [region([0, 9])]))
  workers = [102, 103].map(pid => solver(pid, [0], 0, []))
  expect report_on([(free([gib, gib]), helpers), (free([gib, gib]), workers)])
    .ends_with("Node 1 has no room for all of the helpers' memory, so there's no plan.\n")
}

// Each rank has 4 GiB and four busy threads on its own node, and the window begins at second 2.
fn plan_after_startup(mesher_gib: Int, is_beside_ranks: Bool) -> Text {
  family = watch_tree(server, 4, second => {
    mesher = process(101, [0], second * 100, [region([mesher_gib, 0])])
    growing = region_in_mib([if second < 2 { 512 } else { 4096 }, 0])
    ranks = [
      process(102, [0, 1, 2, 3], second * 100, [growing], 0),
      process(103, [4, 5, 6, 7], second * 100, [region([0, 4])], 1),
    ]

    if second >= 2 { ranks } else if is_beside_ranks { [mesher] + ranks } else { [mesher] }
  }, from_ms: 2000)

  report.of_family(family).words().list().join(" ")
}

test "a process that ended before the window has no command, but its memory still needs room" {
  written = plan_after_startup(13, is_beside_ranks: false)
  expect written.contains("rank 0 numactl --cpunodebind=0") and not written.contains("101")
  expect written.ends_with("node 0 13.0 GiB of 16.0 GiB node 1 4.0 GiB of 16.0 GiB")
  expect plan_after_startup(10, is_beside_ranks: true).contains("node 0 14.0 GiB of 16.0 GiB")
  expect plan_after_startup(13, is_beside_ranks: true).ends_with("so there's no plan.")
}
