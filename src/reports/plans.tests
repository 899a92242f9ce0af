// Whole reports on jobs that have several workers.
import ../ids { Id }
import ../layout { HugePool, Spare }
import ../readings { ProcessReading, TreeReading }
import ../report
import ../testing/builders { follow_tree, gib, id_set, region, region_in_mib, thread, watch_tree }
import ../testing/server_jobs { free, held_to, launcher, report_on_stages, server, solver }
import ../threads { Thread }
import ./expected { expected_report }

test "a file that two workers map counts once on each node" {
  mesh = "7f1000000000 default file=/data/mesh mapmax=2 N0=1048576 N1=1048576 kernelpagesize_kB=4"
  processes = [
    launcher("run.sh", mib: 512),
    solver(101, [0, 4], 0, [region_in_mib([1536, 1536]), mesh]),
    solver(102, [1, 5], 0, [region_in_mib([2560, 2560]), mesh]),
  ]

  expect report_on_stages([(free([8_052_953_088, 8 * gib], file_cache: 4 * gib), processes)])
    == expected_report("shared_file")
}

test "stages that never overlap share a node" {
  mesher = ProcessReading { ..solver(101, [0, 1, 2, 3], 0, [region([12, 0])]), name: "mesher" }
  solvers = [
    solver(102, [0, 1, 2, 3], 0, [region([10, 0])], rank: 0),
    solver(103, [4, 5, 6, 7], 0, [region([0, 10])], rank: 1),
  ]

  expect report_on_stages([
    (free([3_758_022_656, 16 * gib]), [launcher("run.sh", mib: 512), mesher]),
    (free([5_905_506_304, 6_442_414_080]), [launcher("run.sh", mib: 512)] + solvers),
  ]) == expected_report("separate_stages")
}

test "shared memory is needed by each worker, and given back once" {
  halo = "7f1000000000 default file=/dev/shm/halo mapmax=2 N0=1835008 kernelpagesize_kB=4"
  processes = [
    launcher("mpirun", mib: 512),
    solver(101, [4], 0, [region_in_mib([512, 0]), halo], rank: 0),
    solver(102, [5], 0, [region_in_mib([512, 0]), halo], rank: 1),
    solver(103, [0], 0, [region([0, 12])], rank: 2),
  ]

  expect report_on_stages([(free([1_610_502_144, 4_294_930_432]), processes)])
    == expected_report("shared_memory")
}

test "a job that was launched interleaved is launched as before" {
  policy = "interleave:0-1"
  numa_maps = [region([3, 3], policy)]
  processes = [
    solver(100, [], 0, [region_in_mib([512, 0], policy)], launch_policy: policy),
    solver(101, [0, 1, 2, 3], 0, numa_maps, rank: 0, launch_policy: policy),
    solver(102, [4, 5, 6, 7], 0, numa_maps, rank: 1, launch_policy: policy),
  ]

  expect report_on_stages([(free([10_200_436_736, 10 * gib]), processes)])
    == expected_report("launched_interleaved")
}

test "huge pages draw a worker to their pool, where the job is short of cores" {
  huge = `7f1000000000 default file=/anon_hugepage\040(deleted) huge N1=1024 kernelpagesize_kB=2048`
  processes = [
    launcher("mpirun", mib: 512),
    held_to("0-1,4-5", solver(101, [0, 1, 4], 0, [region([2, 0]), huge], rank: 0)),
    held_to("0-1,4-5", solver(102, [5], 0, [region([0, 3])], rank: 1)),
  ]

  var spare = free([14_495_440_896, 9_663_639_552])
  spare[1].huge_pools = [HugePool { page_size: 2 << 20, bytes: 4 * gib, free: 2 * gib }]
  expect report_on_stages([(spare, processes)]) == expected_report("huge_pages")
}

// Returns a rank whose threads have each used these ticks, and are running or not. They're on
// `cpus` in turn.
fn rank_with_threads(
  number: Id,
  sizes: [Int],
  cpus: [Id],
  states: [(Size, Bool)],
) -> ProcessReading {
  ProcessReading {
    ..solver(101 + number, [], 0, [region(sizes)], number),
    ticks: states.sum(state => state.0),
    threads: List.filled_by(states.size, at => Thread {
      ..thread(101 + number + 100 * at, cpus[at % cpus.size], states[at].0),
      is_running: states[at].1,
      allowed_cpus: ids.of(cpus),
    }),
  }
}

test "a startup thread needs no core beside the workers that it waits for" {
  family = watch_tree(server, 5, second => {
    states: List<(Size, Bool)> = if second < 3 {
      [(second * 100, true)]
    } else {
      [(Size(250), false)] + List.filled(4, (Size(second * 100 - 250), true))
    }

    [
      launcher("mpirun"),
      rank_with_threads(0, [4, 0], [0, 1, 2, 3], states),
      rank_with_threads(1, [0, 4], [4, 5, 6, 7], states),
    ]
  })

  expect report.of_family(family) == expected_report("startup_thread_waits")

  expect report.of_process(family.members[1].history).contains("with up to 4 busy threads")
}

test "threads that only poll need no cores, even while the rest pause" {
  family = watch_tree(server, 4, second => {
    ticks: List<Size> = [0, 100, 100, 200]
    states = [(ticks[second], second != 2)] + List.filled(2, (second, false))
    [launcher("mpirun")] + List.filled_by(8, at => {
      rank_with_threads(at, if at < 4 { [1, 0] } else { [0, 1] }, [at], states)
    })
  })

  expect report.of_family(family) == expected_report("polling_threads")
}

test "threads that keep working at 40% need a core each" {
  family = watch_tree(server, 4, second => {
    [launcher("mpirun")] + List.filled_by(2, number => {
      states = List.filled_by(4, at => (Size(second * 40), (second + number + at) % 2 == 0))
      held = rank_with_threads(number, [2, 0], [0, 1, 2, 3], states)
      threads = held.threads.map(one => Thread { ..one, allowed_cpus: id_set("0-7") })
      ProcessReading { ..held, threads }
    })
  })

  expect report.of_family(family) == expected_report("threads_at_40_percent")
}

// Each rank has 1 GiB on node 0, and a file of 6 GiB on one of `nodes`. The nodes have these GiB
// free and cached.
fn report_on_ranks(nodes: [Int], spare: [(Int, Int)]) -> Text {
  report.of_family(follow_tree(server, List.filled_by(2, second => TreeReading {
    after_ms: second * 1000,
    spare: spare.map(((free, cached)) => Spare { free: free * gib, file_cache: cached * gib }),
    processes: [launcher("mpirun")] + List.filled_by(nodes.size, rank => {
      file = "7f1000000000 default file=/tmp/scratch{rank}\\040(deleted) dirty=1572864 "
        + "N{nodes[rank]}=1572864 kernelpagesize_kB=4"
      solver(101 + rank, [rank], second * 100, [region([1, 0]), file], rank)
    }),
  })))
}

test "a deleted file goes where its rank is bound" {
  expect report_on_ranks([0, 0, 1], [(1, 12), (10, 6)]) == expected_report("deleted_file_moves")
}

test "its pages aren't room twice, though they're among the node's cached files" {
  expect report_on_ranks([0, 1], [(4, 6), (10, 6)]) == expected_report("deleted_file_in_cache")
}

test "a later worker with the same pid has a name of its own" {
  (left, right): (List<Id>, List<Id>) = ([0, 1, 2, 3], [4, 5, 6, 7])
  family = watch_tree(server, 4, second => {
    ticks = second % 2 * 100
    workers: List<ProcessReading> = if second < 2 {
      [ProcessReading { ..solver(101, left, ticks, [region([12, 0])]), name: "mesher" }]
    } else {
      [
        ProcessReading { ..solver(101, right, ticks, [region([0, 10])], rank: 0), started: 8 },
        solver(103, left, ticks, [region([10, 0])], rank: 1),
      ]
    }

    [launcher("run.sh")] + workers
  })

  expect report.of_family(family) == expected_report("pid_used_twice")
}

test "the third worker with one pid is named as the reason for no plan" {
  family = watch_tree(server, 6, second => {
    sizes: List<Int> = if second < 4 { [2, 0] } else { [10, 10] }
    worker = solver(101, [0], second % 2 * 100, [region(sizes)])
    [launcher("run.sh"), ProcessReading { ..worker, started: second / 2 }]
  })

  expect report.of_family(family) == expected_report("pid_used_three_times")
}

test "helpers each need all the memory that they share, even before the workers start" {
  shared_table = "7f1000000000 default file=/dev/shm/table mapmax=2 N1=2097152 kernelpagesize_kB=4"
  readers = [101, 102].map(pid => solver(pid, [], 0, [region([0, 1]), shared_table]))
  ranks = [
    solver(103, [0], 0, [region([2, 0])], rank: 0),
    solver(104, [4], 0, [region([0, 2])], rank: 1),
  ]

  expect report_on_stages([
    (free([17_175_638_016, 6_442_377_216]), [launcher("run.sh")] + readers),
    (free([15_028_117_504, 15_032_348_672]), [launcher("run.sh")] + ranks),
  ]) == expected_report("helpers_overfill")
}
