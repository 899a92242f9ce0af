// Whole reports on trees that have one worker.
import ../ids { Id }
import ../layout { HugePool, Spare }
import ../readings { ProcessReading, TreeReading }
import ../report
import ../testing/builders { follow_tree, gib, process, region, two_nodes, watch_tree }
import ../testing/server_jobs { free, launcher, report_on_stages, server, solver }
import ./expected { expected_report }

test "a script's one worker gets all of its own report" {
  worker = solver(101, [0, 1, 2, 3, 4, 5, 6, 7], 0, [region([10, 0])])
  expect report_on_stages([
    (free([5_905_506_304, 16 * gib]), [launcher("run.sh", mib: 512), worker]),
  ]) == expected_report("lone_worker_of_script")
}

test "a lone worker isn't sent to the node that a mesher had while it was alive" {
  family = watch_tree(server, 7, second => {
    if second >= 3 {
      return [launcher("run.sh"), solver(102, [0, 4], (second - 3) * 100, [region([3, 4])])]
    }

    mesher = ProcessReading { ..solver(101, [4], second * 100, [region([0, 11])]), name: "mesher" }
    [launcher("run.sh"), mesher, solver(102, [], 0, [region([3, 3])])]
  }, from_ms: 3000)

  expect report.of_family(family) == expected_report("lone_worker_after_mesher")
}

test "with one worker, the report is that worker's own, and says whose command it has" {
  family = watch_tree(two_nodes, 2, second => {
    [
      process(100, [0], second, [region([1, 0])]),
      process(101, [0, 4], second * 100, [region([8, 0])]),
    ]
  })

  written = report.of_family(family)
  whose = "This command and its sizes are for solver (pid 101) alone, and not for mpirun (pid 100)."
  expect written
    == report.of_process(family.members[1].history).replace("COMMAND\n", "COMMAND\n\n  {whose}\n")
  expect written.starts_with("solver (pid 101)") and written.contains("--membind=0 COMMAND")
}

test "only a command for another process than PID says whose it is" {
  (pid, cpus, is_said) =
    each<(Id, List<Id>, Bool)>((101, [4], true), (100, [4], false), (101, [0], false))

  written = report.of_family(watch_tree(server, 2, second => {
    [solver(201 - pid, [], 0, [region([1, 0])]), solver(pid, cpus, second * 100, [region([2, 0])])]
  }))

  expect written.contains("COMMAND") == (cpus == [4])
  expect written.contains("This command") == is_said
}

test "a later process with PID's number isn't PID" {
  family = watch_tree(server, 3, second => {
    if second == 0 { return [launcher("run.sh")] }
    later = solver(100, [4], second * 100, [region([2, 0])])
    [ProcessReading { ..later, started: 8, name: "solver" }]
  })

  expect report.of_family(family).contains("for solver (pid 100) alone, and not for run.sh")
}

fn huge_pages(counts: [Int]) -> Text {
  `7f1000000000 default file=/anon_hugepage\040(deleted) huge `
    + "N0={counts[0]} N1={counts[1]} kernelpagesize_kB=2048"
}

// The node has 4 GiB of huge pages. The amounts are in GiB.
fn spare_with_pool(free_ordinary: Int, free_huge: Int) -> Spare {
  pool = HugePool { page_size: 2 << 20, bytes: 4 * gib, free: free_huge * gib }
  Spare { free: free_ordinary * gib, file_cache: 0, huge_pools: [pool] }
}

test "a lone worker isn't sent to the pool of huge pages that a helper had" {
  loader = solver(101, [], 0, [region([1, 0]), huge_pages([0, 1536])])
  family = follow_tree(server, List.filled_by(4, second => {
    busy = solver(100, [0, 4], second * 100, [region([1, 5]), huge_pages([512, 512])])
    worker = ProcessReading { ..busy, name: "solver" }
    (spare, processes): (List<Spare>, List<ProcessReading>) = if second < 2 {
      ([spare_with_pool(10, 3), spare_with_pool(7, 0)], [worker, loader])
    } else {
      ([spare_with_pool(11, 3), spare_with_pool(7, 3)], [worker])
    }

    TreeReading { after_ms: second * 1000, spare, processes }
  }))

  expect report.of_family(family) == expected_report("lone_worker_beside_huge_pages")
}

// README.md warns of this: the child inherits the binding, and the two would need 18 GiB of 16.
test "a helper counts on the node where it was, even if the worker is PID" {
  family = watch_tree(server, 2, second => {
    [solver(100, [0, 4], second * 100, [region([10, 0])]), solver(101, [], 0, [region([0, 8])])]
  })

  expect report.of_family(family).contains("numactl --cpunodebind=0 --membind=0 COMMAND")
}
