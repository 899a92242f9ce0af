// Whole reports on trees that have one worker.
import ../ids { Id }
import ../readings { ProcessReading }
import ../report
import ../testing/builders { gib, process, region, two_nodes, watch_tree }
import ../testing/server_jobs { free, launcher, report_on_stages, server, solver }
import ./expected { expected_report }

test "a script's one worker gets all of its own report" {
  worker = solver(101, [0, 1, 2, 3, 4, 5, 6, 7], 0, [region([10, 0])])
  expect report_on_stages([
    (free([5_905_506_304, 16 * gib]), [launcher("run.sh", mib: 512), worker]),
  ]) == expected_report("lone_worker_of_script")
}

test "a lone worker isn't sent to the node that a mesher had while it was alive" {
  family = watch_tree(server, 7, second => {
    if second >= 3 {
      return [launcher("run.sh"), solver(102, [0, 4], (second - 3) * 100, [region([3, 4])])]
    }

    mesher = ProcessReading { ..solver(101, [4], second * 100, [region([0, 11])]), name: "mesher" }
    [launcher("run.sh"), mesher, solver(102, [], 0, [region([3, 3])])]
  }, from_ms: 3000)

  expect report.of_family(family) == expected_report("lone_worker_after_mesher")
}

test "with one worker, the report is that worker's own, and says whose command it has" {
  family = watch_tree(two_nodes, 2, second => {
    [
      process(100, [0], second, [region([1, 0])]),
      process(101, [0, 4], second * 100, [region([8, 0])]),
    ]
  })

  written = report.of_family(family)
  scope = "This command and its sizes are for solver (pid 101) alone, and not for mpirun (pid 100)."
  expect written
    == report.text(family.members[1].history).replace("COMMAND\n", "COMMAND\n\n  {scope}\n")
  expect written.starts_with("solver (pid 101)") and written.contains("--membind=0 COMMAND")
}

test "only a command for another process than PID says whose it is" {
  (pid, cpus, is_said) =
    each<(Id, List<Id>, Bool)>((101, [4], true), (100, [4], false), (101, [0], false))

  written = report.of_family(watch_tree(server, 2, second => {
    [solver(201 - pid, [], 0, [region([1, 0])]), solver(pid, cpus, second * 100, [region([2, 0])])]
  }))

  expect written.contains("COMMAND") == (cpus == [4])
  expect written.contains("This command") == is_said
}

test "a later process with PID's number isn't PID" {
  family = watch_tree(server, 3, second => {
    if second == 0 { return [launcher("run.sh")] }
    later = solver(100, [4], second * 100, [region([2, 0])])
    [ProcessReading { ..later, started: 8, name: "solver" }]
  })

  expect report.of_family(family).contains("for solver (pid 100) alone, and not for run.sh")
}
