// Whole reports on trees that have one worker.
import ./ids { Id }
import ./readings { ProcessReading }
import ./report
import ./testing/builders { gib, region, watch_tree }
import ./testing/random_pages { draw_pages }
import ./testing/server_jobs { launcher, server, solver }

test "a lone worker isn't sent to the node that a mesher had while it was alive" {
  family = watch_tree(server, 7, second => {
    if second >= 3 {
      return [launcher("run.sh"), solver(102, [0, 4], (second - 3) * 100, [region([3, 4])])]
    }

    mesher = ProcessReading { ..solver(101, [4], second * 100, [region([0, 11])]), name: "mesher" }
    [launcher("run.sh"), mesher, solver(102, [], 0, [region([3, 3])])]
  }, from_ms: 3000)

  expect report.of_family(family) == """
    solver (pid 102): 4 readings over 3.0 s, with up to 2 busy threads

    Nodes
      Node  CPUs     Holds  Job's memory       Over time  Job's work  Over time
      0     0-3   16.0 GiB       3.0 GiB  43%  ▇▇▇               50%  ███
      1     4-7   16.0 GiB       4.0 GiB  57%  ███               50%  ███

    Largest regions
      Address           Size   Page  Policy   Where               What
      7f0000000000   7.0 GiB  4 KiB  default  43% on 0, 57% on 1  anonymous
      7ffd00000000  36.0 KiB  4 KiB  default  100% on 0           stack

    Findings
      No placement mistake was recognized.

    Placements
                             Threads on  Memory on  Private  Shared  Load
      As it runs now         0-1         0-1           10.8    15.5  0.29
      Bound to one node      0           0             10.0    10.0  0.50  <- recommended
      One node, overflowing  1           0-1           13.6    13.6  0.33
      Interleaved            0-1         0-1           15.5    15.5  0.25
      Threads fill own data  0-1         0-1           10.0    15.5  0.25  needs a change to the code

      Private is the mean distance to memory if each thread keeps to its own data, and Shared if
      all threads use all of it. Local memory is 10. A load above 1 asks more of one node's
      memory than its own cores could. These are estimates, so time the next run.

    Next launch
      Keep the threads and their memory together on node 0:

        numactl --cpunodebind=0 --membind=0 COMMAND

      This command and its sizes are for solver (pid 102) alone, and not for run.sh (pid 100).

      At its fullest, it would use:
        node 0  7.0 GiB  of  16.0 GiB

    """
}

test "a binding never overfills a node, whatever the job's other processes have and share" {
  set_time_limit(120s)
  worker_count = each<Size>(1, 2)
  var bound = 0
  for seed in 0..3000 {
    job = draw_pages(u64(seed), worker_count)
    if job.check_bindings(report.of_family(job.family())) { bound += 1 }
  }

  expect bound >= 300
}

test "processes whose own memory never changes, or that end first, leave the report as it was" (
  seed: u64,
) {
  var job = draw_pages(seed, worker_count: 1)
  last = job.mapped[job.mapped.size - 1].map((pid, blocks) => {
    (pid, blocks.filter(block => pid == 101 or not block.kind.is_cache))
  })

  for edit mapped in job.mapped {
    if mapped.has(101) { mapped = Map.of_pairs(last) }
  }

  family = job.family()
  expect report.of_family(family).replace("\n  {scope}\n", "")
    == report.text(family.members[family.workers()[0]].history)
}

const scope =
  "This command and its sizes are for solver (pid 101) alone, and not for mpirun (pid 100)."

// Returns the worker's room in GiB, of 15.68 on each node. The others are those at each second.
fn room_beside(
  others: [List<ProcessReading>],
  files: [Text] = [],
  missed_at: Size? = none,
) -> List<i128> {
  family = watch_tree(server, others.size, second => {
    worker = solver(101, [0], second * 100, [region([2, 0])] + files)
    if second == missed_at { others[second] } else { others[second] + [worker] }
  })

  room_for(family, family.workers()[0]).map(there => there.ordinary / gib)
}

test "each node allows for the most that the others had there at once" {
  (first, second) = (solver(102, [], 0, [region([3, 5])]), solver(103, [], 0, [region([4, 1])]))
  expect room_beside([[first], [second], []]) == [11, 10]
  expect room_beside([[first], [second], [first, second]]) == [8, 9]
  expect room_beside([[], [first], []], missed_at: 1) == [12, 10]
}

test "their cached files take room, unless the worker maps them too" {
  mesh = "7e00 default file=/mesh N1=4 kernelpagesize_kB=1048576"
  reader = solver(102, [], 0, [region([0, 1]), mesh])
  expect room_beside([[reader], []]) == [15, 10]
  expect room_beside([[reader], []], files: [mesh]) == [15, 14]
}

test "only a command for another process than PID says whose it is" {
  (pid, cpus, is_said) =
    each<(Id, List<Id>, Bool)>((101, [4], true), (100, [4], false), (101, [0], false))

  written = report.of_family(watch_tree(server, 2, second => {
    [solver(201 - pid, [], 0, [region([1, 0])]), solver(pid, cpus, second * 100, [region([2, 0])])]
  }))

  expect written.contains("COMMAND") == (cpus == [4])
  expect written.contains("This command") == is_said
}

test "a later process with PID's number isn't PID" {
  family = watch_tree(server, 3, second => {
    if second == 0 { return [launcher("run.sh")] }
    later = solver(100, [4], second * 100, [region([2, 0])])
    [ProcessReading { ..later, started: 8, name: "solver" }]
  })

  expect report.of_family(family).contains("for solver (pid 100) alone, and not for run.sh")
}
