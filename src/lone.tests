import ./readings { ProcessReading }
import ./report
import ./testing/builders { gib, region, watch_tree }
import ./testing/random_pages { draw_pages }
import ./testing/server_jobs { server, solver }

test "a binding never overfills a node, whatever the job's other processes have and share" {
  set_time_limit(120s)
  worker_count = each<Size>(1, 2)
  var bound = 0
  for seed in 0..3000 {
    job = draw_pages(u64(seed), worker_count)
    if job.check_bindings(report.of_family(job.family())) { bound += 1 }
  }

  expect bound >= 300
}

test "processes whose own memory never changes, or that end first, leave the report as it was" (
  seed: u64,
) {
  var job = draw_pages(seed, worker_count: 1)
  last = job.mapped[job.mapped.size - 1].map((pid, blocks) => {
    (pid, blocks.filter(block => pid == 101 or not block.kind.is_cache))
  })

  for edit mapped in job.mapped {
    if mapped.has(101) { mapped = Map.of_pairs(last) }
  }

  family = job.family()
  expect report.of_family(family).replace("\n  {whose_command}\n", "")
    == report.of_process(family.members[family.workers()[0]].history)
}

const whose_command =
  "This command and its sizes are for solver (pid 101) alone, and not for mpirun (pid 100)."

// Returns the worker's room in GiB, of 15.68 on each node. The others are those at each second.
fn room_beside(
  others: [List<ProcessReading>],
  files: [Text] = [],
  missed_at: Size? = none,
) -> List<i128> {
  family = watch_tree(server, others.size, second => {
    worker = solver(101, [0], second * 100, [region([2, 0])] + files)
    if second == missed_at { others[second] } else { others[second] + [worker] }
  })

  room_for(family, family.workers()[0]).map(there => there.ordinary / gib)
}

test "each node allows for the most that the others had there at once" {
  (first, second) = (solver(102, [], 0, [region([3, 5])]), solver(103, [], 0, [region([4, 1])]))
  expect room_beside([[first], [second], []]) == [11, 10]
  expect room_beside([[first], [second], [first, second]]) == [8, 9]
  expect room_beside([[], [first], []], missed_at: 1) == [12, 10]
}

test "their cached files take room, unless the worker maps them too" {
  mesh = "7e00 default file=/mesh N1=4 kernelpagesize_kB=1048576"
  reader = solver(102, [], 0, [region([0, 1]), mesh])
  expect room_beside([[reader], []]) == [15, 10]
  expect room_beside([[reader], []], files: [mesh]) == [15, 14]
}
