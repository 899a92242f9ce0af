import random
import ./ids { Id }
import ./readings { ProcessReading }
import ./report
import ./reports/expected { expected_report }
import ./testing/builders { machine, process, region, two_nodes, watch_tree }
import ./testing/server_jobs { launcher }
import ./threads { Thread }

fn pinned(take one: ProcessReading) -> ProcessReading {
  threads = one.threads.map(thread => Thread { ..thread, allowed_cpus: ids.of([thread.cpu]) })
  ProcessReading { ..one, threads }
}

test "each worker has a row, with the figures and mistakes of its own report" {
  family = watch_tree(two_nodes, 2, second => {
    ticks = second * 100
    moved: Id = if second == 0 { 1 } else { 7 }
    [
      process(100, [0], 0, [region([1, 0])]),
      process(99, [0, 4], ticks, [region([1, 1])], rank: 12),
      pinned(process(101, [4, 5, 6, 7, 7, 7], ticks, [region([2, 0])])),
      process(102, [4], ticks, [region([3, 0])]),
      process(103, [moved], ticks, [region([3, 0])]),
      process(104, [moved, 4, 5], ticks, [region([4, 0])]),
      ProcessReading { ..process(105, [0], ticks, []), name: "a\nb" },
    ]
  })

  expect text(family, family.workers()) == """
    mpirun (pid 100): 2 readings over 1.0 s, with 6 workers and 1 helper

    Workers
      Pid  Rank  Name     Memory  Where               Cores  Work                Mistakes
       99    12  solver  2.0 GiB  50% on 0, 50% on 1      2  50% on 0, 50% on 1  none
      101     -  solver  2.0 GiB  100% on 0               4  100% on 1           startup thread
      102     -  solver  3.0 GiB  100% on 0               1  100% on 1           wandered
      103     -  solver  3.0 GiB  100% on 0               1  100% on 1           wandered
      104     -  solver  4.0 GiB  100% on 0               3  100% on 1           startup thread, wandered
      105     -  a\u{fffd}b         0 B                          1  100% on 0           none

    """
}

test "with none, it's that of the process that was watched" {
  family = watch_tree(two_nodes, 2, _ => [process(99, [0], 0, []), process(100, [0], 0, [])])
  expect report.of_family(family).starts_with("mpirun (pid 100): 2 readings over 1.0 s, with up to")
}

test "a machine with one node gets the rows, and no plan" {
  family = watch_tree(machine([16]), 2, second => {
    [100, 101].map(pid => process(pid, [0], second * 100, [region([1])]))
  })

  expect report.of_family(family) == expected_report("one_node")
}

test "a process that ended before the window isn't counted, though the title names it" {
  family = watch_tree(two_nodes, 4, second => {
    resting = process(101, [0], min(second, 2) * 9000, [])
    if second < 2 { return [process(100, [0], second * 9000, []), resting] }
    [resting] + [102, 103].map(pid => process(pid, [0], second * 100, []))
  }, from_ms: 2000)

  written = report.of_family(family)
  expect written.starts_with("mpirun (pid 100): 2 readings over 1.0 s, with 2 workers and 1 helper")
  expect written.contains("pids 102-103  numactl") and not written.contains("101")
}

test "with no worker, the report is the lowest pid's only if the root ended before the window" {
  (from_ms, title) = each<(Size, Str)>((1000, "mpirun (pid 100): 1"), (1001, "solver (pid 99): 1"))
  pids: List<List<Id>> = [[98, 100], [100, 102], [102], [99, 102]]
  family =
    watch_tree(two_nodes, 4, second => pids[second].map(pid => process(pid, [0], 0, [])), from_ms)
  expect report.of_family(family).starts_with(title)
}

// Returns the names in a command's list, such as 101-103,101#2.
fn listed(list: Str) -> List<Text> {
  list.split(',').list().flat_map(item => {
    range = ids.parse(item)?.ranges.first() else return [copy item]
    List.filled_by(range.last - range.first + 1, at => "{range.first + at}")
  })
}

test "each worker has its own name, and just one command, however pids are used again" (seed: u64) {
  // In each stage, some of the pids belong to new processes, which work on one node or are idle.
  var rng = random.new(seed)
  stages = List.filled_by(4, stage => {
    [101, 102, 103].filter(_ => stage == 0 or rng.chance(0.7)).map(pid => {
      (Id(pid), if stage == 0 { rng.below(2) } else { rng.below(3) })
    })
  })

  written = report.of_family(watch_tree(two_nodes, 8, second => {
    [launcher("run.sh")] + stages[second / 2].map(((pid, node)) => {
      cpus: List<Id> = if node < 2 { [node * 4] } else { [] }
      ProcessReading { ..process(pid, cpus, second * 100, []), started: second / 2 }
    })
  }))

  var workers = List<(Text, Int)>()
  for pid in 101..=103 {
    for at, (_, node) in stages.flat_map(all => all).filter(one => one.0 == pid and one.1 < 2) {
      workers.push((if at == 0 { "{pid}" } else { "{pid}#{at + 1}" }, node))
    }
  }

  lines = written.lines().map(line => line.words().list())
  expect lines.filter(words => words.has("solver")).map(words => copy words[0])
    == workers.map(worker => worker.0)

  for node in 0..2 {
    bound = workers.filter(worker => worker.1 == node).map(worker => worker.0)
    command = lines.first_where(words => words.has("--membind={node}"))
    expect (command is none) == bound.is_empty()
    some([noun, list, ..]) = command else continue
    expect listed(list) == bound.sorted_by(name => name.has('#'))
    expect noun == if bound.size == 1 { "pid" } else { "pids" }
  }
}

test "a worker that fits nowhere is named as in its row" {
  family = watch_tree(two_nodes, 4, second => {
    sizes: List<Int> = if second < 2 { [1, 0] } else { [10, 10] }
    [ProcessReading { ..process(101, [0], second * 100, [region(sizes)]), started: second / 2 }]
  })

  expect report.of_family(family).contains("the room for solver (pid 101#2), so")
}
