// How many cores a process needs.
import ./cases { launcher, server, solver }
import ./ids { Id }
import ./readings { ProcessReading }
import ./report
import ./samples { thread, watch_tree }
import ./threads { Thread }

// Returns a rank whose threads have each used these ticks, and are running or not. They're on
// `cpus` in turn.
fn rank(number: Id, sizes: [Int], cpus: [Id], states: [(Size, Bool)]) -> ProcessReading {
  ProcessReading {
    ..solver(101 + number, [], 0, sizes, number),
    ticks: states.sum(state => state.0),
    threads: List.filled_by(states.size, at => Thread {
      ..thread(101 + number + 100 * at, cpus[at % cpus.size], states[at].0),
      is_running: states[at].1,
      allowed_cpus: ids.of(cpus),
    }),
  }
}

test "a startup thread needs no core beside the workers that it waits for" {
  family = watch_tree(server, 5, second => {
    states: List<(Size, Bool)> = if second < 3 {
      [(second * 100, true)]
    } else {
      [(Size(250), false)] + List.filled(4, (Size(second * 100 - 250), true))
    }

    [
      launcher("mpirun"),
      rank(0, [4, 0], [0, 1, 2, 3], states),
      rank(1, [0, 4], [4, 5, 6, 7], states),
    ]
  })

  expect report.of_family(family) == """
    mpirun (pid 100): 5 readings over 4.0 s, with 2 workers and 1 helper

    Workers
      Pid  Rank  Name     Memory  Where      Cores  Work       Mistakes
      101     0  solver  4.0 GiB  100% on 0      4  100% on 0  none
      102     1  solver  4.0 GiB  100% on 1      4  100% on 1  none

    Next launch
      Bind each worker to one node:

        rank 0  numactl --cpunodebind=0 --membind=0 COMMAND
        rank 1  numactl --cpunodebind=1 --membind=1 COMMAND

      At its fullest, it would use:
        node 0  4.0 GiB  of  16.0 GiB
        node 1  4.0 GiB  of  16.0 GiB

    """

  expect report.text(family.members[1].history).contains("with up to 4 busy threads")
}
