# Reviews

## 2027-01-09, at e4a01b4
Tried on the built program:
- Made-up trees with a mesher, large helpers, quiet ranks and shared memory, with and without `--from`,
  and odd values of TIME. In 9,300 random trees nothing panicked, `--from 0s` only added its line, and
  changing the work before TIME changed nothing.
- Real processes, with `--layout` for two nodes of two cores: ranks that pause, exec from a script and
  from a thread, odd thread names, and thousands of short processes read every 1 ms. No watch failed,
  and the saved readings of those thousands gave the same report.
- Files cut short, doubled, damaged before TIME, piped in or reached through a link, and `--save` onto a
  link. An hour's sweep of 23,000 workers took 1.5 s to report on.

The made-up machine below has two nodes, each of 4 cores and 16 GiB. Readings are 1 s apart.

### Bugs, worst first
**1. If `--from` leaves one worker, the command has no room for the startup's other processes.**
- Input: run.sh's tree. At 0-2 s a busy mesher has 12 GiB on node 1, and an idle solver has 3 GiB on
  each node. At 3-6 s the mesher has gone, and the solver has 3 GiB on node 0, 4 GiB on node 1, and a
  busy thread on each. Run `report FILE --from 3s`.
- Right: not to bind the solver to node 1, where the two would need 18 GiB at once. README.md says that
  the next launch "still has room for the memory in the earlier readings", and see rules 2 and 3.
  Without `--from`, the solver is sent to node 0.
- Got: `numactl --cpunodebind=1 --membind=1 COMMAND` and "node 1  7.0 GiB  of  16.0 GiB", with no
  warning. A process that outgrows its binding is killed.
- Likewise if the mesher has 24 GiB (14 and 10), and ends before a solver with 6 GiB on node 0 starts.
  That gets `--membind=0 COMMAND` and "6.0 GiB", and nothing says that COMMAND mustn't be run.sh.

**2. A pause makes nearly idle threads count as busy, and the job loses its plan.**
- Input: 8 ranks of 1 GiB, each held to its own CPU. Each has a main thread whose ticks are 0, 100, 100
  and 200, as if it waited a second for a checkpoint, and two polling threads whose ticks are 0, 1, 2, 3.
- Right: 1 core each, and four ranks on each node. No rank ever used more than about one core, and the
  pollers used 1% of one.
- Got: "Cores 2" for every rank, and "No node has both the cores and the room for solver (pid 105), so
  there's no plan."
- Seen with four real ranks too, with the saved `allowed_nodes` changed to 0-1. They get 1 core each and
  a plan. With a 3 s sleep in the middle, they get 2 or 3 cores each and no plan.

**3. Work from before TIME counts if a thread other than the main one later calls exec.**
- Input: a real process whose main thread waits, while a second spins for 3 s, sleeps for 3 s, and execs
  `sleep 3`. Watch it for 8 s, and run `report FILE --from 4s`.
- Right: "No thread was seen working", and no recommendation (rule 11). The process's own count is 298
  ticks in every reading from 3 s on.
- Got: "up to 1 busy thread", 100% of the work on node 0, a full bar at 6 s, and a recommendation.

**4. Without `--tree`, the report keeps the name that the process had when the watch began.**
- Input: run.sh is `sleep 1; exec ./rank`. Run `./run.sh & farside watch $! --for 4s`.
- Right: "rank (pid …)". NOTES.md says that a process has the name of its latest reading, and `--tree`
  on the same process prints that.
- Got: "run.sh (pid …)".

### Gaps that could hurt, for the owner to decide
Each follows README.md or NOTES.md, and none prints a warning.
- **With one worker, helpers' memory isn't in the sizes.** An idle driver has 12 GiB on node 1, and its
  solver has 6 GiB on node 0. The report says `--membind=0 COMMAND` and "6.0 GiB". Put before the
  command that was watched, that binds 18 GiB. Should it say which command it means?
- **A helper that a rank starts inherits that rank's binding.** Rank 0 has 10 GiB on node 0, and a helper,
  also of rank 0, has 8 GiB on node 1. The plan binds rank 0 to node 0 and shows 10 GiB there. Following
  it would put 18 GiB there, against rule 9.
- **`--from` drops a mesher's recorded peak.** It shows 1 GiB on node 0 and peaked at 14 GiB, while two
  ranks held 10 GiB on each node. From after its end, the plan shows 11 GiB on node 0.
- **`--from` can leave the startup short of cores** (an open question in NOTES.md). Two ranks that set up
  with 4 threads each, and then run with 1, are both bound to node 0. Without it they get a node each.
- **A quiet rank gets no row or command.** If rank 0 does 5% of the others' work, the plan is for ranks
  1-3, and only the count of helpers shows it.
- **Shared memory that others hold is taken to move.** A job has 5 GiB on node 0, and maps a 15 GiB file
  in /dev/shm on node 1, with `mapmax=3`. It's told to interleave, with 10 GiB on each node. The file
  would stay, so node 1 would be asked for 17.5 GiB.
