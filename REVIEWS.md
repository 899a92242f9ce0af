# Reviews

Bugs 1, 2, 5, 6 and 7 below have been mended, and a lone worker's command now says whose it is. Bugs 3,
4, 8, 9 and 10, and the other gaps, are still open.

## 2027-01-09, at e4a01b4
Tried on the built program:
- Made-up trees with a mesher, large helpers, quiet ranks and shared memory, with and without `--from`,
  and odd values of TIME. In 9,300 random trees nothing panicked, `--from 0s` only added its line, and
  changing the work before TIME changed nothing.
- Real processes, with `--layout` for two nodes of two cores: ranks that pause, exec from a script and
  from a thread, odd thread names, and thousands of short processes read every 1 ms. No watch failed,
  and the saved readings of those thousands gave the same report.
- Files cut short, doubled, damaged before TIME, piped in or reached through a link, and `--save` onto a
  link. An hour's sweep of 23,000 workers took 1.5 s to report on.

The made-up machine below has two nodes, each of 4 cores and 16 GiB. Readings are 1 s apart.

### Bugs, worst first
**1. If `--from` leaves one worker, the command has no room for the startup's other processes.**
- Input: run.sh's tree. At 0-2 s a busy mesher has 12 GiB on node 1, and an idle solver has 3 GiB on
  each node. At 3-6 s the mesher has gone, and the solver has 3 GiB on node 0, 4 GiB on node 1, and a
  busy thread on each. Run `report FILE --from 3s`.
- Right: not to bind the solver to node 1, where the two would need 18 GiB at once. README.md says that
  the next launch "still has room for the memory in the earlier readings", and see rules 2 and 3.
  Without `--from`, the solver is sent to node 0.
- Got: `numactl --cpunodebind=1 --membind=1 COMMAND` and "node 1  7.0 GiB  of  16.0 GiB", with no
  warning. A process that outgrows its binding is killed.
- Likewise if the mesher has 24 GiB (14 and 10), and ends before a solver with 6 GiB on node 0 starts.
  That gets `--membind=0 COMMAND` and "6.0 GiB", and nothing says that COMMAND mustn't be run.sh.

**2. A pause makes nearly idle threads count as busy, and the job loses its plan.**
- Input: 8 ranks of 1 GiB, each held to its own CPU. Each has a main thread whose ticks are 0, 100, 100
  and 200, as if it waited a second for a checkpoint, and two polling threads whose ticks are 0, 1, 2, 3.
- Right: 1 core each, and four ranks on each node. No rank ever used more than about one core, and the
  pollers used 1% of one.
- Got: "Cores 2" for every rank, and "No node has both the cores and the room for solver (pid 105), so
  there's no plan."
- Seen with four real ranks too, with the saved `allowed_nodes` changed to 0-1. They get 1 core each and
  a plan. With a 3 s sleep in the middle, they get 2 or 3 cores each and no plan.

**3. Work from before TIME counts if a thread other than the main one later calls exec.**
- Input: a real process whose main thread waits, while a second spins for 3 s, sleeps for 3 s, and execs
  `sleep 3`. Watch it for 8 s, and run `report FILE --from 4s`.
- Right: "No thread was seen working", and no recommendation (rule 11). The process's own count is 298
  ticks in every reading from 3 s on.
- Got: "up to 1 busy thread", 100% of the work on node 0, a full bar at 6 s, and a recommendation.

**4. Without `--tree`, the report keeps the name that the process had when the watch began.**
- Input: run.sh is `sleep 1; exec ./rank`. Run `./run.sh & farside watch $! --for 4s`.
- Right: "rank (pid …)". NOTES.md says that a process has the name of its latest reading, and `--tree`
  on the same process prints that.
- Got: "run.sh (pid …)".

### Gaps that could hurt, for the owner to decide
Each follows README.md or NOTES.md, and none prints a warning.
- **With one worker, helpers' memory isn't in the sizes.** An idle driver has 12 GiB on node 1, and its
  solver has 6 GiB on node 0. The report says `--membind=0 COMMAND` and "6.0 GiB". Put before the
  command that was watched, that binds 18 GiB. Should it say which command it means?
- **A helper that a rank starts inherits that rank's binding.** Rank 0 has 10 GiB on node 0, and a helper,
  also of rank 0, has 8 GiB on node 1. The plan binds rank 0 to node 0 and shows 10 GiB there. Following
  it would put 18 GiB there, against rule 9.
- **`--from` drops a mesher's recorded peak.** It shows 1 GiB on node 0 and peaked at 14 GiB, while two
  ranks held 10 GiB on each node. From after its end, the plan shows 11 GiB on node 0.
- **`--from` can leave the startup short of cores** (an open question in NOTES.md). Two ranks that set up
  with 4 threads each, and then run with 1, are both bound to node 0. Without it they get a node each.
- **A quiet rank gets no row or command.** If rank 0 does 5% of the others' work, the plan is for ranks
  1-3, and only the count of helpers shows it.
- **Shared memory that others hold is taken to move.** A job has 5 GiB on node 0, and maps a 15 GiB file
  in /dev/shm on node 1, with `mapmax=3`. It's told to interleave, with 10 GiB on each node. The file
  would stay, so node 1 would be asked for 17.5 GiB.

## 2027-01-09, at 9fb5485
This one looked mostly at the findings and the estimates, and at memory policies and mapped files. The
code is the same as above, so those bugs are still open. Tried on the built program:
- 20,000 random jobs of one process, on machines with gaps in their node numbers, nodes without CPUs or
  memory, hardware threads, cpusets, huge pages and six policies. Nothing panicked, and no command sent
  threads to a node without CPUs, or memory outside the cpuset. A job on half of 128 nodes took 0.04 s.
- Real processes, with `--layout` for two nodes of two cores: a main thread that hands over to workers,
  a policy set by one thread, deleted files, control characters in a file's name, and a thread's id as
  PID. A 2 GiB block under constant realloc was counted once in each of 615 readings.
- A limit on the size of the `--save` file. The watch exits 1, and what it had saved can be reported on.

The made-up machine is as above. This machine has one node, so in real readings `allowed_nodes` was
changed to 0-1, and no numactl command was run.

### Bugs, worst first
**5. A deleted scratch file is taken to stay where it is, so a plan overfills a node.**
- Input: three ranks, each with one busy thread on node 0 and 1 GiB there. Each also has 6 GiB in a
  shared mapping, `file=/tmp/scratchN\040(deleted)`, as after mkstemp and unlink. Two of those are on
  node 0, and the third is on node 1.
- Right: rank 2 on node 1, as it is if the files are in /dev/shm. A deleted file ends with the job, and
  the next launch fills a new one under its binding (rules 3 and 9). Where /tmp is a tmpfs, it's shared
  memory, which NOTES.md says moves with the job.
- Got: `ranks 0-2  numactl --cpunodebind=0 --membind=0 COMMAND`, with 15 GiB on node 0 and 6 GiB on
  node 1. Following it asks node 0 for 21 GiB of its 16.
- It hides mistakes too. A real process fills such a file of 512 MiB from one thread, and then works on
  both nodes. In /tmp that gets "No placement mistake was recognized" and "Launch it as before". In
  /dev/shm it gets "claimed by one startup thread" and `--interleave`.

**6. Interleaving is called a mistake if a thread other than the main one asked for it.**
- Input: a real process whose main thread only waits for a second thread. That one calls
  `set_mempolicy(MPOL_INTERLEAVE)`, fills 512 MiB and starts two workers, which later move to node 1.
  The policy stays on, and shows in /proc/PID/task/TID/numa_maps for every thread but the main one. In
  the saved readings, the region's pages were then split evenly between the nodes.
- Right: "Note: deliberate interleaving" and "Launch it as before", as when the main thread does the
  same (SPEC.md and rule 4). README.md says that a policy for a whole thread is taken for numactl's.
- Got: the policy "default", "MISTAKE: 2 threads wandered away", and `--membind=0` with all the memory
  on node 0. The thread's own policy would win over that command.

**7. A startup thread is counted beside the workers that it waits for, and the job loses its plan.**
- Input: two ranks, each held to its own node. Each main thread works alone for 2.5 s, starts 4 threads,
  and sleeps until they end. So at 2, 3 and 4 s its ticks are 200, 250 and 250, and theirs are none, 50
  and 150. Watch from launch, as README.md advises.
- Right: a node for each rank, as when the handover falls on a reading. No more than 4 threads ever run
  at once, and no interval has more than 400 ticks. Unlike in bug 2, none of them is nearly idle.
- Got: "Cores 4" for each, and "No node has both the cores and the room for solver (pid 101), so there's
  no plan." Two real ranks of two threads got no plan in 4 of 5 runs, with startups of 1.1 to 1.9 s.
  `--from 2s` brought it back.
- One such process, with its workers on both nodes, has "up to 5 busy threads". It's told to interleave
  (distance 15.5, from 15.1), since one node "has 4 of the 5 cores needed". It should be bound (10.0).

**8. A job whose threads and memory were together in every reading is told of a mistake.**
- Input: two threads and 8 GiB are on node 0 at 0-6 s, and all on node 1 at 7-10 s, as when the kernel's
  NUMA balancing moves pages after their threads.
- Right: no mistake, and a distance of 10 as it runs now. No work was ever seen away from the memory,
  and the report's own bars for memory and work are the same.
- Got: "MISTAKE: threads seem to have wandered away before the watch began", "they may have started
  there" of node 1, where they ended, and a distance of 16.6.
- Likewise for a job with two stages, whose second has its own 8 GiB and its own threads, pinned to
  node 1. That gets "MISTAKE: memory looks claimed by one startup thread".

**9. The estimates leave memory behind that follows its threads, so the worse command is recommended.**
- Input: 4 busy threads on node 1, and a default launch. One region has 3 GiB on each node, and its own
  policy of `local`, as from numa_alloc_local. `bind:0-1` gives the same table.
- Right: "Bound to one node", at 10.0 for both distances, as with the default policy. NOTES.md says that
  such a region follows its threads, and that the caution about room doesn't count in the estimates.
- Got: "Bound to one node" has "Memory on 0-1" and 15.5 for both. It recommends `--interleave=0-1`,
  which can't interleave that region, and spreads the threads over two nodes.

**10. `--tree` with a thread's id leaves out every descendant, and says nothing.**
- Input: a real process with a second thread and two busy children. Run `watch TID --tree`, with that
  thread's id, as htop or a finding shows it.
- Right: the 3 workers that PID gives, or exit 1 since there's no such process.
- Got: exit 0, and a report on the parent alone, as "pid TID".

### Gaps that could hurt, for the owner to decide
- **A job that's still growing is bound to one node, with no warning.** Two threads, one on each node,
  gain 1 GiB in every second of the default 10 s watch. The report says `--membind=0`, and "At its
  fullest, it would use" 10.2 GiB. Six seconds later the job is too large for that node.
- **`--preferred` is credited with room that cached files hold.** Four threads on node 0 have 6 GiB there,
  beside 9.8 GiB of cache, and 12 GiB on a full node 1. The report says `--preferred=0`, with 15.7 GiB
  on node 0 and a distance of 11.4, from 17.3. But the kernel would sooner use another node than drop
  cached files, as src/concentration.stet says, so that launch may change nothing. This job is also
  told "MISTAKE", though NOTES.md says that it isn't one if the nodes with the work are full.
- **A mistake that the kernel mends late isn't reported.** Eight threads have all 8 GiB on node 0 for 55 s
  of 60, and then 3 GiB moves. That gets "No placement mistake" and "Launch it as before", though the
  next launch would begin the same way.
- **A long `--every` can lose a whole watch.** Ctrl-C takes no last reading, so within the first interval
  a busy job gets "No thread was seen working". Nor is the job's end noticed until the interval is over.
