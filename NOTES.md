# Notes

## Rules that must always hold
1. Every size that I'm shown counts each region's pages at that region's own page size.
2. I'm never told to put more memory on a node than it holds.
3. A placement never fits by leaving some of my job's memory out, such as another of its processes, or a
   file that the next launch makes again.
4. Memory that I interleaved on purpose is never called a mistake. Nor is memory that the watch saw
   interleaved, and that's still evenly spread.
5. I'm never told which thread touched a page, because nothing in the readings says so.
6. Saved readings give the same report as the watch that saved them.
7. Watching changes nothing: not the job, and not a file that was already there.
8. I'm never told to bind to one node a job whose recorded peak wouldn't fit there, if it may use
   another.
9. If I follow all of a plan's commands, no node gets more busy threads than it has cores, or more
   memory than it has room for. With `--from`, threads are busy only if they are from TIME on.
10. Nothing from a process's environment is ever saved or shown, except its rank.
11. Work that was done before the TIME of `--from` never counts in what I'm shown.
12. `--from 0s` only adds the line that begins "From".

Rules 2, 3 and 9 count a helper on the nodes where it was, even if the worker is PID. A helper that
its worker starts inherits the binding, so it can still overfill a node.

## Other rules
Watching:
- A job is one process, or with `--tree` that and all its descendants, but never farside itself. One
  that's been seen is followed even if its parent ends, and the watch goes on while any can be read.
- A process that may not be read is left out, with one warning, and its descendants are still
  watched. Only PID itself has to be readable, when the watch begins.
- A process is known by its pid and start time, and has the name and rank of its latest reading. Its
  rank is the first whole number below 2^31 among OMPI_COMM_WORLD_RANK, PMI_RANK and SLURM_PROCID.
  If just its environment may not be read, it has none.
- Work is CPU time used during the watch, counted on the node where the thread is next seen. The time
  of threads that came and went unseen is shared among the next new threads that are seen.
- A job has at least as many busy threads as its CPU time between two readings would take.
- A thread is busy between two readings if it used 10% of a core, or half if that's only one or two
  ticks. Those that used less count together. In the interval where the process worked hardest, the
  busiest thread's time counts as a whole core.
- Threads that have just begun, being new or over ten times as busy as in the interval before, aren't
  counted beside an older one that's now asleep, if its time and the longest of theirs add up to no
  more than the interval, plus 10% and two ticks.
- A thread's home is the node where it's first seen working. If its affinity later bars that node,
  it was moved on purpose, and has a new home.
- A process's regions are read as its main thread sees them, unless that doesn't interleave and another
  thread does. Then they're read as the busiest such thread sees them, so it was launched interleaved.
- Saved readings are a file that this tool wrote while it watched a job.
- `--save` refuses a file that exists. A last line that was cut short is left out, with a warning,
  and any other damage is refused.
- A default or local region may be at an address where an earlier reading had an interleaved one, with
  or without pages. If each node of the latest such policy has at least 90% of an equal share of its
  pages, it counts in every way as a region that the program gave that policy. Weights are ignored.
- A region with pages but no page size is refused, and never guessed at.
- A machine with one node, or a job that did no work, gets no diagnosis and no recommendation.

The report's memory, findings and estimates are those of one reading, which shows the job at work:
- The watch is cut into stretches, each of which ends when the memory has changed by over 10%. Each
  reading weighs its memory times its work times its busy threads. The last reading of the weightiest
  stretch is used, so a buffer that one thread has briefly at the start or the end isn't judged.

Findings:
- Only the job's own memory under the default or local policy is judged, and only if that's at least
  10% of all it has. Cached files aren't judged. Bound, preferred and interleaved memory get a note.
  Only the growth of the judged memory counts as evidence of a startup thread.
- A thread wandered if 20% of its work was away from home while memory stayed there. A thread with
  under 10% of the busiest one's work doesn't count, nor does a move to a node with more than twice
  as much of the memory.
- Memory is piled on a node that has 75% of it, or has the most and is full, if the node's share of
  the work is 25 points smaller. That's put down to lack of room, and isn't a mistake, if the nodes
  with the work are full or closed to the job. It's put down to earlier wandering if hardly any work
  has its home there though every thread may run there, unless it was seen to grow under one thread.
  Otherwise it's put down to a startup thread.

Placements:
- Those that move memory leave room for every reading at once: the most that stayed on each node,
  plus the most that could move, for ordinary pages and for each size of huge page. They add however
  far the kernel's record of the job's peak (VmHWM) is above the readings. None of that caution
  counts in the estimates. The total is exactly the fullest reading, plus that missed peak, plus the
  figure in "That allows…", which is shown if it's over 1% of the total.
- One that moves memory has to fit both the node's size and its room, which is what other programs
  left when the job was fullest.
- A node has no room for "Bound to one node" if the recorded peak is more than its whole room for
  ordinary pages, or than its size, unless the job may have memory on no other node. "One node,
  overflowing" is then compared. But if the node has too few cores as well, only that is said.
- "Launch it as before" isn't a binding under rule 8, even for a job that's launched with `--membind`.
  The job got through its peak that way, so it may be chosen when "Bound to one node" has no room.
- A node's room is its free memory, its cached files and this job's memory, less 2% of the node. Huge
  pages need room in the node's pool of their size. Nodes outside the job's cpuset get no memory.
- Shared memory is taken to end with the job: it's room for the next launch, and moves with it.
- A deleted file counts as shared memory does, in the findings too. Since it may be on a disk, its
  pages are taken out of the node's cached files, down to the other files that the job maps. In one
  process's findings, only its own deleted files are.
- Cached files, and regions that the program gave a policy of their own, stay where they are. One
  that follows its threads, because it's local, or is bound to or prefers several nodes, also needs
  room where the job is sent.
- Pages that the job wrote in its private mapping of a file move with it. Each of the mapping's nodes
  is taken to keep as many of the other pages as it could have.
- Each busy thread needs a core, up to the cores of the nodes where the job may run now. Hardware
  threads don't count as cores, and other programs' use of the cores isn't considered.
- A narrower limit on the job's CPUs doesn't change the recommendation, but may add a warning. Take the
  CPUs that any thread that did work was allowed when it was last seen at work, which is running or
  having used CPU time. On each node that the command gives the threads, they count as (those CPUs
  there × its cores ÷ all its CPUs) cores, rounded down. If the total is less than the cores needed,
  the report ends by saying so. A report without a command never does.
- A placement's cost is its distance, times its load if that's above 1. A change is recommended if
  it's over 5% better on average, and no more than 5% worse for either private or shared data.
  Pinning threads that wandered only has to be better on average.
- A job that was launched interleaved isn't told to stop, so long as it fits as it is. The
  alternatives are still compared, so that its owner can decide.
- A placement that needs a change to the code is compared, but is never the recommendation.

A job of many processes:
- A process's own report is that of a watch of it alone, which began at its first reading. So its time
  and its work count from there. `--process PID` prints it as far as its Findings, for the latest
  process with that pid, and exits 1 if there's none. It also takes a file of one process.
- A worker did work, at least 10% of the busiest process's. The rest are helpers. With one worker the
  job's report is that worker's own, but with less room. With none it's PID's.
- Otherwise each worker has a row, in order of pid, with the memory, cores needed, work and mistakes of
  its own report. "Wandered" is before or during the readings. A machine with one node gets no plan.

A lone worker:
- Its room on each node, and in each pool of huge pages, allows for the most that the other processes
  had there in any one reading from its first to its last, even before the TIME of `--from`. Other
  programs count as they were when the worker was fullest. Its sizes are its own.
- A cached file counts once, as in a plan. So does memory that the others already shared when the
  worker was fullest, for as long as they and the worker keep it. Other shared memory counts in full
  for each process.
- Unless the worker is PID, any command is followed by "This command and its sizes are for…".

Plans:
- If any worker was launched interleaved, the advice is to launch as before.
- Workers are taken by most cores needed, then most memory needed, then lowest pid. Each is bound to a
  node where it fits: the one where it did 75% of its work, or else the one with most cores left in the
  tightest of its readings, then the lowest number. The first that fits nowhere is named, with no plan.
- It fits if, in every reading that has it, every node has the cores and the room for it, the helpers
  and the workers already placed. Nor is there a plan if helpers overfill a node in any other reading.
- In each of its readings, a worker needs all that its own "Bound to one node" would, and a core for
  each busy thread. A helper needs no cores, and has just what that reading shows, where it is.
- That's so even if it has more busy threads than the cores of the nodes where it may run now. A rank
  that keeps 32 hardware threads busy on its 16-core node gets no plan.
- If a worker may have memory on another node, its recorded peak has to fit its node's whole room. If
  the watch missed over 1% of that peak, all of it has to fit beside the other processes' own memory
  and missed peaks. Their cached files don't count against it. Any other peak is only checked by
  itself, since adding them all would count a shared file once for each worker.
- A cached file is known by its path, and counts once on each node, at the most that any one process
  has there. For a worker that's its most in any reading, but the total is never more than it would be
  with nothing shared. Each process needs all its other memory in full.
- Room is taken from the last reading in which the whole job, counted that way, was fullest. All its
  processes' memory is given back, but only an Nth of a region with `mapmax=N`.
- Commands are listed by node, for ranks if every worker has a different one, and otherwise for pids.
  The sizes are each node's most in any reading.
- Of workers that had the same pid, the second to be seen is `101#2`, the third `101#3`, and so on, in
  rows, commands and the reason for no plan. Helpers, and processes that `--from` leaves out, aren't
  numbered. A command lists these after its plain pids, with commas, by pid and then in turn.
- The warning about cores is given for each node that's short in any reading, from all the workers'
  CPUs together.

With `report --from TIME`:
- The report is on the readings at or after TIME, which is measured from the beginning of the watch,
  even with `--process`. Its first line gives the time of the first of them, even for a process that
  appears later. If there's none, it exits 1. Damage in the earlier readings is still refused.
- Work, busy threads, homes and the growth under one thread count from the first of them. The tables
  of nodes, regions and workers, the findings and the estimates use no earlier reading.
- If any of a process's readings are left out, its threads wandered "before this report begins", and
  "a report without --from may" tell more.
- If an earlier reading had a thread and the first of them missed it, its work counts from when it's
  next seen. The same goes for a process.
- The memory that the next launch needs, the room for it, and which regions were seen interleaved
  still come from the whole watch. There's no recommendation if none of those readings has memory.
- A process that's in none of them has no row or command, isn't counted as a worker or a helper, and
  is unknown to `--process`. A plan leaves room for its memory as for a helper's, since the next launch
  goes through its startup too. So it can still show in a plan's sizes, or leave no plan.
- Threads that were only busy before TIME need no cores, so a node may have more busy threads than
  cores during the startup.
- The title of the workers' table still names PID. If there's no worker and PID is in none of those
  readings, the report is that of the lowest pid that's in any of them.
