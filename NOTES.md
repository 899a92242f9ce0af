# Notes

README.md defines the terms, and has the program's limits.

## Rules that must always hold
1. Every size that I'm shown counts each region's pages at that region's own page size.
2. I'm never told to put more memory on a node than it holds. Helpers count on the nodes where they
   were, even if the worker is PID. So one that inherits its worker's binding can still overfill a node.
3. A placement never fits by leaving some of my job's memory out, such as another of its processes, or a
   file that the next launch makes again. Helpers count where they were, as in rule 2.
4. Memory that I interleaved on purpose is never called a mistake. Nor is memory that the watch saw
   interleaved, and that's still evenly spread.
5. I'm never told which thread touched a page, because nothing in the readings says so.
6. Saved readings give the same report as the watch that saved them.
7. Watching changes nothing: not the job, and not a file that was already there.
8. I'm never told to bind to one node a job whose recorded peak wouldn't fit there, if it may use
   another. "Launch it as before" isn't a binding, since the job got through its peak that way.
9. If I follow all of a plan's commands, no node gets more busy threads than it has cores, or more
   memory than it has room for. Helpers count where they were, as in rule 2. With `--from`, threads are
   busy only if they are from TIME on.
10. Nothing from a process's environment is ever saved or shown, except its rank.
11. Work that was done before the TIME of `--from` never counts in what I'm shown. README.md has the one
    known breach, which takes an exec.
12. `--from 0s` only adds the line that begins "From".

## Other rules

### Watching
- farside itself is never part of a job. A process that's been seen is followed even if its parent
  ends, and the watch goes on while any can be read.
- Only PID has to be readable, when the watch begins. Any other process that may not be read gets just
  one warning, and its descendants are still watched.
- A process in a tree is known by its pid and start time, and has the name and rank of its latest
  reading. Its rank is the first whole number below 2^31 among the variables, in README.md's order. If
  just its environment may not be read, it has none.
- A process's regions are read as its main thread sees them, unless that doesn't interleave and another
  thread does. Then they're read as the busiest such thread sees them, so it was launched interleaved.
- A default or local region may be at an address where an earlier reading had an interleaved one, with
  or without pages. If each node of the latest such policy has at least 90% of an equal share of its
  pages, it counts in every way as a region that the program gave that policy. Weights are ignored.
- A region with pages but no page size is refused, and never guessed at.

### Work and cores
- Work counts on the node where its thread is next seen. The time of threads that came and went unseen
  is shared among the next new threads that are seen.
- A thread's home is the node where it's first seen working. If its affinity later bars that node, it
  was moved on purpose, and has a new home.
- A thread is busy between two readings if it used 10% of a core, or half if that's only one or two
  ticks. Those that used less count together, and a job has at least as many busy threads as its CPU
  time would take. In the interval where the process worked hardest, the busiest thread's time counts
  as a whole core.
- Threads that have just begun, being new or over ten times as busy as in the interval before, aren't
  counted beside an older one that's now asleep, if its time and the longest of theirs add up to no
  more than the interval, plus 10% and two ticks.
- Each busy thread needs a core. Outside a plan, that's only up to the cores of the nodes where the job
  may run now. Hardware threads don't count as cores, and other programs' use of them isn't considered.
- For the warning about cores, take the CPUs that any thread that did work was allowed when it was last
  seen running or using CPU time. On each node that the command gives the threads, they count as (those
  CPUs there × its cores ÷ all its CPUs) cores, rounded down. A plan warns of each node that's short in
  any reading, from all the workers' CPUs together. The warning never changes the advice, and a report
  without a command has none.

### Findings
- A machine with one node, or a job that did no work, gets no diagnosis, recommendation or plan.
- The report's memory, findings and estimates are those of one reading. The watch is cut into
  stretches, each of which ends when the memory has changed by over 10%. Each reading weighs its memory
  times its work times its busy threads, and the last reading of the weightiest stretch is used.
- Only the job's own memory under the default or local policy is judged, and only if that's at least
  10% of all it has. Cached files aren't judged. Bound, preferred and interleaved memory get a note.
  Only the growth of the judged memory counts as evidence of a startup thread.
- A thread wandered if 20% of its work was away from home while memory stayed there. A thread with
  under 10% of the busiest one's work doesn't count, nor does a move to a node with more than twice
  as much of the memory.
- Memory is piled on a node that has 75% of it, or has the most and is full, if the node's share of
  the work is 25 points smaller. That's put down to lack of room, and isn't a mistake, if the nodes
  with the work are full or closed to the job. It's put down to earlier wandering if hardly any work
  has its home there though every thread may run there, unless it was seen to grow under one thread.
  Otherwise it's put down to a startup thread.

### What moves, and what stays
- Cached files, and regions that the program gave a policy of their own, stay where they are. One
  that follows its threads, because it's local, or is bound to or prefers several nodes, also needs
  room where the job is sent. A cached file is known by its path.
- Shared memory and deleted files are the job's own, in the findings too, and move with it. So do pages
  that the job wrote in its private mapping of a file. Each of that mapping's nodes is taken to keep as
  many of the other pages as it could have.

### Room
- A node's room is its free memory, its cached files and what the job gives back by ending, less 2% of
  the node. Huge pages need room in the node's pool of their size. Nodes outside the job's cpuset get no
  memory, and what's placed has to fit the node's size as well as its room.
- Deleted files are taken out of the node's cached files, down to the other files that the job maps. In
  one process's findings, only its own deleted files are.
- One process gives back all its memory, and its room is taken from the reading where it was fullest.
  A plan's is taken from the last reading in which the whole job was fullest, with each cached file
  counted once.
- A lone worker's room is taken from the reading where it was fullest, and its sizes are its own. Each
  node and pool allows for the most that the other processes had there in any one reading from its
  first to its last, even before the TIME of `--from`. Memory that they already shared when the worker
  was fullest counts once, for as long as they and the worker keep it. Other shared memory counts in
  full for each process.

### Placements
- One that moves memory leaves room for every reading at once: the most that stayed on each node, plus
  the most that could move, for ordinary pages and for each size of huge page. It adds however far the
  recorded peak (VmHWM) is above the readings. None of that caution counts in the estimates. The figure
  in "That allows…" is shown if it's over 1% of the total.
- A node has no room for "Bound to one node" if the recorded peak is more than its whole room for
  ordinary pages, or than its size, unless the job may have memory on no other node. "One node,
  overflowing" is then compared. But if the node has too few cores as well, only that is said.
- A placement's cost is its distance, times its load if that's above 1. A change is recommended if
  it's over 5% better on average, and no more than 5% worse for either private or shared data.
  Pinning threads that wandered only has to be better on average.
- A process that was launched interleaved isn't told to stop, so long as it fits as it is, though the
  alternatives are still compared. If any of several workers was, the advice is to launch as before.
- A placement that needs a change to the code is compared, but is never the recommendation.

### A job of several processes
- A process's own report is that of a watch of it alone, which began at its first reading. `--process`
  takes the latest process with that pid, and also takes a file of one process.
- A worker did at least 10% of the busiest process's work, and more than none. With no worker, the
  report is PID's.
- Rows are in order of pid, with the memory, cores needed, work and mistakes of the worker's own
  report. "Wandered" is before or during the readings.
- Commands are listed by node, for ranks if every worker has a different one, and otherwise for pids.
  The sizes are each node's most in any reading.
- Workers with the same pid are numbered as they were seen, as in `101#2` and `101#3`, in rows, commands
  and the reason for no plan. Helpers, and processes that `--from` leaves out, aren't numbered. A
  command lists these after its plain pids, with commas, by pid and then in turn.

### Plans
- Workers are taken by most cores needed, then most memory needed, then lowest pid. Each is bound to a
  node where it fits: the one where it did 75% of its work, or else the one with most cores left in the
  tightest of its readings, then the lowest number. The first that fits nowhere is named, with no plan.
- It fits if, in every reading that has it, every node has the cores and the room for it, the helpers
  and the workers already placed. Nor is there a plan if helpers overfill a node in any other reading.
- In each of its readings, a worker needs all that its own "Bound to one node" would. So a cached file
  counts at the worker's most in any reading, but the total is never more than it would be with nothing
  shared. A helper has just what that reading shows.
- If a worker may have memory on another node, its recorded peak has to fit its node's whole room. If
  the watch missed over 1% of that peak, all of it has to fit beside the other processes' own memory
  and missed peaks. Their cached files don't count against it. Any other peak is only checked by
  itself, since adding them all would count a shared file once for each worker.

### With `report --from TIME`
- The first line gives the time of the first reading at or after TIME, even for a process that appears
  later. Damage in the earlier readings is still refused.
- Homes and the growth under one thread count from that reading, and the findings and the estimates use
  no earlier one. If it missed a thread or a process that an earlier reading had, their work counts
  from when they're next seen.
- Room, and which regions were seen interleaved, still come from the whole watch. There's no
  recommendation if none of the readings from TIME on has memory.
- If any of a process's readings are left out, its threads wandered "before this report begins", and
  "a report without --from may" tell more.
- A process that's in no reading from TIME on isn't counted among the workers or the helpers, and is
  unknown to `--process`. A plan leaves room for its memory as for a helper's, so it can still show in
  the sizes, or leave no plan.
- The title of the workers' table still names PID. If there's no worker and PID is in none of those
  readings, the report is that of the lowest pid that's in any of them.
