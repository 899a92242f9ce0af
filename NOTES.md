# Notes

## Open questions
- Does rule 8 cover "Launch it as before", for a job that's already launched with `--membind`? Here it
  doesn't: the job got through its peak under that binding, and only "Bound to one node" is checked.
  If other programs have since taken the room, that row says so, but "as before" may still be chosen.

## Rules that must always hold
1. Every size that I'm shown counts each region's pages at that region's own page size.
2. I'm never told to put more memory on a node than it holds.
3. A placement never fits by leaving some of my job's memory out.
4. Memory that I interleaved on purpose is never called a mistake. Nor is memory that the watch saw
   interleaved, and that's still evenly spread.
5. I'm never told which thread touched a page, because nothing in the readings says so.
6. Saved readings give the same report as the watch that saved them.
7. Watching changes nothing: not the job, and not a file that was already there.
8. I'm never told to bind to one node a job whose recorded peak wouldn't fit there, if it may use
   another.

## Other rules
Watching:
- A job is one process. Each rank of an MPI job is watched, and given advice, by itself.
- Work is CPU time used during the watch, counted on the node where the thread is next seen. The time
  of threads that came and went unseen is shared among the next new threads that are seen.
- A job has at least as many busy threads as its CPU time between two readings would take.
- A thread's home is the node where it's first seen working. If its affinity later bars that node,
  it was moved on purpose, and has a new home.
- Saved readings are a file that this tool wrote while it watched a process.
- `--save` refuses a file that exists. A last line that was cut short is left out, with a warning,
  and any other damage is refused.
- A default or local region may be at an address where an earlier reading had an interleaved one, with
  or without pages. If each node of the latest such policy has at least 90% of an equal share of its
  pages, it counts in every way as a region that the program gave that policy. Weights are ignored.
- A region with pages but no page size is refused, and never guessed at.
- A machine with one node, or a job that did no work, gets no diagnosis and no recommendation.

The report's memory, findings and estimates are those of one reading, which shows the job at work:
- The watch is cut into stretches, each of which ends when the memory has changed by over 10%. Each
  reading weighs its memory times its work times its busy threads. The last reading of the weightiest
  stretch is used, so a buffer that one thread has briefly at the start or the end isn't judged.

Findings:
- Only the job's own memory under the default or local policy is judged, and only if that's at least
  10% of all it has. Cached files aren't judged. Bound, preferred and interleaved memory get a note.
  Only the growth of the judged memory counts as evidence of a startup thread.
- A thread wandered if 20% of its work was away from home while memory stayed there. A thread with
  under 10% of the busiest one's work doesn't count, nor does a move to a node with more than twice
  as much of the memory.
- Memory is piled on a node that has 75% of it, or has the most and is full, if the node's share of
  the work is 25 points smaller. That's put down to lack of room, and isn't a mistake, if the nodes
  with the work are full or closed to the job. It's put down to earlier wandering if hardly any work
  has its home there though every thread may run there, unless it was seen to grow under one thread.
  Otherwise it's put down to a startup thread.

Placements:
- Those that move memory leave room for every reading at once: the most that stayed on each node,
  plus the most that could move, for ordinary pages and for each size of huge page. They add however
  far the kernel's record of the job's peak (VmHWM) is above the readings. None of that caution
  counts in the estimates. The total is exactly the fullest reading, plus that missed peak, plus the
  figure in "That allows…", which is shown if it's over 1% of the total.
- One that moves memory has to fit both the node's size and its room, which is what other programs
  left when the job was fullest.
- A node has no room for "Bound to one node" if the recorded peak is more than its whole room for
  ordinary pages, or than its size, unless the job may have memory on no other node. "One node,
  overflowing" is then compared. But if the node has too few cores as well, only that is said.
- A node's room is its free memory, its cached files and this job's memory, less 2% of the node. Huge
  pages need room in the node's pool of their size. Nodes outside the job's cpuset get no memory.
- Shared memory is taken to end with the job: it's room for the next launch, and moves with it.
- Cached files, and regions that the program gave a policy of their own, stay where they are. One
  that follows its threads, because it's local, or is bound to or prefers several nodes, also needs
  room where the job is sent.
- Pages that the job wrote in its private mapping of a file move with it. Each of the mapping's nodes
  is taken to keep as many of the other pages as it could have.
- Each busy thread needs a core, up to the cores of the nodes where the job may run now. Hardware
  threads don't count as cores, and other programs' use of the cores isn't considered.
- A narrower limit on the job's CPUs doesn't change the recommendation, but may add a warning. Take the
  CPUs that any thread that did work was allowed when it was last seen at work, which is running or
  having used CPU time. On each node that the command gives the threads, they count as (those CPUs
  there × its cores ÷ all its CPUs) cores, rounded down. If the total is less than the cores needed,
  the report ends by saying so. A report without a command never does.
- A placement's cost is its distance, times its load if that's above 1. A change is recommended if
  it's over 5% better on average, and no more than 5% worse for either private or shared data.
  Pinning threads that wandered only has to be better on average.
- A job that was launched interleaved isn't told to stop, so long as it fits as it is. The
  alternatives are still compared, so that its owner can decide.
- A placement that needs a change to the code is compared, but is never the recommendation.
