# farside

Compares where a job's threads run with where its pages live on a multi-socket Linux server. It
recognizes memory that one startup thread claimed, threads that wandered away, and deliberate
interleaving. Then it compares other placements, and recommends one for the next launch.

## Running it

Build it with `stet build`, which writes tmp/main, and install that as `farside`.

    farside watch PID                                     # watch for 10 s, then report
    farside watch PID --for 5m --every 5s --save run.jsonl
    farside watch PID --tree                              # a script or mpirun, and all it starts
    farside report run.jsonl                              # the same report, on any machine
    farside report run.jsonl --process PID                # one process, as far as its findings
    farside report run.jsonl --from 2m                    # the rest of the run, after its startup
    farside report examples/startup.jsonl                 # made-up readings; there are three more

A watch also ends, with its report, when the job ends or you press Ctrl-C. Watching from launch
gives the best evidence. You need to own the process or be root, on Linux 4.0 or later with NUMA
support. The kernel walks the job's page tables for each reading, so use a longer `--every` for a
very large job. `--layout FOLDER` reads the nodes from a copy of /sys/devices/system.

The last command above prints, among other things:

    Nodes
      Node  CPUs     Holds  Job's memory       Over time  Job's work  Over time
      0     0-3   64.0 GiB      33.0 GiB  97%  ▄▆██████          53%  ▂▂▂█▇▇▇▇
      1     4-7   64.0 GiB       1.0 GiB   3%  ···▁▁▁▁▁          47%  ···█▇▇▇▇

    Findings
      MISTAKE: memory looks claimed by one startup thread

    Placements
                             Threads on  Memory on  Private  Shared  Load
      As it runs now         0-1         0-1           14.8    15.2  1.94
      Bound to one node      0           0             10.0    10.0  2.00  has 4 of the 8 cores needed
      Interleaved            0-1         0-1           15.5    15.5  1.00  <- recommended
      Threads fill own data  0-1         0-1           10.0    15.5  1.00  needs a change to the code

    Next launch
        numactl --cpunodebind=0-1 --interleave=0-1 COMMAND

The kernel doesn't say which thread uses which page, so each placement has two mean distances:
**Private** if each thread keeps to its own data, and **Shared** if all threads use all of it.
**Load** is the demand on the busiest node's memory, where 1 is what a node's own cores can make.
These are estimates from a simple model, and not timings. NOTES.md has the thresholds.

With `--tree`, the processes that did real work are the job's workers, and the rest are helpers. If
there are several workers, each gets a row, and a plan binds each to one node so that they all fit
together. For examples/ranks.jsonl, that's:

    Workers
      Pid  Rank  Name     Memory  Where      Cores  Work       Mistakes
      101     0  solver  3.0 GiB  100% on 0      2  100% on 0  none
      102     1  solver  3.0 GiB  100% on 0      2  100% on 0  none
      103     2  solver  3.0 GiB  100% on 0      2  100% on 1  startup thread
      104     3  solver  3.0 GiB  100% on 0      2  100% on 1  wandered

    Next launch
      Bind each worker to one node:

        ranks 0-1  numactl --cpunodebind=0 --membind=0 COMMAND
        ranks 2-3  numactl --cpunodebind=1 --membind=1 COMMAND

If two workers had the same pid at different times, the later one is called `101#2`.

If there's just one worker, the report is that worker's. Its command leaves room for what the other
processes had while it was alive, and unless the worker is PID, the report says whose command it is.

A rank comes from OMPI_COMM_WORLD_RANK, PMI_RANK or SLURM_PROCID. Nothing else in a process's
environment is saved or shown.

`--from TIME` reports on the readings at or after TIME, which is measured from the beginning of the
watch, even with `--process`. It's written as for `--for`, and may be `0s`. Work, busy threads and
the tables begin with the first of those readings, and a process that ended before it has no row or
command. The next launch goes through the startup again, so it still has room for the memory in the
earlier readings. For examples/startup.jsonl, `--from 4s` begins:

    From 4.0 s into the watch
    heat3d (pid 4100): 5 readings over 4.0 s, with up to 8 busy threads

The exit code is 0 for any report, and 2 for a wrong command line. It's 1 if something couldn't be
read or saved, `--process` names a process that isn't in the readings, or `--from` is after the last.

## Limits

- `report` needs a file that `watch --save` wrote. A bare copy of numa_maps has no threads.
- Room for the next launch is what other programs left when the job was fullest. They may have more
  by then.
- The readings can't say what was in a peak that the watch missed. A binding to one node needs room
  for all of it, but the sizes that are shown take it to have had the same files as the readings.
  "Launch it as before" isn't checked against the peak, even if the job was launched bound.
- Shared memory is taken to end with the job. A file in /dev/shm that outlives it, or that other
  processes hold, would stay put instead.
- A file that's marked "(deleted)" is taken to end with the job too, even a library that was replaced.
  The readings can't say whether it's on a disk or in a tmpfs, so its pages are always taken out of the
  node's cached files. For a tmpfs, that can show too little room. In a reading where a scratch file
  isn't marked, because it's deleted later or is on NFS, it's taken to stay where it is.
- A policy that the program sets for a whole thread can't be told from numactl's, though it would win
  over the recommended command. Either way, a job that's launched interleaved is taken to mean it.
- If any one thread interleaves, so does the whole process, as far as the report goes. That can hide a
  mistake in memory that other threads filled. A thread's policy is read from the process's lowest
  region, so it's missed if that has a policy of its own. To stay quick, a reading asks only as many
  threads as that region's size goes into 2 GiB, and at least one, from the most CPU time to the least.
  That's usually all of them. A file from an earlier release has only the main thread's policy.
- Interleaving that the program has since turned off is recognized only if the watch saw the policy,
  on a region that still starts at the same address. So watch from launch. Other memory that's later
  spread evenly at that address is taken for it.
- The readings can't say who limited the job's CPUs. If the command needs more cores on its nodes than
  the threads may use there now, the report ends with a warning. That matters under a scheduler or in
  a container, but not if the limit is your own taskset or pinning.
- The readings can't say when a thread ran between two of them. One that's asleep is taken to have
  handed over to those that have just begun, if there was time for that. So a brief overlap is missed.
  A startup thread still counts beside its workers if it began in the same interval, or if it wakes a
  waiting pool in the report's first interval. Threads that keep taking turns each count.
- A thread under 10% of a core is taken to be polling, except in the interval where its process worked
  hardest. So a burst that's under a tenth of `--every` may get too few cores.
- The thresholds in NOTES.md are judgment, and haven't been tuned on a real server.

With `--tree`:
- The readings can't say which pages are shared. A cached file is known by its path, and counts once
  on each node, at the most that any one process has there. That's too little if the processes map
  different parts of it. Each process needs all its other memory in full, but a region with `mapmax=N`
  gives back only an Nth as room. So a job with much shared memory may get no plan though it would fit.
- A process is missed if it comes and goes between two readings, or if its parent ends before it's
  first seen. Its work counts from its first reading, so one that's seen just once is a helper.
- A descendant that may not be read is left out with a warning, and counts as another program. If
  /proc hides other users' processes, it's left out without one, and so are its descendants.
- The stages of a job are taken to overlap only as they did in the readings. Helpers get no cores, and
  their memory is taken to stay where it was, though one that a worker starts inherits its binding.
- A lone worker's room allows for what the readings show of the other processes, and not for peaks of
  theirs that the watch missed. One that shares as much memory at two times is taken to have kept the
  same pages.
- Workers are placed in turn and never moved, so there may be no plan where another order has one.
- A plan needs a core for every busy thread. So there may be none if a worker keeps both hardware
  threads of each of its node's cores busy, though its row shows just the cores that it has now.
- Workers' recorded peaks are added up only if the watch missed them. NOTES.md has the rule.

With `--from`:
- Cores are only found for the threads that were busy from then on, so the startup may be short of them.
- A thread that no reading up to the report's first caught is taken to have started after it.

## What's proved, and what isn't

REVIEWS.md lists the known bugs, which are in parts that aren't proved.

Proved of the readings and the findings:
- In every reading, the bytes on each node are the sum of each region's pages there times that
  region's own page size. Reading those numbers from the kernel's text is only tested, and so are
  the sizes as they're printed.
- With `--from`, a process's readings before TIME are counted as having no work. Working out which
  readings those are, and keeping their work out of the later ones, are only tested.
- No interleaved region is among those blamed for a mistake, and a job whose own memory is all
  interleaved is never found to have made one. Recognizing a policy by its name is only tested.
- Remembering that a region was interleaved changes nothing but its policy, from default or local to
  an interleaved one. Which regions that happens to is only tested, against a plain model.
- A watch creates at most one file, and none without `--save`. If it succeeds, it has added to that
  file once for each reading that it reports on. What it wrote there is only tested.

Proved of the recommendation for one process. In a tree with one worker, "the job" here is just that
worker, and leaving room for the other processes is only tested. "Any reading" means any in the whole
watch, even with `--from`.
- Every placement counts at least as much memory as any one reading had. One that moves memory also
  counts at least the kernel's record of the job's peak, and its total is exactly the fullest reading,
  plus the missed peak, plus the figure in "That allows…". Printing those figures is only tested.
- A placement that moves memory allows for every reading. On each node it counts at least what any
  reading had there in cached files, and in regions with policies of their own. At least as much as
  any reading could move goes to the nodes that it names, which have memory and are in the fullest
  reading's cpuset. Interleaved shares are equal, to within a byte and one huge page of each size.
  Recognizing cached and deleted files, the launch's policy and the policies that follow threads is
  only tested.
- A recommended command ends with the option for those nodes: `--interleave` with all of them,
  `--membind` if it fills just one, or `--preferred` with the first of several. Writing a set of
  nodes as "0-2,5", and putting the command and the table of sizes in the report, are only tested.
- No command binds a job to one node that's smaller than the kernel's record of its peak, if the
  fullest reading's cpuset has another node with memory. That the peak also fits beside other
  programs is only tested.
- Filling nodes in turn gives none any memory until those before it are full, and only the last can
  get more than its room. Working out the room and the order is only tested.
- On a machine with several nodes, a job always gets a recommendation if it's seen working, has memory,
  and its fullest reading fits the nodes. That may just be to launch it as before.

Proved of a plan for several workers:
- It binds every worker once, to a node that has memory and is in the cpuset of the worker's fullest
  reading. Telling workers from helpers, and printing the commands, are only tested.
- Unless the worker may use no other node, its recorded peak, taken alone, fits that node's size and
  room. Helpers' peaks aren't checked, and `--from` treats a process that it leaves out as a helper.

Checked by the compiler: the program uses no network, runs nothing, and can write only the new file
that `--save` names. `report` writes no file.

Checked on every run:
- A recommendation for one process never puts more of its memory on a node than the node holds. It's
  proved that nothing is recommended without passing this check, and that the sizes it checks are those
  described above.
- In any one reading, the workers that a plan binds to a node have no more busy threads than it has
  cores. The ordinary memory that they could bring, with their missed peaks, is within its room, and
  no size in the plan is more than its node holds. It's proved that every plan has passed this check.
  With `--from`, the threads are those that were busy from then on. That the plan's sizes leave nothing
  out, and which workers are in each reading, are only tested.

Only tested:
- That a recommendation also fits beside other programs and in the pools of huge pages, and that its
  sizes are no larger than NOTES.md says. The tests carry out the printed command on a model of
  numactl, for each reading of hundreds of made-up jobs.
- That it's the best of those compared, which nodes it gives the threads, and when it comes with a
  warning about cores.
- Which reading shows the job at work, how many threads are busy, which mistake is recognized, the
  estimates, and the wording of the report.
- That no thread is named as having touched a page. A finding holds either regions or threads, and
  never both, and renaming the threads changes only the lines that say where they ran.
- That saved readings give the same report as the watch.
- That changing the work before `--from` changes nothing in a process's report, that `--from 0s` only
  adds a line, and which processes are left out.
- How much room a whole job has, and that a plan also leaves enough for helpers, cached files, regions
  with their own policies and huge pages. So is which node each worker gets, and that there's a plan
  whenever the rules give one. The tests compare hundreds of made-up jobs with a plain model, and carry
  out the printed commands on each reading.
- That a lone worker's binding, or a plan, leaves room for the job's other processes and its deleted
  files. The tests carry out the commands on thousands of made-up jobs whose real pages are known.
- That any thread's interleaving is found, and that looking for it is quick.
- Which processes are in a tree, and that only a rank is kept from an environment. Its bytes go to one
  function, which returns a number. Being denied a process has only been tried on a simulated disk.

Neither proved nor tested: that the kernel does what the model does. It may put an odd huge page on
another node than the report shows, or overflow to another node that's as near. Pinning threads sets
no policy for memory, so its sizes are those that were seen, and the next run's may differ.

The tests read real processes on a one-node machine, with a made-up second node. Memory on several
nodes has only been tried with made-up readings, and the numactl commands haven't been run. Ten
readings of 64 nodes, 4,096 threads and 65,530 regions take about 1 s and 150 MB to report on.
Ten of 4,096 ranks take about 5 s and 430 MB, and an hour of 8 ranks about 1 s and 30 MB.
