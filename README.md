# farside

A large Linux server divides its memory into **nodes**, each of which is close to some of its
processors. A simulation runs more slowly when its threads work on one node and its memory is on
another. farside watches a running job, and compares where its threads run with where its memory is.
It recognizes memory that one startup thread claimed, threads that wandered away, and memory that was
spread out on purpose. Then it recommends a `numactl` command for the next launch.

## Try it

Build the program, and report on the made-up job that comes with it:

    stet build
    tmp/main report examples/startup.jsonl

The report includes these lines:

    Nodes
      Node  CPUs     Holds  Job's memory       Over time  Job's work  Over time
      0     0-3   64.0 GiB      33.0 GiB  97%  ▄▆██████          53%  ▂▂▂█▇▇▇▇
      1     4-7   64.0 GiB       1.0 GiB   3%  ···▁▁▁▁▁          47%  ···█▇▇▇▇

    Findings
      MISTAKE: memory looks claimed by one startup thread

    Next launch
      Interleave the memory over the nodes that run the threads, to share the load:

        numactl --cpunodebind=0-1 --interleave=0-1 COMMAND

Node 0 has nearly all the memory, though node 1 does half of the work. The remedy is to launch the job
with that line, with its own command in place of COMMAND. There are three more jobs in examples/.

## Terms

- A **job** is the process that you watch, whose id is PID. With `--tree`, it's that process and all
  its descendants.
- A **reading** is one look at the job's memory and threads, and a **watch** is a series of readings.
- **Work** is the CPU time that's used during the watch. A thread is **busy** if it does enough of it
  to need a core.
- A **region** is one range of a process's memory. Its **policy** tells the kernel which node gets
  each new page. By default, that's the node of the thread that touches the page first.
- A **placement** is a choice of nodes for a job's threads and memory. **Interleaving**
  (`--interleave`) spreads the pages over several nodes in turn. **Binding** (`--membind`) keeps them
  on one node, and a job that outgrows that node is killed. `--preferred` fills one node, and then
  overflows to others.
- A **cached file** is one that the kernel keeps in memory. It stays on its node between launches.
- **Huge pages** are large pages from a **pool** that was reserved for them on each node.
- A node's **room** is the memory that the next launch could have there, beside other programs.
- A job's **cpuset** is the nodes that it's allowed to use. Its **recorded peak** is the most memory
  that the kernel has seen it use, even between readings.
- In a job of several processes, the **workers** are those that did real work, and the rest are
  **helpers**. A **plan** binds each worker to one node. A **rank** is a worker's number in an MPI or
  Slurm job.

## Watch your own job

Copy tmp/main to a folder on your PATH, as `farside`. Then give it the id of a running process:

    farside watch PID                                     # watch for 10 s, then report
    farside watch PID --for 5m --every 5s --save run.jsonl
    farside watch PID --tree                              # a script or mpirun, and all it starts
    farside report run.jsonl                              # the same report, on any machine
    farside report run.jsonl --process PID                # one process, as far as its findings
    farside report run.jsonl --from 2m                    # the rest of the run, after its startup

You need to own the process or be root, on Linux 4.0 or later with NUMA support. Watching from launch
gives the best evidence. A watch also ends, with its report, when the job ends or you press Ctrl-C.
The kernel walks the job's page tables for each reading, so use a longer `--every` for a very large
job. `--layout FOLDER` reads the nodes from a copy of /sys/devices/system.

`--save` refuses a file that exists. `report` needs a file that `--save` wrote, since a bare copy of
numa_maps has no threads. It leaves out a last line that was cut short, with a warning, and refuses
any other damage.

The exit code is 0 for any report, and 2 for a wrong command line. It's 1 if something couldn't be
read or saved, `--process` names a process that isn't in the readings, or `--from` is after the last.

## Limits that can get a job killed

Read these before you follow a command that has `--membind`.

- **A helper inherits its worker's binding,** if the worker starts it. But farside counts a helper on
  the nodes where it was, even if the worker is PID. Say that each node has 16 GiB. PID has 10 GiB on
  node 0, and its idle child has 8 GiB on node 1. PID is told `--membind=0`, though together they'd
  need 18 GiB of that node's 16.
- **A job that's still growing when the watch ends may be told `--membind`,** with no warning. The
  sizes allow only for what it has had so far, so watch until it has all its memory.
- **Other programs may have more memory by the next launch.** Room is what they left when the job was
  fullest.
- **The readings can't say what was in a peak that the watch missed.** A binding needs room for all of
  it, but the sizes that are shown take it to have had the same files as the readings. "Launch it as
  before" isn't checked against the peak, even if the job was launched bound.
- **Not every process's recorded peak is allowed for.** A helper's is ignored, and workers' peaks are
  added up only if the watch missed them. With `--from`, a process that has ended by then counts as a
  helper, so the recorded peak of an earlier stage, such as a mesher, is dropped.
- **Shared memory is taken to end with the job.** A file in /dev/shm that outlives it, or that other
  processes hold, would stay put instead.
- **A scratch file is taken to stay where it is** in any reading where it isn't marked "(deleted)",
  because it's deleted later or is on NFS. The next launch would make it again under its binding.
- **A cached file that several processes map counts once** on each node, at the most that any one of
  them has there. That's too little if they map different parts of it.
- **The stages of a job are taken to overlap only as they did in the readings.** A process is missed
  altogether if it comes and goes between two readings, or if its parent ends before it's first seen.

## Reading a report

The report shows the job's nodes, its largest regions and any mistakes. Then it compares placements:

    Placements
                             Threads on  Memory on  Private  Shared  Load
      As it runs now         0-1         0-1           14.8    15.2  1.94
      Bound to one node      0           0             10.0    10.0  2.00  has 4 of the 8 cores needed
      Interleaved            0-1         0-1           15.5    15.5  1.00  <- recommended
      Threads fill own data  0-1         0-1           10.0    15.5  1.00  needs a change to the code

A distance is the firmware's cost of reaching a node's memory, which is 10 from that node itself. The
kernel doesn't say which thread uses which page, so each placement has two mean distances. **Private**
applies if each thread keeps to its own data, and **Shared** if all threads use all of it. **Load** is
the demand on the busiest node's memory, where 1 is what a node's own cores can make. These are
estimates from a simple model, and not timings. NOTES.md has the thresholds.

### A job of several processes

If a watch with `--tree` finds several workers, each gets a row, and the plan binds them so that they
all fit together. `tmp/main report examples/ranks.jsonl` includes these lines:

    Workers
      Pid  Rank  Name     Memory  Where      Cores  Work       Mistakes
      101     0  solver  3.0 GiB  100% on 0      2  100% on 0  none
      102     1  solver  3.0 GiB  100% on 0      2  100% on 0  none
      103     2  solver  3.0 GiB  100% on 0      2  100% on 1  startup thread
      104     3  solver  3.0 GiB  100% on 0      2  100% on 1  wandered

    Next launch
      Bind each worker to one node:

        ranks 0-1  numactl --cpunodebind=0 --membind=0 COMMAND
        ranks 2-3  numactl --cpunodebind=1 --membind=1 COMMAND

A rank comes from OMPI_COMM_WORLD_RANK, PMI_RANK or SLURM_PROCID. Nothing else in a process's
environment is saved or shown. If two workers had the same pid at different times, the later one is
called `101#2`.

If there's just one worker, the report is that worker's. Its command leaves room for what the other
processes had while it was alive, and unless the worker is PID, the report says whose command it is.

### Leaving out the startup

`--from TIME` reports on the readings at or after TIME, which is measured from the beginning of the
watch, even with `--process`. It's written as for `--for`, and may be `0s`. Work, busy threads and
the tables begin with the first of those readings, and a process that ended before it has no row or
command. The next launch goes through the startup again, so it still has room for the memory in the
earlier readings. `tmp/main report examples/startup.jsonl --from 4s` begins:

    From 4.0 s into the watch
    heat3d (pid 4100): 5 readings over 4.0 s, with up to 8 busy threads

## Other limits

### Watching
- Ctrl-C takes no last reading, so a watch that's stopped within its first interval shows no work. The
  job's end is noticed only at the next reading.
- Without `--tree`, the report has the name that the process had when the watch began, even if it has
  since called exec to run another program.
- `--tree` needs a process's id. With a thread's id, it misses the descendants, and doesn't say so.
- A descendant that may not be read is left out with a warning, and counts as another program. If
  /proc hides other users' processes, it's left out without one, and so are its descendants.

### Findings
- Threads and memory that move together can get a MISTAKE, though they were never apart. A mistake
  that the kernel mends late in the watch gets none, though the next launch would make it again.
- A policy that the program sets for a whole thread can't be told from numactl's, though it would win
  over the recommended command. Either way, a job that's launched interleaved is taken to mean it.
- If any one thread interleaves, so does the whole process, as far as the report goes. That can hide a
  mistake in memory that other threads filled. A thread's policy is read from the process's lowest
  region, so it's missed if that has a policy of its own. To stay quick, a reading asks only as many
  threads as that region's size goes into 2 GiB, and at least one, from the most CPU time to the least.
  That's usually all of them. A file from an earlier release has only the main thread's policy.
- Interleaving that the program has since turned off is recognized only if the watch saw the policy,
  on a region that still starts at the same address. So watch from launch. Other memory that's later
  spread evenly at that address is taken for it.
- The thresholds in NOTES.md are judgment, and haven't been tuned on a real server.

### Estimates and room
- A region with a policy of its own such as `local` or `bind:0-1` follows its threads, but the
  estimates leave it behind. So the worse of two commands may be recommended.
- The estimates credit `--preferred` with room that cached files hold. The kernel would sooner use
  another node than drop those, so such a launch may change nothing.
- A file that's marked "(deleted)" is taken to end with the job, even a library that was replaced. The
  readings can't say whether it's on a disk or in a tmpfs, so its pages are always taken out of the
  node's cached files. For a tmpfs, that can show too little room.

### Cores
- The readings can't say who limited the job's CPUs. If the command needs more cores on its nodes than
  the threads may use there now, the report ends with a warning. That matters under a scheduler or in
  a container, but not if the limit is your own taskset or pinning.
- The readings can't say when a thread ran between two of them. One that's asleep is taken to have
  handed over to those that have just begun, if there was time for that. So a brief overlap is missed.
  A startup thread still counts beside its workers if it began in the same interval, or if it wakes
  waiting threads in the report's first interval. Threads that keep taking turns each count.
- A thread under 10% of a core is taken to be polling, except in the interval where its process worked
  hardest. So a burst that's under a tenth of `--every` may get too few cores.

### With `--tree`
- A quiet rank, which did under 10% of the busiest process's work, is a helper. It gets no row, no
  command and no cores. A process's work counts from its first reading, so one that's seen just once
  is a helper too.
- The readings can't say which pages are shared. Apart from cached files, each process needs all its
  memory in full, but a region that N processes map gives back only an Nth as room. So a job with much
  shared memory may get no plan though it would fit.
- In a lone worker's room, a process that shares as much memory at two times is taken to have kept the
  same pages.
- Workers are placed in turn and never moved, so there may be no plan where another order has one.
- A plan needs a core for every busy thread. So there may be none if a worker keeps both hardware
  threads of each of its node's cores busy, though its row shows just the cores that it has now.

### With `--from`
- Cores are only found for the threads that were busy from then on, so the startup may be short of them.
- Earlier work does count if a thread other than the main one later calls exec.
- A thread that no reading up to the report's first caught is taken to have started after it.

## What's proved, and what's only tested

What's proved holds for every input, and `stet prove` checks it. What's tested has been tried on many
inputs, by `stet test --scripts`. The proofs are about the readings, so they don't lift any limit above.

### Proved of the readings and the findings
- In every reading, the bytes on each node are the sum of each region's pages there times that
  region's own page size. Reading those numbers from the kernel's text is only tested, and so are
  the sizes as they're printed.
- With `--from`, a process's readings before TIME are counted as having no work. Working out which
  readings those are, and keeping their work out of the later ones, are only tested.
- No interleaved region is among those blamed for a mistake, and a job whose own memory is all
  interleaved is never found to have made one. Recognizing a policy by its name is only tested.
- Remembering that a region was interleaved changes nothing but its policy, from default or local to
  an interleaved one. Which regions that happens to is only tested, against a plain model.
- A watch creates at most one file, and none without `--save`. If it succeeds, it has added to that
  file once for each reading that it reports on. What it wrote there is only tested.

### Proved of the recommendation for one process
In a tree with one worker, "the job" here is just that worker, and leaving room for the other processes
is only tested. "Any reading" means any in the whole watch, even with `--from`.
- Every placement counts at least as much memory as any one reading had. One that moves memory also
  counts at least the kernel's record of the job's peak, and its total is exactly the fullest reading,
  plus the missed peak, plus the figure in "That allows…". Printing those figures is only tested.
- A placement that moves memory allows for every reading. On each node it counts at least what any
  reading had there in cached files, and in regions with policies of their own. At least as much as
  any reading could move goes to the nodes that it names, which have memory and are in the fullest
  reading's cpuset. Interleaved shares are equal, to within a byte and one huge page of each size.
  Recognizing cached and deleted files, the launch's policy and the policies that follow threads is
  only tested.
- A recommended command ends with the option for those nodes: `--interleave` with all of them,
  `--membind` if it fills just one, or `--preferred` with the first of several. Writing a set of
  nodes as "0-2,5", and putting the command and the table of sizes in the report, are only tested.
- No command binds a job to one node that's smaller than the kernel's record of its peak, if the
  fullest reading's cpuset has another node with memory. That the peak also fits beside other
  programs is only tested.
- Filling nodes in turn gives none any memory until those before it are full, and only the last can
  get more than its room. Working out the room and the order is only tested.
- On a machine with several nodes, a job always gets a recommendation if it's seen working, has memory,
  and its fullest reading fits the nodes. That may just be to launch it as before.

### Proved of a plan for several workers
- It binds every worker once, to a node that has memory and is in the cpuset of the worker's fullest
  reading. Telling workers from helpers, and printing the commands, are only tested.
- Unless the worker may use no other node, its recorded peak, taken alone, fits that node's size and
  room. Helpers' peaks aren't checked, and `--from` treats a process that it leaves out as a helper.

### Checked by the compiler
The program uses no network, runs nothing, and can write only the new file that `--save` names.
`report` writes no file.

### Checked on every run
- A recommendation for one process never puts more of its memory on a node than the node holds. It's
  proved that nothing is recommended without passing this check, and that the sizes it checks are those
  described above.
- In any one reading, the workers that a plan binds to a node have no more busy threads than it has
  cores. The ordinary memory that they could bring, with their missed peaks, is within its room, and
  no size in the plan is more than its node holds. It's proved that every plan has passed this check.
  With `--from`, the threads are those that were busy from then on. That the plan's sizes leave nothing
  out, and which workers are in each reading, are only tested.

### Only tested
- A recommendation also fits beside other programs and in the pools of huge pages, and its sizes are
  no larger than NOTES.md says. The tests carry out the printed command on a model of numactl, for
  each reading of hundreds of made-up jobs.
- It's the best of those compared, gives the threads the right nodes, and warns if they'd be short of
  cores.
- The report picks the reading that shows the job at work, counts the busy threads and recognizes each
  mistake. Its estimates and its wording are only tested too.
- No thread is named as having touched a page. A finding holds either regions or threads, and never
  both, and renaming the threads changes only the lines that say where they ran.
- Saved readings give the same report as the watch.
- Changing the work before `--from` changes nothing in a process's report, apart from the limit about
  exec. `--from 0s` only adds a line, and the right processes are left out.
- A plan has the room that NOTES.md gives the whole job, and leaves enough for helpers, cached files,
  regions with their own policies and huge pages. Each worker gets the node that the rules give it, and
  there's a plan whenever they give one. The tests compare hundreds of made-up jobs with a plain model,
  and carry out the printed commands on each reading.
- A lone worker's binding, or a plan, leaves room for the job's other processes where they were, and
  for its deleted files. The tests carry out the commands on thousands of made-up jobs whose real pages
  are known.
- Any thread's interleaving is found, and looking for it is quick.
- A tree has the right processes, and only a rank is kept from an environment. Its bytes go to one
  function, which returns a number. Being denied a process has only been tried on a simulated disk.

### Neither proved nor tested
Nothing checks that the kernel does what the model does. It may put an odd huge page on another node
than the report shows, or overflow to another node that's as near. Pinning threads sets no policy for
memory, so its sizes are those that were seen, and the next run's may differ.

The tests read real processes on a one-node machine, with a made-up second node. Memory on several
nodes has only been tried with made-up readings, and the numactl commands haven't been run.

## Speed

Ten readings of 64 nodes, 4,096 threads and 65,530 regions take under 1 s and about 150 MB to report
on. Ten readings of 4,096 ranks take about 2 s and 430 MB, and an hour of 8 ranks under 1 s and 30 MB.
