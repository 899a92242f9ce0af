sim (pid 100): 3 readings over 2.0 s, with up to 8 busy threads

Nodes
  Node  CPUs     Holds  Job's memory       Over time  Job's work  Over time
  0     0-3   16.0 GiB       5.0 GiB  50%  ██                50%  ██
  1     4-7   16.0 GiB       5.0 GiB  50%  ██                50%  ██

Largest regions
  Address           Size   Page  Policy   Where               What
  7f0000000000  10.0 GiB  4 KiB  default  50% on 0, 50% on 1  anonymous
  7ffd00000000  36.0 KiB  4 KiB  default  100% on 0           stack

Findings
  MISTAKE: 4 threads wandered away
    50% of the job's work was done by threads that had left the node where they were first
    seen, while memory stayed there.
      thread 100 (sim) left node 0, and did 100% of its work on node 1
      thread 101 (sim) left node 0, and did 100% of its work on node 1
      thread 104 (sim) left node 1, and did 100% of its work on node 0
      thread 105 (sim) left node 1, and did 100% of its work on node 0

Placements
                         Threads on  Memory on  Private  Shared  Load
  As it runs now         0-1         0-1           15.5    15.5  1.00
  Bound to one node      0           0             10.0    10.0  2.00  has 4 of the 8 cores needed
  Threads pinned         0-1         0-1           10.0    15.5  1.00  <- recommended
  Interleaved            0-1         0-1           15.5    15.5  1.00
  Threads fill own data  0-1         0-1           10.0    15.5  1.00  needs a change to the code

  Private is the mean distance to memory if each thread keeps to its own data, and Shared if
  all threads use all of it. Local memory is 10. A load above 1 asks more of one node's
  memory than its own cores could. These are estimates, so time the next run.

Next launch
  Pin the threads, so that they stay with their memory. For an OpenMP program, that's:

    OMP_PROC_BIND=spread OMP_PLACES=cores numactl --cpunodebind=0-1 COMMAND

  At its fullest, it would use:
    node 0  5.0 GiB  of  16.0 GiB
    node 1  5.0 GiB  of  16.0 GiB
