sim (pid 100): 3 readings over 2.0 s, with up to 4 busy threads

Nodes
  Node  CPUs     Holds  Job's memory        Over time  Job's work  Over time
  3     0-3   16.0 GiB       6.0 GiB  100%  ██                25%  ▃▃
  8     4-7   16.0 GiB           0 B    0%  ··                75%  ██

Largest regions
  Address           Size   Page  Policy   Where      What
  7f0000000000   6.0 GiB  4 KiB  default  100% on 3  anonymous
  7ffd00000000  36.0 KiB  4 KiB  default  100% on 3  stack

Findings
  No placement mistake was recognized.

  Note: memory seems to have had no room near the work
    Node 3 has 6.0 GiB, or 100% of the memory that goes wherever it's first touched, and did
    25% of the work. Largest there: 7f0000000000 (6.0 GiB). The nodes that did the work are
    full or closed to this job, or node 3 has no CPUs, so this isn't counted against the
    job.

Placements
                     Threads on  Memory on  Private  Shared  Load
  As it runs now     3,8         3             18.3    18.3  1.00
  Bound to one node  3           3             10.0    10.0  1.00  <- recommended

  Private is the mean distance to memory if each thread keeps to its own data, and Shared if
  all threads use all of it. Local memory is 10. A load above 1 asks more of one node's
  memory than its own cores could. These are estimates, so time the next run.

Next launch
  Keep the threads and their memory together on node 3:

    numactl --cpunodebind=3 --membind=3 COMMAND

  At its fullest, it would use:
    node 3  6.0 GiB  of  16.0 GiB
