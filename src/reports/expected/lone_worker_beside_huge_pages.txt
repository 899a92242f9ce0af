solver (pid 100): 4 readings over 3.0 s, with up to 2 busy threads

Nodes
  Node  CPUs     Holds  Job's memory       Over time  Job's work  Over time
  0     0-3   16.0 GiB       2.0 GiB  25%  ▃▃▃               50%  ███
  1     4-7   16.0 GiB       6.0 GiB  75%  ███               50%  ███

Largest regions
  Address           Size   Page  Policy   Where               What
  7f0000000000   6.0 GiB  4 KiB  default  17% on 0, 83% on 1  anonymous
  7f1000000000   2.0 GiB  2 MiB  default  50% on 0, 50% on 1  /anon_hugepage (deleted)
  7ffd00000000  36.0 KiB  4 KiB  default  100% on 0           stack

Findings
  No placement mistake was recognized.

Placements
                         Threads on  Memory on  Private  Shared  Load
  As it runs now         0-1         0-1           12.7    15.5  0.37
  Bound to one node      0           0             10.0    10.0  0.50  <- recommended
  One node, overflowing  1           0-1           11.4    11.4  0.44
  Interleaved            0-1         0-1           15.5    15.5  0.25
  Threads fill own data  0-1         0-1           10.0    15.5  0.25  needs a change to the code

  Private is the mean distance to memory if each thread keeps to its own data, and Shared if
  all threads use all of it. Local memory is 10. A load above 1 asks more of one node's
  memory than its own cores could. These are estimates, so time the next run.

Next launch
  Keep the threads and their memory together on node 0:

    numactl --cpunodebind=0 --membind=0 COMMAND

  At its fullest, it would use:
    node 0  8.0 GiB  of  16.0 GiB
