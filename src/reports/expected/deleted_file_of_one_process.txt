sim (pid 100): 3 readings over 2.0 s, with up to 2 busy threads

Nodes
  Node  CPUs     Holds  Job's memory       Over time  Job's work  Over time
  0     0-3   16.0 GiB       8.0 GiB  67%  ██               100%  ██
  1     4-7   16.0 GiB       4.0 GiB  33%  ▄▄                 0%  ··

Largest regions
  Address           Size   Page  Policy   Where               What
  7f0000000000   7.0 GiB  4 KiB  default  43% on 0, 57% on 1  anonymous
  7f1000000000   5.0 GiB  4 KiB  default  100% on 0           /tmp/grid (deleted)
  7ffd00000000  36.0 KiB  4 KiB  default  100% on 0           stack

Findings
  No placement mistake was recognized.

Placements
                         Threads on  Memory on  Private  Shared  Load
  As it runs now         0           0-1           13.7    13.7  0.33
  Bound to one node      1           1             10.0    10.0  0.50  <- recommended
  One node, overflowing  0           0-1           10.3    10.3  0.49
  Interleaved            0-1         0-1           15.5    15.5  0.25
  Threads fill own data  0-1         0-1           10.0    15.5  0.25  needs a change to the code

  Private is the mean distance to memory if each thread keeps to its own data, and Shared if
  all threads use all of it. Local memory is 10. A load above 1 asks more of one node's
  memory than its own cores could. These are estimates, so time the next run.

Next launch
  Keep the threads and their memory together on node 1:

    numactl --cpunodebind=1 --membind=1 COMMAND

  At its fullest, it would use:
    node 1  12.0 GiB  of  16.0 GiB
