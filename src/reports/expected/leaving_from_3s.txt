From 3.0 s into the watch
sim (pid 100): 4 readings over 3.0 s, with up to 4 busy threads

Nodes
  Node  CPUs     Holds  Job's memory        Over time  Job's work  Over time
  0     0-3   16.0 GiB       8.0 GiB  100%  ███                0%  ···
  1     4-7   16.0 GiB           0 B    0%  ···              100%  ███

Largest regions
  Address           Size   Page  Policy   Where      What
  7f0000000000   8.0 GiB  4 KiB  default  100% on 0  anonymous
  7ffd00000000  36.0 KiB  4 KiB  default  100% on 0  stack

Findings
  MISTAKE: threads seem to have wandered away before this report begins
    Node 0 has 8.0 GiB, or 100% of the memory that goes wherever it's first touched, and did
    0% of the work. Largest there: 7f0000000000 (8.0 GiB). The threads may run on node 0, so
    they may have started there and been moved. A startup thread would leave the same
    pattern, and a report without --from may tell the two apart.

Placements
                         Threads on  Memory on  Private  Shared  Load
  As it runs now         1           0             21.0    21.0  1.00
  Bound to one node      0           0             10.0    10.0  1.00  <- recommended
  Interleaved            0-1         0-1           15.5    15.5  0.50
  Threads fill own data  0-1         0-1           10.0    15.5  0.50  needs a change to the code

  Private is the mean distance to memory if each thread keeps to its own data, and Shared if
  all threads use all of it. Local memory is 10. A load above 1 asks more of one node's
  memory than its own cores could. These are estimates, so time the next run.

Next launch
  Keep the threads and their memory together on node 0:

    numactl --cpunodebind=0 --membind=0 COMMAND

  At its fullest, it would use:
    node 0  8.0 GiB  of  16.0 GiB
