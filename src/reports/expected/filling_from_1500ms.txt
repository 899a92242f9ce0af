From 2.0 s into the watch
sim (pid 100): 3 readings over 2.0 s, with up to 8 busy threads

Nodes
  Node  CPUs     Holds  Job's memory        Over time  Job's work  Over time
  0     0-3   16.0 GiB      10.0 GiB  100%  ██                50%  ██
  1     4-7   16.0 GiB           0 B    0%  ··                50%  ██

Largest regions
  Address           Size   Page  Policy   Where      What
  7f0000000000  10.0 GiB  4 KiB  default  100% on 0  anonymous
  7ffd00000000  36.0 KiB  4 KiB  default  100% on 0  stack

Findings
  MISTAKE: memory looks claimed by one startup thread
    Node 0 has 10.0 GiB, or 100% of the memory that goes wherever it's first touched, and
    did 50% of the work. Largest there: 7f0000000000 (10.0 GiB). That's the pattern when one
    thread fills the data before the workers start. It's an inference: the kernel doesn't
    say which thread touched a page.

Placements
                         Threads on  Memory on  Private  Shared  Load
  As it runs now         0-1         0             15.5    15.5  2.00
  Bound to one node      0           0             10.0    10.0  2.00  has 4 of the 8 cores needed
  Interleaved            0-1         0-1           15.5    15.5  1.00  <- recommended
  Threads fill own data  0-1         0-1           10.0    15.5  1.00  needs a change to the code

  Private is the mean distance to memory if each thread keeps to its own data, and Shared if
  all threads use all of it. Local memory is 10. A load above 1 asks more of one node's
  memory than its own cores could. These are estimates, so time the next run.

Next launch
  Interleave the memory over the nodes that run the threads, to share the load:

    numactl --cpunodebind=0-1 --interleave=0-1 COMMAND

  At its fullest, it would use:
    node 0  5.0 GiB  of  16.0 GiB
    node 1  5.0 GiB  of  16.0 GiB

  If the threads keep to their own data, a change to the code would do better: pin them, and
  have each one be the first to write its own part.
