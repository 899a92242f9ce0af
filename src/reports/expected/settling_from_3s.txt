From 3.0 s into the watch
sim (pid 100): 3 readings over 2.0 s, with up to 8 busy threads

Nodes
  Node  CPUs     Holds  Job's memory       Over time  Job's work  Over time
  0     0-3   16.0 GiB       5.0 GiB  50%  ██                50%  ██
  1     4-7   16.0 GiB       5.0 GiB  50%  ██                50%  ██

Largest regions
  Address           Size   Page  Policy   Where               What
  7f0000000000  10.0 GiB  4 KiB  default  50% on 0, 50% on 1  anonymous
  7ffd00000000  36.0 KiB  4 KiB  default  100% on 0           stack

Findings
  No placement mistake was recognized.

Placements
                         Threads on  Memory on  Private  Shared  Load
  As it runs now         0-1         0-1           10.0    15.5  1.00  <- recommended
  Bound to one node      0           0             10.0    10.0  2.00  has 4 of the 8 cores needed
  Interleaved            0-1         0-1           15.5    15.5  1.00
  Threads fill own data  0-1         0-1           10.0    15.5  1.00  needs a change to the code

  Private is the mean distance to memory if each thread keeps to its own data, and Shared if
  all threads use all of it. Local memory is 10. A load above 1 asks more of one node's
  memory than its own cores could. These are estimates, so time the next run.

Next launch
  Launch it as before. No other way to launch it both fits and is clearly better.
