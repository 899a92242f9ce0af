From 5.0 s into the watch
sim (pid 100): 1 reading over 0.0 s, with up to 0 busy threads

Nodes
  Node  CPUs     Holds  Job's memory       Over time  Job's work  Over time
  0     0-3   16.0 GiB       5.0 GiB  50%  █                  0%  ·
  1     4-7   16.0 GiB       5.0 GiB  50%  █                  0%  ·

Largest regions
  Address           Size   Page  Policy   Where               What
  7f0000000000  10.0 GiB  4 KiB  default  50% on 0, 50% on 1  anonymous
  7ffd00000000  36.0 KiB  4 KiB  default  100% on 0           stack

Findings
  No thread was seen working, so there's nothing to compare the memory with.

Next launch
  There's no recommendation until the job is seen at work.
