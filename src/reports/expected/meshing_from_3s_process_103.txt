From 3.0 s into the watch
solver (pid 103): 3 readings over 2.0 s, with up to 4 busy threads

Nodes
  Node  CPUs     Holds  Job's memory        Over time  Job's work  Over time
  0     0-3   16.0 GiB           0 B    0%  ··                 0%  ··
  1     4-7   16.0 GiB      10.0 GiB  100%  ██               100%  ██

Largest regions
  Address           Size   Page  Policy   Where      What
  7f0000000000  10.0 GiB  4 KiB  default  100% on 1  anonymous
  7ffd00000000  36.0 KiB  4 KiB  default  100% on 1  stack

Findings
  No placement mistake was recognized.
