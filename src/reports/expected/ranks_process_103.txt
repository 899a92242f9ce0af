solver (pid 103): 2 readings over 1.0 s, with up to 2 busy threads

Nodes
  Node  CPUs     Holds  Job's memory        Over time  Job's work  Over time
  0     0-3   16.0 GiB       3.0 GiB  100%  █                  0%  ·
  1     4-7   16.0 GiB           0 B    0%  ·                100%  █

Largest regions
  Address           Size   Page  Policy   Where      What
  7f0000000000   3.0 GiB  4 KiB  default  100% on 0  anonymous
  7ffd00000000  36.0 KiB  4 KiB  default  100% on 0  stack

Findings
  MISTAKE: memory looks claimed by one startup thread
    Node 0 has 3.0 GiB, or 100% of the memory that goes wherever it's first touched, and did
    0% of the work. Largest there: 7f0000000000 (3.0 GiB). That's the pattern when one
    thread fills the data before the workers start. It's an inference: the kernel doesn't
    say which thread touched a page.
