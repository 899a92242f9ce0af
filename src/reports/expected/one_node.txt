mpirun (pid 100): 2 readings over 1.0 s, with 2 workers and 0 helpers

Workers
  Pid  Rank  Name     Memory  Where      Cores  Work       Mistakes
  100     -  mpirun  1.0 GiB  100% on 0      1  100% on 0  none
  101     -  solver  1.0 GiB  100% on 0      1  100% on 0  none

Findings
  This machine has one node, so all memory is local.
