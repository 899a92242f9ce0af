mpirun (pid 100): 3 readings over 2.0 s, with 2 workers and 1 helper

Workers
  Pid  Rank  Name     Memory  Where      Cores  Work       Mistakes
  101     0  solver  3.0 GiB  100% on 0      1  100% on 0  none
  102     1  solver  3.0 GiB  100% on 0      1  100% on 0  none

Findings
  This machine has one node, so all memory is local.
