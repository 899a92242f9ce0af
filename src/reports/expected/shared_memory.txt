mpirun (pid 100): 2 readings over 1.0 s, with 3 workers and 1 helper

Workers
  Pid  Rank  Name      Memory  Where      Cores  Work       Mistakes
  101     0  solver   7.5 GiB  100% on 0      1  100% on 1  wandered
  102     1  solver   7.5 GiB  100% on 0      1  100% on 1  wandered
  103     2  solver  12.0 GiB  100% on 1      1  100% on 0  wandered

Next launch
  No node has both the cores and the room for solver (pid 102), so there's no plan.
