run.sh (pid 100): 6 readings over 5.0 s, with 3 workers and 1 helper

Workers
    Pid  Rank  Name      Memory  Where               Cores  Work       Mistakes
    101     -  solver   2.0 GiB  100% on 0               1  100% on 0  none
  101#2     -  solver   2.0 GiB  100% on 0               1  100% on 0  none
  101#3     -  solver  20.0 GiB  50% on 0, 50% on 1      1  100% on 0  none

Next launch
  No node has both the cores and the room for solver (pid 101#3), so there's no plan.
