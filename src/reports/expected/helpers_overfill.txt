run.sh (pid 100): 4 readings over 3.0 s, with 2 workers and 3 helpers

Workers
  Pid  Rank  Name     Memory  Where      Cores  Work       Mistakes
  103     0  solver  2.0 GiB  100% on 0      1  100% on 0  none
  104     1  solver  2.0 GiB  100% on 1      1  100% on 1  none

Next launch
  Node 1 has no room for all of the helpers' memory, so there's no plan.
