mpirun (pid 100): 2 readings over 1.0 s, with 2 workers and 1 helper

Workers
  Pid  Rank  Name     Memory  Where               Cores  Work       Mistakes
  101     0  solver  6.0 GiB  50% on 0, 50% on 1      4  100% on 0  none
  102     1  solver  6.0 GiB  50% on 0, 50% on 1      4  100% on 1  none

Next launch
  Launch it as before. It was launched interleaved, which is taken to be deliberate.
