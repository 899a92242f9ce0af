mpirun (pid 100): 2 readings over 1.0 s, with 4 workers and 1 helper

Workers
  Pid  Rank  Name     Memory  Where      Cores  Work       Mistakes
  101     0  solver  3.0 GiB  100% on 0      2  100% on 0  none
  102     1  solver  3.0 GiB  100% on 0      2  100% on 0  none
  103     2  solver  3.0 GiB  100% on 0      2  100% on 1  startup thread
  104     3  solver  3.0 GiB  100% on 0      2  100% on 1  wandered

Next launch
  Bind each worker to one node:

    ranks 0-1  numactl --cpunodebind=0 --membind=0 COMMAND
    ranks 2-3  numactl --cpunodebind=1 --membind=1 COMMAND

  At its fullest, it would use:
    node 0  6.5 GiB  of  16.0 GiB
    node 1  6.0 GiB  of  16.0 GiB
