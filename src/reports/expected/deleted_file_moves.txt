mpirun (pid 100): 2 readings over 1.0 s, with 3 workers and 1 helper

Workers
  Pid  Rank  Name     Memory  Where               Cores  Work       Mistakes
  101     0  solver  7.0 GiB  100% on 0               1  100% on 0  none
  102     1  solver  7.0 GiB  100% on 0               1  100% on 0  none
  103     2  solver  7.0 GiB  14% on 0, 86% on 1      1  100% on 0  wandered

Next launch
  Bind each worker to one node:

    ranks 0-1  numactl --cpunodebind=0 --membind=0 COMMAND
    rank 2     numactl --cpunodebind=1 --membind=1 COMMAND

  At its fullest, it would use:
    node 0  14.0 GiB  of  16.0 GiB
    node 1   7.0 GiB  of  16.0 GiB
