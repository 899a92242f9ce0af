run.sh (pid 100): 2 readings over 1.0 s, with 2 workers and 1 helper

Workers
  Pid  Rank  Name      Memory  Where               Cores  Work                Mistakes
  101     -  solver  11.0 GiB  50% on 0, 50% on 1      2  50% on 0, 50% on 1  none
  102     -  solver  13.0 GiB  50% on 0, 50% on 1      2  50% on 0, 50% on 1  none

Next launch
  Bind each worker to one node:

    pid 102  numactl --cpunodebind=0 --membind=0 COMMAND
    pid 101  numactl --cpunodebind=1 --membind=1 COMMAND

  At its fullest, it would use:
    node 0  9.5 GiB  of  16.0 GiB
    node 1  7.0 GiB  of  16.0 GiB
