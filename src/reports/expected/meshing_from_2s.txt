From 2.0 s into the watch
run.sh (pid 100): 4 readings over 3.0 s, with 2 workers and 1 helper

Workers
  Pid  Rank  Name      Memory  Where      Cores  Work       Mistakes
  102     0  solver  10.0 GiB  100% on 0      4  100% on 0  none
  103     1  solver  10.0 GiB  100% on 1      4  100% on 1  none

Next launch
  Bind each worker to one node:

    rank 0  numactl --cpunodebind=0 --membind=0 COMMAND
    rank 1  numactl --cpunodebind=1 --membind=1 COMMAND

  At its fullest, it would use:
    node 0  10.5 GiB  of  16.0 GiB
    node 1  10.0 GiB  of  16.0 GiB
