run.sh (pid 100): 4 readings over 3.0 s, with 3 workers and 1 helper

Workers
    Pid  Rank  Name      Memory  Where      Cores  Work       Mistakes
    101     -  mesher  12.0 GiB  100% on 0      4  100% on 0  none
  101#2     0  solver  10.0 GiB  100% on 1      4  100% on 1  none
    103     1  solver  10.0 GiB  100% on 0      4  100% on 0  none

Next launch
  Bind each worker to one node:

    pids 101,103  numactl --cpunodebind=0 --membind=0 COMMAND
    pid 101#2     numactl --cpunodebind=1 --membind=1 COMMAND

  At its fullest, it would use:
    node 0  12.0 GiB  of  16.0 GiB
    node 1  10.0 GiB  of  16.0 GiB
