mpirun (pid 100): 4 readings over 3.0 s, with 8 workers and 1 helper

Workers
  Pid  Rank  Name     Memory  Where      Cores  Work       Mistakes
  101     0  solver  1.0 GiB  100% on 0      1  100% on 0  none
  102     1  solver  1.0 GiB  100% on 0      1  100% on 0  none
  103     2  solver  1.0 GiB  100% on 0      1  100% on 0  none
  104     3  solver  1.0 GiB  100% on 0      1  100% on 0  none
  105     4  solver  1.0 GiB  100% on 1      1  100% on 1  none
  106     5  solver  1.0 GiB  100% on 1      1  100% on 1  none
  107     6  solver  1.0 GiB  100% on 1      1  100% on 1  none
  108     7  solver  1.0 GiB  100% on 1      1  100% on 1  none

Next launch
  Bind each worker to one node:

    ranks 0-3  numactl --cpunodebind=0 --membind=0 COMMAND
    ranks 4-7  numactl --cpunodebind=1 --membind=1 COMMAND

  At its fullest, it would use:
    node 0  4.0 GiB  of  16.0 GiB
    node 1  4.0 GiB  of  16.0 GiB
