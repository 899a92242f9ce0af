mpirun (pid 100): 2 readings over 1.0 s, with 2 workers and 1 helper

Workers
  Pid  Rank  Name     Memory  Where               Cores  Work                Mistakes
  101     0  solver  4.0 GiB  50% on 0, 50% on 1      3  67% on 0, 33% on 1  none
  102     1  solver  3.0 GiB  100% on 1               1  100% on 1           none

Next launch
  Bind each worker to one node:

    ranks 0-1  numactl --cpunodebind=1 --membind=1 COMMAND

  At its fullest, it would use:
    node 0  512.0 MiB  of  16.0 GiB
    node 1    7.0 GiB  of  16.0 GiB

  This needs 4 cores on node 1, where the job's threads may now use CPUs 4-5. If a scheduler
  or a container sets that limit, ask it for the cores first.
