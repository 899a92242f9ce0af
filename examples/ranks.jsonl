{"pid":100,"name":"mpirun","layout":{"nodes":[{"id":0,"cpus":"0-3","cores":4,"bytes":17179869184,"distances":[10,21]},{"id":1,"cpus":"4-7","cores":4,"bytes":17179869184,"distances":[21,10]}]},"tree":true}
{"after_ms":0,"spare":[{"free":3757912064,"file_cache":0,"huge_pools":[]},{"free":17179869184,"file_cache":0,"huge_pools":[]}],"processes":[{"pid":100,"started":9000,"name":"mpirun","allowed_nodes":"0-1","high_water":536907776,"threads":[{"id":100,"started":9000,"name":"mpirun","is_running":false,"cpu":0,"ticks":2,"allowed_cpus":"0-7"}],"numa_maps":["7f0000000000 default anon=131072 N0=131072 kernelpagesize_kB=4","7ffd00000000 default stack anon=9 N0=9 kernelpagesize_kB=4"]},{"pid":101,"started":9000,"name":"solver","rank":0,"allowed_nodes":"0-1","high_water":3221262336,"threads":[{"id":101,"started":9000,"name":"solver","is_running":true,"cpu":0,"ticks":0,"allowed_cpus":"0-1"},{"id":201,"started":9000,"name":"solver","is_running":true,"cpu":1,"ticks":0,"allowed_cpus":"0-1"}],"numa_maps":["7f0000000000 default anon=786432 N0=786432 kernelpagesize_kB=4","7ffd00000000 default stack anon=9 N0=9 kernelpagesize_kB=4"]},{"pid":102,"started":9000,"name":"solver","rank":1,"allowed_nodes":"0-1","high_water":3221262336,"threads":[{"id":102,"started":9000,"name":"solver","is_running":true,"cpu":2,"ticks":0,"allowed_cpus":"2-3"},{"id":202,"started":9000,"name":"solver","is_running":true,"cpu":3,"ticks":0,"allowed_cpus":"2-3"}],"numa_maps":["7f0000000000 default anon=786432 N0=786432 kernelpagesize_kB=4","7ffd00000000 default stack anon=9 N0=9 kernelpagesize_kB=4"]},{"pid":103,"started":9000,"name":"solver","rank":2,"allowed_nodes":"0-1","high_water":3221262336,"threads":[{"id":103,"started":9000,"name":"solver","is_running":true,"cpu":4,"ticks":0,"allowed_cpus":"4-5"},{"id":203,"started":9000,"name":"solver","is_running":true,"cpu":5,"ticks":0,"allowed_cpus":"4-5"}],"numa_maps":["7f0000000000 default anon=786432 N0=786432 kernelpagesize_kB=4","7ffd00000000 default stack anon=9 N0=9 kernelpagesize_kB=4"]},{"pid":104,"started":9000,"name":"solver","rank":3,"allowed_nodes":"0-1","high_water":3221262336,"threads":[{"id":104,"started":9000,"name":"solver","is_running":true,"cpu":6,"ticks":0,"allowed_cpus":"0-7"},{"id":204,"started":9000,"name":"solver","is_running":true,"cpu":7,"ticks":0,"allowed_cpus":"0-7"}],"numa_maps":["7f0000000000 default anon=786432 N0=786432 kernelpagesize_kB=4","7ffd00000000 default stack anon=9 N0=9 kernelpagesize_kB=4"]}]}
{"after_ms":1000,"spare":[{"free":3757912064,"file_cache":0,"huge_pools":[]},{"free":17179869184,"file_cache":0,"huge_pools":[]}],"processes":[{"pid":100,"started":9000,"name":"mpirun","allowed_nodes":"0-1","high_water":536907776,"threads":[{"id":100,"started":9000,"name":"mpirun","is_running":false,"cpu":0,"ticks":2,"allowed_cpus":"0-7"}],"numa_maps":["7f0000000000 default anon=131072 N0=131072 kernelpagesize_kB=4","7ffd00000000 default stack anon=9 N0=9 kernelpagesize_kB=4"]},{"pid":101,"started":9000,"name":"solver","rank":0,"allowed_nodes":"0-1","high_water":3221262336,"threads":[{"id":101,"started":9000,"name":"solver","is_running":true,"cpu":0,"ticks":100,"allowed_cpus":"0-1"},{"id":201,"started":9000,"name":"solver","is_running":true,"cpu":1,"ticks":100,"allowed_cpus":"0-1"}],"numa_maps":["7f0000000000 default anon=786432 N0=786432 kernelpagesize_kB=4","7ffd00000000 default stack anon=9 N0=9 kernelpagesize_kB=4"]},{"pid":102,"started":9000,"name":"solver","rank":1,"allowed_nodes":"0-1","high_water":3221262336,"threads":[{"id":102,"started":9000,"name":"solver","is_running":true,"cpu":2,"ticks":100,"allowed_cpus":"2-3"},{"id":202,"started":9000,"name":"solver","is_running":true,"cpu":3,"ticks":100,"allowed_cpus":"2-3"}],"numa_maps":["7f0000000000 default anon=786432 N0=786432 kernelpagesize_kB=4","7ffd00000000 default stack anon=9 N0=9 kernelpagesize_kB=4"]},{"pid":103,"started":9000,"name":"solver","rank":2,"allowed_nodes":"0-1","high_water":3221262336,"threads":[{"id":103,"started":9000,"name":"solver","is_running":true,"cpu":4,"ticks":100,"allowed_cpus":"4-5"},{"id":203,"started":9000,"name":"solver","is_running":true,"cpu":5,"ticks":100,"allowed_cpus":"4-5"}],"numa_maps":["7f0000000000 default anon=786432 N0=786432 kernelpagesize_kB=4","7ffd00000000 default stack anon=9 N0=9 kernelpagesize_kB=4"]},{"pid":104,"started":9000,"name":"solver","rank":3,"allowed_nodes":"0-1","high_water":3221262336,"threads":[{"id":104,"started":9000,"name":"solver","is_running":true,"cpu":6,"ticks":100,"allowed_cpus":"0-7"},{"id":204,"started":9000,"name":"solver","is_running":true,"cpu":7,"ticks":100,"allowed_cpus":"0-7"}],"numa_maps":["7f0000000000 default anon=786432 N0=786432 kernelpagesize_kB=4","7ffd00000000 default stack anon=9 N0=9 kernelpagesize_kB=4"]}]}
