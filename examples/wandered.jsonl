{"pid":5200,"name":"nbody","layout":{"nodes":[{"id":0,"cpus":"0-3","cores":4,"bytes":68719476736,"distances":[10,21]},{"id":1,"cpus":"4-7","cores":4,"bytes":68719476736,"distances":[21,10]}]}}
{"after_ms":0,"spare":[{"free":49392123904,"file_cache":3221225472,"huge_pools":[]},{"free":62277025792,"file_cache":3221225472,"huge_pools":[]}],"allowed_nodes":"0-1","high_water":12888625152,"threads":[{"id":5200,"started":9000,"name":"nbody","is_running":true,"cpu":0,"ticks":20,"allowed_cpus":"0-7"},{"id":5201,"started":9000,"name":"nbody","is_running":true,"cpu":1,"ticks":20,"allowed_cpus":"0-7"},{"id":5202,"started":9000,"name":"nbody","is_running":true,"cpu":2,"ticks":20,"allowed_cpus":"0-7"}],"numa_maps":["55d0c4a00000 default file=/opt/sim/nbody mapped=900 N0=900 kernelpagesize_kB=4","7f2a00000000 default anon=3145728 dirty=3145728 N0=3145728 kernelpagesize_kB=4","7ffd1c2e0000 default stack anon=9 dirty=9 N0=9 kernelpagesize_kB=4"]}
{"after_ms":1000,"spare":[{"free":49392123904,"file_cache":3221225472,"huge_pools":[]},{"free":62277025792,"file_cache":3221225472,"huge_pools":[]}],"allowed_nodes":"0-1","high_water":12888625152,"threads":[{"id":5200,"started":9000,"name":"nbody","is_running":true,"cpu":0,"ticks":119,"allowed_cpus":"0-7"},{"id":5201,"started":9000,"name":"nbody","is_running":true,"cpu":1,"ticks":119,"allowed_cpus":"0-7"},{"id":5202,"started":9000,"name":"nbody","is_running":true,"cpu":2,"ticks":119,"allowed_cpus":"0-7"}],"numa_maps":["55d0c4a00000 default file=/opt/sim/nbody mapped=900 N0=900 kernelpagesize_kB=4","7f2a00000000 default anon=3145728 dirty=3145728 N0=3145728 kernelpagesize_kB=4","7ffd1c2e0000 default stack anon=9 dirty=9 N0=9 kernelpagesize_kB=4"]}
{"after_ms":2000,"spare":[{"free":49392123904,"file_cache":3221225472,"huge_pools":[]},{"free":62277025792,"file_cache":3221225472,"huge_pools":[]}],"allowed_nodes":"0-1","high_water":12888625152,"threads":[{"id":5200,"started":9000,"name":"nbody","is_running":true,"cpu":0,"ticks":218,"allowed_cpus":"0-7"},{"id":5201,"started":9000,"name":"nbody","is_running":true,"cpu":1,"ticks":218,"allowed_cpus":"0-7"},{"id":5202,"started":9000,"name":"nbody","is_running":true,"cpu":6,"ticks":218,"allowed_cpus":"0-7"}],"numa_maps":["55d0c4a00000 default file=/opt/sim/nbody mapped=900 N0=900 kernelpagesize_kB=4","7f2a00000000 default anon=3145728 dirty=3145728 N0=3145728 kernelpagesize_kB=4","7ffd1c2e0000 default stack anon=9 dirty=9 N0=9 kernelpagesize_kB=4"]}
{"after_ms":3000,"spare":[{"free":49392123904,"file_cache":3221225472,"huge_pools":[]},{"free":62277025792,"file_cache":3221225472,"huge_pools":[]}],"allowed_nodes":"0-1","high_water":12888625152,"threads":[{"id":5200,"started":9000,"name":"nbody","is_running":true,"cpu":0,"ticks":317,"allowed_cpus":"0-7"},{"id":5201,"started":9000,"name":"nbody","is_running":true,"cpu":5,"ticks":317,"allowed_cpus":"0-7"},{"id":5202,"started":9000,"name":"nbody","is_running":true,"cpu":6,"ticks":317,"allowed_cpus":"0-7"}],"numa_maps":["55d0c4a00000 default file=/opt/sim/nbody mapped=900 N0=900 kernelpagesize_kB=4","7f2a00000000 default anon=3145728 dirty=3145728 N0=3145728 kernelpagesize_kB=4","7ffd1c2e0000 default stack anon=9 dirty=9 N0=9 kernelpagesize_kB=4"]}
{"after_ms":4000,"spare":[{"free":49392123904,"file_cache":3221225472,"huge_pools":[]},{"free":62277025792,"file_cache":3221225472,"huge_pools":[]}],"allowed_nodes":"0-1","high_water":12888625152,"threads":[{"id":5200,"started":9000,"name":"nbody","is_running":true,"cpu":3,"ticks":416,"allowed_cpus":"0-7"},{"id":5201,"started":9000,"name":"nbody","is_running":true,"cpu":5,"ticks":416,"allowed_cpus":"0-7"},{"id":5202,"started":9000,"name":"nbody","is_running":true,"cpu":6,"ticks":416,"allowed_cpus":"0-7"}],"numa_maps":["55d0c4a00000 default file=/opt/sim/nbody mapped=900 N0=900 kernelpagesize_kB=4","7f2a00000000 default anon=3145728 dirty=3145728 N0=3145728 kernelpagesize_kB=4","7ffd1c2e0000 default stack anon=9 dirty=9 N0=9 kernelpagesize_kB=4"]}
{"after_ms":5000,"spare":[{"free":49392123904,"file_cache":3221225472,"huge_pools":[]},{"free":62277025792,"file_cache":3221225472,"huge_pools":[]}],"allowed_nodes":"0-1","high_water":12888625152,"threads":[{"id":5200,"started":9000,"name":"nbody","is_running":true,"cpu":3,"ticks":515,"allowed_cpus":"0-7"},{"id":5201,"started":9000,"name":"nbody","is_running":true,"cpu":5,"ticks":515,"allowed_cpus":"0-7"},{"id":5202,"started":9000,"name":"nbody","is_running":true,"cpu":7,"ticks":515,"allowed_cpus":"0-7"}],"numa_maps":["55d0c4a00000 default file=/opt/sim/nbody mapped=900 N0=900 kernelpagesize_kB=4","7f2a00000000 default anon=3145728 dirty=3145728 N0=3145728 kernelpagesize_kB=4","7ffd1c2e0000 default stack anon=9 dirty=9 N0=9 kernelpagesize_kB=4"]}
{"after_ms":6000,"spare":[{"free":49392123904,"file_cache":3221225472,"huge_pools":[]},{"free":62277025792,"file_cache":3221225472,"huge_pools":[]}],"allowed_nodes":"0-1","high_water":12888625152,"threads":[{"id":5200,"started":9000,"name":"nbody","is_running":true,"cpu":3,"ticks":614,"allowed_cpus":"0-7"},{"id":5201,"started":9000,"name":"nbody","is_running":true,"cpu":4,"ticks":614,"allowed_cpus":"0-7"},{"id":5202,"started":9000,"name":"nbody","is_running":true,"cpu":7,"ticks":614,"allowed_cpus":"0-7"}],"numa_maps":["55d0c4a00000 default file=/opt/sim/nbody mapped=900 N0=900 kernelpagesize_kB=4","7f2a00000000 default anon=3145728 dirty=3145728 N0=3145728 kernelpagesize_kB=4","7ffd1c2e0000 default stack anon=9 dirty=9 N0=9 kernelpagesize_kB=4"]}
