{"pid":6300,"name":"lattice","layout":{"nodes":[{"id":0,"cpus":"0-3","cores":4,"bytes":68719476736,"distances":[10,21]},{"id":1,"cpus":"4-7","cores":4,"bytes":68719476736,"distances":[21,10]}]}}
{"after_ms":0,"spare":[{"free":38654705664,"file_cache":3221225472,"huge_pools":[]},{"free":38654705664,"file_cache":3221225472,"huge_pools":[]}],"allowed_nodes":"0-1","high_water":47248363520,"threads":[{"id":6300,"started":9000,"name":"lattice","is_running":true,"cpu":0,"ticks":20,"allowed_cpus":"0"},{"id":6301,"started":9000,"name":"lattice","is_running":true,"cpu":1,"ticks":20,"allowed_cpus":"1"},{"id":6302,"started":9000,"name":"lattice","is_running":true,"cpu":2,"ticks":20,"allowed_cpus":"2"},{"id":6303,"started":9000,"name":"lattice","is_running":true,"cpu":3,"ticks":20,"allowed_cpus":"3"},{"id":6304,"started":9000,"name":"lattice","is_running":true,"cpu":4,"ticks":20,"allowed_cpus":"4"},{"id":6305,"started":9000,"name":"lattice","is_running":true,"cpu":5,"ticks":20,"allowed_cpus":"5"},{"id":6306,"started":9000,"name":"lattice","is_running":true,"cpu":6,"ticks":20,"allowed_cpus":"6"},{"id":6307,"started":9000,"name":"lattice","is_running":true,"cpu":7,"ticks":20,"allowed_cpus":"7"}],"numa_maps":["55d0c4a00000 default file=/opt/sim/lattice mapped=900 N0=900 kernelpagesize_kB=4","7f2a00000000 interleave:0-1 anon=10485760 dirty=10485760 N0=5242880 N1=5242880 kernelpagesize_kB=4","7f3400000000 default anon=1048576 dirty=1048576 N0=524288 N1=524288 kernelpagesize_kB=4","7ffd1c2e0000 default stack anon=9 dirty=9 N0=9 kernelpagesize_kB=4"]}
{"after_ms":1000,"spare":[{"free":38654705664,"file_cache":3221225472,"huge_pools":[]},{"free":38654705664,"file_cache":3221225472,"huge_pools":[]}],"allowed_nodes":"0-1","high_water":47248363520,"threads":[{"id":6300,"started":9000,"name":"lattice","is_running":true,"cpu":0,"ticks":119,"allowed_cpus":"0"},{"id":6301,"started":9000,"name":"lattice","is_running":true,"cpu":1,"ticks":119,"allowed_cpus":"1"},{"id":6302,"started":9000,"name":"lattice","is_running":true,"cpu":2,"ticks":119,"allowed_cpus":"2"},{"id":6303,"started":9000,"name":"lattice","is_running":true,"cpu":3,"ticks":119,"allowed_cpus":"3"},{"id":6304,"started":9000,"name":"lattice","is_running":true,"cpu":4,"ticks":119,"allowed_cpus":"4"},{"id":6305,"started":9000,"name":"lattice","is_running":true,"cpu":5,"ticks":119,"allowed_cpus":"5"},{"id":6306,"started":9000,"name":"lattice","is_running":true,"cpu":6,"ticks":119,"allowed_cpus":"6"},{"id":6307,"started":9000,"name":"lattice","is_running":true,"cpu":7,"ticks":119,"allowed_cpus":"7"}],"numa_maps":["55d0c4a00000 default file=/opt/sim/lattice mapped=900 N0=900 kernelpagesize_kB=4","7f2a00000000 interleave:0-1 anon=10485760 dirty=10485760 N0=5242880 N1=5242880 kernelpagesize_kB=4","7f3400000000 default anon=1048576 dirty=1048576 N0=524288 N1=524288 kernelpagesize_kB=4","7ffd1c2e0000 default stack anon=9 dirty=9 N0=9 kernelpagesize_kB=4"]}
{"after_ms":2000,"spare":[{"free":38654705664,"file_cache":3221225472,"huge_pools":[]},{"free":38654705664,"file_cache":3221225472,"huge_pools":[]}],"allowed_nodes":"0-1","high_water":47248363520,"threads":[{"id":6300,"started":9000,"name":"lattice","is_running":true,"cpu":0,"ticks":218,"allowed_cpus":"0"},{"id":6301,"started":9000,"name":"lattice","is_running":true,"cpu":1,"ticks":218,"allowed_cpus":"1"},{"id":6302,"started":9000,"name":"lattice","is_running":true,"cpu":2,"ticks":218,"allowed_cpus":"2"},{"id":6303,"started":9000,"name":"lattice","is_running":true,"cpu":3,"ticks":218,"allowed_cpus":"3"},{"id":6304,"started":9000,"name":"lattice","is_running":true,"cpu":4,"ticks":218,"allowed_cpus":"4"},{"id":6305,"started":9000,"name":"lattice","is_running":true,"cpu":5,"ticks":218,"allowed_cpus":"5"},{"id":6306,"started":9000,"name":"lattice","is_running":true,"cpu":6,"ticks":218,"allowed_cpus":"6"},{"id":6307,"started":9000,"name":"lattice","is_running":true,"cpu":7,"ticks":218,"allowed_cpus":"7"}],"numa_maps":["55d0c4a00000 default file=/opt/sim/lattice mapped=900 N0=900 kernelpagesize_kB=4","7f2a00000000 interleave:0-1 anon=10485760 dirty=10485760 N0=5242880 N1=5242880 kernelpagesize_kB=4","7f3400000000 default anon=1048576 dirty=1048576 N0=524288 N1=524288 kernelpagesize_kB=4","7ffd1c2e0000 default stack anon=9 dirty=9 N0=9 kernelpagesize_kB=4"]}
{"after_ms":3000,"spare":[{"free":38654705664,"file_cache":3221225472,"huge_pools":[]},{"free":38654705664,"file_cache":3221225472,"huge_pools":[]}],"allowed_nodes":"0-1","high_water":47248363520,"threads":[{"id":6300,"started":9000,"name":"lattice","is_running":true,"cpu":0,"ticks":317,"allowed_cpus":"0"},{"id":6301,"started":9000,"name":"lattice","is_running":true,"cpu":1,"ticks":317,"allowed_cpus":"1"},{"id":6302,"started":9000,"name":"lattice","is_running":true,"cpu":2,"ticks":317,"allowed_cpus":"2"},{"id":6303,"started":9000,"name":"lattice","is_running":true,"cpu":3,"ticks":317,"allowed_cpus":"3"},{"id":6304,"started":9000,"name":"lattice","is_running":true,"cpu":4,"ticks":317,"allowed_cpus":"4"},{"id":6305,"started":9000,"name":"lattice","is_running":true,"cpu":5,"ticks":317,"allowed_cpus":"5"},{"id":6306,"started":9000,"name":"lattice","is_running":true,"cpu":6,"ticks":317,"allowed_cpus":"6"},{"id":6307,"started":9000,"name":"lattice","is_running":true,"cpu":7,"ticks":317,"allowed_cpus":"7"}],"numa_maps":["55d0c4a00000 default file=/opt/sim/lattice mapped=900 N0=900 kernelpagesize_kB=4","7f2a00000000 interleave:0-1 anon=10485760 dirty=10485760 N0=5242880 N1=5242880 kernelpagesize_kB=4","7f3400000000 default anon=1048576 dirty=1048576 N0=524288 N1=524288 kernelpagesize_kB=4","7ffd1c2e0000 default stack anon=9 dirty=9 N0=9 kernelpagesize_kB=4"]}
