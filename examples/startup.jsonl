{"pid":4100,"name":"heat3d","layout":{"nodes":[{"id":0,"cpus":"0-3","cores":4,"bytes":68719476736,"distances":[10,21]},{"id":1,"cpus":"4-7","cores":4,"bytes":68719476736,"distances":[21,10]}]}}
{"after_ms":0,"spare":[{"free":60129542144,"file_cache":3221225472,"huge_pools":[]},{"free":62277025792,"file_cache":3221225472,"huge_pools":[]}],"allowed_nodes":"0-1","high_water":2151206912,"threads":[{"id":4100,"started":9000,"name":"heat3d","is_running":true,"cpu":0,"ticks":20,"allowed_cpus":"0"}],"numa_maps":["55d0c4a00000 default file=/opt/sim/heat3d mapped=900 N0=900 kernelpagesize_kB=4","7f2a00000000 default anon=524288 dirty=524288 N0=524288 kernelpagesize_kB=4","7ffd1c2e0000 default stack anon=9 dirty=9 N0=9 kernelpagesize_kB=4"]}
{"after_ms":1000,"spare":[{"free":48318382080,"file_cache":3221225472,"huge_pools":[]},{"free":62277025792,"file_cache":3221225472,"huge_pools":[]}],"allowed_nodes":"0-1","high_water":13962366976,"threads":[{"id":4100,"started":9000,"name":"heat3d","is_running":true,"cpu":0,"ticks":119,"allowed_cpus":"0"}],"numa_maps":["55d0c4a00000 default file=/opt/sim/heat3d mapped=900 N0=900 kernelpagesize_kB=4","7f2a00000000 default anon=3407872 dirty=3407872 N0=3407872 kernelpagesize_kB=4","7ffd1c2e0000 default stack anon=9 dirty=9 N0=9 kernelpagesize_kB=4"]}
{"after_ms":2000,"spare":[{"free":36507222016,"file_cache":3221225472,"huge_pools":[]},{"free":62277025792,"file_cache":3221225472,"huge_pools":[]}],"allowed_nodes":"0-1","high_water":25773527040,"threads":[{"id":4100,"started":9000,"name":"heat3d","is_running":true,"cpu":0,"ticks":218,"allowed_cpus":"0"}],"numa_maps":["55d0c4a00000 default file=/opt/sim/heat3d mapped=900 N0=900 kernelpagesize_kB=4","7f2a00000000 default anon=6291456 dirty=6291456 N0=6291456 kernelpagesize_kB=4","7ffd1c2e0000 default stack anon=9 dirty=9 N0=9 kernelpagesize_kB=4"]}
{"after_ms":3000,"spare":[{"free":27917287424,"file_cache":3221225472,"huge_pools":[]},{"free":62277025792,"file_cache":3221225472,"huge_pools":[]}],"allowed_nodes":"0-1","high_water":34363461632,"threads":[{"id":4100,"started":9000,"name":"heat3d","is_running":true,"cpu":0,"ticks":317,"allowed_cpus":"0"}],"numa_maps":["55d0c4a00000 default file=/opt/sim/heat3d mapped=900 N0=900 kernelpagesize_kB=4","7f2a00000000 default anon=8388608 dirty=8388608 N0=8388608 kernelpagesize_kB=4","7ffd1c2e0000 default stack anon=9 dirty=9 N0=9 kernelpagesize_kB=4"]}
{"after_ms":4000,"spare":[{"free":26843545600,"file_cache":3221225472,"huge_pools":[]},{"free":61203283968,"file_cache":3221225472,"huge_pools":[]}],"allowed_nodes":"0-1","high_water":36510945280,"threads":[{"id":4100,"started":9000,"name":"heat3d","is_running":true,"cpu":0,"ticks":416,"allowed_cpus":"0"},{"id":4101,"started":9300,"name":"heat3d","is_running":true,"cpu":1,"ticks":119,"allowed_cpus":"1"},{"id":4102,"started":9300,"name":"heat3d","is_running":true,"cpu":2,"ticks":119,"allowed_cpus":"2"},{"id":4103,"started":9300,"name":"heat3d","is_running":true,"cpu":3,"ticks":119,"allowed_cpus":"3"},{"id":4104,"started":9300,"name":"heat3d","is_running":true,"cpu":4,"ticks":119,"allowed_cpus":"4"},{"id":4105,"started":9300,"name":"heat3d","is_running":true,"cpu":5,"ticks":119,"allowed_cpus":"5"},{"id":4106,"started":9300,"name":"heat3d","is_running":true,"cpu":6,"ticks":119,"allowed_cpus":"6"},{"id":4107,"started":9300,"name":"heat3d","is_running":true,"cpu":7,"ticks":119,"allowed_cpus":"7"}],"numa_maps":["55d0c4a00000 default file=/opt/sim/heat3d mapped=900 N0=900 kernelpagesize_kB=4","7f2a00000000 default anon=8388608 dirty=8388608 N0=8388608 kernelpagesize_kB=4","7f3400000000 default anon=524288 dirty=524288 N0=262144 N1=262144 kernelpagesize_kB=4","7ffd1c2e0000 default stack anon=9 dirty=9 N0=9 kernelpagesize_kB=4"]}
{"after_ms":5000,"spare":[{"free":26843545600,"file_cache":3221225472,"huge_pools":[]},{"free":61203283968,"file_cache":3221225472,"huge_pools":[]}],"allowed_nodes":"0-1","high_water":36510945280,"threads":[{"id":4100,"started":9000,"name":"heat3d","is_running":true,"cpu":0,"ticks":515,"allowed_cpus":"0"},{"id":4101,"started":9300,"name":"heat3d","is_running":true,"cpu":1,"ticks":218,"allowed_cpus":"1"},{"id":4102,"started":9300,"name":"heat3d","is_running":true,"cpu":2,"ticks":218,"allowed_cpus":"2"},{"id":4103,"started":9300,"name":"heat3d","is_running":true,"cpu":3,"ticks":218,"allowed_cpus":"3"},{"id":4104,"started":9300,"name":"heat3d","is_running":true,"cpu":4,"ticks":218,"allowed_cpus":"4"},{"id":4105,"started":9300,"name":"heat3d","is_running":true,"cpu":5,"ticks":218,"allowed_cpus":"5"},{"id":4106,"started":9300,"name":"heat3d","is_running":true,"cpu":6,"ticks":218,"allowed_cpus":"6"},{"id":4107,"started":9300,"name":"heat3d","is_running":true,"cpu":7,"ticks":218,"allowed_cpus":"7"}],"numa_maps":["55d0c4a00000 default file=/opt/sim/heat3d mapped=900 N0=900 kernelpagesize_kB=4","7f2a00000000 default anon=8388608 dirty=8388608 N0=8388608 kernelpagesize_kB=4","7f3400000000 default anon=524288 dirty=524288 N0=262144 N1=262144 kernelpagesize_kB=4","7ffd1c2e0000 default stack anon=9 dirty=9 N0=9 kernelpagesize_kB=4"]}
{"after_ms":6000,"spare":[{"free":26843545600,"file_cache":3221225472,"huge_pools":[]},{"free":61203283968,"file_cache":3221225472,"huge_pools":[]}],"allowed_nodes":"0-1","high_water":36510945280,"threads":[{"id":4100,"started":9000,"name":"heat3d","is_running":true,"cpu":0,"ticks":614,"allowed_cpus":"0"},{"id":4101,"started":9300,"name":"heat3d","is_running":true,"cpu":1,"ticks":317,"allowed_cpus":"1"},{"id":4102,"started":9300,"name":"heat3d","is_running":true,"cpu":2,"ticks":317,"allowed_cpus":"2"},{"id":4103,"started":9300,"name":"heat3d","is_running":true,"cpu":3,"ticks":317,"allowed_cpus":"3"},{"id":4104,"started":9300,"name":"heat3d","is_running":true,"cpu":4,"ticks":317,"allowed_cpus":"4"},{"id":4105,"started":9300,"name":"heat3d","is_running":true,"cpu":5,"ticks":317,"allowed_cpus":"5"},{"id":4106,"started":9300,"name":"heat3d","is_running":true,"cpu":6,"ticks":317,"allowed_cpus":"6"},{"id":4107,"started":9300,"name":"heat3d","is_running":true,"cpu":7,"ticks":317,"allowed_cpus":"7"}],"numa_maps":["55d0c4a00000 default file=/opt/sim/heat3d mapped=900 N0=900 kernelpagesize_kB=4","7f2a00000000 default anon=8388608 dirty=8388608 N0=8388608 kernelpagesize_kB=4","7f3400000000 default anon=524288 dirty=524288 N0=262144 N1=262144 kernelpagesize_kB=4","7ffd1c2e0000 default stack anon=9 dirty=9 N0=9 kernelpagesize_kB=4"]}
{"after_ms":7000,"spare":[{"free":26843545600,"file_cache":3221225472,"huge_pools":[]},{"free":61203283968,"file_cache":3221225472,"huge_pools":[]}],"allowed_nodes":"0-1","high_water":36510945280,"threads":[{"id":4100,"started":9000,"name":"heat3d","is_running":true,"cpu":0,"ticks":713,"allowed_cpus":"0"},{"id":4101,"started":9300,"name":"heat3d","is_running":true,"cpu":1,"ticks":416,"allowed_cpus":"1"},{"id":4102,"started":9300,"name":"heat3d","is_running":true,"cpu":2,"ticks":416,"allowed_cpus":"2"},{"id":4103,"started":9300,"name":"heat3d","is_running":true,"cpu":3,"ticks":416,"allowed_cpus":"3"},{"id":4104,"started":9300,"name":"heat3d","is_running":true,"cpu":4,"ticks":416,"allowed_cpus":"4"},{"id":4105,"started":9300,"name":"heat3d","is_running":true,"cpu":5,"ticks":416,"allowed_cpus":"5"},{"id":4106,"started":9300,"name":"heat3d","is_running":true,"cpu":6,"ticks":416,"allowed_cpus":"6"},{"id":4107,"started":9300,"name":"heat3d","is_running":true,"cpu":7,"ticks":416,"allowed_cpus":"7"}],"numa_maps":["55d0c4a00000 default file=/opt/sim/heat3d mapped=900 N0=900 kernelpagesize_kB=4","7f2a00000000 default anon=8388608 dirty=8388608 N0=8388608 kernelpagesize_kB=4","7f3400000000 default anon=524288 dirty=524288 N0=262144 N1=262144 kernelpagesize_kB=4","7ffd1c2e0000 default stack anon=9 dirty=9 N0=9 kernelpagesize_kB=4"]}
{"after_ms":8000,"spare":[{"free":26843545600,"file_cache":3221225472,"huge_pools":[]},{"free":61203283968,"file_cache":3221225472,"huge_pools":[]}],"allowed_nodes":"0-1","high_water":36510945280,"threads":[{"id":4100,"started":9000,"name":"heat3d","is_running":true,"cpu":0,"ticks":812,"allowed_cpus":"0"},{"id":4101,"started":9300,"name":"heat3d","is_running":true,"cpu":1,"ticks":515,"allowed_cpus":"1"},{"id":4102,"started":9300,"name":"heat3d","is_running":true,"cpu":2,"ticks":515,"allowed_cpus":"2"},{"id":4103,"started":9300,"name":"heat3d","is_running":true,"cpu":3,"ticks":515,"allowed_cpus":"3"},{"id":4104,"started":9300,"name":"heat3d","is_running":true,"cpu":4,"ticks":515,"allowed_cpus":"4"},{"id":4105,"started":9300,"name":"heat3d","is_running":true,"cpu":5,"ticks":515,"allowed_cpus":"5"},{"id":4106,"started":9300,"name":"heat3d","is_running":true,"cpu":6,"ticks":515,"allowed_cpus":"6"},{"id":4107,"started":9300,"name":"heat3d","is_running":true,"cpu":7,"ticks":515,"allowed_cpus":"7"}],"numa_maps":["55d0c4a00000 default file=/opt/sim/heat3d mapped=900 N0=900 kernelpagesize_kB=4","7f2a00000000 default anon=8388608 dirty=8388608 N0=8388608 kernelpagesize_kB=4","7f3400000000 default anon=524288 dirty=524288 N0=262144 N1=262144 kernelpagesize_kB=4","7ffd1c2e0000 default stack anon=9 dirty=9 N0=9 kernelpagesize_kB=4"]}
