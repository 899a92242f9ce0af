#!/usr/bin/env python3
"""Reports on a very large job: 64 nodes, 4,096 threads and the kernel's usual limit on regions."""
import json
import os
import subprocess

NODES, CORES, REGIONS, READINGS = 64, 64, 65_530, 10
GIB = 1 << 30


def distance(a, b):
    return 10 if a == b else 12 if a // 4 == b // 4 else 32


nodes = [
    {
        "id": node,
        "cpus": f"{node * CORES}-{(node + 1) * CORES - 1}",
        "cores": CORES,
        "bytes": 1024 * GIB,
        "distances": [distance(node, other) for other in range(NODES)],
    }
    for node in range(NODES)
]
numa_maps = [
    f"{0x7F0000000000 + (at << 24):x} default anon=2049 N0=2048 N{1 + at % 63}=1 kernelpagesize_kB=4"
    for at in range(REGIONS)
]

with open("readings", "w") as file:
    print(json.dumps({"pid": 1000, "name": "solver", "layout": {"nodes": nodes}}), file=file)
    for second in range(READINGS):
        threads = [
            {
                "id": 1000 + cpu,
                "started": 7,
                "name": "solver",
                "is_running": True,
                "cpu": cpu,
                "ticks": second * 100,
                "allowed_cpus": str(cpu),
            }
            for cpu in range(NODES * CORES)
        ]
        reading = {
            "after_ms": second * 1000,
            "spare": [{"free": 400 * GIB, "file_cache": 0}] * NODES,
            "high_water": 0,
            "threads": threads,
            "numa_maps": numa_maps,
        }
        print(json.dumps(reading), file=file)

report = subprocess.check_output([os.environ["PROGRAM"], "report", "readings"], text=True, timeout=60)
assert "MISTAKE: memory looks claimed by one startup thread" in report, report
assert "numactl --cpunodebind=0-63 --interleave=0-63 COMMAND" in report, report

command = [os.environ["PROGRAM"], "report", "readings", "--from", "5s"]
later = subprocess.check_output(command, text=True, timeout=60)
assert later.startswith("From 5.0 s into the watch\nsolver (pid 1000): 5 readings over 4.0 s"), later
assert "numactl --cpunodebind=0-63 --interleave=0-63 COMMAND" in later, later
