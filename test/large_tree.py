#!/usr/bin/env python3
"""Reports on very large trees: one with a rank on each of 4,096 cores, and one watched for an hour.

Each is tried again with all but one of its ranks idle.
"""
import json
import os
import subprocess

CORES, GIB = 64, 1 << 30
LIBRARIES = [
    f"{0x7E0000000000 + (at << 24):x} default file=/lib/{at}.so mapmax=9 N0=64 N1=64 kernelpagesize_kB=4"
    for at in range(30)
]


def process(pid, cpu, ticks, pages, **fields):
    thread = {
        "id": pid,
        "started": 7,
        "name": "solver",
        "is_running": ticks > 0,
        "cpu": cpu,
        "ticks": ticks,
        "allowed_cpus": "0-4095",
    }
    own = f"7f0000000000 default anon={pages} N{cpu // CORES}={pages} kernelpagesize_kB=4"
    return {
        "pid": pid,
        "started": 7,
        "name": "solver",
        "high_water": 0,
        "threads": [thread],
        "numa_maps": LIBRARIES + [own],
        **fields,
    }


def report(node_count, ranks, readings, workers=None):
    nodes = [
        {
            "id": node,
            "cpus": f"{node * CORES}-{(node + 1) * CORES - 1}",
            "cores": CORES,
            "bytes": 1024 * GIB,
            "distances": [10 if node == other else 32 for other in range(node_count)],
        }
        for node in range(node_count)
    ]
    with open("readings", "w") as file:
        job = {"pid": 100, "name": "mpirun", "layout": {"nodes": nodes}, "tree": True}
        print(json.dumps(job), file=file)
        for second in range(readings):
            # The launcher's memory keeps changing, so no two readings are alike.
            processes = [process(100, 0, 0, 1000 + second)] + [
                process(1000 + rank, rank, second * 100 if rank < (workers or ranks) else 0, GIB // 4096, rank=rank)
                for rank in range(ranks)
            ]
            spare = [{"free": 400 * GIB, "file_cache": GIB}] * node_count
            print(json.dumps({"after_ms": second * 1000, "spare": spare, "processes": processes}), file=file)

    command = [os.environ["PROGRAM"], "report", "readings"]
    whole = subprocess.check_output(command, text=True, timeout=60)
    if workers == 1:
        return whole

    # The ranks work steadily, so the rest of the run gets the same rows and the same plan.
    later = subprocess.check_output(command + ["--from", "5s"], text=True, timeout=60)
    assert later.startswith(f"From 5.0 s into the watch\nsolver (pid 100): {readings - 5:,} readings"), later
    assert later.partition("\nWorkers\n")[2] == whole.partition("\nWorkers\n")[2], later
    return whole


wide = report(node_count=64, ranks=4096, readings=10)
assert "with 4,096 workers and 1 helper" in wide, wide
assert "ranks 4032-4095  numactl --cpunodebind=63 --membind=63 COMMAND" in wide, wide

long = report(node_count=4, ranks=8, readings=3600)
assert "ranks 0-7  numactl --cpunodebind=0 --membind=0 COMMAND" in long, long

for node_count, ranks, readings in [(64, 4096, 10), (4, 8, 3600)]:
    alone = report(node_count, ranks, readings, workers=1)
    assert alone.startswith(f"solver (pid 1000): {readings:,} readings"), alone
    assert "Launch it as before" in alone, alone
