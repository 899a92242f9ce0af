#!/usr/bin/env python3
"""Watches real processes through the real /proc.

Few test machines have two nodes, so the layout is made up: node 0 is the real one with just one of
its CPUs, and node 1 has the others. A job's pages then really are all on node 0.
"""
import contextlib
import json
import os
import platform
import re
import signal
import subprocess
import sys
import time
from pathlib import Path

PROGRAM = os.environ["PROGRAM"]
CPUS = sorted(os.sched_getaffinity(0))
SET_MEMPOLICY = {"x86_64": 238, "aarch64": 237}.get(platform.machine())
ONLINE = Path("/sys/devices/system/node/online")

# Hashing releases Python's lock, so these threads really run side by side.
JOB = f"""
import ctypes, hashlib, os, threading, time
libc = ctypes.CDLL(None)
deadline = time.monotonic() + 60

def work(cpu):
    os.sched_setaffinity(0, [cpu])
    while time.monotonic() < deadline:
        hashlib.sha256(memoryview(data)[:1 << 22])

def start_workers():
    for cpu in {CPUS[:4]}:
        threading.Thread(target=work, args=[cpu]).start()

def interleave():
    node_0 = ctypes.c_ulong(1)
    assert libc.syscall({SET_MEMPOLICY}, 3, ctypes.byref(node_0), ctypes.c_ulong(64)) == 0

def churn():
    while time.monotonic() < deadline:
        threading.Thread(target=time.sleep, args=[0.001]).start()

def in_steps():
    while time.monotonic() < deadline:
        threads = [threading.Thread(target=step, args=[cpu]) for cpu in {CPUS[:2]}]
        for thread in threads:
            thread.start()
        for thread in threads:
            thread.join()

def step(cpu):
    os.sched_setaffinity(0, [cpu])
    hashlib.sha256(memoryview(data)[:1 << 23])

def ready():
    print(flush=True)

data = bytearray(b"x") * (256 << 20)
"""


def write_layout():
    files = {}
    for node, cpus in enumerate([CPUS[:1], CPUS[1:]]):
        sizes = {"MemTotal": 8 << 20, "MemFree": 4 << 20, "Active(file)": 0, "Inactive(file)": 0}
        files[f"node/node{node}/meminfo"] = "".join(
            f"Node {node} {name}: {size} kB\n" for name, size in sizes.items()
        )
        files[f"node/node{node}/cpulist"] = ",".join(map(str, cpus))
        files[f"node/node{node}/distance"] = ["10 21", "21 10"][node]
    for cpu in CPUS:
        files[f"cpu/cpu{cpu}/topology/thread_siblings_list"] = str(cpu)
    for name, text in files.items():
        path = Path("layout", name)
        path.parent.mkdir(parents=True, exist_ok=True)
        path.write_text(text)


@contextlib.contextmanager
def job(code):
    process = subprocess.Popen([sys.executable, "-c", JOB + code], stdout=subprocess.PIPE)
    try:
        assert process.stdout.readline() == b"\n"
        yield process
    finally:
        process.kill()
        process.wait()


def start(*arguments):
    return subprocess.Popen([PROGRAM, *map(str, arguments)], stdout=subprocess.PIPE, text=True)


def finish(watcher):
    report = watcher.communicate(timeout=50)[0]
    assert watcher.returncode == 0, watcher.returncode
    return report


def watch(process, *options):
    return finish(start("watch", process.pid, "--for", "1s", "--every", "100ms", *options))


def expect(report, pattern):
    assert re.search(pattern, report), f"expected {pattern} in:\n{report}"


def wait_for_readings(name):
    for _ in range(300):
        if Path(name).exists() and Path(name).read_text().count("\n") >= 3:
            return
        time.sleep(0.1)
    sys.exit(f"{name} has no readings")


def test_real_layout():
    with job("ready(); time.sleep(60)") as process:
        report = watch(process)
    expect(report, r"256\.\d MiB .* default +100% on 0 +anonymous")
    expect(report, "This machine has one node")


def test_startup_thread():
    with job("start_workers(); ready()") as process:
        report = watch(process, "--layout", "layout", "--save", "startup")
    assert finish(start("report", "startup")) == report

    # The real kernel says that the job may only use node 0, so allow it the made-up node too.
    saved = Path("startup").read_text()
    Path("allowed").write_text(saved.replace('"allowed_nodes":"0"', '"allowed_nodes":"0-1"'))
    expect(finish(start("report", "allowed")), "MISTAKE: memory looks claimed by one startup thread")


def test_interleaving():
    with job("interleave(); start_workers(); ready()") as process:
        report = watch(process, "--layout", "layout")
    expect(report, "No placement mistake was recognized")
    expect(report, "It was launched interleaved")


def test_threads_that_come_and_go():
    with job("ready(); churn()") as process:
        expect(watch(process, "--every", "1ms"), r"256\.\d MiB")


def test_work_of_threads_that_have_ended():
    with job("ready(); in_steps()") as process:
        watch(process, "--save", "steps")
    first, *_, last = map(json.loads, Path("steps").read_text().splitlines()[1:])
    in_threads = sum(thread["ticks"] for thread in last["threads"])
    assert last["ticks"] > max(first["ticks"], in_threads), (first["ticks"], last["ticks"], in_threads)


def test_main_thread_ends_first():
    with job("start_workers(); ready(); libc.pthread_exit(None)") as process:
        time.sleep(0.2)
        expect(watch(process), r"256\.\d MiB")


def test_ending_early():
    with job("start_workers(); ready()") as process:
        options = ["watch", process.pid, "--for", "1h", "--every", "50ms", "--save"]
        interrupted, outlasting = start(*options, "interrupted"), start(*options, "outlasting")
        try:
            wait_for_readings("interrupted")
            wait_for_readings("outlasting")
            interrupted.send_signal(signal.SIGINT)
            expect(finish(interrupted), r"256\.\d MiB")

            process.kill()  # It stays a zombie until the end of this block.
            expect(finish(outlasting), r"256\.\d MiB")
        finally:
            interrupted.kill()
            outlasting.kill()


if len(CPUS) < 2 or not SET_MEMPOLICY or not ONLINE.exists() or ONLINE.read_text() != "0\n":
    Path(os.environ["SKIP_FILE"]).write_text("needs two CPUs, and a NUMA kernel with just one node")
    sys.exit()

write_layout()
test_real_layout()
test_startup_thread()
test_interleaving()
test_threads_that_come_and_go()
test_work_of_threads_that_have_ended()
test_main_thread_ends_first()
test_ending_early()
