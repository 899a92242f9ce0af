#!/usr/bin/env python3
"""Watches real processes through the real /proc.

Few test machines have two nodes, so the layout is made up: node 0 is the real one with just one of
its CPUs, and node 1 has the others. A job's pages then really are all on node 0.
"""
import contextlib
import json
import os
import platform
import re
import signal
import subprocess
import sys
import time
from pathlib import Path

PROGRAM = os.environ["PROGRAM"]
CPUS = sorted(os.sched_getaffinity(0))
SET_MEMPOLICY = {"x86_64": 238, "aarch64": 237}.get(platform.machine())
ONLINE = Path("/sys/devices/system/node/online")

# Hashing releases Python's lock, so these threads really run side by side.
JOB = f"""
import ctypes, hashlib, os, threading, time
libc = ctypes.CDLL(None)
deadline = time.monotonic() + 60

def work(cpu):
    os.sched_setaffinity(0, [cpu])
    while time.monotonic() < deadline:
        hashlib.sha256(memoryview(data)[:1 << 22])

def start_workers():
    for cpu in {CPUS[:4]}:
        threading.Thread(target=work, args=[cpu]).start()

def interleave():
    node_0 = ctypes.c_ulong(1)
    assert libc.syscall({SET_MEMPOLICY}, 3, ctypes.byref(node_0), ctypes.c_ulong(64)) == 0

def churn():
    while time.monotonic() < deadline:
        threading.Thread(target=time.sleep, args=[0.001]).start()

def in_steps():
    while time.monotonic() < deadline:
        threads = [threading.Thread(target=step, args=[cpu]) for cpu in {CPUS[:2]}]
        for thread in threads:
            thread.start()
        for thread in threads:
            thread.join()

def step(cpu):
    os.sched_setaffinity(0, [cpu])
    hashlib.sha256(memoryview(data)[:1 << 23])

def ready():
    print(flush=True)

data = bytearray(b"x") * (256 << 20)
"""


def write_layout():
    files = {}
    for node, cpus in enumerate([CPUS[:1], CPUS[1:]]):
        sizes = {"MemTotal": 8 << 20, "MemFree": 4 << 20, "Active(file)": 0, "Inactive(file)": 0}
        files[f"node/node{node}/meminfo"] = "".join(
            f"Node {node} {name}: {size} kB\n" for name, size in sizes.items()
        )
        files[f"node/node{node}/cpulist"] = ",".join(map(str, cpus))
        files[f"node/node{node}/distance"] = ["10 21", "21 10"][node]
    for cpu in CPUS:
        files[f"cpu/cpu{cpu}/topology/thread_siblings_list"] = str(cpu)
    for name, text in files.items():
        path = Path("layout", name)
        path.parent.mkdir(parents=True, exist_ok=True)
        path.write_text(text)


@contextlib.contextmanager
def job(code):
    process = subprocess.Popen([sys.executable, "-c", JOB + code], stdout=subprocess.PIPE)
    try:
        assert process.stdout.readline() == b"\n"
        yield process
    finally:
        process.kill()
        process.wait()


def start(*arguments):
    return subprocess.Popen([PROGRAM, *map(str, arguments)], stdout=subprocess.PIPE, text=True)


def finish(watcher):
    report = watcher.communicate(timeout=50)[0]
    assert watcher.returncode == 0, watcher.returncode
    return report


def watch(process, *options):
    return finish(start("watch", process.pid, "--for", "1s", "--every", "100ms", *options))


def expect(report, pattern):
    assert re.search(pattern, report), f"expected {pattern} in:\n{report}"


def wait_until(is_done):
    deadline = time.monotonic() + 30
    while not is_done():
        assert time.monotonic() < deadline, "waited too long"
        time.sleep(0.1)


def wait_for_readings(name, lines=3):
    wait_until(lambda: Path(name).exists() and Path(name).read_text().count("\n") >= lines)


def test_real_layout():
    with job("ready(); time.sleep(60)") as process:
        report = watch(process)
    expect(report, r"256\.\d MiB .* default +100% on 0 +anonymous")
    expect(report, "This machine has one node")


def test_startup_thread():
    with job("start_workers(); ready()") as process:
        report = watch(process, "--layout", "layout", "--save", "startup")
    assert finish(start("report", "startup")) == report

    # The real kernel says that the job may only use node 0, so allow it the made-up node too.
    saved = Path("startup").read_text()
    Path("allowed").write_text(saved.replace('"allowed_nodes":"0"', '"allowed_nodes":"0-1"'))
    expect(finish(start("report", "allowed")), "MISTAKE: memory looks claimed by one startup thread")


def test_interleaving():
    with job("interleave(); start_workers(); ready()") as process:
        report = watch(process, "--layout", "layout")
    expect(report, "No placement mistake was recognized")
    expect(report, "It was launched interleaved")


def test_interleaving_by_another_thread():
    code = """
def set_up():
    global data
    interleave()
    data = bytearray(b"x") * (512 << 20)
    start_workers()
    ready()
    time.sleep(60)

threading.Thread(target=set_up).start()
"""
    with job(code) as process:
        for options in [[], ["--tree"]]:
            report = watch(process, "--layout", "layout", *options)
            expect(report, r"512\.\d MiB .* interleave:0 ")
            expect(report, "No placement mistake was recognized")
            expect(report, "Note: deliberate interleaving")
            expect(report, "Launch it as before. It was launched interleaved")


def test_large_job_of_many_threads():
    # The block is at the kernel's choice of address, and then below the program itself.
    for address in [0, 1 << 20]:
        code = f"""
libc.mmap.restype = ctypes.c_void_p
block = libc.mmap(ctypes.c_void_p({address}), ctypes.c_size_t(1 << 30), 3, 0x22, -1, ctypes.c_long(0))
ctypes.memset(block, 1, 1 << 30)
for _ in range(500):
    threading.Thread(target=time.sleep, args=[60]).start()
ready()
"""
        with job(code) as process:
            began = time.monotonic()
            for thread in Path(f"/proc/{process.pid}/task").iterdir():
                (thread / "numa_maps").read_bytes()
            for_every_thread = time.monotonic() - began
            watch(process, "--save", f"many{address}")
        times = [json.loads(line)["after_ms"] for line in Path(f"many{address}").read_text().splitlines()[1:]]
        quickest = min((later - earlier for earlier, later in zip(times, times[1:-1])), default=1000) - 100
        assert quickest < for_every_thread * 1000 / 5, (times, for_every_thread)


def test_threads_that_come_and_go():
    with job("ready(); churn()") as process:
        expect(watch(process, "--every", "1ms"), r"256\.\d MiB")


def test_work_of_threads_that_have_ended():
    with job("ready(); in_steps()") as process:
        watch(process, "--save", "steps")
    first, *_, last = map(json.loads, Path("steps").read_text().splitlines()[1:])
    in_threads = sum(thread["ticks"] for thread in last["threads"])
    assert last["ticks"] > max(first["ticks"], in_threads), (first["ticks"], last["ticks"], in_threads)


def test_main_thread_ends_first():
    with job("start_workers(); ready(); libc.pthread_exit(None)") as process:
        time.sleep(0.2)
        expect(watch(process), r"256\.\d MiB")


def test_ending_early():
    with job("start_workers(); ready()") as process:
        options = ["watch", process.pid, "--for", "1h", "--every", "50ms", "--save"]
        interrupted, outlasting = start(*options, "interrupted"), start(*options, "outlasting")
        try:
            wait_for_readings("interrupted")
            wait_for_readings("outlasting")
            interrupted.send_signal(signal.SIGINT)
            expect(finish(interrupted), r"256\.\d MiB")

            process.kill()  # It stays a zombie until the end of this block.
            expect(finish(outlasting), r"256\.\d MiB")
        finally:
            interrupted.kill()
            outlasting.kill()


@contextlib.contextmanager
def script(text):
    """Runs a shell script in a group of its own, which is killed afterward."""
    settings = {"PYTHON": sys.executable, "JOB": JOB, "TOKEN": "hunter2"}
    process = subprocess.Popen(
        ["sh", "-c", text],
        env={**os.environ, **settings},
        stdin=subprocess.PIPE,
        stdout=subprocess.PIPE,
        start_new_session=True,
    )
    try:
        yield process
    finally:
        with contextlib.suppress(ProcessLookupError):
            os.killpg(process.pid, signal.SIGKILL)
        process.wait()


def rank(number, code):
    return f'OMPI_COMM_WORLD_RANK={number} "$PYTHON" -c "${{JOB}}{code}"'


def test_ranks():
    # The second rank's main thread ends, and takes the process's own view of its environment along.
    lives_on = f"threading.Thread(target=work, args=[{CPUS[1]}]).start(); ready(); libc.pthread_exit(None)"
    with script(f"{rank(0, f'ready(); work({CPUS[0]})')} & {rank(1, lives_on)} & wait") as process:
        assert process.stdout.readline() == process.stdout.readline() == b"\n"
        report = watch(process, "--tree", "--layout", "layout", "--save", "ranks")
    assert finish(start("report", "ranks")) == report
    expect(report, "with 2 workers and 1 helper")

    saved = Path("ranks").read_text()
    assert "hunter2" not in saved + report
    Path("allowed").write_text(saved.replace('"allowed_nodes":"0"', '"allowed_nodes":"0-1"'))
    report = finish(start("report", "allowed"))
    expect(report, "rank 0  numactl --cpunodebind=0 --membind=0 COMMAND")
    expect(report, "rank 1  numactl --cpunodebind=1 --membind=1 COMMAND")


def test_later_child_outlives_its_parent():
    with script(f"read line; {rank(7, f'ready(); work({CPUS[0]})')} & read line") as process:
        watcher = start("watch", process.pid, "--tree", "--for", "1h", "--every", "50ms", "--save", "orphan")
        try:
            wait_for_readings("orphan")
            os.write(process.stdin.fileno(), b"\n")
            wait_until(lambda: '"rank":7' in Path("orphan").read_text())
            process.stdin.close()
            process.wait()
            count = Path("orphan").read_text().count("\n")
            wait_for_readings("orphan", count + 10)
            os.killpg(process.pid, signal.SIGKILL)
            expect(finish(watcher), r"^python.* \(pid")
        finally:
            watcher.kill()


def test_processes_that_come_and_go():
    churn = "for i in $(seq 20000); do env true; done"
    # Those nearly always end before they can be read, so these last just long enough.
    brief = "for i in $(seq 2000); do sleep 0.02; done"
    command = '"$PROGRAM" watch $$ --tree --for 2s --every 1ms --save churn > /dev/null; echo $?'
    with script(f"{churn} & {churn} & {brief} & {command}") as process:
        assert process.stdout.readline() == b"0\n"
    readings = map(json.loads, Path("churn").read_text().splitlines()[1:])
    seen = [one for reading in readings for one in reading["processes"]]
    assert len({one["pid"] for one in seen}) > 4
    assert not any(one["name"] == Path(PROGRAM).name[:15] for one in seen), "it watched itself"


if len(CPUS) < 2 or not SET_MEMPOLICY or not ONLINE.exists() or ONLINE.read_text() != "0\n":
    Path(os.environ["SKIP_FILE"]).write_text("needs two CPUs, and a NUMA kernel with just one node")
    sys.exit()

write_layout()
test_real_layout()
test_startup_thread()
test_interleaving()
test_interleaving_by_another_thread()
test_large_job_of_many_threads()
test_threads_that_come_and_go()
test_work_of_threads_that_have_ended()
test_main_thread_ends_first()
test_ending_early()
test_ranks()
test_later_child_outlives_its_parent()
test_processes_that_come_and_go()
