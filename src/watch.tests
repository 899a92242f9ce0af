import tasks
import server/scenarios {
  CommandResult, main_host, read_file, remove_file, run_command, start_command, write_file,
}
import ./main { refusal, with_live_job }
import ./testing/builders { region }
import ./testing/kernel_files { child_files, meminfo, stat, system_folder }

test "saved readings give the same report as the watch that saved them" with scenarios {
  with_live_job(() => {
    watcher = start_command("watch 100 --for 3s --save out")
    _ = tasks.sleep(500ms)
    for second in 1..=3 {
      write_file("/proc/100/task/100/stat", stat(100, 0, second * 100))
      write_file("/proc/100/task/99/stat", stat(99, 4, second * 100))
      _ = tasks.sleep(1s)
    }

    expect watcher.wait_for_exit(1s) == 0
    expect watcher.stdout().contains("4 readings over 3.0 s, with up to 2 busy threads")
    expect run_command("report out") == CommandResult { stdout: watcher.stdout() }
  })
}

test "so they do when memory, its peak, its cpuset and the room for it change during the watch"
    with scenarios {
  with_live_job(() => {
    watcher = start_command("watch 100 --for 3s --save out")
    _ = tasks.sleep(500ms)
    for second, size in [6, 9, 2] {
      huge = "7e00 default huge N10={size / 3} kernelpagesize_kB=2048"
      write_file("/proc/100/task/100/numa_maps", "{region([size])}\n{huge}\n")
      write_file(
        "/proc/100/task/100/status",
        "VmHWM:\t{(9 + second) << 20} kB\nCpus_allowed_list:\t0-7\nMems_allowed_list:\t10\n",
      )
      write_file("/proc/100/task/100/stat", stat(100, 4, (second + 1) * 100))
      write_file(
        "{system_folder}/node/node10/hugepages/hugepages-2048kB/free_hugepages",
        "{4 - size / 3}",
      )
      write_file("{system_folder}/node/node10/meminfo", meminfo(10, free_gib: size + 5))
      _ = tasks.sleep(1s)
    }

    expect watcher.wait_for_exit(1s) == 0
    expect watcher.stdout().contains("--cpunodebind=10 --membind=10 COMMAND")
    expect watcher.stdout().ends_with("node 10  11.0 GiB  of  16.0 GiB\n")
    expect run_command("report out") == CommandResult { stdout: watcher.stdout() }
  })
}

// Watches a job that starts a thread on each of these CPUs for every step, a few hundredths of a
// second long. Each reading catches the first few of them, just after they've started.
fn watch_steps(cpus: [Int], caught: Size, main_ticks: Int) -> Text {
  watcher = start_command("watch 100 --for 3s --save out")
  _ = tasks.sleep(500ms)
  for second in 1..=3 {
    write_file("/proc/100/stat", stat(100, 0, second * (main_ticks + cpus.size * 100)))
    write_file("/proc/100/task/100/stat", stat(100, 0, second * main_ticks, state: "S"))
    write_file("/proc/100/task/99/stat", stat(99, 4, 0, state: "S"))
    for at, cpu in cpus[..caught] {
      write_file("/proc/100/task/{200 + at}/stat", stat(200 + at, cpu, 0, started: second * 100))
      write_file("/proc/100/task/{200 + at}/status", "Cpus_allowed_list:\t0-7\n")
    }

    _ = tasks.sleep(1s)
  }

  expect watcher.wait_for_exit(1s) == 0
  expect run_command("report out") == CommandResult { stdout: watcher.stdout() }
  watcher.stdout()
}

test "a job that starts its threads afresh for each step isn't squeezed onto one node"
    with scenarios {
  with_live_job(() => {
    written = watch_steps([0, 2, 4, 6], caught: 4, main_ticks: 5)
    expect written.contains("with up to 4 busy threads")
    expect written.contains("MISTAKE: memory looks claimed by one startup thread")
    expect written.contains("numactl --cpunodebind=0,10 --interleave=0,10 COMMAND")
  })
}

type Count = Int where 0 <= it <= 4
type MainTicks = Int where 0 <= it <= 100

test "however few of its threads are caught, a job is never given fewer cores than it kept busy" (
  workers: Count,
  caught: Count,
  main_ticks: MainTicks,
) with scenarios {
  with_live_job(() => {
    written = watch_steps([0, 2, 4, 6][..workers], min(caught, workers), main_ticks)
    busy = written.cut_text("with up to ").1?.words().first()?.to_int() else panic("it's there")
    expect busy >= workers
    if workers > 2 { expect not written.contains("--membind") }
  })
}

fn all_files() -> Map<Text, List<u8>> { main_host().edit_disk(disk => copy disk.files) }

test "the only change to any file is the new one that --save names" with scenarios {
  with_live_job(() => {
    before = all_files()
    expect run_command("watch 100 --for 2s").exit_code == 0
    expect all_files() == before

    expect run_command("watch 100 --for 2s --save out").exit_code == 0
    var after = all_files()
    expect run_command("report out").exit_code == 0
    expect all_files() == after
    expect after.swap_remove("out") is not none
    expect after == before
  })
}

type Ending = interrupt | terminate | job_ends

test "a watch that ends early reports what it has" with scenarios {
  with_live_job(() => {
    watcher = start_command("watch 100 --for 1h --save out")
    _ = tasks.sleep(2500ms)
    match each(Ending.all) {
      :interrupt => watcher.signal(:int)
      :terminate => watcher.signal(:term)
      :job_ends => remove_file("/proc/100/stat")
    }

    expect watcher.wait_for_exit(2s) == 0
    expect watcher.stdout().contains("3 readings over 2.0 s")
    expect run_command("report out") == CommandResult { stdout: watcher.stdout() }
  })
}

test "a watch that's killed leaves its readings" with scenarios {
  with_live_job(() => {
    watcher = start_command("watch 100 --for 1h --save out")
    _ = tasks.sleep(2500ms)
    watcher.signal(:kill)
    expect run_command("report out").stdout.contains("3 readings over 2.0 s")
  })
}

test "an existing file isn't overwritten" with scenarios {
  with_live_job(() => {
    write_file("out", "yesterday's readings")
    expect run_command("watch 100 --save out") == refusal(`"out": it already exists`)
    expect read_file("out") == "yesterday's readings"
  })
}

test "of two watches that save to one file, just one does" with scenarios {
  with_live_job(() => {
    watchers = [start_command("watch 100 --save out"), start_command("watch 100 --save out")]
    expect watchers.map(watcher => watcher.wait_for_exit(1m) else -1).sorted() == [0, 1]
    expect run_command("report out").stdout == watchers[0].stdout() + watchers[1].stdout()
  })
}

test "a watch needs a process and a time" with scenarios {
  with_live_job(() => {
    expect run_command("watch 5 --save out")
      == refusal("no process 5 is running with memory of its own")
    expect read_file("out") is none
    expect run_command(each("watch", "watch x", "watch 100 --every 0s")).exit_code == 2
  })
}

const secret = "hunter2"

// Writes the files of two ranks under process 100, which have each used this much CPU time.
fn run_ranks(ticks: Int) {
  for rank in 0..2 {
    environ: List<Text> = ["TOKEN={secret}", "OMPI_COMM_WORLD_RANK={secret}", "PMI_RANK={rank}"]
    for (path, contents) in child_files(101 + rank, 100, ticks, environ: environ) {
      write_file(path, contents)
    }
  }
}

test "a tree's ranks are placed together, and nothing else of their environments is kept"
    with scenarios {
  with_live_job(() => {
    watcher = start_command("watch 100 --tree --for 3s --save out")
    _ = tasks.sleep(500ms)
    for second in 1..=3 {
      run_ranks(second * 100)
      _ = tasks.sleep(1s)
    }

    expect watcher.wait_for_exit(1s) == 0 and watcher.stderr() == ""
    written = watcher.stdout()
    expect written.starts_with(
      "solver (pid 100): 4 readings over 3.0 s, with 2 workers and 1 helper"
    )
    expect written.contains("ranks 0-1  numactl --cpunodebind=0 --membind=0 COMMAND")
    expect run_command("report out") == CommandResult { stdout: written }

    saved = read_file("out") else panic("it was saved")
    expect saved.contains(`{"pid":102,"started":7,"name":"solver","rank":1,"high_water":`)
    for word in [secret, "TOKEN", "RANK"] { expect not (saved + written).contains(word) }
  })
}

test "without --tree, children and ranks aren't looked at" with scenarios {
  with_live_job(() => {
    run_ranks(0)
    expect run_command("watch 101 --for 1s --save out").exit_code == 0
    expect read_file("out")?.contains("rank") == false
    expect run_command("watch 100 --for 1s --save all").exit_code == 0
    expect run_command("report all --process 101").exit_code == 1
  })
}

test "a tree is watched while any process is left, unless it's stopped" with scenarios {
  with_live_job(() => {
    run_ranks(0)
    watcher = start_command("watch 100 --tree --for 1h --save out")
    _ = tasks.sleep(500ms)
    for pid in [100, 101] { remove_file("/proc/{pid}/stat") }
    _ = tasks.sleep(2s)
    match each(Ending.all) {
      :interrupt => watcher.signal(:int)
      :terminate => watcher.signal(:term)
      :job_ends => remove_file("/proc/102/stat")
    }

    expect watcher.wait_for_exit(2s) == 0
    expect run_command("report out") == CommandResult { stdout: watcher.stdout() }
    expect run_command("report out --process 102").stdout.contains("3 readings over 2.0 s")
  })
}

test "a descendant that may not be read gets one warning" with scenarios {
  with_live_job(() => {
    run_ranks(0)
    main_host().edit_disk(disk => disk.denied = ["/proc/101/task/101/numa_maps"])
    result = run_command("watch 100 --tree --for 3s --save out")
    expect result.exit_code == 0
    expect result.stderr == "farside: process 101 may not be read, and was left out\n"
    expect ["101", "102"].map(pid => run_command("report out --process {pid}").exit_code) == [1, 0]
    expect run_command("watch 101 --tree").exit_code == 1
  })
}

test "a watch of a tree needs a process, and changes no file but a new one" with scenarios {
  with_live_job(() => {
    run_ranks(0)
    write_file("out", "yesterday's readings")
    before = all_files()
    expect run_command("watch 5 --tree --save new")
      == refusal("no process 5 is running with memory of its own")
    expect run_command("watch 100 --tree --save out") == refusal(`"out": it already exists`)
    expect run_command("watch 100 --tree --for 2s").exit_code == 0
    expect all_files() == before
  })
}
