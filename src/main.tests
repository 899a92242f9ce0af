// These tests run the real main on a simulated machine.
import sim
import tasks
import server/scenarios {
  CommandResult, main_host, read_file, remove_file, run_command, start_command, write_file,
}
import ./reports/expected { expected_report }
import ./startups { filling, leaving, meshing, settling }
import ./testing/builders { job, reading, region, thread, tree_job, two_nodes }
import ./testing/kernel_files {
  child_files, meminfo, process_files, stat, system_files, system_folder,
}
import ./testing/random_process { draw_process }
import ./testing/random_tree { draw_tree }

const startup: [u8] = embed "../examples/startup.jsonl"
const wandered: [u8] = embed "../examples/wandered.jsonl"
const interleaved: [u8] = embed "../examples/interleaved.jsonl"
const ranks: [u8] = embed "../examples/ranks.jsonl"

fn saved_lines() -> List<Text> {
  [job(two_nodes).line()] + List.filled_by(3, second => {
    seen = [thread(100, 0, second * 100), thread(101, 4, second * 100)]
    reading(two_nodes, second, seen, [region([8, 0])]).line()
  })
}

fn with_file(contents: Str, scene: fn()) {
  scenarios.run(main, autostart: false, files: [("in", contents)], scene)
}

fn refusal(message: Str) -> CommandResult {
  CommandResult { exit_code: 1, stderr: "farside: {message}\n" }
}

test "saved readings come from a file or standard input" with scenarios {
  contents = saved_lines().join("")
  with_file(contents, () => {
    result = run_command("report in")
    expect result.exit_code == 0 and result.stderr == ""
    expect result.stdout.starts_with("solver (pid 100): 3 readings over 2.0 s")
    expect run_command("report -", input: contents) == result
  })
}

test "a job that's saved gets the report that it had before" (seed: u64) with scenarios {
  made = draw_process(seed)
  lines = [job(made.layout).line()] + made.readings().map(taken => taken.line())
  with_file(lines.join(""), () => {
    expect run_command("report in") == CommandResult { stdout: report.text(made.history()) }
  })
}

fn mistakes_and_commands(readings: [u8]) -> List<Text> {
  lines = run_command("report -", input: readings).stdout.lines()
  lines
    .filter(line => line.contains("MISTAKE") or line.contains("numactl"))
    .map(line => copy line.trim())
}

test "each example gets its diagnosis and its recommendation" with scenarios {
  with_file("", () => {
    expect mistakes_and_commands(startup) == [
      "MISTAKE: memory looks claimed by one startup thread",
      "numactl --cpunodebind=0-1 --interleave=0-1 COMMAND",
    ]
    expect mistakes_and_commands(wandered)
      == ["MISTAKE: 2 threads wandered away", "numactl --cpunodebind=0 --membind=0 COMMAND"]
    expect mistakes_and_commands(interleaved) == []
    expect run_command("report -", input: interleaved).stdout.contains("deliberate interleaving")
  })
}

test "half a line at the end is left out, with a warning" with scenarios {
  contents = saved_lines().join("")
  with_file(contents[..contents.size - 40], () => {
    result = run_command("report in")
    expect result.exit_code == 0 and result.stdout.contains("2 readings over 1.0 s")
    expect result.stderr == "farside: the last reading is incomplete, and was left out\n"
  })
}

test "a whole last line that's damaged isn't passed off as one that was cut short" with scenarios {
  lines = saved_lines()
  with_file(lines[..3].join("") + lines[3].replace("threads\"", "threads"), () => {
    result = run_command("report in")
    expect result.exit_code == 1 and result.stderr.starts_with("farside: line 4: not what")
  })
}

test "a last line is left out if it was cut anywhere, and refused if it then ends" (at: u16)
    with scenarios {
  lines = saved_lines()
  start = lines[..3].join("")
  part = lines[3][..1 + Int(at) % (lines[3].size - 2)]
  with_file("", () => {
    cut = run_command("report -", input: start + part)
    expect cut.exit_code == 0 and cut.stdout == run_command("report -", input: start).stdout
    expect run_command("report -", input: start + part + each("\n", "\r\n")).exit_code == 1
  })
}

test "other damage is refused, with its line" with scenarios {
  lines = saved_lines()
  start = lines[0] + lines[1]
  with_file("", () => {
    expect run_command("report in") == refusal("line 1: the file ends before its first reading")
    expect run_command("report -", input: start + lines[3] + lines[2])
      == refusal("line 4: the reading is earlier than the one before it")
    expect run_command("report -", input: start + lines[2].replace("N0", "N7"))
      == refusal("line 3: a region has pages on a node that isn't in the layout")

    for rest in ["\{\n" + lines[2], "\{}\n"] {
      result = run_command("report -", input: start + rest)
      expect result.exit_code == 1 and result.stdout == ""
      expect result.stderr.starts_with("farside: line 3: not what `farside watch --save` writes")
    }
  })
}

test "a missing file, a wrong command and help" with scenarios {
  with_file("", () => {
    expect run_command("report x") == refusal(`"x": no such file or folder`)
    expect run_command("guess").exit_code == 2
    expect run_command("--help").stdout.contains("usage")
  })
}

test "the ranks of a saved tree are placed together" with scenarios {
  with_file("", () => {
    expect run_command("report -", input: ranks)
      == CommandResult { stdout: expected_report("ranks") }
  })
}

test "one process of a tree gets its own report, as far as its findings" with scenarios {
  with_file("", () => {
    expect run_command("report - --process 103", input: ranks)
      == CommandResult { stdout: expected_report("ranks_process_103") }

    expect run_command("report - --process 105", input: ranks)
      == refusal("the readings have no process 105")
  })
}

test "so does the process in a file that has just one" with scenarios {
  with_file(saved_lines().join(""), () => {
    expect run_command("report in --process 100").stdout
      == run_command("report in").stdout.cut_text("\nPlacements\n").0
    expect run_command("report in --process 101") == refusal("the readings have no process 101")
  })
}

test "a tree's file may be cut short, but not damaged" with scenarios {
  whole = ranks.utf8_lossy()
  with_file("", () => {
    cut = run_command("report -", input: whole[..whole.size - 40])
    expect cut.exit_code == 0 and cut.stdout.starts_with("mpirun (pid 100): 1 reading over 0.0 s")
    expect cut.stderr == "farside: the last reading is incomplete, and was left out\n"
    expect run_command("report -", input: whole.replace(`"pid":102`, `"pid":101`))
      == refusal("line 2: the reading has two processes with one pid")
    expect run_command("report -", input: whole + saved_lines()[3]).stderr
      .starts_with("farside: line 4: not what `farside watch --save` writes")
  })
}

// `rest` begins with the time.
fn report_from(contents: Str, rest: Str) -> Text {
  result = run_command("report - --from {rest}", input: contents)
  expect result.exit_code == 0 and result.stderr == ""
  result.stdout
}

test "threads that settled before --from haven't wandered" with scenarios {
  with_file("", () => {
    expect report_from(settling(), "3s") == expected_report("settling_from_3s")

    expect report_from(settling(), "0s") == expected_report("settling_from_0s")
  })
}

test "threads that left before --from aren't said to have left before the watch" with scenarios {
  with_file("", () => {
    expect report_from(leaving(), "3s") == expected_report("leaving_from_3s")
  })
}

test "growth before --from isn't evidence" with scenarios {
  with_file("", () => {
    expect report_from(filling(), "1500ms") == expected_report("filling_from_1500ms")
  })
}

test "the last reading alone shows no work" with scenarios {
  with_file("", () => {
    expect report_from(settling(), "5s") == expected_report("settling_from_5s")
  })
}

test "a mesher that ended before --from leaves a plan for ranks" with scenarios {
  with_file("", () => {
    expect report_from(meshing(), "2s") == expected_report("meshing_from_2s")

    expect report_from(meshing(), "3s --process 103")
      == expected_report("meshing_from_3s_process_103")
  })
}

test "--from needs a reading, and --process needs a process that's in one" with scenarios {
  with_file(each(settling(), meshing()), () => {
    for rest in ["1m", "5000001us", "1m --process 100", "300000000h"] {
      expect run_command("report in --from {rest}")
        == refusal("there's no reading that far into the watch")
    }

    expect run_command("report in --from 2s --process 101")
      == refusal("the readings have no process 101")
  })
}

test "--from is timed from the beginning of the watch, even for a later process" with scenarios {
  with_file("", () => {
    expect report_from(meshing(), "1s --process 102")
      .starts_with("From 1.0 s into the watch\nsolver (pid 102): 4 readings over 3.0 s")
  })
}

test "--from takes a time, and only for a report" with scenarios {
  with_file(settling(), () => {
    for rest in ["", "3", "soon", "-1s"] {
      result = run_command("report in --from {rest}")
      expect result.exit_code == 2 and result.stdout == ""
    }

    expect run_command("watch 100 --from 1s").exit_code == 2
  })
}

test "damage is refused as before, on either side of --from" with scenarios {
  (whole, damaged) = each(("N0=9", "N7=9"), (`"cpu":0`, `"cpu":99`), ("spare", "spar"))
  var lines = each(settling(), meshing()).lines().map(line => "{line}\n")
  at = each(2, 4, 5)
  lines[at] = lines[at].replace(whole, damaged)
  with_file(lines.join(""), () => {
    before = run_command("report in")
    expect before.exit_code == 1 and before.stderr.starts_with("farside: line {at + 1}: ")
    for time in ["3s", "1m"] { expect run_command("report in --from {time}") == before }
  })
}

test "--from 0s only adds a line" (seed: u64) with scenarios {
  made = draw_process(seed)
  tree = draw_tree(seed)
  alone = job(made.layout).line() + made.readings().map(taken => taken.line()).join("")
  together = tree_job(tree.layout).line() + tree.readings().map(taken => taken.line()).join("")
  with_file("", () => {
    for (contents, rest) in [(alone, ""), (together, ""), (together, " --process 102")] {
      expect report_from(contents, "0s{rest}")
        == "From 0.0 s into the watch\n" + run_command("report -{rest}", input: contents).stdout
    }
  })
}

fn with_live_job(scene: fn()) {
  // The reports give the length of the watch, which slow reads would add to.
  sim.set_max_delay(0ms)
  scenarios.run(main, autostart: false, () => {
    for (path, contents) in system_files() + process_files() { write_file(path, contents) }
    scene()
  })
}

test "saved readings give the same report as the watch that saved them" with scenarios {
  with_live_job(() => {
    watcher = start_command("watch 100 --for 3s --save out")
    _ = tasks.sleep(500ms)
    for second in 1..=3 {
      write_file("/proc/100/task/100/stat", stat(100, 0, second * 100))
      write_file("/proc/100/task/99/stat", stat(99, 4, second * 100))
      _ = tasks.sleep(1s)
    }

    expect watcher.wait_for_exit(1s) == 0
    expect watcher.stdout().contains("4 readings over 3.0 s, with up to 2 busy threads")
    expect run_command("report out") == CommandResult { stdout: watcher.stdout() }
  })
}

test "so they do when memory, its peak, its cpuset and the room for it change during the watch"
    with scenarios {
  with_live_job(() => {
    watcher = start_command("watch 100 --for 3s --save out")
    _ = tasks.sleep(500ms)
    for second, size in [6, 9, 2] {
      huge = "7e00 default huge N10={size / 3} kernelpagesize_kB=2048"
      write_file("/proc/100/task/100/numa_maps", "{region([size])}\n{huge}\n")
      write_file(
        "/proc/100/task/100/status",
        "VmHWM:\t{(9 + second) << 20} kB\nCpus_allowed_list:\t0-7\nMems_allowed_list:\t10\n",
      )
      write_file("/proc/100/task/100/stat", stat(100, 4, (second + 1) * 100))
      write_file(
        "{system_folder}/node/node10/hugepages/hugepages-2048kB/free_hugepages",
        "{4 - size / 3}",
      )
      write_file("{system_folder}/node/node10/meminfo", meminfo(10, free_gib: size + 5))
      _ = tasks.sleep(1s)
    }

    expect watcher.wait_for_exit(1s) == 0
    expect watcher.stdout().contains("--cpunodebind=10 --membind=10 COMMAND")
    expect watcher.stdout().ends_with("node 10  11.0 GiB  of  16.0 GiB\n")
    expect run_command("report out") == CommandResult { stdout: watcher.stdout() }
  })
}

// Watches a job that starts a thread on each of these CPUs for every step, a few hundredths of a
// second long. Each reading catches the first few of them, just after they've started.
fn watch_steps(cpus: [Int], caught: Size, main_ticks: Int) -> Text {
  watcher = start_command("watch 100 --for 3s --save out")
  _ = tasks.sleep(500ms)
  for second in 1..=3 {
    write_file("/proc/100/stat", stat(100, 0, second * (main_ticks + cpus.size * 100)))
    write_file("/proc/100/task/100/stat", stat(100, 0, second * main_ticks, state: "S"))
    write_file("/proc/100/task/99/stat", stat(99, 4, 0, state: "S"))
    for at, cpu in cpus[..caught] {
      write_file("/proc/100/task/{200 + at}/stat", stat(200 + at, cpu, 0, started: second * 100))
      write_file("/proc/100/task/{200 + at}/status", "Cpus_allowed_list:\t0-7\n")
    }

    _ = tasks.sleep(1s)
  }

  expect watcher.wait_for_exit(1s) == 0
  expect run_command("report out") == CommandResult { stdout: watcher.stdout() }
  watcher.stdout()
}

test "a job that starts its threads afresh for each step isn't squeezed onto one node"
    with scenarios {
  with_live_job(() => {
    written = watch_steps([0, 2, 4, 6], caught: 4, main_ticks: 5)
    expect written.contains("with up to 4 busy threads")
    expect written.contains("MISTAKE: memory looks claimed by one startup thread")
    expect written.contains("numactl --cpunodebind=0,10 --interleave=0,10 COMMAND")
  })
}

type Count = Int where 0 <= it <= 4
type MainTicks = Int where 0 <= it <= 100

test "however few of its threads are caught, a job is never given fewer cores than it kept busy" (
  workers: Count,
  caught: Count,
  main_ticks: MainTicks,
) with scenarios {
  with_live_job(() => {
    written = watch_steps([0, 2, 4, 6][..workers], min(caught, workers), main_ticks)
    busy = written.cut_text("with up to ").1?.words().first()?.to_int() else panic("it's there")
    expect busy >= workers
    if workers > 2 { expect not written.contains("--membind") }
  })
}

fn all_files() -> Map<Text, List<u8>> { main_host().edit_disk(disk => copy disk.files) }

test "the only change to any file is the new one that --save names" with scenarios {
  with_live_job(() => {
    before = all_files()
    expect run_command("watch 100 --for 2s").exit_code == 0
    expect all_files() == before

    expect run_command("watch 100 --for 2s --save out").exit_code == 0
    var after = all_files()
    expect run_command("report out").exit_code == 0
    expect all_files() == after
    expect after.swap_remove("out") is not none
    expect after == before
  })
}

type Ending = interrupt | terminate | job_ends

test "a watch that ends early reports what it has" with scenarios {
  with_live_job(() => {
    watcher = start_command("watch 100 --for 1h --save out")
    _ = tasks.sleep(2500ms)
    match each(Ending.all) {
      :interrupt => watcher.signal(:int)
      :terminate => watcher.signal(:term)
      :job_ends => remove_file("/proc/100/stat")
    }

    expect watcher.wait_for_exit(2s) == 0
    expect watcher.stdout().contains("3 readings over 2.0 s")
    expect run_command("report out") == CommandResult { stdout: watcher.stdout() }
  })
}

test "a watch that's killed leaves its readings" with scenarios {
  with_live_job(() => {
    watcher = start_command("watch 100 --for 1h --save out")
    _ = tasks.sleep(2500ms)
    watcher.signal(:kill)
    expect run_command("report out").stdout.contains("3 readings over 2.0 s")
  })
}

test "an existing file isn't overwritten" with scenarios {
  with_live_job(() => {
    write_file("out", "yesterday's readings")
    expect run_command("watch 100 --save out") == refusal(`"out": it already exists`)
    expect read_file("out") == "yesterday's readings"
  })
}

test "of two watches that save to one file, just one does" with scenarios {
  with_live_job(() => {
    watchers = [start_command("watch 100 --save out"), start_command("watch 100 --save out")]
    expect watchers.map(watcher => watcher.wait_for_exit(1m) else -1).sorted() == [0, 1]
    expect run_command("report out").stdout == watchers[0].stdout() + watchers[1].stdout()
  })
}

test "a watch needs a process and a time" with scenarios {
  with_live_job(() => {
    expect run_command("watch 5 --save out")
      == refusal("no process 5 is running with memory of its own")
    expect read_file("out") is none
    expect run_command(each("watch", "watch x", "watch 100 --every 0s")).exit_code == 2
  })
}

const secret = "hunter2"

// Writes the files of two ranks under process 100, which have each used this much CPU time.
fn run_ranks(ticks: Int) {
  for rank in 0..2 {
    environ: List<Text> = ["TOKEN={secret}", "OMPI_COMM_WORLD_RANK={secret}", "PMI_RANK={rank}"]
    for (path, contents) in child_files(101 + rank, 100, ticks, environ: environ) {
      write_file(path, contents)
    }
  }
}

test "a tree's ranks are placed together, and nothing else of their environments is kept"
    with scenarios {
  with_live_job(() => {
    watcher = start_command("watch 100 --tree --for 3s --save out")
    _ = tasks.sleep(500ms)
    for second in 1..=3 {
      run_ranks(second * 100)
      _ = tasks.sleep(1s)
    }

    expect watcher.wait_for_exit(1s) == 0 and watcher.stderr() == ""
    written = watcher.stdout()
    expect written.starts_with(
      "solver (pid 100): 4 readings over 3.0 s, with 2 workers and 1 helper"
    )
    expect written.contains("ranks 0-1  numactl --cpunodebind=0 --membind=0 COMMAND")
    expect run_command("report out") == CommandResult { stdout: written }

    saved = read_file("out") else panic("it was saved")
    expect saved.contains(`{"pid":102,"started":7,"name":"solver","rank":1,"high_water":`)
    for word in [secret, "TOKEN", "RANK"] { expect not (saved + written).contains(word) }
  })
}

test "without --tree, children and ranks aren't looked at" with scenarios {
  with_live_job(() => {
    run_ranks(0)
    expect run_command("watch 101 --for 1s --save out").exit_code == 0
    expect read_file("out")?.contains("rank") == false
    expect run_command("watch 100 --for 1s --save all").exit_code == 0
    expect run_command("report all --process 101").exit_code == 1
  })
}

test "a tree is watched while any process is left, unless it's stopped" with scenarios {
  with_live_job(() => {
    run_ranks(0)
    watcher = start_command("watch 100 --tree --for 1h --save out")
    _ = tasks.sleep(500ms)
    for pid in [100, 101] { remove_file("/proc/{pid}/stat") }
    _ = tasks.sleep(2s)
    match each(Ending.all) {
      :interrupt => watcher.signal(:int)
      :terminate => watcher.signal(:term)
      :job_ends => remove_file("/proc/102/stat")
    }

    expect watcher.wait_for_exit(2s) == 0
    expect run_command("report out") == CommandResult { stdout: watcher.stdout() }
    expect run_command("report out --process 102").stdout.contains("3 readings over 2.0 s")
  })
}

test "a descendant that may not be read gets one warning" with scenarios {
  with_live_job(() => {
    run_ranks(0)
    main_host().edit_disk(disk => disk.denied = ["/proc/101/task/101/numa_maps"])
    result = run_command("watch 100 --tree --for 3s --save out")
    expect result.exit_code == 0
    expect result.stderr == "farside: process 101 may not be read, and was left out\n"
    expect ["101", "102"].map(pid => run_command("report out --process {pid}").exit_code) == [1, 0]
    expect run_command("watch 101 --tree").exit_code == 1
  })
}

test "a watch of a tree needs a process, and changes no file but a new one" with scenarios {
  with_live_job(() => {
    run_ranks(0)
    write_file("out", "yesterday's readings")
    before = all_files()
    expect run_command("watch 5 --tree --save new")
      == refusal("no process 5 is running with memory of its own")
    expect run_command("watch 100 --tree --save out") == refusal(`"out": it already exists`)
    expect run_command("watch 100 --tree --for 2s").exit_code == 0
    expect all_files() == before
  })
}
