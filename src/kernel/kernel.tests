// These tests read a made-up machine's /sys and /proc from a fake disk.
import io
import sim
import system { FakeDisk }
import ../ids
import ../layout { HugePool, Spare }
import ../readings { ProcessReading, Reading }
import ../testing/kernel_files { child_files, process_files, stat, system_files }
import ./live_process { Process }
import ./live_tree { Tree }
import ./machine { read_layout }
import ./reads { Unexpected, has_ended }

fn disk() -> FakeDisk {
  var made = FakeDisk.new()
  for (path, contents) in system_files() + process_files() {
    made.files[path] = copy contents.bytes
  }

  made
}

with Fs, Disk, FileInfo, FileControl = disk()

fn solver() -> Process {
  live_process.find(100, read_layout("/sys/devices/system")) else panic("it's running")
}

fn read_now(process: Process) -> Reading? { process.read("/sys/devices/system", 5) }

fn write(path: Str, contents: Str) { Fs.files[path] = copy contents.bytes }

test "the layout has each node's cores, size and distances" {
  nodes = read_layout("/sys/devices/system").nodes
  expect nodes.map(node => (Int(node.id), "{node.cpus}", Int(node.cores), Int(node.bytes)))
    == [(0, "0-3", 2, 16 << 30), (10, "4-7", 2, 16 << 30)]
  expect nodes[1].distances == [21, 10]
}

test "a layout that makes no sense is refused" {
  write("/sys/devices/system/node/node10/distance", each("10", "near far"))
  expect read_layout("/sys/devices/system") fails Unexpected { .. }
}

test "a reading has the threads, the regions and each node's spare memory" {
  reading = read_now(solver()) else panic("it's running")
  expect reading.threads.map(thread => (Int(thread.id), Int(thread.cpu))) == [(100, 0), (99, 4)]
  expect reading.numa_maps == ["7f00 default anon=1048576 N0=1048576 kernelpagesize_kB=4"]
  expect reading.high_water == 4 << 30 and reading.allowed_nodes == ids.of([0, 10])
  expect reading.spare[0] == Spare { free: 8 << 30, file_cache: 2 << 20 }
  expect reading.spare[1].huge_pools
    == [HugePool { page_size: 2 << 20, bytes: 8 << 20, free: 2 << 20 }]
}

test "a thread that ends before its policy is read doesn't end the watch" {
  _ = Fs.files.swap_remove(each("/proc/100/task/99/numa_maps", "/proc/100/task/100/maps"))
  expect read_now(solver())?.numa_maps.size == 1
}

test "a job is still read after its main thread has ended" {
  write("/proc/100/stat", stat(100, 0, 0, state: "Z"))
  write("/proc/100/task/100/stat", stat(100, 0, 0, state: "Z"))
  write("/proc/100/task/100/numa_maps", "")
  reading = read_now(solver()) else panic("one thread is running")
  expect reading.threads.size == 1 and reading.numa_maps.size == 1
}

test "a thread that ends while it's read is left out" {
  _ = Fs.files.swap_remove("/proc/100/task/99/status")
  expect read_now(solver())?.threads.size == 1
}

test "regions that were read as the job ended aren't used" {
  for id in [99, 100] {
    write("/proc/100/task/{id}/status", "Cpus_allowed_list:\t0-7\n")
  }

  expect read_now(solver()) is none
}

test "a new process with the same id isn't the job" {
  process = solver()
  write("/proc/100/stat", stat(100, 0, 0, started: 8))
  expect read_now(process) is none
}

test "being denied isn't taken for the job's end" {
  Fs.denied = ["/proc/100/task/100/numa_maps"]
  expect read_now(solver()) fails io.Error { reason: :denied, .. }
}

test "a summary that may not be read is refused for the process that was asked for" {
  Fs.denied = ["/proc/100/stat"]
  expect solver() fails Unexpected { file: "/proc/100/stat" }
  expect tree() fails Unexpected { file: "/proc/100/stat" }
}

table Asked    | policy: Str                | is_interleaved: Bool {
  nothing      | "default"                  | false
  binding      | "bind:0"                   | false
  many         | "prefer (many):0,10"       | false
  interleaving | "interleave:0,10"          | true
  one_node     | "interleave=static:10"     | true
  weights      | "weighted interleave:0,10" | true
}

// The kernel shows a thread's own policy for every region that has none.
fn seen_by(asked: Asked) -> List<Text> {
  [
    "55d0c0de0000 {asked.policy} file=/bin/solver N0=9 kernelpagesize_kB=4",
    "7ffc {asked.policy} stack",
  ]
}

test "if any thread interleaves, the memory is read as it sees it, and otherwise as the main one does" (
  main: Asked,
  others: List<(Asked, u8)>,
) {
  check_policies(main, others)
}

// Each of the other threads has its ticks.
fn check_policies(main: Asked, others: List<(Asked, u8)>) {
  end(100)
  start(100, 1)
  all_threads = [(main, u8(0))] + others
  for at, (asked, ticks) in all_threads {
    folder = "/proc/100/task/{100 + at}"
    write("{folder}/stat", stat(100 + at, 0, ticks))
    write("{folder}/status", "VmHWM:\t 36 kB\nCpus_allowed_list:\t0-7\n")
    write("{folder}/maps", "55d0c0de0000-55d0c0de9000 r--p 00000000 fe:00 7 /bin/solver\n")
    write("{folder}/numa_maps", seen_by(asked).join("\n") + "\n")
  }

  var watched = tree()
  for numa_maps in [read_now(solver())?.numa_maps else [], processes(edit watched)[0].numa_maps] {
    if main.is_interleaved or not others.any(other => other.0.is_interleaved) {
      expect numa_maps == seen_by(main)
    } else {
      expect others.any(other => other.0.is_interleaved and numa_maps == seen_by(other.0))
    }
  }
}

test "only the busiest thread is asked if the lowest region is very large" {
  for name in ["status", "maps"] {
    Fs.files["/proc/100/task/98/{name}"] = Fs.files["/proc/100/task/99/{name}"]
  }

  ticks = each(4, 6)
  write("/proc/100/task/99/stat", stat(99, 4, 5))
  write("/proc/100/task/98/stat", stat(98, 4, ticks))
  write("/proc/100/task/98/numa_maps", "7f00 interleave:0,10\n")
  expect (read_now(solver())?.numa_maps == ["7f00 interleave:0,10"]) == (ticks > 5)
}

test "slow reads don't hide a thread that interleaves" {
  sim.set_max_delay(50ms)
  check_policies(:binding, List.filled(30, (Asked.nothing, u8(1))) + [(Asked.weights, u8(0))])
}

fn start(pid: Int, parent: Int, started: Int = 7, environ: [Text] = []) {
  for (path, contents) in child_files(pid, parent, 0, started, environ) { write(path, contents) }
}

fn end(pid: Int) {
  Fs.files.retain((path, _) => not path.starts_with("/proc/{pid}/"))
}

fn tree() -> Tree {
  live_tree.find(100, read_layout("/sys/devices/system")) else panic("it's running")
}

fn processes(edit watched: Tree) -> List<ProcessReading> {
  watched.read("/sys/devices/system", 5)?.processes else []
}

fn pids(edit watched: Tree) -> List<Int> { processes(edit watched).map(one => Int(one.pid)) }

test "a tree has every descendant, even a later one, but no other process and not farside" {
  for (pid, parent) in [(1, 0), (50, 200), (200, 100), (201, 1), (202, 100)] { start(pid, parent) }
  write("/proc/self/stat", stat(202, 0, 0, parent: 100))
  var watched = tree()
  expect pids(edit watched) == [50, 100, 200]

  start(51, 50)
  expect pids(edit watched) == [50, 51, 100, 200]
}

test "a process is followed after its parent ends, until none is left" {
  start(101, 100)
  var watched = tree()
  expect pids(edit watched) == [100, 101]

  end(100)
  start(101, 1)
  start(102, 101)
  expect pids(edit watched) == [101, 102]

  for pid in [101, 102] { end(pid) }
  expect watched.read("/sys/devices/system", 5) is none
}

test "a stranger that's given a member's pid isn't followed, and nor are its children" {
  start(101, 100)
  var watched = tree()
  expect pids(edit watched) == [100, 101]

  start(101, 1, started: 8)
  start(102, 101, started: 8)
  expect pids(edit watched) == [100]
}

test "a descendant that may not be read is left out, but its children aren't" {
  start(101, 100)
  start(102, 101)
  Fs.denied = [each("/proc/101/task", "/proc/101/task/101/numa_maps")]
  var watched = tree()
  expect pids(edit watched) == [100, 102]
}

test "a stranger that may not be read changes nothing, but the root has to be readable" {
  start(201, 1)
  Fs.denied = ["/proc/201/stat"]
  var watched = tree(), refused = tree()
  expect pids(edit watched) == [100]

  Fs.denied = ["/proc/100/task/100/numa_maps"]
  expect pids(edit refused) fails io.Error { reason: :denied, .. }
}

test "a process has the rank in its environment, if that may be read" {
  for pid in [101, 102] { start(pid, 100, environ: ["HOME=/", "PMI_RANK=3"]) }
  Fs.denied = ["/proc/102/task/102/environ"]
  var watched = tree()
  expect processes(edit watched).map(one => one.rank) == [none, 3, none]
}

test "a thread that has lost its memory doesn't hide the rank" {
  write("/proc/100/task/100/status", "Cpus_allowed_list:\t0-7\n")
  write("/proc/100/task/100/environ", "")
  write("/proc/100/task/99/environ", "PMI_RANK=3")
  var watched = tree()
  expect processes(edit watched).map(one => one.rank) == [3]
}

test "a process that's collected just as its folder is looked for has ended" {
  folder: Path = "/proc/101/task/102"
  Fs.stat_path.answer_next(:failed(:other))
  expect has_ended(folder, io.error(folder, :other))
}
