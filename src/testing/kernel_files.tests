// The files of /sys and /proc for a made-up machine, for the tests that read a live job. It has two
// nodes of 16 GiB, numbered 0 and 10, with two cores of two CPUs each.

pub const system_folder = "/sys/devices/system"

pub fn system_files() -> List<(Text, Text)> {
  var files: List<(Text, Text)> = [("{system_folder}/node/online", "0,10\n")]
  for (id, cpus, distances) in [(0, "0-3", "10 21"), (10, "4-7", "21 10")] {
    folder = "{system_folder}/node/node{id}"
    files.push(("{folder}/cpulist", "{cpus}\n"))
    files.push(("{folder}/distance", "{distances}\n"))
    files.push(("{folder}/meminfo", meminfo(id, free_gib: 8)))
  }

  files.push(("{system_folder}/node/node10/hugepages/hugepages-2048kB/nr_hugepages", "4\n"))
  files.push(("{system_folder}/node/node10/hugepages/hugepages-2048kB/free_hugepages", "1\n"))
  for cpu in 0..8 {
    siblings = "{cpu / 2 * 2}-{cpu / 2 * 2 + 1}\n"
    files.push(("{system_folder}/cpu/cpu{cpu}/topology/thread_siblings_list", siblings))
  }

  files
}

pub fn meminfo(id: Int, free_gib: Int) -> Text {
  """
    Node {id} MemTotal:       16777216 kB
    Node {id} MemFree:         {free_gib << 20} kB
    Node {id} Active(file):       1024 kB
    Node {id} Inactive(file):     1024 kB
    """
}

pub fn stat(
  id: Int,
  cpu: Int,
  ticks: Int,
  state: Str = "R",
  started: Int = 7,
  parent: Int = 1,
) -> Text {
  "{id} (solver) {state} {parent} {"0 ".repeat(9)}{ticks} {"0 ".repeat(7)}{started} "
    + "{"0 ".repeat(16)}{cpu} 0\n"
}

// Process 100 has threads 100 and 99, and 4 GiB on node 0.
pub fn process_files() -> List<(Text, Text)> {
  var files: List<(Text, Text)> = [("/proc/100/stat", stat(100, 0, 0))]
  for (id, cpu) in [(100, 0), (99, 4)] {
    folder = "/proc/100/task/{id}"
    files.push(("{folder}/stat", stat(id, cpu, 0)))
    files.push(
      (
        "{folder}/status",
        "VmHWM:\t 4194304 kB\nCpus_allowed_list:\t0-7\nMems_allowed_list:\t0,10\n",
      )
    )
    files.push(("{folder}/maps", "7f00-100007f00 rw-p 00000000 00:00 0\n"))
    files.push(("{folder}/numa_maps", "7f00 default anon=1048576 N0=1048576 kernelpagesize_kB=4\n"))
  }

  files
}

// Returns the files of a process with one thread on CPU 0, and 1 GiB on node 0.
pub fn child_files(
  pid: Int,
  parent: Int,
  ticks: Int = 0,
  started: Int = 7,
  environ: [Text] = [],
) -> List<(Text, Text)> {
  folder = "/proc/{pid}/task/{pid}"
  line = stat(pid, 0, ticks, started: started, parent: parent)
  [
    ("/proc/{pid}/stat", line),
    ("{folder}/stat", line),
    ("{folder}/status", "VmHWM:\t 1048576 kB\nCpus_allowed_list:\t0-7\n"),
    ("{folder}/numa_maps", "7f00 default anon=262144 N0=262144 kernelpagesize_kB=4\n"),
    ("{folder}/environ", environ.map(variable => "{variable}\u{0}").join("")),
  ]
}
