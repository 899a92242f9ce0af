// What a watch observes, and how that's saved: a line of JSON for the Job, and then one for each
// Reading, or for each TreeReading. Nothing here is interpreted, so a later release can draw more
// from the same file.
import json { Json }
import ./ids { Id, IdSet }
import ./layout { Layout, Spare }
import ./regions { ByteCount }
import ./threads { Thread, Ticks }

pub data Job {
  pid: Id,
  name: Text,
  layout: Layout,
  tree: Bool? = none,  // true if its descendants were watched too. Otherwise it isn't written
}

pub Job is Json { is_saved = true }

pub data Reading {
  after_ms: Size,         // since the watch began
  spare: List<Spare>,     // by node
  allowed_nodes: IdSet?,  // where its cpuset lets the job have memory, if the kernel has cpusets
  high_water: ByteCount,  // the most that it has had in memory since launch, apart from huge pools
  ticks: Ticks? = none,   // all the CPU time that it has used, even in threads that have ended
  threads: List<Thread>,
  numa_maps: List<Text>,  // the kernel's own lines
}

pub Reading is Json { is_saved = true }

// One process's part of a TreeReading. The fields after its rank are as in a Reading.
pub data ProcessReading {
  pid: Id,
  started: Ticks,  // after boot. It tells a process from an earlier one with the same pid
  name: Text,
  rank: Id?,
  allowed_nodes: IdSet?,
  high_water: ByteCount,
  ticks: Ticks? = none,
  threads: List<Thread>,
  numa_maps: List<Text>,
}

pub data TreeReading { after_ms: Size, spare: List<Spare>, processes: List<ProcessReading> }

pub TreeReading is Json { is_saved = true }

// Returns what a watch of just this process would have read.
pub fn ProcessReading.alone(take self, after_ms: Size, take spare: List<Spare>) -> Reading {
  ProcessReading { allowed_nodes, high_water, ticks, threads, numa_maps, .. } = take self
  Reading { after_ms, spare, allowed_nodes, high_water, ticks, threads, numa_maps }
}

pub fn Job.line(self) -> Text { json.encode(self) + "\n" }

pub fn Reading.line(self) -> Text { json.encode(self) + "\n" }

pub fn TreeReading.line(self) -> Text { json.encode(self) + "\n" }

pub fn parse_job(line: [u8]) -> Job { json.decode<Job>(line) }

pub fn parse_reading(line: [u8]) -> Reading { json.decode<Reading>(line) }

pub fn parse_tree_reading(line: [u8]) -> TreeReading { json.decode<TreeReading>(line) }

// A reading of either kind of job.
pub type AnyReading = process(Reading) | tree(TreeReading)

pub fn AnyReading.line(self) -> Text {
  match self {
    :process(reading) => reading.line()
    :tree(reading) => reading.line()
  }
}

// Reads a line as the kind of reading that this job has.
pub fn parse_for(job: Job, line: [u8]) -> AnyReading {
  if job.tree == true { :tree(parse_tree_reading(line)) } else { :process(parse_reading(line)) }
}

// Why a reading can't belong to its job.
pub table Problem | message: Str {
  wrong_nodes     | "the reading's nodes aren't the layout's"
  out_of_order    | "the reading is earlier than the one before it"
  unknown_cpu     | "a thread ran on a CPU that isn't in the layout"
  too_many_ticks  | "the threads used an impossible amount of CPU time"
  no_process      | "the reading has no process"
  repeated_pid    | "the reading has two processes with one pid"
}
