// What a watch observes, and how that's saved: a line of JSON for the Job, and then one for each
// Reading. Nothing here is interpreted, so a later release can draw more from the same file.
import json { Json }
import ./ids { Id, IdSet }
import ./layout { Layout, Spare }
import ./regions { ByteCount }
import ./threads { Thread, Ticks }

pub data Job { pid: Id, name: Text, layout: Layout }

pub Job is Json { is_saved = true }

pub data Reading {
  after_ms: Size,         // since the watch began
  spare: List<Spare>,     // by node
  allowed_nodes: IdSet?,  // where its cpuset lets the job have memory, if the kernel has cpusets
  high_water: ByteCount,  // the most that it has had in memory since launch, apart from huge pools
  ticks: Ticks? = none,   // all the CPU time that it has used, even in threads that have ended
  threads: List<Thread>,
  numa_maps: List<Text>,  // the kernel's own lines
}

pub Reading is Json { is_saved = true }

pub fn Job.line(self) -> Text { json.encode(self) + "\n" }

pub fn Reading.line(self) -> Text { json.encode(self) + "\n" }

pub fn parse_job(line: [u8]) -> Job { json.decode<Job>(line) }

pub fn parse_reading(line: [u8]) -> Reading { json.decode<Reading>(line) }
