// Follows a job from one reading to the next. It keeps the regions of only two readings, and the
// addresses of those that were interleaved, so a long watch of a large job doesn't take much
// memory.
//
// Only the readings in its window say what the job does. The earlier ones still say what memory the
// next launch needs, and what was interleaved.
import ./busy { Busy }
import ./cpu_time { CpuTime }
import ./demand { Demand }
import ./growth { Growth }
import ./interleaving { Interleavings }
import ./readings { Job, Problem, Reading }
import ./regions { ByteCount, Region }
import ./settling { Settling }
import ./snapshot { Snapshot }
import ./tracks { Tracker }
import ./window { Window }

// One reading's totals by node. The ticks are those used in the window since the reading before.
pub data Point { after_ms: Size, bytes: List<Int>, ticks: List<Int> }

pub type History {
  pub readonly job: Job,
  pub readonly window: Window,
  pub readonly timeline: List<Point> = [],  // of the whole watch

  // What the next launch needs room for, from the whole watch.
  pub readonly fullest: Frozen<Snapshot>,  // the reading with the most memory
  pub readonly peak: Demand,               // the most of everything that any reading asked for
  pub readonly high_water: ByteCount = 0,  // the kernel's record of the peak
  interleavings: Interleavings = Interleavings(),

  // What the job does in the window.
  pub readonly tracker: Tracker = Tracker(),
  pub readonly busy: Busy = Busy(),
  cpu_time: CpuTime = CpuTime(),
  growth: Growth,
  settling: Settling,
}
  claim @fullest.bytes.size == @job.layout.nodes.size
    and @settling.snapshot.bytes.size == @fullest.bytes.size
  claim @peak.has_nodes(@job.layout.nodes.size) and @peak.total() >= @fullest.bytes.sum()
  // No reading had more memory than the fullest.
  claim every point in @timeline { point.bytes.sum() <= @fullest.bytes.sum() }
  // No reading before the window has any work.
  claim every point in @timeline { point.after_ms >= @window.from_ms or point.ticks.sum() == 0 }

// True if the point has the sizes of this reading's regions, each at its own page size.
pub spec fn Point.counts(self, found: [Region]) -> Bool {
  @bytes.sum() == regions.total_bytes(found)
    and every node, amount in @bytes { amount == regions.total_on(found, node) }
}

pub fn History.new(take job: Job, first: Reading, from_ms: Size = 0) -> History {
  claim if succeeds {
    result.timeline.size == 1 and result.high_water == first.high_water
  }

  claim if succeeds and regions.parse(first.numa_maps, result.job.layout.node_ids()) returns found {
    result.timeline[0].counts(found)
      and result.peak.has_room_for(found, regions.launch_policy(first.numa_maps))
  }

  snapshot = snapshot.of(job.layout, first, Interleavings())
  var history = History {
    job,
    window: Window(from_ms),
    fullest: snapshot,
    peak: snapshot.demand,
    growth: Growth(snapshot.bytes.size),
    settling: Settling(snapshot),
  }

  history.record(first, snapshot)
  history
}

// Returns the reading's memory. After a failure the history may hold part of the reading, so don't
// go on with it.
pub fn History.add(edit self, reading: Reading) -> ignorable Frozen<Snapshot> {
  claim if succeeds {
    @timeline.size == (old @timeline).size + 1
      and (old @timeline).is_prefix_of(@timeline)
      and @high_water == max(old @high_water, reading.high_water)
  }

  claim if succeeds and regions.parse(reading.numa_maps, @job.layout.node_ids()) returns found {
    @timeline[@timeline.size - 1].counts(found)
  }

  claim if succeeds
      and regions.parse(reading.numa_maps, @job.layout.node_ids()) returns found
      and (old @interleavings).restored(found, @job.layout.node_ids()) returns restored {
    @peak.has_room_for(restored, regions.launch_policy(reading.numa_maps))
  }

  // So the next launch has room for this reading, and still has for all those before it.
  claim if succeeds { @peak.covers(old @peak) }

  if reading.after_ms < @watched_ms() { fail Problem.out_of_order }
  snapshot = snapshot.of(@job.layout, reading, @interleavings)
  @record(reading, snapshot)
  snapshot
}

// A process changes its name when it runs another program.
pub fn History.rename(edit self, name: Str) { @job.name = name }

pub fn History.watched_ms(self) -> Size { @timeline[@timeline.size - 1].after_ms }

// Returns the part of the timeline that's in the window.
pub fn History.shown(self) -> [Point] { @timeline.last_items(@window.readings) }

// True if none of the process's readings is before the window.
pub fn History.is_whole(self) -> Bool { @window.readings == @timeline.size }

// Returns the window's reading that shows the job at work.
pub fn History.settled(self) -> read Snapshot { @settling.snapshot }

// Returns, by node, the first-touch memory of that reading that appeared while just one thread ran.
pub fn History.solo_growth(self) -> [Int] { @settling.solo_growth }

// Returns how far the kernel's record of the peak is above anything that the watch saw.
pub fn History.unseen_bytes(self) -> Size { Size(max(@high_water - @peak.ordinary.bytes, 0)) }

// Returns the CPU time that was used on each node during the window.
pub fn History.ticks(self) -> List<Int> {
  @job.layout.all().map(node => @timeline.sum(point => point.ticks[node]))
}

fn History.record(edit self, reading: Reading, snapshot: Frozen<Snapshot>) {
  proved require snapshot.bytes.size == @job.layout.nodes.size
  claim if not (old @window).has(reading.after_ms) { identical(@tracker, old @tracker) }

  interval = @cpu_time.add(reading, @job.layout, @window)
  var ticks = List.filled(@job.layout.size(), 0)
  for sighting in interval.seen {
    @tracker.add(reading.threads[sighting.thread], sighting, @job.layout)
    ticks[sighting.node] += sighting.effort.used
  }

  @busy.add(interval.counts)
  @growth.add(snapshot, interval.is_solo)
  if @window.has(reading.after_ms) {
    @settling.add(snapshot, @growth, ticks.sum(), interval.counts.sharing_work())
  }

  @interleavings.note(reading.numa_maps)
  @peak = @peak.raised_to(snapshot.demand)
  if @peak.bytes_needed() > regions.max_bytes { fail regions.Problem.too_large }
  if snapshot.bytes.sum() >= @fullest.bytes.sum() { @fullest = snapshot }
  @high_water = max(@high_water, reading.high_water)

  @timeline.push(Point { after_ms: reading.after_ms, bytes: snapshot.bytes, ticks })
  @window.note(reading.after_ms)
}
