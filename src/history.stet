// Follows a job from one reading to the next. It keeps the regions of only two readings, and the
// addresses of those that were interleaved, so a long watch of a large job doesn't take much
// memory.
//
// Only the readings in its window say what the job does. The earlier ones still say what memory the
// next launch needs, and what was interleaved.
import ./busy { Busy, Effort }
import ./demand { Demand }
import ./growth { Growth }
import ./ids { Id, IdSet }
import ./interleaving { Interleavings }
import ./layout { Layout }
import ./readings { Job, Problem, Reading }
import ./regions { ByteCount, Region }
import ./settling { Settling }
import ./snapshot { Snapshot }
import ./threads { Thread, Ticks, rounding_ticks }
import ./window { Window }

// One reading's totals by node. The ticks are those used in the window since the reading before.
pub data Point { after_ms: Size, bytes: List<Int>, ticks: List<Int> }

// Where one thread used its CPU time. Its home is the node where it was first seen working. If it's
// later barred from that node, then somebody moved it on purpose, and it starts a new track.
pub data Track {
  thread: Id,
  started: Ticks,
  name: Text,
  home: Size,
  ticks: List<Int>,  // by node
  allowed_cpus: IdSet,
}

// A thread that's running, or has used CPU time since it was last seen.
type Sighting { track: Size, node: Size, effort: Effort, is_new: Bool }

// One of the kernel's counts of CPU time, at the last reading that had it.
type Counter { ticks: Ticks, is_in_window: Bool }

// `used` is its time in the interval that ended then, if that was in the window.
type LastSeen { counter: Counter, used: Ticks?, track: Size? = none }

pub type History {
  pub readonly job: Job,
  pub readonly window: Window,
  pub readonly timeline: List<Point> = [],  // of the whole watch
  pub readonly tracks: List<Track> = [],
  // The reading with the most memory.
  pub readonly fullest: Frozen<Snapshot>,
  pub readonly high_water: ByteCount = 0,
  // The most of everything that any reading asked for, which the next launch needs room for.
  pub readonly peak: Demand,
  pub readonly busy: Busy = Busy(),
  growth: Growth,
  settling: Settling,
  interleavings: Interleavings = Interleavings(),
  last_seen: Map<(Id, Ticks), LastSeen> = Map(),
  total_ticks: Ticks = 0,  // all that's in the tracks, or that threads used before the window
  // The kernel's count for the whole job, and how far that has gone up.
  job_counter: Counter? = none,
  job_ticks: Ticks = 0,
  unseen_ticks: Int = 0,  // how far that's ahead of the tracks, within the window
}
  claim @fullest.bytes.size == @job.layout.nodes.size
    and @settling.snapshot.bytes.size == @fullest.bytes.size
  claim @peak.has_nodes(@job.layout.nodes.size) and @peak.total() >= @fullest.bytes.sum()
  // No reading had more memory than the fullest.
  claim every point in @timeline { point.bytes.sum() <= @fullest.bytes.sum() }
  // No reading before the window has any work.
  claim every point in @timeline { point.after_ms >= @window.from_ms or point.ticks.sum() == 0 }

// True if the point has the sizes of this reading's regions, each at its own page size.
pub spec fn Point.counts(self, found: [Region]) -> Bool {
  @bytes.sum() == regions.total_bytes(found)
    and every node, amount in @bytes { amount == regions.total_on(found, node) }
}

pub fn History.new(take job: Job, first: Reading, from_ms: Size = 0) -> History {
  claim if succeeds {
    result.timeline.size == 1 and result.high_water == first.high_water
  }

  claim if succeeds and regions.parse(first.numa_maps, result.job.layout.node_ids()) returns found {
    result.timeline[0].counts(found)
      and result.peak.has_room_for(found, regions.launch_policy(first.numa_maps))
  }

  snapshot = snapshot.of(job.layout, first, Interleavings())
  var history = History {
    job,
    window: Window(from_ms),
    fullest: snapshot,
    peak: snapshot.demand,
    growth: Growth(snapshot.bytes.size),
    settling: Settling(snapshot),
  }

  history.record(first, snapshot)
  history
}

// Returns the reading's memory. After a failure the history may hold part of the reading, so don't
// go on with it.
pub fn History.add(edit self, reading: Reading) -> ignorable Frozen<Snapshot> {
  claim if succeeds {
    @timeline.size == (old @timeline).size + 1
      and (old @timeline).is_prefix_of(@timeline)
      and @high_water == max(old @high_water, reading.high_water)
  }

  claim if succeeds and regions.parse(reading.numa_maps, @job.layout.node_ids()) returns found {
    @timeline[@timeline.size - 1].counts(found)
  }

  claim if succeeds
      and regions.parse(reading.numa_maps, @job.layout.node_ids()) returns found
      and (old @interleavings).restored(found, @job.layout.node_ids()) returns restored {
    @peak.has_room_for(restored, regions.launch_policy(reading.numa_maps))
  }

  // So the next launch has room for this reading, and still has for all those before it.
  claim if succeeds { @peak.covers(old @peak) }

  if reading.after_ms < @watched_ms() { fail Problem.out_of_order }
  snapshot = snapshot.of(@job.layout, reading, @interleavings)
  @record(reading, snapshot)
  snapshot
}

// A process changes its name when it runs another program.
pub fn History.rename(edit self, name: Str) { @job.name = name }

pub fn History.watched_ms(self) -> Size { @timeline[@timeline.size - 1].after_ms }

// Returns the part of the timeline that's in the window.
pub fn History.shown(self) -> [Point] { @timeline.last_items(@window.readings) }

// True if none of the process's readings is before the window.
pub fn History.is_whole(self) -> Bool { @window.readings == @timeline.size }

// Returns the window's reading that shows the job at work.
pub fn History.settled(self) -> read Snapshot { @settling.snapshot }

// Returns, by node, the first-touch memory of that reading that appeared while just one thread ran.
pub fn History.solo_growth(self) -> [Int] { @settling.solo_growth }

// Returns how far the kernel's record of the peak is above anything that the watch saw.
pub fn History.unseen_bytes(self) -> Size { Size(max(@high_water - @peak.ordinary.bytes, 0)) }

// Returns the CPU time that was used on each node during the window.
pub fn History.ticks(self) -> List<Int> {
  @job.layout.all().map(node => @timeline.sum(point => point.ticks[node]))
}

// Returns the CPUs that any thread that did work was allowed when it was last seen at work.
pub fn History.allowed_cpus(self) -> IdSet {
  var latest = Map<(Id, Ticks), IdSet>()
  for track in @tracks {
    thread = (track.thread, track.started)
    if track.total() > 0 or latest.has(thread) { latest[thread] = track.allowed_cpus }
  }

  ids.union(latest.values())
}

pub fn Track.total(self) -> Int { @ticks.sum() }

pub fn Track.may_run_on(self, layout: Layout, node: Size) -> Bool {
  @allowed_cpus.overlaps(layout.nodes[node].cpus)
}

fn History.record(edit self, reading: Reading, snapshot: Frozen<Snapshot>) {
  proved require snapshot.bytes.size == @job.layout.nodes.size

  is_in_window = @window.has(reading.after_ms)
  var seen = List<Sighting>()
  for thread in reading.threads {
    invariant is_in_window or seen.is_empty()

    seen.push(@follow(thread, is_in_window) else continue)
  }

  job_used = @follow_job(reading, is_in_window)
  is_solo = is_alone(seen, job_used)
  @share_unseen(edit seen)

  var ticks = List.filled(@job.layout.size(), 0)
  for sighting in seen {
    @tracks[sighting.track].ticks[sighting.node] += sighting.effort.used
    ticks[sighting.node] += sighting.effort.used
  }

  elapsed_ms = reading.after_ms - (@timeline.last()?.after_ms else 0)
  counts = busy.counts(seen.map(sighting => sighting.effort), job_used, elapsed_ms)
  @busy.add(counts)
  @growth.add(snapshot, is_solo)
  @interleavings.note(reading.numa_maps)
  @peak = @peak.raised_to(snapshot.demand)
  if @peak.bytes_needed() > regions.max_bytes { fail regions.Problem.too_large }

  if is_in_window {
    @settling.add(snapshot, @growth, ticks.sum(), counts.sharing_work())
  }

  if snapshot.bytes.sum() >= @fullest.bytes.sum() { @fullest = snapshot }
  @high_water = max(@high_water, reading.high_water)
  @timeline.push(Point { after_ms: reading.after_ms, bytes: snapshot.bytes, ticks })
  @window.note(reading.after_ms)
}

// Returns how far the count has gone up since, and how much of that was surely in the window.
fn Counter.used_by(self, now: Counter) -> (Ticks, Ticks) {
  // The count can go back when a thread calls exec, and so takes over the main thread's id.
  used = Ticks.of(now.ticks - @ticks) else 0
  (used, if @is_in_window { used } else { 0 })
}

// Returns the CPU time that the whole job has used in the window since the last reading, or 0 if it
// doesn't say.
fn History.follow_job(edit self, reading: Reading, is_in_window: Bool) -> Ticks {
  now = Counter { ticks: reading.ticks else return 0, is_in_window }
  (all_used, used) = (@job_counter else now).used_by(now)
  @job_counter = now
  @job_ticks = Ticks.of(@job_ticks + all_used) else fail Problem.too_many_ticks
  @unseen_ticks += used
  used
}

// Threads that start and end between two readings are never seen. The new threads that a reading
// does catch are a sample of them, so they share the time that no thread has been seen to use.
fn History.share_unseen(edit self, edit seen: [Sighting]) {
  new_count = seen.count(sighting => sighting.is_new)
  if new_count == 0 or @unseen_ticks <= 0 { return }

  share = @unseen_ticks / new_count
  @total_ticks = Ticks.of(@total_ticks + share * new_count) else fail Problem.too_many_ticks
  @unseen_ticks -= share * new_count
  for edit sighting in seen {
    if sighting.is_new { sighting.effort.used += share }
  }
}

// Returns true if just one thread ran, which used nearly all of the job's time.
fn is_alone(seen: [Sighting], job_used: Ticks) -> Bool {
  [only] = seen else return false
  used = only.effort.used
  used > 0 and job_used <= used + used / 10 + rounding_ticks
}

// Finds the thread's track, and the time that it has used in the window since it was last seen.
// Returns none before the window, or if it's idle, since an idle thread's CPU is only where it once
// ran.
fn History.follow(edit self, thread: Thread, is_in_window: Bool) -> Sighting? {
  claim if not is_in_window {
    identical(@tracks, old @tracks) and (fails or result is none)
  }

  // A thread only has the time that it used since a reading in the window, or since it was new
  // there.
  claim if succeeds and result is some(sighting) and sighting.effort.used > 0 {
    match (old @last_seen).get((thread.id, thread.started)) {
      some(last) =>
        last.counter.is_in_window and sighting.effort.used == thread.ticks - last.counter.ticks
      none => @window.readings > 0 and sighting.effort.used == thread.ticks
    }
  }

  is_new = not @window.is_empty() and not @last_seen.has((thread.id, thread.started))

  // A thread that was there before the watch began didn't use its time during the watch.
  before_watch = if @timeline.is_empty() { thread.ticks } else { 0 }
  start = Counter { ticks: before_watch, is_in_window: is_new }
  edit seen = @last_seen.get_or_insert((thread.id, thread.started), LastSeen {
    counter: start,
    used: if is_new { 0 } else { none },
  })

  now = Counter { ticks: thread.ticks, is_in_window }
  (all_used, used) = seen.counter.used_by(now)
  effort = Effort { used, before: seen.used, is_running: thread.is_running }
  seen.used = if seen.counter.is_in_window { used } else { none }
  seen.counter = now
  if all_used == 0 and not thread.is_running { return none }

  // Damage is refused even in work that doesn't count.
  node = @job.layout.node_of_cpu(thread.cpu) else fail Problem.unknown_cpu
  @total_ticks = Ticks.of(@total_ticks + all_used) else fail Problem.too_many_ticks
  if not is_in_window or (used == 0 and not thread.is_running) { return none }

  at = if seen.track is some(known)
      and thread.allowed_cpus.overlaps(@job.layout.nodes[@tracks[known].home].cpus) {
    known
  } else {
    @tracks.push(Track {
      thread: thread.id,
      started: thread.started,
      name: thread.name,
      home: node,
      ticks: List.filled(@job.layout.size(), 0),
      allowed_cpus: thread.allowed_cpus,
    })

    @tracks.size - 1
  }

  seen.track = at
  edit track = @tracks[at]
  track.name = thread.name
  track.allowed_cpus = thread.allowed_cpus
  @unseen_ticks -= used
  Sighting { track: at, node, effort, is_new }
}
