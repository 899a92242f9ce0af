// Where each of a process's threads did its work, and which node is its home.
import ./cpu_time { Sighting }
import ./ids { Id, IdSet }
import ./layout { Layout }
import ./threads { Thread, ThreadKey, Ticks }

// A thread's home is the node where it was first seen working. If it's later barred from that node,
// then somebody moved it on purpose, and it starts a new track.
pub data Track {
  thread: Id,
  started: Ticks,
  name: Text,
  home: Size,
  ticks: List<Int>,  // by node
  allowed_cpus: IdSet,
}

pub fn Track.total(self) -> Int { @ticks.sum() }

pub fn Track.may_run_on(self, layout: Layout, node: Size) -> Bool {
  @allowed_cpus.overlaps(layout.nodes[node].cpus)
}

pub type Tracker {
  pub readonly tracks: List<Track> = [],
  latest: Map<ThreadKey, Size> = Map(),  // each thread's position in `tracks`
}

pub fn Tracker.new() -> Tracker { Tracker {} }

pub fn Tracker.add(edit self, thread: Thread, sighting: Sighting, layout: Layout) {
  at = @find_track(thread, layout) else @start_track(thread, sighting.node, layout)
  edit track = @tracks[at]
  track.name = thread.name
  track.allowed_cpus = thread.allowed_cpus
  track.ticks[sighting.node] += sighting.effort.used
}

// Returns none if the thread has no track, or may no longer run at its home.
fn Tracker.find_track(self, thread: Thread, layout: Layout) -> Size? {
  at = try @latest.get(thread.key())
  if thread.allowed_cpus.overlaps(layout.nodes[@tracks[at].home].cpus) { at } else { none }
}

fn Tracker.start_track(edit self, thread: Thread, home: Size, layout: Layout) -> Size {
  at = @tracks.size
  @latest[thread.key()] = at
  @tracks.push(Track {
    thread: thread.id,
    started: thread.started,
    name: thread.name,
    home,
    ticks: List.filled(layout.size(), 0),
    allowed_cpus: thread.allowed_cpus,
  })

  at
}

// Returns the CPUs that any thread that did work was allowed when it was last seen at work.
pub fn Tracker.allowed_cpus(self) -> IdSet {
  var allowed = Map<ThreadKey, IdSet>()
  for track in @tracks {
    thread = (track.thread, track.started)
    if track.total() > 0 or allowed.has(thread) { allowed[thread] = track.allowed_cpus }
  }

  ids.union(allowed.values())
}
