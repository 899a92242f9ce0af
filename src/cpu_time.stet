// Turns the kernel's running counts of CPU time into what each thread used between two readings.
// Only the time in the window counts, but damage is refused in any reading.
import ./busy { Counts, Effort }
import ./layout { Layout }
import ./readings { Problem, Reading }
import ./threads { Thread, ThreadKey, Ticks, rounding_ticks }
import ./window { Window }

// A thread that's running, or has used CPU time since it was last seen.
pub data Sighting {
  thread: Size,  // its position in the reading
  node: Size,
  effort: Effort,
  is_new: Bool,
}

// The work between one reading and the next.
pub data Interval {
  seen: List<Sighting>,
  counts: Counts,
  is_solo: Bool,  // just one thread ran
}

// One of the kernel's counts of CPU time, at the last reading that had it.
type Counter { ticks: Ticks, is_in_window: Bool }

// How far a counter has gone up, and how much of that was surely in the window.
data Rise { all: Ticks, in_window: Ticks }

// `used` is the thread's time in the interval that ended then, if that was in the window.
type LastSeen { counter: Counter, used: Ticks? }

// What a thread did since it was last seen.
data Step {
  effort: Effort,    // in the window
  all_ticks: Ticks,  // even before the window
  is_new: Bool,      // it first appears after the window's first reading
}

pub type CpuTime {
  last_ms: Size? = none,
  last_seen: Map<ThreadKey, LastSeen> = Map(),
  job_counter: Counter? = none,
  unseen_ticks: Int = 0,  // how far the job's count is ahead of its threads', within the window
  // The totals for the whole watch, which are only kept to see that they're possible.
  thread_ticks: Ticks = 0,
  job_ticks: Ticks = 0,
}

// A thread ran alone if the whole job used no more than this much above its time.
const solo_margin_percent = 10

pub fn CpuTime.new() -> CpuTime { CpuTime {} }

// `window` has noted the readings before this one.
pub fn CpuTime.add(edit self, reading: Reading, layout: Layout, window: Window) -> Interval {
  claim if succeeds and not window.has(reading.after_ms) { result.seen.is_empty() }

  is_in_window = window.has(reading.after_ms)
  var seen = List<Sighting>()
  for at, thread in reading.threads {
    step = @follow_thread(thread, window, is_in_window)

    // An idle thread's CPU is only where it once ran.
    if step.all_ticks == 0 and not thread.is_running { continue }
    node = layout.node_of_cpu(thread.cpu) else fail Problem.unknown_cpu
    @thread_ticks = checked_sum(@thread_ticks, step.all_ticks)
    if is_in_window and (step.effort.used > 0 or thread.is_running) {
      seen.push(Sighting { thread: at, node, effort: step.effort, is_new: step.is_new })
    }
  }

  job_used = @follow_job(reading, is_in_window)
  is_solo = is_alone(seen, job_used)
  @share_unseen(edit seen, job_used)

  elapsed_ms = reading.after_ms - (@last_ms else 0)
  @last_ms = reading.after_ms
  counts = busy.counts(seen.map(sighting => sighting.effort), job_used, elapsed_ms)
  Interval { seen, counts, is_solo }
}

fn CpuTime.follow_thread(edit self, thread: Thread, window: Window, is_in_window: Bool) -> Step {
  // A thread only has the time that it used since a reading in the window, or since it was new
  // there.
  claim if result.effort.used > 0 {
    match (old @last_seen).get((thread.id, thread.started)) {
      some(last) =>
        last.counter.is_in_window and result.effort.used == thread.ticks - last.counter.ticks
      none => window.readings > 0 and result.effort.used == thread.ticks
    }
  }

  is_new = not window.is_empty() and not @last_seen.has(thread.key())

  // A thread that was there before the watch began didn't use its time during the watch.
  before_watch = if @last_ms is none { thread.ticks } else { 0 }
  edit last = @last_seen.get_or_insert(thread.key(), LastSeen {
    counter: Counter { ticks: before_watch, is_in_window: is_new },
    used: if is_new { 0 } else { none },
  })

  now = Counter { ticks: thread.ticks, is_in_window }
  rise = last.counter.rise_to(now)
  effort = Effort { used: rise.in_window, before: last.used, is_running: thread.is_running }
  last.used = if last.counter.is_in_window { rise.in_window } else { none }
  last.counter = now
  Step { effort, all_ticks: rise.all, is_new }
}

// Returns the CPU time that the whole job has used in the window since the last reading, or 0 if it
// doesn't say.
fn CpuTime.follow_job(edit self, reading: Reading, is_in_window: Bool) -> Ticks {
  now = Counter { ticks: reading.ticks else return 0, is_in_window }
  rise = (@job_counter else now).rise_to(now)
  @job_counter = now
  @job_ticks = checked_sum(@job_ticks, rise.all)
  rise.in_window
}

// Threads that start and end between two readings are never seen. The new threads that a reading
// does catch are a sample of them, so they share the time that no thread has been seen to use.
fn CpuTime.share_unseen(edit self, edit seen: [Sighting], job_used: Ticks) {
  @unseen_ticks += job_used - seen.sum(sighting => Int(sighting.effort.used))
  new_count = seen.count(sighting => sighting.is_new)
  if new_count == 0 or @unseen_ticks <= 0 { return }

  share = @unseen_ticks / new_count
  @thread_ticks = checked_sum(@thread_ticks, share * new_count)
  @unseen_ticks -= share * new_count
  for edit sighting in seen {
    if sighting.is_new { sighting.effort.used += share }
  }
}

fn Counter.rise_to(self, now: Counter) -> Rise {
  // The count can go back when a thread calls exec, and so takes over the main thread's id.
  all = Ticks.of(now.ticks - @ticks) else 0
  Rise { all, in_window: if @is_in_window { all } else { 0 } }
}

fn checked_sum(total: Ticks, more: Int) -> Ticks {
  Ticks.of(total + more) else fail Problem.too_many_ticks
}

fn is_alone(seen: [Sighting], job_used: Ticks) -> Bool {
  [only] = seen else return false
  used = only.effort.used
  used > 0 and job_used <= used + used * solo_margin_percent / 100 + rounding_ticks
}
