// How many of a process's threads were busy at once, going by their CPU time between readings.
import ./threads { Ticks, ms_per_tick, rounding_ticks }

// What one thread did between two readings.
pub data Effort {
  used: Ticks,
  before: Ticks?,    // in the interval before. It's 0 for a new thread, and none if that's unknown
  is_running: Bool,  // at the later reading
}

fn Effort.has_just_begun(self) -> Bool { @before is some(earlier) and earlier * 10 < @used }

// Threads that have just begun may have taken over from those that are now asleep, if there was
// time for one after the other. If they all carry on, the next interval counts them together.
// `job_used` includes the time of threads that weren't seen.
pub fn count(efforts: [Effort], job_used: Ticks, elapsed_ms: Int) -> Size {
  most = efforts.map(effort => effort.used).max() else 0
  taken_over =
    efforts.filter(effort => effort.has_just_begun()).map(effort => effort.used).max() else 0

  // Starting the others takes a moment, so a thread may overlap them by a tenth of the interval.
  ticks_for_both = (elapsed_ms + elapsed_ms / 10) / ms_per_tick + rounding_ticks
  earlier = efforts.filter(effort => not effort.has_just_begun())
  later = efforts.filter(effort => {
    effort.has_just_begun() or effort.is_running or effort.used + taken_over > ticks_for_both
  })

  max(max(count_among(earlier, most), count_among(later, most)), cores_for(job_used, elapsed_ms))
}

// A helper thread that hardly runs doesn't need a core of its own, but many of them together do.
// `full` is the time that a fully busy thread used.
fn count_among(efforts: [Effort], full: Ticks) -> Size {
  if full == 0 { return 0 }
  max(
    efforts.count(effort => effort.used * 10 >= full),
    efforts.sum(effort => Int(effort.used)) / full,
  )
}

// Returns how many cores it takes to use this much CPU time so soon.
fn cores_for(used: Ticks, elapsed_ms: Int) -> Size {
  most_ms = elapsed_ms + rounding_ticks * ms_per_tick
  (used * ms_per_tick + most_ms / 2) / most_ms
}
