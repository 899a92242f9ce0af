// How many of a process's threads were busy at once, going by their CPU time between readings.
import ./threads { Ticks, ms_per_tick, rounding_ticks }

// What one thread did between two readings.
pub data Effort {
  used: Ticks,
  before: Ticks?,    // in the interval before. It's 0 for a new thread, and none if that's unknown
  is_running: Bool,  // at the later reading
}

fn Effort.has_just_begun(self) -> Bool { @before is some(earlier) and earlier * 10 < @used }

// A thread is measured against a whole core, since in a pause even the busiest may be nearly idle.
// But where the process worked hardest it's measured against the busiest, so light work counts too.
pub type Busy {
  against_core: Size = 0,           // the most in any interval
  hardest: (F64, Size) = (0.0, 0),  // that interval's ticks per millisecond, and its count
}

pub fn Busy.new() -> Busy { Busy {} }

pub fn Busy.most(self) -> Size { max(@against_core, @hardest.1) }

// Takes each interval in turn, and returns how many threads were busy beside its busiest.
// `job_used` includes the time of threads that weren't seen.
pub fn Busy.add(edit self, efforts: [Effort], job_used: Ticks, elapsed_ms: Size) -> Size {
  busiest = efforts.map(effort => effort.used).max() else 0
  least = cores_for(job_used, elapsed_ms)
  against_core = at_once(efforts, max(busiest, elapsed_ms / ms_per_tick), elapsed_ms)
  @against_core = max(@against_core, max(against_core, least))

  against_busiest = at_once(efforts, busiest, elapsed_ms)
  pace = F64(efforts.sum(effort => Int(effort.used))) / F64(longest_ms(elapsed_ms))
  if (pace, against_busiest) > @hardest { @hardest = (pace, against_busiest) }
  max(against_busiest, least)
}

// Threads that have just begun may have taken over from those that are now asleep, if there was
// time for one after the other. If they all carry on, the next interval counts them together.
// `full` is the time that a fully busy thread would use.
fn at_once(efforts: [Effort], full: Ticks, elapsed_ms: Size) -> Size {
  taken_over =
    efforts.filter(effort => effort.has_just_begun()).map(effort => effort.used).max() else 0

  // Starting the others takes a moment, so a thread may overlap them by a tenth of the interval.
  ticks_for_both = (elapsed_ms + elapsed_ms / 10) / ms_per_tick + rounding_ticks
  earlier = efforts.filter(effort => not effort.has_just_begun())
  later = efforts.filter(effort => {
    effort.has_just_begun() or effort.is_running or effort.used + taken_over > ticks_for_both
  })

  max(count_among(earlier, full), count_among(later, full))
}

// A helper thread that hardly runs doesn't need a core of its own, but many of them together do.
fn count_among(efforts: [Effort], full: Ticks) -> Size {
  if full == 0 { return 0 }
  max(efforts.count(effort => effort.is_busy(full)), efforts.sum(effort => Int(effort.used)) / full)
}

// Even a thread that only polls gets a whole tick now and then, which is a lot in a short interval.
fn Effort.is_busy(self, full: Ticks) -> Bool {
  @used * (if @used > rounding_ticks { 10 } else { 2 }) >= full
}

// Returns how many cores it takes to use this much CPU time so soon.
fn cores_for(used: Ticks, elapsed_ms: Size) -> Size {
  most_ms = longest_ms(elapsed_ms)
  (used * ms_per_tick + most_ms / 2) / most_ms
}

fn longest_ms(elapsed_ms: Size) -> Int { elapsed_ms + rounding_ticks * ms_per_tick }
