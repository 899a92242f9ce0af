// How many of a process's threads were busy at once, going by their CPU time between readings.
import ./threads { Ticks, ms_per_tick, rounding_ticks }

// What one thread did between two readings.
pub data Effort {
  used: Ticks,
  before: Ticks?,    // in the interval before. It's 0 for a new thread, and none if that's unknown
  is_running: Bool,  // at the later reading
}

// A thread is busy if it used this much of a fully busy thread's time.
const busy_percent = 10

// Even a thread that only polls gets a whole tick now and then, which is a lot in a short interval.
// So one that has no more ticks than rounding could give it has to have used this much.
const rounded_busy_percent = 50

// A thread has just begun if it's more than this many times as busy as in the interval before.
const begun_factor = 10

// Starting other threads takes a moment, so a thread may overlap them by this much of the interval.
const overlap_percent = 10

// The ways to count one interval's busy threads. A thread is measured against a whole core, since
// in a pause even the busiest may be nearly idle. It's also measured against the busiest, so that
// light work can count.
pub data Counts {
  against_core: Size = 0,
  against_busiest: Size = 0,
  cores_used: Size = 0,  // what the job's CPU time would take, even in threads that weren't seen
  pace: F64 = 0.0,       // the threads' ticks per millisecond
}

pub fn counts(efforts: [Effort], job_used: Ticks, elapsed_ms: Size) -> Counts {
  busiest = efforts.map(effort => effort.used).max() else 0
  Counts {
    against_core: at_once(efforts, max(busiest, elapsed_ms / ms_per_tick), elapsed_ms),
    against_busiest: at_once(efforts, busiest, elapsed_ms),
    cores_used: cores_for(job_used, elapsed_ms),
    pace: F64(efforts.sum(effort => Int(effort.used))) / F64(longest_ms(elapsed_ms)),
  }
}

// Returns how many threads shared the interval's work, however light that was.
pub fn Counts.sharing_work(self) -> Size { max(@against_busiest, @cores_used) }

// The most threads that needed a core at once. Light work only counts in the hardest interval.
pub type Busy {
  against_core: Size = 0,       // the most in any interval
  hardest: Counts = Counts {},  // the interval with the highest pace
}

pub fn Busy.new() -> Busy { Busy {} }

// Takes each interval in turn.
pub fn Busy.add(edit self, interval: Counts) {
  @against_core = max(@against_core, max(interval.against_core, interval.cores_used))
  if (interval.pace, interval.against_busiest) > (@hardest.pace, @hardest.against_busiest) {
    @hardest = interval
  }
}

pub fn Busy.most(self) -> Size { max(@against_core, @hardest.against_busiest) }

// Threads that have just begun may have taken over from those that are now asleep, if there was
// time for one after the other. If they all carry on, the next interval counts them together.
// `full` is the time that a fully busy thread would use.
fn at_once(efforts: [Effort], full: Ticks, elapsed_ms: Size) -> Size {
  taken_over =
    efforts.filter(effort => effort.has_just_begun()).map(effort => effort.used).max() else 0

  ticks_for_both = (elapsed_ms + elapsed_ms * overlap_percent / 100) / ms_per_tick + rounding_ticks
  earlier = efforts.filter(effort => not effort.has_just_begun())
  later = efforts.filter(effort => {
    effort.has_just_begun() or effort.is_running or effort.used + taken_over > ticks_for_both
  })

  max(count_among(earlier, full), count_among(later, full))
}

// A helper thread that hardly runs doesn't need a core of its own, but many of them together do.
fn count_among(efforts: [Effort], full: Ticks) -> Size {
  if full == 0 { return 0 }
  max(efforts.count(effort => effort.is_busy(full)), efforts.sum(effort => Int(effort.used)) / full)
}

fn Effort.is_busy(self, full: Ticks) -> Bool {
  @used * 100 >= full * (if @used > rounding_ticks { busy_percent } else { rounded_busy_percent })
}

fn Effort.has_just_begun(self) -> Bool {
  @before is some(earlier) and earlier * begun_factor < @used
}

// Returns how many cores it takes to use this much CPU time so soon.
fn cores_for(used: Ticks, elapsed_ms: Size) -> Size {
  most_ms = longest_ms(elapsed_ms)
  (used * ms_per_tick + most_ms / 2) / most_ms
}

fn longest_ms(elapsed_ms: Size) -> Int { elapsed_ms + rounding_ticks * ms_per_tick }
