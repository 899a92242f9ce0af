// Takes readings of a live job until the time is up, the job ends or the user interrupts.
import io
import sockets
import ./family { Family }
import ./history { History }
import ./ids { Id }
import ./kernel

pub data Schedule { duration: Duration, interval: Duration }

pub data NotRunning {}

// `system` is /sys/devices/system, or a copy of it. Each reading is saved as soon as it's taken,
// so a watch that's killed still leaves something to report on.
pub fn run(pid: Id, schedule: Schedule, system: Path, save_to: Path?) -> History {
  claim if save_to is none { io.create_new never called }
  claim io.create_new.calls.size <= 1

  // The file gets as many readings as the report does.
  claim if succeeds and save_to is not none { io.File.add.calls.size == result.timeline.size }

  process = kernel.find_process(pid, kernel.read_layout(system)) else fail NotRunning {}
  began = Clock.monotonic()
  first = process.read(system, 0) else fail NotRunning {}
  var history = History(process.job, first)

  file = create(save_to)
  if file is some(saved) { saved.add(process.job.line() + first.line()) }

  repeat(schedule, began, after_ms => {
    reading = process.read(system, after_ms) else return false
    history.add(reading)
    if file is some(saved) { saved.add(reading.line()) }
    true
  })

  finish(file, save_to)
  history
}

// Does the same for a process and all its descendants, until none is left.
pub fn run_tree(pid: Id, schedule: Schedule, system: Path, save_to: Path?) -> Family {
  claim if save_to is none { io.create_new never called }
  claim io.create_new.calls.size <= 1
  claim if succeeds and save_to is not none { io.File.add.calls.size == result.timeline.size }

  var tree = kernel.find_tree(pid, kernel.read_layout(system)) else fail NotRunning {}
  began = Clock.monotonic()
  first = tree.read(system, 0) else fail NotRunning {}
  var family = Family(tree.job, first)

  file = create(save_to)
  if file is some(saved) { saved.add(tree.job.line() + first.line()) }

  repeat(schedule, began, after_ms => {
    reading = tree.read(system, after_ms) else return false
    family.add(reading)
    if file is some(saved) { saved.add(reading.line()) }
    true
  })

  finish(file, save_to)
  family
}

// An existing file is refused, since readings of a job that has ended can't be taken again.
fn create(save_to: Path?) -> io.File? { io.create_new(try save_to, replacing: none) }

// `take_reading` is given the milliseconds since the watch began, and says whether to go on.
fn repeat<E>(schedule: Schedule, began: MonotonicTime, take_reading: fn(Size) -> Bool fails E) {
  sockets.receive_signals(
    [:int, :term],
    signals => loop {
      // The kernel holds up some of the job's own calls while it counts pages, so the job gets a
      // whole interval to itself however long a reading took.
      left = schedule.duration - (Clock.monotonic() - began)
      if left <= 0s or signals.next(wait: min(schedule.interval, left)) is not none { break }
      if not take_reading((Clock.monotonic() - began).ms()) { break }
    },
  )
}

fn finish(file: io.File?, save_to: Path?) {
  if file is some(saved) { saved.sync() }
  if save_to is some(path) { io.sync_parent(path) }
}
