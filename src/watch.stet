// Takes readings of a live process until the time is up, the process ends or the user interrupts.
import io
import sockets
import ./history { History }
import ./ids { Id }
import ./kernel

pub data Schedule { duration: Duration, interval: Duration }

pub data NotRunning {}

// `system` is /sys/devices/system, or a copy of it. Each reading is saved as soon as it's taken,
// so a watch that's killed still leaves something to report on.
pub fn run(pid: Id, schedule: Schedule, system: Path, save_to: Path?) -> History {
  claim if save_to is none { io.create_new never called }
  claim io.create_new.calls.size <= 1

  // The file gets as many readings as the report does.
  claim if succeeds and save_to is not none { io.File.add.calls.size == result.timeline.size }

  process = kernel.find_process(pid, kernel.read_layout(system)) else fail NotRunning {}
  began = Clock.monotonic()
  first = process.read(system, 0) else fail NotRunning {}
  var history = History(process.job, first)

  // An existing file is refused, since readings of a job that has ended can't be taken again.
  file: io.File? = if save_to is some(path) { io.create_new(path, replacing: none) } else { none }
  if file is some(saved) { saved.add(process.job.line() + first.line()) }

  sockets.receive_signals(
    [:int, :term],
    signals => loop {
      // The kernel holds up some of the job's own calls while it counts pages, so the job gets a
      // whole interval to itself however long a reading took.
      left = schedule.duration - (Clock.monotonic() - began)
      if left <= 0s or signals.next(wait: min(schedule.interval, left)) is not none { break }

      reading = process.read(system, (Clock.monotonic() - began).ms()) else break
      history.add(reading)
      if file is some(saved) { saved.add(reading.line()) }
    },
  )

  if file is some(saved) { saved.sync() }
  if save_to is some(path) { io.sync_parent(path) }
  history
}
