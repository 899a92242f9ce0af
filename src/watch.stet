// Takes readings of a live job until the time is up, the job ends or the user interrupts.
import io
import sockets
import ./ids { Id }
import ./kernel/live_process { Process }
import ./kernel/live_tree { Tree }
import ./kernel/machine
import ./layout { Layout }
import ./readings { AnyReading, Job }
import ./watched { Watched }

pub data Schedule { duration: Duration, interval: Duration }

pub data NotRunning {}

// Where the readings come from: one process, or that and all its descendants.
type Source = process(Process) | tree(Tree)

// `system` is /sys/devices/system, or a copy of it. Each reading is saved as soon as it's taken,
// so a watch that's killed still leaves something to report on.
pub fn run(pid: Id, is_tree: Bool, schedule: Schedule, system: Path, save_to: Path?) -> Watched {
  claim if save_to is none { io.create_new never called }
  claim io.create_new.calls.size <= 1

  // The file gets as many readings as the report does.
  claim if succeeds and save_to is not none { io.File.add.calls.size == result.reading_count() }

  var source = find(pid, is_tree, machine.read_layout(system)) else fail NotRunning {}
  began = Clock.monotonic()
  first = source.read(system, 0) else fail NotRunning {}
  first_lines = if save_to is none { "" } else { source.job().line() + first.line() }
  var watched = Watched(source.job(), first)

  file = create(save_to)
  if file is some(saved) { saved.add(first_lines) }

  repeat(schedule, began, after_ms => {
    reading = source.read(system, after_ms) else return false

    // Making the line first saves copying the reading, but a damaged one still isn't saved.
    line = if file is none { "" } else { reading.line() }
    watched.add(reading)
    if file is some(saved) { saved.add(line) }
    true
  })

  finish(file, save_to)
  watched
}

// Returns none if there's no such process.
fn find(pid: Id, is_tree: Bool, take layout: Layout) -> Source? {
  if is_tree { return :tree(try live_tree.find(pid, layout)) }
  :process(try live_process.find(pid, layout))
}

fn Source.job(self) -> read Job {
  match self {
    :process(process) => process.job
    :tree(tree) => tree.job
  }
}

// Returns none if there's nothing left to read.
fn Source.read(edit self, system: Path, after_ms: Size) -> AnyReading? {
  match edit self {
    :process(process) => :process(try process.read(system, after_ms))
    :tree(tree) => :tree(try tree.read(system, after_ms))
  }
}

// An existing file is refused, since readings of a job that has ended can't be taken again.
fn create(save_to: Path?) -> io.File? { io.create_new(try save_to, replacing: none) }

// `take_reading` is given the milliseconds since the watch began, and says whether to go on.
fn repeat<E>(schedule: Schedule, began: MonotonicTime, take_reading: fn(Size) -> Bool fails E) {
  sockets.receive_signals(
    [:int, :term],
    signals => loop {
      // The kernel holds up some of the job's own calls while it counts pages, so the job gets a
      // whole interval to itself however long a reading took.
      left = schedule.duration - (Clock.monotonic() - began)
      if left <= 0s or signals.next(wait: min(schedule.interval, left)) is not none { break }
      if not take_reading((Clock.monotonic() - began).ms()) { break }
    },
  )
}

fn finish(file: io.File?, save_to: Path?) {
  if file is some(saved) { saved.sync() }
  if save_to is some(path) { io.sync_parent(path) }
}
