// What a watch saw, of one process or of many.
import ./family { Family }
import ./history { History }
import ./ids { Id }
import ./readings { Job }
import ./window { Window }

pub type Watched = process(History) | tree(Family)

// `line` is the job's first saved reading.
pub fn from_line(take job: Job, line: [u8], from_ms: Size) -> Watched {
  if job.tree == true {
    return :tree(Family(job, readings.parse_tree_reading(line), from_ms))
  }

  :process(History(job, readings.parse_reading(line), from_ms))
}

// A line that isn't a reading changes nothing.
pub fn Watched.add_line(edit self, line: [u8]) {
  match edit self {
    :process(history) => history.add(readings.parse_reading(line))
    :tree(family) => family.add(readings.parse_tree_reading(line))
  }
}

pub fn Watched.window(self) -> Window {
  match self {
    :process(history) => history.window
    :tree(family) => family.window
  }
}

// Returns the history of the latest process with this pid.
pub fn Watched.history_of(self, pid: Id) -> read History? {
  match self {
    :process(history) => if history.job.pid == pid { history } else { none }
    :tree(family) => family.latest_with(pid)?.history
  }
}
