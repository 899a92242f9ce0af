// What a watch saw, of one process or of many.
import ./family { Family }
import ./history { History }
import ./ids { Id }
import ./readings { AnyReading, Job }
import ./window { Window }

pub type Watched = process(History) | tree(Family)

pub fn Watched.new(take job: Job, take first: AnyReading, from_ms: Size = 0) -> Watched {
  claim if succeeds { result.reading_count() == 1 }

  match take first {
    :process(reading) => :process(History(job, reading, from_ms))
    :tree(reading) => :tree(Family(job, reading, from_ms))
  }
}

pub fn Watched.add(edit self, take next: AnyReading) {
  claim if succeeds { @reading_count() == (old self).reading_count() + 1 }

  match take next {
    :process(reading) => {
      :process(history) = edit self else panic("a job's readings are all of one kind")
      history.add(reading)
    }
    :tree(reading) => {
      :tree(family) = edit self else panic("a job's readings are all of one kind")
      family.add(reading)
    }
  }
}

// The readings of the whole watch.
pub spec fn Watched.reading_count(self) -> Int {
  match self {
    :process(history) => history.timeline.size
    :tree(family) => family.timeline.size
  }
}

pub fn Watched.window(self) -> Window {
  match self {
    :process(history) => history.window
    :tree(family) => family.window
  }
}

// Returns the history of the latest process with this pid.
pub fn Watched.history_of(self, pid: Id) -> read History? {
  match self {
    :process(history) => if history.job.pid == pid { history } else { none }
    :tree(family) => family.latest_with(pid)?.history
  }
}
