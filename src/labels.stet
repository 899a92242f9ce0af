// What the report calls processes.
import ./family { Family }
import ./ids { Id }
import ./readings { Job }

// A pid or a rank. `turn` is 2 for the second worker that had it, and so on.
pub data Label { number: Id, turn: Int = 1 }

pub Label is Shown {
  fn text(self) -> Text {
    if @turn == 1 { "{@number}" } else { "{@number}#{@turn}" }
  }
}

// What a sentence calls a process.
pub data Title { name: Text, pid: Label }

pub Title is Shown {
  fn text(self) -> Text { "{@name} (pid {@pid})" }
}

pub fn title(job: Job) -> Title { Title { name: job.name, pid: Label { number: job.pid } } }

// Returns the title of the process that the watch was given.
pub fn root_title(family: Family) -> Title {
  Title { name: family.root().history.job.name, pid: Label { number: family.job.pid } }
}

// Returns each worker's label, by its position in the family.
pub fn by_pid(family: Family) -> Map<Size, Label> {
  var turns = Map<Id, Int>(), labels = Map<Size, Label>()
  for at in family.workers() {
    pid = family.members[at].history.job.pid
    turns.increment(pid)
    labels[at] = Label { number: pid, turn: turns[pid] }
  }

  labels
}

// The plain numbers come first, as in 101-103,101#2.
pub fn list(labels: [Label]) -> Text {
  plain = ids.of(labels.filter(label => label.turn == 1).map(label => label.number))
  later = labels.filter(label => label.turn > 1).sorted_by(label => (label.number, label.turn))
  ((if plain.is_empty() { [] } else { ["{plain}"] }) + later.map(label => "{label}")).join(",")
}
