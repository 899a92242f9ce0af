// The part of the report that says what each of a job's workers did.
import ./diagnosis { Diagnosis }
import ./family { Family, Member }
import ./labels { Label }
import ./placements
import ./wording { columns, heading, paragraph, shares, size }

// `workers` is their positions in the family.
pub fn text(family: Family, workers: [Size]) -> Text {
  span = wording.span(family.window)
  shown = family.members.count(member => member.is_shown())
  helpers = (shown - workers.size).with_noun("helper", "helpers")
  title = "{labels.root_title(family)}: {span}, with "
    + "{workers.size.with_noun("worker", "workers")} and {helpers}"

  var rows: List<List<Text>> = [
    ["Pid", "Rank", "Name", "Memory", "Where", "Cores", "Work", "Mistakes"],
  ]
  pids = labels.by_pid(family)
  for at in workers { rows.push(row(family.members[at], pids[at])) }

  paragraph(title, indent: "")
    + heading("Workers")
    + columns(rows, [:right, :right, :left, :right, :left, :right])
}

fn row(worker: Member, pid: Label) -> List<Text> {
  history = worker.history
  [
    "{pid}",
    if worker.rank is some(rank) { "{rank}" } else { "-" },
    history.job.name,
    size(history.settled().bytes.sum()),
    shares(history.job.layout, history.settled().bytes),
    "{placements.needed_cores(history)}",
    shares(history.job.layout, history.ticks()),
    mistakes(diagnosis.of(history)),
  ]
}

fn mistakes(found: Diagnosis) -> Text {
  cause = found.concentration?.cause
  var named = List<Text>()
  if cause == :startup_thread { named.push("startup thread") }
  if cause == :left_behind or not found.wanderers.is_empty() { named.push("wandered") }
  if named.is_empty() { "none" } else { named.join(", ") }
}
