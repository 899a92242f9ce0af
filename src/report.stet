// The whole report.
import ./advice
import ./diagnosis
import ./family { Family }
import ./findings
import ./footprint { Footprint }
import ./history { History }
import ./labels { Title }
import ./lone
import ./overview
import ./plan
import ./plan_advice
import ./recommendation
import ./watched { Watched }
import ./window { Window }
import ./wording { heading, paragraph }
import ./worker_table

pub fn beginning(window: Window) -> Text {
  "From {wording.seconds(window.first_ms)} into the watch\n"
}

pub fn of(watched: Watched) -> Text {
  match watched {
    :process(history) => of_process(history)
    :tree(family) => of_family(family)
  }
}

// Reports on a process that has no others to leave room for.
pub fn of_process(history: History) -> Text {
  with_advice(history, footprint.of(history), root: none)
}

pub fn of_family(family: Family) -> Text {
  workers = family.workers()
  if workers.is_empty() { return of_process(family.root_or_survivor().history) }
  if workers is [only] { return of_lone_worker(family, only) }

  rows = worker_table.text(family, workers)
  if family.job.layout.size() == 1 { return rows + one_node_findings() }
  rows + plan_advice.text(family, plan.of(family, workers))
}

fn of_lone_worker(family: Family, worker: Size) -> Text {
  history = family.members[worker].history
  needs = footprint.within(history, lone.room_for(family, worker))
  with_advice(
    history,
    needs,
    if family.root_at() == worker { none } else { labels.root_title(family) },
  )
}

// Returns one process's overview, findings and advice. `root` is the process that the watch was
// given, if that's another.
fn with_advice(history: History, needs: Footprint, root: Title?) -> Text {
  proved require needs.is_of(history)

  layout = history.job.layout
  if layout.size() == 1 { return as_far_as_findings(history) }

  found = diagnosis.of(history)
  advised = if recommendation.compare(history, needs, found) is some(comparison) {
    advice.comparison_table(layout, comparison)
      + advice.next_launch(history, needs, comparison, root)
  } else {
    heading("Next launch") + paragraph("There's no recommendation until the job is seen at work.")
  }

  overview.text(history) + findings.text(history, found) + advised
}

pub fn as_far_as_findings(history: History) -> Text {
  if history.job.layout.size() == 1 { return overview.text(history) + one_node_findings() }
  overview.text(history) + findings.text(history, diagnosis.of(history))
}

fn one_node_findings() -> Text {
  heading("Findings") + paragraph("This machine has one node, so all memory is local.")
}
