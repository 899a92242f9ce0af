// The whole report.
import ./advice
import ./diagnosis
import ./family { Family }
import ./findings
import ./footprint { Footprint }
import ./history { History }
import ./lone
import ./overview
import ./plan
import ./plan_advice
import ./recommendation
import ./watched { Watched }
import ./window { Window }
import ./wording { heading, paragraph }
import ./workers

pub fn beginning(window: Window) -> Text {
  "From {wording.seconds(window.first_ms)} into the watch\n"
}

pub fn of(watched: Watched) -> Text {
  match watched {
    :process(history) => text(history)
    :tree(family) => of_family(family)
  }
}

pub fn text(history: History) -> Text { of_process(history, footprint.of(history), scope: none) }

fn of_lone_worker(family: Family, worker: Size) -> Text {
  history = family.members[worker].history
  scope = "This command and its sizes are for {history.job.name} (pid {history.job.pid}) alone, "
    + "and not for {family.root().history.job.name} (pid {family.job.pid})."

  needs = footprint.within(history, lone.room_for(family, worker))
  of_process(history, needs, if family.root_at() == worker { none } else { scope })
}

fn of_process(history: History, needs: Footprint, scope: Text?) -> Text {
  proved require needs.is_of(history)

  layout = history.job.layout
  if layout.size() == 1 { return as_far_as_findings(history) }

  found = diagnosis.of(history)
  next_launch = if recommendation.compare(history, needs, found) is some(comparison) {
    advice.text(layout, needs, comparison, history.tracker.allowed_cpus(), scope)
  } else {
    heading("Next launch") + paragraph("There's no recommendation until the job is seen at work.")
  }

  overview.text(history) + findings.text(history, found) + next_launch
}

pub fn as_far_as_findings(history: History) -> Text {
  if history.job.layout.size() == 1 { return overview.text(history) + one_node_findings() }
  overview.text(history) + findings.text(history, diagnosis.of(history))
}

pub fn of_family(family: Family) -> Text {
  busy = family.workers()
  if busy.is_empty() { return text(family.root_or_survivor().history) }
  if busy is [only] { return of_lone_worker(family, only) }

  seen = workers.text(family, busy)
  if family.job.layout.size() == 1 { return seen + one_node_findings() }
  seen + plan_advice.text(family, plan.of(family, busy))
}

fn one_node_findings() -> Text {
  heading("Findings") + paragraph("This machine has one node, so all memory is local.")
}
