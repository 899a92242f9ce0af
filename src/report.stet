// The whole report.
import ./advice
import ./diagnosis
import ./findings
import ./footprint
import ./history { History }
import ./overview
import ./recommendation
import ./wording { heading, paragraph }

pub fn text(history: History) -> Text {
  layout = history.job.layout
  seen = overview.text(history)
  if layout.size() == 1 {
    return seen
      + heading("Findings")
      + paragraph("This machine has one node, so all memory is local.")
  }

  found = diagnosis.of(history)
  needs = footprint.of(history)
  next_launch = if recommendation.compare(history, needs, found) is some(comparison) {
    advice.text(layout, needs, comparison, history.allowed_cpus())
  } else {
    heading("Next launch") + paragraph("There's no recommendation until the job is seen at work.")
  }

  seen + findings.text(history, found) + next_launch
}
