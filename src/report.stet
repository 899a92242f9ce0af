// The whole report.
import ./diagnosis
import ./findings
import ./history { History }
import ./overview

pub fn text(history: History) -> Text {
  overview.text(history) + findings.text(history, diagnosis.of(history))
}
