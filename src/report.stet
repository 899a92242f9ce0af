// The whole report.
import ./history { History }
import ./overview

pub fn text(history: History) -> Text { overview.text(history) }
