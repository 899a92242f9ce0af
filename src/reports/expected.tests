// The whole reports that tests expect, each in a file of expected/.
const files = embed "expected/"

pub fn expected_report(name: Str) -> Text {
  (_, contents) = files.first_where(file => file.0 == "{name}.txt") else panic("no report {name}")
  contents.utf8_lossy()
}
