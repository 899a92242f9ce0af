// The readings that a report shows, which are those from some time into the watch.
pub type Window {
  pub readonly from_ms: Size,
  pub readonly readings: Size = 0,
  pub readonly first_ms: Size = 0,
  last_ms: Size = 0,
}

pub fn Window.new(from_ms: Size) -> Window { Window { from_ms } }

pub fn Window.has(self, after_ms: Size) -> Bool { after_ms >= @from_ms }

pub fn Window.is_empty(self) -> Bool { @readings == 0 }

// Takes the time of each of the watch's readings in turn.
pub fn Window.note(edit self, after_ms: Size) {
  if not @has(after_ms) { return }
  if @is_empty() { @first_ms = after_ms }
  @readings += 1
  @last_ms = after_ms
}

// A whole watch is timed from when it began, even if its first reading came later.
pub fn Window.span_ms(self) -> Size {
  if @from_ms == 0 { @last_ms } else { @last_ms - @first_ms }
}
