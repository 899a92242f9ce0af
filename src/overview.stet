// The part of the report that says what was seen, before any conclusion is drawn.
import ./history { History, Point }
import ./labels
import ./wording { columns, heading, paragraph, percent, size }

const max_bars = 16
const listed_regions = 5

pub fn text(history: History) -> Text {
  span = wording.span(history.window)
  busy = history.busy.most().with_noun("busy thread", "busy threads")
  title = "{labels.title(history.job)}: {span}, with up to {busy}"
  paragraph(title, indent: "") + node_table(history) + region_table(history)
}

fn node_table(history: History) -> Text {
  layout = history.job.layout
  bytes = history.settled().bytes
  ticks = history.ticks()

  // The first reading has no CPU time of its own, so it's only drawn if it's the only one.
  shown = history.shown()
  points = condense(shown[min(1, shown.size - 1)..])
  most_bytes = points.flat_map(point => point.bytes).max() else 0
  most_ticks = points.flat_map(point => point.ticks).max() else 0

  var rows: List<List<Text>> = [
    ["Node", "CPUs", "Holds", "Job's memory", "", "Over time", "Job's work", "Over time"],
  ]

  for at, node in layout.nodes {
    rows.push([
      "{node.id}",
      if node.cpus.is_empty() { "none" } else { "{node.cpus}" },
      size(node.bytes),
      size(bytes[at]),
      percent(bytes[at], bytes.sum()),
      wording.bars(points.map(point => point.bytes[at]), most_bytes),
      percent(ticks[at], ticks.sum()),
      wording.bars(points.map(point => point.ticks[at]), most_ticks),
    ])
  }

  heading("Nodes") + columns(rows, [:left, :left, :right, :right, :right, :left, :right])
}

// Merges neighboring points until there are few enough to draw, with the memory at the end of each
// stretch and its mean CPU time.
fn condense(timeline: [Point]) -> List<Point> {
  count = min(timeline.size, max_bars)
  List.filled_by(count, at => {
    stretch = timeline[at * timeline.size / count..(at + 1) * timeline.size / count]
    last = stretch[stretch.size - 1]
    ticks = List.filled_by(last.ticks.size, node => {
      stretch.sum(point => point.ticks[node]).ceil_div(stretch.size)
    })

    Point { ..last, ticks }
  })
}

fn region_table(history: History) -> Text {
  found = history.settled().regions
  if found.is_empty() { return "" }

  var rows: List<List<Text>> = [["Address", "Size", "Page", "Policy", "Where", "What"]]
  for region in found.sorted_by(region => -region.bytes()).first_items(listed_regions) {
    rows.push([
      region.address,
      size(region.bytes()),
      wording.page_size(region.page_size),
      region.policy.text,
      wording.shares(history.job.layout, region.pages.map(count => Int(count))),
      region.label,
    ])
  }

  heading("Largest regions") + columns(rows, [:left, :right, :right])
}
