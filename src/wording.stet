// How the report writes numbers, names and paragraphs.
import printf
import unicode
import unicode/wrapping
import ./ids { IdSet }
import ./layout { Layout }
import ./window { Window }

const line_width = 92.0
const listed_nodes = 4

pub fn size(bytes: Int) -> Text { printf.format_size(bytes, :binary) }

pub fn page_size(bytes: Int) -> Text { size(bytes).replace(".0 ", " ") }

// Only none of the whole is 0%, and only all of it is 100%.
pub fn percent(part: Int, whole: Int) -> Text {
  require 0 <= part <= whole

  if part == 0 { return "0%" }

  rounded = part.mul_div(100, whole, :half_even) else panic("a part is at most 100%")
  if rounded == 0 { "<1%" } else if rounded == 100 and part < whole { ">99%" } else { "{rounded}%" }
}

pub fn nodes(layout: Layout, chosen: [Size]) -> Text {
  "{if chosen.size == 1 { "node" } else { "nodes" }} {layout.ids_of(chosen)}"
}

// Says how these amounts are divided among the nodes.
pub fn shares(layout: Layout, amounts: [Int]) -> Text {
  used = layout.all().filter(node => amounts[node] > 0)
  if used.size > listed_nodes { return nodes(layout, used) }
  used.map(node => "{percent(amounts[node], amounts.sum())} on {layout.nodes[node].id}").join(", ")
}

pub fn seconds(ms: Size) -> Text { "{(F64(ms) / 1000.0).to_fixed(1)} s" }

pub fn span(window: Window) -> Text {
  "{window.readings.with_noun("reading", "readings")} over {seconds(window.span_ms())}"
}

pub fn cpus(chosen: IdSet) -> Text {
  match chosen.size() {
    0 => "no CPU"
    1 => "CPU {chosen}"
    else => "CPUs {chosen}"
  }
}

// Draws each value as a bar, whose full height is `top`. Only 0 is drawn as a dot.
pub fn bars(values: [Int], top: Int) -> Text {
  require values.all(value => 0 <= value <= top)

  heights = "·▁▂▃▄▅▆▇█".char_list()
  var drawn = ""
  for value in values {
    drawn.push_char(heights[if value == 0 { 0 } else { (value * 8).ceil_div(top) }])
  }

  drawn
}

pub fn heading(title: Str) -> Text { "\n{title}\n" }

// A job names itself and its threads, so the text may hold anything.
pub fn paragraph(text: Str, indent: Str = "  ") -> Text {
  safe = printf.replace_control_chars(text)
  rows = wrapping.at_spaces(safe, line_width - F64(indent.size), word => F64(word.char_count()))
  rows.map(row => "{indent}{row}\n").join("")
}

pub fn columns(rows: [List<Text>], alignments: [unicode.Align]) -> Text {
  unicode.format_table(rows, alignments).lines().map(line => "  {line}\n").join("")
}

expect [0, 1, 500, 999, 1000].map(part => percent(part, 1000))
  == ["0%", "<1%", "50%", ">99%", "100%"]

expect bars([0, 1, 50, 100], 100) == "·▁▄█"
expect page_size(2 << 20) == "2 MiB"
expect paragraph("a\nb") == "  a\u{fffd}b\n"
