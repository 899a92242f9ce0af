// The part of the report that puts the diagnosis into words.
import ./concentration { Concentration }
import ./diagnosis { Diagnosis }
import ./history { History }
import ./regions { Mode }
import ./wandering { Wanderer }
import ./wording { heading, paragraph, percent, size }

const listed_threads = 5
const listed_regions = 3

pub fn text(history: History, found: Diagnosis) -> Text {
  var parts = List<Text>()
  if history.ticks().sum() == 0 {
    parts.push(
      paragraph("No thread was seen working, so there's nothing to compare the memory with.")
    )
  } else if not found.has_mistake() {
    parts.push(paragraph("No placement mistake was recognized."))
  }

  if found.concentration is some(piled) { parts.push(describe_pile(history, found, piled)) }
  if not found.wanderers.is_empty() { parts.push(describe_wanderers(history, found)) }
  if describe_policy(history, :interleaved) is some(part) { parts.push(part) }
  if describe_policy(history, :directed) is some(part) { parts.push(part) }

  heading("Findings") + parts.join("\n")
}

fn finding(title: Str, sentences: [Text]) -> Text {
  paragraph(title) + paragraph(sentences.join(" "), indent: "    ")
}

fn describe_pile(history: History, found: Diagnosis, piled: Concentration) -> Text {
  id = history.job.layout.nodes[piled.node].id
  bytes = found.touched[piled.node]
  ticks = history.ticks()
  var sentences: List<Text> = [
    "Node {id} has {size(bytes)}, or {percent(bytes, found.touched.sum())} of the memory that goes",
    "wherever it's first touched, and did {percent(ticks[piled.node], ticks.sum())} of the work.",
  ]

  growth = history.solo_growth()[piled.node]
  if piled.cause is :startup_thread and growth * 10 >= bytes {
    sentences.push("It gained {size(growth)} while only one thread was seen running.")
  }

  largest = piled.regions.first_items(listed_regions)
    .filter(region => region.bytes_on(piled.node) * 100 >= piled.regions[0].bytes_on(piled.node))
    .map(region => "{region.address} ({size(region.bytes_on(piled.node))})")
  sentences.push("Largest there: {largest.join(", ")}.")

  (beginning, remedy) = if history.is_whole() {
    ("the watch began", "watching from launch would")
  } else {
    ("this report begins", "a report without --from may")
  }

  (title, explanation) = match piled.cause {
    :startup_thread => (
      "MISTAKE: memory looks claimed by one startup thread",
      "That's the pattern when one thread fills the data before the workers start. It's an "
        + "inference: the kernel doesn't say which thread touched a page.",
    )
    :left_behind => (
      "MISTAKE: threads seem to have wandered away before {beginning}",
      "The threads may run on node {id}, so they may have started there and been moved. A startup "
        + "thread would leave the same pattern, and {remedy} tell the two apart.",
    )
    :no_room => (
      "Note: memory seems to have had no room near the work",
      "The nodes that did the work are full or closed to this job, or node {id} has no CPUs, so "
        + "this isn't counted against the job.",
    )
  }

  finding(title, sentences + [explanation])
}

fn describe_wanderers(history: History, found: Diagnosis) -> Text {
  count = found.wanderers.size
  away = found.wanderers.sum(wanderer => wanderer.away.sum())
  var described = finding("MISTAKE: {count.with_noun("thread", "threads")} wandered away", [
    "{percent(away, history.ticks().sum())} of the job's work was done by threads that had left the",
    "node where they were first seen, while memory stayed there.",
  ])

  for wanderer in found.wanderers.first_items(listed_threads) {
    described += paragraph(describe_move(history, wanderer), indent: "      ")
  }

  if count > listed_threads {
    described += paragraph("and {count - listed_threads} more", indent: "      ")
  }

  described
}

fn describe_move(history: History, wanderer: Wanderer) -> Text {
  layout = history.job.layout
  track = wanderer.track
  visited = wording.nodes(layout, layout.all().filter(node => wanderer.away[node] > 0))
  "thread {track.thread} ({track.name}) left node {layout.nodes[track.home].id}, and did "
    + "{percent(wanderer.away.sum(), track.total())} of its work on {visited}"
}

// Describes the memory that somebody gave this kind of policy, if there's any.
fn describe_policy(history: History, mode: Mode) -> Text? {
  layout = history.job.layout
  chosen = history.settled().regions.filter(region => region.policy.mode == mode)
  if chosen.is_empty() { return none }

  bytes = regions.bytes_by_node(chosen, layout.size())
  holders = layout.all().filter(node => bytes[node] > 0)
  policies = Set.of(chosen.map(region => region.policy.text)).keys().sorted().join(", ")
  var sentences: List<Text> = [
    "{size(bytes.sum())} in {chosen.size.with_noun("region", "regions")} is on",
    "{wording.nodes(layout, holders)} by request ({policies}), so it isn't counted as a mistake.",
  ]

  ticks = history.ticks()
  elsewhere = ticks.sum() - holders.sum(node => ticks[node])
  if elsewhere > 0 {
    sentences.push("Other nodes did {percent(elsewhere, ticks.sum())} of the work.")
  }

  kind = if mode is :interleaved { "interleaving" } else { "placement" }
  finding("Note: deliberate {kind}", sentences)
}
