// The part of the report that compares placements, and says how to launch the job next time.
import ./footprint { Division, Footprint }
import ./history { History }
import ./ids { IdSet }
import ./labels { Title }
import ./layout { Layout }
import ./placements { Kind, Placement }
import ./recommendation { Comparison }
import ./wording { columns, heading, paragraph, size }

pub const as_interleaved =
  "Launch it as before. It was launched interleaved, which is taken to be deliberate."

pub const at_its_fullest = "At its fullest, it would use:"

table title(kind: Kind) -> Str {
  :as_now      => "As it runs now"
  :one_node    => "Bound to one node"
  :pinned      => "Threads pinned"
  :overflow    => "One node, overflowing"
  :interleaved => "Interleaved"
  :own_data    => "Threads fill own data"
}

pub fn comparison_table(layout: Layout, comparison: Comparison) -> Text {
  var rows: List<List<Text>> = [["", "Threads on", "Memory on", "Private", "Shared", "Load"]]
  for placement in comparison.best_of_each_kind {
    rows.push([
      title(placement.kind),
      "{layout.ids_of(placement.thread_nodes)}",
      "{layout.ids_of(main_holders(layout, placement))}",
      placement.estimate.private.to_fixed(1),
      placement.estimate.shared.to_fixed(1),
      placement.estimate.load.to_fixed(2),
      remark(layout, comparison, placement),
    ])
  }

  heading("Placements")
    + columns(rows, [:left, :left, :left, :right, :right, :right])
    + "\n"
    + paragraph(
      "Private is the mean distance to memory if each thread keeps to its own data, and Shared if "
        + "all threads use all of it. Local memory is 10. A load above 1 asks more of one node's "
        + "memory than its own cores could. These are estimates, so time the next run."
    )
}

// Leaves out the nodes with under 1% of the memory, such as a few pages of a shared library.
fn main_holders(layout: Layout, placement: Placement) -> List<Size> {
  least = min(placement.at_work.sum() / 100, placement.at_work.max() else 0)
  layout.all().filter(node => placement.at_work[node] >= max(least, 1))
}

fn remark(layout: Layout, comparison: Comparison, placement: Placement) -> Text {
  match placement.obstacle {
    some(:too_few_cores(cores)) => "has {cores} of the {comparison.needed_cores} cores needed"
    some(:no_room(node)) => "no room on node {layout.nodes[node].id}"
    none if placement.kind is :own_data => "needs a change to the code"
    none => if comparison.recommended == placement { "<- recommended" } else { "" }
  }
}

// `root` is the process that the watch was given, if the advice is for another.
pub fn next_launch(
  history: History,
  needs: Footprint,
  comparison: Comparison,
  root: Title?,
) -> Text {
  layout = history.job.layout
  chosen = comparison.recommended else return heading("Next launch")
    + paragraph("None of these placements fits the machine, so none is recommended.")

  var parts: List<Text> = [paragraph(instruction(layout, needs, chosen))]
  launch = command(layout, chosen)
  if launch is some(line) {
    parts.push("    {line}\n")
    if root is some(other) { parts.push(whose_command(labels.title(history.job), other)) }
  }

  if chosen.kind is not :as_now { parts.push(expected_memory(layout, needs, chosen)) }

  own_data = comparison.best_of_each_kind.first_where(placement => placement.kind == :own_data)
  if own_data is some(ideal)
      and ideal.obstacle is none
      and recommendation.is_worth_it(ideal, chosen) {
    parts.push(
      paragraph(
        "If the threads keep to their own data, a change to the code would do better: pin them, and "
          + "have each one be the first to write its own part."
      )
    )
  }

  allowed = history.tracker.allowed_cpus()
  if launch is not none
      and core_warning(layout, chosen.thread_nodes, comparison.needed_cores, allowed)
        is some(warning) {
    parts.push(paragraph(warning))
  }

  heading("Next launch") + parts.join("\n")
}

fn whose_command(worker: Title, root: Title) -> Text {
  paragraph("This command and its sizes are for {worker} alone, and not for {root}.")
}

// The readings don't say whether the next launch will be held to the same CPUs.
pub fn core_warning(layout: Layout, nodes: [Size], needed_cores: Int, allowed: IdSet) -> Text? {
  if nodes.sum(node => layout.nodes[node].cores_among(allowed)) >= needed_cores { return none }

  there = ids.union(nodes.map(node => layout.nodes[node].cpus)).intersection(allowed)
  "This needs {needed_cores.with_noun("core", "cores")} on {wording.nodes(layout, nodes)}, where the "
    + "job's threads may now use {wording.cpus(there)}. If a scheduler or a container sets that "
    + "limit, ask it for the cores first."
}

fn instruction(layout: Layout, needs: Footprint, chosen: Placement) -> Text {
  nodes = wording.nodes(layout, chosen.thread_nodes)
  match chosen.kind {
    :as_now if needs.launch_policy.mode is :interleaved => as_interleaved
    :as_now => "Launch it as before. No other way to launch it both fits and is clearly better."
    :one_node => "Keep the threads and their memory together on {nodes}:"
    :pinned =>
      "Pin the threads, so that they stay with their memory. For an OpenMP program, that's:"
    :overflow => "Keep the threads on {nodes}, with as much of the memory as fits there:"
    :interleaved => "Interleave the memory over the nodes that run the threads, to share the load:"
    :own_data => panic("a change to the code is never the recommendation")
  }
}

fn command(layout: Layout, chosen: Placement) -> Text? {
  // A placement that moves memory is launched with the option that brings about its division.
  claim if chosen.division is some(:interleave(nodes)) {
    result is some(line) and line.ends_with(" --interleave={layout.ids_of(nodes)} COMMAND")
  }

  claim if chosen.division is some(:fill(nodes)) {
    option = if nodes.size == 1 { "membind" } else { "preferred" }
    result is some(line) and line.ends_with(" --{option}={layout.nodes[nodes[0]].id} COMMAND")
  }

  numactl = "numactl --cpunodebind={layout.ids_of(chosen.thread_nodes)}"
  match chosen.division {
    some(division) => "{numactl} {try memory_option(layout, division)} COMMAND"
    none if chosen.kind is :pinned => "OMP_PROC_BIND=spread OMP_PLACES=cores {numactl} COMMAND"
    none => none
  }
}

// When the preferred node is full, the kernel goes on to the nearest others by itself.
fn memory_option(layout: Layout, division: Division) -> Text? {
  match division {
    :interleave(nodes) => "--interleave={layout.ids_of(nodes)}"
    :fill([node]) => "--membind={layout.nodes[node].id}"
    :fill(nodes) => "--preferred={layout.nodes[nodes[0]].id}"
    :blocks(_) => none
  }
}

fn expected_memory(layout: Layout, needs: Footprint, chosen: Placement) -> Text {
  introduction = if chosen.kind is not :pinned and needs.unseen_bytes * 100 > chosen.bytes.sum() {
    "At its peak, which was {size(needs.unseen_bytes)} above anything in the readings, it would use:"
  } else {
    at_its_fullest
  }

  expected = paragraph(introduction) + sizes(layout, chosen.bytes)
  if chosen.kind is :pinned or needs.allowance <= chosen.bytes.sum() / 100 { return expected }

  expected + paragraph(
    "That allows {size(needs.allowance)} for memory from other times, or that could be in two places."
  )
}

// `bytes` is by node.
pub fn sizes(layout: Layout, bytes: [Int]) -> Text {
  var rows = List<List<Text>>()
  for at, node in layout.nodes {
    if bytes[at] > 0 {
      rows.push(["  node {node.id}", size(bytes[at]), "of", size(node.bytes)])
    }
  }

  columns(rows, [:left, :right, :left, :right])
}
