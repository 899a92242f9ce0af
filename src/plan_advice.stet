// The part of the report that says how to launch a job of many workers next time.
import ./advice
import ./family { Family }
import ./ids
import ./labels { Label, Title }
import ./plan { Outcome, Plan }
import ./wording { columns, heading, paragraph }

pub fn text(family: Family, outcome: Outcome) -> Text {
  heading("Next launch") + match outcome {
    :bind(found) => instructions(family, found)
    :as_before => paragraph(advice.as_interleaved)
    :no_node_for(member) => {
      name = family.members[member].history.job.name
      worker = Title { name, pid: labels.by_pid(family)[member] }
      paragraph("No node has both the cores and the room for {worker}, so there's no plan.")
    }
    :overfull(node) => {
      id = family.job.layout.nodes[node].id
      paragraph("Node {id} has no room for all of the helpers' memory, so there's no plan.")
    }
  }
}

fn instructions(family: Family, found: Plan) -> Text {
  layout = family.job.layout
  used = layout.all()
    .filter(node => found.bindings.any(binding => binding.node == node))
    .sorted_by(node => layout.nodes[node].id)

  (noun, called) = names(family, found)
  commands: List<List<Text>> = used.map(node => {
    bound =
      found.bindings.filter(binding => binding.node == node).map(binding => called[binding.member])

    id = layout.nodes[node].id
    [
      "  {noun}{if bound.size == 1 { "" } else { "s" }} {labels.list(bound)}",
      "numactl --cpunodebind={id} --membind={id} COMMAND",
    ]
  })

  var parts: List<Text> = [
    paragraph("Bind each worker to one node:"),
    columns(commands, []),
    paragraph(advice.at_its_fullest) + advice.sizes(layout, found.bytes),
  ]

  allowed = ids.union(
    found.bindings.map(binding => family.members[binding.member].history.tracker.allowed_cpus())
  )
  for node in used {
    parts.push(
      paragraph(advice.core_warning(layout, [node], found.threads[node], allowed) else continue)
    )
  }

  parts.join("\n")
}

// Returns what the commands call the workers, and each one's label by its position in the family.
fn names(family: Family, found: Plan) -> (Text, Map<Size, Label>) {
  workers = found.bindings.map(binding => binding.member)
  ranks =
    Map.of_pairs(workers.filter_map(at => (at, Label { number: try family.members[at].rank })))
  if Set.of(ranks.values()).size == workers.size { return ("rank", ranks) }
  ("pid", labels.by_pid(family))
}
