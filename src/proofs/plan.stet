// The terms in the claims about a plan, and a lemma.
part of plan

// The busy threads that these bindings send to the node, of the processes that are there together.
spec fn threads_on(node: Int, family: Family, bindings: [Binding], together: [Size]) -> Int {
  bindings.sum(binding => if binding.node == node and together.has(binding.member) {
    family.members.get(binding.member)?.history.busy.most() else 0
  } else {
    0
  })
}

// The same for their ordinary memory.
spec fn moved_to(node: Int, family: Family, bindings: [Binding], together: [Size]) -> Int {
  bindings.sum(
    binding => if binding.node == node
        and together.has(binding.member)
        and family.members.get(binding.member) is some(worker) {
      load.moving_in(worker.history)
    } else {
      0
    }
  )
}

spec fn workers_in(present: [Presence], workers: [Size]) -> [Size] {
  present.map(process => process.member).filter(at => workers.has(at))
}

// True if the stage's loads are what these bindings bring to each node.
spec fn Stage.carries(self, family: Family, bindings: [Binding]) -> Bool {
  @loads.size == family.job.layout.nodes.size and every node, brought in @loads {
    brought.threads == threads_on(node, family, bindings, @workers)
      and brought.bytes.ordinary == moved_to(node, family, bindings, @workers)
  }
}

spec fn has_every_reading(stages: [Stage], timeline: [List<Presence>], workers: [Size]) -> Bool {
  every present in timeline {
    any stage in stages { stage.workers == workers_in(present, workers) }
  }
}

// True if this is the stage after one more binding.
spec fn Stage.follows(self, before: Stage, binding: Binding, brought: Load) -> Bool {
  @workers == before.workers and @loads.size == before.loads.size and every node, now in @loads {
    is_added = node == binding.node and @workers.has(binding.member)
    now.threads == before.loads[node].threads + (if is_added { brought.threads } else { 0 })
      and now.bytes.ordinary
        == before.loads[node].bytes.ordinary + (if is_added { brought.bytes.ordinary } else { 0 })
  }
}

proof fn carries_one_more(
  before: Stage,
  after: Stage,
  family: Family,
  bindings: [Binding],
  binding: Binding,
  brought: Load,
) {
  require before.carries(family, bindings), after.follows(before, binding, brought)
  require binding.member < family.members.size
  require brought.is_of(family.members[binding.member].history, binding.node, family.room)
  claim after.carries(family, bindings + [binding])
}
