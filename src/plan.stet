// Binds each of a job's workers to one node, so that they all fit together.
part proofs/plan

import ./family { Family, Member, Presence }
import ./load { Load }
import ./placements
import ./tally { Tally }

pub data Binding { member: Size, node: Size }

pub data Plan {
  bindings: List<Binding>,
  threads: List<Int>,  // by node, the most busy threads in any reading
  bytes: List<Int>,    // by node, the most memory in any reading
}

pub type Outcome =
  | bind(Plan)
  | as_before          // a worker was launched interleaved
  | no_node_for(Size)  // this member of the family fits nowhere
  | overfull(Size)     // the helpers alone are too much for this node

// A run of readings that have the same workers, and in which the helpers have the same memory.
data Stage {
  workers: List<Size>,
  staying: List<Tally>,  // by node, the helpers, and what the placed workers leave where it is
  loads: List<Load>,     // by node
}

// A worker goes back to a node where it did this much of its work.
const home_percent = 75

// `workers` is their positions in the family, in order of pid.
pub fn of(family: Family, workers: [Size]) -> Outcome {
  // Each worker is bound once, to a node that it may be bound to.
  claim if result is :bind(plan) {
    is_permutation(plan.bindings.map(binding => binding.member), workers)
      and every binding in plan.bindings {
        load.may_bind(family.members[binding.member].history, binding.node, family.room)
      }
  }

  // No reading's workers bring a node more busy threads than it has cores, or more ordinary memory
  // than it has room for.
  claim if result is :bind(plan) {
    every present in family.timeline {
      every at, node in family.job.layout.nodes {
        threads_on(at, family, plan.bindings, workers_in(present, workers)) <= node.cores
          and moved_to(at, family, plan.bindings, workers_in(present, workers))
            <= family.room[at].ordinary
      }
    }
  }

  claim if result is :bind(plan) {
    every at, node in family.job.layout.nodes { plan.bytes[at] <= node.bytes }
  }

  if workers.any(at => family.members[at].history.settled().launch_policy.mode == :interleaved) {
    return :as_before
  }

  var stages = stages_of(family, workers), bindings = List<Binding>()
  in_order = workers.sorted_by(at => priority(family.members[at]))
  for done, member in in_order {
    invariant bindings.map(binding => binding.member) == in_order[..done]
    invariant every stage in stages { stage.carries(family, bindings) }
    invariant has_every_reading(stages, family.timeline, workers)

    (node, brought) = find_node(family, member, edit stages) else return :no_node_for(member)
    binding = Binding { member, node }
    spec before = stages
    for at, edit stage in stages {
      invariant every other in stages[..at] { other.carries(family, bindings + [binding]) }

      stage.bind(binding, brought)
      proof carries_one_more(before[at], stage, family, bindings, binding, brought)
    }

    bindings.push(binding)
  }

  // No worker has tried the stages that have only helpers.
  nodes = family.job.layout.all()
  for node in nodes {
    if not stages.all(stage => stage.takes(family, node, Load {})) { return :overfull(node) }
  }

  :bind(Plan {
    bindings,
    threads: nodes.map(node => stages.map(stage => stage.loads[node].threads).max() else 0),
    bytes: nodes.map(node => stages.map(stage => Int(stage.bytes_on(node))).max() else 0),
  })
}

// The least goes first.
fn priority(worker: Member) -> (Int, Int) {
  history = worker.history
  bytes = history.peak.bytes_needed() + history.unseen_bytes()
  (-placements.needed_cores(history), -bytes)
}

// Returns the stages before any worker is placed.
fn stages_of(family: Family, workers: [Size]) -> List<Stage> {
  claim has_every_reading(result, family.timeline, workers)
  claim every stage in result { stage.carries(family, []) }

  node_count = family.job.layout.size()
  all_workers = Set.of(workers)
  var stages = List<Stage>()
  family.replay(
    family.timeline.size,
    at => not all_workers.has(at),
    (reading, holdings) => {
      invariant has_every_reading(stages, family.timeline[..reading], workers)

      present = family.present_at(reading)
      var staying = tally.by_node(node_count)
      for at in present {
        if not all_workers.has(at) { tally.add(edit staying, holdings[at]) }
      }

      stage = Stage {
        workers: present.filter(at => all_workers.has(at)),
        staying,
        loads: List.filled(node_count, Load {}),
      }

      if stages.last() != stage { stages.push(stage) }
    },
  )

  stages
}

// Adds what the worker leaves where it is to its stages, and returns its node and what it brings
// there. If it fits nowhere, don't go on with the stages.
fn find_node(family: Family, member: Size, edit stages: [Stage]) -> (Size, Load)? {
  claim every at, stage in stages {
    stage.workers == (old stages)[at].workers and identical(stage.loads, (old stages)[at].loads)
  }

  claim if result is some((node, brought)) {
    brought.is_of(family.members[member].history, node, family.room)
  }

  worker = family.members[member]
  nodes = family.job.layout.all()
  own_stages = List.filled_by(stages.size, at => at).filter(at => stages[at].workers.has(member))
  for at in own_stages {
    tally.add(edit stages[at].staying, worker.staying)
    if not nodes.all(node => stages[at].takes(family, node, Load {})) { return none }
  }

  loads = load.by_node(worker, family.room)
  fitting = nodes.filter(node => {
    loads[node] is some(brought) and own_stages.all(at => stages[at].takes(family, node, brought))
  })

  work = worker.history.ticks()
  chosen = try fitting.min_by(node => {
    is_home = work[node] * 100 >= work.sum() * home_percent
    taken = own_stages.map(at => stages[at].loads[node].threads).max() else 0
    (not is_home, taken - family.job.layout.nodes[node].cores, family.job.layout.nodes[node].id)
  })

  (chosen, loads[chosen] else panic("it fits there"))
}

fn Stage.bind(edit self, binding: Binding, brought: Load) {
  claim @follows(old self, binding, brought)

  if @workers.has(binding.member) { @loads[binding.node] = @loads[binding.node].plus(brought) }
}

fn Stage.takes(self, family: Family, node: Size, more: Load) -> Bool {
  @loads[node].plus(more).fits(@staying[node], family.job.layout.nodes[node], family.room[node])
}

fn Stage.bytes_on(self, node: Size) -> i128 { @loads[node].bytes_with(@staying[node]).total() }
