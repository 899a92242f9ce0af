// Compares the placements, and picks one for the next launch.
import ./diagnosis { Diagnosis }
import ./distance { Estimate }
import ./footprint { Footprint }
import ./history { History }
import ./layout { Layout }
import ./placements { Kind, Placement }

pub data Comparison {
  best_of_each_kind: List<Placement>,  // the first is the job as it runs now
  recommended: Placement?,             // none if nothing fits
  needed_cores: Int,
}

// The estimates are rough, so a smaller difference than this isn't worth a change.
const margin = 0.05

// One that moves memory has exactly the fullest reading, the missed peak and the allowance.
spec fn has_all_of(history: History, needs: Footprint, placement: Placement) -> Bool {
  every point in history.timeline { point.bytes.sum() <= placement.bytes.sum() }
    and (placement.division is none or history.high_water <= placement.bytes.sum())
    and (placement.division is none
      or placement.bytes.sum()
        == history.fullest.bytes.sum() + needs.unseen_bytes + needs.allowance)
}

// Returns none if there's nothing to place: the window has no work, or no memory.
pub fn compare(history: History, needs: Footprint, found: Diagnosis) -> Comparison? {
  proved require needs.is_of(history)

  // A recommendation never puts more memory on a node than it holds.
  claim if result is some(comparison) and comparison.recommended is some(placement) {
    every at, node in history.job.layout.nodes { placement.bytes[at] <= node.bytes }
  }

  // A job is never bound to a node that's smaller than its peak, unless it may use no other.
  claim if result is some(comparison)
      and comparison.recommended is some(placement)
      and placement.division is some(division) {
    placements.allows_peak(history, division)
  }

  // Those bytes are what its division does to the job, and it has at least the most that was seen.
  claim if result is some(comparison) {
    every placement in comparison.best_of_each_kind {
      placement.is_true_to(history, needs) and has_all_of(history, needs, placement)
    }
  }

  claim if result is some(comparison) and comparison.recommended is some(placement) {
    placement.is_true_to(history, needs) and has_all_of(history, needs, placement)
  }

  // A job that's working, and fits the machine as it is, is never left without a recommendation.
  claim (result is none)
    == (history.ticks().sum() == 0 or history.shown().all(point => point.bytes.sum() <= 0))
  claim if result is some(comparison)
      and every at, node in history.job.layout.nodes { history.fullest.bytes[at] <= node.bytes } {
    comparison.recommended is not none
  }

  prove history.high_water <= history.peak.total() + needs.unseen_bytes
  planner = try placements.planner(history, needs)
  as_now = planner.as_now()
  var candidates: List<Placement> = [as_now]
  if not found.wanderers.is_empty() { candidates.push(planner.pinned()) }
  candidates.append(planner.alternatives())

  prove every placement in candidates { placement.is_true_to(history, needs) }
  var best_of_each_kind = List<Placement>()
  for kind in Kind.all {
    invariant every placement in best_of_each_kind { placement.is_true_to(history, needs) }

    of_kind = candidates.filter(placement => placement.kind == kind)
    best_of_each_kind.push(of_kind.min_by(placement => rank(placement, as_now)) else continue)
  }

  keeps_launch = needs.launch_policy.mode == :interleaved
  recommended = choose(history.job.layout, as_now, best_of_each_kind, keeps_launch)
  Comparison { best_of_each_kind, recommended, needed_cores: planner.needed_cores }
}

fn choose(
  layout: Layout,
  as_now: Placement,
  candidates: [Placement],
  keeps_launch: Bool,
) -> Placement? {
  claim if result is some(placement) { can_launch(layout, placement) }
  claim if result is some(placement) {
    identical(placement, as_now) or any candidate in candidates { identical(placement, candidate) }
  }

  claim if can_launch(layout, as_now) { result is not none }

  launchable = candidates.filter(placement => can_launch(layout, placement))
  if not can_launch(layout, as_now) {
    return launchable.min_by(placement => rank(placement, as_now))
  }

  if keeps_launch { return as_now }

  better = launchable.filter(placement => is_worth_it(placement, as_now))
  better.min_by(placement => rank(placement, as_now)) else as_now
}

// This tests the sizes itself, so that the guarantee doesn't depend on how placements are made.
fn can_launch(layout: Layout, placement: Placement) -> Bool {
  placement.obstacle is none
    and placement.kind != :own_data
    and placement.bytes.size == layout.nodes.size
    and layout.all().all(node => placement.bytes[node] <= layout.nodes[node].bytes)
}

// A change mustn't be a bet on which kind of job this is. Pinning is only offered for threads that
// wandered, and needs no margin, because one slow thread can hold up all the others.
pub fn is_worth_it(placement: Placement, as_now: Placement) -> Bool {
  (private, shared) = costs(placement.estimate)
  (private_now, shared_now) = costs(as_now.estimate)
  gain_needed = if placement.kind is :pinned { 0.0 } else { margin }
  private <= private_now * (1.0 + margin)
    and shared <= shared_now * (1.0 + margin)
    and private + shared < (private_now + shared_now) * (1.0 - gain_needed)
}

// A node's memory is taken to keep up with its own cores, and to slow down in proportion after
// that.
fn costs(estimate: Estimate) -> (F64, F64) {
  slowdown = max(estimate.load, 1.0)
  (estimate.private * slowdown, estimate.shared * slowdown)
}

// The least is best. Of equals, that's the one with fewer nodes, then one that never overflows, and
// then the one where the job's memory already is.
fn rank(placement: Placement, as_now: Placement) -> (Bool, F64, Int, Bool, Int) {
  (private, shared) = costs(placement.estimate)
  (
    placement.obstacle is not none,
    ((private + shared) * 100.0).round(),
    placement.thread_nodes.size,
    placement.kind is :overflow,
    -placement.thread_nodes.sum(node => as_now.at_work[node]),
  )
}
