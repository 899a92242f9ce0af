// The room that a job's only worker has beside the job's other processes. As for a process that's
// watched alone, it starts from the reading in which the worker was fullest.
import ./amounts { Amounts }
import ./family { Family }
import ./holding { Holding }
import ./room { Room }
import ./tally

// `worker` is its position in the family. Returns the room by node.
pub fn room_for(family: Family, worker: Size) -> List<Room> {
  claim every at, node in family.job.layout.nodes { result[at].ordinary <= node.bytes }

  layout = family.job.layout
  member = family.members[worker]
  at_fullest = family.holdings_at(member.fullest_at)
  whole = room.of_lone_worker(layout, member.history.fullest.spare, at_fullest, worker)
  taken = most_taken_by_others(family, worker, at_fullest)
  layout.all().map(node => whole[node].beyond(taken[node]))
}

// Returns, by node, the most room that the others took in any reading from the worker's first to
// its last, even one that missed it.
fn most_taken_by_others(
  family: Family,
  worker: Size,
  at_fullest: Map<Size, Holding>,
) -> List<Amounts> {
  claim every taken in result { taken.has_no_negatives() }

  member = family.members[worker]
  node_count = family.job.layout.size()
  var in_worker_sizes = tally.by_node(node_count), most = List.filled(node_count, Amounts {})
  tally.add(edit in_worker_sizes, member.staying)

  family.replay(
    member.last_at + 1,
    _ => true,
    (reading, holdings) => {
      invariant every taken in most { taken.has_no_negatives() }

      if reading < member.first_at { return }
      present = Set.of(family.present_at(reading))

      // The others are added to the worker, so that a file that it maps too isn't counted again.
      var together = copy in_worker_sizes
      for other in present {
        if other != worker { tally.add(edit together, holdings[other]) }
      }

      never_freed = still_shared(at_fullest, worker, present, holdings, node_count)
      for node in 0..node_count {
        others = together[node].amounts().beyond(in_worker_sizes[node].amounts())
        most[node].raise_to(others.beyond(never_freed[node]))
      }
    },
  )

  most
}

// What the others shared when the worker was fullest was never given back, so it needs no more room
// while they still have it. Whatever the worker lets go of may be the same pages, and those were.
fn still_shared(
  at_fullest: Map<Size, Holding>,
  worker: Size,
  present: Set<Size>,
  holdings: [Holding],
  node_count: Size,
) -> List<Amounts> {
  var held_by_others = List.filled(node_count, Amounts {})
  var let_go_by_worker = List.filled(node_count, Amounts {})
  for member, held in at_fullest {
    for key, shared in held.bytes {
      (node, :shared(kind)) = key else continue
      shared_now = if present.has(member) { holdings[member].bytes.get(key) else 0 } else { 0 }
      if member == worker {
        let_go_by_worker[node].add(kind, max(shared - shared_now, 0))
      } else {
        held_by_others[node].add(kind, min(shared, shared_now))
      }
    }
  }

  List.filled_by(node_count, node => held_by_others[node].beyond(let_go_by_worker[node]))
}
