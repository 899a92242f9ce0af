// The room that a job's only worker has beside the job's other processes. As for a process that's
// watched alone, it starts from the reading in which the worker was fullest.
import ./amounts { Amounts }
import ./family { Family }
import ./holding { Holding }
import ./room { Room }
import ./tally

// `worker` is its position in the family. Returns the room by node.
pub fn room_for(family: Family, worker: Size) -> List<Room> {
  claim every at, node in family.job.layout.nodes { result[at].ordinary <= node.bytes }

  layout = family.job.layout
  history = family.members[worker].history
  then = family.holdings_at(family.members[worker].fullest_at)
  whole = room.of_lone_worker(layout, history.fullest.spare, then, worker)
  taken = most_taken(family, worker, then)
  layout.all().map(node => whole[node].beyond(taken[node]))
}

// Returns the most that the others had from the worker's first reading to its last. A file that the
// worker maps is in its own sizes already.
fn most_taken(family: Family, worker: Size, then: Map<Size, Holding>) -> List<Amounts> {
  claim every taken in result { taken.ordinary >= 0 }

  node_count = family.job.layout.size()
  var own = tally.by_node(node_count), most = List.filled(node_count, Amounts {})
  tally.add(edit own, family.members[worker].staying)

  family.each_reading_during(worker, (present, holdings) => {
    var tallies = copy own
    for member in present {
      if member != worker { tally.add(edit tallies, holdings[member]) }
    }

    kept = still_shared(then, worker, present, holdings, node_count)
    for node, all in tallies {
      more = all.amounts().beyond(own[node].amounts())
      most[node].raise_to(more.beyond(kept[node]))
    }
  })

  most
}

// What the others shared then was never given back, so it needs no more room while they still have
// it. Whatever the worker lets go of may be the same pages, and those were given back.
fn still_shared(
  then: Map<Size, Holding>,
  worker: Size,
  present: Set<Size>,
  holdings: [Holding],
  node_count: Size,
) -> List<Amounts> {
  var kept = List.filled(node_count, Amounts {}), let_go = List.filled(node_count, Amounts {})
  for member, held in then {
    for key, bytes in held.bytes {
      (node, :shared(kind)) = key else continue
      left = if present.has(member) {
        min(holdings[member].bytes.get(key) else 0, bytes)
      } else {
        0
      }

      if member == worker {
        let_go[node].add(kind, bytes - left)
      } else {
        kept[node].add(kind, left)
      }
    }
  }

  List.filled_by(node_count, node => kept[node].beyond(let_go[node]))
}
