// The room that a job's only worker has beside the job's other processes. As for a process that's
// watched alone, it starts from the reading in which the worker was fullest.
import ./family { Family }
import ./holding { Holding }
import ./regions { PageSize }
import ./room { Room }
import ./tally

// By node, and by the size of a huge page, or 1 for ordinary memory.
type Amounts { bytes: Map<(Size, PageSize), i128> = Map() }

fn Amounts.on(self, node: Size, unit: PageSize) -> i128 { @bytes.get((node, unit)) else 0 }

fn Amounts.add(edit self, node: Size, unit: PageSize, bytes: i128) {
  @bytes.get_or_insert((node, unit), 0) += bytes
}

// `worker` is its position in the family. Returns the room by node.
pub fn room_for(family: Family, worker: Size) -> List<Room> {
  claim every at, node in family.job.layout.nodes { result[at].ordinary <= node.bytes }

  layout = family.job.layout
  history = family.members[worker].history
  then = family.holdings_at(family.members[worker].fullest_at)
  freed = given_back(then, worker)
  taken = most_taken(family, worker, then)

  var tallies = tally.by_node(layout.size())
  for _, held in then { tally.add(edit tallies, held) }

  layout.all().map(node => {
    spare = history.fullest.spare[node].without(tallies[node].deleted, tallies[node].cached)
    whole = layout.nodes[node].room_for(freed.on(node, 1), tallies[node].cached, spare)
    Room {
      ordinary: max(min(whole, layout.nodes[node].bytes) - taken.on(node, 1), 0),
      huge: Map.of(history.peak.huge, pool => {
        reserved = spare.free_huge(pool.unit) + freed.on(node, pool.unit)
        (pool.unit, max(reserved - taken.on(node, pool.unit), 0))
      }),
    }
  })
}

// Returns all of the worker's own memory, and what each of the others surely has to itself.
fn given_back(holdings: Map<Size, Holding>, worker: Size) -> Amounts {
  var freed = Amounts {}
  for member, held in holdings {
    for (node, part), bytes in held.bytes {
      match part {
        :ordinary => freed.add(node, 1, bytes)
        :file(_) => freed.add(node, 1, -bytes)
        :huge(page_size) => freed.add(node, page_size, bytes)
        :shared(unit) if member != worker => freed.add(node, unit, -bytes)
        :shared(_) | :own | :deleted => {}
      }
    }
  }

  freed
}

// Returns the most that the others had from the worker's first reading to its last. A file that the
// worker maps is in its own sizes already.
fn most_taken(family: Family, worker: Size, then: Map<Size, Holding>) -> Amounts {
  claim every _, bytes in result.bytes { bytes >= 0 }

  var own = tally.by_node(family.job.layout.size()), most = Amounts {}
  tally.add(edit own, family.members[worker].staying)

  family.each_reading_during(worker, (present, holdings) => {
    var tallies = copy own
    for member in present {
      if member != worker { tally.add(edit tallies, holdings[member]) }
    }

    kept = still_shared(then, worker, present, holdings)
    for node, all in tallies {
      var more = all.huge.map((unit, bytes) => (unit, bytes - (own[node].huge.get(unit) else 0)))
      more.push((1, all.ordinary() - own[node].ordinary()))
      for (unit, bytes) in more {
        most.bytes[(node, unit)] = max(most.on(node, unit), bytes - max(kept.on(node, unit), 0))
      }
    }
  })

  most
}

// What the others shared then was never given back, so it needs no more room while they still have
// it. Whatever the worker lets go of may be the same pages, and those were given back.
fn still_shared(
  then: Map<Size, Holding>,
  worker: Size,
  present: Set<Size>,
  holdings: [Holding],
) -> Amounts {
  var kept = Amounts {}
  for member, held in then {
    for key, bytes in held.bytes {
      (node, :shared(unit)) = key else continue
      left = if present.has(member) {
        min(holdings[member].bytes.get(key) else 0, bytes)
      } else {
        0
      }

      kept.add(node, unit, if member == worker { left - bytes } else { left })
    }
  }

  kept
}
