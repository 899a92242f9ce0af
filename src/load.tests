import ./holding { Holding, Part }
import ./readings { ProcessReading }
import ./regions { ByteCount }
import ./testing/builders { gib, id_set, machine, process, region, watch_tree }

// Each node has room for 98 GiB.
const hundred_gib_nodes = machine([100, 100])

// Returns these bytes of ordinary pages, and of huge pages of size 2.
fn pages(ordinary: Int, huge: Int = 0) -> Amounts {
  var amounts = Amounts { ordinary }
  if huge > 0 { amounts.add(:huge(2), huge) }
  amounts
}

// This has 10 GiB of its own, and 40 GiB of a file on node 1.
fn solver(peak_gib: Int, allowed: Str = "0-1") -> List<Load?> {
  numa_maps = [region([10, 0]), "7e00 default file=/mesh N1=40 kernelpagesize_kB=1048576"]
  family = watch_tree(hundred_gib_nodes, 2, second => {
    seen = process(101, [0, 1], second * 100, numa_maps)
    [ProcessReading { ..seen, high_water: peak_gib * gib, allowed_nodes: id_set(allowed) }]
  })

  by_node(family.members[0], family.room)
}

test "a worker brings its threads and what moves, to the nodes that it may use" {
  expect solver(50, allowed: "1") == [none, Load { threads: 2, bytes: pages(10 * gib) }]
}

test "a peak that the watch missed may have been all its own memory" {
  expect solver(50)[0] == Load { threads: 2, bytes: pages(10 * gib) }
  expect solver(60)[0] == Load { threads: 2, bytes: pages(20 * gib), missed: 40 * gib }
}

test "a node has to have room for the whole peak, unless there's no other" {
  expect solver(98)[0] is not none
  expect solver(99)[0] is none
  expect solver(99, allowed: "0")[0] == Load { threads: 2, bytes: pages(59 * gib) }
}

fn staying(parts: [(Part, ByteCount)]) -> Tally {
  var tallies = tally.by_node(1)
  tally.add(edit tallies, Holding {
    bytes: Map.of(parts, ((part, bytes)) => ((Size(0), part), bytes)),
  })

  tallies[0]
}

test "a load fits only if its threads and each kind of its pages do" {
  node = Node { ..hundred_gib_nodes.nodes[0], bytes: 16 }
  room = pages(10, huge: 8)
  beside = staying([(:ordinary, 3), (:own, 1), (:file("/mesh"), 2), (:huge(2), 2)])
  for (most, too_much) in [
    (Load { threads: 4 }, Load { threads: 5 }),
    (Load { bytes: pages(7) }, Load { bytes: pages(8) }),
    (Load { bytes: pages(7), missed: 2 }, Load { bytes: pages(7), missed: 3 }),
    (Load { bytes: pages(0, huge: 6) }, Load { bytes: pages(0, huge: 8) }),
    (Load { bytes: pages(5, huge: 6) }, Load { bytes: pages(6, huge: 6) }),
  ] {
    expect most.fits(beside, node, room) and not too_much.fits(beside, node, room)
  }

  expect not Load {}.fits(staying([(:huge(4), 4)]), node, room)
}

test "loads add up" {
  one = Load { threads: 1, bytes: pages(2, huge: 4), missed: 8 }
  expect one.plus(one) == Load { threads: 2, bytes: pages(4, huge: 8), missed: 16 }
}
