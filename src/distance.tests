import ./testing/builders { machine, two_nodes }

const spread: List<Team> = [Team { home: 0, work: [1, 0] }, Team { home: 1, work: [0, 1] }]

fn figures(teams: [Team], bytes: [Int], mixed: [Int] = [0, 0]) -> Text {
  found = estimate(two_nodes, teams, Memory { bytes, mixed }, 8)
  "{found.private.to_fixed(1)} {found.shared.to_fixed(1)} {found.load.to_fixed(1)}"
}

test "memory that's spread like the threads is local only if they keep to their own" {
  expect figures(spread, [4, 4]) == "10.0 15.0 1.0"
  expect figures(spread, [6, 2]) == "12.5 15.0 1.5"
}

test "interleaving is no nearer than one node's memory, but shares the load" {
  expect figures(spread, [8, 0]) == "15.0 15.0 2.0"
  expect figures(spread, [4, 4], mixed: [4, 4]) == "15.0 15.0 1.0"
  expect figures(spread, [4, 4], mixed: [2, 2]) == "12.5 15.0 1.0"
}

test "threads that swapped nodes are far from their own data" {
  swapped = [Team { home: 0, work: [0, 1] }, Team { home: 1, work: [1, 0] }]
  expect figures(swapped, [4, 4]) == "20.0 15.0 1.0"
}

test "distance is measured from the threads to the memory" {
  var uneven = two_nodes.nodes
  uneven[0].distances[1] = 30
  memory = Memory { bytes: [0, 8], mixed: [0, 0] }
  found = estimate(Layout { nodes: uneven }, spread[..1], memory, 4)
  expect found.private == 30.0 and found.shared == 30.0
}

// On a machine whose other nodes are all equally far, the answers have simple formulas.
test "three nodes match the formulas" (amounts: [u8; 3], counts: [u8; 3]) {
  work = amounts.map(amount => Int(amount) + 1)
  bytes = counts.map(count => Int(count))
  if bytes.sum() == 0 { return }

  var teams = List<Team>(), kept_local = 0.0, happen_local = 0.0
  for node in 0..3 {
    teams.push(Team {
      home: node,
      work: List.filled_by(3, at => if at == node { work[at] } else { 0 }),
    })

    work_share = F64(work[node]) / F64(work.sum())
    memory_share = F64(bytes[node]) / F64(bytes.sum())
    kept_local += min(work_share, memory_share)
    happen_local += work_share * memory_share
  }

  found = estimate(machine([1, 1, 1]), teams, Memory { bytes, mixed: [0, 0, 0] }, 4)
  expect (found.private - (20.0 - 10.0 * kept_local)).abs() < 0.001
  expect (found.shared - (20.0 - 10.0 * happen_local)).abs() < 0.001
}
