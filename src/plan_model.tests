// These tests read a plan out of the report, and compare it with a slow, plain model of the rules
// in NOTES.md. The model works in GiB, and has none of the program's own sums.
import ./ids
import ./report
import ./testing/builders { cores_per_node, follow_tree, gib }
import ./testing/random_tree { Mapping, Process, RandomTree, draw_tree }

// Each placed worker's node, by its pid.
type Nodes = Map<Int, Size>

fn readings_shown(tree: RandomTree, one: Process) -> Int {
  List.filled_by(tree.spare.size, at => at).count(at => at >= tree.from and one.is_in(at))
}

fn work(tree: RandomTree, one: Process) -> Int {
  one.cpus.size * max(readings_shown(tree, one) - 1, 0)
}

// For its memory, a process that ended before the report begins is a helper too.
fn is_helper(tree: RandomTree, one: Process) -> Bool {
  work(tree, one) == 0 or tree.processes.any(other => work(tree, other) > work(tree, one) * 10)
}

fn moves(mapping: Mapping) -> Bool { mapping.file is none and mapping.policy != "bind:0" }

fn stays(mapping: Mapping) -> Bool { mapping.file is not none or mapping.policy != "default" }

fn on(mappings: [Mapping], node: Size, is_counted: fn(Mapping) -> Bool) -> Int {
  mappings.sum(mapping => if is_counted(mapping) { mapping.sizes[node] } else { 0 })
}

fn in_all(mappings: [Mapping], is_counted: fn(Mapping) -> Bool) -> Int {
  mappings.sum(mapping => if is_counted(mapping) { mapping.sizes.sum() } else { 0 })
}

fn most(one: Process, amount: fn([Mapping]) -> Int) -> Int {
  one.mappings.map(mappings => amount(mappings)).max() else 0
}

fn unseen(one: Process) -> Int {
  max(one.high_water - most(one, mappings => in_all(mappings, mapping => not mapping.is_huge)), 0)
}

fn moving(one: Process, is_huge: Bool) -> Int {
  most(one, mappings => in_all(mappings, mapping => moves(mapping) and mapping.is_huge == is_huge))
    + if is_huge { 0 } else { unseen(one) }
}

fn files_once(processes: [Process], amount: fn(Process, Str) -> Int) -> Int {
  ["/mesh", "/grid"].sum(path => processes.map(one => amount(one, path)).max() else 0)
}

// Returns what the job had on the node at this reading: its cached files, and its other mappings.
fn had(tree: RandomTree, reading: Size, node: Size) -> (Int, List<Mapping>) {
  present = tree.processes.filter(one => one.is_in(reading))
  (
    files_once(
      present,
      (one, path) => on(one.mappings[reading - one.first], node, mapping => mapping.file == path),
    ),
    present
      .flat_map(one => one.mappings[reading - one.first])
      .filter(mapping => mapping.file is none),
  )
}

fn room(tree: RandomTree, node: Size, is_huge: Bool) -> Int {
  latest_first = List.filled_by(tree.spare.size, at => Size(at)).reversed()
  fullest = latest_first.max_by(reading => tree.layout.all().sum(any_node => {
    (files, others) = had(tree, reading, any_node)
    files + on(others, any_node, _ => true)
  })) else panic("there's a reading")

  (files, others) = had(tree, fullest, node)
  freed = others.sum(mapping => if mapping.is_huge == is_huge {
    mapping.sizes[node] / mapping.sharers
  } else {
    0
  })

  spare = tree.spare[fullest][node]
  if is_huge { return freed + spare.huge_pools[0].free / gib }

  holds = tree.layout.nodes[node].bytes / gib
  min(max(freed + (spare.free + spare.file_cache) / gib - holds / 50, freed + files), holds)
}

// Returns what a helper has on the node at this reading, or the most that a worker leaves there.
fn left(
  tree: RandomTree,
  one: Process,
  reading: Size,
  node: Size,
  is_counted: fn(Mapping) -> Bool,
) -> Int {
  if is_helper(tree, one) {
    return on(one.mappings[reading - one.first], node, is_counted)
  }

  most(one, mappings => on(mappings, node, mapping => stays(mapping) and is_counted(mapping)))
}

data Use { threads: Int, ordinary: Int, huge: Int, with_peaks: Int }

fn use_of(tree: RandomTree, nodes: Nodes, reading: Size, node: Size) -> Use {
  present = tree.processes.filter(
    one => one.is_in(reading) and (is_helper(tree, one) or nodes.has(one.pid))
  )
  bound = present.filter(one => nodes.get(one.pid) == node)
  var own = 0, with_peaks = 0, has_missed = false
  for one in present {
    kept = left(tree, one, reading, node, mapping => not mapping.is_huge and mapping.file is none)
    is_here = nodes.get(one.pid) == node
    needed = kept + if is_here { moving(one, false) } else { 0 }
    is_missed = is_here and unseen(one) > 0 and one.allowed.size > 1 and one.high_water > needed
    own += kept
    with_peaks += if is_missed { one.high_water } else { needed }
    has_missed = has_missed or is_missed
  }

  files = files_once(
    present,
    (one, path) => left(tree, one, reading, node, mapping => mapping.file == path),
  )
  unshared = present.sum(one => left(tree, one, reading, node, mapping => not mapping.is_huge))
  Use {
    threads: bound.sum(one => one.cpus.size),
    ordinary: min(own + files, unshared) + bound.sum(one => moving(one, false)),
    huge: present.sum(one => left(tree, one, reading, node, mapping => mapping.is_huge))
      + bound.sum(one => moving(one, true)),
    with_peaks: if has_missed { with_peaks } else { 0 },
  }
}

fn has_room(tree: RandomTree, nodes: Nodes, reading: Size, node: Size) -> Bool {
  used = use_of(tree, nodes, reading, node)
  used.threads <= cores_per_node
    and max(used.ordinary, used.with_peaks) <= room(tree, node, false)
    and used.huge <= room(tree, node, true)
    and (used.ordinary + used.huge) * gib <= tree.layout.nodes[node].bytes
}

fn memory_needed(tree: RandomTree, one: Process) -> Int {
  [false, true].sum(
    is_huge => moving(one, is_huge) + tree.layout.all().sum(node => {
      left(tree, one, one.first, node, mapping => mapping.is_huge == is_huge)
    })
  )
}

// Returns the nodes, or else what the report says instead.
fn model(tree: RandomTree) -> (Nodes, Text?) {
  readings = List.filled_by(tree.spare.size, at => Size(at))
  workers = tree.processes.filter(one => not is_helper(tree, one))
  var nodes = Nodes()
  for one in workers.sorted_by(one => (-one.cpus.size, -memory_needed(tree, one), one.pid)) {
    own_readings = readings.filter(at => one.is_in(at))
    fitting = one.allowed.filter(node => {
      var tried = copy nodes
      tried[one.pid] = node
      (one.allowed.size == 1 or one.high_water <= room(tree, node, false))
        and own_readings.all(at => tree.layout.all().all(other => has_room(tree, tried, at, other)))
    })

    home = fitting.first_where(node => {
      one.cpus.count(cpu => cpu / cores_per_node == node) * 4 >= one.cpus.size * 3
    })

    emptiest = fitting.min_by(
      node => own_readings.map(at => use_of(tree, nodes, at, node).threads).max() else 0
    )
    nodes[one.pid] = home else emptiest else return (nodes, "for solver (pid {one.pid}), so")
  }

  for node in tree.layout.all() {
    if not readings.all(at => has_room(tree, nodes, at, node)) {
      return (nodes, "Node {node} has no room")
    }
  }

  (nodes, none)
}

// Carries out the commands on what each reading really had, whatever the plan allowed for.
fn check_no_harm(tree: RandomTree, nodes: Nodes) {
  for reading in 0..tree.spare.size {
    present = tree.processes.filter(one => one.is_in(reading))
    for node in tree.layout.all() {
      expect present.sum(one => if nodes.get(one.pid) == node { one.cpus.size } else { 0 })
        <= cores_per_node

      var ordinary = had(tree, reading, node).0, huge = 0
      for one in present {
        for mapping in one.mappings[reading - one.first].filter(mapping => mapping.file is none) {
          size = match nodes.get(one.pid) {
            some(bound) if moves(mapping) => if bound == node { mapping.sizes.sum() } else { 0 }
            else => mapping.sizes[node]
          }

          if mapping.is_huge { huge += size } else { ordinary += size }
        }
      }

      expect ordinary <= room(tree, node, false) and huge <= room(tree, node, true)
    }
  }
}

// Returns the first word of the advice, or "Alone" if there aren't several workers.
fn check(tree: RandomTree) -> Text {
  written = report.of_family(follow_tree(tree.layout, tree.readings(), tree.from * 1000))
  expect written.contains("\nWorkers\n")
    == (tree.processes.count(one => not is_helper(tree, one)) > 1)
  if not written.contains("\nWorkers\n") { return "Alone" }

  helpers = tree.processes.count(one => is_helper(tree, one) and readings_shown(tree, one) > 0)
  expect written.lines()[0].contains(" workers and {helpers} helper")

  advice = written.cut_text("\nNext launch\n").1 else panic("it's there")
  var told = Nodes(), sizes = List<Text>()
  for line in advice.lines() {
    words = line.words().list()
    if words is ["node", ..] { sizes.push(words.join(" ")) }
    ["pid" | "pids", list, "numactl", threads, memory, "COMMAND"] = words else continue
    node = Size(memory.strip_prefix("--membind=")?.to_int() else panic("it's bound"))
    expect threads == "--cpunodebind={node}"
    for one in tree.processes {
      if ids.parse(list)?.has(one.pid) == true { told[one.pid] = node }
    }
  }

  if not told.is_empty() { check_no_harm(tree, told) }
  match model(tree) {
    (_, some(refusal)) => expect advice.contains(refusal) and told.is_empty()
    (nodes, none) => {
      expect told == nodes
      expect sizes == tree.layout.all().filter_map(node => {
        used = List.filled_by(tree.spare.size, at => use_of(tree, nodes, at, node))
        size = used.map(one => one.ordinary + one.huge).max() else 0
        if size == 0 {
          none
        } else {
          "node {node} {size}.0 GiB of {tree.layout.nodes[node].bytes / gib}.0 GiB"
        }
      })
    }
  }

  copy advice.words().first() else panic("there's advice")
}

test "a plan is the model's, and overfills no node in any reading" (seed: u64) {
  _ = check(draw_tree(seed))
}

test "so it is many times over, with each kind of advice" {
  set_time_limit(120s)
  var counts = Map<Text, Int>()
  for seed in 0..600 { counts.increment(check(draw_tree(u64(seed)))) }
  expect counts.keys().sorted() == ["Bind", "No", "Node"]
  expect counts["Bind"] >= 200 and counts["No"] >= 200
}

test "so it is when the report begins later, even in the earlier readings" {
  set_time_limit(120s)
  var counts = Map<Text, Int>()
  for seed in 0..300 {
    tree = draw_tree(u64(seed))
    for from in 1..tree.spare.size { counts.increment(check(RandomTree { ..tree, from })) }
  }

  expect ["Alone", "Bind", "No"].all(advice => counts[advice] >= 50)
}
