// These tests read the command out of the report, and carry it out on a plain model of numactl and
// the kernel. The model has none of the program's own sums.
import random
import ./diagnosis
import ./footprint
import ./ids { Id }
import ./recommendation
import ./report
import ./testing/builders { cores_per_node }
import ./testing/random_process {
  Area, RandomProcess, cached_on, draw_process, huge_sizes, near_policies, on_node,
}
import ./threads { Thread }

// One kind of page, ordinary or huge, in bytes.
data Demand { page_size: Int, staying: List<Int>, moving: Int, room: List<Int> }

fn total(areas: [Area], is_counted: fn(Area) -> Bool) -> Int {
  areas.sum(area => if is_counted(area) { area.bytes.sum() } else { 0 })
}

fn stays(area: Area) -> Bool { area.is_file or not area.policy.is_empty() }

// Of equals, this is the latest.
fn fullest(job: RandomProcess) -> List<Area> {
  copy job.areas.reversed().max_by(areas => total(areas, _ => true)) else panic("there's a reading")
}

// Returns what one reading asks for, in ordinary pages and then in each size of huge page.
fn demands_at(job: RandomProcess, areas: [Area]) -> List<Demand> {
  nodes = job.layout.all()
  ordinary = areas.filter(area => not area.is_huge())
  var found: List<Demand> = [
    Demand {
      page_size: 1,
      staying: nodes.map(node => {
        on_node(ordinary, node, area => not area.policy.is_empty()) + cached_on(ordinary, node)
      }),
      moving: total(ordinary, area => not stays(area) or near_policies.has(area.policy))
        + ordinary.sum(area => area.copied_bytes),
      room: nodes.map(node => {
        holds = job.layout.nodes[node].bytes
        usable = holds - holds / 50 - job.others[node] - job.pools[node].sum()
        max(usable, on_node(fullest(job), node, area => not area.is_huge()))
      }),
    },
  ]

  for at, page_size in huge_sizes {
    huge = areas.filter(area => area.page_size == page_size)
    found.push(Demand {
      page_size,
      staying: nodes.map(node => on_node(huge, node, stays)),
      moving: total(huge, area => not stays(area)),
      room: nodes.map(node => job.pools[node][at]),
    })
  }

  found
}

// Returns what the report's sizes are to allow for: the most of everything, and the unseen peak.
fn demands(job: RandomProcess) -> List<Demand> {
  var most = demands_at(job, fullest(job))
  for areas in job.areas {
    for at, demand in demands_at(job, areas) {
      most[at].moving = max(most[at].moving, demand.moving)
      for node, bytes in demand.staying {
        most[at].staying[node] = max(most[at].staying[node], bytes)
      }
    }
  }

  most[0].moving += missed_peak(job)
  most
}

fn missed_peak(job: RandomProcess) -> Int {
  seen = job.areas.map(areas => total(areas, area => not area.is_huge())).max() else 0
  max(job.high_water - seen, 0)
}

// Returns the bytes on each node after a launch with this option of numactl and these nodes.
fn carry_out(job: RandomProcess, option: Str, named: [Size], demand: Demand) -> List<Int> {
  var bytes = demand.staying, left = demand.moving
  match option {
    "--membind" => bytes[named[0]] += left
    "--interleave" => {
      // The kernel may give the odd pages to any of the nodes, and the report shows them on the
      // last.
      pages = left / demand.page_size
      for at, node in named.reversed() {
        bytes[node] += (pages / named.size + if at < pages % named.size { 1 } else { 0 })
          * demand.page_size
      }
    }
    else => {
      open = job.layout.all().filter(node => job.allowed.has(job.layout.nodes[node].id))
      for node in open.sorted_by(node => Int(job.layout.distance(named[0], node))) {
        taken = min(left, demand.room[node] - bytes[node])
        bytes[node] += taken
        left -= taken
      }

      expect left == 0
    }
  }

  bytes
}

// Returns the area as it would be once the threads are on these nodes. If it stays near them, what
// it had on other nodes comes along.
fn relaunched(area: Area, named: [Size]) -> Area {
  if not near_policies.has(area.policy) { return area }
  kept = List.filled_by(area.bytes.size, node => if named.has(node) { area.bytes[node] } else { 0 })
  Area { ..area, bytes: kept, copied_bytes: area.bytes.sum() - kept.sum(), policy: "bind:0" }
}

// Checks the job's advice, and returns the option that it gives numactl for memory, if any.
fn check_advice(job: RandomProcess) -> Text? {
  lines = try report.of_process(job.history()).cut_text("\nNext launch\n").1?.lines()
  command = try lines.first_where(line => line.ends_with(" COMMAND"))
  rows =
    lines.filter(line => line.starts_with("    node ")).map(line => line.words().list().join(" "))

  ["numactl", _, setting, "COMMAND"] = command.words().list() else {
    expect rows
      == rows_for(job, job.layout.all().map(node => on_node(fullest(job), node, _ => true)))
    return "pinned"
  }

  (option, some(list)) = setting.cut('=') else panic("the option has nodes")
  named_ids = ids.parse(list) else panic("they're a list")
  for id in 0..10 { expect job.allowed.has(id) or not named_ids.has(id) }
  named = job.layout.all().filter(node => named_ids.has(job.layout.nodes[node].id))
  expect (named.size > 1) == (option == "--interleave")

  // The peak may have been all the job's own memory, and a binding leaves it nowhere else to go.
  if option == "--membind" and job.allowed.size > 1 {
    expect job.high_water <= demands(job)[0].room[named[0]]
  }

  // At no time does the job need more of a node than there's room for.
  for areas in job.areas {
    for demand in demands_at(job, areas.map(area => relaunched(area, named))) {
      for node, bytes in carry_out(job, option, named, demand) { expect bytes <= demand.room[node] }
    }
  }

  var used = List.filled(job.layout.size(), 0)
  for demand in demands(job) {
    for node, bytes in carry_out(job, option, named, demand) {
      expect bytes <= demand.room[node]
      used[node] += bytes
    }
  }

  expect rows == rows_for(job, used)
  for areas in job.areas { expect total(areas, _ => true) <= used.sum() }

  allowance = used.sum() - total(fullest(job), _ => true) - missed_peak(job)
  expect lines.any(line => line.starts_with("  That allows {size(allowance)} "))
    == (allowance * 100 > used.sum())
  copy option
}

fn rows_for(job: RandomProcess, used: [Int]) -> List<Text> {
  job.layout.all().filter(node => used[node] > 0).map(at => {
    node = job.layout.nodes[at]
    "node {node.id} {size(used[at])} of {size(node.bytes)}"
  })
}

test "the printed command fits, and puts on each node what the report says" (seed: u64) {
  _ = check_advice(draw_process(seed))
}

test "so does each kind of command, many times over" {
  var counts = Map<Text, Int>()
  for seed in 0..500 {
    counts.increment(check_advice(draw_process(u64(seed))) else continue)
  }

  expect counts.keys().sorted() == ["--interleave", "--membind", "--preferred", "pinned"]
  expect counts.all((_, count) => count >= 10)
}

test "and so it does when the job's peak is just too much for one of the nodes" {
  for seed in 0..200 {
    job = draw_process(u64(seed))
    for room in demands(job)[0].room {
      _ = check_advice(RandomProcess { ..job, high_water: room + 1 })
    }
  }
}

test "and when the report begins later, it still fits in the earlier readings" {
  var commands = 0
  for seed in 0..300 {
    job = draw_process(u64(seed))
    for from in 1..job.areas.size {
      if check_advice(RandomProcess { ..job, from }) is not none { commands += 1 }
    }
  }

  expect commands >= 100
}

// Returns the job on nodes whose CPUs may share cores, with threads that may rest, and that may be
// held to other CPUs at each reading.
fn with_limits(job: RandomProcess, seed: u64) -> RandomProcess {
  var rng = random.new(seed), nodes = job.layout.nodes, ticks = List.filled(job.threads[0].size, 0)
  for edit node in nodes { node.cores = u16(rng.between(2, cores_per_node)) }
  cpus = List.filled_by(nodes.size * cores_per_node, cpu => Id(cpu))
  threads = job.threads.map(seen => List.filled_by(seen.size, at => {
    if rng.chance(0.7) { ticks[at] += 100 }
    allowed_cpus = ids.of(cpus.filter(cpu => cpu == seen[at].cpu or rng.chance(0.1)))
    Thread { ..seen[at], ticks: ticks[at], is_running: rng.chance(0.5), allowed_cpus }
  }))

  RandomProcess { ..job, layout: Layout { nodes }, threads }
}

// True if a thread that did work was allowed this CPU when it was last seen at work.
fn may_use(job: RandomProcess, cpu: Int) -> Bool {
  job.threads[0].any(first => {
    seen = job.threads.flat_map(all => all.filter(one => one.id == first.id))
    var last = first
    for at in 1..seen.size {
      if seen[at].is_running or seen[at].ticks > seen[at - 1].ticks { last = seen[at] }
    }

    last.ticks > first.ticks and last.allowed_cpus.has(cpu)
  })
}

// Returns the warning that the command calls for, if any.
fn warning_for(job: RandomProcess, command: Str) -> Text? {
  list = try command.cut_text("--cpunodebind=").1?.cut(' ').0
  named = job.layout.all().filter(node => ids.parse(list)?.has(job.layout.nodes[node].id) == true)
  var cpus = List<Id>(), cores = 0
  for node in named {
    there = List
      .filled_by(cores_per_node, at => Id(node * cores_per_node + at))
      .filter(cpu => may_use(job, cpu))
    cores += there.size * job.layout.nodes[node].cores / cores_per_node
    cpus.extend(there)
  }

  history = job.history()
  needed =
    try recommendation.compare(history, footprint.of(history), diagnosis.of(history))?.needed_cores
  if cores >= needed { return none }

  usable = match cpus {
    [] => "no CPU"
    [cpu] => "CPU {cpu}"
    else => "CPUs {ids.of(cpus)}"
  }

  "This needs {needed} core{if needed == 1 { "" } else { "s" }} on "
    + "node{if named.size == 1 { "" } else { "s" }} {list}, where the job's threads may now use "
    + "{usable}. If a scheduler or a container sets that limit, ask it for the cores first."
}

test "the report ends with a warning just when its command would leave the job short of cores" {
  var warned = List<Text>(), commands = 0
  for seed in 0..1500 {
    job = with_limits(draw_process(u64(seed)), u64(seed))
    written = report.of_process(job.history()).words().list().join(" ")
    if written.contains(" COMMAND") { commands += 1 }
    warning = warning_for(job, written) else {
      expect not written.contains("This needs")
      continue
    }

    expect written.ends_with(warning)
    warned.push(written)
  }

  expect commands >= warned.size + 100
  for words in ["1 core on", "cores on nodes", "use no CPU", "use CPU ", "use CPUs", "OMP_PLACES"] {
    expect warned.any(written => written.contains(words))
  }
}
