// Draws a job of one process from a seed, on an uneven machine, for the tests of the rules in
// NOTES.md. It keeps the facts as plain numbers, so that a test needn't ask the program for them.
import random
import ../history { History }
import ../ids { Id }
import ../layout { Distance, HugePool, Layout, Spare }
import ../readings { Reading }
import ../regions { ByteCount }
import ../threads { Thread }
import ./builders { cores_per_node, follow, gib, machine, thread }

pub const huge_sizes: List<Int> = [2 << 20, gib]

// Under these, a page goes to the node of the thread that touches it, whatever numactl was told.
pub const near_policies: List<Text> = ["local", "bind:0-7", "prefer (many):0-7"]

// A region. One with an empty policy has whichever the job was launched with.
pub data Area {
  address: Text,
  bytes: List<Int>,  // by node
  page_size: Int,
  policy: Text = "",
  is_file: Bool = false,
  is_stack: Bool = false,
  copied_bytes: Int = 0,
}

pub data RandomProcess {
  layout: Layout,
  allowed: List<Id>,
  launch_policy: Text,
  areas: List<List<Area>>,      // by reading
  threads: List<List<Thread>>,  // by reading
  high_water: Int,
  others: List<Int>,       // by node, the memory of other programs
  pools: List<List<Int>>,  // by node, the bytes that are reserved for each of `huge_sizes`
  from: Size = 0,          // the reading at which the report begins
}

pub fn Area.is_huge(self) -> Bool { huge_sizes.has(@page_size) }

// Nothing says which of a file's nodes have its unwritten pages, so each has as many as it could.
pub fn cached_on(areas: [Area], node: Size) -> Int {
  areas.sum(area => {
    if area.is_file { min(area.bytes.sum() - area.copied_bytes, area.bytes[node]) } else { 0 }
  })
}

pub fn on_node(areas: [Area], node: Size, is_counted: fn(Area) -> Bool) -> Int {
  areas.sum(area => if is_counted(area) { area.bytes[node] } else { 0 })
}

pub fn draw_process(seed: u64) -> RandomProcess {
  var rng = random.new(seed)
  count = rng.between(2, 4)

  // The first node always has memory that the job may use.
  has_memory = List.filled_by(count, node => node == 0 or rng.chance(0.85))
  is_open = List.filled_by(count, node => has_memory[node] and (node == 0 or rng.chance(0.85)))
  areas = draw_areas(edit rng, is_open)

  others = has_memory.map(has => if has { rng.below(6) * gib } else { 0 })
  pools = List.filled_by(count, node => huge_sizes.map(page_size => {
    most_on(areas, node, area => area.page_size == page_size)
      + if has_memory[node] { rng.below(5) * gib } else { 0 }
  }))

  var nodes = machine(List.filled(count, 0)).nodes
  for at in 0..count {
    nodes[at].id = at * 2 + rng.below(2)
    nodes[at].distances = List.filled_by(count, to => {
      Distance(if to == at { 10 } else { rng.between(11, 32) })
    })

    if has_memory[at] {
      used = most_on(areas, at, area => not area.is_huge()) + others[at] + pools[at].sum()
      nodes[at].bytes = used + rng.between(1, 16) * gib
    }
  }

  layout = Layout { nodes }
  RandomProcess {
    layout,
    allowed: layout.all().filter(node => is_open[node]).map(node => layout.nodes[node].id),
    launch_policy: if rng.chance(0.8) { "default" } else { "prefer:0" },
    areas,
    threads: draw_threads(edit rng, count * cores_per_node, areas.size),
    high_water: rng.below(16) * gib,
    others,
    pools,
  }
}

fn most_on(areas: [List<Area>], node: Size, is_counted: fn(Area) -> Bool) -> Int {
  areas.map(seen => on_node(seen, node, is_counted)).max() else 0
}

// Any area may come, go or change from one reading to the next.
fn draw_areas(edit rng: random.Rng, is_open: [Bool]) -> List<List<Area>> {
  var staying = draw_staying(edit rng, is_open)
  List.filled_by(rng.between(2, 4), _ => {
    if rng.chance(0.3) { staying = draw_staying(edit rng, is_open) }
    staying + [
      draw_area(edit rng, "7d00", is_open, 0.7),
      draw_area(edit rng, "7d80", is_open, 0.4),
      Area { ..draw_area(edit rng, "7e00", is_open, 0.1), page_size: huge_sizes[0] },
      Area { ..draw_area(edit rng, "7e80", is_open, 0.1), page_size: huge_sizes[1] },
    ]
  })
}

// Returns the stack, and the areas that don't simply follow the launch.
fn draw_staying(edit rng: random.Rng, is_open: [Bool]) -> List<Area> {
  file = draw_area(edit rng, "7a00", is_open, 0.2)
  in_memory = if rng.chance(0.7) { 8192 } else { 0 }
  stack_bytes = List.filled_by(is_open.size, node => if node == 0 { in_memory } else { 0 })
  [
    Area { address: "7ffc", bytes: stack_bytes, page_size: 4096, is_stack: true },
    Area { ..file, is_file: true, copied_bytes: file.bytes.sum() / 4 * rng.below(5) },
    Area { ..draw_area(edit rng, "7b00", is_open, 0.15), policy: "bind:0" },
    Area { ..draw_area(edit rng, "7b80", is_open, 0.1), policy: near_policies[rng.below(3)] },
    Area { ..draw_area(edit rng, "7c00", is_open, 0.2), policy: "interleave:0-7" },
    Area { ..draw_area(edit rng, "7c80", is_open, 0.1), policy: "interleave:0-7", page_size: gib },
  ]
}

fn draw_area(edit rng: random.Rng, address: Str, is_open: [Bool], chance: F64) -> Area {
  bytes = is_open.map(open => if open and rng.chance(chance) { rng.between(1, 4) * gib } else { 0 })
  Area { address, bytes, page_size: 4096 * rng.between(1, 2) }
}

fn draw_threads(edit rng: random.Rng, cpu_count: Int, reading_count: Size) -> List<List<Thread>> {
  thread_count = rng.between(1, if rng.chance(0.5) { cores_per_node } else { cpu_count })
  var cpus = List.filled_by(cpu_count, cpu => Id(cpu))
  rng.shuffle(edit cpus)
  List.filled_by(reading_count, second => {
    if rng.chance(0.3) { rng.shuffle(edit cpus) }
    List.filled_by(thread_count, at => thread(5000 + at, cpus[at], second * 100))
  })
}

pub fn RandomProcess.readings(self) -> List<Reading> {
  List.filled_by(@areas.size, at => Reading {
    after_ms: at * 1000,
    spare: @layout.all().map(node => @spare(@areas[at], node)),
    allowed_nodes: ids.of(@allowed),
    high_water: @high_water,
    threads: @threads[at],
    numa_maps: @areas[at].map(area => @line(area)),
  })
}

pub fn RandomProcess.history(self) -> History { follow(@layout, @readings(), @from * 1000) }

pub fn RandomProcess.policy_of(self, area: Area) -> Text {
  if area.policy.is_empty() { @launch_policy } else { area.policy }
}

fn RandomProcess.line(self, area: Area) -> Text {
  var line = "{area.address} {@policy_of(area)}"
  if area.is_huge() { line.add(" huge") }
  if area.is_stack { line.add(" stack") }
  if area.is_file {
    line.add(" file=/mesh anon={area.copied_bytes / area.page_size}")
  }

  for node, bytes in area.bytes {
    if bytes > 0 {
      line.add(" N{@layout.nodes[node].id}={bytes / area.page_size}")
    }
  }

  if area.bytes.sum() == 0 { return line }
  line + " kernelpagesize_kB={area.page_size / 1024}"
}

fn RandomProcess.spare(self, areas: [Area], node: Size) -> Spare {
  used = on_node(areas, node, area => not area.is_huge()) + @others[node] + @pools[node].sum()
  Spare {
    free: ByteCount(@layout.nodes[node].bytes - used),
    file_cache: cached_on(areas, node),
    huge_pools: List.filled_by(huge_sizes.size, at => HugePool {
      page_size: huge_sizes[at],
      bytes: @pools[node][at],
      free: @pools[node][at] - on_node(areas, node, area => area.page_size == huge_sizes[at]),
    }),
  }
}
