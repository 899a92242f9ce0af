// Draws a job of many processes from a seed, to compare with the model of a plan. It keeps what
// the readings show as plain numbers, and they needn't agree with each other.
import random
import ../ids { Id }
import ../layout { HugePool, Layout, Spare }
import ../readings { ProcessReading, TreeReading }
import ./builders { cores_per_node, gib, machine, process }

// Mappings with the same file share it. Each size is in GiB.
pub data Mapping {
  sizes: List<Int>,
  policy: Text = "default",
  file: Text? = none,
  is_huge: Bool = false,
  sharers: Int = 1,
}

pub data Process {
  pid: Id,
  cpus: List<Id>,                 // one for each busy thread, if it has any
  first: Size,                    // the reading in which it's first seen
  mappings: List<List<Mapping>>,  // by reading, from that one on
  allowed: List<Size>,
  high_water: Int,
}

pub data RandomTree {
  layout: Layout,
  processes: List<Process>,
  spare: List<List<Spare>>,  // by reading and node
  from: Size = 0,            // the reading at which the report begins
}

pub fn Process.is_in(self, reading: Int) -> Bool { @first <= reading < @first + @mappings.size }

pub fn draw_tree(seed: u64) -> RandomTree {
  var rng = random.new(seed)
  sizes = List.filled_by(rng.between(2, 3), _ => 50 * rng.between(1, 2))
  reading_count = rng.between(2, 5)

  // The first process is a helper that's always there, and the next two do work.
  processes = List.filled_by(rng.between(3, 7), at => {
    first = if at == 0 { 0 } else { rng.below(reading_count - 1) }
    count = if at == 0 { reading_count } else { rng.between(2, reading_count - first) }
    threads = if at == 0 or (at > 2 and rng.chance(0.3)) { 0 } else { rng.between(1, 3) }
    var mappings = draw_mappings(edit rng, sizes.size)
    Process {
      pid: 100 + at,
      cpus: List.filled_by(threads, _ => Id(rng.below(sizes.size * cores_per_node))),
      first,
      mappings: List.filled_by(count, _ => {
        if rng.chance(0.3) { mappings = draw_mappings(edit rng, sizes.size) }
        mappings
      }),
      allowed: machine(sizes).all().filter(node => node == 0 or rng.chance(0.9)),
      high_water: if rng.chance(0.3) { rng.below(45) } else { 0 },
    }
  })

  spare = List.filled_by(reading_count, _ => sizes.map(size => Spare {
    free: rng.below(size / 2) * gib,
    file_cache: rng.below(size / 2) * gib,
    huge_pools: [HugePool { page_size: gib, bytes: 9 * gib, free: rng.below(6) * gib }],
  }))

  RandomTree { layout: machine(sizes), processes, spare }
}

fn draw_mappings(edit rng: random.Rng, node_count: Size) -> List<Mapping> {
  kinds = [
    (0.7, Mapping { sizes: [] }),
    (0.2, Mapping { sizes: [], sharers: 2 }),
    (0.4, Mapping { sizes: [], file: "/mesh", sharers: 2 }),
    (0.2, Mapping { sizes: [], file: "/grid" }),
    (0.1, Mapping { sizes: [], policy: "bind:0" }),
    (0.05, Mapping { sizes: [], policy: "local" }),
    (0.05, Mapping { sizes: [], is_huge: true, sharers: rng.between(1, 2) }),
    (0.03, Mapping { sizes: [], is_huge: true, policy: "bind:0" }),
  ]

  kinds.map(((chance, kind)) => {
    sizes =
      List.filled_by(node_count, _ => if rng.chance(chance) { 2 * rng.between(1, 2) } else { 0 })
    Mapping { ..kind, sizes }
  })
}

pub fn RandomTree.readings(self) -> List<TreeReading> {
  List.filled_by(@spare.size, at => TreeReading {
    after_ms: at * 1000,
    spare: @spare[at],
    processes: @processes.filter(one => one.is_in(at)).map(one => ProcessReading {
      ..process(
        one.pid,
        one.cpus,
        at * 100,
        one.mappings[at - one.first].map(mapping => mapping.line()),
      ),
      allowed_nodes: ids.of(one.allowed.map(node => Id(node))),
      high_water: one.high_water * gib,
    }),
  })
}

fn Mapping.line(self) -> Text {
  var line = "7f00 {@policy} mapmax={@sharers}"
  if @file is some(path) { line.add(" file={path}") }
  if @is_huge { line.add(" huge") }
  for node, size in @sizes { line.add(" N{node}={size}") }
  line + " kernelpagesize_kB=1048576"
}
