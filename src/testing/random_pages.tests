// Draws the real pages of a job of many processes from a seed, and who shares them, which readings
// can't show. It can then carry out a report's commands. It knows none of the rules about room.
import random
import ../family { Family }
import ../ids { Id }
import ../layout { HugePool, Layout, Spare }
import ../readings { TreeReading }
import ./builders { follow_tree, gib, machine, process }

pub table Kind | fields: Str                    | is_cache: Bool | is_made_again: Bool {
  anonymous    | `file=/dev/shm/#\040(deleted)` | false          | true
  huge         | "huge file=/huge/#"            | false          | true
  input        | "file=/data/#"                 | true           | false
  scratch      | `file=/scratch/#\040(deleted)` | true           | true
  in_tmpfs     | `file=/tmp/#\040(deleted)`     | false          | true
}

// Some pages, with the GiB on each node. Several processes may map one block.
pub data Block { number: Int, kind: Kind, sizes: List<Int> }

pub data RandomPages {
  layout: Layout,
  workers: List<Id>,
  mapped: List<Map<Id, List<Block>>>,  // by reading and pid
  usable: List<Int>,                   // by node, the ordinary GiB that other programs leave
  pools: List<Int>,                    // by node, the GiB of huge pages
  from: Size,                          // the reading at which the report begins
}

// The workers begin at pid 101, and are in the last two readings at least.
pub fn draw_pages(seed: u64, worker_count: Size) -> RandomPages {
  var rng = random.new(seed)
  count = rng.between(2, 5)
  common = List.filled_by(2, number => draw_block(edit rng, number))
  var mapped = List.filled(count, Map<Id, List<Block>>())
  for at in 0..worker_count + rng.between(1, 3) {
    is_worker = 1 <= at <= worker_count
    first = if at == 0 {
      0
    } else {
      rng.below(if is_worker { count - 1 } else { count })
    }

    last = if at == 0 or is_worker { count - 1 } else { rng.between(first, count - 1) }
    var blocks = List<Block>()
    for reading in first..=last {
      if reading == first or rng.chance(0.4) {
        blocks =
          common.filter(_ => rng.chance(0.5)) + [draw_block(edit rng, 10 * (at + 1) + reading)]
      }

      mapped[reading][100 + at] = blocks
    }
  }

  usable = [0, 1].map(node => most_on(mapped, node, false) + rng.between(1, 6))
  pools = [0, 1].map(node => most_on(mapped, node, true) + rng.below(6))
  RandomPages {
    layout: machine([0, 1].map(node => usable[node] + pools[node] + rng.below(3))),
    workers: List.filled_by(worker_count, at => Id(101 + at)),
    mapped,
    usable,
    pools,
    from: rng.below(count - 1),
  }
}

fn draw_block(edit rng: random.Rng, number: Int) -> Block {
  kind = if rng.chance(0.4) { Kind.anonymous } else { Kind.all[rng.below(Kind.all.size)] }
  Block {
    number,
    kind,
    sizes: [0, 1].map(_ => if rng.chance(0.6) { rng.between(1, 8) } else { 0 }),
  }
}

// Returns each block once.
fn blocks_in(mapped: Map<Id, List<Block>>) -> List<Block> {
  Map.of(mapped.values().flat_map(blocks => blocks), block => (block.number, block)).values()
}

fn on(blocks: [Block], node: Size, is_huge: Bool) -> Int {
  blocks.sum(block => if (block.kind == :huge) == is_huge { block.sizes[node] } else { 0 })
}

fn most_on(mapped: [Map<Id, List<Block>>], node: Size, is_huge: Bool) -> Int {
  mapped.map(seen => on(blocks_in(seen), node, is_huge)).max() else 0
}

pub fn RandomPages.family(self) -> Family {
  taken = List.filled_by(@mapped.size, second => TreeReading {
    after_ms: second * 1000,
    spare: @layout.all().map(node => @spare(blocks_in(@mapped[second]), node)),
    processes: @mapped[second].map((pid, blocks) => {
      cpus: List<Id> = if @workers.has(pid) { [pid % 2 * 4] } else { [] }
      process(pid, cpus, second * 100, blocks.map(block => block.line(@mapped[second])))
    }),
  })

  follow_tree(@layout, taken, @from * 1000)
}

fn RandomPages.spare(self, blocks: [Block], node: Size) -> Spare {
  free_huge = (@pools[node] - on(blocks, node, true)) * gib
  Spare {
    free: (@usable[node] - on(blocks, node, false)) * gib,
    file_cache: on(blocks.filter(block => block.kind.is_cache), node, false) * gib,
    huge_pools: [HugePool { page_size: gib, bytes: @pools[node] * gib, free: free_huge }],
  }
}

fn Block.line(self, mapped: Map<Id, List<Block>>) -> Text {
  fields = @kind.fields.replace("#", "{@number}")
  "7f{@number} default {fields} mapmax={mapped.count((_, all) => all.has(self))} "
    + "N0={@sizes[0]} N1={@sizes[1]} kernelpagesize_kB=1048576"
}

// Checks that no node is ever overfilled if the report's bindings are followed, and returns true if
// it has any. A block that's made again goes with the first bound worker that maps it.
pub fn RandomPages.check_bindings(self, written: Str) -> Bool {
  var nodes = Map<Id, Int>()
  for line in written.lines() {
    node = line.cut_text("--membind=").1?.cut(' ').0.to_int() else continue
    named = ids.parse(line.words().get(1) else "") else ids.of(@workers)
    for pid in @workers.filter(pid => named.has(pid)) { nodes[pid] = node }
  }

  for mapped in @mapped {
    relaunched = blocks_in(mapped).map(block => {
      maker = @workers.first_where(pid => nodes.has(pid) and mapped.get(pid)?.has(block) == true)
      bound = nodes.get(maker else return block) else panic("it's bound")
      if not block.kind.is_made_again { return block }
      Block {
        ..block,
        sizes: [0, 1].map(node => if node == bound { block.sizes.sum() } else { 0 }),
      }
    })

    for node in @layout.all() {
      expect on(relaunched, node, false) <= @usable[node]
      expect on(relaunched, node, true) <= @pools[node]
    }
  }

  not nodes.is_empty()
}
