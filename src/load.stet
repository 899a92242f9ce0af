// What workers bring to the node that they're bound to, and whether the node can take it.
import ./amounts { Amounts }
import ./family { Member }
import ./history { History }
import ./layout { Node }
import ./placements
import ./room { Room }
import ./tally { Tally }

pub data Load {
  threads: Int = 0,  // the busy ones
  bytes: Amounts = Amounts {},
  // How much more of their own ordinary memory would be there, if that's all that was in the peaks
  // that the watch missed.
  missed: i128 = 0,
}

// The kernel's record of a peak is nearly always a little above the readings.
const missed_percent = 1

// The most ordinary memory that any reading could move, and what the watch missed of the peak.
pub spec fn moving_in(history: History) -> Int {
  history.peak.ordinary.moving + max(history.high_water - history.peak.ordinary.bytes, 0)
}

// True if the process may have memory on the node, which has room for its peak unless it may use no
// other.
pub spec fn may_bind(history: History, node: Size, room: [Room]) -> Bool {
  placements.are_open(history, [node])
    and (placements.is_only_choice(history, node)
      or (room.get(node) is some(there) and history.high_water <= there.ordinary))
}

pub spec fn Load.is_of(self, history: History, node: Size, room: [Room]) -> Bool {
  @threads == history.busy.most()
    and @bytes.ordinary == moving_in(history)
    and may_bind(history, node, room)
}

// Returns what the worker would bring to each node, or none where it may not be bound.
pub fn by_node(worker: Member, room: [Room]) -> List<Load?> {
  claim every node, found in result {
    if found is some(brought) { brought.is_of(worker.history, node, room) }
  }

  history = worker.history
  layout = history.job.layout
  unseen = history.unseen_bytes()
  brought = Load {
    threads: history.busy.most(),
    bytes: Amounts {
      ordinary: history.peak.ordinary.moving + unseen,
      huge: Map.of(history.peak.huge, pool => (pool.kind.unit(), i128(pool.moving))),
    },
  }

  open = layout.all().filter(node => history.fullest.may_use_memory_of(layout, node))
  layout.all().map(node => {
    if not open.has(node) { return none }
    if open.size == 1 { return brought }

    // The peak may have been all its own memory, and a worker that outgrows its binding is killed.
    if history.high_water > room[node].ordinary { return none }
    if unseen * 100 <= history.high_water * missed_percent { return brought }
    own = brought.bytes.ordinary + (worker.staying.bytes.get((node, :own)) else 0)
    Load { ..brought, missed: max(history.high_water - own, 0) }
  })
}

pub fn Load.plus(self, other: Load) -> Load {
  Load {
    threads: @threads + other.threads,
    bytes: @bytes.plus(other.bytes),
    missed: @missed + other.missed,
  }
}

// `staying` is what the node has wherever the workers are bound.
pub fn Load.bytes_with(self, staying: Tally) -> Amounts { @bytes.plus(staying.amounts()) }

pub fn Load.fits(self, staying: Tally, node: Node, room: Room) -> Bool {
  needed = @bytes_with(staying)
  @threads <= node.cores
    and needed.total() <= node.bytes
    and needed.fits_in(room)
    and (@missed == 0 or @bytes.ordinary + @missed + staying.own <= room.ordinary)
}
