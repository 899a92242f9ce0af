// What several processes have on one node. The readings can't say which pages they share, so only
// a cached file is taken to be shared. There may be any number of them, so the sums are wide.
import ./amounts { Amounts }
import ./holding { Holding, Part }
import ./regions { ByteCount, PageSize }

pub type Tally {
  pub readonly own: i128 = 0,
  pub readonly cached: i128 = 0,
  huge: Map<PageSize, i128> = Map(),
  files: Map<Text, Int> = Map(),  // the most that any one process has
  unshared: i128 = 0,             // the ordinary memory, if no file were shared
}
  claim @own >= 0 and @cached >= 0 and @unshared >= 0

pub fn by_node(node_count: Size) -> List<Tally> { List.filled(node_count, Tally {}) }

// Adds one process.
pub fn add(edit tallies: [Tally], holding: Holding) {
  for (node, part), bytes in holding.bytes { tallies[node].add(part, bytes) }
}

fn Tally.add(edit self, part: Part, bytes: ByteCount) {
  match part {
    :ordinary => @unshared += bytes
    :own => @own += bytes
    :huge(page_size) => @huge.get_or_insert(page_size, 0) += bytes
    :deleted | :shared(_) => {}
    :file(path) => {
      edit most = @files.get_or_insert(path, 0)
      @cached += max(bytes - most, 0)
      most = max(most, bytes)
    }
  }
}

// Neither count of the ordinary memory is ever too low, but either can be too high: one by a shared
// file, and the other by parts that overlap, or that a process had at different times.
pub fn Tally.amounts(self) -> Amounts {
  Amounts { ordinary: min(@unshared, @own + @cached), huge: @huge }
}
