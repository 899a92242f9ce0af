// Picks the reading that shows the job at work, which is the last of the weightiest stretch. A job
// may have far more memory as it starts or ends, or far less, and in other places.
import ./growth { Growth }
import ./snapshot { Snapshot }

// A run of readings that have about as much memory as its first.
type Stretch { first_bytes: Int, weight: F64 = 0.0 }

// A stretch ends when the memory has grown or shrunk by more than this.
const stretch_percent = 10

pub type Settling {
  pub readonly snapshot: Frozen<Snapshot>,
  pub readonly solo_growth: List<Int>,  // by node, as it was at that reading
  weight: F64 = 0.0,                    // of that reading's stretch
  latest: Stretch = Stretch { first_bytes: 0 },
}

// `first` stands in until a reading is added.
pub fn Settling.new(first: Frozen<Snapshot>) -> Settling {
  Settling { snapshot: first, solo_growth: List.filled(first.bytes.size, 0) }
}

// Placement matters most when much work is done on much memory, by many threads at once. If there's
// no work, the memory alone decides.
pub fn Settling.add(
  edit self,
  snapshot: Frozen<Snapshot>,
  growth: Growth,
  ticks: Int,
  threads: Size,
) {
  bytes = snapshot.bytes.sum()
  if (bytes - @latest.first_bytes).abs() * 100 > @latest.first_bytes * stretch_percent {
    @latest = Stretch { first_bytes: bytes }
  }

  @latest.weight += F64(bytes) * (1.0 + F64(ticks) * F64(threads))
  if @latest.weight >= @weight {
    @snapshot = snapshot
    @solo_growth = growth.solo
    @weight = @latest.weight
  }
}
