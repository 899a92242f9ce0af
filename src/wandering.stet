// Finds the threads that were seen to leave their memory behind.
import ./history { History }
import ./tracks { Track }

// This has threads and no regions: the readings don't say whose pages were left behind.
pub data Wanderer {
  track: Track,
  away: List<Int>,  // by node, the ticks that count as away from its memory
}

// A thread has wandered if this much of its work was away.
const away_percent = 20

// A thread is ignored if it did less than this much of the busiest one's work.
const busy_percent = 10

// `bytes` is the memory that was placed by first touch, by node. Those with the most time away come
// first.
pub fn find(history: History, bytes: [Int]) -> List<Wanderer> {
  claim if bytes.sum() == 0 { result.is_empty() }

  most = history.tracker.tracks.map(track => track.total()).max() else 0
  if most == 0 or bytes.sum() == 0 { return [] }

  work = work_by_home(history)
  has_memory = List.filled_by(bytes.size, home => {
    F64(bytes[home]) / F64(bytes.sum()) >= F64(work[home]) / F64(work.sum()) / 2.0
  })

  wanderers = history.tracker.tracks.filter_map(track => {
    // If little memory is at its home, then the memory has followed it, or was never there.
    if track.total() * 100 < most * busy_percent or not has_memory[track.home] { return none }

    // A thread that moves to where most of the memory is has gone the right way.
    away = List.filled_by(bytes.size, node => {
      if node == track.home or bytes[node] > 2 * bytes[track.home] { 0 } else { track.ticks[node] }
    })

    if away.sum() * 100 < track.total() * away_percent { return none }
    Wanderer { track, away }
  })

  wanderers.sorted_by(wanderer => -wanderer.away.sum())
}

// Returns the work that each node would have had if every thread had stayed at home.
pub fn work_by_home(history: History) -> List<Int> {
  var work = List.filled(history.job.layout.size(), 0)
  for track in history.tracker.tracks { work[track.home] += track.total() }
  work
}
