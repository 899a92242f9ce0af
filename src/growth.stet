// How much first-touch memory appeared while just one thread ran, which points to a startup thread.
import ./snapshot { Snapshot }

pub type Growth {
  pub readonly solo: List<Int>,  // by node, that part of `touched`
  touched: List<Int>,            // by node, the first-touch memory at the last reading
}

pub fn Growth.new(node_count: Size) -> Growth {
  zeros = List.filled(node_count, 0)
  Growth { solo: zeros, touched: zeros }
}

// `is_solo` says whether just one thread has run since the last reading.
pub fn Growth.add(edit self, snapshot: Snapshot, is_solo: Bool) {
  // Most of a large job's regions are placed by first touch, so it's quicker to take off the
  // others.
  var touched = copy snapshot.bytes
  for region in snapshot.regions {
    if region.is_placed_by_first_touch() { continue }
    for node in 0..touched.size { touched[node] -= region.bytes_on(node) }
  }

  for node, bytes in touched {
    gained = if is_solo { bytes - @touched[node] } else { 0 }

    // Memory that has since been freed or moved no longer counts.
    @solo[node] = (@solo[node] + gained).clamp(0, bytes)
  }

  @touched = touched
}
