// Finds memory that's piled on one node while the work is elsewhere, and its likeliest cause.
import ./history { History }
import ./regions { Region }
import ./wandering { Wanderer }

pub table Cause  | is_mistake: Bool {
  startup_thread | true   // one thread touched the memory, and others use it
  left_behind    | true   // the threads moved away before the first reading that's shown
  no_room        | false  // the memory couldn't go where the work is
}

// This has regions and no threads: the readings don't say who touched them.
pub data Concentration {
  node: Size,
  cause: Cause,
  regions: List<Region>,  // those with pages on the node, from the most there to the least
}

// Memory is piled on a node that has this much of it, or that it has filled.
const piled_percent = 75

// That only matters if the node's share of the work is smaller by this many points.
const excess_percent = 25

// A node with less than this much free is full.
const full_percent = 5

// Less than this much of the work is as good as none.
const negligible_percent = 10

// `touched` is the regions that were placed by first touch.
pub fn find(history: History, touched: [Region], wanderers: [Wanderer]) -> Concentration? {
  claim if result is some(found) {
    not touched.is_empty() and every region in found.regions { touched.has(region) }
  }

  bytes = regions.bytes_by_node(touched, history.job.layout.size())
  node = try bytes.find_max_by(count => count)
  on_node =
    touched.filter(region => region.pages[node] > 0).sorted_by(region => -region.bytes_on(node))
  largest = try on_node.first()

  // What wandering explains isn't blamed on anything else as well.
  var work = history.ticks()
  for wanderer in wanderers {
    for at, ticks in wanderer.away { work[at] -= ticks }
    work[wanderer.track.home] += wanderer.away.sum()
  }

  if work.sum() == 0 { return none }
  share = percent(bytes[node], bytes.sum())
  if share < piled_percent and not is_full(history, node, largest) { return none }
  if share - percent(work[node], work.sum()) < excess_percent { return none }

  cause: Cause = if had_no_room(history, node, work, largest) {
    :no_room
  } else if was_left_behind(history, node, bytes[node]) {
    :left_behind
  } else {
    :startup_thread
  }

  Concentration { node, cause, regions: on_node }
}

fn percent(part: Int, whole: Int) -> Int { part * 100 / whole }

// The kernel would sooner use another node than drop cached files, so those don't count as free.
fn is_full(history: History, node: Size, region: Region) -> Bool {
  spare = history.settled().spare[node]
  if region.backing is :huge_pool {
    return not spare.huge_pools.any(pool => pool.page_size == region.page_size and pool.free > 0)
  }

  spare.free * 100 <= history.job.layout.nodes[node].bytes * full_percent
}

// Returns true if most of the work away from `node` was on nodes that couldn't take the memory.
fn had_no_room(history: History, node: Size, work: [Int], region: Region) -> Bool {
  layout = history.job.layout
  if layout.nodes[node].cores == 0 { return true }  // No thread can have touched it from there.

  // On a server that has been up for a while, cached files fill every node. So they're only an
  // explanation if they haven't filled this one too.
  has_room = not is_full(history, node, region)
  elsewhere = layout.all().filter(other => other != node)
  blocked = elsewhere.filter(other => {
    if not history.settled().may_use_memory_of(layout, other) { return true }
    if not is_full(history, other, region) { return false }

    is_cached = history.settled().file_cache_on(other) * 100
        > layout.nodes[other].bytes * full_percent
      and region.backing is not :huge_pool

    has_room or not is_cached
  })

  blocked.sum(other => work[other]) * 2 > elsewhere.sum(other => work[other])
}

// After a startup thread, a fair share of the workers would still be at home on its node. If hardly
// any are, though all of them may run there, then the scheduler has probably moved them.
fn was_left_behind(history: History, node: Size, piled_bytes: Int) -> Bool {
  work = wandering.work_by_home(history)
  saw_startup = history.solo_growth()[node] * 2 >= piled_bytes and history.busy.most() > 1

  not saw_startup
    and percent(work[node], work.sum()) < negligible_percent
    and history.tracker.tracks.all(
      track => track.total() == 0 or track.may_run_on(history.job.layout, node)
    )
}
