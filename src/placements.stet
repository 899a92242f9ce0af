// The ways that the next launch could be placed, each with its estimate and anything in its way.
import ./distance { Estimate, Team }
import ./footprint { Division, Footprint, has_no_repeats }
import ./history { History }
import ./layout { Layout }
import ./room

// Of two that are equally good, the earlier kind is preferred.
pub type Kind =
  | as_now
  | one_node  // threads and memory are bound to one node
  | pinned  // threads stay on the node where they start, and the memory is as it is now
  | overflow  // threads are on one node, and the memory that doesn't fit is on the nearest others
  | interleaved  // threads are on several nodes, and memory is interleaved over them
  | own_data  // each thread touches its own data first, which takes a change to the program

pub type Obstacle = too_few_cores(Int) | no_room(Size)

pub data Placement {
  kind: Kind,
  thread_nodes: List<Size>,
  division: Division?,  // none if the memory is as it is now
  bytes: List<Int>,     // by node, all of the job's memory at its fullest
  at_work: List<Int>,   // by node, the memory that the estimate is for
  estimate: Estimate,
  obstacle: Obstacle?,
}

// True if the placement's bytes are what its division would make of the job, that only sends memory
// to nodes where the job may have it, and a binding that the peak rules out has an obstacle.
pub spec fn Placement.is_true_to(self, history: History, needs: Footprint) -> Bool {
  division = @division else return @bytes == history.fullest.bytes
  needs.is_divided(division, @bytes)
    and are_open(history, division.nodes())
    and (@obstacle is not none or allows_peak(history, division))
}

// True unless this binds the job to a node that's smaller than its peak, when it may use another.
pub spec fn allows_peak(history: History, division: Division) -> Bool {
  :fill([bound]) = division else return true
  every at, node in history.job.layout.nodes {
    at != bound or history.high_water <= node.bytes or is_only_choice(history, bound)
  }
}

pub spec fn is_only_choice(history: History, node: Int) -> Bool {
  every at, other in history.job.layout.nodes {
    at == node or other.bytes == 0 or history.fullest.allowed_nodes?.has(other.id) == false
  }
}

pub spec fn are_open(history: History, nodes: [Size]) -> Bool {
  every node in nodes {
    node < history.job.layout.nodes.size
      and history.job.layout.nodes[node].bytes > 0
      and (history.fullest.allowed_nodes?.has(history.job.layout.nodes[node].id) else true)
  }
}

pub type Planner {
  pub readonly history: read History,
  layout: read Layout,
  pub readonly footprint: read Footprint,
  pub readonly needed_cores: Int,
}
  claim identical(@layout, @history.job.layout)

// Returns none if there's nothing to place: the window has no work, or no memory.
pub fn planner(history: History, footprint: Footprint) -> Planner? {
  has_memory = history.shown().any(point => point.bytes.sum() > 0)
  if history.ticks().sum() == 0 or not has_memory { return none }
  Planner { history, layout: history.job.layout, footprint, needed_cores: needed_cores(history) }
}

// A job that has more threads than the cores it's allowed doesn't need more than it has now.
pub fn needed_cores(history: History) -> Int {
  layout = history.job.layout
  allowed = layout.all().filter(node => {
    history.tracker.tracks.any(track => track.ticks[node] > 0 or track.may_run_on(layout, node))
  })

  min(history.busy.most(), cores_of(layout, allowed))
}

pub fn Planner.as_now(self) -> Placement { @keep_memory(:as_now, @observed_teams()) }

// Every thread does all of its work at home.
pub fn Planner.pinned(self) -> Placement {
  teams = @observed_teams().map(team => @team_on(team.home, team.work.sum()))
  placement = @keep_memory(:pinned, teams)
  Placement {
    ..placement,
    obstacle: @lack_of_cores(placement.thread_nodes) else placement.obstacle,
  }
}

// Returns the placements that move memory. There are too many sets of nodes to try them all, so
// each set is some node and its nearest neighbors.
pub fn Planner.alternatives(self) -> List<Placement> {
  claim every placement in result { placement.is_true_to(@history, @footprint) }

  ticks = @history.ticks()
  usable = @layout.all().filter(node => {
    @layout.nodes[node].cores > 0 and (@has_memory(node) or ticks[node] > 0)
  })

  var found = List<Placement>(), groups = Set<List<Size>>()
  for node in usable.filter(node => @has_memory(node)) {
    invariant every placement in found { placement.is_true_to(@history, @footprint) }
    invariant every group in groups { has_no_repeats(group) }

    alone = @divide(:one_node, [node], :fill([node]))
    if alone.obstacle is some(:no_room(_)) {
      order = @nearest_first(node, @layout.all().filter(other => @has_memory(other)))
      if order.size > 1 { found.push(@divide(:overflow, [node], :fill(order))) }
    }

    found.push(alone)
    if @smallest_group(@nearest_first(node, usable)) is some(group) { groups.add(group) }
  }

  prove has_no_repeats(usable)
  groups.add(usable)
  prove every group in groups { has_no_repeats(group) }
  for group in groups {
    invariant every placement in found { placement.is_true_to(@history, @footprint) }

    prove has_no_repeats(group)
    holders = group.filter(node => @has_memory(node))
    prove has_no_repeats(holders)
    if holders.size < 2 { continue }
    found.push(@divide(:interleaved, group, :interleave(holders)))
    found.push(@divide(:own_data, group, :blocks(holders)))
  }

  found
}

fn Planner.has_memory(self, node: Size) -> Bool {
  @history.fullest.may_use_memory_of(@layout, node)
}

fn Planner.nearest_first(self, from: Size, nodes: [Size]) -> List<Size> {
  claim is_permutation(result, nodes)

  nodes.sorted_by(node => (node != from, Int(@layout.distance(from, node))))
}

// Returns the fewest of these nodes, from the front, that the job can be interleaved over.
fn Planner.smallest_group(self, nodes: [Size]) -> List<Size>? {
  proved require has_no_repeats(nodes)
  claim if result is some(group) { has_no_repeats(group) }

  for count in 2..=nodes.size {
    if @lack_of_cores(nodes[..count]) is not none { continue }
    group = nodes[..count].sorted()
    holders = group.filter(node => @has_memory(node))
    if holders.size >= 2 and @footprint.divide(:interleave(holders)).overfull is none {
      return group
    }
  }

  none
}

fn Planner.divide(self, kind: Kind, thread_nodes: [Size], division: Division) -> Placement {
  proved require has_no_repeats(division.nodes()), are_open(@history, division.nodes())
  claim result.is_true_to(@history, @footprint)

  divided = @footprint.divide(division)
  memory = @footprint.rearranged(division)
  teams = thread_nodes.map(node => @team_on(node, @layout.nodes[node].cores))
  Placement {
    kind,
    thread_nodes,
    division,
    bytes: divided.bytes,
    at_work: memory.bytes,
    estimate: distance.estimate(@layout, teams, memory, @needed_cores),
    obstacle: @lack_of_cores(thread_nodes)
      else @lack_of_room_for_peak(division)
      else @lack_of_room(divided.bytes, divided.overfull),
  }
}

fn Planner.keep_memory(self, kind: Kind, teams: [Team]) -> Placement {
  memory = @footprint.now
  Placement {
    kind,
    thread_nodes: @layout.all().filter(node => teams.any(team => team.work[node] > 0)),
    division: none,
    bytes: @history.fullest.bytes,
    at_work: memory.bytes,
    estimate: distance.estimate(@layout, teams, memory, @needed_cores),
    obstacle: @lack_of_room(@history.fullest.bytes, none),
  }
}

fn Planner.observed_teams(self) -> List<Team> {
  var work = List.filled(@layout.size(), List.filled(@layout.size(), 0))
  for track in @history.tracker.tracks {
    for node, ticks in track.ticks { work[track.home][node] += ticks }
  }

  @layout.all().filter(home => work[home].sum() > 0).map(home => Team { home, work: work[home] })
}

fn Planner.team_on(self, home: Size, amount: Int) -> Team {
  Team { home, work: @layout.all().map(node => if node == home { amount } else { 0 }) }
}

fn Planner.lack_of_cores(self, nodes: [Size]) -> Obstacle? {
  cores = cores_of(@layout, nodes)
  if cores < @needed_cores { :too_few_cores(cores) } else { none }
}

// The peak may have been all the job's own memory, and a job that outgrows its binding is killed.
fn Planner.lack_of_room_for_peak(self, division: Division) -> Obstacle? {
  :fill([node]) = division else return none
  most = room.capped(@footprint.whole_room[node], @layout.nodes[node]).ordinary
  has_choice = @layout.all().any(other => other != node and @has_memory(other))
  if has_choice and @history.high_water > most { :no_room(node) } else { none }
}

// The readings can show more on a node than it holds, as when the same pages are mapped twice.
fn Planner.lack_of_room(self, bytes: [Int], overfull: Size?) -> Obstacle? {
  :no_room(
    try (overfull else @layout.all().first_where(node => bytes[node] > @layout.nodes[node].bytes))
  )
}

fn cores_of(layout: Layout, nodes: [Size]) -> Int {
  nodes.sum(node => Int(layout.nodes[node].cores))
}
